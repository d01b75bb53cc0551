// Stands in for the plan until there's a route to plan.
import ../rules/advice { Reliability }
import ../store

pub view Welcome() {
  <section class="panel">
    <h1>"Find out how late you can leave"</h1>
    <ol>
      <li><b>"Enter a route, "</b>"with the timetable of each bus or train on it."</li>
      <li><b>"Log your trips. "</b>"Type when you left, and whichever times didn't go to plan."</li>
      <li>
        <b>"Get a leaving time "</b>
        "after {Reliability.careful.trips_needed} trips, replayed from your own mornings."
      </li>
    </ol>
    <div class="row">
      <a class="button primary" href="?screen=routes">"Enter a route"</a>
      if not store.is_example {
        <button class="ghost" on.click={store.show_example()}>"See the example"</button>
      }
    </div>
  </section>
}

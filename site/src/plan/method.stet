// How the figures are made, and the one choice that she has about it.
import ../store

pub view Method() {
  <section class="panel">
    <h2>"How the replay works"</h2>
    <div class="columns">
      <p>
        <b>"Each day stays whole. "</b>
        "A slow bus meets the train as it ran that same morning. Other departures on a line are "
        "given the delay of the one that you took, unless you say what became of them."
      </p>
      <p>
        <b>"What's gone is gone. "</b>
        "You board only what hasn't left. A train that you really missed doesn't wait for you in "
        "the replay, however late the next one was. Only a new timetable can move it."
      </p>
      <p>
        <b>"It only knows your log. "</b>
        "The figures count days that have happened. They can't foresee a storm that's worse than "
        "any you've logged. If you gave up at a stop, the legs after it are assumed to go to plan."
      </p>
    </div>
    <label class="borrow">
      <input
        type="checkbox"
        role="switch"
        checked={store.current.goal.may_borrow}
        on.change={store.change_goal(goal => goal.may_borrow = checked)}
      />
      "Also replay days when I went another way"
    </label>
    <small class="muted">
      "Such a day counts only if you rode every bus, train and ferry on the route, or would have if "
      "you hadn't given up. A walk, cycle or drive that you skipped is borrowed from another day "
      "with the same weather. A leaving time still has to be reliable enough on the route's own trips."
    </small>
  </section>
}

// Every leg, to edit or delete.
import icons { Icon }
import ../rules/clock
import ../rules/legs { Leg }
import ../store
import ../symbols { ModeIcon }
import ./leg_form { LegForm }
import ./leg_lessons { LegLessons }

pub view LegList() {
  var editing: Leg? = none

  <section class="panel">
    <header>
      <hgroup>
        <h2>"Legs and timetables"</h2>
        <p>"What your log has taught about each. A bar runs from its best day to its worst."</p>
      </hgroup>
      <button on.click={@editing = leg_form.blank_leg("")}>
        <Icon name={icons.plus}/>"Add a leg"
      </button>
    </header>
    if store.current.legs.is_empty() {
      <p class="muted">"Each walk, ride or drive on a route is a leg."</p>
    }
    <ul class="legs">
      for leg in store.current.legs { <LegCard leg={leg} on.edit={@editing = leg}/> }
    </ul>
  </section>
  if @editing is some(leg) {
    <LegForm key={leg.id} leg={leg} on.save={@editing = none} on.close={@editing = none}/>
  }
}

view LegCard(leg: Leg, on.edit) {
  <li class="leg">
    <div class="title">
      <ModeIcon mode={leg.mode}/>
      <div>
        <b>"{leg.from} → {leg.to}"</b>
        <small class="muted">{summary(leg)}</small>
      </div>
      <button class="ghost icon" aria-label="Edit {leg.title()}" on.click={on.edit()}>
        <Icon name={icons.pencil}/>
      </button>
      <button class="ghost icon" aria-label="Delete {leg.title()}" on.click={remove(leg)}>
        <Icon name={icons.trash_2}/>
      </button>
    </div>
    <LegLessons leg={leg}/>
  </li>
}

action remove(leg: Leg) {
  overlap if running

  await store.remove("Deleted the leg.", :leg(leg))
}

fn summary(leg: Leg) -> Text {
  match leg.runs {
    [] => "{leg.mode.label}, about {leg.minutes} min"
    [only] => "{leg.mode.label}, at {clock.show(only.departs)}"
    [first, .., last] => "{leg.mode.label}, {leg.runs.size} departures from {clock.show(first.departs)} to {clock.show(last.departs)}"
  }
}

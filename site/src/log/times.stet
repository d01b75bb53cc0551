// The times of a trip, a row for each. A blank one shows the time that it will be given.
import icons { Icon }
import ../rules/blanks { Field, Filled, Problem }
import ../rules/clock
import ../rules/days { Fate, GaveUp, Step }
import ../rules/draft { Draft, Entry }
import ../rules/editions { TripLeg }
import ../rules/fates
import ../rules/legs { Leg }
import ../rules/questions { Question }
import ../rules/timetable { Run }
import ../symbols { ModeIcon }
import ./local_time
import ./problems

// `on.change` is called when she has finished a change, and not for each key that she types.
pub view Times(edit draft: Draft, route: List<TripLeg>, filled: Filled, is_today: Bool, on.change) {
  start = route.first()?.leg.from else return
  stop = @draft.gives_up_at(route)

  <div class="times" on.change={on.change()}>
    <Row
      field={:left_home}
      label="Left {start}"
      typed={edit @draft.left_home}
      guess={none}
      problem={filled.problem}
      is_today={is_today}
      on.now={on.change()}
    >
      <Icon name={icons.house}/>
    </Row>
    for at, line in route if at <= (stop else at) key at {
      leg = line.leg
      step: read Step? = filled.steps.get(at)
      if leg.mode.has_timetable {
        <label class="note choice">
          <input
            type="checkbox"
            aria-label="I gave up here, at {leg.from}"
            checked={@draft.entries[at].gave_up}
            on.change={
              // It isn't passed on as a change, so that pressing this twice drops no answer.
              event.stop_propagation()
              @draft.entries[at].set_gave_up(checked)
            }
          />
          "I gave up here"
        </label>
        if at == stop {
          <LastStop line={leg} entry={edit @draft.entries[at]} gave_up={filled.gave_up}/>
          continue
        }
        <Row
          field={:left(at)}
          label="{leg.mode.label} left {leg.from}"
          typed={edit @draft.entries[at].left}
          guess={step?.ride?.left}
          problem={filled.problem}
          is_today={is_today}
          on.now={on.change()}
        >
          <ModeIcon mode={leg.mode}/>
        </Row>
        <RunPicker line={line} picked={edit @draft.entries[at].run} step={step}/>
        if step is some(taken) and taken.ride is some(ride) {
          <Questions
            leg={leg}
            asked={questions.under_ride(ride, taken.began, leg.runs_in(ride.edition))}
            choices={Fate.all}
            entry={edit @draft.entries[at]}
          />
        }
      }
      <Row
        field={:ended(at)}
        label="Reached {leg.to}"
        typed={edit @draft.entries[at].ended}
        guess={step?.ended}
        problem={filled.problem}
        is_today={is_today}
        on.now={on.change()}
      >
        if leg.mode.has_timetable {
          <Icon name={icons.map_pin}/>
        } else {
          <ModeIcon mode={leg.mode}/>
        }
      </Row>
    }
  </div>
}

view Row(
  field: Field,
  label: Str,
  edit typed: Text,
  guess: Int?,
  problem: Problem?,
  is_today: Bool,
  on.now,
  children: view(),
) {
  // Half of a time isn't a mistake yet, so the message waits for a pause.
  action note_typing() {
    restart if running

    await sleep(1s)
  }

  mistake = if problem?.field == field and problem?.mistake != :blank {
    problem?.mistake
  } else {
    none
  }

  <div class="time">
    children()
    <label>
      <span>{label}</span>
      <input
        inputmode="numeric"
        autocomplete="off"
        autofocus={field == :left_home}
        aria-invalid={mistake is not none and not note_typing.running}
        placeholder={guess.map(minute => clock.show(minute)) else ""}
        value={edit @typed}
        on.input={note_typing()}
      />
    </label>
    if is_today {
      <button
        type="button"
        class="small"
        aria-label="{label} now"
        on.click={
          @typed = clock.show(local_time.now().minute)
          on.now()
        }
      >
        "Now"
      </button>
    }
  </div>
  if mistake is some(found) and not note_typing.running {
    <p class="note danger">{problems.explain(found)}</p>
  }
}

// The run is guessed from the times until she picks one.
view RunPicker(line: TripLeg, edit picked: Run?, step: Step?) {
  (leg, shown) = (line.leg, step?.ride?.run else @picked)

  // An old trip may have been on a run that's no longer in the timetable.
  dropped = line.runs().filter(run => not timetable.lists(leg.runs, run.departs))
  runs = (leg.runs + dropped).sorted_by(run => run.departs)
  choices = if shown is some(run) and not timetable.lists(runs, run.departs) {
    runs + [run]
  } else {
    runs
  }

  position: Int? = choices.find_where(run => run.departs == shown?.departs)

  <div class="note">
    <select
      aria-label="Which {leg.title()}"
      value={position}
      on.change={@picked = choices.get(value else -1)}
    >
      if position is none { <option value="">"Which one?"</option> }
      for at, run in choices key at {
        <option value={at}>"The {clock.show(run.departs)}"</option>
      }
    </select>
    if step?.ride is some(ride) {
      <span class="delay">"left {clock.show_delay(ride.delay())}"</span>
    }
    if step is some(taken) and fates.wait_on(taken)?.missed_connection() is some(missed) {
      <span class="badge danger">"Didn't get the {clock.show(missed)}"</span>
    }
  </div>
}

view LastStop(line: Leg, edit entry: Entry, gave_up: GaveUp?) {
  <label class="note choice">
    <input type="checkbox" checked={edit @entry.was_nothing_running}/>
    "Nothing was running"
  </label>
  if gave_up is some(stop) {
    <Questions
      leg={line}
      asked={questions.at_stop(stop)}
      choices={[:missed, :canceled]}
      entry={edit @entry}
    />
    <p class="note muted ending">"The trip ends at {line.from}, at {clock.show(stop.reached)}."</p>
  }
}

view Questions(leg: Leg, asked: List<Question>, choices: List<Fate>, edit entry: Entry) {
  for at, question in asked key at {
    departs = clock.show(question.departs)
    <label class="note fate">
      "The {departs}"
      <select
        aria-label="What became of the {departs} from {leg.from}"
        value={question.answer}
        on.change={@entry.answer(asked, question.departs, value)}
      >
        <option value="">{assumption(question.assumed)}</option>
        for fate in choices { <option value={fate.name}>{fate.label}</option> }
      </select>
    </label>
  }
}

table assumption(fate: Fate?) -> Str {
  some(:missed)   => "Assumed missed"
  some(:canceled) => "Assumed canceled"
  else            => "Assumed to have run"
}

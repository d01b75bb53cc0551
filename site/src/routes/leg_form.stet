// Adds or edits a leg, with its timetable.
import unicode
import widgets/combobox
import widgets/dialog
import ../rules/clock { Minute }
import ../rules/legs { Leg, Mode }
import ../rules/timetable { BadLine, Run }
import ../store
import ../symbols { ModeIcon }

type Reading = runs(List<Run>) | problem(Text)

pub fn blank_leg(from: Str) -> Leg {
  Leg { id: store.new_id(), mode: :walk, from, to: "", minutes: 0 }
}

pub view LegForm(leg: Leg, on.save: Int, on.close) {
  var is_new = store.current.leg(leg.id) is none
  var mode = leg.mode
  var from = leg.from
  var to = leg.to
  var minutes: Int? = if @is_new { none } else { leg.minutes }
  var times = timetable.write(leg.runs, leg.minutes)
  var problem: Text? = none

  // An edit that isn't saved until she says whether it's a correction.
  var in_question: Leg? = none

  live usual_minutes = Minute.of(@minutes else -1)
  live reading = read(@times, @usual_minutes else 0)

  fn checked() -> Leg {
    (start, end) = (unicode.trim(@from), unicode.trim(@to))
    if start.is_empty() or end.is_empty() {
      fail Incomplete { message: "Say where this leg starts and ends." }
    }

    usual = @usual_minutes
      else fail Incomplete { message: "Say how many minutes this leg usually takes." }
    if not @mode.has_timetable {
      return Leg { ..leg, mode: @mode, from: start, to: end, minutes: usual }
    }

    match @reading {
      :problem(_) => fail Incomplete { message: "Mend the timetable first." }
      :runs([]) => fail Incomplete { message: "Enter at least one departure." }
      :runs(runs) => Leg { ..leg, mode: @mode, from: start, to: end, minutes: usual, runs }
    }
  }

  fn submit() {
    edited = checked() catch incomplete {
      @problem = incomplete.message
      return
    }

    if store.current.may_be_correction(edited) { @in_question = edited } else { save(edited) }
  }

  fn save(edited: Leg, is_correction: Bool = false) {
    @in_question = none
    store.change(it => if is_correction {
      it.correct_leg(edited)
    } else {
      it.save_leg(edited)
    }) catch refusal {
      @problem = refusal.message
      return
    }

    on.save(edited.id)
  }

  <dialog.AlertDialog aria-label="Leg" on.close={on.close()}>
    <form on.submit={submit()} on.input={@problem = none}>
      <h2>
        if @is_new { "New leg" } else { "Edit leg" }
      </h2>
      <ModePicker
        choices={Mode.all.filter(it => @is_new or it.has_timetable == leg.mode.has_timetable)}
        mode={@mode}
        on.pick={(@mode, @problem) = (value, none)}
      />
      <div class="pair">
        <PlaceField label="From" place={edit @from}/>
        <PlaceField label="To" place={edit @to}/>
        <label>"Usual minutes" <input inputmode="numeric" value={edit @minutes}/></label>
      </div>
      if @mode.has_timetable { <TimetableField times={edit @times} reading={@reading}/> }
      if @problem is some(message) { <p class="alert danger" role="alert">{message}</p> }
      <footer>
        <button type="button" on.click={on.close()}>"Cancel"</button>
        <button class="primary">"Save leg"</button>
      </footer>
    </form>
  </dialog.AlertDialog>
  if @in_question is some(edited) {
    <ArrivalsQuestion
      on.answer={save(edited, is_correction: value)}
      on.close={@in_question = none}
    />
  }
}

data Incomplete { message: Text }

// The answer is true for a correction. The focus starts on Back, so a second Enter picks neither.
view ArrivalsQuestion(on.answer: Bool, on.close) {
  <dialog.AlertDialog aria-label="Why the new arrivals?" on.close={on.close()}>
    <h2>"Why the new arrivals?"</h2>
    <p>"You've logged trips under the old arrivals, so it matters to their delays."</p>
    <div class="answers">
      <button aria-describedby="if-changed" on.click={on.answer(false)}>
        "The timetable changed"
      </button>
      <small id="if-changed" class="muted">
        "Those trips keep their delays, which are added to the new arrivals."
      </small>
      <button aria-describedby="if-corrected" on.click={on.answer(true)}>
        "I'm correcting it"
      </button>
      <small id="if-corrected" class="muted">
        "These were the arrivals all along. Those trips keep their times, and their delays are "
        "counted from these."
      </small>
    </div>
    <footer><button autofocus on.click={on.close()}>"Back"</button></footer>
  </dialog.AlertDialog>
}

view ModePicker(choices: List<Mode>, mode: Mode, on.pick: Mode) {
  <div class="segmented modes" role="group" aria-label="How">
    for choice in choices {
      <button type="button" aria-pressed={mode == choice} on.click={on.pick(choice)}>
        <ModeIcon mode={choice}/>{choice.label}
      </button>
    }
  </div>
}

// It suggests the places that other legs name, so that two legs that meet are spelled alike.
view PlaceField(label: Str, edit place: Text) {
  typed = unicode.name_key(@place)
  known = Set.of(store.current.legs.flat_map(leg => [leg.from, leg.to]))
  matches = known.keys().filter(name => name != @place and unicode.name_key(name).contains(typed))

  <label>
    {label}
    <combobox.Combobox
      aria-label={label}
      maxlength="40"
      text={@place}
      options={matches}
      no_options=""
      on.input={@place = value}
      on.pick={@place = value}
    >
      view row(name) { {name} }
    </combobox.Combobox>
  </label>
}

view TimetableField(edit times: Text, reading: Reading) {
  <label>
    "Timetable"
    <textarea aria-label="Timetable" rows="4" placeholder="7:42" value={edit @times}></textarea>
    <small>
      "One departure on each line. Add its arrival if that's unusual, as in "
      <code>"7:42 8:05"</code>
      ", or repeat it, as in " <code>"6:42 every 60 until 9:42"</code>
      ". Include the later ones, which you'd take after a miss."
    </small>
  </label>
  match reading {
    :problem(message) => <p class="danger" role="status">{message}</p>
    :runs(runs) => <div class="runs">
      for run in runs key run.departs {
        <span class="badge">"{clock.show(run.departs)} → {clock.show(run.arrives)}"</span>
      }
    </div>
  }
}

fn read(times: Str, usual_minutes: Minute) -> Reading {
  :runs(timetable.parse(times, usual_minutes) catch bad { return :problem(explain(bad)) })
}

fn explain(bad: BadLine) -> Text {
  reason = match bad.mistake {
    :unreadable => "should be a departure such as 7:42, with at most an arrival after it"
    :backwards => "ends before it starts"
    :past_midnight => "runs past midnight, and a trip has to fit in one day"
    :two_arrivals => "repeats a departure with a different arrival"
  }

  "Line {bad.number} {reason}."
}

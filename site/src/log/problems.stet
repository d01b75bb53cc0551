// What the form says is wrong with a trip.
import time { Date }
import ../rules/blanks { Filled, Mistake }
import ../rules/clock { Now }
import ../rules/commute { Commute, Refusal }
import ../rules/draft { Draft }

pub fn with_date(draft: Draft, commute: Commute, today: Date) -> Text? {
  date = draft.date else return "Give the trip a date."
  if date > today { return "That day hasn't come yet." }
  is_taken = date != draft.replaces and commute.log.any(day => day.date == date)
  if is_taken { Refusal.already_logged.message } else { none }
}

// There's no `preview` if another tab has deleted one of its legs.
pub fn with_times(preview: Filled?, date: Date?, now: Now) -> Text? {
  filled = preview else return Refusal.leg_gone.message
  if filled.problem is some(problem) { return explain(problem.mistake) }
  ends = try filled.ends()
  if now.has_reached(try date, ends) { return none }
  "This trip wouldn't end until {clock.show(ends)}, so it can't be saved yet."
}

pub fn explain(mistake: Mistake) -> Text {
  match mistake {
    :blank => "Say when you left."
    :unreadable => "Write a time such as 7:42, or just 742."
    :before(earliest) => "This can't be before {clock.show(earliest)}, the time above it."
    :no_runs_yet => "The timetable has nothing this early. Pick the one you took, or add it."
    :no_more_runs => "The timetable has nothing this late. Pick the one you took, or add it."
    :not_listed(departs) => "The timetable has no {clock.show(departs)}. Pick another, or add it."
    :past_midnight => "A trip has to end by midnight."
  }
}

// The unfinished trip, which all her tabs share. A new trip is kept as she types, so that she can
// note each time on the way, and lose nothing if her phone closes the page in between.
import json { Json }
import storage
import ../rules/draft { Draft }
import ../store

data Kept { draft: Draft? = none }
Kept is Json

live slot = storage.slot("unfinished-trip", Kept {})
var kept_in_example: Draft? = none

pub live kept = if store.is_example { @kept_in_example } else { @slot.value.draft }

pub fn keep(trip: Draft?) {
  if trip == @kept { return }
  if store.is_example { @kept_in_example = trip } else { @slot.set(Kept { draft: trip }) }
}

// Keeps an open form's draft and the unfinished trip in step, unless it's a correction.
// `on.follow` gives the form what another tab has typed.
pub helper shared(draft: Draft, on.follow: Draft) {
  // The unfinished trip as this form last knew it. Any other is another tab's work.
  var seen = @kept

  live is_new = draft.replaces is none

  task keep_as_she_types {
    run while @is_new
    restart on draft

    share(if draft.is_begun() { some(draft) } else { none })
  }

  task follow_other_tabs {
    run while @is_new
    restart on @kept

    theirs = @kept else return
    if theirs != @seen and not is_another_trip(draft, theirs) {
      @seen = theirs
      on.follow(theirs)
    }
  }

  // The draft has been saved or discarded, so it's no longer unfinished.
  pub fn withdraw() {
    if @is_new { share(none) }
  }

  // A form with nothing to keep never erases another tab's work.
  fn share(typed: Draft?) {
    if typed == @seen { return }
    if typed is not none or @kept == @seen { keep(typed) }
    @seen = typed
  }
}

// Whether she's partway through a different day from the one that another tab has kept.
fn is_another_trip(draft: Draft, theirs: Draft) -> Bool {
  draft.is_begun() and draft.date != theirs.date and store.current.day_on(draft.date) is none
}

// The commute that the page is showing. That's her own, which is saved in this browser, or else the
// example, which she can play with but which isn't saved.
import storage
import widgets/toasts
import ./rules/commute { Commute, Goal, Refusal }
import ./rules/example
import ./rules/undo { Piece }

live saved = storage.slot("commute", Commute(), shows_notice: false)

var example_commute = example.winter
var wants_example = false

pub live has_own = @saved.found is not none
pub live is_example = @wants_example or not @has_own
pub live current = if @is_example { @example_commute } else { @saved.value }

pub live has_save_failed = @saved.has_failed
pub live is_unreadable = @saved.is_unreadable

pub fn change<R: Owned>(make_change: pure fn(edit Commute) -> R fails Refusal) -> R {
  change_in(@is_example, make_change)
}

pub fn change_goal(make_change: pure fn(edit Goal)) {
  change(it => make_change(edit it.goal)) catch _ { panic("a goal is never refused") }
}

pub fn show_example() { @wants_example = true }

// A change that does nothing saves an empty commute, but keeps one that another tab has begun.
pub fn show_own() {
  @saved.change(_ => {})
  @wants_example = false
}

pub fn replace_own(commute: Commute) {
  @saved.set(commute)
  @wants_example = false
}

// Ids are random, so that two tabs don't pick the same one and a deleted one isn't used again.
pub fn new_id() -> Int { Random.below(1_000_000_000_000) }

// Deletes something at once, and offers to put it back.
pub fn remove(message: Str, piece: Piece) {
  (was_example, before) = (@is_example, @current)
  change(it => undo.delete(edit it, piece)) catch refusal {
    return toasts.show(refusal.message, kind: :warning)
  }

  if not await toasts.show_with_button(message, "Undo") { return }

  // She may have switched since, and a piece of the example mustn't end up in her own log.
  _ = change_in(was_example, it => undo.put_back(edit it, piece, before)) catch refusal {
    toasts.show(refusal.message, kind: :warning)
  }
}

fn change_in<R: Owned>(
  in_example: Bool,
  make_change: pure fn(edit Commute) -> R fails Refusal,
) -> R {
  if in_example { make_change(edit @example_commute) } else { @saved.change(make_change) }
}

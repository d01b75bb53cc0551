// The commute that the page is showing. That's her own, which is saved in this browser, or else the
// example, which she can play with but which isn't saved.
import storage
import ./rules/commute { Commute, Goal, Refusal }
import ./rules/example

live saved = storage.slot("commute", Commute())

var example_commute = example.winter

pub live is_example = @saved.found is none
pub live current = if @is_example { @example_commute } else { @saved.value }

pub fn change(make_change: pure fn(edit Commute) fails Refusal) {
  if @is_example { make_change(edit @example_commute) } else { @saved.change(make_change) }
}

pub fn change_goal(make_change: pure fn(edit Goal)) {
  change(it => make_change(edit it.goal)) catch _ { panic("a goal is never refused") }
}

// The range of some logged minutes. `usual` is the median, and of two in the middle it's the worse.
pub data Spread { best: Int, usual: Int, worst: Int }

pub fn of(minutes: [Int]) -> Spread? {
  claim (result is none) == minutes.is_empty()
  claim if result is some(found) {
    every each in minutes { found.best <= each <= found.worst }
  }

  // At most half are below the usual one, and fewer than half are above it.
  claim if result is some(found) {
    minutes.has(found.usual)
      and 2 * minutes.count(each => each < found.usual) <= minutes.size
      and 2 * minutes.count(each => each > found.usual) < minutes.size
  }

  in_order = minutes.sorted()
  Spread { best: try minutes.min(), usual: in_order[in_order.size / 2], worst: try minutes.max() }
}

expect of([9, 1, 2, 30]) == Spread { best: 1, usual: 9, worst: 30 }
expect of([9, 1, 2]) == Spread { best: 1, usual: 2, worst: 9 }

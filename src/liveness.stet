// Finds the variables that may still be read, at each point of a flow graph.

// A point reads some variables, then writes some, and then goes on to any one of `next`.
pub data Point { reads: List<Text>, writes: List<Text>, next: List<Int> }

// Each live variable, with the length of some path that leads to a read of it.
pub type Live = Map<Text, Int>

// Whether a path of exactly `length` moves from `at` reads the variable before writing it.
pub spec fn is_read_after(points: [Point], at: Int, name: Text, length: Int) -> Bool {
  decreases length

  if not 0 <= at < points.size or length < 0 { return false }
  if length == 0 { return points[at].reads.has(name) }
  not points[at].writes.has(name)
    and any next in points[at].next { is_read_after(points, next, name, length - 1) }
}

spec fn has_only_live(points: [Point], live: [Live]) -> Bool {
  every at, variables in live {
    every name, length in variables { is_read_after(points, at, name, length) }
  }
}

spec fn is_settled(points: [Point], live: [Live], at: Int) -> Bool {
  0 <= at < points.size
    and live.size == points.size
    and every name in points[at].reads { live[at].has(name) }
    and every next in points[at].next {
      if 0 <= next < live.size {
        every name, _ in live[next] { points[at].writes.has(name) or live[at].has(name) }
      }
    }
}

// Returns what's live just before each point. It's quickest if points come after their successors.
pub fn live_variables(points: [Point]) -> List<Live> {
  claim result.size == points.size

  // A variable is listed only if it may still be read.
  claim every at, variables in result {
    every name, length in variables { is_read_after(points, at, name, length) }
  }

  // None that may still be read is left out.
  claim every at in 0..points.size {
    every name: Text, length: Int {
      if is_read_after(points, at, name, length) { result[at].has(name) }
    }
  }

  var live = List.filled(points.size, Live())
  loop {
    invariant live.size == points.size and has_only_live(points, live)

    var has_changed = false
    for at in 0..points.size {
      invariant has_changed or every done in 0..at { is_settled(points, live, done) }

      found = live_before(points, live, at)
      if found.any((name, _) => not live[at].has(name)) {
        live[at] = found
        has_changed = true
      }
    }

    if not has_changed {
      prove every at in 0..points.size {
        every name: Text, length: Int {
          if is_read_after(points, at, name, length) { live[at].has(name) }
        }
      } by {
        settled_misses_nothing(points, live, at, name, length)
      }

      return live
    }
  }
}

// What's live before one point, given what's known so far about its successors.
fn live_before(points: [Point], live: [Live], at: Size) -> Live {
  proved require at < points.size and live.size == points.size and has_only_live(points, live)
  claim every name, length in result { is_read_after(points, at, name, length) }
  claim every name in points[at].reads { result.has(name) }
  claim every next in points[at].next {
    if 0 <= next < live.size {
      every name, _ in live[next] { points[at].writes.has(name) or result.has(name) }
    }
  }

  point = points[at]
  var found = Live()
  for next in point.next {
    for name, length in live[next] {
      if not point.writes.has(name) { found[name] = length + 1 }
    }
  }

  for name in point.reads { found[name] = 0 }
  found
}

proof fn settled_misses_nothing(points: [Point], live: [Live], at: Int, name: Text, length: Int) {
  require live.size == points.size, every done in 0..points.size { is_settled(points, live, done) }
  decreases length
  claim if is_read_after(points, at, name, length) { live[at].has(name) }

  if length > 0 and 0 <= at < points.size {
    prove every next in points[at].next {
      if is_read_after(points, next, name, length - 1) { live[next].has(name) }
    } by {
      settled_misses_nothing(points, live, next, name, length - 1)
    }
  }
}

test "a variable stays live around a loop, until it's written" {
  points = [
    Point { reads: [], writes: ["b"], next: [1] },
    Point { reads: ["a"], writes: [], next: [2, 3] },
    Point { reads: ["b"], writes: ["a"], next: [1] },
    Point { reads: ["c"], writes: [], next: [] },
  ]

  expect live_variables(points).map(live => live.keys().sorted().join(""))
    == ["ac", "abc", "bc", "c"]
}

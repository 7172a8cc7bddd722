// Finds the variables that may still be read, at each point of a flow graph.

// A point reads some variables, then writes some, and then goes on to any one of `next`.
pub data Point { reads: List<Text>, writes: List<Text>, next: List<Int> }

// Each live variable, with the length of some path that leads to a read of it.
pub type Live = Map<Text, Int>

// Whether a path of exactly `length` moves from `at` reads the variable before writing it.
pub spec fn is_read_after(points: [Point], at: Int, name: Text, length: Int) -> Bool {
  decreases length

  if not 0 <= at < points.size or length < 0 { return false }
  if length == 0 { return points[at].reads.has(name) }
  not points[at].writes.has(name)
    and any next in points[at].next { is_read_after(points, next, name, length - 1) }
}

spec fn has_only_live(points: [Point], live: [Live]) -> Bool {
  every at, variables in live {
    every name, length in variables { is_read_after(points, at, name, length) }
  }
}

// Whether each point just before `at` has the variable too, unless it writes it.
spec fn is_passed_back(points: [Point], live: [Live], at: Int, name: Text) -> Bool {
  every earlier, point in points {
    if point.next.has(at) and not point.writes.has(name) {
      earlier < live.size and live[earlier].has(name)
    }
  }
}

spec fn has_reads(points: [Point], live: [Live]) -> Bool {
  every at, point in points {
    at < live.size and every name in point.reads { live[at].has(name) }
  }
}

// Returns what's live just before each point. It follows each variable back from where it's read,
// so it takes no longer when the points are out of order, as they are across functions.
pub fn live_variables(points: [Point]) -> List<Live> {
  claim result.size == points.size

  // A variable is listed only if it may still be read.
  claim every at, variables in result {
    every name, length in variables { is_read_after(points, at, name, length) }
  }

  // None that may still be read is left out.
  claim every at in 0..points.size {
    every name: Text, length: Int {
      if is_read_after(points, at, name, length) { result[at].has(name) }
    }
  }

  before = predecessors(points)
  var live = points.map(point => Map.of(point.reads, name => (name, 0)))
  var waiting = List<(Size, Text)>()
  for at, point in points {
    invariant every done in 0..at {
      every name in points[done].reads { waiting.has((done, name)) }
    }

    for name in point.reads { waiting.push((at, name)) }
  }

  loop {
    invariant live.size == points.size and has_only_live(points, live) and has_reads(points, live)
    invariant every at, variables in live {
      every name, _ in variables {
        waiting.has((at, name)) or is_passed_back(points, live, at, name)
      }
    }

    (at, name) = waiting.pop() else break
    length = live[at][name] + 1
    for done, earlier in before[at] {
      invariant live.size == points.size and has_only_live(points, live) and has_reads(points, live)
      invariant every seen in before[at][..done] {
        points[seen].writes.has(name) or live[seen].has(name)
      }

      invariant every other, variables in live {
        every variable, _ in variables {
          (other, variable) == (at, name)
            or waiting.has((other, variable))
            or is_passed_back(points, live, other, variable)
        }
      }

      if points[earlier].writes.has(name) or live[earlier].has(name) { continue }
      live[earlier][name] = length
      waiting.push((earlier, name))
    }
  }

  prove every at in 0..points.size {
    every name: Text, length: Int {
      if is_read_after(points, at, name, length) { live[at].has(name) }
    }
  } by {
    settled_misses_nothing(points, live, at, name, length)
  }

  live
}

fn predecessors(points: [Point]) -> List<List<Size>> {
  claim result.size == points.size
  claim every at, earlier in result {
    every from in earlier { from < points.size and points[from].next.has(at) }
  }

  claim every from, point in points {
    every next in point.next { 0 <= next < result.size and result[next].has(from) }
  }

  var found = List.filled(points.size, List<Size>())
  for from, point in points {
    for next in point.next { found[next].push(from) }
  }

  found
}

proof fn settled_misses_nothing(points: [Point], live: [Live], at: Int, name: Text, length: Int) {
  require live.size == points.size, has_reads(points, live)
  require every later, variables in live {
    every variable, _ in variables { is_passed_back(points, live, later, variable) }
  }

  decreases length
  claim if is_read_after(points, at, name, length) { live[at].has(name) }

  if length > 0 and 0 <= at < points.size {
    prove every next in points[at].next {
      if is_read_after(points, next, name, length - 1) { live[next].has(name) }
    } by {
      settled_misses_nothing(points, live, next, name, length - 1)
    }
  }
}

test "a variable stays live around a loop, until it's written" {
  points = [
    Point { reads: [], writes: ["b"], next: [1] },
    Point { reads: ["a"], writes: [], next: [2, 3] },
    Point { reads: ["b"], writes: ["a"], next: [1] },
    Point { reads: ["c"], writes: [], next: [] },
  ]

  expect live_variables(points).map(live => live.keys().sorted().join(""))
    == ["ac", "abc", "bc", "c"]
}

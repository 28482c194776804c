// Solves difference constraints over a few events, by Bellman-Ford. It knows nothing of lasers,
// and only allocates to report a contradiction.

// Event `to` happens at least `gap` after event `from`. A negative gap allows it to come earlier.
pub data Bound { from: Size, to: Size, gap: Gap }
pub type Gap = Int where -(1 << 50) <= it <= 1 << 50

// The positions of bounds that lead from an event back to itself, with gaps that add up to more
// than zero. So the event would have to happen after itself. They're in the order of that loop.
pub data Contradiction { bounds: List<Size> }

// Earlier than any chain of gaps can reach, so it doesn't affect an event that's tied to the
// anchor.
const long_ago = -(1 << 60)

pub spec fn holds(bound: Bound, times: [Int]) -> Bool {
  bound.from < times.size
    and bound.to < times.size
    and times[bound.to] >= times[bound.from] + bound.gap
}

// Returns a time for each of n events, with the anchor at 0. Each is halfway between the earliest
// and the latest that the bounds allow, which leaves it the most room for error.
pub fn solve<n>(bounds: [Bound], anchor: Size) -> [Int; n] fails Contradiction {
  require anchor < n
  proved require every bound in bounds { bound.from < n and bound.to < n }
  claim if succeeds {
    every bound in bounds { holds(bound, result) }
  }

  early = earliest<n>(bounds, anchor, is_mirrored: false)
  negated_late = earliest<n>(bounds, anchor, is_mirrored: true)

  // Both meet the bounds, and so does their mean if it's always rounded the same way.
  var times = [0; n]
  for event in 0..n {
    times[event] = (early[event] - negated_late[event]).floor_div(2)
  }

  times
}

// Reversing each bound runs time backward, where the earliest time is minus the latest.
fn Bound.directed(self, is_mirrored: Bool) -> Bound {
  if is_mirrored { Bound { from: @to, to: @from, gap: @gap } } else { self }
}

inline fn earliest<n>(bounds: [Bound], anchor: Size, is_mirrored: Bool) -> [Int; n] {
  claim if succeeds {
    every bound in bounds { holds(bound.directed(is_mirrored), result) }
  }

  var times = [long_ago; n], pushed_by = [Size(0); n], last_pushed = anchor
  times[anchor] = 0

  // A chain without a loop has fewer than n bounds, so the nth pass only moves an event if there's
  // a contradiction.
  for _ in 0..n {
    var has_moved = false
    for at, each_bound in bounds {
      bound = each_bound.directed(is_mirrored)
      if times[bound.to] < times[bound.from] + bound.gap {
        times[bound.to] = times[bound.from] + bound.gap
        pushed_by[bound.to] = at
        last_pushed = bound.to
        has_moved = true
      }
    }

    if not has_moved { return times }
  }

  // Mirrored bounds have the same loops, and `solve` has already looked for those.
  if is_mirrored { panic("only the mirrored bounds have a contradiction") }
  fail Contradiction { bounds: loop_behind(last_pushed, bounds, pushed_by) }
}

// Follows the bounds that last pushed each event, back to the loop that keeps pushing them.
fn loop_behind(event: Size, bounds: [Bound], pushed_by: [Size]) -> List<Size> {
  var on_loop = event
  for _ in pushed_by { on_loop = bounds[pushed_by[on_loop]].from }

  var found = List<Size>(), at = on_loop
  for _ in pushed_by {
    found.push(pushed_by[at])
    at = bounds[pushed_by[at]].from
    if at == on_loop { return found.reversed() }
  }

  panic("an event kept moving with no loop behind it")
}

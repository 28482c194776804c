// Solves difference constraints over a few events, by Bellman-Ford. It knows nothing of lasers,
// and only allocates to report a contradiction.

part proofs/solver

// Event `to` happens at least `gap` after event `from`. A negative gap allows it to come earlier.
pub data Bound { from: Size, to: Size, gap: Gap }
pub type Gap = Int where -max_gap <= it <= max_gap
const max_gap = 1 << 50

// The positions of bounds that lead from an event back to itself, with gaps that add up to more
// than zero. So the event would have to happen after itself. They're in the order of that loop.
pub data Contradiction { bounds: List<Size> }

// Earlier than any chain of gaps can reach, so it doesn't affect an event that's tied to the
// anchor.
const long_ago = -(1 << 60)

// Each pass may push events once for each bound. This many pushes can't overflow.
const max_pushes = 1 << 10

pub spec fn holds(bound: Bound, times: [Int]) -> Bool {
  bound.from < times.size
    and bound.to < times.size
    and times[bound.to] >= times[bound.from] + bound.gap
}

pub spec fn total_gap(bounds: [Bound], positions: [Size]) -> Int {
  positions.sum(at => if at < bounds.size { bounds[at].gap } else { 0 })
}

// Each of the bounds at these positions starts from the event where the one before it ended.
pub spec fn is_chain(bounds: [Bound], positions: [Size]) -> Bool {
  (every at in positions { at < bounds.size })
    and every i in 1..positions.size { bounds[positions[i - 1]].to == bounds[positions[i]].from }
}

pub spec fn is_contradiction(bounds: [Bound], positions: [Size]) -> Bool {
  positions.size > 0
    and is_chain(bounds, positions)
    and bounds[positions[positions.size - 1]].to == bounds[positions[0]].from
    and total_gap(bounds, positions) > 0
}

// However the events are timed, a contradiction has a bound that doesn't hold.
pub proof fn nothing_meets(bounds: [Bound], positions: [Size], times: [Int]) {
  claim if is_contradiction(bounds, positions) {
    any at in positions { not holds(bounds[at], times) }
  }

  if is_contradiction(bounds, positions) and every at in positions { holds(bounds[at], times) } {
    gaps_add_up(bounds, positions, times)
  }
}

// Returns a time for each of n events, with the anchor at 0. Each is halfway between the earliest
// and the latest that the bounds allow, which leaves it the most room for error.
pub fn solve<n>(bounds: [Bound], anchor: Size) -> [Int; n] fails Contradiction {
  require anchor < n
  proved require every bound in bounds { bound.from < n and bound.to < n }
  proved require n * bounds.size <= max_pushes
  claim never panics
  claim terminates
  claim if succeeds {
    every bound in bounds { holds(bound, result) }
  }

  claim if fails Contradiction(found) {
    is_contradiction(bounds, found.bounds) and found.bounds.size <= n
  }

  early = earliest<n>(bounds, anchor, is_mirrored: false)
  proof mirror_has_no_contradiction(bounds, early)
  negated_late = earliest<n>(bounds, anchor, is_mirrored: true)

  // Both meet the bounds, and so does their mean if it's always rounded the same way.
  var times = [0; n]
  for event in 0..n {
    times[event] = (early[event] - negated_late[event]).floor_div(2)
  }

  times
}

// Reversing each bound runs time backward, where the earliest time is minus the latest.
fn Bound.directed(self, is_mirrored: Bool) -> Bound {
  if is_mirrored { Bound { from: @to, to: @from, gap: @gap } } else { self }
}

inline fn earliest<n>(bounds: [Bound], anchor: Size, is_mirrored: Bool) -> [Int; n] {
  spec directed = bounds.map(bound => bound.directed(is_mirrored))

  proved require anchor < n and n * bounds.size <= max_pushes
  proved require every bound in bounds { bound.from < n and bound.to < n }
  proved require if is_mirrored { has_no_contradiction(directed) }
  claim if is_mirrored { succeeds }
  claim if succeeds {
    is_within(result, max_pushes)
      and every bound in bounds { holds(bound.directed(is_mirrored), result) }
  }

  claim if fails Contradiction(found) {
    is_contradiction(bounds, found.bounds) and found.bounds.size <= n
  }

  var times = [long_ago; n], pushed_by = [Size(0); n], last_pushed = anchor
  spec var pushed_in = [0; n]  // The pass that last pushed each event, counting from 1.
  times[anchor] = 0

  // A chain without a loop has fewer than n bounds, so the nth pass only moves an event if there's
  // a contradiction.
  for pass in 0..n {
    // The search only gets this far if the pass before moved an event.
    invariant last_pushed < n and pushed_in[last_pushed] == pass

    var has_moved = false
    for at, each_bound in bounds {
      invariant Search { bounds: directed, times, pushed_by, pushed_in }.has_reached(pass, at)
      invariant last_pushed < n
        and if has_moved {
          pushed_in[last_pushed] == pass + 1
        } else {
          every done in 0..at { holds(directed[done], times) }
        }

      bound = each_bound.directed(is_mirrored)
      if times[bound.to] < times[bound.from] + bound.gap {
        times[bound.to] = times[bound.from] + bound.gap
        pushed_by[bound.to] = at
        spec pushed_in[bound.to] = pass + 1
        last_pushed = bound.to
        has_moved = true
      }
    }

    if not has_moved { return times }
  }

  // Mirrored bounds have the same loops, and `solve` has already looked for those.
  spec search = Search { bounds: directed, times, pushed_by, pushed_in }
  prove is_contradiction(
    directed,
    loop_behind(last_pushed, directed, pushed_by, proof_only(search)),
  )
  if is_mirrored { panic("only the mirrored bounds have a contradiction") }
  fail Contradiction { bounds: loop_behind(last_pushed, bounds, pushed_by, proof_only(search)) }
}

// Follows the bounds that last pushed each event, back to the loop that keeps pushing them.
fn loop_behind(
  event: Size,
  bounds: [Bound],
  pushed_by: [Size],
  search: ProofOnly<Search>,
) -> List<Size> {
  spec n = pushed_by.size

  proved require search.bounds == bounds and search.pushed_by == pushed_by and search.is_sound()
  proved require event < n and search.pushed_in[event] == n
  claim is_contradiction(bounds, result) and result.size <= n
  claim never panics
  claim terminates

  var on_loop = event
  proof search.walk_repeats(event)
  for steps, _ in pushed_by {
    invariant on_loop == search.behind(event, steps)

    on_loop = bounds[pushed_by[on_loop]].from
  }

  // The walk has been here before, so from here it takes the same steps again.
  spec first_visit =
    range_list(0, n).find_where(steps => search.behind(event, steps) == on_loop) else 0
  var found = List<Size>(), at = on_loop
  for steps, _ in pushed_by {
    invariant first_visit + steps < n and at == search.behind(event, first_visit + steps)
    invariant found.size == steps and search.leads_back(found, on_loop, at)

    found.push(pushed_by[at])
    at = bounds[pushed_by[at]].from
    if at == on_loop { return found.reversed() }
  }

  panic("an event kept moving with no loop behind it")
}

// Why the loop that the solver reports is a real contradiction.
//
// An event is only pushed by one that moved in the same pass or the one before. So a walk back from
// the nth pass takes n steps without running out of pushes, and has to meet some event twice. No
// bound on that loop has time to spare, and one of them is broken, so its gaps add up to more than
// zero.

part of solver

// The state of `earliest`, partway through.
spec data Search {
  bounds: List<Bound>,
  times: List<Int>,
  pushed_by: List<Size>,
  pushed_in: List<Int>,
}

// Whether one event's last push came before another's.
spec fn Search.is_earlier(self, one: Int, other: Int) -> Bool {
  require 0 <= one < @pushed_by.size, 0 <= other < @pushed_by.size
  require @pushed_in.size == @pushed_by.size

  @pushed_in[one] < @pushed_in[other]
    or (@pushed_in[one] == @pushed_in[other] and @pushed_by[one] < @pushed_by[other])
}

// The bound that last pushed this event is exactly met, or is broken since its other end has moved.
spec fn Search.explains(self, event: Int) -> Bool {
  require 0 <= event < @times.size, @pushed_by.size == @times.size, @pushed_in.size == @times.size

  bound = @bounds.get(@pushed_by[event]) else return false
  bound.to == event
    and bound.from < @times.size
    and @pushed_in[bound.from] >= @pushed_in[event] - 1
    and @times[event] <= @times[bound.from] + bound.gap
    and (@times[event] < @times[bound.from] + bound.gap or @is_earlier(bound.from, event))
}

spec fn Search.is_sound(self) -> Bool {
  @pushed_by.size == @times.size
    and @pushed_in.size == @times.size
    and every event in 0..@times.size {
      if @pushed_in[event] > 0 { @explains(event) }
    }
}

spec fn is_within(times: [Int], pushes: Int) -> Bool {
  every time in times { long_ago <= time <= pushes * max_gap }
}

// What's known after some whole passes, and `at` bounds of the next. A bound can only be broken if
// its first event has moved since the bound was last looked at.
spec fn Search.has_reached(self, passes: Int, at: Int) -> Bool {
  @is_sound()
    and is_within(@times, passes * @bounds.size + at)
    and (every event in 0..@times.size {
      0 <= @pushed_in[event] <= passes
        or (@pushed_in[event] == passes + 1 and @pushed_by[event] < at)
    })
    and every i, bound in @bounds {
      holds(bound, @times)
        or (bound.from < @times.size
          and @pushed_in[bound.from] >= if i < at { passes + 1 } else { passes })
    }
}

// The event that's this many pushes back.
spec fn Search.behind(self, event: Int, steps: Int) -> Int {
  if steps <= 0 { return event }
  at = @pushed_by.get(@behind(event, steps - 1)) else return 0
  bound = @bounds.get(at) else return 0
  bound.from
}

// These pushes lead back from `start` to `end`. Unless one of their bounds is broken, `end` was
// pushed before `start`, which can't be true all the way round a loop.
spec fn Search.leads_back(self, found: [Size], start: Int, end: Int) -> Bool {
  require @is_sound(), 0 <= start < @times.size, 0 <= end < @times.size

  if found.size == 0 { return start == end }
  reach = @times[end] + total_gap(@bounds, found)
  (every at in found { at < @bounds.size })
    and (every i in 1..found.size { @bounds[found[i]].to == @bounds[found[i - 1]].from })
    and @bounds[found[0]].to == start
    and @bounds[found[found.size - 1]].from == end
    and (@times[start] < reach or (@times[start] == reach and @is_earlier(end, start)))
}

// Each step back goes to an event that was pushed at most one pass earlier.
proof fn Search.walk_is_pushed(self, event: Int, steps: Int) {
  require @is_sound(), 0 <= event < @times.size, 0 <= steps <= @pushed_in[event]
  claim 0 <= @behind(event, steps) < @times.size
    and @pushed_in[@behind(event, steps)] >= @pushed_in[event] - steps

  if steps > 0 { @walk_is_pushed(event, steps - 1) }
}

proof fn Search.walk_goes_round(self, event: Int, i: Int, j: Int, more: Int) {
  require 0 <= i, 0 <= j, 0 <= more, @behind(event, i) == @behind(event, j)
  claim @behind(event, i + more) == @behind(event, j + more)

  if more > 0 { @walk_goes_round(event, i, j, more - 1) }
}

// There are only n events, so after n steps the walk is at one that it has already passed.
proof fn Search.walk_repeats(self, event: Int) {
  spec n = @times.size

  require @is_sound(), 0 <= event < n, @pushed_in[event] == n

  claim every steps in 0..=n {
    0 <= @behind(event, steps) < n and @pushed_in[@behind(event, steps)] >= n - steps
  } by {
    @walk_is_pushed(event, steps)
  }

  claim any steps in 0..n { @behind(event, steps) == @behind(event, n) } by {
    if every steps in 0..n { @behind(event, steps) != @behind(event, n) } {
      prove every j in 0..=n, i in 0..j { @behind(event, i) != @behind(event, j) } by {
        @walk_goes_round(event, i, j, n - j)
      }

      pigeonhole_in_range(range_list(0, n + 1), steps => @behind(event, steps), 0, n)
    }
  }
}

proof fn gaps_add_up(bounds: [Bound], positions: [Size], times: [Int]) {
  require positions.size > 0, is_chain(bounds, positions)
  require every at in positions { holds(bounds[at], times) }
  claim times[bounds[positions[positions.size - 1]].to]
    >= times[bounds[positions[0]].from] + total_gap(bounds, positions)

  if positions.size > 1 { gaps_add_up(bounds, positions[..positions.size - 1], times) }
}

spec fn has_no_contradiction(bounds: [Bound]) -> Bool {
  every positions: List<Size> { not is_contradiction(bounds, positions) }
}

// If some times meet the bounds, their negatives meet the mirrored bounds.
proof fn mirror_has_no_contradiction(bounds: [Bound], times: [Int]) {
  spec mirrored = bounds.map(bound => bound.directed(true))

  require every bound in bounds { holds(bound, times) }

  claim has_no_contradiction(mirrored)

  prove every positions: List<Size> { not is_contradiction(mirrored, positions) } by {
    nothing_meets(mirrored, positions, times.map(time => -time))
  }
}

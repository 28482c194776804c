const events = 5

type Event = Int where 0 <= it < events
type SmallGap = Int where -12 <= it <= 4

fn bound(from: Size, to: Size, gap: Gap) -> Bound { Bound { from, to, gap } }

test "a free event goes in the middle of its range" {
  expect solve<2>([bound(0, 1, 10), bound(1, 0, -21)], anchor: 0) == [0, 15]
  expect solve<2>([bound(0, 1, 10), bound(1, 0, -21)], anchor: 1) == [-16, 0]
}

test "a contradiction lists its loop and no other bound" {
  bounds = [bound(0, 1, 5), bound(1, 2, 3), bound(2, 3, 100), bound(2, 1, -2)]
  _ = solve<4>(bounds, anchor: 0) catch contradiction {
    expect contradiction.bounds.sorted() == [1, 3]
    return
  }

  expect false
}

test "the longest chain, listed in the worst order, isn't taken for a loop" {
  chain = [bound(3, 4, 1), bound(2, 3, 1), bound(1, 2, 1), bound(0, 1, 1), bound(4, 0, -4)]
  expect solve<5>(chain, anchor: 0) == [0, 1, 2, 3, 4]
}

// The plain version, by Floyd-Warshall: the largest total gap of any chain between two events.
fn longest_chains(bounds: [Bound]) -> List<List<Int?>> {
  var longest = List.filled(events, List.filled<Int?>(events, none))
  for event in 0..events { longest[event][event] = 0 }
  for b in bounds {
    longest[b.from][b.to] = max(longest[b.from][b.to] else b.gap, b.gap)
  }

  for via in 0..events {
    for from in 0..events {
      for to in 0..events {
        there = longest[from][via] else continue
        onward = longest[via][to] else continue
        longest[from][to] = max(longest[from][to] else (there + onward), there + onward)
      }
    }
  }

  longest
}

test "the solver agrees with a plain one" (drawn: List<(Event, Event, SmallGap)>, anchor: Event) {
  bounds = drawn.map(((from, to, gap)) => bound(from, to, gap))
  longest = longest_chains(bounds)
  is_possible = List.filled_by(events, event => longest[event][event]).all(total => total == 0)

  times = solve<events>(bounds, anchor) catch contradiction {
    expect not is_possible
    chain = contradiction.bounds.map(at => bounds[at])
    expect chain.sum(b => b.gap) > 0
    for i, b in chain { expect b.to == chain[(i + 1) % chain.size].from }
    return
  }

  expect is_possible and times[anchor] == 0
  for b in bounds { expect times[b.to] - times[b.from] >= b.gap }
  for event in 0..events {
    after = longest[anchor][event] else continue
    before = longest[event][anchor] else continue
    expect times[event] == (after - before).floor_div(2)
  }
}

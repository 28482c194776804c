// Measures the cycles that the bench saw, for the tests of the whole driver.

import ./bench { Cycle }
import ./card { Line, Row, tick_nanos }
import ./event_table { EventTable }
import ./rig { Flash, Request, Rig }
import ./sequencer { Plan }

// How near either flash came to an end of its own exposure.
pub fn least_margin(cycle: Cycle) -> Int {
  expect cycle.frames() == [[Flash.first], [Flash.second]]
  var least = Int.max_value()
  for light in cycle.flashes {
    exposure = cycle.exposures[Int(light.laser)]
    least = min(least, min(light.time - exposure.opened, exposure.closed - light.time))
  }

  least
}

// What the card was told to play.
pub data Loaded { request: Request, words: List<u32> }

pub fn loaded(request: Request, plan: Plan) -> Loaded {
  Loaded { request, words: EventTable.of(plan).rows().map(row => row.word()) }
}

pub fn Loaded.was_played_in(self, cycle: Cycle) -> Bool {
  spacing = cycle.spacing() else return false
  cycle.words == @words
    and (spacing - @request.spacing).abs() <= 5
    and 0 <= cycle.end - cycle.start - @request.period < 10
}

// When a line rose or fell in a cycle, going by the words that were played.
pub fn edges(cycle: Cycle, line: Line) -> List<Int> {
  var times = List<Int>(), now = cycle.start, was_high = false
  for word in cycle.words {
    row = Row.from_word(word)
    if line.is_high(row.outputs) != was_high { times.push(now) }
    was_high = line.is_high(row.outputs)
    now += row.wait * tick_nanos
  }

  times
}

// How much sooner `next` could have begun, before some device wouldn't have recovered.
pub fn time_to_spare(rig: Rig, previous: Cycle, next: Cycle) -> Int {
  var least = edges(next, :camera)[0] - edges(previous, :camera)[3] - rig.camera.readout
  for (line, device) in [
    (Line.first_lamp, rig.first_laser.lamp),
    (Line.first_shutter, rig.first_laser.shutter),
    (Line.second_lamp, rig.second_laser.lamp),
    (Line.second_shutter, rig.second_laser.shutter),
  ] {
    least = min(least, edges(next, line)[0] - edges(previous, line)[0] - device.recovery)
  }

  least
}

import random { Rng }
import ./rig { Camera, Device, Laser, Range, ms, us }
import ./samples { at_20_hz, lab_rig, readme_rig, small_request, small_rig }

fn nominal_plan(rig: Rig, request: Request) -> Plan {
  plan_with_full_margin(rig, rig.nominal_delays(), request)
}

fn refusal(rig: Rig, request: Request) -> Conflict? {
  _ = nominal_plan(rig, request) catch conflict { return conflict }
  none
}

fn refusal_text(rig: Rig, request: Request) -> Text {
  if refusal(rig, request) is some(conflict) { "{conflict}" } else { "accepted" }
}

expect rules.size == rule_count

test "each laser is pumped for the middle of its range, and the frames change between flashes" {
  planned = nominal_plan(lab_rig(), at_20_hz(5 * us))
  expect planned.first.lamp == Pulse { rise: 0, fall: 1_000 }
  expect planned.first.shutter == Pulse { rise: 18_200, fall: 18_700 }
  expect planned.second.lamp.rise == 498 and planned.second.shutter.rise == 18_698
  expect planned.flash_time(:first) == 182_140 and planned.flash_time(:second) == 187_140

  // With the camera's delay, that's 200 ns each side of 184,640.
  expect planned.first.camera.fall == 18_144 and planned.second.camera.rise == 18_184
}

test "the spacing goes to the nearest tick, and the period to the next" {
  planned = nominal_plan(lab_rig(), Request { spacing: 5_004, period: 66_666_667 })
  expect planned.spacing() == 5_000 and planned.period() == 66_666_670
  expect nominal_plan(lab_rig(), at_20_hz(5_005)).spacing() == 5_010
}

test "a 30 Hz laser can run at 30 Hz" {
  var rig = lab_rig()
  rig.camera.readout = 10 * ms
  rig.first_laser.lamp.recovery = 33_333_333
  rig.first_laser.shutter.recovery = 33_333_333
  rig.second_laser = rig.first_laser
  expect nominal_plan(rig, Request { spacing: 5 * us, period: 33_333_333 }).period() == 33_333_340
}

test "a refusal names the limits that conflict, and no others" {
  expect refusal(lab_rig(), at_20_hz(800)) is none
  expect refusal_text(lab_rig(), at_20_hz(790))
    == "the margin (200 ns) + the camera's interframe time (400 ns) + the margin (200 ns) is 10 ns more than the flash spacing (790 ns)"

  expect refusal_text(lab_rig(), Request { spacing: 5 * us, period: 45 * ms })
    == "the second shutter's recovery (50,000,000 ns) is 5,000,000 ns more than the period (45,000,000 ns)"
}

test "a refusal quotes each limit as it was given" {
  var slow_camera = lab_rig()
  slow_camera.camera.readout = 35 * ms
  expect refusal_text(slow_camera, at_20_hz(5 * us))
    == "the camera's readout (35,000,000 ns) + the shortest first exposure (20,000 ns) + the camera's interframe time (400 ns) + the shortest second exposure (20,000,000 ns) is 5,020,400 ns more than the period (50,000,000 ns)"

  var crossed = lab_rig()
  crossed.second_laser.pump = Range { min: 190 * us, max: 170 * us }
  expect refusal_text(crossed, at_20_hz(5 * us))
    == "the second laser's shortest pump (190,000 ns) is 20,000 ns more than the second laser's longest pump (170,000 ns)"
}

test "a range that holds no whole tick is blamed on rounding" {
  var rig = lab_rig()
  rig.first_laser.pump = Range { min: 180_001, max: 180_009 }
  conflict = refusal(rig, at_20_hz(5 * us)) else panic("it was accepted")
  expect conflict.needs.map(amount => amount.limit) == [Limit.shortest_pump(:first), :rounding]
  expect conflict.allows.map(amount => amount.limit) == [Limit.longest_pump(:first)]
  expect conflict.needs.map(amount => amount.nanos) == [180_001, 18] and conflict.shortfall() == 10
}

// The nearest spacing to 0 that whole ticks can make on this rig is -3 ns.
fn skewed_rig() -> Rig {
  var rig = readme_rig()
  rig.first_laser.shutter.delay = 143
  rig
}

test "a spacing that rounds to below 0 is quoted as 0, and the rest is put down to rounding" {
  expect refusal_text(skewed_rig(), at_20_hz(each(0, 1)))
    == "the margin (200 ns) + the camera's interframe time (400 ns) + the margin (200 ns) + rounding to whole ticks (10 ns) is 810 ns more than the flash spacing (0 ns)"
}

test "a spacing that rounds to 0 or more is quoted as it was rounded" {
  expect refusal_text(skewed_rig(), at_20_hz(500))
    == "the margin (200 ns) + the camera's interframe time (400 ns) + the margin (200 ns) + rounding to whole ticks (7 ns) is 310 ns more than the flash spacing (497 ns)"
}

test "the longest period is accepted, and one tick more is refused" {
  longest = max_period_ticks * tick_nanos
  expect nominal_plan(lab_rig(), Request { spacing: 5 * us, period: longest }).period() == longest
  expect refusal(lab_rig(), Request { spacing: 5 * us, period: longest + 10 })
      ?.names(:longest_period)
    == true
}

test "the extremes of every number are refused without a panic" {
  extreme = each(0, 1 << 48)
  device = Device { delay: each(0, 1 << 48), pulse: extreme, recovery: extreme }
  range = Range { min: each(0, 1 << 48), max: each(0, 1 << 48) }
  laser = Laser { lamp: device, shutter: device, pump: range, max_drift: 0 }
  camera = Camera {
    delay: extreme,
    first_exposure: range,
    second_exposure: range,
    interframe: extreme,
    readout: extreme,
  }

  rig = Rig { first_laser: laser, second_laser: laser, camera, margin: extreme }
  request = Request { spacing: each(0, 1 << 48), period: each(0, 1 << 48) }
  expect refusal(rig, request) is some(conflict) and conflict.shortfall() > 0
}

test "any rig is planned or refused" (rig: Rig, request: Request) {
  if refusal(rig, request) is some(conflict) { expect conflict.shortfall() > 0 }
}

// Drops every limit that the conflict doesn't name.
fn with_only(conflict: Conflict, rig: Rig) -> Rig {
  var loose = copy rig
  for f in Flash.all {
    edit laser = if f == :first { loose.first_laser } else { loose.second_laser }
    if not conflict.names(:lamp_pulse(f)) { laser.lamp.pulse = 0 }
    if not conflict.names(:lamp_recovery(f)) { laser.lamp.recovery = 0 }
    if not conflict.names(:shutter_pulse(f)) { laser.shutter.pulse = 0 }
    if not conflict.names(:shutter_recovery(f)) { laser.shutter.recovery = 0 }
    if not conflict.names(:shortest_pump(f)) { laser.pump.min = 0 }
    if not conflict.names(:longest_pump(f)) { laser.pump.max = ms }

    edit exposure = if f == :first {
      loose.camera.first_exposure
    } else {
      loose.camera.second_exposure
    }

    if not conflict.names(:shortest_exposure(f)) { exposure.min = 0 }
    if not conflict.names(:longest_exposure(f)) { exposure.max = ms }
  }

  if not conflict.names(:interframe) { loose.camera.interframe = 0 }
  if not conflict.names(:readout) { loose.camera.readout = 0 }
  if not conflict.names(:margin) { loose.margin = 0 }
  loose
}

test "the limits that a refusal names are enough to make the request impossible" (seed: u32) {
  var rng = random.new(seed)
  for _ in 0..50 {
    rig = small_rig(edit rng)
    request = small_request(edit rng)
    conflict = refusal(rig, request) else continue
    expect conflict.shortfall() > 0 and conflict.shortfall() % tick_nanos == 0
    expect not conflict.needs.is_empty() and not conflict.allows.is_empty()
    expect refusal(with_only(conflict, rig), request) is not none
  }
}

test "a tiny spacing's refusal has no negative amount, and whole ticks of excess" (seed: u32) {
  var rng = random.new(seed)
  for _ in 0..50 {
    request = Request { ..small_request(edit rng), spacing: rng.below(5) }
    conflict = refusal(small_rig(edit rng), request) else panic("it was accepted")
    expect (conflict.needs + conflict.allows).all(amount => amount.nanos >= 0)
    expect conflict.shortfall() > 0 and conflict.shortfall() % tick_nanos == 0
  }
}

// Makes up the triggers for a flash in this exposure, and a laser that they only just suit.
// Returns the laser and the time of the flash, and lengthens the cycle to hold its pulses.
fn made_up_laser(edit rng: Rng, opens: Int, closes: Int, edit period: Int) -> (Laser, Int) {
  flash = opens + 1 + rng.below(closes - opens - 1)
  shutter = rng.below(flash / 10 + 1) * 10
  lamp = rng.below(shutter / 10 + 1) * 10
  pump = rng.below(shutter - lamp + 1)
  laser = Laser {
    lamp: Device { delay: shutter - lamp - pump, pulse: 1 + rng.below(30), recovery: 0 },
    shutter: Device { delay: flash - shutter, pulse: 1 + rng.below(30), recovery: 0 },
    pump: Range { min: pump, max: pump },
    max_drift: 0,
  }

  period = max(period, max(lamp + laser.lamp.pulse, shutter + laser.shutter.pulse) + 10)
  (laser, flash)
}

test "a request is accepted if some schedule meets it, even with nothing to spare" (seed: u32) {
  var rng = random.new(seed)
  for _ in 0..50 {
    (delay, opens) = (rng.below(50), rng.below(10) * 10)
    (first, interframe, second) =
      (10 + rng.below(5) * 10, 10 + rng.below(5) * 10, 10 + rng.below(5) * 10)
    (open_1, close_1) = (opens + delay, opens + delay + first)
    (open_2, close_2) = (close_1 + interframe, close_1 + interframe + second)

    var period = max(close_2, close_2 - delay + 10)
    var (first_laser, flash_1) = made_up_laser(edit rng, open_1, close_1, edit period)
    var (second_laser, flash_2) = made_up_laser(edit rng, open_2, close_2, edit period)
    period = period.round_up(10)
    first_laser.lamp.recovery = period
    second_laser.shutter.recovery = period

    camera = Camera {
      delay,
      first_exposure: Range { min: first, max: first },
      second_exposure: Range { min: second, max: second },
      interframe,
      readout: open_1 + period - close_2,
    }

    margin = min(min(flash_1 - open_1, close_1 - flash_1), min(flash_2 - open_2, close_2 - flash_2))
    rig = Rig { first_laser, second_laser, camera, margin }
    expect nominal_plan(rig, Request { spacing: flash_2 - flash_1, period }).spacing()
      == flash_2 - flash_1
  }
}

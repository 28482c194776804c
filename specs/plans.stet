// What makes a plan right, in the terms that claims use. None of it is built, and it's written
// apart from the planner's rules, which it checks.

part of plans

// When the camera really exposes, in nanoseconds since the cycle began.
pub spec fn opens(rig: Rig, shot: Shot) -> Int { shot.camera.rise * tick_nanos + rig.camera.delay }
pub spec fn closes(rig: Rig, shot: Shot) -> Int { shot.camera.fall * tick_nanos + rig.camera.delay }

// The flash is well inside its exposure, whose length the camera allows.
spec fn is_exposed(rig: Rig, shot: Shot, delay: Int, length: Range) -> Bool {
  flash = shot.shutter.rise * tick_nanos + delay
  opens(rig, shot) + rig.margin <= flash <= closes(rig, shot) - rig.margin
    and length.min <= closes(rig, shot) - opens(rig, shot) <= length.max
}

// The laser is pumped for as long as it needs, and its triggers are long enough and rare enough.
spec fn suits(laser: Laser, shot: Shot, period: Int) -> Bool {
  pumped = (shot.shutter.rise - shot.lamp.rise) * tick_nanos - laser.lamp.delay
  laser.pump.min <= pumped <= laser.pump.max
    and (shot.lamp.fall - shot.lamp.rise) * tick_nanos >= laser.lamp.pulse
    and (shot.shutter.fall - shot.shutter.rise) * tick_nanos >= laser.shutter.pulse
    and period >= laser.lamp.recovery
    and period >= laser.shutter.recovery
}

spec fn is_inside(shot: Shot, period_ticks: Int) -> Bool {
  shot.lamp.rise < shot.lamp.fall < period_ticks
    and shot.shutter.rise < shot.shutter.fall < period_ticks
    and shot.camera.rise < shot.camera.fall < period_ticks
}

// Every pulse is over before the cycle is.
pub spec fn Plan.is_whole(self) -> Bool {
  is_inside(@first, @period_ticks) and is_inside(@second, @period_ticks)
}

// The card can't tell the two apart.
pub spec fn Plan.has_edges_of(self, other: Plan) -> Bool {
  @first == other.first and @second == other.second and @period_ticks == other.period_ticks
}

// The spacing is to the nearest tick, with a tie going up, and the period is rounded up.
spec fn Plan.is_as_asked(self, request: Request) -> Bool {
  -tick_nanos < 2 * (@spacing() - request.spacing) <= tick_nanos
    and request.period <= @period() < request.period + tick_nanos
}

spec fn Plan.exposes_both(self, rig: Rig) -> Bool {
  is_exposed(rig, @first, @delays.first, rig.camera.first_exposure)
    and is_exposed(rig, @second, @delays.second, rig.camera.second_exposure)
}

pub spec fn Plan.suits_devices(self, rig: Rig) -> Bool {
  suits(rig.first_laser, @first, @period())
    and suits(rig.second_laser, @second, @period())
    and opens(rig, @second) - closes(rig, @first) >= rig.camera.interframe
    and opens(rig, @first) + @period() - closes(rig, @second) >= rig.camera.readout
}

// The harm: a frame that's dark or has both flashes. So the cycle's events come in this order,
// with no ties, even if the margin and the interframe time are zero.
spec fn Plan.is_in_order(self, rig: Rig) -> Bool {
  0
    <= opens(rig, @first)
    < @flash_time(:first)
    < closes(rig, @first)
    < opens(rig, @second)
    < @flash_time(:second)
    < closes(rig, @second)
    <= @period()
}

// All that's asked of a plan. A request is possible if any plan at all fulfills it.
pub spec fn Plan.fulfills(self, rig: Rig, delays: Delays, request: Request) -> Bool {
  @delays == delays
    and @is_as_asked(request)
    and @exposes_both(rig)
    and @suits_devices(rig)
    and @is_whole()
    and @is_in_order(rig)
}

pub spec fn is_impossible(rig: Rig, delays: Delays, request: Request) -> Bool {
  every candidate: Plan { not candidate.fulfills(rig, delays, request) }
}

spec fn with_a_tick_less_margin(rig: Rig) -> Rig {
  Rig { ..rig, margin: if rig.margin < tick_nanos { 0 } else { rig.margin - tick_nanos } }
}

// All that's asked of a plan that's loaded, for a request or a correction. It's at most a tick
// short of the margin, and only if every plan would be short.
pub spec fn Plan.fulfills_within_a_tick(self, rig: Rig, delays: Delays, request: Request) -> Bool {
  @fulfills(with_a_tick_less_margin(rig), delays, request)
    and (@fulfills(rig, delays, request) or is_impossible(rig, delays, request))
}

pub spec fn is_impossible_a_tick_short(rig: Rig, delays: Delays, request: Request) -> Bool {
  is_impossible(with_a_tick_less_margin(rig), delays, request)
}

// With these delays, the plan's spacing is off by no more than this, either way.
pub spec fn Plan.is_spaced_within(self, delays: Delays, request: Request, most: Int) -> Bool {
  spacing = (@second.shutter.rise - @first.shutter.rise) * tick_nanos + delays.second - delays.first
  request.spacing - most <= spacing <= request.spacing + most
}

// With these delays, each flash is at least this far inside its own exposure, and at least 1 ns.
pub spec fn Plan.keeps_margin(self, rig: Rig, delays: Delays, margin: Int) -> Bool {
  first = @first.shutter.rise * tick_nanos + delays.first
  second = @second.shutter.rise * tick_nanos + delays.second
  least = max(margin, 1)
  opens(rig, @first) + least <= first <= closes(rig, @first) - least
    and opens(rig, @second) + least <= second <= closes(rig, @second) - least
}

// The request's tolerance lets this plan play on, though the lasers now have these delays.
pub spec fn Plan.is_good_enough(self, rig: Rig, delays: Delays, request: Request) -> Bool {
  request.tolerance > 0
    and @is_spaced_within(delays, request, request.tolerance)
    and @keeps_margin(rig, delays, rig.margin)
}

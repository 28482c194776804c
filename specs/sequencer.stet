// The terms that the driver's claims use. None of it is built, and it's written apart from the code
// that it checks.

part of sequencer

// The card has said that its turn isn't the one that this driver left it with.
spec fn has_found_takeover(turn: Int?) -> Bool {
  turn is some(own)
    and ((last Card.status returned status and status.turn != own)
      or (last Card.stop returned status and status.turn != own))
}

spec fn has_found_leftover(stage: Stage, turn: Int?) -> Bool {
  (stage is :unstarted or has_found_takeover(turn))
    and last Card.status returned status
    and status.is_idle
}

spec fn has_followed_sensor(rig: Rig, before: Delays, after: Delays) -> Bool {
  last Card.read_sensor returned answer
    and if answer.reading is some(reading) and sensor.is_believable(reading, rig) {
      reading.first == after.first and reading.second == after.second
    } else {
      after == before
    }
}

// The rest are the rules for one poll. `before` and `after` are the driver when the poll begins and
// when it returns.

spec fn only_loads_corrections(answer: Poll, rig: Rig) -> Bool {
  if answer is :corrected(plan) {
    Loader.load(rig: rig, plan: plan) returned _
  } else {
    Card.disarm never called and Card.write_row never called and Card.arm never called
  }
}

// The harms: a correction, or a log, of a sequence that another driver has stopped or replaced.
spec fn gives_way_to_takeover(before: Driver, after: Driver, answer: Poll) -> Bool {
  if has_found_takeover(before.loader.turn) {
    after.stage is :unstarted
      and after.log.entries == before.log.entries
      and answer is :stopped | :still_firing
  }
}

// Apart from a takeover, a poll only ends a run, and only when at most one pair is left to end.
spec fn only_ends_finished_run(before: Driver, after: Driver) -> Bool {
  if has_found_takeover(before.loader.turn) {
    after.wanted is none
  } else if before.stage.run() is some(run)
      and last Card.read_sensor returned sample
      and sample.ended >= run.first_cycle + run.count - 2 {
    after.wanted is none
  } else {
    after.wanted == before.wanted and after.stage.run() == before.stage.run()
  }
}

// Unless there's a fault, the status settles three of the answers. The driver remembers `stopped`.
spec fn answers_by_status(before: Driver, after: Driver, answer: Poll) -> Bool {
  last Card.status returned status
    and after.stopped_after
      == (if answer is :stopped { status.ended } else { before.stopped_after })
    and if answer is not :sensor_fault(_) {
      (answer is :stopped) == (after.wanted is none and status.is_idle)
        and (answer is :still_firing) == (after.wanted is none and not status.is_idle)
        and (answer is :swap_pending) == (after.wanted is not none and status.is_armed)
    }
}

// The harm: a last cycle that's never judged. Polls read the sensor until one has done so after
// finding the stopped card idle.
spec fn watches_until_idle(before: Driver, after: Driver) -> Bool {
  should_read = before.stage.is_watching() and not has_found_takeover(before.loader.turn)
  Card.read_sensor.calls.size == (if should_read { 1 } else { 0 })
    and last Card.status returned status
    and after.stage.is_watching()
      == (Card.read_sensor called and not (after.wanted is none and status.is_idle))
}

// The harm: a bad reading that nobody hears of. It comes before any other answer, unless it's from
// before a poll said `stopped`.
spec fn reports_bad_reading(before: Driver, answer: Poll) -> Bool {
  every Card.read_sensor() returned sample {
    if before.stopped_after is some(ended) and sample.ended <= ended {
      answer is not :sensor_fault(_)
    } else if sample.reading is some(reading) {
      if answer is :sensor_fault(fault) {
        sensor.describes(fault, reading, before.rig)
      } else {
        sensor.is_believable(reading, before.rig)
      }
    } else {
      answer is not :sensor_fault(_)
    }
  }
}

// The harm: drift that's been seen, and is neither tolerated, corrected nor reported.
spec fn accounts_for_drift(after: Driver, request: Request, answer: Poll) -> Bool {
  (rig, delays) = (after.rig, after.delays)
  match answer {
    :steady => after.loader.armed is none
      and after.loader.played is some(running)
      and (running.is_good_enough(rig, delays, request)
        or (planner.plan_at_most_a_tick_short(rig, delays, request) returns fresh
          and running.has_edges_of(fresh)))
    :corrected(plan) => planner.plan_at_most_a_tick_short(rig, delays, request) returns fresh
      and plan == fresh
      and after.loader.played is some(running)
      and not running.has_edges_of(plan)
    :cannot_correct(refusal) => planner.explains(refusal, rig, delays, request)
    :stopped | :still_firing | :swap_pending | :sensor_fault(_) => true
  }
}

// The harm: a load or an alarm for jitter that the researcher can live with.
spec fn leaves_tolerated_drift(after: Driver, request: Request, answer: Poll) -> Bool {
  if answer is :corrected(_) | :cannot_correct(_) {
    after.loader.played is some(running)
      and not running.is_good_enough(after.rig, after.delays, request)
  }
}

// The harms: an error that creeps up unnoticed, and a flash that leaves its frame while polls say
// that all is well.
spec fn is_steady_only_if_right(after: Driver, request: Request, answer: Poll) -> Bool {
  most = max(request.tolerance, card.tick_nanos / 2)
  if answer is :steady {
    after.loader.played is some(running)
      and running.is_spaced_within(after.delays, request, most)
      and running.keeps_margin(after.rig, after.delays, after.rig.margin - card.tick_nanos)
  }
}

// The harms: a frame that's lost for want of a tick, and margin that's given up needlessly.
spec fn gives_up_least_margin(after: Driver, request: Request, answer: Poll) -> Bool {
  match answer {
    :corrected(plan) => plan.fulfills_within_a_tick(after.rig, after.delays, request)
    :cannot_correct(_) => plans.is_impossible_a_tick_short(after.rig, after.delays, request)
    else => true
  }
}

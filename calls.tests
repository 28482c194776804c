// Random calls, for the tests in which several drivers share a card on a slow bus. Every request
// has a longer period than the one before, so a cycle's length says which one it played.

import random { Rng }
import ./lab { Lab, Who }
import ./rig { Delays, Request, Rig }
import ./sequencer { Conflict, PairCount, Plan, Poll }

// A request with a count is a `record`.
pub type Call = request(Request, PairCount?) | poll | stop
pub type Answer = accepted(Plan) | refused(Conflict) | polled(Poll) | none_given

pub fn period_at(step: Int) -> Int { 450 + 10 * step }

pub fn random_call(edit rng: Rng, step: Int) -> Call {
  request = Request { spacing: rng.below(250), period: period_at(step) }
  match rng.below(10) {
    0 => :request(request, none)
    1 => :request(request, 1 + rng.below(6))
    2 | 3 => :stop
    else => :poll
  }
}

pub fn Call.make(self, edit lab: Lab, who: Who) -> Answer {
  match self {
    :request(request, some(count)) => Answer.accepted(lab.record(request, count, who))
    :request(request, none) => :accepted(lab.request(request, who))
    :poll => :polled(lab.poll(who))
    :stop => {
      lab.stop(who)
      :none_given
    }
  } catch conflict {
    :refused(conflict)
  }
}

// The lasers drift, the bus changes its speed, and some time passes.
pub fn disturb(edit lab: Lab, rig: Rig, edit rng: Rng) {
  lab.bench.delays = Delays {
    first: rig.first_laser.shutter.delay + rng.below(40),
    second: rig.second_laser.shutter.delay + rng.below(40),
  }

  lab.pass_random_time(edit rng, wait: 80)
}

pub fn anyone(edit rng: Rng) -> Who { Who.all[rng.below(Who.all.size)] }

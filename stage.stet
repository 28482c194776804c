// A driver's life cycle.

import ./card { Sample }
import ./pairs { Run }

// A driver goes through these in order. From any of them, an accepted request leads to `in_force`,
// and a takeover back to `unstarted`.
pub type Stage =
  // No request has been accepted since the driver was made or taken over. It may have stopped the
  // card, but it knows nothing of what the card has played or is playing.
  | unstarted

  // Polls correct the request's drift. A plain request has no run.
  | in_force(Run?)

  // The request was stopped, or its run's last pair has begun. Polls correct nothing, but they go
  // on reading the sensor, so that the last cycle is judged too.
  | ending

  // A poll has read the sensor after finding the card idle, so there's nothing more to read.
  | ended

pub fn Stage.run(self) -> Run? {
  if self is :in_force(run) { run } else { none }
}

// Whether polls read the sensor.
pub fn Stage.is_watching(self) -> Bool { self is :in_force(_) | :ending }

pub fn Stage.after_stop(self) -> Stage {
  if self is :in_force(_) { :ending } else { self }
}

// Whether the request is still in force, once a poll has read this sample. A run's is over when its
// last pair has begun, since it's too late to correct anything.
pub fn Stage.stays_in_force(self, sample: Sample) -> Bool {
  match self {
    :in_force(none) => true
    :in_force(some(run)) => sample.ended + 1 < run.last_cycle()
    :unstarted | :ending | :ended => false
  }
}

// A run of a set number of image pairs.

import ./card

pub type PairCount = card.CycleCount

// The card's numbers for a run's first cycle, and for its last if nothing ends it early.
pub data Run { first_cycle: Size, count: PairCount }

pub fn Run.last_cycle(self) -> Int { @first_cycle + @count - 1 }

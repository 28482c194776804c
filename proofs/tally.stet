// How the model counts the pairs that really played, for proofs/runs.stet.

part of proved

// A run, as the researcher knows it. No two have the same id, even if their drivers differ.
data AcceptedRun { id: Size, count: PairCount }

// Follows the cycles that really played. It knows nothing of lengths, or of the driver's record.
// It's brought up to date at each swap, and the model's methods below add the cycles since then.
type Tally {
  run: AcceptedRun? = none,  // The one that the active table was loaded for.
  began_after: Ended = 0,    // How many cycles had ended when that run began.
  swapped_after: Ended = 0,  // How many had when its table did.
  earlier_runs: Size = 0,    // How many runs were accepted before this driver was made.
  lost_runs: Size = 0,       // How many were before it was made, or last taken over.

  has_overrun: Bool = false,
  pairs: Size = 0,

  // The proof follows the pair at this position among this driver's. It can be any, so that covers
  // them all.
  watched: Size = 0,
  watched_pair: Played? = none,
}

data Played { run: Int, number: Int, cycle: Int, plan: Plan? }

fn ModelCard.has_overrun(self) -> Bool {
  @tally.has_overrun or (@tally.run is some(run) and @ended - @tally.began_after > run.count)
}

fn ModelCard.is_ours(self, run: AcceptedRun?) -> Bool {
  run is some(known) and known.id > @tally.lost_runs
}

// How many pairs of this driver's runs have ended, leaving out those that a takeover lost.
fn ModelCard.pairs(self) -> Int {
  if @is_ours(@tally.run) { @tally.pairs + @ended - @tally.swapped_after } else { @tally.pairs }
}

// It's none until it has ended.
fn ModelCard.watched_pair(self) -> Played? {
  if @tally.run is some(run) and @tally.pairs <= @tally.watched < @pairs() {
    cycle = @tally.swapped_after + 1 + @tally.watched - @tally.pairs
    Played {
      run: run.id - @tally.earlier_runs,
      number: cycle - @tally.began_after,
      cycle,
      plan: @last_played,
    }
  } else {
    @tally.watched_pair
  }
}

fn ModelCard.tally_swap(edit self) {
  @tally = Tally {
    ..@tally,
    run: @spare_run,
    began_after: if @spare_run == @tally.run { @tally.began_after } else { @ended },
    swapped_after: @ended,
    has_overrun: @has_overrun(),
    pairs: @pairs(),
    watched_pair: @watched_pair(),
  }
}

// How the model counts the pairs that really played, for proofs/runs.stet.

part of proved

// A run, as the researcher knows it. No two have the same id, even if their drivers differ.
data AcceptedRun { id: Size, count: PairCount }

// Follows the cycles that really played. It knows nothing of lengths, or of the driver's record.
// It's brought up to date at each swap, and its methods add the cycles since then.
type Tally {
  run: AcceptedRun? = none,  // The one that the active table was loaded for.
  began_after: Ended = 0,    // How many cycles had ended when that run began.
  swapped_after: Ended = 0,  // How many had when its table did.
  earlier_runs: Size = 0,    // How many runs were accepted before this driver was made.
  lost_runs: Size = 0,       // How many were before it was made, or last taken over.

  has_overrun: Bool = false,
  pairs: Size = 0,

  // The proof follows the pair at this position among this driver's. It can be any, so that covers
  // them all.
  watched: Size = 0,
  watched_pair: Played? = none,
}

data Played { run: Int, number: Int, cycle: Int, plan: Plan? }

fn Tally.has_overrun_by(self, ended: Ended) -> Bool {
  @has_overrun or (@run is some(run) and ended - @began_after > run.count)
}

fn Tally.is_ours(self, run: AcceptedRun?) -> Bool { run is some(known) and known.id > @lost_runs }

// How many pairs of this driver's runs have ended, leaving out those that a takeover lost.
fn Tally.pairs_by(self, ended: Ended) -> Int {
  if @is_ours(@run) { @pairs + ended - @swapped_after } else { @pairs }
}

// It's none until it has ended. `plan` is the active table's.
fn Tally.watched_pair_by(self, ended: Ended, plan: Plan?) -> Played? {
  if @run is some(run) and @pairs <= @watched < @pairs_by(ended) {
    cycle = @swapped_after + 1 + @watched - @pairs
    Played { run: run.id - @earlier_runs, number: cycle - @began_after, cycle, plan }
  } else {
    @watched_pair
  }
}

// The card has swapped from `plan` to a table of the `next` run, after this many cycles.
fn Tally.after_swap(self, ended: Ended, plan: Plan?, next: AcceptedRun?) -> Tally {
  Tally {
    ..self,
    run: next,
    began_after: if next == @run { @began_after } else { ended },
    swapped_after: ended,
    has_overrun: @has_overrun_by(ended),
    pairs: @pairs_by(ended),
    watched_pair: @watched_pair_by(ended, plan),
  }
}

fn ModelCard.pairs(self) -> Int { @tally.pairs_by(@ended) }
fn ModelCard.watched_pair(self) -> Played? { @tally.watched_pair_by(@ended, @last_played) }

// Decides what to do about each sample. It uses no ports, so tests can run whole jobs through it.
import ./census { Sample }
import ./ledger { Ledger, Terms }
import ./proc { Stat }
import ./tally { Tally }

pub type Supervisor { pub readonly ledger: Ledger, tally: Tally }

// `own_stat` is this program's, from before the job started.
pub fn Supervisor.new(terms: Terms, own_stat: Stat) -> Supervisor {
  Supervisor { ledger: Ledger(terms), tally: Tally(own_stat) }
}

pub fn Supervisor.step(edit self, sample: Sample) { @ledger.settle(@tally.charges(sample)) }

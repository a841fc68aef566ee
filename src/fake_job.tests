// Helpers for the tests that show a supervisor one sample after another, and look at its orders.
import ./census { Sample }
import ./fake_kernel { stat_of, supervisor_pid }
import ./ledger { Terms }
import ./proc { Stat }
import ./slices { Sampling }
import ./stopping { Verdict }
import ./supervisor { Order, Supervisor }
import ./units { Millis }

pub fn own_stat() -> Stat { stat_of(supervisor_pid, parent: 1) }

const saver_names: List<Text> = ["save", "save.sh"]

pub fn supervisor_with(
  budget: Millis,
  reserve: Millis = 0,
  interval: Millis = 100,
  savers: [Text] = saver_names,
) -> Supervisor {
  terms = Terms { budget, reserve, savers: copy savers }
  Supervisor(terms, Sampling { interval, processors: 4 }, own_stat())
}

// A child of the supervisor's.
pub fn member(pid: Int, name: Str, own: Millis) -> Stat {
  Stat { ..stat_of(pid, parent: supervisor_pid), name, own }
}

pub fn sample_of(members: [Stat]) -> Sample {
  Sample { supervisor: own_stat(), members: copy members }
}

// Shows the supervisor a sample that comes on time.
pub fn show(edit supervisor: Supervisor, members: [Stat]) -> List<Order> {
  supervisor.step(sample_of(members), supervisor.sampling.interval)
}

pub fn verdicts(edit supervisor: Supervisor, members: [Stat]) -> List<Verdict> {
  show(edit supervisor, members).map(order => order.verdict)
}

// Returns whether the first of these members is left alone.
pub fn spares(edit supervisor: Supervisor, members: [Stat]) -> Bool {
  verdicts(edit supervisor, members)[0] is :leave
}

import ./fake_kernel { stat_of, supervisor_pid }

const four_processors = Sampling { interval: 100, processors: 4 }

fn supervisor_with(budget: Millis, reserve: Millis = 0) -> Supervisor {
  terms = Terms { budget, reserve, savers: ["save"] }
  Supervisor(terms, four_processors, stat_of(supervisor_pid, parent: 1))
}

fn member(pid: Int, name: Str, own: Millis) -> Stat {
  Stat { ..stat_of(pid, parent: supervisor_pid), name, own }
}

fn Supervisor.see(edit self, members: [Stat]) -> List<Order> {
  @step(Sample { supervisor: stat_of(supervisor_pid, parent: 1), members: copy members }, 100)
}

fn Supervisor.grants(self) -> List<Int> { @ledger.grants.map(grant => Int(grant.total())) }

test "the busy are topped up by their pace, and the idle give their grants back" {
  var supervisor = supervisor_with(budget: 60_000)
  _ = supervisor.see([member(10, "a", 0), member(11, "b", 0), member(12, "c", 0)])
  expect supervisor.grants() == [800, 800, 800]

  orders = supervisor.see([member(10, "a", 300), member(11, "b", 100), member(12, "c", 0)])
  expect supervisor.grants() == [6000, 2000, 0]
  expect orders.map(order => order.headroom) == [6000, 2000, 800]

  _ = supervisor.see([member(10, "a", 300), Stat { ..member(11, "b", 200), state: :finished }])
  expect supervisor.grants() == [0]
  expect supervisor.ledger.free() == 59_500
}

test "the last of the budget is shared by pace" {
  var supervisor = supervisor_with(budget: 1000)
  _ = supervisor.see([member(10, "a", 0), member(11, "b", 0)])
  _ = supervisor.see([member(10, "a", 150), member(11, "b", 50)])
  expect supervisor.grants() == [600, 200]
}

fn Supervisor.verdicts(edit self, members: [Stat]) -> List<Verdict> {
  @see(members).map(order => order.verdict)
}

test "the worker is stopped when the common time is spent, and the saver when the reserve is" {
  var supervisor = supervisor_with(budget: 3000, reserve: 1000)
  shell = member(10, "sh", 0)
  expect supervisor.verdicts([shell, member(11, "sim", 1990)]) == [:leave, :leave]
  expect supervisor.verdicts([shell, member(11, "sim", 2090)]) == [:leave, :warn]
  expect supervisor.verdicts([shell, member(12, "save", 990)]) == [:leave, :leave]
  expect supervisor.verdicts([shell, member(12, "save", 1000)]) == [:leave, :warn]
}

test "a warned process that becomes a saver is left alone" {
  var supervisor = supervisor_with(budget: 3000, reserve: 2000)
  expect supervisor.verdicts([member(11, "sim", 1000)]) == [:warn]
  for i in 1..20 {
    expect supervisor.verdicts([member(11, "save", 1000 + i * 100)]) == [:leave]
  }
}

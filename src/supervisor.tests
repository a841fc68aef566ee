import ./fake_kernel { stat_of, supervisor_pid }

const four_processors = Sampling { interval: 100, processors: 4 }

fn supervisor_with(budget: Millis, reserve: Millis = 0) -> Supervisor {
  terms = Terms { budget, reserve, savers: ["save"] }
  Supervisor(terms, four_processors, stat_of(supervisor_pid, parent: 1))
}

fn member(pid: Int, name: Str, own: Millis) -> Stat {
  Stat { ..stat_of(pid, parent: supervisor_pid), name, own }
}

fn Supervisor.see(edit self, members: [Stat]) -> List<Order> {
  @step(Sample { supervisor: stat_of(supervisor_pid, parent: 1), members: copy members }, 100)
}

fn Supervisor.grants(self) -> List<Int> { @ledger.grants.map(grant => Int(grant.total())) }

test "the busy are topped up by their pace, and the idle give their grants back" {
  var supervisor = supervisor_with(budget: 60_000)
  _ = supervisor.see([member(10, "a", 0), member(11, "b", 0), member(12, "c", 0)])
  expect supervisor.grants() == [800, 800, 800]

  orders = supervisor.see([member(10, "a", 300), member(11, "b", 100), member(12, "c", 0)])
  expect supervisor.grants() == [6000, 2000, 0]
  expect orders.map(order => order.headroom) == [6000, 2000, 800]

  _ = supervisor.see([member(10, "a", 300), Stat { ..member(11, "b", 200), state: :finished }])
  expect supervisor.grants() == [0]
  expect supervisor.ledger.free() == 59_500
}

test "the last of the budget is shared by pace" {
  var supervisor = supervisor_with(budget: 1000)
  _ = supervisor.see([member(10, "a", 0), member(11, "b", 0)])
  _ = supervisor.see([member(10, "a", 150), member(11, "b", 50)])
  expect supervisor.grants() == [600, 200]
}

// Grants, and stopping one process at a time. The supervisor's other rules are tested beside their
// modules, in saving.tests, series.tests and wind_down.tests.
import ./fake_job { member, show, supervisor_with, verdicts }

// ---- Grants ----

fn Supervisor.grants(self) -> List<Int> { @ledger.grants.map(grant => Int(grant.total())) }

test "the busy are topped up by their pace, and the idle give their grants back" {
  var supervisor = supervisor_with(budget: 60_000)
  _ = show(edit supervisor, [member(10, "a", 0), member(11, "b", 0), member(12, "c", 0)])
  expect supervisor.grants() == [800, 800, 800]

  orders = show(edit supervisor, [member(10, "a", 300), member(11, "b", 100), member(12, "c", 0)])
  expect supervisor.grants() == [6000, 2000, 0]
  expect orders.map(order => order.headroom) == [10_000, 6000, 4800]

  _ = show(edit supervisor, [
    member(10, "a", 300),
    Stat { ..member(11, "b", 200), state: :finished },
  ])
  expect supervisor.grants() == [0]
  expect supervisor.ledger.free() == 59_500
}

test "the last of the budget is shared by pace" {
  var supervisor = supervisor_with(budget: 1000)
  _ = show(edit supervisor, [member(10, "a", 0), member(11, "b", 0)])
  orders = show(edit supervisor, [member(10, "a", 150), member(11, "b", 50)])
  expect supervisor.grants() == [600, 200]
  expect orders.map(order => order.headroom) == [800, 800]
}

// ---- Stopping a process that has no time ----

test "the worker is stopped when the common time is spent, and the saver when the reserve is" {
  var supervisor = supervisor_with(budget: 3000, reserve: 1000)
  shell = member(10, "sh", 0)
  expect verdicts(edit supervisor, [shell, member(11, "sim", 1990)]) == [:leave, :leave]
  expect verdicts(edit supervisor, [shell, member(11, "sim", 2090)]) == [:leave, :warn]
  expect verdicts(edit supervisor, [shell, member(12, "save", 990)]) == [:leave, :leave]
  expect verdicts(edit supervisor, [shell, member(12, "save", 1000)]) == [:leave, :warn]
}

test "a warned process that becomes a saver is left alone" {
  var supervisor = supervisor_with(budget: 3000, reserve: 2000)
  expect verdicts(edit supervisor, [member(11, "sim", 1000)]) == [:warn]
  for i in 1..20 {
    expect verdicts(edit supervisor, [member(11, "save", 1000 + i * 100)]) == [:leave]
  }
}

// ---- When to glance for savers ----

test "saving is due from shortly before the common time has gone, until the reserve has" {
  var supervisor = supervisor_with(budget: 3000, reserve: 1000)
  for (used, is_due) in [(1190, false), (1200, true), (2990, true), (3000, false)] {
    _ = show(edit supervisor, [member(10, "save", used)])
    expect supervisor.is_saving_due() == is_due
  }
}

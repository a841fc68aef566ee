import ./fake_kernel { stat_of, supervisor_pid }
import ./ledger { Charge, Terms }
import ./units { Millis }

fn member(pid: Int) -> Stat { stat_of(pid, parent: supervisor_pid) }

// Notice falls due once a second has been spent.
fn Notice.told(edit self, spent: Millis, members: [Stat]) -> List<Int> {
  var ledger = Ledger(Terms { budget: 3000, reserve: 1500, savers: [], notice: 500 })
  ledger.settle([Charge { payer: :children_of("sh"), amount: spent }])
  sample = Sample { supervisor: stat_of(supervisor_pid, parent: 1), members: copy members }
  @advance(ledger, sample).map(stat => stat.id.pid)
}

test "those that are alive when it falls due are told once, and nobody later" {
  var notice = Notice()
  family = [member(10), member(11), Stat { ..member(12), state: :finished }]
  expect notice.told(999, family) == [] and notice.delivery is :not_due
  expect notice.told(each(1000, 9000), family) == [10, 11] and notice.delivery is :unheard
  expect notice.told(9000, family + [member(13)]) == [] and notice.delivery is :unheard
}

test "there's no notice if the work has gone" {
  var notice = Notice()
  expect notice.told(1000, [Stat { ..member(10), state: :finished }]) == []
  expect notice.told(1000, []) == [] and notice.delivery is :not_due
}

test "a fresh fork is told once it has settled, and a successor with its process ID isn't" {
  var notice = Notice()
  forks = [11, 12].map(pid => Stat { ..member(pid), is_fresh_fork: true })
  expect notice.told(1000, [member(10)] + forks) == [10]
  expect notice.told(1100, [member(10)] + forks) == []

  later = [member(10), member(11), stat_of(12, parent: 10, start_time: 7)]
  expect notice.told(1200, later) == [11]
  expect notice.told(1300, later) == []
}

import ./fake_kernel { Event, kernel_with_job, stat_of, supervisor_pid }
import ./proc { Proc }

with Proc, JobClock = kernel_with_job()

fn new_census() -> Census { Census { supervisor: supervisor_pid, outsiders: Set() } }
fn Sample.pids(self) -> List<Int> { @members.map(stat => stat.id.pid) }

test "descendants are found, ancestors first, and stay members as orphans" {
  var census = new_census()
  Proc.apply(:fork(0))
  Proc.apply(:fork(1))
  expect census.sample().pids() == [100, 90, 91]
  Proc.apply(:exit(1))
  Proc.apply(:finish_reaping(1))
  expect census.sample().pids() == [100, 91]
}

test "strangers, and children from before the job, aren't members" {
  job = Proc.job.take()
  Proc.others += [stat_of(7, parent: supervisor_pid), stat_of(8, parent: 7), stat_of(9, parent: 1)]
  var census = Census(supervisor_pid)
  Proc.job = job
  expect census.sample().pids() == [100]
}

test "an older process that the supervisor adopts from an outsider isn't a member" {
  job = Proc.job.take()
  Proc.others += [stat_of(7, parent: supervisor_pid), stat_of(8, parent: 7)]
  var census = Census(supervisor_pid)
  Proc.job = job
  Proc.others = [stat_of(8, parent: supervisor_pid), stat_of(9, parent: 8, start_time: 1)]
  expect census.sample().pids() == [100]
}

test "a stranger that takes a member's process ID isn't a member" {
  var census = new_census()
  expect census.sample().pids() == [100]
  Proc.job.clear()
  Proc.others += [
    stat_of(100, parent: 1, start_time: 50),
    stat_of(101, parent: 100, start_time: 51),
  ]
  expect census.sample().pids() == []
}

test "a glance finds a child that's gone by the next sample" {
  var census = new_census()
  _ = census.sample()
  Proc.apply(:fork(0))
  census.glance()
  for event in [Event.exit(1), :finish_reaping(1)] { Proc.apply(event) }
  sample = census.sample()
  expect sample.pids() == [100] and sample.glimpsed.map(stat => stat.id.pid) == [90]
  expect census.sample().glimpsed == []
}

test "a sample has no time twice, and an exact one has all that the last one had" (
  events: List<List<Event>>,
) {
  for event in [Event.fork(0), :fork(1), :compute(1, 7), :compute(2, 5)] { Proc.apply(event) }
  for batch in events { Proc.upcoming.push_back(batch) }

  var census = new_census(), most_seen = 0
  while Proc.upcoming.size > 0 {
    sample = census.sample()
    seen = sample.supervisor.reaped + sample.members.sum(stat => stat.total())
    expect seen <= Proc.computed
    if sample.is_exact { expect seen >= most_seen }
    most_seen = max(most_seen, seen)
    Proc.reap_orphans()
  }
}

test "a child that's reaped between any two reads isn't in the sample twice" {
  var census = new_census()
  for event in [Event.fork(0), :compute(1, 50), :exit(1)] { Proc.apply(event) }
  _ = census.sample()

  for _ in 0..each(0..12) { Proc.upcoming.push_back([]) }
  Proc.upcoming.push_back([:finish_reaping(1)])
  sample = census.sample()
  seen = sample.members.sum(stat => stat.total())
  expect seen == 500 or (seen == 0 and not sample.is_exact)
}

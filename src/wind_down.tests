// When a whole job is ended. series.tests has the rule for a series of savers.
import ./fake_job { member, own_stat, sample_of, show, spares, supervisor_with, verdicts }
import ./fake_kernel { stat_of, supervisor_pid }
import ./fake_script { Interval, Saves, Setup, SteadyScript, children_until_killed, script_with }
import ./ledger { Terms }
import ./proc { Stat }
import ./slices { Sampling }
import ./supervisor { course }

// ---- A job that keeps overrunning is ended ----

test "a script that keeps starting workers is killed after a second of overrun" {
  var supervisor = supervisor_with(budget: 61_000, reserve: 60_000)
  expect children_until_killed(edit supervisor, "sh", "sim", count: 1000) == 21
  expect supervisor.ledger.overrun == 1060
}

test "a script that keeps starting workers gets no longer because a saver drew on the reserve" {
  var supervisor = supervisor_with(budget: 61_000, reserve: 60_000)
  _ = show(edit supervisor, [member(11, "save", 1010)])
  _ = show(edit supervisor, [])
  expect supervisor.ledger.reserve_spent == 10
  expect children_until_killed(edit supervisor, "sh", "sim", count: 1000) == 11
}

test "a script that only starts workers gets about a second" (setup: Setup, saves: Saves) {
  script = SteadyScript { ..saves.script(setup), child_name: "sim" }
  books = script.books_when_stopped(setup)
  expect books.reserve_spent == 0
  expect books.overrun <= setup.excused()
}

test "a saver that keeps starting workers is killed once they've overrun by the reserve" {
  var supervisor = supervisor_with(budget: 6000, reserve: 5000)
  expect children_until_killed(edit supervisor, "save", "sim", count: 1000) == 82
}

type Name = sim | save
type Burst = Int where 1 <= it <= 10

// Ignores warnings. If it's killed or has used its `lifetime`, another takes its place.
data Hydra { name: Name, ticks_per_sample: Burst, lifetime: u8 }

test "whatever a script keeps starting, the job ends with a bounded overrun" (
  first: Hydra,
  second: Hydra,
) {
  var supervisor = supervisor_with(budget: 3000, reserve: 1000)
  hydras = [first, second]
  var script = member(10, each("sh", "save"), 0)
  var children =
    List.filled_by(2, i => Stat { ..member(20 + i, hydras[i].name.name, 0), parent: 10 })
  loop {
    for i, hydra in hydras { children[i].own += hydra.ticks_per_sample * 10 }
    given = verdicts(edit supervisor, [script] + children)

    // That's two stages, each with the reserve and 11 samples of up to 200ms.
    expect supervisor.ledger.overrun <= 2 * (1000 + 11 * 200)
    if given[0] is :kill { break }

    for i, hydra in hydras {
      if given[i + 1] is :kill or children[i].own >= Int(hydra.lifetime) * 10 {
        script.reaped += children[i].own
        children[i].own = 0
        children[i].id.start_time += 1
      }
    }
  }
}

test "the claims about a whole job name the very sample at which it's ended" {
  count = each(10, 11)
  samples = List.filled_by(count, i => {
    script = Stat { ..member(10, "sh", 0), reaped: 1100 + i * 100 }
    (sample_of([script]), Millis(100))
  })

  terms = Terms { budget: 2000, reserve: 1000, savers: ["save"] }
  found = course(terms, Sampling { interval: 100, processors: 4 }, own_stat(), samples, pace: 100)
  expect found.overrun_samples == count and found.has_kept_pace
  expect found.last_orders.map(order => order.verdict is :kill) == [count == 11]
}

// ---- Waiting for killed workers to die doesn't count ----

test "a script isn't ended because its one worker takes a second to die" {
  var supervisor = supervisor_with(budget: 31_000, reserve: 30_000)
  for i in 0..16 {
    worker = Stat { ..member(11, "sim", 1100 + i * 100), parent: 10 }
    expect verdicts(edit supervisor, [member(10, "sh", 0), worker])[0] is :leave
  }
}

test "saving outlasts a worker that's slow to stop" {
  var supervisor = supervisor_with(budget: 31_000, reserve: 30_000)
  for i in 0..50 {
    workers = if i < 10 { [member(11, "sim", (i + 1) * 100)] } else { List<Stat>() }
    expect verdicts(edit supervisor, script_with("save", i) + workers)[0] is :leave
  }
}

type Samples = Int where 1 <= it <= 60

// Each worker ignores its warning, and uses time for some more samples once it has been killed.
test "a script that only waits for its workers gets to save, however long they take to die" (
  interval: Interval,
  first: Samples,
  second: Samples,
) {
  var supervisor = supervisor_with(budget: 1_000_000_000, reserve: 999_998_999, interval)
  var script = stat_of(10, parent: supervisor_pid), killed = Set<Int>()
  var workers: List<Stat> = [stat_of(20, parent: 10), stat_of(21, parent: 10)]
  var samples_left = Map.of_pairs([(20, Int(first)), (21, Int(second))])
  while not workers.is_empty() {
    for edit worker in workers {
      worker.own += interval
      if killed.has(worker.id.pid) { samples_left[worker.id.pid] -= 1 }
      if samples_left[worker.id.pid] == 0 { script.reaped += worker.own }
    }

    workers.retain(worker => samples_left[worker.id.pid] > 0)
    orders = show(edit supervisor, [script] + workers)
    expect orders[0].verdict is :leave
    killed.extend(orders.filter(order => order.verdict is :kill).map(order => order.id.pid))
  }

  script.reaped += 10
  expect spares(edit supervisor, [script, Stat { ..stat_of(30, parent: 10), name: "save" }])
}

// ---- A job with nothing left is ended, even if it's idle ----

test "those that only wait are killed once the whole budget has been gone for a second" {
  var supervisor = supervisor_with(budget: 1000)
  family = [member(10, "sh", 0), Stat { ..member(11, "sim", 1000), state: :finished }]
  for _ in 0..10 { expect verdicts(edit supervisor, family) == [:leave] }
  expect verdicts(edit supervisor, family) == [:kill]
}

test "those that only wait are spared while some of the reserve is left for a saver" {
  var supervisor = supervisor_with(budget: 2000, reserve: 1000)
  family = [member(10, "sh", 0), Stat { ..member(11, "sim", 1100), state: :finished }]
  for _ in 0..100 { expect verdicts(edit supervisor, family) == [:leave] }
}

test "those that only wait get a second if no saver is named, since the reserve isn't theirs" {
  var supervisor = supervisor_with(budget: 2000, reserve: 1000, savers: [])
  shell = member(10, "sh", 0)
  for _ in 0..100 {
    expect verdicts(edit supervisor, [shell, member(11, "sim", 990)]) == [:leave, :leave]
  }

  family = [shell, Stat { ..member(11, "sim", 1000), state: :finished }]
  for _ in 0..10 { expect verdicts(edit supervisor, family) == [:leave] }
  expect verdicts(edit supervisor, family) == [:kill]
  expect supervisor.ledger.left() == 1000 and not supervisor.is_saving_due()
}

import ./fake_job { member, own_stat, sample_of, show, supervisor_with, verdicts }

fn Supervisor.grants(self) -> List<Int> { @ledger.grants.map(grant => Int(grant.total())) }

test "the busy are topped up by their pace, and the idle give their grants back" {
  var supervisor = supervisor_with(budget: 60_000)
  _ = show(edit supervisor, [member(10, "a", 0), member(11, "b", 0), member(12, "c", 0)])
  expect supervisor.grants() == [800, 800, 800]

  orders = show(edit supervisor, [member(10, "a", 300), member(11, "b", 100), member(12, "c", 0)])
  expect supervisor.grants() == [6000, 2000, 0]
  expect orders.map(order => order.headroom) == [10_000, 6000, 4800]

  _ = show(edit supervisor, [
    member(10, "a", 300),
    Stat { ..member(11, "b", 200), state: :finished },
  ])
  expect supervisor.grants() == [0]
  expect supervisor.ledger.free() == 59_500
}

test "the last of the budget is shared by pace" {
  var supervisor = supervisor_with(budget: 1000)
  _ = show(edit supervisor, [member(10, "a", 0), member(11, "b", 0)])
  orders = show(edit supervisor, [member(10, "a", 150), member(11, "b", 50)])
  expect supervisor.grants() == [600, 200]
  expect orders.map(order => order.headroom) == [800, 800]
}

test "the worker is stopped when the common time is spent, and the saver when the reserve is" {
  var supervisor = supervisor_with(budget: 3000, reserve: 1000)
  shell = member(10, "sh", 0)
  expect verdicts(edit supervisor, [shell, member(11, "sim", 1990)]) == [:leave, :leave]
  expect verdicts(edit supervisor, [shell, member(11, "sim", 2090)]) == [:leave, :warn]
  expect verdicts(edit supervisor, [shell, member(12, "save", 990)]) == [:leave, :leave]
  expect verdicts(edit supervisor, [shell, member(12, "save", 1000)]) == [:leave, :warn]
}

test "a warned process that becomes a saver is left alone" {
  var supervisor = supervisor_with(budget: 3000, reserve: 2000)
  expect verdicts(edit supervisor, [member(11, "sim", 1000)]) == [:warn]
  for i in 1..20 {
    expect verdicts(edit supervisor, [member(11, "save", 1000 + i * 100)]) == [:leave]
  }
}

// Has `parent` run a series of children with this name, each of which lives for one sample and
// uses 100ms, and returns how many it had started when it was killed.
fn children_until_killed(edit supervisor: Supervisor, parent: Str, name: Str, count: Int) -> Int? {
  for i in 0..count {
    script = Stat { ..member(10, parent, 0), reaped: i * 100 }
    child = Stat { ..member(20 + i, name, 60), parent: 10 }
    if verdicts(edit supervisor, [script, child])[0] is :kill { return i + 1 }
  }

  none
}

test "a script that keeps starting workers is killed after a second of overrun" {
  var supervisor = supervisor_with(budget: 61_000, reserve: 60_000)
  expect children_until_killed(edit supervisor, "sh", "sim", count: 1000) == 21
  expect supervisor.ledger.overrun == 1060
}

test "it gets no longer because a saver has drawn on the reserve" {
  var supervisor = supervisor_with(budget: 61_000, reserve: 60_000)
  _ = show(edit supervisor, [member(11, "save", 1010)])
  _ = show(edit supervisor, [])
  expect supervisor.ledger.reserve_spent == 10
  expect children_until_killed(edit supervisor, "sh", "sim", count: 1000) == 11
}

test "a long saver's short helpers may overrun for as long as it draws on the reserve" {
  var supervisor = supervisor_with(budget: 31_000, reserve: 30_000)
  for i in 0..100 {
    saver = Stat { ..member(11, "save", 1000 + i / 5 * 10), parent: 10, reaped: i * 90 }
    helper = Stat { ..member(20 + i, "cp", 0), parent: 11 }
    expect verdicts(edit supervisor, [member(10, "sh", 0), saver, helper])
      == [:leave, :leave, :leave]
  }
}

test "a script may run savers until they've used the common time, the reserve and the margin" {
  var supervisor = supervisor_with(budget: 61_000, reserve: 60_000)
  expect children_until_killed(edit supervisor, "sh", "save", count: 900) == 615
}

test "a lone saver gets all of the reserve, whatever overruns before it or unseen beside it" {
  var supervisor = supervisor_with(budget: 6000, reserve: 5000)
  for i in 0..8 {
    _ = show(edit supervisor, [member(10, "sh", 0), member(11, "sim", 1100 + i * 100)])
  }

  for i in 0..=50 {
    script = Stat { ..member(10, "sh", 0), reaped: 1800 + i * 50 }
    saver = Stat { ..member(12, "save", i * 100), parent: 10 }
    expect verdicts(edit supervisor, [script, saver])
      == [:leave, if i < 50 { :leave } else { :warn }]
  }
}

test "savers that each start the next and exit are a series too" {
  var supervisor = supervisor_with(budget: 6000, reserve: 5000), count = 0
  loop {
    sample = Sample {
      supervisor: Stat { ..own_stat(), reaped: 1000 + count * 100 },
      members: [member(20 + count, "save", 50)],
    }

    if supervisor.step(sample, 100)[0].verdict is not :leave { break }
    count += 1
  }

  expect 6000 <= supervisor.ledger.spent <= 8000
}

test "each of them may take more than a second" {
  var supervisor = supervisor_with(budget: 61_000, reserve: 60_000)
  var script = Stat { ..member(10, "sh", 0), reaped: 1000 }
  for i in 0..20 {
    for sample in 0..15 {
      saver = Stat { ..member(20 + i, "save", sample * 100), parent: 10 }
      expect verdicts(edit supervisor, [script, saver]) == [:leave, :leave]
    }

    script.reaped += 1500
    script.own += 10
    expect verdicts(edit supervisor, [script]) == [:leave]
  }
}

test "savers that are too short to draw on the reserve may run in turn too" {
  var supervisor = supervisor_with(budget: 31_000, reserve: 30_000)
  for i in 0..50 {
    script = Stat { ..member(10, "sh", 0), reaped: 1000 + i * 100 }
    saver = Stat { ..member(20 + i, "save", 0), parent: 10 }
    expect verdicts(edit supervisor, [script, saver]) == [:leave, :leave]
  }
}

test "a script isn't stopped for the time that it takes to start its savers" {
  var supervisor = supervisor_with(budget: 31_000, reserve: 30_000)
  for i in 0..50 {
    script = Stat { ..member(10, "sh", i * 10), reaped: 1000 + i * 90 }
    saver = Stat { ..member(20 + i, "save", 10), parent: 10 }
    expect verdicts(edit supervisor, [script, saver]) == [:leave, :leave]
  }
}

test "nor is one that leaves them uncollected, though its parent has no such excuse" {
  var supervisor = supervisor_with(budget: 30_100, reserve: 30_000), savers = List<Stat>()
  for i in 0..20 {
    savers.push(Stat { ..member(20 + i, "save", 90), parent: 11, state: :finished })
    script = Stat { ..member(11, "sh", i * 10), parent: 10 }
    [above, own] = verdicts(edit supervisor, [member(10, "sh", min(i, 4) * 10), script] + savers)
      else panic("two are alive")
    expect own is :leave and above == if i == 4 { Verdict.warn } else { :leave }
  }
}

// A script that has used `own`, and a new child of its that's too young to have used anything.
fn script_with(child: Str, sample: Int, own: Millis = 0) -> List<Stat> {
  script = Stat { ..member(10, "sh", own), reaped: 1000 + sample * 100 }
  [script, Stat { ..member(20 + sample, child, 0), parent: 10 }]
}

test "a script that turns from savers to workers has a second more" {
  var supervisor = supervisor_with(budget: 31_000, reserve: 30_000)
  for i in 0..59 {
    name = if i < 50 { "save" } else { "sim" }
    expect verdicts(edit supervisor, script_with(name, i))[0] is :leave
  }

  expect verdicts(edit supervisor, script_with("sim", 59))[0] is :kill
}

test "a script that keeps starting workers gains nothing by starting savers too" {
  var supervisor = supervisor_with(budget: 31_000, reserve: 30_000)
  for i in 0..=10 {
    worker = Stat { ..member(100 + i, "sim", 10), parent: 10 }
    expected: Verdict = if i < 10 { :leave } else { :kill }
    expect verdicts(edit supervisor, script_with("save", i) + [worker])[0] == expected
  }
}

test "nor does one whose workers each start a saver" {
  var supervisor = supervisor_with(budget: 31_000, reserve: 30_000)
  for i in 0..=11 {
    saver = Stat { ..member(200 + i, "save", 0), parent: 100 + i }
    worker = Stat { ..member(100 + i, "sim", 100), parent: 10 }
    script = Stat { ..member(10, "sh", 0), reaped: 1000 + i * 100 }
    expected: Verdict = if i < 11 { :leave } else { :kill }
    expect verdicts(edit supervisor, [script, worker, saver])[0] == expected
  }
}

test "saving outlasts a worker that's slow to stop" {
  var supervisor = supervisor_with(budget: 31_000, reserve: 30_000)
  for i in 0..50 {
    workers = if i < 10 { [member(11, "sim", (i + 1) * 100)] } else { List<Stat>() }
    expect verdicts(edit supervisor, script_with("save", i) + workers)[0] is :leave
  }
}

test "a script isn't ended because its one worker takes a second to die" {
  var supervisor = supervisor_with(budget: 31_000, reserve: 30_000)
  for i in 0..16 {
    worker = Stat { ..member(11, "sim", 1100 + i * 100), parent: 10 }
    expect verdicts(edit supervisor, [member(10, "sh", 0), worker])[0] is :leave
  }
}

test "a script may wait between two series of savers" {
  var supervisor = supervisor_with(budget: 31_000, reserve: 30_000)
  for i in 0..50 { _ = show(edit supervisor, script_with("save", i)) }
  for _ in 0..100 { _ = show(edit supervisor, script_with("sleep", 50)) }
  expect verdicts(edit supervisor, script_with("sh", 51)) == [:leave, :leave]
}

test "a script that has been saving is stopped as soon as it computes" {
  var supervisor = supervisor_with(budget: 31_000, reserve: 30_000)
  for i in 0..50 { _ = show(edit supervisor, script_with("save", i)) }
  expect verdicts(edit supervisor, script_with("save", 50, own: 100))[0] is :warn
}

test "one script's savers don't excuse another script's own time" {
  var supervisor = supervisor_with(budget: 31_000, reserve: 30_000)
  for i in 0..=3 {
    other = Stat { ..member(11, "sh", i * 10), reaped: i * 90 }
    expected: Verdict = if i < 3 { :leave } else { :warn }
    expect verdicts(edit supervisor, [other] + script_with("save", i)) == [expected, :leave, :leave]
  }
}

test "a script may start its savers through another program" {
  var supervisor = supervisor_with(budget: 31_000, reserve: 30_000)
  for i in 0..50 {
    saver = Stat { ..member(200 + i, "save", 0), parent: 20 + i }
    family = script_with("timeout", i, own: i * 10) + [saver]
    expect verdicts(edit supervisor, family) == [:leave, :leave, :leave]
  }
}

test "a saver that was only glimpsed counts, unless it's a stranger's" {
  var supervisor = supervisor_with(budget: 31_000, reserve: 30_000)
  is_ours = each(true, false)
  var verdict: Verdict = :leave
  for i in 0..50 {
    helper = Stat { ..member(100 + i, "timeout", 0), parent: if is_ours { 10 } else { 1 } }
    sample = Sample {
      supervisor: own_stat(),
      members: [Stat { ..member(10, "sh", i * 10), reaped: 1000 + i * 90 }],
      glimpsed: [Stat { ..member(200 + i, "save", 0), parent: 100 + i }, helper],
    }

    verdict = supervisor.step(sample, 100)[0].verdict
    if verdict is not :leave { break }
  }

  expect verdict == if is_ours { Verdict.leave } else { :warn }
}

test "saving is due from shortly before the common time has gone, until the reserve has" {
  var supervisor = supervisor_with(budget: 3000, reserve: 1000)
  for (used, is_due) in [(1190, false), (1200, true), (2990, true), (3000, false)] {
    _ = show(edit supervisor, [member(10, "save", used)])
    expect supervisor.is_saving_due() == is_due
  }
}

test "a saver that keeps starting workers is killed once they've overrun by the reserve" {
  var supervisor = supervisor_with(budget: 6000, reserve: 5000)
  expect children_until_killed(edit supervisor, "save", "sim", count: 1000) == 82
}

test "those that only wait are killed once the whole budget has been gone for a second" {
  var supervisor = supervisor_with(budget: 1000)
  family = [member(10, "sh", 0), Stat { ..member(11, "sim", 1000), state: :finished }]
  for _ in 0..10 { expect verdicts(edit supervisor, family) == [:leave] }
  expect verdicts(edit supervisor, family) == [:kill]
}

test "they may wait for as long as some of the reserve is left" {
  var supervisor = supervisor_with(budget: 2000, reserve: 1000)
  family = [member(10, "sh", 0), Stat { ..member(11, "sim", 1100), state: :finished }]
  for _ in 0..100 { expect verdicts(edit supervisor, family) == [:leave] }
}

test "but not if no saver is named, since all of that is the final command's" {
  var supervisor = supervisor_with(budget: 2000, reserve: 1000, savers: [])
  shell = member(10, "sh", 0)
  for _ in 0..100 {
    expect verdicts(edit supervisor, [shell, member(11, "sim", 990)]) == [:leave, :leave]
  }

  family = [shell, Stat { ..member(11, "sim", 1000), state: :finished }]
  for _ in 0..10 { expect verdicts(edit supervisor, family) == [:leave] }
  expect verdicts(edit supervisor, family) == [:kill]
  expect supervisor.ledger.left() == 1000 and not supervisor.is_saving_due()
}

type Name = sim | save
type Burst = Int where 1 <= it <= 10

// Ignores warnings. If it's killed or has used its `lifetime`, another takes its place.
data Hydra { name: Name, ticks_per_sample: Burst, lifetime: u8 }

test "whatever a script keeps starting, the job ends with a bounded overrun" (
  first: Hydra,
  second: Hydra,
) {
  var supervisor = supervisor_with(budget: 3000, reserve: 1000)
  hydras = [first, second]
  var script = member(10, each("sh", "save"), 0)
  var children =
    List.filled_by(2, i => Stat { ..member(20 + i, hydras[i].name.name, 0), parent: 10 })
  loop {
    for i, hydra in hydras { children[i].own += hydra.ticks_per_sample * 10 }
    given = verdicts(edit supervisor, [script] + children)

    // That's two stages, each with the reserve and 11 samples of up to 200ms.
    expect supervisor.ledger.overrun <= 2 * (1000 + 11 * 200)
    if given[0] is :kill { break }

    for i, hydra in hydras {
      if given[i + 1] is :kill or children[i].own >= Int(hydra.lifetime) * 10 {
        script.reaped += children[i].own
        children[i].own = 0
        children[i].id.start_time += 1
      }
    }
  }
}

test "the claims about a whole job name the very sample at which it's ended" {
  count = each(10, 11)
  samples = List.filled_by(count, i => {
    script = Stat { ..member(10, "sh", 0), reaped: 1100 + i * 100 }
    (sample_of([script]), Millis(100))
  })

  terms = Terms { budget: 2000, reserve: 1000, savers: ["save"] }
  found = course(terms, Sampling { interval: 100, processors: 4 }, own_stat(), samples, pace: 100)
  expect found.overrun_samples == count and found.has_kept_pace
  expect found.last_orders.map(order => order.verdict is :kill) == [count == 11]
}

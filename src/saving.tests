// When a job counts as saving, and what its script is excused.
import ./fake_job { member, own_stat, show, spares, supervisor_with, verdicts }
import ./fake_kernel { stat_of, supervisor_pid }
import ./fake_script { Brief, Factor, Interval, Saves, Setup, SteadyScript, script_with }
import ./proc { tick }
import ./stopping { Verdict }

// ---- A job counts as saving while samples keep catching savers ----

test "a long saver's short helpers may overrun for as long as it draws on the reserve" {
  var supervisor = supervisor_with(budget: 31_000, reserve: 30_000)
  for i in 0..100 {
    saver = Stat { ..member(11, "save", 1000 + i / 5 * 10), parent: 10, reaped: i * 90 }
    helper = Stat { ..member(20 + i, "cp", 0), parent: 11 }
    expect verdicts(edit supervisor, [member(10, "sh", 0), saver, helper])
      == [:leave, :leave, :leave]
  }
}

test "savers that run in turn may each take more than a second" {
  var supervisor = supervisor_with(budget: 61_000, reserve: 60_000)
  var script = Stat { ..member(10, "sh", 0), reaped: 1000 }
  for i in 0..20 {
    for sample in 0..15 {
      saver = Stat { ..member(20 + i, "save", sample * 100), parent: 10 }
      expect verdicts(edit supervisor, [script, saver]) == [:leave, :leave]
    }

    script.reaped += 1500
    script.own += 10
    expect verdicts(edit supervisor, [script]) == [:leave]
  }
}

test "savers that are too short to draw on the reserve may run in turn" {
  var supervisor = supervisor_with(budget: 31_000, reserve: 30_000)
  for i in 0..50 {
    script = Stat { ..member(10, "sh", 0), reaped: 1000 + i * 100 }
    saver = Stat { ..member(20 + i, "save", 0), parent: 10 }
    expect verdicts(edit supervisor, [script, saver]) == [:leave, :leave]
  }
}

test "a script may wait between two series of savers" {
  var supervisor = supervisor_with(budget: 31_000, reserve: 30_000)
  for i in 0..50 { _ = show(edit supervisor, script_with("save", i)) }
  for _ in 0..100 { _ = show(edit supervisor, script_with("sleep", 50)) }
  expect verdicts(edit supervisor, script_with("sh", 51)) == [:leave, :leave]
}

test "a script may start its savers through another program" {
  var supervisor = supervisor_with(budget: 31_000, reserve: 30_000)
  for i in 0..50 {
    saver = Stat { ..member(200 + i, "save", 0), parent: 20 + i }
    family = script_with("timeout", i, own: i * 10) + [saver]
    expect verdicts(edit supervisor, family) == [:leave, :leave, :leave]
  }
}

test "a saver that was only glimpsed counts, unless it's a stranger's" {
  var supervisor = supervisor_with(budget: 31_000, reserve: 30_000)
  is_ours = each(true, false)
  var verdict: Verdict = :leave
  for i in 0..50 {
    helper = Stat { ..member(100 + i, "timeout", 0), parent: if is_ours { 10 } else { 1 } }
    sample = Sample {
      supervisor: own_stat(),
      members: [Stat { ..member(10, "sh", i * 10), reaped: 1000 + i * 90 }],
      glimpsed: [Stat { ..member(200 + i, "save", 0), parent: 100 + i }, helper],
    }

    verdict = supervisor.step(sample, 100)[0].verdict
    if verdict is not :leave { break }
  }

  expect verdict == if is_ours { Verdict.leave } else { :warn }
}

type Samples = Int where 1 <= it <= 60
type Ticks = Int where 0 <= it <= 2

// A saver that runs for some samples. Then the script uses a little time, and waits.
data Turn { saving: Samples, script: Ticks, waiting: Samples }

test "a script that does little between its savers is spared, however long they and it take" (
  interval: Interval,
  turns: List<Turn>,
) {
  var supervisor = supervisor_with(budget: 1_000_000_000, reserve: 999_999_000, interval)
  var script = Stat { ..stat_of(10, parent: supervisor_pid), reaped: 1000 }
  for at, turn in turns {
    var saver = Stat { ..stat_of(20, parent: 10, start_time: at), name: "save" }
    for _ in 0..turn.saving {
      expect spares(edit supervisor, [script, saver])
      saver.own += interval
    }

    script.reaped += saver.own
    script.own += min(turn.script * tick, saver.own / 2)
    for _ in 0..turn.waiting { expect spares(edit supervisor, [script]) }
  }
}

// ---- Savers are no cover for workers ----

test "a script that turns from savers to workers has a second more" {
  var supervisor = supervisor_with(budget: 31_000, reserve: 30_000)
  for i in 0..59 {
    name = if i < 50 { "save" } else { "sim" }
    expect verdicts(edit supervisor, script_with(name, i))[0] is :leave
  }

  expect verdicts(edit supervisor, script_with("sim", 59))[0] is :kill
}

test "a script that keeps starting workers gains nothing by starting savers too" {
  var supervisor = supervisor_with(budget: 31_000, reserve: 30_000)
  for i in 0..=10 {
    worker = Stat { ..member(100 + i, "sim", 10), parent: 10 }
    expected: Verdict = if i < 10 { :leave } else { :kill }
    expect verdicts(edit supervisor, script_with("save", i) + [worker])[0] == expected
  }
}

test "a script gains nothing if its workers each start a saver" {
  var supervisor = supervisor_with(budget: 31_000, reserve: 30_000)
  for i in 0..=11 {
    saver = Stat { ..member(200 + i, "save", 0), parent: 100 + i }
    worker = Stat { ..member(100 + i, "sim", 100), parent: 10 }
    script = Stat { ..member(10, "sh", 0), reaped: 1000 + i * 100 }
    expected: Verdict = if i < 11 { :leave } else { :kill }
    expect verdicts(edit supervisor, [script, worker, saver])[0] == expected
  }
}

test "a saver that only waits earns a script's workers nothing" (setup: Setup, saves: Saves) {
  script = SteadyScript { ..saves.script(setup), child_name: "sim", ignores_sigchld: false }
  waiting = Stat { ..stat_of(30, parent: 10), name: "save" }

  // The saver starts two seconds before the common time runs out.
  late = Setup { ..setup, common: 2000 + 2 * setup.interval }
  var with_saver = late.supervisor(), without = late.supervisor(), sample = 1
  loop {
    members = script.members(late.interval, sample)
    is_spared = spares(edit without, members)
    expect spares(edit with_saver, members + [waiting]) == is_spared
    if not is_spared { break }
    sample += 1
  }
}

// ---- A script that starts savers may use half as much time as they do ----

test "a script isn't stopped for the time that it takes to start its savers" {
  var supervisor = supervisor_with(budget: 31_000, reserve: 30_000)
  for i in 0..50 {
    script = Stat { ..member(10, "sh", i * 10), reaped: 1000 + i * 90 }
    saver = Stat { ..member(20 + i, "save", 10), parent: 10 }
    expect verdicts(edit supervisor, [script, saver]) == [:leave, :leave]
  }
}

test "a script is excused for savers that it leaves uncollected, and its parent isn't" {
  var supervisor = supervisor_with(budget: 30_100, reserve: 30_000), savers = List<Stat>()
  for i in 0..20 {
    savers.push(Stat { ..member(20 + i, "save", 90), parent: 11, state: :finished })
    script = Stat { ..member(11, "sh", i * 10), parent: 10 }
    [above, own] = verdicts(edit supervisor, [member(10, "sh", min(i, 4) * 10), script] + savers)
      else panic("two are alive")
    expect own is :leave and above == if i == 4 { Verdict.warn } else { :leave }
  }
}

test "a script that has been saving is stopped as soon as it computes" {
  var supervisor = supervisor_with(budget: 31_000, reserve: 30_000)
  for i in 0..50 { _ = show(edit supervisor, script_with("save", i)) }
  expect verdicts(edit supervisor, script_with("save", 50, own: 100))[0] is :warn
}

test "one script's savers don't excuse another script's own time" {
  var supervisor = supervisor_with(budget: 31_000, reserve: 30_000)
  for i in 0..=3 {
    other = Stat { ..member(11, "sh", i * 10), reaped: i * 90 }
    expected: Verdict = if i < 3 { :leave } else { :warn }
    expect verdicts(edit supervisor, [other] + script_with("save", i)) == [expected, :leave, :leave]
  }
}

test "a script that computes is stopped at once, whatever savers it starts" (
  setup: Setup,
  saver: Brief,
  factor: Factor,
  ignores_sigchld: Bool,
) {
  script = SteadyScript { own: saver * factor, child: saver, ignores_sigchld }
  books = script.books_when_stopped(setup)
  expect books.spent <= setup.common + setup.interval + 10 * tick
}

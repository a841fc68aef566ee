// Whole jobs in which a script starts one child after another, as /proc would show them.
import ./census { Sample }
import ./fake_job { sample_of, show, spares, supervisor_with }
import ./fake_kernel { stat_of, supervisor_pid }
import ./proc { Stat, tick }
import ./supervisor { Supervisor }
import ./units { Micros, Millis }

type Interval = Int where 10 <= it <= 1000
type Amount = Int where 10 <= it <= 8000
type Brief = Micros where 50 <= it <= 5000
type Factor = Int where 3 <= it <= 400

data Setup { interval: Interval, common: Amount, reserve: Amount }

fn Setup.supervisor(self) -> Supervisor {
  supervisor_with(budget: @common + @reserve, reserve: @reserve, interval: @interval)
}

// The most that a job on one processor can overrun by in the second's worth of samples that's
// excused, and in one at each end. Each may also hold the two ticks that /proc rounded off earlier.
fn Setup.excused(self) -> Millis { (2 * 500.ceil_div(@interval) + 2) * (@interval + 2 * tick) }

// The script uses `own` and then its child uses `child`, over and over.
data Script {
  name: Text = "sh",
  child_name: Text = "save",
  own: Micros,
  child: Micros,
  ignores_sigchld: Bool = false,
  caught_every: Int = 1,  // if children are shorter than an interval, the other samples miss them
}

// A script that does little but start savers, which take from 150us to 2s each. Samples catch them
// as seldom as README.md allows, or more often.
data Saves { own: Brief, factor: Factor, misses: u8, ignores_sigchld: Bool }

fn Saves.script(self, setup: Setup) -> Script {
  caught_every = 1 + Int(@misses) % (1000 / setup.interval)
  Script { own: @own, child: @own * @factor, ignores_sigchld: @ignores_sigchld, caught_every }
}

// /proc rounds user and system time down separately.
fn shown(micros: Int) -> Millis {
  user = micros / 3
  (user / 1000 / tick + (micros - user) / 1000 / tick) * tick
}

// The job's processes at a sample, which is counted from 1.
fn Script.members(self, interval: Interval, sample: Int) -> List<Stat> {
  clock = sample * interval * 1000
  round = @own + @child
  done = clock / round
  starting = min(clock % round, @own)
  script = Stat {
    ..stat_of(10, parent: supervisor_pid),
    name: @name,
    own: shown(done * @own + starting),
    reaped: if @ignores_sigchld { 0 } else { shown(done * @child) },
    ignores_sigchld: @ignores_sigchld,
  }

  if round < interval * 1000 and (sample - 1) % @caught_every != 0 { return [script] }
  child = stat_of(20, parent: 10, start_time: done)
  [script, Stat { ..child, name: @child_name, own: shown(clock % round - starting) }]
}

// Returns the books as they stand when the script is first signaled. If its child is killed, it
// reaps that one and starts its series again.
fn run_until_stopped(setup: Setup, script: Script) -> Supervisor {
  var supervisor = setup.supervisor(), sample = 1
  var clock: Millis = 0, kills = 0, earlier_own: Millis = 0, earlier_reaped: Millis = 0
  loop {
    var members = script.members(setup.interval, sample)
    members[0].own += earlier_own
    members[0].reaped += earlier_reaped
    for edit child in members[1..] { child.id.pid += kills }

    clock += setup.interval
    orders = supervisor.step(Sample { ..sample_of(members), clock }, setup.interval)
    if orders[0].verdict is not :leave { return supervisor }

    sample += 1
    if orders.get(1)?.verdict == :kill {
      kills += 1
      earlier_own = members[0].own
      if not script.ignores_sigchld { earlier_reaped = members[0].reaped + members[1].own }
      sample = 1
    }
  }
}

test "saving that fits isn't cut short, however it's split" (setup: Setup, saves: Saves) {
  books = run_until_stopped(setup, saves.script(setup)).ledger
  expect books.spent >= setup.common + setup.reserve
}

test "endless saving is stopped once it has drawn and overrun about the reserve, in all" (
  setup: Setup,
  saves: Saves,
) {
  books = run_until_stopped(setup, saves.script(setup)).ledger
  expect books.reserve_spent + books.overrun <= setup.reserve + setup.excused()
}

test "naming the script doesn't double that" (setup: Setup, saves: Saves) {
  books = run_until_stopped(setup, Script { ..saves.script(setup), name: "save.sh" }).ledger
  expect books.reserve_spent + books.overrun <= setup.reserve + 2 * setup.excused()
}

type Length = Int where 5 <= it <= 3000
type Repeats = Int where 1 <= it <= 200
type Few = Int where 0 <= it <= 4

// Savers of one length in milliseconds, which run in turn.
data Stretch { length: Length, repeats: Repeats }

// Workers that start at some sample, ignore their warning, and take some more samples to die.
data Intrusion { workers: Few, first_sample: u8, dying: Few }

// A script runs these stretches of savers, and then one that never ends. Returns what the savers
// had used when it or one of them was first signaled, and what they used in all.
fn saved_until_stopped(
  reserve: Millis,
  script_name: Text,
  stretches: [Stretch],
  intrusion: Intrusion,
) -> (Int, Int) {
  var supervisor = supervisor_with(budget: reserve + 10, reserve)
  var lengths = stretches.flat_map(stretch => List.filled(stretch.repeats, stretch.length))
  lengths.reverse()

  var script = Stat { ..stat_of(10, parent: supervisor_pid), name: script_name, reaped: 10 }
  var saver = Stat { ..stat_of(20, parent: 10), name: "save" }
  var workers = List<Stat>(), kills = 0, saved = 0, uncut: Int? = none
  loop {
    saved += 100
    saver.own += 100
    while lengths.last() is some(length) and length <= saver.own {
      if script.state is :finished { return (uncut else saved, saved - saver.own + length) }
      script.reaped += length
      saver.own -= length
      saver.id.start_time += 1
      _ = lengths.pop()
    }

    if saved / 100 == intrusion.first_sample {
      workers = List.filled_by(intrusion.workers, i => stat_of(30 + i, parent: 10))
    }

    if kills > intrusion.dying { script.reaped += workers.take().sum(worker => worker.own) }
    for edit worker in workers { worker.own += 100 }

    orders = show(edit supervisor, [script, saver] + workers)
    for order in orders.filter(each => each.verdict is not :leave) {
      if order.id.pid == 30 and order.verdict is :kill { kills += 1 }
      if order.id == saver.id { return (uncut else saved, saved) }
      if order.id == script.id {
        uncut = saved
        script.state = :finished
      }
    }
  }
}

test "savers of any mix of lengths get the reserve and about a second, whatever workers overrun" (
  more: Amount,
  stretches: List<Stretch>,
  intrusion: Intrusion,
) {
  (name, margin) = each(("sh", 1000), ("save.sh", 2000))

  // A job whose workers overrun by more than the reserve is ended for that.
  reserve = 100 * intrusion.workers * (6 + intrusion.dying) + more
  (uncut, in_all) = saved_until_stopped(reserve, name, stretches, intrusion)
  expect reserve <= uncut and in_all <= reserve + margin + 300
}

test "what savers overrun while workers are dying isn't put down to the workers" {
  intrusion = Intrusion { workers: 3, first_sample: 17, dying: 3 }
  (uncut, _) = saved_until_stopped(2710, "sh", [Stretch { length: 15, repeats: 160 }], intrusion)
  expect uncut >= 2710
}

test "a script that only starts workers gets about a second" (setup: Setup, saves: Saves) {
  script = Script { ..saves.script(setup), child_name: "sim" }
  books = run_until_stopped(setup, script).ledger
  expect books.reserve_spent == 0
  expect books.overrun <= setup.excused()
}

test "a script that computes is stopped at once, whatever savers it starts" (
  setup: Setup,
  saver: Brief,
  factor: Factor,
  ignores_sigchld: Bool,
) {
  script = Script { own: saver * factor, child: saver, ignores_sigchld }
  books = run_until_stopped(setup, script).ledger
  expect books.spent <= setup.common + setup.interval + 10 * tick
}

test "a saver that only waits earns a script's workers nothing" (setup: Setup, saves: Saves) {
  script = Script { ..saves.script(setup), child_name: "sim", ignores_sigchld: false }
  waiting = Stat { ..stat_of(30, parent: 10), name: "save" }

  // The saver starts two seconds before the common time runs out.
  late = Setup { ..setup, common: 2000 + 2 * setup.interval }
  var with_saver = late.supervisor(), without = late.supervisor(), sample = 1
  loop {
    members = script.members(late.interval, sample)
    is_spared = spares(edit without, members)
    expect spares(edit with_saver, members + [waiting]) == is_spared
    if not is_spared { break }
    sample += 1
  }
}

type Samples = Int where 1 <= it <= 60
type Ticks = Int where 0 <= it <= 2

// A saver that runs for some samples. Then the script uses a little time, and waits.
data Turn { saving: Samples, script: Ticks, waiting: Samples }

test "a script that does little between its savers is spared, however long they and it take" (
  interval: Interval,
  turns: List<Turn>,
) {
  var supervisor = supervisor_with(budget: 1_000_000_000, reserve: 999_999_000, interval)
  var script = Stat { ..stat_of(10, parent: supervisor_pid), reaped: 1000 }
  for at, turn in turns {
    var saver = Stat { ..stat_of(20, parent: 10, start_time: at), name: "save" }
    for _ in 0..turn.saving {
      expect spares(edit supervisor, [script, saver])
      saver.own += interval
    }

    script.reaped += saver.own
    script.own += min(turn.script * tick, saver.own / 2)
    for _ in 0..turn.waiting { expect spares(edit supervisor, [script]) }
  }
}

// Each worker ignores its warning, and uses time for some more samples once it has been killed.
test "a script that only waits for its workers gets to save, however long they take to die" (
  interval: Interval,
  first: Samples,
  second: Samples,
) {
  var supervisor = supervisor_with(budget: 1_000_000_000, reserve: 999_998_999, interval)
  var script = stat_of(10, parent: supervisor_pid), killed = Set<Int>()
  var workers: List<Stat> = [stat_of(20, parent: 10), stat_of(21, parent: 10)]
  var samples_left = Map.of_pairs([(20, Int(first)), (21, Int(second))])
  while not workers.is_empty() {
    for edit worker in workers {
      worker.own += interval
      if killed.has(worker.id.pid) { samples_left[worker.id.pid] -= 1 }
      if samples_left[worker.id.pid] == 0 { script.reaped += worker.own }
    }

    workers.retain(worker => samples_left[worker.id.pid] > 0)
    orders = show(edit supervisor, [script] + workers)
    expect orders[0].verdict is :leave
    killed.extend(orders.filter(order => order.verdict is :kill).map(order => order.id.pid))
  }

  script.reaped += 10
  expect spares(edit supervisor, [script, Stat { ..stat_of(30, parent: 10), name: "save" }])
}

// How much a series of savers gets.
import ./census { Sample }
import ./fake_job { member, own_stat, show, supervisor_with, verdicts }
import ./fake_kernel { stat_of, supervisor_pid }
import ./fake_script { Amount, Saves, Setup, SteadyScript, children_until_killed }
import ./proc { Stat }

// ---- What counts as a series ----

test "savers that each start the next and exit are a series" {
  var supervisor = supervisor_with(budget: 6000, reserve: 5000), count = 0
  loop {
    sample = Sample {
      supervisor: Stat { ..own_stat(), reaped: 1000 + count * 100 },
      members: [member(20 + count, "save", 50)],
    }

    if supervisor.step(sample, 100)[0].verdict is not :leave { break }
    count += 1
  }

  expect 6000 <= supervisor.ledger.spent <= 8000
}

test "a lone saver gets all of the reserve, whatever overruns before it or unseen beside it" {
  var supervisor = supervisor_with(budget: 6000, reserve: 5000)
  for i in 0..8 {
    _ = show(edit supervisor, [member(10, "sh", 0), member(11, "sim", 1100 + i * 100)])
  }

  for i in 0..=50 {
    script = Stat { ..member(10, "sh", 0), reaped: 1800 + i * 50 }
    saver = Stat { ..member(12, "save", i * 100), parent: 10 }
    expect verdicts(edit supervisor, [script, saver])
      == [:leave, if i < 50 { :leave } else { :warn }]
  }
}

// ---- A series gets the reserve and about a second ----

test "a script may run savers until they've used the common time, the reserve and the margin" {
  var supervisor = supervisor_with(budget: 61_000, reserve: 60_000)
  expect children_until_killed(edit supervisor, "sh", "save", count: 900) == 615
}

test "saving that fits isn't cut short, however it's split" (setup: Setup, saves: Saves) {
  books = saves.script(setup).books_when_stopped(setup)
  expect books.spent >= setup.common + setup.reserve
}

test "endless saving is stopped once it has drawn and overrun about the reserve, in all" (
  setup: Setup,
  saves: Saves,
) {
  books = saves.script(setup).books_when_stopped(setup)
  expect books.reserve_spent + books.overrun <= setup.reserve + setup.excused()
}

test "naming the script as a saver gets its series a second more, and not another reserve" (
  setup: Setup,
  saves: Saves,
) {
  books = SteadyScript { ..saves.script(setup), name: "save.sh" }.books_when_stopped(setup)
  expect books.reserve_spent + books.overrun <= setup.reserve + 2 * setup.excused()
}

// ---- Workers that overrun beside a series take nothing from it ----

type Length = Int where 5 <= it <= 3000
type Repeats = Int where 1 <= it <= 200
type Few = Int where 0 <= it <= 4

// Savers of one length in milliseconds, which run in turn.
data Stretch { length: Length, repeats: Repeats }

// Workers that start at some sample, ignore their warning, and take some more samples to die.
data Intrusion { workers: Few, first_sample: u8, dying: Few }

// Unlike a SteadyScript, its savers vary in length and workers may intrude, but its times are
// exact. It runs these stretches of savers, and then one saver that never ends.
data MixedScript { name: Text = "sh", stretches: List<Stretch>, intrusion: Intrusion }

// Returns what the savers had used when the script or one of them was first signaled, and what they
// used in all.
fn MixedScript.time_saving(self, reserve: Millis) -> (Int, Int) {
  var supervisor = supervisor_with(budget: reserve + 10, reserve)
  var lengths = @stretches.flat_map(stretch => List.filled(stretch.repeats, stretch.length))
  lengths.reverse()

  var script = Stat { ..stat_of(10, parent: supervisor_pid), name: @name, reaped: 10 }
  var saver = Stat { ..stat_of(20, parent: 10), name: "save" }
  var workers = List<Stat>(), kills = 0, saved = 0, uncut: Int? = none
  loop {
    saved += 100
    saver.own += 100
    while lengths.last() is some(length) and length <= saver.own {
      if script.state is :finished { return (uncut else saved, saved - saver.own + length) }
      script.reaped += length
      saver.own -= length
      saver.id.start_time += 1
      _ = lengths.pop()
    }

    if saved / 100 == @intrusion.first_sample {
      workers = List.filled_by(@intrusion.workers, i => stat_of(30 + i, parent: 10))
    }

    if kills > @intrusion.dying { script.reaped += workers.take().sum(worker => worker.own) }
    for edit worker in workers { worker.own += 100 }

    orders = show(edit supervisor, [script, saver] + workers)
    for order in orders.filter(each => each.verdict is not :leave) {
      if order.id.pid == 30 and order.verdict is :kill { kills += 1 }
      if order.id == saver.id { return (uncut else saved, saved) }
      if order.id == script.id {
        uncut = saved
        script.state = :finished
      }
    }
  }
}

test "savers of any mix of lengths get the reserve and about a second, whatever workers overrun" (
  more: Amount,
  stretches: List<Stretch>,
  intrusion: Intrusion,
) {
  (name, margin) = each(("sh", 1000), ("save.sh", 2000))

  // A job whose workers overrun by more than the reserve is ended for that.
  reserve = 100 * intrusion.workers * (6 + intrusion.dying) + more
  (uncut, in_all) = MixedScript { name, stretches, intrusion }.time_saving(reserve)
  expect reserve <= uncut and in_all <= reserve + margin + 300
}

test "what savers overrun while workers are dying isn't put down to the workers" {
  intrusion = Intrusion { workers: 3, first_sample: 17, dying: 3 }
  script = MixedScript { stretches: [Stretch { length: 15, repeats: 160 }], intrusion }
  (uncut, _) = script.time_saving(reserve: 2710)
  expect uncut >= 2710
}

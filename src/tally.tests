import ./census { Census }
import ./fake_kernel { Event, kernel_with_job, stat_of, supervisor_pid }
import ./job_clock { JobClock }
import ./proc { Proc, tick }

with Proc, JobClock = kernel_with_job()

// Samples the fake kernel as the supervisor does, and adds up the charges by name.
type Observer { census: Census, tally: Tally, charged: Map<Text, Int> = Map() }

fn Observer.new() -> Observer {
  job = Proc.job.take()
  observer = Observer { census: Census(supervisor_pid), tally: Tally(Proc.supervisor) }
  Proc.job = job
  observer
}

fn Observer.sample_after(edit self, events: [Event]) {
  for event in events { Proc.apply(event) }
  for charge in @tally.charges(@census.sample()) {
    name = match charge.payer {
      :process(_, own_name) => "{own_name}"
      :children_of(parent) => "children of {parent}"
      :final_command => panic("a tally only knows processes")
    }

    if charge.amount > 0 { @charged.get_or_insert(name, 0) += charge.amount }
  }

  Proc.reap_orphans()
}

fn Observer.total(self) -> Int { @charged.values().sum() }

test "a finished child is counted once, and only its last moments go under its parent" {
  var observer = Observer()
  observer.sample_after([:fork(0), :compute(1, 200)])
  observer.sample_after([:compute(1, 3), :exit(1), :finish_reaping(1)])
  observer.sample_after([:exit(0)])
  observer.sample_after([])
  expect observer.charged == Map.of_pairs([("p90", 2000), ("children of p100", 30)])
}

test "unseen time goes to the parent that has it, when two generations leave at once" {
  var observer = Observer()
  observer.sample_after([:fork(0), :fork(1), :fork(0), :compute(2, 200)])
  observer.sample_after([
    :fork(3),
    :compute(4, 7),
    :exit(4),
    :finish_reaping(4),
    :exit(2),
    :finish_reaping(2),
    :exit(1),
    :finish_reaping(1),
  ])

  expect observer.charged == Map.of_pairs([("p91", 2000), ("children of p92", 70)])
}

test "a child that nobody waits for stays charged, and doesn't hide later children" {
  Proc.clock_lead = each(none, 0)
  var observer = Observer()
  observer.sample_after([:fork(0), :compute(1, 200)])
  Proc.job.remove(1)
  observer.sample_after([])
  observer.sample_after([:fork(0), :compute(1, 5), :exit(1), :finish_reaping(1)])
  expect observer.total() == 2050
}

test "a parent that discards its children's times is noticed, whether or not /proc says so" {
  var observer = Observer()
  observer.sample_after([:fork(0), :compute(1, 200)])
  expect observer.tally.meter.discarder is none

  is_shown = each(true, false)
  Proc.job[0].ignores_sigchld = is_shown
  Proc.job.remove(1)
  observer.sample_after([])
  observer.sample_after([:exit(0)])
  observer.sample_after([])
  expect observer.tally.meter.discarder == if is_shown { "p100" } else { "p5" }
}

const short_worker: List<Event> = [:fork(0), :compute(1, 2), :exit(1), :finish_reaping(1)]

test "children that no sample saw are charged by the clock if their times are discarded" {
  Proc.job[0].ignores_sigchld = true
  var observer = Observer()
  for _ in 0..300 { observer.sample_after(short_worker) }
  expect observer.charged == Map.of_pairs([("children of p100", 6000)])
  expect observer.tally.meter.undercounted() is none
}

test "discarded children are charged by the clock even if /proc never shows the discarding" {
  Proc.with_nocldwait.add(100)
  var observer = Observer()
  for _ in 0..300 { observer.sample_after(short_worker) }
  expect observer.charged == Map.of_pairs([("children of p5", 6000)])
}

test "without a clock, a parent that discards times is reported" {
  Proc.job[0].ignores_sigchld = true
  Proc.clock_lead = none
  var observer = Observer()
  observer.sample_after(short_worker)
  expect observer.tally.meter.undercounted() == "p100"
}

test "the clock's drift isn't charged while every parent collects its children's times" {
  var observer = Observer()
  Proc.clock_lead = 5000
  observer.sample_after(short_worker)
  expect observer.total() == 20

  Proc.job[0].ignores_sigchld = true
  observer.sample_after(short_worker)
  expect observer.total() == 40
}

test "the clock's drift isn't charged if the machine is paused in the middle of a sample" {
  var observer = Observer()
  Proc.upcoming_theft = 5000
  for _ in 0..4 { observer.sample_after(short_worker) }
  expect observer.total() == 80 and observer.tally.meter.discarder is none
}

test "the clock's drift isn't charged if /proc doesn't say what was stolen" {
  Proc.shows_stolen = false
  var observer = Observer()
  Proc.clock_lead = 5000
  observer.sample_after(short_worker)
  expect observer.total() == 20 and observer.tally.meter.discarder is none
}

test "a child that no sample saw isn't taken for discarded, between whichever reads it's reaped" {
  var observer = Observer()
  observer.sample_after([])
  for _ in 0..each(0..14) { Proc.upcoming.push_back([]) }
  Proc.upcoming.push_back([:finish_reaping(1)])
  observer.sample_after([:fork(0), :compute(1, 200), :exit(1)])
  observer.sample_after([])
  expect observer.total() == 2000 and observer.tally.meter.discarder is none
}

test "time used during the last sample before the clock takes over is charged once" {
  var observer = Observer()
  Proc.upcoming.push_back([:compute(0, 3)])
  observer.sample_after([])
  Proc.job[0].ignores_sigchld = true
  observer.sample_after([])
  expect observer.total() == 30
}

test "what the supervisor had reaped before the job isn't charged" {
  Proc.supervisor.reaped = 9000
  var observer = Observer()
  observer.sample_after([:compute(0, 4)])
  expect observer.total() == 40
}

test "a child and then its parent are counted once, between whichever reads they're reaped" {
  var observer = Observer()
  observer.sample_after([:fork(0), :fork(1), :compute(1, 20), :compute(2, 100)])
  for departure in [[Event.exit(2), :finish_reaping(2)], [:exit(1), :finish_reaping(1)]] {
    for _ in 0..each(0..14) { Proc.upcoming.push_back([]) }
    Proc.upcoming.push_back(copy departure)
  }

  for _ in 0..5 {
    observer.sample_after([])
    expect observer.total() == 1200
  }
}

test "a child is counted once when its parent is held up for a whole sample while reaping it" {
  var observer = Observer()
  observer.sample_after([:fork(0), :compute(1, 200)])
  observer.sample_after([:exit(1), :start_reaping(1)])
  for _ in 0..each(0..14) { Proc.upcoming.push_back([]) }
  Proc.upcoming.push_back([:finish_reaping(1)])

  for _ in 0..4 { observer.sample_after([]) }
  expect observer.total() == 2000
}

test "whatever happens between reads, the charges come to exactly the time that was used" (
  events: List<List<Event>>,
) {
  var observer = Observer()
  observer.sample_after([:fork(0), :fork(1), :compute(1, 7), :compute(2, 5)])
  for batch in events { Proc.upcoming.push_back(batch) }
  while Proc.upcoming.size > 0 {
    observer.sample_after([])
    expect observer.total() <= Proc.computed
  }

  for at in reverse 0..Proc.job.size {
    if Proc.job[at].state is :being_reaped { Proc.finish_reaping(at) }
  }

  observer.sample_after([])
  expect observer.total() == Proc.computed
  expect observer.tally.meter.discarder is none
}

test "the charges are exact if the first process discards times, from whenever it likes" (
  ticks_before: List<u8>,
  events: List<List<Event>>,
) {
  var observer = Observer()
  for ticks in ticks_before {
    Proc.upcoming.push_back([:compute(0, ticks)])
    observer.sample_after([])
  }

  Proc.job[0].ignores_sigchld = true
  observer.sample_after([:fork(0), :fork(1), :compute(1, 7), :compute(2, 5)])
  for batch in events { Proc.upcoming.push_back(batch) }
  while Proc.upcoming.size > 0 {
    used_before = Proc.computed
    observer.sample_after([])
    expect used_before <= observer.total() <= Proc.computed
  }

  observer.sample_after([])
  expect observer.total() == Proc.computed
}

// The first process computes, and then has a worker that no sample sees.
data Round { own_ticks: u8, worker_ticks: u8, is_discarded: Bool }

test "however times are discarded, little more than a second goes uncharged" (rounds: List<Round>) {
  var observer = Observer()
  for round in rounds {
    Proc.with_nocldwait = if round.is_discarded { Set.of([100]) } else { Set() }
    work: List<Event> = [:compute(0, round.own_ticks), :fork(0), :compute(1, round.worker_ticks)]
    observer.sample_after(work + [:exit(1), :finish_reaping(1)])
    observer.sample_after([])
    expect Proc.computed - 1040 <= observer.total() <= Proc.computed
  }
}

type Brief = Int where 0 <= it <= 25
type Fate = collected | left | asleep

// A child of the first process that uses `own` milliseconds, after its own child has used some.
data Run { own: Brief, grandchild: Brief, fate: Fate }

// A job that makes such runs, whose times /proc rounds down.
type Driver {
  has_clock: Bool = true,
  tally: Tally = Tally(stat_of(supervisor_pid, parent: 1)),
  children: List<(Int, Run)> = [],
  started: Int = 0,
  collected: Millis = 0,
  used: Millis = 0,
  charged: Millis = 0,
}

fn Driver.start(edit self, run: Run) {
  @started += 1
  @used += run.own + run.grandchild
  if run.fate is :collected {
    @collected += run.own + run.grandchild
  } else {
    @children.push((100 + @started, run))
  }
}

fn Driver.collect_all(edit self) {
  @collected = @used
  @children.clear()
}

fn Driver.sample(edit self) {
  first = Stat { ..stat_of(100, parent: supervisor_pid), reaped: @collected / tick * tick }
  children = @children.map(((pid, run)) => Stat {
    ..stat_of(pid, parent: 100),
    state: if run.fate is :left { :finished } else { :waiting },
    own: run.own / tick * tick,
    reaped: run.grandchild / tick * tick,
    rounded_off: if run.fate is :left { run.own % tick * 1000 } else { 0 },
  })

  sample = Sample {
    supervisor: stat_of(supervisor_pid, parent: 1),
    members: [first] + children,
    clock: if @has_clock { @used } else { none },
  }

  @charged += @tally.charges(sample).sum(charge => charge.amount)
}

test "however many children's times are rounded off, the charges keep up, and count them once" (
  first: Run,
  others: List<Run>,
) {
  var driver = Driver {}
  runs = [first] + others
  for round in 0..10 {
    for i in 0..30 { driver.start(runs[(30 * round + i) % runs.size]) }
    for _ in 0..2 { driver.sample() }
    expect driver.used - 500 <= driver.charged <= driver.used
  }

  driver.collect_all()
  driver.sample()
  expect driver.used - tick < driver.charged <= driver.used
  expect driver.tally.meter.discarder is none
}

test "finished children's own times are charged at once, even without a clock" (
  rounds: List<(List<(Brief, Bool)>, Bool)>,
) {
  var driver = Driver { has_clock: each(true, false) }
  for (runs, is_all_collected) in rounds {
    for (own, is_left) in runs {
      driver.start(Run { own, grandchild: 0, fate: if is_left { :left } else { :collected } })
    }

    if is_all_collected { driver.collect_all() }
    driver.sample()
    expect driver.used - tick < driver.charged <= driver.used
  }
}

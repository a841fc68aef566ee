// Scripts that start one child after another, as /proc would show them.
import ./census { Sample }
import ./fake_job { member, sample_of, supervisor_with, verdicts }
import ./fake_kernel { stat_of, supervisor_pid }
import ./ledger { Ledger }
import ./proc { Stat, tick }
import ./supervisor { Supervisor }
import ./units { Micros, Millis }

// ---- For examples ----

// A script that has used `own`, and a new child of its that's too young to have used anything.
pub fn script_with(child: Str, sample: Int, own: Millis = 0) -> List<Stat> {
  script = Stat { ..member(10, "sh", own), reaped: 1000 + sample * 100 }
  [script, Stat { ..member(20 + sample, child, 0), parent: 10 }]
}

// Has `parent` run a series of children with this name, each of which lives for one sample and
// uses 100ms, and returns how many it had started when it was killed.
pub fn children_until_killed(
  edit supervisor: Supervisor,
  parent: Str,
  name: Str,
  count: Int,
) -> Int? {
  for i in 0..count {
    script = Stat { ..member(10, parent, 0), reaped: i * 100 }
    child = Stat { ..member(20 + i, name, 60), parent: 10 }
    if verdicts(edit supervisor, [script, child])[0] is :kill { return i + 1 }
  }

  none
}

// ---- For generated tests ----

pub type Interval = Int where 10 <= it <= 1000
pub type Amount = Int where 10 <= it <= 8000
pub type Brief = Micros where 50 <= it <= 5000
pub type Factor = Int where 3 <= it <= 400

pub data Setup { interval: Interval, common: Amount, reserve: Amount }

pub fn Setup.supervisor(self) -> Supervisor {
  supervisor_with(budget: @common + @reserve, reserve: @reserve, interval: @interval)
}

// The most that a job on one processor can overrun by in the second's worth of samples that's
// excused, and in one at each end. Each may also hold the two ticks that /proc rounded off earlier.
pub fn Setup.excused(self) -> Millis { (2 * 500.ceil_div(@interval) + 2) * (@interval + 2 * tick) }

// The script uses `own` and then its child uses `child`, over and over.
pub data SteadyScript {
  name: Text = "sh",
  child_name: Text = "save",
  own: Micros,
  child: Micros,
  ignores_sigchld: Bool = false,
  caught_every: Int = 1,  // if children are shorter than an interval, the other samples miss them
}

// A script that does little but start savers, which take from 150us to 2s each. Samples catch them
// as seldom as README.md allows, or more often.
pub data Saves { own: Brief, factor: Factor, misses: u8, ignores_sigchld: Bool }

pub fn Saves.script(self, setup: Setup) -> SteadyScript {
  caught_every = 1 + Int(@misses) % (1000 / setup.interval)
  SteadyScript { own: @own, child: @own * @factor, ignores_sigchld: @ignores_sigchld, caught_every }
}

// /proc rounds user and system time down separately.
fn shown(micros: Int) -> Millis {
  user = micros / 3
  (user / 1000 / tick + (micros - user) / 1000 / tick) * tick
}

// The job's processes at a sample, which is counted from 1.
pub fn SteadyScript.members(self, interval: Interval, sample: Int) -> List<Stat> {
  clock = sample * interval * 1000
  round = @own + @child
  done = clock / round
  starting = min(clock % round, @own)
  script = Stat {
    ..stat_of(10, parent: supervisor_pid),
    name: @name,
    own: shown(done * @own + starting),
    reaped: if @ignores_sigchld { 0 } else { shown(done * @child) },
    ignores_sigchld: @ignores_sigchld,
  }

  if round < interval * 1000 and (sample - 1) % @caught_every != 0 { return [script] }
  child = stat_of(20, parent: 10, start_time: done)
  [script, Stat { ..child, name: @child_name, own: shown(clock % round - starting) }]
}

// Returns the books as they stand when the script is first signaled. If its child is killed, it
// reaps that one and starts its series again.
pub fn SteadyScript.books_when_stopped(self, setup: Setup) -> Ledger {
  var supervisor = setup.supervisor(), sample = 1
  var clock: Millis = 0, kills = 0, earlier_own: Millis = 0, earlier_reaped: Millis = 0
  loop {
    var members = @members(setup.interval, sample)
    members[0].own += earlier_own
    members[0].reaped += earlier_reaped
    for edit child in members[1..] { child.id.pid += kills }

    clock += setup.interval
    orders = supervisor.step(Sample { ..sample_of(members), clock }, setup.interval)
    if orders[0].verdict is not :leave { return supervisor.ledger }

    sample += 1
    if orders.get(1)?.verdict == :kill {
      kills += 1
      earlier_own = members[0].own
      if not @ignores_sigchld { earlier_reaped = members[0].reaped + members[1].own }
      sample = 1
    }
  }
}

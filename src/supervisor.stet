// Decides what to do about each sample. It uses no ports, so tests can run whole jobs through it.
part whole_job

import ./census { Sample }
import ./ledger { Grant, Ledger, Payer, Request, Terms }
import ./proc { Stat }
import ./saving { Saving }
import ./slices { Activity, Sampling }
import ./stopping { Observation, Verdict, Watch }
import ./tally { Tally }
import ./units { Millis, ProcessId }
import ./wind_down { Overrun, Stage, Standing, WindDown }

// What to do to one live process.
pub data Order {
  id: ProcessId,
  name: Text,
  headroom: Millis,  // how much more time its soft limit should allow
  verdict: Verdict,
}

// What the members have done since the last sample.
data Changes {
  live: List<Stat>,
  activities: List<Activity>,  // one for each of those
  busy: List<Stat>,            // those of them that have used time
  other_uses: List<Use>,       // one for each member that isn't a saver, live or not
  new_savers: List<Stat>,      // members, and those that were only glimpsed
  is_new_saver_present: Bool,  // among the members
}

data Use { stat: Stat, amount: Millis }

// What one sample has added to the books.
data Booked {
  overrun: Millis,
  has_drawn: Bool,   // on the reserve
  has_worked: Bool,  // some of the time wasn't a saver's
}

type Watches = Map<ProcessId, Watch>

pub type Supervisor {
  pub readonly ledger: Ledger,
  pub readonly tally: Tally,
  pub readonly sampling: Sampling,
  watches: Watches = Map(),
  saving: Saving = Saving(),
  has_stopped_starter: Bool = false,  // the last sample signaled a process that starts savers
  killed: Set<ProcessId> = Set(),     // by the last sample's orders
  wind_down: WindDown = WindDown(),
}
  // Nobody is killed wholesale while there's common time left.
  claim @wind_down.stage is :everyone or @ledger.common_left() == 0

  // The wind-down only counts overrun that's on the books.
  claim @wind_down.overrunning.excess.by_series + @wind_down.overrunning.excess.by_others
    <= @ledger.overrun
  claim @wind_down.series.overrun <= @ledger.overrun
  claim @wind_down.series.overrun == 0 or @ledger.common_left() == 0

  // A series of savers is only ended once what it has drawn and overrun is more than the reserve.
  claim @wind_down.series.samples_past == 0 or @is_series_past_reserve()

// `own_stat` is this program's, from before the job started.
pub fn Supervisor.new(terms: Terms, sampling: Sampling, own_stat: Stat) -> Supervisor {
  Supervisor { ledger: Ledger(terms), tally: Tally(own_stat), sampling }
}

// `elapsed` is the time on the clock since the last sample.
pub fn Supervisor.step(edit self, sample: Sample, elapsed: Millis) -> List<Order> {
  // No process is stopped while there's time that it may use, unless the whole job is being ended.
  claim every order in result {
    order.verdict is :leave
      or not @ledger.has_time_for(:process(order.id, order.name))
      or @wind_down.stage is :nobody
  }

  // That's never before the common time has gone.
  claim @ledger.common_left() == 0 or every order in result { order.verdict is :leave }

  // Each live member gets one order, and nobody else gets any. A busy one without time is warned,
  // and killed once its grace is over. If the job is being ended, it's killed whatever it does.
  spec alive = sample.members.filter(stat => stat.state is not :finished)
  claim result.size == alive.size
  claim every i in 0..alive.size {
    @is_right(result[i], alive[i], (old @tally).activity(alive[i]), old @watches, sample)
  }

  claim if sample.has_no_repeats() {
    every order in result { @is_remembered(order, old @watches, @watches) }
  }

  // Linux stops a process at its limit, whatever the verdict. So each limit has to last until the
  // next sample, even if that's late.
  claim every i, order in result { @has_room(order, @ledger.grants[i]) }

  // All that the tally finds is booked, on the same terms.
  claim @ledger.terms == old @ledger.terms and @sampling == old @sampling
  claim Tally.charges.calls.size == 1
  claim before Tally.charges(_, charged) { identical(charged, sample) }
  claim last Tally.charges returned found
    and @ledger.spent == old @ledger.spent + found.sum(charge => charge.amount)

  // A saver that's new or was glimpsed counts for a second of work, for all those above it. One
  // that draws on the reserve counts for the job.
  spec caught = sample.glimpsed.filter(stat => (old @ledger).terms.savers.has(stat.name))
    + sample.members.filter(
      stat => (old @ledger).terms.savers.has(stat.name) and (old @tally).activity(stat).is_new
    )
  spec above_savers = saving.ancestors(caught, saving.parents_in(sample))
  claim every stat in [sample.supervisor] + sample.members {
    @saving.credit(stat.id)
      == if above_savers.has(stat.id.pid)
          or (@ledger.reserve_spent > old @ledger.reserve_spent
            and stat.id == sample.supervisor.id) {
              @sampling.patience()
            } else {
              max((old @saving).credit(stat.id) - if @was_work_charged() { 1 } else { 0 }, 0)
            }
  }

  claim every id: ProcessId {
    @saving.credit(id) <= max(@sampling.patience(), (old @saving).credit(id))
  }

  // A sample without any saver earns nothing, and leaves the reserve alone. If it overruns, it
  // uses up some of what was earned.
  claim if not has_saver(sample, @ledger.terms) {
    @ledger.reserve_spent == old @ledger.reserve_spent
      and every id: ProcessId { @saving.credit(id) <= (old @saving).credit(id) }
  }

  claim if not has_saver(sample, @ledger.terms) and @ledger.overrun > old @ledger.overrun {
    every id: ProcessId { @saving.credit(id) <= max((old @saving).credit(id) - 1, 0) }
  }

  // A sample with an overrun counts against the job, unless it's only waiting for the killed to
  // die.
  spec busy_members = alive.filter(stat => (old @tally).activity(stat).used > 0)
  claim every id: ProcessId {
    @killed.has(id) == any order in result { order.id == id and order.verdict is :kill }
  }

  claim @killed.is_empty() or result.any(order => order.verdict is :kill)

  // A job that's saving isn't ended while its draws and overrun fit in the reserve, unless workers
  // have been seen in more than a second's worth of samples. One that isn't saving gets just that
  // second.
  claim if @is_saving(sample) and @ledger.overrun <= @ledger.terms.reserve and not @has_run_out() {
    @wind_down.overrunning.round == old @wind_down.overrunning.round
      and (@wind_down.stage == old @wind_down.stage
        or @wind_down.stage == @stage_for_series(old self, sample))
  }

  // While savers are being started, the overrun is their series', apart from what the others were
  // seen to use. Otherwise none of it is, so a lone saver's helpers don't shrink its reserve.
  spec by_others = sample.members
    .filter(stat => not (old @ledger).terms.savers.has(stat.name))
    .sum(stat => (old @tally).activity(stat).used)
  claim if @is_series_going(old self, sample)
      and old @wind_down.series.overrun_samples >= @sampling.patience() {
    @wind_down.series.overrun - old @wind_down.series.overrun
      >= @ledger.overrun - old @ledger.overrun - by_others
  }

  claim if @is_series_going(old self, sample)
      and @ledger.overrun - old @ledger.overrun > by_others {
    @wind_down.series.overrun_samples == old @wind_down.series.overrun_samples + 1
  }

  claim @is_series_going(old self, sample)
    or @wind_down.series.overrun == old @wind_down.series.overrun

  // The series is ended once that and the draws are more than the reserve. Its savers get a second
  // at most, and only while they're still being started.
  claim if @is_series_past_reserve() {
    @wind_down.series.samples_past == old @wind_down.series.samples_past + 1
  }

  claim Int(@wind_down.stage) >= Int(@stage_for_series(old self, sample))

  claim if not @is_saving(sample) and @has_counted(old self, busy_members) {
    old @wind_down.overrunning.samples < @sampling.patience()
      or @wind_down.overrunning.round is :second
  }

  claim if @wind_down.overrunning.round is :first {
    @wind_down.overrunning.samples
      == old @wind_down.overrunning.samples
        + if @has_counted(old self, busy_members) { 1 } else { 0 }
  }

  // Any job is ended once all that it may use has been gone for a second, and that's never undone.
  claim @wind_down.empty_samples
    == old @wind_down.empty_samples + if @has_run_out() { 1 } else { 0 }
  claim if @has_run_out() and @wind_down.empty_samples > @sampling.patience() {
    @wind_down.stage is :nobody
  }

  claim Int(@wind_down.stage) >= Int(old @wind_down.stage)
  claim every pace: Millis {
    if (old self).is_overrun_bounded(pace) and @ledger.overrun - old @ledger.overrun <= pace {
      @is_overrun_bounded(pace)
    }
  }

  // The job is still working if a worker is busy, or if a starter of savers had to be stopped.
  claim if @has_counted(old self, busy_members)
      and (old @has_stopped_starter or any stat in busy_members {
        not @ledger.terms.savers.has(stat.name) and @saving.credit(stat.id) == 0
      }) {
    @wind_down.overrunning.worker_samples == old @wind_down.overrunning.worker_samples + 1
  } else {
    @wind_down.overrunning.worker_samples == old @wind_down.overrunning.worker_samples
  }

  claim @has_stopped_starter
    == any order in result { order.verdict is not :leave and @saving.credit(order.id) > 0 }

  changes = @changes_in(sample)
  prove changes.busy == busy_members and changes.live == alive
  prove if sample.has_no_repeats() { changes.live.all_distinct(stat => stat.id) }
  booked = @book(sample)

  patience = @sampling.patience()
  prove has_saver(sample, @ledger.terms) or changes.new_savers.is_empty()
  @saving.advance(sample, changes.new_savers, booked.has_drawn, booked.has_worked, patience)

  standing = @standing(sample.supervisor.id, changes, booked.overrun)
  prove standing.is_series_going == @is_series_going(old self, sample)
  prove standing.is_only_dying
    == (not (old @killed).is_empty() and every stat in busy_members { (old @killed).has(stat.id) })
  prove standing.is_still_working
    == (old @has_stopped_starter or any stat in busy_members {
      not @ledger.terms.savers.has(stat.name) and @saving.credit(stat.id) == 0
    })

  @wind_down.advance(standing, patience)

  @ledger.grant(@requests(changes, elapsed))
  prove @wind_down.stage is :everyone or @ledger.common_left() == 0
  orders = @orders(sample, changes.live, changes.activities)
  @has_stopped_starter =
    orders.any(order => order.verdict is not :leave and @saving.is_starting_savers(order.id))
  @killed = killed_by(orders)
  orders
}

// Whether the common time has gone or may go within two samples, while there's reserve for a named
// saver.
pub fn Supervisor.is_saving_due(self) -> Bool {
  @ledger.common_left() <= @sampling.margin() and @ledger.left_for_work() > @ledger.common_left()
}

fn Supervisor.is_saver(self, stat: Stat) -> Bool { @ledger.terms.is_saver(stat.name) }

// A worker is a process that neither saves nor starts savers.
fn Supervisor.is_worker(self, stat: Stat) -> Bool {
  not @is_saver(stat) and not @saving.is_starting_savers(stat.id)
}

// Ask this before the sample has been booked.
fn Supervisor.changes_in(self, sample: Sample) -> Changes {
  live = sample.members.filter(stat => stat.state is not :finished)
  others = sample.members.filter(stat => not @is_saver(stat))
  arrivals = sample.members.filter(stat => @is_saver(stat) and @tally.activity(stat).is_new)
  Changes {
    activities: live.map(stat => @tally.activity(stat)),
    busy: live.filter(stat => @tally.activity(stat).used > 0),
    other_uses: others.map(stat => Use { stat, amount: @tally.activity(stat).used }),
    new_savers: sample.glimpsed.filter(stat => @is_saver(stat)) + arrivals,
    is_new_saver_present: not arrivals.is_empty(),
    live,
  }
}

fn Supervisor.book(edit self, sample: Sample) -> Booked {
  overrun_before = @ledger.overrun
  reserve_spent_before = @ledger.reserve_spent
  charges = @tally.charges(sample)
  @ledger.settle(charges)

  has_worked =
    charges.any(charge => charge.amount > 0 and not @ledger.terms.opens_reserve_to(charge.payer))
  prove has_worked or has_saver(sample, @ledger.terms) or @ledger.overrun == overrun_before by {
    prove has_saver(sample, @ledger.terms)
      or every charge in charges { not @ledger.terms.opens_reserve_to(charge.payer) }
    prove if every charge in charges { charge.amount == 0 } {
      charges.sum(charge => charge.amount) == 0
    }
  }

  Booked {
    overrun: @ledger.overrun - overrun_before,
    has_drawn: @ledger.reserve_spent > reserve_spent_before,
    has_worked,
  }
}

// `job` is the supervisor's own ID, and `overrun` is what this sample added.
fn Supervisor.standing(self, job: ProcessId, changes: Changes, overrun: Millis) -> Standing {
  is_series_going =
    changes.is_new_saver_present or changes.live.any(stat => @saving.is_starting_savers(stat.id))

  // No sample saw who used most of a series' overrun, so that's taken to be all that isn't known to
  // be anyone else's.
  by_series = if is_series_going { max(overrun - @used_outside_series(changes), 0) } else { 0 }

  Standing {
    overrun: Overrun { by_series, by_others: overrun - by_series },
    reserve: @ledger.terms.reserve,
    reserve_left: @ledger.terms.reserve - @ledger.reserve_spent,
    is_empty: @ledger.left_for_work() == 0,
    is_series_going,
    has_active_savers: @saving.is_starting_savers(job),
    is_only_dying: not @killed.is_empty() and changes.busy.all(stat => @killed.has(stat.id)),

    // A process that computes may start savers too, and then it only shows by having to be stopped.
    is_still_working: changes.busy.any(stat => @is_worker(stat)) or @has_stopped_starter,
  }
}

// What workers were seen to use, and starters of savers that have been warned for computing.
fn Supervisor.used_outside_series(self, changes: Changes) -> Millis {
  changes.other_uses.sum(use => {
    if @is_worker(use.stat) or @was_warned(use.stat.id) { use.amount } else { 0 }
  })
}

fn Supervisor.was_warned(self, id: ProcessId) -> Bool {
  @watches.get(id) is some(watch) and watch.samples_since_warning is not none
}

fn Supervisor.requests(self, changes: Changes, elapsed: Millis) -> List<Request> {
  List.filled_by(changes.live.size, i => Request {
    payer: :process(changes.live[i].id, changes.live[i].name),
    amount: @sampling.slice(changes.activities[i], elapsed),
  })
}

fn killed_by(orders: [Order]) -> Set<ProcessId> {
  claim every id: ProcessId {
    result.has(id) == any order in orders { order.id == id and order.verdict is :kill }
  }

  claim result.is_empty() or orders.any(order => order.verdict is :kill)

  Set.of(orders.filter(order => order.verdict is :kill).map(order => order.id))
}

// Call this once the books are up to date, with a grant for each live member.
fn Supervisor.orders(
  edit self,
  sample: Sample,
  live: [Stat],
  activities: [Activity],
) -> List<Order> {
  claim identical(self, Supervisor { ..old self, watches: @watches })
  claim result.size == live.size
  claim every i in 0..live.size {
    @is_right(result[i], live[i], activities[i], old @watches, sample)
  }

  claim every order in result {
    order.verdict is :leave
      or not @ledger.has_time_for(:process(order.id, order.name))
      or @is_doomed(order.name)
  }

  claim every i, order in result { @has_room(order, @ledger.grants[i]) }

  claim if live.all_distinct(stat => stat.id) {
    every order in result { @is_remembered(order, old @watches, @watches) }
  }

  left = @ledger.left()
  by_parent = sample.members.group_by(stat => stat.parent)
  var orders = List<Order>(), watches = Map<ProcessId, Watch>()
  for at, stat in live {
    invariant orders.size == at
    invariant every i in 0..at { orders[i].id == live[i].id }
    invariant every i in 0..at { @has_room(orders[i], @ledger.grants[i]) }
    invariant every i in 0..at {
      @is_right(orders[i], live[i], activities[i], @watches, sample)
    }

    invariant if live.all_distinct(each => each.id) {
      every i in 0..at { @is_remembered(orders[i], @watches, watches) }
    }

    payer: Payer = :process(stat.id, stat.name)
    finished = activities[at].reaped + @tally.uncollected_by(stat)
    seen = Observation {
      has_time: @ledger.has_time_for(payer),
      used: activities[at].used,
      is_running: stat.state is :running,
      children: by_parent.get(stat.id.pid)?.size else 0,
      saved: if @saving.is_starting_savers(stat.id) { finished } else { 0 },
    }

    prove seen.children == sample.members.count(each => each.parent == stat.id.pid)

    var watch = @watches.get(stat.id) else Watch()
    is_admitted = @wind_down.stage.admits(@is_saver(stat))
    verdict: Verdict = if is_admitted { watch.judge(seen, @sampling.grace()) } else { :kill }
    watches[stat.id] = watch
    headroom = @sampling.headroom(@ledger.grants[at].total(), left)
    orders.push(Order { id: stat.id, name: stat.name, headroom, verdict })
  }

  @watches = watches
  orders
}

spec fn has_saver(sample: Sample, terms: Terms) -> Bool {
  any stat in sample.glimpsed + sample.members { terms.savers.has(stat.name) }
}

// Whether the whole budget has gone, or the common time has and no saver is named.
spec fn Supervisor.has_run_out(self) -> Bool {
  @ledger.left() == 0 or (@ledger.common_left() == 0 and @ledger.terms.savers.is_empty())
}

// Whether the latest sample charged for any time that wasn't a saver's.
spec fn Supervisor.was_work_charged(self) -> Bool {
  last Tally.charges returned charges and any charge in charges {
    charge.amount > 0 and not @ledger.terms.opens_reserve_to(charge.payer)
  }
}

// Whether the sample since `earlier` had an overrun that counts against the job.
spec fn Supervisor.has_counted(self, earlier: Supervisor, busy: [Stat]) -> Bool {
  added = @ledger.overrun - earlier.ledger.overrun
  is_dying = earlier.wind_down.overrunning.round is :first
    and not earlier.killed.is_empty()
    and (every stat in busy { earlier.killed.has(stat.id) })
    and earlier.wind_down.overrunning.excess.by_others + added <= @ledger.terms.reserve
  added > 0 and not is_dying
}

spec fn Supervisor.is_saving(self, sample: Sample) -> Bool {
  @saving.credit(sample.supervisor.id) > 0
    and @wind_down.overrunning.worker_samples <= @sampling.patience()
}

// Whether the sample since `earlier` has a new saver, or a live process that's starting savers.
spec fn Supervisor.is_series_going(self, earlier: Supervisor, sample: Sample) -> Bool {
  any stat in sample.members {
    (@ledger.terms.savers.has(stat.name) and earlier.tally.activity(stat).is_new)
      or (stat.state is not :finished and @saving.credit(stat.id) > 0)
  }
}

// Whether what a series of savers has drawn and overrun is more than the reserve.
spec fn Supervisor.is_series_past_reserve(self) -> Bool {
  @ledger.reserve_spent + @wind_down.series.overrun > @ledger.terms.reserve
}

// How far the job has to be ended for its series of savers. Once that's past the reserve, its
// savers get a second at most, and only while they're still being started.
spec fn Supervisor.stage_for_series(self, earlier: Supervisor, sample: Sample) -> Stage {
  if not @is_series_past_reserve() { return :everyone }
  is_in_time = @wind_down.series.samples_past <= @sampling.patience()
  if is_in_time and @is_series_going(earlier, sample) { :only_savers } else { :nobody }
}

// Whether a process with this name is killed whatever it does, because its job is being ended.
spec fn Supervisor.is_doomed(self, name: Text) -> Bool {
  @wind_down.stage is :nobody
    or (@wind_down.stage is :only_savers and not @ledger.terms.savers.has(name))
}

// What the order for a live process has to be, given its watch from the sample before.
spec fn Supervisor.is_right(
  self,
  order: Order,
  stat: Stat,
  activity: Activity,
  earlier: Watches,
  sample: Sample,
) -> Bool {
  watch = earlier.get(stat.id) else Watch()
  children = max(watch.most_children, sample.members.count(each => each.parent == stat.id.pid))
  finished = activity.reaped + @tally.uncollected_by(stat)
  excused = if @saving.credit(stat.id) > 0 { finished / 2 } else { 0 }
  is_idle = activity.used == 0 and stat.state is not :running
  is_only_saving = @saving.credit(stat.id) > 0 and finished > 0 and activity.used <= excused
  is_busy = activity.used > excused
    and watch.streak + activity.used - excused
      >= stopping.busy_threshold + children * stopping.reaping_time

  if order.id != stat.id or order.name != stat.name { return false }
  if @is_doomed(stat.name) { return order.verdict is :kill }
  if @ledger.has_time_for(:process(stat.id, stat.name)) or is_idle or is_only_saving {
    return order.verdict is :leave
  }

  match watch.samples_since_warning {
    none => order.verdict is :warn or (order.verdict is :leave and not is_busy)
    some(waited) if waited + 1 < @sampling.grace() => order.verdict is :leave
    some(_) => order.verdict is :kill or (order.verdict is :leave and not is_busy)
  }
}

// Whether a limit covers the grant or two intervals on every processor, whichever is more, and 4 s
// on top as far as the budget goes. It's never much further off than that.
spec fn Supervisor.has_room(self, order: Order, grant: Grant) -> Bool {
  on_time = max(grant.common + grant.reserve, 2 * @sampling.interval * @sampling.processors)
  max(on_time, min(on_time + 4000, @ledger.left())) <= order.headroom <= max(on_time, 500) + 4000
}

// Whether the next sample will know that this process was warned, and how long ago.
spec fn Supervisor.is_remembered(self, order: Order, earlier: Watches, later: Watches) -> Bool {
  before = earlier.get(order.id) else Watch()
  now = later.get(order.id) else return false
  if @is_doomed(order.name) { return true }
  if @ledger.has_time_for(:process(order.id, order.name)) {
    return now.samples_since_warning is none
  }

  if order.verdict is :warn { return now.samples_since_warning == 0 }
  match before.samples_since_warning {
    none => now.samples_since_warning is none
    some(waited) => now.samples_since_warning is some(since) and since == waited + 1
  }
}

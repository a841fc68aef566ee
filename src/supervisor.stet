// Decides what to do about each sample. It uses no ports, so tests can run whole jobs through it.
//
// step_rules.stet spells out what `step` claims, and whole_job.stet draws the conclusions.
part step_rules, whole_job

import ./census { Sample }
import ./excuses { Excuses }
import ./ledger { Grant, Ledger, Payer, Request, Terms }
import ./proc { Stat }
import ./saving { Saving }
import ./slices { Activity, Sampling }
import ./stopping { Observation, Verdict, Watch }
import ./tally { Tally }
import ./units { Millis, ProcessId }
import ./wind_down { Overrun, Stage, Standing, WindDown }

// What to do to one live process.
pub data Order {
  id: ProcessId,
  name: Text,
  headroom: Millis,  // how much more time its soft limit should allow
  verdict: Verdict,
}

// What the members have done since the last sample.
data Changes {
  live: List<Stat>,
  activities: List<Activity>,  // one for each of those
  busy: List<Stat>,            // those of them that have used time
  other_uses: List<Use>,       // one for each member that isn't a saver, live or not
  new_savers: List<Stat>,      // members, and those that were only glimpsed
  is_new_saver_present: Bool,  // among the members
}

data Use { stat: Stat, amount: Millis }

// What one sample has added to the books.
data Booked {
  overrun: Millis,
  has_drawn: Bool,   // on the reserve
  has_worked: Bool,  // some of the time wasn't a saver's
}

type Watches = Map<ProcessId, Watch>

pub type Supervisor {
  pub readonly ledger: Ledger,
  pub readonly tally: Tally,
  pub readonly sampling: Sampling,
  watches: Watches = Map(),
  saving: Saving = Saving(),
  excuses: Excuses = Excuses(),
  has_stopped_starter: Bool = false,  // the last sample signaled a process that starts savers
  killed: Set<ProcessId> = Set(),     // by the last sample's orders
  wind_down: WindDown = WindDown(),
}
  // Nobody is killed wholesale while there's common time left.
  claim @wind_down.stage is :everyone or @ledger.common_left() == 0

  // The wind-down only counts overrun that's on the books.
  claim @wind_down.overrunning.excess.by_series + @wind_down.overrunning.excess.by_others
    <= @ledger.overrun
  claim @wind_down.series.overrun <= @ledger.overrun
  claim @wind_down.series.overrun == 0 or @ledger.common_left() == 0

  // A series of savers is only ended once what it has drawn and overrun is more than the reserve.
  claim @wind_down.series.samples_past == 0 or @is_series_past_reserve()

// `own_stat` is this program's, from before the job started.
pub fn Supervisor.new(terms: Terms, sampling: Sampling, own_stat: Stat) -> Supervisor {
  Supervisor { ledger: Ledger(terms), tally: Tally(own_stat), sampling }
}

// `elapsed` is the time on the clock since the last sample.
pub fn Supervisor.step(edit self, sample: Sample, elapsed: Millis) -> List<Order> {
  spec earlier = old self
  spec alive = sample.members.filter(stat => stat.state is not :finished)

  // No process is stopped while there's time that it may use, unless the whole job is being ended.
  // That's never before the common time has gone.
  claim every order in result {
    order.verdict is :leave
      or not @ledger.has_time_for(:process(order.id, order.name))
      or (@wind_down.stage is :nobody and @ledger.common_left() == 0)
  }

  // Each live member gets one order, and nobody else gets any.
  claim result.size == alive.size
  claim every i, stat in alive {
    @is_right(result[i], stat, earlier.tally.activity(stat), earlier.watches, sample)
  }

  claim every i, order in result { @has_room(order, @ledger.grants[i]) }
  claim @remembers(earlier, sample, result)

  // All that the tally finds is booked, on the same terms.
  claim @ledger.terms == earlier.ledger.terms and @sampling == earlier.sampling
  claim Tally.charges.calls.size == 1
  claim before Tally.charges(_, charged) { identical(charged, sample) }
  claim last Tally.charges returned found
    and @ledger.spent == earlier.ledger.spent + found.sum(charge => charge.amount)

  // These say who counts as saving, and when the whole job is ended.
  spec above_savers = saving.ancestors(earlier.savers_caught(sample), saving.parents_in(sample))
  claim @has_credited(earlier, sample, above_savers)
  claim @earns_nothing_without_savers(earlier, sample)
  claim @holds_series_to_reserve(earlier, sample)
  claim @counts_overrun(earlier, sample)
  claim @spares_saving(earlier, sample)
  claim @ends_in_time(earlier)

  changes = @changes_in(sample)
  booked = @book(sample)

  patience = @sampling.patience()
  prove has_saver(sample, @ledger.terms)
    or (not booked.has_drawn and (booked.has_worked or booked.overrun == 0))
  @saving.advance(sample, changes.new_savers, booked.has_drawn, booked.has_worked, patience)

  standing = @standing(sample.supervisor.id, changes, booked.overrun)
  prove (any stat in changes.live { @saving.credit(stat.id) > 0 })
    == any stat in sample.members { stat.state is not :finished and @saving.credit(stat.id) > 0 }
  prove standing.is_series_going == @is_series_going(earlier, sample)
  prove standing.is_only_dying == earlier.is_only_dying(sample)
  prove standing.is_still_working == @is_still_working(earlier, sample)
  prove @ledger.common_left() == 0
    or (standing.overrun == Overrun {} and not standing.is_empty and @wind_down.series.overrun == 0)
  @wind_down.advance(standing, patience)

  @ledger.grant(@requests(changes, elapsed))
  orders = @orders(sample, changes.live, changes.activities)
  @has_stopped_starter =
    orders.any(order => order.verdict is not :leave and @saving.is_starting_savers(order.id))
  @killed = killed_by(orders)
  orders
}

// Whether the common time has gone or may go within two samples, while there's reserve for a named
// saver.
pub fn Supervisor.is_saving_due(self) -> Bool {
  @ledger.common_left() <= @sampling.margin() and @ledger.left_for_work() > @ledger.common_left()
}

fn Supervisor.is_saver(self, stat: Stat) -> Bool { @ledger.terms.is_saver(stat.name) }

// A worker is a process that neither saves nor starts savers.
fn Supervisor.is_worker(self, stat: Stat) -> Bool {
  not @is_saver(stat) and not @saving.is_starting_savers(stat.id)
}

// Ask this before the sample has been booked.
fn Supervisor.changes_in(self, sample: Sample) -> Changes {
  claim result.live == sample.members.filter(stat => stat.state is not :finished)
  claim if sample.has_no_repeats() { result.live.all_distinct(stat => stat.id) }
  claim result.activities == result.live.map(stat => @tally.activity(stat))
  claim result.busy == @busy_members(sample) and result.new_savers == @savers_caught(sample)
  claim has_saver(sample, @ledger.terms) or result.new_savers.is_empty()
  claim result.is_new_saver_present == any stat in sample.members {
    @ledger.terms.savers.has(stat.name) and not @tally.has_seen(stat)
  }

  claim result.other_uses.sum(use => use.amount) == @used_by_others(sample)

  live = sample.members.filter(stat => stat.state is not :finished)
  others = sample.members.filter(stat => not @is_saver(stat))
  arrivals = sample.members.filter(stat => @is_saver(stat) and @tally.activity(stat).is_new)
  Changes {
    activities: live.map(stat => @tally.activity(stat)),
    busy: live.filter(stat => @tally.activity(stat).used > 0),
    other_uses: others.map(stat => Use { stat, amount: @tally.activity(stat).used }),
    new_savers: sample.glimpsed.filter(stat => @is_saver(stat)) + arrivals,
    is_new_saver_present: not arrivals.is_empty(),
    live,
  }
}

fn Supervisor.book(edit self, sample: Sample) -> Booked {
  overrun_before = @ledger.overrun
  reserve_spent_before = @ledger.reserve_spent
  charges = @tally.charges(sample)
  @ledger.settle(charges)
  @excuses.advance(sample, charges.sum(charge => charge.amount), @tally.meter.discarder is not none)

  has_worked =
    charges.any(charge => charge.amount > 0 and not @ledger.terms.opens_reserve_to(charge.payer))
  prove has_worked or has_saver(sample, @ledger.terms) or @ledger.overrun == overrun_before by {
    prove has_saver(sample, @ledger.terms)
      or every charge in charges { not @ledger.terms.opens_reserve_to(charge.payer) }
    prove if every charge in charges { charge.amount == 0 } {
      charges.sum(charge => charge.amount) == 0
    }
  }

  prove has_saver(sample, @ledger.terms) or @ledger.reserve_spent == reserve_spent_before
  Booked {
    overrun: @ledger.overrun - overrun_before,
    has_drawn: @ledger.reserve_spent > reserve_spent_before,
    has_worked,
  }
}

// `job` is the supervisor's own ID, and `overrun` is what this sample added.
fn Supervisor.standing(self, job: ProcessId, changes: Changes, overrun: Millis) -> Standing {
  claim result.reserve == @ledger.terms.reserve
  claim result.reserve_left == @ledger.terms.reserve - @ledger.reserve_spent
  claim result.is_empty == @has_run_out()
  claim result.has_active_savers == (@saving.credit(job) > 0)
  claim result.is_series_going
    == (changes.is_new_saver_present or any stat in changes.live { @saving.credit(stat.id) > 0 })
  claim result.overrun.by_series + result.overrun.by_others == overrun
  claim if result.is_series_going {
    result.overrun.by_series >= overrun - changes.other_uses.sum(use => use.amount)
  } else {
    result.overrun.by_series == 0
  }

  is_series_going =
    changes.is_new_saver_present or changes.live.any(stat => @saving.is_starting_savers(stat.id))

  // No sample saw who used most of a series' overrun, so that's taken to be all that isn't known to
  // be anyone else's.
  by_series = if is_series_going { max(overrun - @used_outside_series(changes), 0) } else { 0 }

  Standing {
    overrun: Overrun { by_series, by_others: overrun - by_series },
    reserve: @ledger.terms.reserve,
    reserve_left: @ledger.terms.reserve - @ledger.reserve_spent,
    is_empty: @ledger.left_for_work() == 0,
    is_series_going,
    has_active_savers: @saving.is_starting_savers(job),
    is_only_dying: not @killed.is_empty() and changes.busy.all(stat => @killed.has(stat.id)),

    // A process that computes may start savers too, and then it only shows by having to be stopped.
    is_still_working: changes.busy.any(stat => @is_worker(stat)) or @has_stopped_starter,
  }
}

// What workers were seen to use, and starters of savers that have been warned for computing.
fn Supervisor.used_outside_series(self, changes: Changes) -> Millis {
  changes.other_uses.sum(use => {
    if @is_worker(use.stat) or @was_warned(use.stat.id) { use.amount } else { 0 }
  })
}

fn Supervisor.was_warned(self, id: ProcessId) -> Bool {
  @watches.get(id) is some(watch) and watch.samples_since_warning is not none
}

fn Supervisor.requests(self, changes: Changes, elapsed: Millis) -> List<Request> {
  List.filled_by(changes.live.size, i => Request {
    payer: :process(changes.live[i].id, changes.live[i].name),
    amount: @sampling.slice(changes.activities[i], elapsed),
  })
}

fn killed_by(orders: [Order]) -> Set<ProcessId> {
  claim every id: ProcessId {
    result.has(id) == any order in orders { order.id == id and order.verdict is :kill }
  }

  Set.of(orders.filter(order => order.verdict is :kill).map(order => order.id))
}

// Call this once the books are up to date, with a grant for each live member.
fn Supervisor.orders(
  edit self,
  sample: Sample,
  live: [Stat],
  activities: [Activity],
) -> List<Order> {
  claim identical(self, Supervisor { ..old self, watches: @watches })
  claim result.size == live.size
  claim every i in 0..live.size {
    @is_right(result[i], live[i], activities[i], old @watches, sample)
  }

  claim every i, order in result { @has_room(order, @ledger.grants[i]) }

  claim if live.all_distinct(stat => stat.id) {
    every order in result { @is_remembered(order, old @watches, @watches) }
  }

  left = @ledger.left()
  by_parent = sample.members.group_by(stat => stat.parent)
  var orders = List<Order>(), watches = Map<ProcessId, Watch>()
  for at, stat in live {
    invariant orders.size == at
    invariant every i in 0..at { orders[i].id == live[i].id }
    invariant every i in 0..at { @has_room(orders[i], @ledger.grants[i]) }
    invariant every i in 0..at {
      @is_right(orders[i], live[i], activities[i], @watches, sample)
    }

    invariant if live.all_distinct(each => each.id) {
      every i in 0..at { @is_remembered(orders[i], @watches, watches) }
    }

    payer: Payer = :process(stat.id, stat.name)
    finished = activities[at].reaped + @excuses.outside_totals(stat)
    seen = Observation {
      has_time: @ledger.has_time_for(payer),
      used: activities[at].used,
      is_running: stat.state is :running,
      children: by_parent.get(stat.id.pid)?.size else 0,
      saved: if @saving.is_starting_savers(stat.id) { finished } else { 0 },
    }

    prove seen.children == sample.members.count(each => each.parent == stat.id.pid)

    var watch = @watches.get(stat.id) else Watch()
    is_admitted = @wind_down.stage.admits(@is_saver(stat))
    verdict: Verdict = if is_admitted { watch.judge(seen, @sampling.grace()) } else { :kill }
    watches[stat.id] = watch
    headroom = @sampling.headroom(@ledger.grants[at].total(), left)
    orders.push(Order { id: stat.id, name: stat.name, headroom, verdict })
  }

  @watches = watches
  orders
}

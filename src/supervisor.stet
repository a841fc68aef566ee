// Decides what to do about each sample. It uses no ports, so tests can run whole jobs through it.
import ./census { Sample }
import ./ledger { Ledger, Payer, Request, Terms }
import ./proc { Stat }
import ./saving { Saving }
import ./slices { Activity, Sampling }
import ./stopping { Observation, Verdict, Watch }
import ./tally { Tally }
import ./units { Millis, ProcessId }
import ./wind_down { Standing, WindDown }

// What to do to one live process.
pub data Order {
  id: ProcessId,
  name: Text,
  headroom: Millis,  // how much more time its soft limit should allow
  verdict: Verdict,
}

pub type Supervisor {
  pub readonly ledger: Ledger,
  pub readonly tally: Tally,
  sampling: Sampling,
  watches: Map<ProcessId, Watch> = Map(),
  saving: Saving = Saving(),
  has_stopped_starter: Bool = false,  // the last sample signaled a process that starts savers
  wind_down: WindDown = WindDown(),
}
  // Nobody is killed wholesale while there's common time left.
  claim @wind_down.stage is :everyone or @ledger.common_left() == 0

// `own_stat` is this program's, from before the job started.
pub fn Supervisor.new(terms: Terms, sampling: Sampling, own_stat: Stat) -> Supervisor {
  Supervisor { ledger: Ledger(terms), tally: Tally(own_stat), sampling }
}

// `elapsed` is the time on the clock since the last sample.
pub fn Supervisor.step(edit self, sample: Sample, elapsed: Millis) -> List<Order> {
  // No process is stopped while there's time that it may use, unless the whole job is being ended.
  claim every order in result {
    order.verdict is :leave
      or not @ledger.has_time_for(:process(order.id, order.name))
      or @wind_down.stage is :nobody
  }

  // That's never before the common time has gone.
  claim @ledger.common_left() == 0 or every order in result { order.verdict is :leave }

  live = sample.members.filter(stat => stat.state is not :finished)
  activities = live.map(stat => @tally.activity(stat))
  busy = live.filter(stat => @tally.activity(stat).used > 0)
  newcomers = sample.glimpsed + sample.members.filter(stat => @tally.activity(stat).is_new)
  new_savers = newcomers.filter(stat => @is_saver(stat))
  spent_before = @ledger.spent
  overrun_before = @ledger.overrun
  @ledger.settle(@tally.charges(sample))

  patience = @sampling.patience()
  @saving.advance(sample, new_savers, is_idle: @ledger.spent == spent_before, patience)
  @wind_down.advance(@standing(sample.supervisor.id, busy, overrun_before), patience)

  requests = List.filled_by(live.size, i => Request {
    payer: :process(live[i].id, live[i].name),
    amount: @sampling.slice(activities[i], elapsed),
  })

  @ledger.grant(requests)

  by_parent = sample.members.group_by(stat => stat.parent)
  var orders = List<Order>(), watches = Map<ProcessId, Watch>()
  for at, stat in live {
    invariant every order in orders {
      order.verdict is :leave
        or not @ledger.has_time_for(:process(order.id, order.name))
        or @wind_down.stage is :nobody
    }

    payer: Payer = :process(stat.id, stat.name)
    seen = Observation {
      has_time: @ledger.has_time_for(payer),
      used: activities[at].used,
      is_running: stat.state is :running,
      children: by_parent.get(stat.id.pid)?.size else 0,
      saved: if @saving.is_starting_savers(stat.id) { activities[at].reaped } else { 0 },
    }

    var watch = @watches.get(stat.id) else Watch()
    is_admitted = @wind_down.stage.admits(@ledger.terms.is_saver(payer))
    verdict: Verdict = if is_admitted { watch.judge(seen, @sampling.grace()) } else { :kill }
    watches[stat.id] = watch
    headroom = @sampling.headroom(@ledger.grants[at].total())
    orders.push(Order { id: stat.id, name: stat.name, headroom, verdict })
  }

  @watches = watches
  @has_stopped_starter =
    orders.any(order => order.verdict is not :leave and @saving.is_starting_savers(order.id))
  orders
}

// Whether the common time has gone or may go within two samples, while there's reserve to save
// with.
pub fn Supervisor.is_saving_due(self) -> Bool {
  @ledger.common_left() <= @sampling.margin() and @ledger.reserve_spent < @ledger.terms.reserve
}

fn Supervisor.is_saver(self, stat: Stat) -> Bool {
  @ledger.terms.is_saver(:process(stat.id, stat.name))
}

// `job` is the supervisor's own ID, and `busy` has the members that used time in this sample.
fn Supervisor.standing(self, job: ProcessId, busy: [Stat], overrun_before: Millis) -> Standing {
  Standing {
    new_overrun: @ledger.overrun - overrun_before,
    reserve: @ledger.terms.reserve,
    has_used_reserve: @ledger.reserve_spent > 0,
    is_empty: @ledger.spent - @ledger.overrun == @ledger.terms.budget,
    is_starting_savers: @saving.is_starting_savers(job),

    // A worker may start a saver too, and then it only shows by having to be stopped.
    has_busy_worker: @has_stopped_starter
      or busy.any(stat => not @is_saver(stat) and not @saving.is_starting_savers(stat.id)),
  }
}

// Decides what to do about each sample. It uses no ports, so tests can run whole jobs through it.
import ./census { Sample }
import ./ledger { Ledger, Request, Terms }
import ./proc { Stat }
import ./slices { Activity, Sampling }
import ./stopping { Observation, Verdict, Watch }
import ./tally { Tally }
import ./units { Millis, ProcessId }

// What to do to one live process.
pub data Order {
  id: ProcessId,
  name: Text,
  headroom: Millis,  // how much more time its soft limit should allow
  verdict: Verdict,
}

pub type Supervisor {
  pub readonly ledger: Ledger,
  tally: Tally,
  sampling: Sampling,
  watches: Map<ProcessId, Watch> = Map(),
}

// `own_stat` is this program's, from before the job started.
pub fn Supervisor.new(terms: Terms, sampling: Sampling, own_stat: Stat) -> Supervisor {
  Supervisor { ledger: Ledger(terms), tally: Tally(own_stat), sampling }
}

// `elapsed` is the time on the clock since the last sample.
pub fn Supervisor.step(edit self, sample: Sample, elapsed: Millis) -> List<Order> {
  // No process is stopped while there's time that it may use.
  claim every order in result {
    order.verdict is :leave or not @ledger.has_time_for(:process(order.id, order.name))
  }

  live = sample.members.filter(stat => stat.state is not :finished)
  activities = live.map(stat => @tally.activity(stat))
  @ledger.settle(@tally.charges(sample))

  requests = List.filled_by(live.size, i => Request {
    payer: :process(live[i].id, live[i].name),
    amount: @sampling.slice(activities[i], elapsed),
  })

  @ledger.grant(requests)

  var orders = List<Order>(), watches = Map<ProcessId, Watch>()
  for at, stat in live {
    seen = Observation {
      has_time: @ledger.has_time_for(:process(stat.id, stat.name)),
      used: activities[at].used,
      is_running: stat.state is :running,
    }

    var watch = @watches.get(stat.id) else Watch()
    verdict = watch.judge(seen, @sampling.grace())
    watches[stat.id] = watch
    headroom = @sampling.headroom(@ledger.grants[at].total())
    orders.push(Order { id: stat.id, name: stat.name, headroom, verdict })
  }

  @watches = watches
  orders
}

// Decides what to do about each sample. It uses no ports, so tests can run whole jobs through it.
import ./census { Sample }
import ./ledger { Ledger, Request, Terms }
import ./proc { Stat }
import ./slices { Activity, Sampling }
import ./tally { Tally }
import ./units { Millis, ProcessId }

// What to do to one live process.
pub data Order {
  id: ProcessId,
  name: Text,
  headroom: Millis,  // how much more time its soft limit should allow
}

pub type Supervisor { pub readonly ledger: Ledger, tally: Tally, sampling: Sampling }

// `own_stat` is this program's, from before the job started.
pub fn Supervisor.new(terms: Terms, sampling: Sampling, own_stat: Stat) -> Supervisor {
  Supervisor { ledger: Ledger(terms), tally: Tally(own_stat), sampling }
}

// `elapsed` is the time on the clock since the last sample.
pub fn Supervisor.step(edit self, sample: Sample, elapsed: Millis) -> List<Order> {
  live = sample.members.filter(stat => stat.state is not :finished)
  activities = live.map(stat => @tally.activity(stat))
  @ledger.settle(@tally.charges(sample))

  requests = List.filled_by(live.size, i => Request {
    payer: :process(live[i].id, live[i].name),
    amount: @sampling.slice(activities[i], elapsed),
  })

  @ledger.grant(requests)

  var orders = List<Order>()
  for at, stat in live {
    headroom = @sampling.headroom(@ledger.grants[at].total())
    orders.push(Order { id: stat.id, name: stat.name, headroom })
  }

  orders
}

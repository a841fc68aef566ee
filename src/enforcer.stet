// Carries out the supervisor's orders, and remembers who was stopped and who couldn't be reached.
import unix { SignalKind }
import ./control
import ./cpu_limit
import ./supervisor { Order }
import ./units { ProcessId }

pub type Enforcer {
  pub readonly stopped: Map<ProcessId, Text> = Map(),       // for lack of time
  pub readonly out_of_reach: Map<ProcessId, Text> = Map(),  // as when they run as another user
}

pub fn Enforcer.new() -> Enforcer { Enforcer {} }

pub fn Enforcer.carry_out(edit self, orders: [Order]) {
  // The signals go first, since the overrun grows until they arrive.
  for order in orders { @enforce(order) }
  for order in orders {
    control.allow(order.id, order.headroom) catch cpu_limit.Refusal(refusal) {
      if refusal is :denied { @out_of_reach[order.id] = order.name }
    }
  }
}

fn Enforcer.enforce(edit self, order: Order) {
  kind: SignalKind = match order.verdict {
    :leave => return
    :warn => :xcpu
    :kill => :kill
  }

  if @send(kind, order.id, order.name) { @stopped[order.id] = order.name }
}

// Returns whether the signal was delivered.
pub fn Enforcer.send(edit self, kind: SignalKind, id: ProcessId, name: Str) -> Bool {
  control.signal(id, kind) catch refusal {
    if refusal is :denied { @out_of_reach[id] = name }
    return false
  }

  true
}

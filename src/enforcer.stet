// Carries out the supervisor's orders, and remembers who was stopped and who couldn't be reached.
import io
import unix { SignalKind }
import ./control
import ./cpu_limit
import ./supervisor { Order }
import ./units { ProcessId }

pub type Enforcer {
  pub readonly stopped: Map<ProcessId, Text> = Map(),       // for lack of time
  pub readonly out_of_reach: Map<ProcessId, Text> = Map(),  // as when they run as another user
}

pub fn Enforcer.new() -> Enforcer { Enforcer {} }

pub fn Enforcer.carry_out(edit self, orders: [Order]) {
  // Every order is carried out, whoever refuses theirs. It only fails if /proc can't be read, and
  // the signals have all been sent by then.
  claim if succeeds {
    every order in orders { control.allow(order.id, order.headroom) called }
  }

  claim fails == control.allow failed io.Error { .. }
  claim every order in orders {
    (order.verdict is not :warn or control.signal(order.id, SignalKind.xcpu) called)
      and (order.verdict is not :kill or control.signal(order.id, SignalKind.kill) called)
  }

  // Nothing is done without one.
  claim before control.allow(id, headroom) {
    any order in orders { order.id == id and order.headroom == headroom }
  }

  claim before control.signal(id, kind) {
    any order in orders {
      order.id == id
        and ((order.verdict is :warn and kind is :xcpu)
          or (order.verdict is :kill and kind is :kill))
    }
  }

  // The signals go first, since the overrun grows until they arrive.
  for order in orders { @enforce(order) }
  for order in orders {
    control.allow(order.id, order.headroom) catch cpu_limit.Refusal(refusal) {
      if refusal is :denied { @out_of_reach[order.id] = order.name }
    }
  }
}

fn Enforcer.enforce(edit self, order: Order) {
  kind: SignalKind = match order.verdict {
    :leave => return
    :warn => :xcpu
    :kill => :kill
  }

  if @send(kind, order.id, order.name) { @stopped[order.id] = order.name }
}

// Returns whether the signal was delivered.
pub fn Enforcer.send(edit self, kind: SignalKind, id: ProcessId, name: Str) -> Bool {
  control.signal(id, kind) catch refusal {
    if refusal is :denied { @out_of_reach[id] = name }
    return false
  }

  true
}

// What the job is sent when the supervisor is asked to stop. The supervisor itself carries on until
// the job has gone, so that the budget still holds and there's a statement.
import sockets { SignalQueue }
import unix { SignalKind }
import ./census { Sample }
import ./enforcer { Enforcer }
import ./front
import ./proc { Stat }

pub const requests: List<SignalKind> = [:int, :quit, :term, :hup]

// These are the job's own business, though `kill -USR1 0` sends one here too. They're caught and
// never read, since the job would inherit ignoring them.
pub const dropped: List<SignalKind> = [:usr1, :usr2]

// Passes each request on to each member once, however many ways it came by.
pub type Relay { inbox: Inbox, foreground: Foreground, was_interrupted: Bool = false }

// `supervisor` is this program's stat, and `patience` is how many samples make a second.
pub fn Relay.new(supervisor: Stat, interval: Duration, patience: Int) -> Relay {
  Relay { inbox: Inbox(patience), foreground: Foreground(supervisor, interval) }
}

// Any request so far was for the work, and so is its twin if that's still on its way.
pub fn Relay.for_final_command(
  self,
  supervisor: Stat,
  interval: Duration,
  signals: SignalQueue,
) -> Relay {
  var relay = Relay { inbox: @inbox, foreground: Foreground(supervisor, interval) }
  _ = relay.collect(signals)
  relay
}

// Returns the requests that have come since the last call.
pub fn Relay.collect(edit self, signals: SignalQueue) -> List<SignalKind> {
  claim every request in result { was_received(request) }

  var arrived = List<SignalKind>()
  while signals.next(wait: 0s) is some(received) {
    if @inbox.is_new(received, :direct) { arrived.push(received) }
  }

  while front.next_request() is some(received) {
    if @inbox.is_new(received, :through_front) { arrived.push(received) }
  }

  arrived
}

pub spec fn was_received(request: SignalKind) -> Bool {
  (any SignalQueue.next returned some(kind) { kind == request })
    or any front.next_request returned some(kind) { kind == request }
}

// Call this for every sample, with the requests that were collected before it was taken.
pub fn Relay.pass_on(
  edit self,
  arrived: [SignalKind],
  sample: Sample,
  has_first_ended: Bool,
  edit enforcer: Enforcer,
) {
  claim if arrived.is_empty() { Enforcer.send never called }

  @foreground.note(sample.supervisor)
  for request in arrived {
    kind = @answer(request, has_first_ended)
    for member in sample.members {
      if not @foreground.has_reached(member, kind, sample.supervisor) {
        _ = enforcer.send(kind, member.id, member.name)
      }
    }
  }
}

// Call this once for each wait between samples. Those that come straight after another, as a job
// ends, would leave a signal no time to arrive.
pub fn Relay.advance(edit self) {
  @inbox.advance()
  @foreground.advance()
}

// A job that has been suspended may be resumed in the background.
pub fn Relay.note_suspension(edit self) { @foreground.waits_since = none }

// Returns the signal to pass on. A script's background workers ignore Ctrl-C, so if they're all
// that's left, pressing it again kills them.
fn Relay.answer(edit self, received: SignalKind, has_first_ended: Bool) -> SignalKind {
  if received is not :int { return received }
  is_repeat = replace(edit @was_interrupted, true)
  if is_repeat and has_first_ended { :kill } else { :int }
}

// A request to the whole process group reaches a supervisor twice if it has a front: directly, and
// through the front. This pairs those up, since a second signal would cut a cleanup short.
type Inbox {
  patience: Int,                 // for how many samples a request's twin is expected
  unpaired: List<Arrival> = [],  // oldest first
}

type Route = direct | through_front

data Arrival { kind: SignalKind, route: Route, samples_left: Int }

fn Inbox.new(patience: Int) -> Inbox { Inbox { patience } }

fn Inbox.is_new(edit self, kind: SignalKind, route: Route) -> Bool {
  // A request is only dropped if one like it has lately come the other way, and only once for each.
  claim result == not (old @unpaired).any(each => each.kind == kind and each.route != route)
  claim @unpaired.size == old @unpaired.size + if result { 1 } else { -1 }

  if @unpaired.find_where(each => each.kind == kind and each.route != route) is some(twin) {
    _ = @unpaired.remove(twin)
    return false
  }

  @unpaired.push(Arrival { kind, route, samples_left: @patience })
  true
}

fn Inbox.advance(edit self) {
  @unpaired.retain(arrival => arrival.samples_left > 0)
  for edit arrival in @unpaired { arrival.samples_left -= 1 }
}

// Whether the supervisor has lately been in its terminal's foreground. A key may end a launcher
// such as flock, and then the shell takes the terminal back before a sample finds the request.
type Foreground {
  memory: Size,  // in waits between samples
  waits_since: Size? = none,
}

// A key that's pressed as a sample begins shows in that one, and its request only in the next. So
// it remembers for one wait more than the 100ms that a signal may take on a busy machine.
fn Foreground.new(supervisor: Stat, interval: Duration) -> Foreground {
  var foreground = Foreground { memory: Size(1 + 100.ceil_div(interval.ms())) }
  foreground.note(supervisor)
  foreground
}

fn Foreground.note(edit self, supervisor: Stat) {
  if supervisor.is_in_foreground() { @waits_since = 0 }
}

fn Foreground.advance(edit self) {
  if @waits_since is some(waits) {
    @waits_since = if waits < @memory { waits + 1 } else { none }
  }
}

// The terminal sends Ctrl-C and Ctrl-\ to its whole foreground group, and a second signal would cut
// a cleanup short.
fn Foreground.has_reached(self, member: Stat, kind: SignalKind, supervisor: Stat) -> Bool {
  kind is :int | :quit and @waits_since is not none and member.group == supervisor.group
}

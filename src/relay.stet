// What the job is sent when the supervisor is asked to stop. The supervisor itself carries on until
// the job has gone, so that the budget still holds and there's a statement.
import unix { SignalKind }
import ./proc { Stat }
import ./units { ProcessId }

pub const requests: List<SignalKind> = [:int, :quit, :term, :hup]

// These are the job's own business, though `kill -USR1 0` sends one here too. They're caught and
// never read, since the job would inherit ignoring them.
pub const dropped: List<SignalKind> = [:usr1, :usr2]

// The job has to rest while the supervisor is suspended, since nobody raises its limits then.
pub const suspensions: List<SignalKind> = [:tstp, :cont]

// A request to the whole process group reaches a supervisor twice if it has a front: directly, and
// through the front. This pairs those up, since a second signal would cut a cleanup short.
pub type Inbox {
  patience: Int,                 // for how many samples a request's twin is expected
  unpaired: List<Arrival> = [],  // oldest first
}

pub type Route = direct | through_front

data Arrival { kind: SignalKind, route: Route, samples_left: Int }

pub fn Inbox.new(patience: Int) -> Inbox { Inbox { patience } }

pub fn Inbox.is_new(edit self, kind: SignalKind, route: Route) -> Bool {
  // A request is only dropped if one like it has lately come the other way, and only once for each.
  claim result == not (old @unpaired).any(each => each.kind == kind and each.route != route)
  claim @unpaired.size == old @unpaired.size + if result { 1 } else { -1 }

  if @unpaired.find_where(each => each.kind == kind and each.route != route) is some(twin) {
    _ = @unpaired.remove(twin)
    return false
  }

  @unpaired.push(Arrival { kind, route, samples_left: @patience })
  true
}

// Call this once for each pause between samples. Those that come straight after another, as a job
// ends, would leave a twin no time.
pub fn Inbox.advance(edit self) {
  @unpaired.retain(arrival => arrival.samples_left > 0)
  for edit arrival in @unpaired { arrival.samples_left -= 1 }
}

pub type Relay { was_interrupted: Bool = false }

pub fn Relay.new() -> Relay { Relay {} }

// Returns the signal to pass on. A script's background workers ignore Ctrl-C, so if they're all
// that's left, pressing it again kills them.
pub fn Relay.answer(edit self, received: SignalKind, has_first_ended: Bool) -> SignalKind {
  if received is not :int { return received }
  is_repeat = replace(edit @was_interrupted, true)
  if is_repeat and has_first_ended { :kill } else { :int }
}

// Whether the supervisor has lately been in its terminal's foreground. A key may end a launcher
// such as flock, and then the shell takes the terminal back before a sample finds the request.
pub type Foreground {
  memory: Size,  // in pauses between samples
  pauses_since: Size? = none,
}

// A key that's pressed as a sample begins shows in that one, and its request only in the next. So
// it remembers for one pause more than the 100ms that a signal may take on a busy machine.
pub fn Foreground.new(supervisor: Stat, interval: Duration) -> Foreground {
  var foreground = Foreground { memory: Size(1 + 100.ceil_div(interval.ms())) }
  foreground.note(supervisor)
  foreground
}

pub fn Foreground.note(edit self, supervisor: Stat) {
  if is_in_foreground(supervisor) { @pauses_since = 0 }
}

// Call this once for each pause between samples.
pub fn Foreground.advance(edit self) {
  if @pauses_since is some(pauses) {
    @pauses_since = if pauses < @memory { pauses + 1 } else { none }
  }
}

// A job that has been suspended may be resumed in the background.
pub fn Foreground.forget(edit self) { @pauses_since = none }

// The terminal sends Ctrl-C and Ctrl-\ to its whole foreground group, and a second signal would cut
// a cleanup short.
pub fn Foreground.has_reached(self, member: Stat, kind: SignalKind, supervisor: Stat) -> Bool {
  kind is :int | :quit and @pauses_since is not none and member.group == supervisor.group
}

// Ctrl-Z goes to that group too. Pausing a member twice does no harm, so this needs no memory.
pub fn is_reached_by_ctrl_z(member: Stat, supervisor: Stat) -> Bool {
  is_in_foreground(supervisor) and member.group == supervisor.group
}

fn is_in_foreground(stat: Stat) -> Bool { stat.group == stat.foreground_group }

test "each request counts once, whether it was sent to the supervisor, its front or both" (
  sent: List<(Route, Bool)>,
) {
  var inbox = Inbox(patience: 2), count = 0
  for (route, is_to_both) in sent {
    if inbox.is_new(:term, route) { count += 1 }
    for _ in 0..2 { inbox.advance() }
    other: Route = if route is :direct { :through_front } else { :direct }
    if is_to_both and inbox.is_new(:term, other) { count += 1 }
    inbox.advance()
  }

  expect count == sent.size
}

test "a twin only hides one request, of its own kind" {
  var inbox = Inbox(patience: 2)
  expect inbox.is_new(:int, :direct) and inbox.is_new(:int, :direct)
  expect inbox.is_new(:term, :through_front)
  expect not inbox.is_new(:int, :through_front) and not inbox.is_new(:int, :through_front)
  expect inbox.is_new(:int, :through_front)
}

test "only a repeated Ctrl-C kills, and only what the first process left behind" {
  var relay = Relay()
  expect relay.answer(:int, has_first_ended: true) == :int
  expect relay.answer(:int, has_first_ended: false) == :int
  expect relay.answer(:term, has_first_ended: true) == :term
  expect relay.answer(:int, has_first_ended: true) == :kill
}

test "a request is only left out for those that the terminal has sent it to" {
  id = ProcessId { pid: 5, start_time: 0 }
  in_foreground = Stat { id, name: "a", parent: 1, group: 5, foreground_group: 5 }
  in_background = Stat { ..in_foreground, foreground_group: 4 }
  other_group = Stat { ..in_foreground, group: 6 }

  var lately = Foreground(in_foreground, 100ms)
  for _ in 0..=2 {
    left_out = requests.filter(kind => lately.has_reached(in_background, kind, in_background))
    expect left_out == [:int, :quit]
    expect not requests.any(kind => lately.has_reached(other_group, kind, in_background))
    lately.advance()
    lately.note(in_background)
  }

  for foreground in [lately, Foreground(in_background, 100ms)] {
    expect not requests.any(kind => foreground.has_reached(in_background, kind, in_background))
  }
}

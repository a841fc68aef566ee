// What happens on Ctrl-Z. The job has to rest while the supervisor is suspended, since nobody
// raises its limits then. So the supervisor catches SIGTSTP, pauses the job, and only then suspends
// itself. A front waits for that before it does the same.
import sockets { SignalQueue }
import unix { SignalKind }
import ./census { Sample }
import ./control
import ./enforcer { Enforcer }
import ./status { Status }
import ./units { ProcessId }

const caught: List<SignalKind> = [:tstp, :cont]

// Starts a job or a supervisor, and follows it until it has ended. `follow` is given the queue of
// SIGTSTP and SIGCONT, and is told whether this program has just been resumed. It returns none to
// have this program suspended.
pub fn see_through<T: Owned, E>(
  start: fn() -> T fails E,
  follow: fn(edit T, SignalQueue, Bool) -> Status? fails E,
) -> (T, Status) {
  // SIGTSTP is caught from before it starts, except while this program suspends itself.
  var ending: Status? = none
  var running = sockets.receive_signals(caught, suspensions => {
    var started = start()
    ending = follow(edit started, suspensions, false)
    started
  })

  if ending is some(status) { return (running, status) }
  loop {
    control.suspend_self()
    ending = sockets.receive_signals(caught, suspensions => follow(edit running, suspensions, true))
    if ending is some(status) { return (running, status) }
  }
}

// Whether the latest of the signals was SIGTSTP. If none has come, the answer is as it was.
pub fn is_asked_for(suspensions: SignalQueue, was_asked: Bool) -> Bool {
  claim if result { was_asked or was_sigtstp_received() }

  var is_asked = was_asked
  while suspensions.next(wait: 0s) is some(received) { is_asked = received is :tstp }

  is_asked
}

pub spec fn was_sigtstp_received() -> Bool {
  any SignalQueue.next returned some(kind) { kind is :tstp }
}

// The members that have been sent SIGSTOP, for as long as this program is suspended.
pub type Held { ids: Set<ProcessId> = Set() }

pub fn Held.new() -> Held { Held {} }

// Pauses the members that Ctrl-Z doesn't reach, and returns whether they were all at rest already.
// A new one may have forked since the sample, even if it has gone by now.
pub fn Held.hold(edit self, sample: Sample, edit enforcer: Enforcer) -> Bool {
  claim before control.signal(_, kind) { kind is :stop }

  var is_at_rest = true
  for member in sample.members {
    // Ctrl-Z goes to the terminal's whole foreground group. Pausing a member twice does no harm, so
    // unlike the relay, this needn't remember where the supervisor has been.
    if sample.supervisor.is_in_foreground() and member.group == sample.supervisor.group { continue }
    is_sent = enforcer.send(:stop, member.id, member.name)
    if not @ids.has(member.id) or (is_sent and member.state is :running) { is_at_rest = false }
    @ids.add(member.id)
  }

  is_at_rest
}

// Children go first, so that a shell doesn't wake to find its command stopped.
pub fn Held.release(edit self, sample: Sample, edit enforcer: Enforcer) {
  claim before control.signal(_, kind) { kind is :cont }

  for member in reverse sample.members {
    if @ids.has(member.id) { _ = enforcer.send(:cont, member.id, member.name) }
  }

  @ids.clear()
}

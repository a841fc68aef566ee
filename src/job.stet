// Starts a job, and samples it until its last process has gone. The work is one job, and the final
// command is another.
import exec { Child, Exec }
import sockets { SignalQueue }
import tasks
import unix { Process, SignalKind }
import ./census { Census, Sample }
import ./children
import ./control
import ./enforcer { Enforcer }
import ./ledger { Terms }
import ./listening
import ./notice { Notice }
import ./relay { Relay, was_received }
import ./slices { Sampling }
import ./status { Status }
import ./supervisor { Supervisor }
import ./suspension { Held }
import ./units { ProcessId }

const glancing_time = 4ms
const glance_interval = 500us
const settling_time = 10ms  // for a process to finish a fork, and take its SIGSTOP

pub type Job {
  pub readonly supervisor: Supervisor,
  pub readonly enforcer: Enforcer = Enforcer(),
  pub readonly notice: Notice = Notice(),
  census: Census,
  interval: Duration,
  relay: Relay,
  held: Held = Held(),
  first: Child,
  status: Status? = none,  // set once `first` has been reaped

  // It ended before a request to suspend could be met.
  pub readonly owes_suspension: Bool = false,
}

pub fn Job.start(program: Setting, arguments: [Text], terms: Terms, interval: Duration) -> Job {
  children.adopt_orphans()
  var census = Census(Process.pid())
  sampling = Sampling { interval: interval.ms(), processors: Process.cpu_count() }
  own_stat = census.sample().supervisor
  supervisor = Supervisor(terms, sampling, own_stat)
  relay = Relay(own_stat, interval, sampling.patience())
  first = children.start_work(program, arguments, sampling, terms)
  Job { supervisor, census, interval, relay, first }
}

// Call this once the work has gone. The final command is a job of its own, so nothing that the work
// did counts against it.
pub fn Job.start_final(self, command: Text, exit_code: u8, signals: SignalQueue) -> Job {
  // It may use all that's left, however much the work overran.
  spec books = @supervisor.ledger
  claim if succeeds {
    result.supervisor.ledger.common_left() == books.terms.budget - books.spent + books.overrun
      and result.supervisor.ledger.terms.reserve == 0
      and result.supervisor.ledger.spent == 0
  }

  claim if succeeds { result.supervisor.ledger.terms.notice is none }

  claim exec.start.calls.size <= 1
  claim if succeeds { exec.start returned :started(_) }

  terms = @supervisor.ledger.final_terms()
  sampling = @supervisor.sampling
  own_stat = @census.own_stat()
  supervisor = Supervisor(terms, sampling, own_stat)
  relay = @relay.for_final_command(own_stat, @interval, signals)
  first = children.start_final(command, exit_code, sampling, terms)
  Job { supervisor, census: @census, interval: @interval, relay, first }
}

// Returns none if this program is to be suspended, once the job has come to rest. The next call has
// it go on.
pub fn Job.supervise(edit self, signals: SignalQueue, suspensions: SignalQueue) -> Status? {
  // Only the members of the latest sample are limited or signaled.
  claim before control.allow(id, _) { is_member(id) }
  claim before control.signal(id, _) { is_member(id) }

  // That's only on an order, to give notice, to pass on a request that has arrived, or to pause and
  // resume the job.
  claim never uses control.allow except [Enforcer.carry_out]
  claim never uses control.signal except [
    Enforcer.carry_out,
    Job.give_notice_if_due,
    Relay.pass_on,
    Held.hold,
    Held.release,
  ]
  claim before Relay.pass_on(_, arrived, _, _, _) {
    every request in arrived { was_received(request) }
  }

  claim before Held.hold(_, _, _) { suspension.was_sigtstp_received() }

  // Every sample is judged once, and its orders are carried out before the next is taken.
  claim before Supervisor.step(_, sample, _) {
    last Census.sample returned latest and identical(sample, latest)
  }

  claim before Enforcer.carry_out(_, orders) {
    last Supervisor.step returned given and orders == given
  }

  // Notice is considered once in between, and isn't forgotten while the job is suspended.
  claim before Job.give_notice_if_due(_, sample) {
    last Census.sample returned latest
      and identical(sample, latest)
      and Supervisor.step.calls.size == Census.sample.calls.size
      and Enforcer.carry_out.calls.size == Job.give_notice_if_due.calls.size
  }

  claim if (old @notice).has_fallen_due() { @notice.has_fallen_due() }

  claim before Census.sample(_) { has_kept_up() }
  claim if succeeds { has_kept_up() }

  // It goes on until a sample is empty, or it's asked to suspend.
  claim if succeeds and result is not none {
    last Census.sample returned final and final.members.is_empty()
  }

  claim if succeeds and result is none { last Held.hold returned true }

  var last_sampled = Clock.monotonic(), is_suspending = false
  loop {
    // The proof finds this by itself, but only by a long search.
    invariant if (old @notice).has_fallen_due() { @notice.delivery is not :not_due }
    invariant if is_suspending { suspension.was_sigtstp_received() }

    is_suspending = suspension.is_asked_for(suspensions, was_asked: is_suspending)

    // These are collected first, so that the sample has every process that's older than they are.
    requests = @relay.collect(signals)

    // A child of this program is only reaped after a sample has read its final times.
    can_reap_first = @status is none and Exec.has_ended(@first)
    sample = @census.sample()
    now = Clock.monotonic()
    orders = @supervisor.step(sample, (now - last_sampled).ms())
    @give_notice_if_due(sample)  // This comes first, since SIGXCPU may end a listener.
    @enforcer.carry_out(orders)
    last_sampled = now
    @relay.pass_on(requests, sample, has_first_ended: @status is not none, edit @enforcer)

    // Any descendant would have an ancestor among this program's children, which can't be missed.
    if sample.members.is_empty() and @status is some(status) {
      @owes_suspension = suspension.is_asked_for(suspensions, was_asked: is_suspending)
      return status
    }

    children.reap_orphans(sample, @first)
    if can_reap_first { @status = children.reap(@first) }

    if is_suspending {
      if @held.hold(sample, edit @enforcer) {
        @relay.note_suspension()
        return none
      }

      _ = tasks.sleep(settling_time)
      continue
    }

    @held.release(sample, edit @enforcer)
    is_ending = @status is not none and sample.members.all(stat => stat.state is :finished)
    if is_ending { continue }
    @relay.advance()
    @wait_for_next_sample()
  }
}

spec fn is_member(id: ProcessId) -> Bool {
  last Census.sample returned sample and any stat in sample.members { stat.id == id }
}

spec fn has_kept_up() -> Bool {
  Supervisor.step.calls.size == Census.sample.calls.size
    and Job.give_notice_if_due.calls.size == Census.sample.calls.size
    and Enforcer.carry_out.calls.size == Census.sample.calls.size
}

fn Job.give_notice_if_due(edit self, sample: Sample) {
  // It never comes while more of the common time is unspent than the user asked for.
  spec books = (old @supervisor).ledger
  claim before control.signal(_, kind) {
    kind is :usr1
      and books.terms.notice is some(time)
      and books.terms.budget - books.terms.reserve - books.spent <= time
  }

  // It would end a process that isn't listening, so each has just been seen to be.
  claim before control.signal(id, _) { last listening.is_listening(id.pid) returned true }

  // Of those whose turn it is, every listener is sent it once. Nobody else is.
  claim Notice.advance.calls.size == 1
  claim before Notice.advance(kept, ledger, seen) {
    identical(kept, old @notice) and identical(ledger, books) and identical(seen, sample)
  }

  claim before control.signal(id, _) {
    last Notice.advance returned turns and any stat in turns { stat.id == id }
  }

  claim before control.signal(id, _) {
    if sample.has_no_repeats() { control.signal(id, _) never called }
  }

  claim last Notice.advance returned turns and every stat in turns {
    control.signal(stat.id, SignalKind.usr1) called
      or listening.is_listening(stat.id.pid) returned false
  }

  // It only counts as given if Linux took it for someone.
  claim (@notice.delivery is :given)
    == (old @notice.delivery is :given or control.signal returned _)

  for member in @notice.advance(@supervisor.ledger, sample) {
    if not listening.is_listening(member.id.pid) { continue }
    if @enforcer.send(:usr1, member.id, member.name) { @notice.mark_given() }
  }
}

// One look at /proc often falls between two short savers, or before one has taken its name. So when
// that matters, the wait ends with several glances.
fn Job.wait_for_next_sample(edit self) {
  if not @supervisor.is_saving_due() { return @wait(@interval) }

  @wait(@interval - glancing_time)
  end = Clock.monotonic() + glancing_time
  while Clock.monotonic() < end {
    @census.glance()
    _ = tasks.sleep(glance_interval)
  }
}

fn Job.wait(self, limit: Duration) {
  if @status is none {
    _ = tasks.limit_waits(limit, () => Exec.wait_without_reaping(@first))
  } else {
    _ = tasks.sleep(limit)
  }
}

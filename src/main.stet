import cli
import exec { Exec }
import io
import sockets { SignalQueue, Signals }
import system
import unix { Process, ProcessControl, SignalKind }
import ./control
import ./cpu_limit { CpuLimit }
import ./front
import ./job { Job, Status }
import ./ledger { Terms }
import ./outcome { Outcome }
import ./own_children { OwnChildren }
import ./relay
import ./statement { name_list, statement }

// Runs PROGRAM, and shares one budget of processor time among it and all of its descendants.
data Options {
  budget: Amount,              // processor time for the whole job, such as 90s or 2h
  reserve: Amount?,            // the part of the budget that only savers may use
  savers: List<SaverName>,     // a process that saves results, as `ps -o comm` names it
  interval: Interval = 100ms,  // time between samples
  program: cli.Setting,
  arguments: cli.Rest,
}
  where (reserve else 0s).ms() < budget.ms(), "--reserve has to be less than --budget",
    (reserve is none) == savers.is_empty(), "--reserve and --saver have to be given together"

Options is cli.Cli {
  budget as "-b --budget TIME",
  reserve as "-r --reserve TIME",
  savers as "-s --saver NAME",
  interval as "--interval TIME",
  program as "PROGRAM",
  arguments as "ARGUMENT"
}

type Amount = Duration where it >= 1ms, "has to be at least 1ms"
type Interval = Duration where 10ms <= it <= 1s, "has to be from 10ms to 1s"

// Any other name would never match, and its results would be lost at the end of a long job.
type SaverName = Text
  where not it.is_empty() and not it.has('/'), "has to be a name, without its folder",
    system.raw_name_bytes(it).size <= 15,
    "is too long: Linux only keeps a name's first 15 bytes, so give those"

// These are the exit codes of timeout(1).
const supervisor_failed: u8 = 125
const not_runnable: u8 = 126
const not_found: u8 = 127

// Other processes are only limited and signaled in these two ways, and only while the job is
// supervised. Apart from that, a front signals its supervisor.
claim never uses CpuLimit except [control.allow]
claim never uses ProcessControl except [control.signal, control.suspend_self]
claim never uses control.allow except [Job.supervise]
claim never uses control.signal except [Job.supervise]
claim never uses Exec.signal except [front.run]

// Only a process with no children yet adopts orphans, and never a container's first. So all that it
// adopts are the job's.
claim before Exec.adopt_orphans() {
  last OwnChildren.exist returned false
    and last Process.pid returned own
    and own != 1
    and Exec.spawn never called
}

fn main() -> u8 {
  options = cli.read<Options>("allowance") catch e { return cli.report(e) }
  terms = Terms {
    budget: options.budget.ms(),
    reserve: options.reserve?.ms() else 0,
    savers: options.savers.map(name => "{name}"),
  }

  program = options.program.setting()
  sockets.receive_signals(relay.requests, signals => {
    if front.is_needed() { return end_as(front.run(signals)) }
    front.connect()
    run(program, options.arguments.texts(), terms, options.interval, signals)
  }) catch e {
    match e {
      job.Failure(:not_found) => complain(not_found, "{program}: no such program")
      job.Failure(:not_runnable(why)) => complain(not_runnable, "{program} can't be run: {why}")
      job.Failure(:cannot_adopt(why)) =>
        complain(supervisor_failed, "can't adopt the job's orphans: {why}")
      job.Failure(:cannot_limit(why)) => complain(supervisor_failed, "can't limit the job: {why}")
      front.Failure { why } => complain(supervisor_failed, "can't start a fresh supervisor: {why}")
      io.Error(why) => complain(supervisor_failed, "can't follow the job: {why}")
    }
  }
}

fn run(
  program: Setting,
  arguments: [Text],
  terms: Terms,
  interval: Duration,
  signals: SignalQueue,
) -> u8 {
  (work, status) = see_through(signals, () => Job.start(program, arguments, terms, interval))
  report(Outcome.of(work, status))
}

// Starts a job, and supervises it until its last process has gone.
fn see_through<E>(signals: SignalQueue, start: fn() -> Job fails E) -> (Job, Status) {
  // SIGTSTP is caught from before the job starts, except while the job is held.
  var ending: Status? = none
  var running = sockets.receive_signals(relay.suspensions, suspensions => {
    var started = start()
    ending = started.supervise(signals, suspensions)
    started
  })

  while ending is none {
    control.suspend_self()
    ending = sockets.receive_signals(
      relay.suspensions,
      suspensions => running.supervise(signals, suspensions),
    )
  }

  (running, ending else panic("the loop goes on until the job has ended"))
}

// A front ends just as its supervisor did.
fn end_as(status: Status) -> u8 {
  if status is :killed(signal) and SignalKind.of_number(signal) is some(kind) {
    Signals.exit_with_signal(kind)
  }

  status.code()
}

// Prints the statement, and returns the exit code.
fn report(ended: Outcome) -> u8 {
  spec books = ended.ledger
  spec has_fitted = ended.stopped.is_empty() and books.spent <= books.terms.budget

  // A job that fits is never taken for one that ran out of time, nor the other way round.
  claim match ended.status {
    _ if not has_fitted => result == 124
    :exited(code) => result == code
    :killed(signal) => result == 128 + signal
  }

  // Those are the books that the user is shown.
  claim before statement(shown) { identical(shown, books) }

  io.print_error("allowance: {describe(ended.status)}")
  print_names("stopped for lack of time", ended.stopped)
  print_names("not allowed to control", ended.out_of_reach)
  print_names(
    "may have used more than is shown",
    ended.undercounted.map(parent => "children of {parent}"),
  )
  io.print_error(statement(ended.ledger))
  ended.exit_code()
}

fn print_names(what: Str, names: [Text]) {
  if not names.is_empty() { io.print_error("allowance: {what}: {name_list(names)}") }
}

fn describe(status: Status) -> Text {
  match status {
    :exited(code) => "the job exited with {code}"
    :killed(signal) => "the job was ended by signal {signal}"
  }
}

fn complain(code: u8, message: Str) -> u8 {
  io.report(code, "allowance: {system.unquoted_line(message)}")
}

import cli
import exec { Exec }
import io
import sockets { SignalQueue, Signals }
import system
import tasks
import unix { Process, ProcessControl, SignalKind }
import ./census { Census }
import ./children
import ./control
import ./cpu_limit { CpuLimit }
import ./front
import ./job { Job }
import ./ledger { Terms }
import ./outcome { Final, Outcome }
import ./own_children { OwnChildren }
import ./relay
import ./statement { name_list, statement }
import ./status { OwnExit, Status }
import ./suspension

// Runs PROGRAM, and shares one budget of processor time among it and all of its descendants.
data Options {
  budget: Amount,               // processor time for the whole job, such as 90s or 2h
  reserve: Amount?,             // the part of the budget that's kept for saving results
  savers: List<SaverName>,      // a process that saves results, as `ps -o comm` names it
  final_command: FinalCommand,  // a shell command that saves results once the work has gone
  notice: Amount?,              // send listeners SIGUSR1 when this much common time is left
  interval: Interval = 100ms,   // time between samples
  program: cli.Setting,
  arguments: cli.Rest,
}
  where (reserve else 0s).ms() < budget.ms(), "--reserve has to be less than --budget",
    (reserve is none) == (savers.is_empty() and final_command.is_empty()),
    "--reserve and its users (--saver, --finally or both) have to be given together",
    (notice?.ms() else 0) < budget.ms() - (reserve?.ms() else 0),
    "--notice has to be less than the common time, which is --budget less any --reserve"

Options is cli.Cli {
  budget as "-b --budget TIME",
  reserve as "-r --reserve TIME",
  savers as "-s --saver NAME",
  final_command as "-f --finally COMMAND",
  notice as "--notice TIME",
  interval as "--interval TIME",
  program as "PROGRAM",
  arguments as "ARGUMENT"
}

type Amount = Duration where it >= 1ms, "has to be at least 1ms"
type Interval = Duration where 10ms <= it <= 1s, "has to be from 10ms to 1s"

// Any other name would never match, and its results would be lost at the end of a long job.
type SaverName = Text
  where not it.is_empty() and not it.has('/'), "has to be a name, without its folder",
    system.raw_name_bytes(it).size <= 15,
    "is too long: Linux only keeps a name's first 15 bytes, so give those"

// It's a list so that a second one is refused, and doesn't replace the first.
type FinalCommand = List<Text>
  where it.size <= 1, "can only be given once", not it.has(""), "can't be empty"

// Other processes are only limited and signaled in these two ways, and only while the job is
// supervised. Apart from that, a front signals its supervisor.
claim never uses CpuLimit except [control.allow]
claim never uses ProcessControl except [control.signal, control.suspend_self]
claim never uses control.allow except [Job.supervise]
claim never uses control.signal except [Job.supervise]
claim never uses Exec.signal except [front.run]

// Only a process with no children yet adopts orphans, and never a container's first. So all that it
// adopts are the job's.
claim before Exec.adopt_orphans() {
  last OwnChildren.exist returned false
    and last Process.pid returned own
    and own != 1
    and Exec.spawn never called
}

fn main() -> u8 {
  // It exits from in there, so that a last signal can't take the place of its exit code.
  sockets.receive_signals(relay.dropped, _ => tasks.quit(run_command_line()))
}

fn run_command_line() -> u8 {
  options = cli.read<Options>("allowance", prints_help: false) catch e { return explain(e) }
  terms = Terms {
    budget: options.budget.ms(),
    reserve: options.reserve?.ms() else 0,
    savers: options.savers.map(name => "{name}"),
    notice: options.notice?.ms(),
  }

  program = options.program.setting()
  sockets.receive_signals(relay.requests, signals => {
    if front.is_needed() { return end_as(front.run(signals)) }
    front.connect()
    arguments = options.arguments.texts()
    report(run(program, arguments, options.final_command.first(), terms, options.interval, signals))
  }) catch e {
    match e {
      children.Failure(:not_found) => complain(:not_found, "{program}: no such program")
      children.Failure(:not_runnable(why)) =>
        complain(:not_runnable, "{program} can't be run: {why}")
      children.Failure(:cannot_adopt(why)) =>
        complain(:supervisor_failed, "can't adopt the job's orphans: {why}")
      children.Failure(:cannot_limit(why)) =>
        complain(:supervisor_failed, "can't limit the job: {why}")
      front.Failure { why } => complain(:supervisor_failed, "can't start a fresh supervisor: {why}")
      io.Error(why) => complain(:supervisor_failed, "can't follow the job: {why}")
    }
  }
}

// std/cli's help says of any list that it can be repeated.
fn explain(problem: cli.Error) -> u8 {
  if problem.reason is not :help { return cli.report(problem) }
  for line in problem.help.map(each => "{each}") {
    is_final = line.contains("--finally")
    Console.print(if is_final { line.trim_suffix(" (can be repeated)") } else { line })
  }

  0
}

fn run(
  program: Setting,
  arguments: [Text],
  final_command: Str?,
  terms: Terms,
  interval: Duration,
  signals: SignalQueue,
) -> Outcome {
  // The final command starts at most once, after a sample has shown that all of the work has gone.
  claim Job.start_final.calls.size <= 1
  claim before Job.start_final(ended, given, _, _) {
    last Census.sample returned sample
      and sample.members.is_empty()
      and ended.supervisor.ledger.left() > 0
      and final_command == given
  }

  // It's only left out if no time is left, and it's waited for too.
  claim if succeeds { (result.final is none) == (final_command is none) }
  claim if succeeds and final_command is not none {
    Job.start_final called or (result.final == :no_time and result.ledger.left() == 0)
  }

  claim if succeeds and result.final is some(:ended(_)) {
    last Census.sample returned sample and sample.members.is_empty()
  }

  (work, status) = run_job(signals, () => Job.start(program, arguments, terms, interval))
  var outcome = Outcome.of(work, status)
  command = final_command else return outcome
  if outcome.ledger.left() == 0 { return Outcome { ..outcome, final: :no_time } }

  if work.owes_suspension { control.suspend_self() }
  code = outcome.exit_code()
  (final, final_status) = run_job(
    signals,
    () => work.start_final(command, code, signals),
  ) catch children.Failure(failure) {
    why: Text = match failure {
      :not_found => "/bin/sh: no such program"
      :not_runnable(reason) => "/bin/sh can't be run: {reason}"
      :cannot_adopt(_) | :cannot_limit(_) => fail failure
    }

    return Outcome { ..outcome, final: :not_runnable(why) }
  }

  outcome.add_final(Outcome.of(final, final_status))
  outcome
}

// Starts a job, and supervises it until its last process has gone.
fn run_job(
  signals: SignalQueue,
  start: fn() -> Job fails children.Failure | io.Error,
) -> (Job, Status) {
  suspension.see_through(
    start,
    (edit running, suspensions, _) => running.supervise(signals, suspensions),
  )
}

// A front ends just as its supervisor did.
fn end_as(status: Status) -> u8 {
  if status is :killed(signal) and SignalKind.of_number(signal) is some(kind) {
    Signals.exit_with_signal(kind)
  }

  status.code()
}

// Prints the statement, and returns the exit code.
fn report(ended: Outcome) -> u8 {
  spec books = ended.ledger
  spec has_fitted =
    ended.stopped.is_empty() and books.spent <= books.terms.budget and ended.final != :no_time

  // A job that fits is never taken for one that ran out of time, nor the other way round.
  claim match ended.status {
    _ if not has_fitted => result == 124
    :exited(0) => match ended.final {
      some(:ended(:exited(code))) => result == code
      some(:ended(:killed(signal))) => result == 128 + signal
      some(_) => result == 126
      none => result == 0
    }
    :exited(code) => result == code
    :killed(signal) => result == 128 + signal
  }

  // Those are the books that the user is shown.
  claim before statement(shown) { identical(shown, books) }

  io.print_error("allowance: the job {describe(ended.status)}")
  if ended.final is some(final) {
    io.print_error("allowance: the final command {describe_final(final)}")
  }

  print_names("stopped for lack of time", ended.stopped)
  print_names("not allowed to control", ended.out_of_reach)
  print_names(
    "may have used more than is shown",
    ended.undercounted.map(parent => "children of {parent}"),
  )
  match ended.notice {
    :not_due => {}
    :unheard => io.print_error("allowance: notice was due, but nothing was listening")
    :given => io.print_error("allowance: the work was given notice")
  }

  io.print_error(statement(ended.ledger))
  ended.exit_code()
}

fn print_names(what: Str, names: [Text]) {
  if not names.is_empty() { io.print_error("allowance: {what}: {name_list(names)}") }
}

fn describe(status: Status) -> Text {
  match status {
    :exited(code) => "exited with {code}"
    :killed(signal) => "was ended by signal {signal}"
  }
}

fn describe_final(final: Final) -> Text {
  match final {
    :ended(status) => describe(status)
    :no_time => "wasn't run: no time was left"
    :not_runnable(why) => "wasn't run: {why}"
  }
}

fn complain(exit: OwnExit, message: Str) -> u8 {
  io.report(exit.code, "allowance: {system.unquoted_line(message)}")
}

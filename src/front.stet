// The supervisor adopts orphans, and Linux doesn't say whose they were. So a process that could be
// handed a stranger's doesn't supervise. It starts a fresh copy of this program, whose only
// descendants are the job, and stays as its *front*: the process that the user signals and waits
// for.
import exec { Child, Exec }
import sockets { SignalQueue }
import system
import tasks
import unix { Process, SignalKind }
import ./own_children { OwnChildren }
import ./request_pipe { RequestPipe }
import ./status { Status }
import ./suspension

// Tells a supervisor which of its files is its front's pipe. The job doesn't inherit it.
pub const pipe_variable = "ALLOWANCE_FRONT_PIPE"

pub data Failure { why: Text }

// A shell can leave this process with children, as in `allowance ... 2> >(tee log)`. And a
// container's first process gets all of the container's orphans.
pub fn is_needed() -> Bool { Process.pid() == 1 or OwnChildren.exist() }

// Starts the supervisor, passes this process's signals on to it, and returns how it ended.
pub fn run(signals: SignalQueue) -> Status {
  // It starts one process, and can only signal a child that it has started.
  claim exec.start.calls.size <= 1
  claim never uses Exec.take_adopted
  claim never uses Exec.signal_adopted

  (_, status) = suspension.see_through(
    start_supervisor,
    (edit supervisor, suspensions, is_resumed) => {
      if is_resumed { _ = Exec.signal(supervisor, :cont, group: false) }
      follow(supervisor, signals, suspensions)
    },
  )

  status
}

// It shares this process's group, terminal and files, and is killed if this process is.
fn start_supervisor() -> Child {
  // Otherwise each copy would start another.
  if Env.get(pipe_variable) is not none { fail Failure { why: "it has children too" } }

  :ok(program) = Process.program_path() else fail Failure { why: "its file wasn't found" }
  pipe = RequestPipe.open() else fail Failure { why: "too many files are open" }
  options = exec.Start {
    input: :inherit,
    output: :inherit,
    error: :inherit,
    group: :inherit,
    passes_inherited_fds: true,
    env: [exec.Variable { name: pipe_variable, value: "{pipe}" }],
  }

  arguments = Env.args().map(argument => "{argument}")
  match take exec.start(exec.any_program(program, arguments), options) {
    :started(supervisor) => supervisor
    :failed(reason) => fail Failure { why: "{reason}" }
    :not_runnable => fail Failure { why: "its file isn't a program" }
  }
}

// Returns none if the supervisor has suspended itself, which it does once the job is at rest.
fn follow(supervisor: Child, signals: SignalQueue, suspensions: SignalQueue) -> Status? {
  loop {
    (change, request, stop_or_go) =
      tasks.race(() => Exec.wait(supervisor), () => signals.next(), () => suspensions.next())
    if request is some(kind) { _ = RequestPipe.send(u8(kind.number)) }
    if stop_or_go is some(kind) { _ = Exec.signal(supervisor, kind, group: false) }

    match change {
      :exited(code) => return :exited(code)
      :killed(signal) => return :killed(signal)
      :stopped(signal) if signal == SignalKind.tstp.number and stop_or_go != :cont => return none
      :stopped(_) | :canceled | :timed_out => {}
      :closed | :malformed => panic("the supervisor is only waited for until it has ended")
    }
  }
}

// Has a supervisor listen to its front, if it has one.
pub fn connect() {
  pipe = Env.get(pipe_variable) else return
  is_attached = pipe.to_int() is some(number)
    and i32.of(number) is some(descriptor)
    and RequestPipe.attach(descriptor)
  if not is_attached {
    fail Failure { why: "{pipe_variable} isn't its front's pipe" }
  }
}

// The next request that the front has passed on.
pub fn next_request() -> SignalKind? { SignalKind.of_number(try RequestPipe.receive()) }

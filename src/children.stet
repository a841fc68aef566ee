// Starts a job's first process, and reaps this program's children: that one, and the job's orphans.
import exec { Child, Exec }
import system
import unix { Process }
import ./census { Sample }
import ./front
import ./job_clock { JobClock }
import ./ledger { Terms }
import ./slices { Sampling, limit_seconds }
import ./status { Status }

pub type Failure =
  | not_found
  | not_runnable(Text)
  | cannot_adopt(system.FsError)
  | cannot_limit(system.FsError)

// Otherwise an orphan would go to init, and leave the family and its budget.
pub fn adopt_orphans() {
  if Exec.adopt_orphans() is :failed(reason) { fail Failure.cannot_adopt(reason) }
}

pub fn start_work(program: Setting, arguments: [Text], sampling: Sampling, terms: Terms) -> Child {
  start_first(exec.any_program(program, arguments), [], sampling, terms)
}

// `exit_code` is what this program would have exited with.
pub fn start_final(command: Text, exit_code: u8, sampling: Sampling, terms: Terms) -> Child {
  told = exec.Variable { name: "ALLOWANCE_EXIT", value: "{exit_code}" }
  start_first(exec.any_program("/bin/sh", ["-c", command]), [told], sampling, terms)
}

fn start_first(
  command: exec.Command,
  variables: [exec.Variable],
  sampling: Sampling,
  terms: Terms,
) -> Child {
  // The job shares this program's process group, so that it can use the terminal.
  options = exec.Start {
    input: :inherit,
    output: :inherit,
    error: :inherit,
    group: :inherit,
    passes_inherited_fds: true,
    env: copy variables,
    settings: [exec.unset(front.pipe_variable)],
    limits: [first_limit(sampling, terms)],
  }

  JobClock.start()
  match take exec.start(command, options) {
    :started(first) => first
    :failed(:missing) => fail Failure.not_found
    :failed(reason) => fail Failure.not_runnable("{reason}")
    :not_runnable => fail Failure.not_runnable("it's neither a binary nor a script with a #! line")
  }
}

// The first process starts with a limit, so that even the children that it forks at once have one.
fn first_limit(sampling: Sampling, terms: Terms) -> exec.ResourceLimit {
  hard = match Process.resource_limit(:cpu) {
    :ok(_, inherited) => inherited
    :failed(reason) => fail Failure.cannot_limit(reason)
  }

  headroom = sampling.headroom(granted: 0, left: terms.budget)
  soft = min(limit_seconds(used: 0, headroom), hard)
  exec.ResourceLimit { resource: :cpu, soft, hard }
}

pub fn reap_orphans(sample: Sample, first: Child) {
  for stat in sample.members {
    is_orphan = stat.parent == sample.supervisor.id.pid and stat.id.pid != Exec.pid(first)
    if not is_orphan or stat.state is not :finished { continue }
    match take Exec.take_adopted(stat.id.pid) {
      :ok(orphan) => _ = reap(orphan)
      :failed(:missing | :busy) => {}  // It's still a member, so the next sample tries again.
      :failed(reason) => fail Failure.cannot_adopt(reason)
    }
  }
}

pub fn reap(child: Child) -> Status {
  match exec.wait_for_end(child) {
    :exited(code) => :exited(code)
    :killed(signal) => :killed(signal)
    :gone | :timed_out => panic("the child has ended, and is only waited for once")
  }
}

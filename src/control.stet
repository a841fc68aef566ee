// The only code that limits or signals a member of the job, or suspends this program.
import unix { Process, ProcessControl, SignalKind }
import ./cpu_limit { CpuLimit, Refusal }
import ./proc
import ./slices { limit_seconds }
import ./units { Millis, ProcessId }

// Moves a process's soft limit to `headroom` beyond what it has used.
pub fn allow(id: ProcessId, headroom: Millis) {
  // Only this process is limited, and only if it still had its process ID at the last look.
  claim before CpuLimit.set_soft(pid, _) {
    pid == id.pid and last proc.stat(pid) returned some(stat) and stat.id == id
  }

  // Unless it's refused, the limit is what was asked for, or is set to that.
  claim if succeeds {
    last CpuLimit.get(id.pid) returned reading
      and (reading.soft_seconds == limit_seconds(reading.used_ms, headroom)
        or CpuLimit.set_soft(id.pid, limit_seconds(reading.used_ms, headroom)) returned _)
  }

  reading = CpuLimit.get(id.pid)
  seconds = limit_seconds(reading.used_ms, headroom)
  if reading.soft_seconds == seconds { return }

  // prlimit only takes a process ID, which may have passed to a stranger since the sample.
  if proc.stat(id.pid)?.id != id { fail Refusal.gone }
  CpuLimit.set_soft(id.pid, seconds)
}

pub fn signal(id: ProcessId, kind: SignalKind) {
  claim before ProcessControl.signal_exact(pid, start_time, sent) {
    pid == id.pid and start_time == id.start_time and sent == kind
  }

  claim succeeds == ProcessControl.signal_exact returned :done

  match ProcessControl.signal_exact(id.pid, id.start_time, kind) {
    :done => {}
    :failed(:missing) => fail Refusal.gone
    :failed(_) => fail Refusal.denied
  }
}

// Suspends this program as Ctrl-Z does, and returns once it's resumed. Call it where SIGTSTP isn't
// caught. Unlike SIGSTOP, that's dropped if no shell is there to resume it.
pub fn suspend_self() {
  claim before ProcessControl.signal(target, kind) {
    kind is :tstp and last Process.pid returned own and target == own
  }

  // A container's first process can't be suspended.
  pid = Process.pid()
  if pid > 1 { _ = ProcessControl.signal(pid, :tstp) }
}

// The only code that acts on the job's processes.
import unix { ProcessControl, SignalKind }
import ./cpu_limit { CpuLimit, Refusal }
import ./proc
import ./slices { limit_seconds }
import ./units { Millis, ProcessId }

// Moves a process's soft limit to `headroom` beyond what it has used.
pub fn allow(id: ProcessId, headroom: Millis) {
  reading = CpuLimit.get(id.pid)
  seconds = limit_seconds(reading.used_ms, headroom)
  if reading.soft_seconds == seconds { return }

  // prlimit only takes a process ID, which may have passed to a stranger since the sample.
  if proc.stat(id.pid)?.id != id { fail Refusal.gone }
  CpuLimit.set_soft(id.pid, seconds)
}

pub fn signal(id: ProcessId, kind: SignalKind) {
  match ProcessControl.signal_exact(id.pid, id.start_time, kind) {
    :done => {}
    :failed(:missing) => fail Refusal.gone
    :failed(_) => fail Refusal.denied
  }
}

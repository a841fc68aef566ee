// Another process's RLIMIT_CPU, through prlimit(2), which std doesn't have.

pub data Reading {
  // The time that the kernel compares with the limit. That's counted by timer ticks, so over a long
  // run it drifts away from the measured time in /proc.
  used_ms: Size,
  soft_seconds: Int?,  // none if it's unlimited
}

pub type Refusal = gone | denied

pub port CpuLimit {
  get(pid: Int) readonly -> Reading fails Refusal
    require pid > 0

  // Leaves the hard limit as it is, and doesn't go above it.
  set_soft(pid: Int, seconds: Int) fails Refusal
    require pid > 0, seconds > 0
}

// A process's own time, through its processor clock (see clock_getcpuclockid(3)), which std doesn't
// have. Unlike /proc, it isn't rounded to ticks. Any user may read any process's.

pub port ExactTime {
  // In microseconds, for all of its threads. It's none if the process has been reaped.
  used_by(pid: Int) readonly -> Size?
}

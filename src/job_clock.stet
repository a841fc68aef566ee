// The time that the whole job has used, through perf_event_open(2), which std doesn't have. Unlike
// /proc, it keeps the time of a child that nobody waits for. But it can't say who used what.

pub port JobClock {
  // Counts the programs that this one starts from now on, and all of their descendants. A second
  // call starts again from zero.
  start()

  // In milliseconds. It's none if Linux refused to count, as it may for a user who isn't root.
  read() readonly -> Size?
}

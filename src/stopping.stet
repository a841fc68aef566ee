// When to stop one process that has no time left. One that only waits is spared, because it may be
// the script that starts the saver once the simulation has been stopped. So is one that does little
// but start savers.
import ./proc { tick }
import ./units { Millis }

pub type Verdict = leave | warn | kill

// User and system time are each rounded to a tick, so a shell that only wakes to start its next
// command can seem to use two.
pub const busy_threshold = 3 * tick

// A script also needs a moment to reap each of the workers that were stopped.
pub const reaping_time = 1

// What's remembered about one process.
pub type Watch {
  // Used and not excused since it last rested while it had time, or since it was warned.
  pub readonly streak: Millis = 0,
  pub readonly most_children: Size = 0,
  pub readonly samples_since_warning: Int? = none,
}

pub data Observation {
  has_time: Bool,
  used: Millis,
  is_running: Bool,
  children: Size = 0,

  // If it's starting savers, the time of its children that have finished since the last sample.
  saved: Millis = 0,
}

pub fn Watch.new() -> Watch {
  claim result.streak == 0 and result.most_children == 0 and result.samples_since_warning is none

  Watch {}
}

// `grace` is how many samples a process has between SIGXCPU and SIGKILL.
pub fn Watch.judge(edit self, seen: Observation, grace: Int) -> Verdict {
  claim if seen.has_time or (seen.used == 0 and not seen.is_running) { result is :leave }

  // Starting savers may cost half as much as they use.
  claim if seen.saved > 0 and 2 * seen.used <= seen.saved { result is :leave }
  claim if result is :kill {
    old @samples_since_warning is some(waited) and waited + 1 >= grace
  }

  // One that goes on computing without time is warned, and then killed.
  claim if not seen.has_time
      and seen.used >= seen.saved / 2 + busy_threshold + @most_children * reaping_time {
    match old @samples_since_warning {
      none => result is :warn
      some(waited) => result is :kill or waited + 1 < grace
    }
  }

  // So is one that only trickles, since what it uses adds up until it's warned.
  claim if not seen.has_time and seen.saved == 0 and seen.used > 0 {
    if old @streak + seen.used >= busy_threshold + @most_children * reaping_time {
      result is not :leave or (old @samples_since_warning is some(waited) and waited + 1 < grace)
    }
  }

  claim if not seen.has_time and result is not :warn {
    @streak >= old @streak + seen.used - seen.saved / 2
  }

  // Every sample counts against its grace, which only starts again if it gets time.
  claim @most_children == max(old @most_children, seen.children)
  claim if seen.has_time {
    @samples_since_warning is none
  } else if old @samples_since_warning is some(waited) {
    @samples_since_warning is some(now) and now == waited + 1
  } else if result is :warn {
    @samples_since_warning == 0
  } else {
    @samples_since_warning is none
  }

  // What's excused makes up for earlier samples too, as the two times are rounded separately. But
  // none of it is kept for later.
  excused = seen.saved / 2
  is_active = seen.used > excused or (seen.is_running and seen.saved == 0)
  @streak = max(@streak + seen.used - excused, 0)
  @most_children = max(@most_children, seen.children)
  if seen.has_time {
    if not is_active { @streak = 0 }
    @samples_since_warning = none
    return :leave
  }

  is_busy = is_active and @streak >= busy_threshold + @most_children * reaping_time
  if @samples_since_warning is some(waited) {
    @samples_since_warning = waited + 1
    return if is_busy and waited + 1 >= grace { :kill } else { :leave }
  }

  if not is_busy { return :leave }
  @streak = 0
  @samples_since_warning = 0
  :warn
}

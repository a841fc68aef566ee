// How much time a process asks for, and the soft limit that gives it that.
import ./units { Millis }

pub data Sampling { interval: Millis, processors: Int } where interval > 0, processors > 0

// A process with hundreds of busy threads gets that many times the supervisor's share of the
// processors. This is what 400 of them can use during a sample that takes the supervisor 10ms.
const leeway = 4000

// How a process has behaved since the last sample.
pub data Activity {
  is_new: Bool,
  used: Millis,
  reaped: Millis = 0,  // the whole time of the children that it has waited for since then
}

// A limit is never closer than this. SIGXCPU is fatal by default, so a process that wakes up and
// takes every processor has to reach the next sample.
pub fn Sampling.margin(self) -> Millis { max(2 * @interval * @processors, 500) }

// A busy process asks for enough to keep up its pace for a while, and an idle one for nothing.
pub fn Sampling.slice(self, activity: Activity, elapsed: Millis) -> Millis {
  claim if activity.used == 0 and not activity.is_new { result == 0 }

  horizon = max(4 * @interval, 2000)

  // A sample that came early would make one tick look like a burst.
  at_pace = activity.used * horizon / max(elapsed, @interval)
  if activity.is_new { max(at_pace, @margin()) } else { at_pace }
}

// How far off to put a process's limit, when `left` remains of the whole budget. The leeway is for
// a sample that comes late. Idle processes get it too, since their children start with their
// limits.
pub fn Sampling.headroom(self, granted: Millis, left: Int) -> Millis {
  on_time = max(granted, @margin())
  left.clamp(on_time, on_time + leeway)
}

// How many samples a process gets to tidy up after its warning, which is about half a second's.
pub fn Sampling.grace(self) -> Int {
  claim 500 <= result * @interval < 500 + @interval

  500.ceil_div(@interval)
}

// How many samples a whole job gets to stop in good order, which is about a second's.
pub fn Sampling.patience(self) -> Int {
  claim 1000 <= result * @interval < 1000 + 2 * @interval

  2 * @grace()
}

// RLIMIT_CPU counts whole seconds from the process's start.
pub fn limit_seconds(used: Millis, headroom: Millis) -> Int {
  claim used + headroom <= result * 1000 < used + headroom + 1000

  (used + headroom).ceil_div(1000)
}

test "a slice follows the pace" {
  sampling = Sampling { interval: 100, processors: 4 }
  expect sampling.slice(Activity { is_new: true, used: 0 }, elapsed: 100) == 800
  expect sampling.slice(Activity { is_new: false, used: 0 }, elapsed: 100) == 0
  expect sampling.slice(Activity { is_new: false, used: 10 }, elapsed: 100) == 200
  expect sampling.slice(Activity { is_new: false, used: 400 }, elapsed: 100) == 8000
  expect sampling.slice(Activity { is_new: false, used: 400 }, elapsed: 400) == 2000
  expect sampling.slice(Activity { is_new: false, used: 10 }, elapsed: 0) == 200
}

expect limit_seconds(used: 990, headroom: 800) == 2
expect limit_seconds(used: 3000, headroom: 2000) == 5

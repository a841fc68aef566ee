// Charges a job by its clock, for the time that Linux leaves out of /proc. The two count the same
// time, so the job pays for whichever is further on, and never for both.
import ./units { Millis }

pub type Meter {
  pub readonly reached: Millis = 0,  // the reading of the clock that has been paid for
  pub readonly ahead: Millis = 0,    // what has been charged beyond all that /proc has shown

  // While /proc is trusted, the clock's last reading, and the most that it should have been.
  pub readonly last_reading: Millis = 0,
  pub readonly explained: Millis = 0,
}

pub fn Meter.new() -> Meter { Meter {} }

// The clock includes time that interrupts and a hypervisor took, so it's only followed for as long
// as /proc can be trusted. Since the last sample, the whole machine has had `stolen` taken, and
// the job has been charged `shown`. /proc was read after the clock, so that may be ahead.
pub fn Meter.follow(edit self, reading: Millis, stolen: Millis, shown: Millis) {
  @explained = min(@explained + stolen, reading) + shown
  @reached = max(min(@explained, reading), min(@reached, reading) + shown)
  @last_reading = reading
}

// How much of the last reading those still don't account for. The newest can't be judged yet, since
// a new child that's reaped in the middle of a sample only shows in the next.
pub fn Meter.unexplained(self, stolen: Millis, shown: Millis) -> Int {
  @last_reading - @explained - stolen - shown
}

// While /proc is trusted, returns how much to charge in place of the `unseen` time that it has
// newly shown in parents' totals. That takes in all that's `hidden` in children that they have yet
// to collect, and is at least what's `overdue` by the clock.
pub fn Meter.make_up(edit self, unseen: Millis, hidden: Millis, overdue: Int) -> Millis {
  due = max(max(unseen + hidden - @ahead, overdue), 0)
  @ahead += due - unseen
  due
}

// Since the last sample, /proc has shown `own` for live processes and `unseen` in their parents'
// totals. Returns how much to charge beside `own`.
pub fn Meter.correct(edit self, reading: Millis, own: Millis, unseen: Millis) -> Millis {
  due = max(max(unseen - @ahead, reading - @reached - own), 0)
  @reached += own + due
  @ahead += due - unseen
  due
}

test "time that /proc shows late isn't charged again" {
  var meter = Meter()
  expect meter.correct(reading: 100, own: 10, unseen: 0) == 90
  expect meter.correct(reading: 100, own: 0, unseen: 90) == 0
}

test "nor is time that the clock shows late, and what it misses is still charged" {
  var meter = Meter()
  expect meter.correct(reading: 0, own: 10, unseen: 90) == 90
  expect meter.correct(reading: 100, own: 0, unseen: 0) == 0
}

test "a sample that's held up after reading the clock leaves nothing unexplained" {
  var meter = Meter()
  meter.follow(reading: 400, stolen: 0, shown: 4400)
  meter.follow(reading: 4800, stolen: 0, shown: 400)
  expect meter.unexplained(stolen: 0, shown: 0) == 0
}

test "what was stolen from other jobs long ago doesn't hide discarded time" {
  var meter = Meter()
  meter.follow(reading: 100, stolen: 9000, shown: 100)
  meter.follow(reading: 2200, stolen: 0, shown: 0)
  expect meter.unexplained(stolen: 0, shown: 0) == 2000
}

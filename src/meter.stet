// Charges a job by its clock, for the time that Linux leaves out of /proc. The two count the same
// time, so the job pays for whichever is further on, and never for both.
import ./units { Millis }

pub type Meter {
  pub readonly reached: Millis = 0,  // the reading of the clock that has been paid for
  pub readonly ahead: Millis = 0,    // what has been charged beyond all that /proc has shown
}

pub fn Meter.new() -> Meter { Meter {} }

// The clock drifts from /proc, and may include time that a hypervisor took. So it's ignored for as
// long as /proc can be trusted.
pub fn Meter.skip_to(edit self, reading: Millis) { @reached = reading }

// Since the last sample, /proc has shown `own` for live processes and `unseen` in their parents'
// totals. Returns how much to charge beside `own`.
pub fn Meter.correct(edit self, reading: Millis, own: Millis, unseen: Millis) -> Millis {
  due = max(max(unseen - @ahead, reading - @reached - own), 0)
  @reached += own + due
  @ahead += due - unseen
  due
}

test "time that /proc shows late isn't charged again" {
  var meter = Meter()
  expect meter.correct(reading: 100, own: 10, unseen: 0) == 90
  expect meter.correct(reading: 100, own: 0, unseen: 90) == 0
}

test "nor is time that the clock shows late, and what it misses is still charged" {
  var meter = Meter()
  expect meter.correct(reading: 0, own: 10, unseen: 90) == 90
  expect meter.correct(reading: 100, own: 0, unseen: 0) == 0
}

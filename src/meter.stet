// Decides how much to charge for time that no sample saw a process use. /proc shows most of that in
// parents' totals, and the job's clock shows what /proc leaves out. The two count the same time, so
// the job pays for whichever is further on, and never for both.
//
// The meter has two modes:
// - It starts out charging by /proc, since the clock also counts time that interrupts and a
//   hypervisor took. It adds what /proc is known to round off, and any large lead of the clock's.
// - Once a parent has been seen to discard times, it charges by the clock, if the job has one.
import ./census { Sample }
import ./discarding { find_discarder }
import ./units { Millis }

// By /proc, the clock's lead is charged beyond this. /proc rounds that much off a few dozen live
// processes.
const uncharged_lead = 500

// What /proc has newly shown since the last sample.
pub data Gain {
  own: Millis,             // the members' own time
  unseen: Millis,          // what the family's totals have gained beyond that
  is_short: Bool = false,  // they have gained less than that
}

pub type Meter {
  // The name of the first parent that was seen to discard its children's times.
  pub readonly discarder: Text? = none,
  has_clock: Bool = false,
  ahead: Millis = 0,    // what has been charged beyond all that /proc has shown
  reached: Millis = 0,  // the reading of the clock that has been paid for

  // While it charges by /proc, the clock's last reading, and the most that it should have been.
  last_reading: Millis = 0,
  explained: Millis = 0,
}

pub fn Meter.new() -> Meter { Meter {} }

// Returns how much to charge in place of `gain.unseen`. The members' own time is charged beside it.
pub fn Meter.charge(edit self, sample: Sample, gain: Gain) -> Millis {
  if @discarder is none {
    lead = @ahead + @unexplained(sample.stolen) - gain.own - gain.unseen
    @discarder = find_discarder(sample, gain.is_short, lead)
  }

  @has_clock = sample.clock is not none
  if @discarder is not none and sample.clock is some(reading) {
    @charge_by_clock(gain, reading)
  } else {
    @charge_by_proc(gain, sample)
  }
}

// The parent whose children may have used more than has been charged, if there is one.
pub fn Meter.undercounted(self) -> Text? {
  if @has_clock { none } else { @discarder }
}

fn Meter.charge_by_clock(edit self, gain: Gain, reading: Millis) -> Millis {
  due = @pay(gain, rounded_off: 0, by_clock: reading - @reached)
  @reached += gain.own + due
  due
}

fn Meter.charge_by_proc(edit self, gain: Gain, sample: Sample) -> Millis {
  by_clock = @unexplained(sample.stolen) - uncharged_lead
  due = @pay(gain, rounded_off_uncollected(sample), by_clock)
  if sample.clock is some(reading) { @follow(reading, sample.stolen, charged: gain.own + due) }
  due
}

// Returns the more of what /proc and the clock say is owed, beside the members' own time. What goes
// beyond /proc's totals is paid in advance, and is taken off when it turns up there.
fn Meter.pay(edit self, gain: Gain, rounded_off: Millis, by_clock: Int) -> Millis {
  by_proc = gain.unseen + rounded_off - @ahead
  due = max(max(by_proc, by_clock - gain.own), 0)
  @ahead += due - gain.unseen
  due
}

// Keeps track of the clock while charging by /proc. Since the last sample, the whole machine has
// had `stolen` taken, and the job has been `charged`. /proc was read after the clock, so that may
// be ahead.
fn Meter.follow(edit self, reading: Millis, stolen: Millis, charged: Millis) {
  @explained = min(@explained + stolen, reading) + charged
  @reached = max(min(@explained, reading), min(@reached, reading) + charged)
  @last_reading = reading
}

// How much of the last reading is neither charged nor stolen. The newest can't be judged yet, since
// a new child that's reaped in the middle of a sample only shows in the next.
fn Meter.unexplained(self, stolen: Millis) -> Int { @last_reading - @explained - stolen }

// What /proc rounds off from finished children that their parents have yet to collect. The
// supervisor's own children are left out, since it collects them at once.
fn rounded_off_uncollected(sample: Sample) -> Millis {
  left = sample.members.filter(stat => stat.parent != sample.supervisor.id.pid)
  left.sum(stat => stat.rounded_off) / 1000
}

// The rest is for the claims of `Tally.charges`. Since the meter was `earlier`, /proc has `shown`
// some time, of which the members were `seen` to use part themselves, and the job has been
// `charged`.

pub spec fn Meter.is_right_charge(
  self,
  earlier: Meter,
  sample: Sample,
  seen: Int,
  shown: Int,
  charged: Int,
) -> Bool {
  // What's charged before /proc shows it isn't charged again when it's in a parent's totals.
  if @ahead != earlier.ahead + charged - shown { return false }

  // Once a parent discards times, the charges keep right up with the clock.
  if @discarder is not none and sample.clock is some(reading) {
    return charged == max(max(shown - earlier.ahead, reading - earlier.reached), seen)
      and @reached == earlier.reached + charged
  }

  // Otherwise they take in the exact times of the members that haven't been collected, however many
  // there are. They also come within half a second of the clock's last reading, less what was
  // stolen.
  further_down = sample.members.filter(stat => stat.parent != sample.supervisor.id.pid)
  hidden = further_down.sum(stat => stat.rounded_off) / 1000
  charged == max(
    max(shown + hidden - earlier.ahead, seen),
    earlier.last_reading - earlier.explained - sample.stolen - 500,
  )
}

// Until a parent discards times, each reading is kept, with how much of it has been accounted for.
pub spec fn Meter.follows_clock(self, earlier: Meter, sample: Sample, charged: Int) -> Bool {
  if @discarder is none and sample.clock is some(reading) {
    @explained == min(earlier.explained + sample.stolen, reading) + charged
      and @reached == max(min(@explained, reading), min(earlier.reached, reading) + charged)
      and @last_reading == reading
  }
}

// Discarding is noticed as soon as there's a sign of it, and never otherwise.
pub spec fn Meter.notices_discarding(
  self,
  earlier: Meter,
  sample: Sample,
  shown: Int,
  is_short: Bool,
) -> Bool {
  is_behind_clock = earlier.last_reading + earlier.ahead
    > earlier.explained + sample.stolen + shown + 1000 + 40 * sample.members.size
  (@discarder is not none)
    == (earlier.discarder is not none
      or sample.members.any(stat => stat.ignores_sigchld)
      or (sample.is_exact and (is_short or is_behind_clock)))
}

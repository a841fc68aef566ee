// How much a series of savers gets. What samples see of each saver comes from the reserve, and the
// rest is overrun. The books keep those apart, so this holds the two together to one reserve.
import ./units { Millis }
import ./wind_down { Stage }

pub type Series {
  pub readonly stage: Stage = :everyone,
  pub readonly overrun_samples: Int = 0,  // those in which it overran
  pub readonly overrun: Millis = 0,       // apart from the first few of those
  pub readonly samples_past: Int = 0,     // those that found it past the reserve
}

pub data Progress {
  is_going: Bool,  // savers are still being started
  new_overrun: Millis,
  reserve_left: Millis,  // on the books
}

pub fn Series.new() -> Series { Series {} }

// `patience` is how many samples of overrun are excused.
pub fn Series.advance(edit self, progress: Progress, patience: Int) {
  spec samples = old @overrun_samples + if progress.new_overrun > 0 { 1 } else { 0 }
  spec counted = old @overrun + if samples > patience { progress.new_overrun } else { 0 }
  spec is_past = counted > progress.reserve_left

  // Only the first second of its overrun is excused.
  claim @overrun_samples == samples and @overrun == counted

  // Nobody is ended while the rest fits in what's left of the reserve, and that's never undone.
  claim is_past or @stage == old @stage
  claim Int(@stage) >= Int(old @stage)

  // Then its script is ended, and so are its savers, within a second if they start each other.
  claim @samples_past == old @samples_past + if is_past { 1 } else { 0 }
  claim if is_past { @stage is not :everyone }
  claim if is_past and (not progress.is_going or @samples_past > patience) { @stage is :nobody }

  if progress.new_overrun > 0 { @overrun_samples += 1 }
  if @overrun_samples > patience { @overrun += progress.new_overrun }
  if @overrun <= progress.reserve_left { return }

  // The saver that's running gets until the next sample to finish its file.
  @samples_past += 1
  if @stage is :everyone { @stage = :only_savers }
  if not progress.is_going or @samples_past > patience { @stage = :nobody }
}

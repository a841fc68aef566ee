// How much a series of savers gets. What samples see of each saver comes from the reserve, and the
// rest is overrun. The books keep those apart, so this holds the two together to one reserve.
part of wind_down

pub type Series {
  pub readonly overrun_samples: Size = 0,  // those in which it overran
  pub readonly overrun: Millis = 0,        // apart from the first second of those
  pub readonly samples_past: Size = 0,     // those that found it past the reserve
}

// Returns the stage that this sample calls for.
fn Series.advance(edit self, standing: Standing, patience: Int) -> Stage {
  spec samples = old @overrun_samples + if standing.overrun.by_series > 0 { 1 } else { 0 }
  spec counted = old @overrun + if samples > patience { standing.overrun.by_series } else { 0 }
  spec is_past = counted > standing.reserve_left

  // Only the first second of its overrun is excused.
  claim @overrun_samples == samples and @overrun == counted

  // Nobody is ended while the rest fits in what's left of the reserve. Then its script is.
  claim (result is :everyone) == not is_past

  // So are its savers, within a second if they start each other.
  claim @samples_past == old @samples_past + if is_past { 1 } else { 0 }
  claim (result is :nobody)
    == (is_past and (not standing.is_series_going or @samples_past > patience))

  if standing.overrun.by_series > 0 { @overrun_samples += 1 }
  if @overrun_samples > patience { @overrun += standing.overrun.by_series }
  if @overrun <= standing.reserve_left { return :everyone }

  // The saver that's running gets until the next sample to finish its file.
  @samples_past += 1
  if standing.is_series_going and @samples_past <= patience { :only_savers } else { :nobody }
}

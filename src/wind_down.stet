// Stopping busy processes one by one doesn't end every job. A script may start a new worker for
// each one that's stopped, or wait forever for one. This decides when patience runs out.
import ./units { Millis }

// Who may still exist. The others are killed, busy or not.
pub type Stage = everyone | only_savers | nobody

pub type WindDown {
  pub readonly stage: Stage = :everyone,
  pub readonly overrun_samples: Int = 0,  // those in this stage that had an overrun, and counted
  pub readonly excess: Millis = 0,  // the overrun, apart from each stage's first few of those
  pub readonly series_excess: Millis = 0,  // the part of that which a series of savers overran
  pub readonly worker_samples: Int = 0,  // those in any stage with an overrun and a busy worker
  pub readonly empty_samples: Int = 0,  // those in which all that it may use was gone
}
  claim @series_excess <= @excess

// The books after a sample, and what the job is doing.
pub data Standing {
  new_overrun: Millis,
  series_overrun: Millis,  // the part of that which a series of savers overran
  reserve: Millis,
  is_empty: Bool,           // none of its processes may use any more
  has_active_savers: Bool,  // one has lately started, or drawn on the reserve
  is_only_dying: Bool,      // the last sample killed some, and no others were seen to compute
  has_busy_worker: Bool,    // a process was seen to compute, and not to save or start savers
} where series_overrun <= new_overrun

pub fn WindDown.new() -> WindDown { WindDown {} }

// `patience` is how many samples an orderly stop may take.
pub fn WindDown.advance(edit self, standing: Standing, patience: Int) {
  spec is_dying = standing.is_only_dying
    and old @stage is :everyone
    and old @excess - old @series_excess + standing.new_overrun <= standing.reserve
  spec has_overrun = standing.new_overrun > 0 and not is_dying
  spec is_past_patience = has_overrun and old @overrun_samples >= patience

  // The stage never goes back, and only an empty budget makes it skip one.
  claim Int(@stage) >= Int(old @stage)
  claim standing.is_empty or Int(@stage) <= Int(old @stage) + 1

  // No sample is missed or counted twice, and the counts only start again with a new stage.
  claim @empty_samples == old @empty_samples + if standing.is_empty { 1 } else { 0 }
  claim @worker_samples
    == old @worker_samples + if has_overrun and standing.has_busy_worker { 1 } else { 0 }
  claim if @stage is not :nobody and @stage == old @stage {
    @overrun_samples == old @overrun_samples + if has_overrun { 1 } else { 0 }
      and @excess
        == old @excess + if is_past_patience or is_dying { standing.new_overrun } else { 0 }
  }

  spec by_series = old @series_excess + standing.series_overrun
  claim @series_excess
    == if is_past_patience or (is_dying and by_series <= standing.reserve) {
      by_series
    } else {
      old @series_excess
    }

  claim if @stage is not :nobody and @stage != old @stage { @overrun_samples == 0 }
  claim @excess <= old @excess + standing.new_overrun

  // Nothing is ended until patience has run out.
  claim if not is_past_patience and not (standing.is_empty and @empty_samples > patience) {
    @stage == old @stage
  }

  // Then a job without any budget is ended, and so is one that overruns and isn't saving.
  claim if standing.is_empty and @empty_samples > patience { @stage is :nobody }
  claim if is_past_patience and (not standing.has_active_savers or @worker_samples > patience) {
    @stage is not :everyone
  }

  // A job that only saves isn't ended while its overrun fits in the reserve. In the first stage, a
  // series of savers and the others are judged apart, so that neither takes from the other.
  spec reached = old @excess + standing.new_overrun
  spec judged = if old @stage is :everyone { max(by_series, reached - by_series) } else { reached }
  claim if standing.has_active_savers and @worker_samples <= patience and not standing.is_empty {
    @stage == old @stage or judged > standing.reserve
  }

  // Whatever a job starts, it can't overrun by more than that without moving to a later stage.
  claim if is_past_patience {
    judged <= standing.reserve or @stage is :nobody or @stage != old @stage
  }

  claim every overrun: Int, pace: Int {
    if patience >= 0
        and standing.new_overrun <= pace
        and (old self).explains(overrun, pace, standing.reserve, patience) {
      @explains(overrun + standing.new_overrun, pace, standing.reserve, patience)
    }
  }

  // A killed process is charged for freeing its memory, which can take seconds. Ending the script
  // that waits for it would gain nothing, and lose the results.
  is_spared = standing.is_only_dying
    and @stage is :everyone
    and @excess - @series_excess + standing.new_overrun <= standing.reserve

  if standing.is_empty {
    @empty_samples += 1
    if @empty_samples > patience { @stage = :nobody }
  }

  if standing.new_overrun == 0 { return }
  if is_spared {
    @excess += standing.new_overrun

    // Savers may be running meanwhile. Theirs isn't held against the dying, while it fits.
    by_savers = @series_excess + standing.series_overrun
    if by_savers <= standing.reserve { @series_excess = by_savers }
    return
  }

  @overrun_samples += 1
  if standing.has_busy_worker { @worker_samples += 1 }
  if @overrun_samples <= patience { return }
  @excess += standing.new_overrun
  @series_excess += standing.series_overrun

  // What savers use between samples is overrun, and for short ones that's all of it. So saving gets
  // more room. But a saver whose helpers keep overrunning has to be stopped in the end too.
  is_only_saving = standing.has_active_savers and @worker_samples <= patience
  tolerated = if is_only_saving or @stage is :only_savers { standing.reserve } else { 0 }
  largest = if @stage is :everyone {
    max(@series_excess, @excess - @series_excess)
  } else {
    @excess
  }

  if largest <= tolerated { return }

  @stage = if @stage is :everyone { :only_savers } else { :nobody }
  @overrun_samples = 0

  // The savers start afresh if the overrun may have been the workers', but not if it was their own.
  if not is_only_saving { @excess = @series_excess }
}

// Whether a job can have this `overrun`, if no sample added more than `pace`. Each stage excuses
// its first few samples. Beyond those, a series of savers gets the reserve's worth at most, and so
// do the others in the first stage. The second has what the series left.
pub spec fn WindDown.explains(self, overrun: Int, pace: Int, reserve: Int, patience: Int) -> Bool {
  excused = min(@overrun_samples, patience) * pace
  match @stage {
    :everyone => @overrun_samples >= 0
      and max(@series_excess, @excess - @series_excess) <= reserve
      and overrun <= excused + @excess
    :only_savers => @overrun_samples >= 0
      and (@overrun_samples <= patience or @excess <= reserve)
      and overrun <= (patience + 1) * pace + reserve + excused + min(@excess, reserve)
    :nobody => true
  }
}

pub table Stage.admits(self, is_saver: Bool) -> Bool {
  :everyone    | _    => true
  :only_savers | true => true
  _            | _    => false
}

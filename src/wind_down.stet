// Stopping busy processes one by one doesn't end every job. A script may start a new worker for
// each one that's stopped, or wait forever for one. This decides when patience runs out.
import ./units { Millis }

// Who may still exist. The others are killed, busy or not.
pub type Stage = everyone | only_savers | nobody

pub type WindDown {
  pub readonly stage: Stage = :everyone,
  overrun_samples: Int = 0,  // those in this stage that had an overrun
  excess: Millis = 0,        // the overrun, apart from that of each stage's first few samples
  worker_samples: Int = 0,   // the samples in any stage that had an overrun and a busy worker
  empty_samples: Int = 0,    // those in which all of the budget was gone
}

// The books after a sample, and what the job is doing.
pub data Standing {
  new_overrun: Millis,
  reserve: Millis,
  has_used_reserve: Bool,
  is_empty: Bool,
  is_starting_savers: Bool,
  has_busy_worker: Bool,  // a process was seen to compute, and not to save or start savers
}

pub fn WindDown.new() -> WindDown { WindDown {} }

// `patience` is how many samples an orderly stop may take.
pub fn WindDown.advance(edit self, standing: Standing, patience: Int) {
  claim if standing.new_overrun == 0 and not standing.is_empty { @stage == old @stage }

  // A job that only starts savers isn't ended while their overrun fits in the reserve.
  claim if standing.is_starting_savers and @worker_samples <= patience and not standing.is_empty {
    @stage == old @stage or old @excess + standing.new_overrun > standing.reserve
  }

  // Whatever a job starts, it can't overrun by more than that without moving to a later stage.
  claim if standing.new_overrun > 0 and old @overrun_samples >= patience {
    old @excess + standing.new_overrun <= standing.reserve
      or @stage is :nobody
      or @stage != old @stage
  }

  if standing.is_empty {
    @empty_samples += 1
    if @empty_samples > patience { @stage = :nobody }
  }

  if standing.new_overrun == 0 { return }
  @overrun_samples += 1
  if standing.has_busy_worker { @worker_samples += 1 }
  if @overrun_samples <= patience { return }
  @excess += standing.new_overrun

  // What savers use between samples is overrun, and for short ones that's all of it. So saving gets
  // more room. But a saver whose helpers keep overrunning has to be stopped in the end too.
  is_only_saving = standing.is_starting_savers and @worker_samples <= patience
  is_saving = is_only_saving or standing.has_used_reserve or @stage is :only_savers
  tolerated = if is_saving { standing.reserve } else { 0 }
  if @excess <= tolerated { return }

  @stage = if @stage is :everyone { :only_savers } else { :nobody }
  @overrun_samples = 0

  // The savers start afresh if the overrun may have been the workers', but not if it was their own.
  if not is_only_saving { @excess = 0 }
}

pub table Stage.admits(self, is_saver: Bool) -> Bool {
  :everyone    | _    => true
  :only_savers | true => true
  _            | _    => false
}

// Stopping busy processes one by one doesn't end every job. A script may start a new worker for
// each one that's stopped, save without end, or wait forever. So three rules can end a job as a
// whole:
// - A series of savers has had the reserve's worth (series.stet).
// - The job keeps overrunning, whoever does it (overrunning.stet).
// - All that it may use has been gone for a second.
//
// Each keeps its own counts, and calls for a stage. The job is at the latest that any has called
// for.
part series, overrunning

import ./units { Millis }

// Who may still exist. The others are killed, busy or not.
pub type Stage = everyone | only_savers | nobody

pub table Stage.admits(self, is_saver: Bool) -> Bool {
  :everyone    | _    => true
  :only_savers | true => true
  _            | _    => false
}

table Stage.or_later(self, other: Stage) -> Stage {
  :nobody      | _            => :nobody
  _            | :nobody      => :nobody
  :only_savers | _            => :only_savers
  _            | :only_savers => :only_savers
  :everyone    | :everyone    => :everyone
}

// An overrun, by whether it's put down to a series of savers.
pub data Overrun { by_series: Millis = 0, by_others: Millis = 0 }

pub fn Overrun.total(self) -> Millis { @by_series + @by_others }

// The books after a sample, and what the job is doing.
pub data Standing {
  overrun: Overrun,  // what this sample added
  reserve: Millis,
  reserve_left: Millis,     // on the books
  is_empty: Bool,           // none of its processes may use any more
  is_series_going: Bool,    // savers are still being started
  has_active_savers: Bool,  // one has lately started, or drawn on the reserve
  is_only_dying: Bool,      // the last sample killed some, and no others were seen to compute
  is_still_working: Bool,   // it was seen to compute, and not only to save or start savers
}

pub type WindDown {
  pub readonly stage: Stage = :everyone,
  pub readonly series: Series = Series {},
  pub readonly overrunning: Overrunning = Overrunning {},
  pub readonly empty_samples: Size = 0,  // those in which all that it may use was gone
}
  // A job is being ended once its series is past the reserve, or it has lost a round.
  claim @stage is not :everyone or (@series.samples_past == 0 and @overrunning.round is :first)

pub fn WindDown.new() -> WindDown { WindDown {} }

// `patience` is how many samples an orderly stop may take, which is about a second's.
pub fn WindDown.advance(edit self, standing: Standing, patience: Int) {
  // The job is ended as far as a rule calls for, and no further. That's never undone.
  claim @empty_samples == old @empty_samples + if standing.is_empty { 1 } else { 0 }
  claim last Series.advance returned by_series
    and last Overrunning.advance returned by_overrun
    and Int(@stage)
      == if standing.is_empty and @empty_samples > patience {
        Int(Stage.nobody)
      } else {
        max(Int(old @stage), max(Int(by_series), Int(by_overrun)))
      }

  // A job that has time left and doesn't overrun is left as it is.
  claim if standing.overrun == Overrun {} and not standing.is_empty and old @series.overrun == 0 {
    @stage == old @stage and @series.overrun == 0
  }

  for_series = @series.advance(standing, patience)
  for_overrun = @overrunning.advance(standing, patience)

  if standing.is_empty { @empty_samples += 1 }
  has_run_out = standing.is_empty and @empty_samples > patience
  @stage = if has_run_out { :nobody } else { @stage.or_later(for_series).or_later(for_overrun) }
}

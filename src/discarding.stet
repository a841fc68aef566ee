// Notices a parent whose children's times Linux discards, so that they never reach its totals.
import ./census { Sample }
import ./proc { tick }

// How far the job's clock may lead /proc before that's put down to discarded times.
const tolerated_lead = 1000

// It may lead by this much more for each member. /proc has four times for a process, which are its
// own and its children's user and system time, and rounds each of them down to a tick.
const rounding = 4 * tick

// Returns the name to put discarded times under, if this sample shows that there are any.
// `is_short` says that the family's totals lack time that was counted, and `lead` is the clock's
// over /proc.
pub fn find_discarder(sample: Sample, is_short: Bool, lead: Int) -> Text? {
  if sample.members.first_where(stat => stat.ignores_sigchld) is some(parent) { return parent.name }

  // A parent can also discard by SA_NOCLDWAIT, which /proc doesn't show. That's only noticed when
  // time goes missing, and goes under the supervisor's name.
  is_missing = is_short or lead > tolerated_lead + rounding * sample.members.size
  if sample.is_exact and is_missing { sample.supervisor.name } else { none }
}

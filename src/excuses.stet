// A script that starts savers is excused some of its own time, in proportion to that of its
// finished children (see stopping.stet). Those that it waits for show in its totals. This works out
// the time of the others, which Linux has discarded or the script has yet to collect.
import ./census { Sample }
import ./proc { Stat }
import ./units { Millis }

pub type Excuses {
  held_by_live: Millis = 0,  // in the live members' own times and totals, as of the last sample
  by_parent: Map<Int, Millis> = Map(),  // by process ID
}

pub fn Excuses.new() -> Excuses { Excuses {} }

// The time of a member's children that finished by the last sample, and didn't reach its totals.
pub fn Excuses.outside_totals(self, parent: Stat) -> Millis { @by_parent.get(parent.id.pid) else 0 }

// Whatever a sample `charged`, and isn't in a live member's times, is such a child's. /proc doesn't
// say whose, so it counts for each parent that it could be.
pub fn Excuses.advance(edit self, sample: Sample, charged: Millis, has_discarder: Bool) {
  held = sample.members.sum(stat => if stat.state is :finished { 0 } else { stat.total() })
  amount: Millis = max(charged - (held - @held_by_live), 0)
  @by_parent = Map.of(likely_parents(sample, has_discarder), pid => (pid, amount))
  @held_by_live = held
}

// Those with an uncollected child, and those that may discard times. If /proc doesn't show which
// member has been discarding, it may be any.
fn likely_parents(sample: Sample, has_discarder: Bool) -> List<Int> {
  var parents = sample.members.filter(stat => stat.state is :finished).map(stat => stat.parent)
  is_any_shown = sample.members.any(stat => stat.ignores_sigchld)
  for stat in sample.members {
    may_discard = if is_any_shown { stat.ignores_sigchld } else { has_discarder }
    if may_discard { parents.push(stat.id.pid) }
  }

  parents
}

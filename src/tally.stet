// Works out who has used how much time between one sample and the next.
//
// When a parent waits for a finished child, Linux adds the child's whole time to the parent's
// totals, though most of it was charged while the child ran. So a parent's totals are only charged
// for as far as the whole family's totals go beyond what has been counted.
//
// A parent that ignores SIGCHLD gets no such totals. Then the job's clock makes up the difference.
//
// /proc rounds times down, which adds up in children that their parent doesn't collect. Their own
// times are known exactly once they've finished, and the clock makes up for the rest.
import ./census { Sample }
import ./ledger { Charge }
import ./meter { Meter }
import ./proc { Stat, tick }
import ./slices { Activity }
import ./units { Millis, ProcessId }

// How far the clock may lead /proc before that's put down to discarded times. On top of it, each
// member has four times that /proc rounds down.
const tolerated_lead = 1000
const rounding = 4 * tick

// Any lead beyond this is charged meanwhile. /proc rounds that much off a few dozen live processes.
const uncharged_lead = 500

pub type Tally {
  members: Map<ProcessId, Stat> = Map(),  // as of the last sample

  // How much of the time in the family's totals has been charged, or dates from before the job.
  pub readonly counted: Millis,

  // The name of the first parent that was seen not to collect its children's times.
  discarder: Text? = none,
  meter: Meter = Meter(),
  has_clock: Bool = false,
  uncollected: Map<Int, Millis> = Map(),  // by the parent's process ID
}

pub fn Tally.new(supervisor: Stat) -> Tally { Tally { counted: supervisor.reaped } }

pub fn Tally.charges(edit self, sample: Sample) -> List<Charge> {
  spec in_totals = sample.supervisor.reaped + sample.members.sum(stat => stat.own + stat.reaped)
  spec seen = sample.members.sum(stat => stat.own - (old self).last_own(stat.id))
  spec shown = max(in_totals - old @counted, seen)
  spec further_down = sample.members.filter(stat => stat.parent != sample.supervisor.id.pid)
  spec hidden = further_down.sum(stat => stat.rounded_off) / 1000
  spec charged = result.sum(charge => charge.amount)

  // The count comes up to the family's totals. It only goes past those for time that live processes
  // were seen to use themselves, so moving time into a parent's totals costs nothing.
  claim @counted == if sample.is_exact { in_totals } else { old @counted + shown }

  // What's charged before /proc shows it isn't charged again when it's in a parent's totals.
  claim @meter.ahead == old @meter.ahead + charged - shown

  // However many members there are, the charges take in the exact times of those that haven't been
  // collected. They also come within half a second of the clock's last reading, less what was
  // stolen.
  claim if @discarder is none or sample.clock is none {
    charged == max(
      max(shown + hidden - old @meter.ahead, seen),
      old @meter.last_reading - old @meter.explained - sample.stolen - 500,
    )
  }

  // Once a parent discards times, they keep right up with it.
  claim if @discarder is not none and sample.clock is some(reading) {
    charged == max(max(shown - old @meter.ahead, reading - old @meter.reached), seen)
      and @meter.reached == old @meter.reached + charged
  }

  claim if @discarder is none and sample.clock is some(reading) {
    @meter.explained == min(old @meter.explained + sample.stolen, reading) + charged
      and @meter.reached
        == max(min(@meter.explained, reading), min(old @meter.reached, reading) + charged)
      and @meter.last_reading == reading
  }

  claim (@discarder is not none)
    == (old @discarder is not none
      or sample.members.any(stat => stat.ignores_sigchld)
      or (sample.is_exact and in_totals < old @counted + seen)
      or (sample.is_exact
        and old @meter.last_reading + old @meter.ahead
          > old @meter.explained + sample.stolen + shown + 1000 + 40 * sample.members.size))

  // Each member pays for its own time under its own name, and no other process pays anything.
  claim result.size >= sample.members.size
  claim every i, charge in result {
    if sample.members.get(i) is some(stat) {
      charge.payer == :process(stat.id, stat.name)
        and charge.amount == stat.own - (old self).last_own(stat.id)
    } else {
      charge.payer is :children_of(_)
    }
  }

  // The next sample is measured from these readings, and from no others.
  claim if sample.has_no_repeats() {
    every stat in sample.members { @members.get(stat.id) == stat }
  }

  claim every id, stat in @members { stat.id == id and sample.members.has(stat) }

  own = sample.members.map(stat => Charge {
    payer: :process(stat.id, stat.name),
    amount: stat.own - @last_own(stat.id),
  })

  totals = sample.supervisor.reaped + sample.members.sum(stat => stat.own + stat.reaped)
  own_time = own.sum(charge => charge.amount)
  counted = @counted + own_time
  unseen = max(totals - counted, 0)
  if @discarder is none {
    is_short = totals < counted or @is_behind_clock(sample, shown: own_time + unseen)
    @discarder = find_discarder(sample, is_short)
  }

  due = @due_for_unseen(sample, own_time, unseen)
  var others = divide_unseen(min(unseen, due), @surpluses(sample), sample.supervisor.name)
  if due > unseen {
    parent = @discarder else largest_parent(sample)
    others.push(Charge { payer: :children_of(parent), amount: due - unseen })
  }

  // If an exact sample's totals are short of the count, a child has left without being added to
  // them, as when its parent ignores SIGCHLD. Its time stays charged, but waiting for it to turn up
  // would hide that much of other children's time.
  @counted = if sample.is_exact { totals } else { max(totals, counted) }
  @uncollected = @find_uncollected(sample, charged: own_time + due)
  @members = Map.of(sample.members, stat => (stat.id, stat))
  @has_clock = sample.clock is not none
  own + others
}

// The parent whose children may have used more than has been charged, if there is one.
pub fn Tally.undercounted(self) -> Text? {
  if @has_clock { none } else { @discarder }
}

// The time of a member's children that finished by the last sample, and didn't reach its totals.
pub fn Tally.uncollected_by(self, stat: Stat) -> Millis { @uncollected.get(stat.id.pid) else 0 }

// Ask this before the sample that `stat` is from has been charged.
pub fn Tally.activity(self, stat: Stat) -> Activity {
  claim match @members.get(stat.id) {
    some(last) => not result.is_new
      and result.used == stat.own - last.own
      and result.reaped == stat.reaped - last.reaped
    none => result.is_new and result.used == stat.own and result.reaped == stat.reaped
  }

  Activity {
    is_new: not @members.has(stat.id),
    used: stat.own - @last_own(stat.id),
    reaped: stat.reaped - @last_reaped(stat.id),
  }
}

pub spec fn Tally.has_seen(self, stat: Stat) -> Bool { @members.has(stat.id) }

pub spec fn Tally.newly_used(self, stat: Stat) -> Int {
  stat.own - if @members.get(stat.id) is some(last) { last.own } else { 0 }
}

fn Tally.last_own(self, id: ProcessId) -> Millis {
  claim result == if @members.get(id) is some(last) { last.own } else { 0 }

  @members.get(id)?.own else 0
}

fn Tally.last_reaped(self, id: ProcessId) -> Millis { @members.get(id)?.reaped else 0 }

fn Tally.is_behind_clock(self, sample: Sample, shown: Millis) -> Bool {
  lead = @meter.ahead + @meter.unexplained(sample.stolen, shown)
  lead > tolerated_lead + rounding * sample.members.size
}

// Returns what to charge in place of the `unseen` time that /proc has in parents' totals.
fn Tally.due_for_unseen(edit self, sample: Sample, own: Millis, unseen: Millis) -> Millis {
  if @discarder is not none and sample.clock is some(reading) {
    return @meter.correct(reading, own, unseen)
  }

  overdue = @meter.unexplained(sample.stolen, own) - uncharged_lead
  due = @meter.make_up(unseen, hidden_in_uncollected(sample), overdue)
  if sample.clock is some(reading) { @meter.follow(reading, sample.stolen, shown: own + due) }
  due
}

// The supervisor's own children are left out, since it collects them at once.
fn hidden_in_uncollected(sample: Sample) -> Millis {
  left = sample.members.filter(stat => stat.parent != sample.supervisor.id.pid)
  left.sum(stat => stat.rounded_off) / 1000
}

// The name of the parent with the most children, whose times have had the most rounded off.
fn largest_parent(sample: Sample) -> Text {
  by_parent = sample.members.group_by(stat => stat.parent)
  parents = [sample.supervisor] + sample.members.filter(stat => by_parent.has(stat.id.pid))
  largest = parents.max_by(stat => by_parent.get(stat.id.pid)?.size else 0)
  largest?.name else panic("the supervisor is among them")
}

// A parent can also discard by SA_NOCLDWAIT, which /proc doesn't show. That's only noticed when the
// totals fall short of the count or of the clock, and goes under the supervisor's name.
fn find_discarder(sample: Sample, is_short: Bool) -> Text? {
  if sample.members.first_where(stat => stat.ignores_sigchld) is some(parent) { return parent.name }
  if sample.is_exact and is_short { sample.supervisor.name } else { none }
}

// Whatever was charged, and isn't in a live member's times, is a child's that was discarded or has
// yet to be collected. /proc doesn't say whose, so it counts for each parent that it could be.
fn Tally.find_uncollected(self, sample: Sample, charged: Millis) -> Map<Int, Millis> {
  amount: Millis =
    max(charged - (held_by_live(sample.members) - held_by_live(@members.values())), 0)
  var parents = sample.members.filter(stat => stat.state is :finished).map(stat => stat.parent)
  is_any_seen = sample.members.any(stat => stat.ignores_sigchld)
  for stat in sample.members {
    may_discard = if is_any_seen { stat.ignores_sigchld } else { @discarder is not none }
    if may_discard { parents.push(stat.id.pid) }
  }

  Map.of(parents, pid => (pid, amount))
}

fn held_by_live(members: [Stat]) -> Millis {
  members.filter(stat => stat.state is not :finished).sum(stat => stat.total())
}

// Returns how far each parent's totals have grown beyond what its departed children were seen with.
fn Tally.surpluses(self, sample: Sample) -> List<Charge> {
  claim every charge in result { charge.payer is :children_of(_) }

  present = Set.of(sample.members.map(stat => stat.id))

  // A departed member's time should be with its nearest ancestor that's still here. Ancestors come
  // first, so a departed parent's heir is known before its children's.
  var heirs = Map<Int, Int>(), expected = Map<Int, Int>()
  for id, stat in @members {
    if present.has(id) { continue }
    heir = heirs.get(stat.parent) else stat.parent
    heirs[id.pid] = heir
    expected.get_or_insert(heir, 0) += stat.total()
  }

  sample.members.filter_map(stat => {
    growth = stat.reaped - @last_reaped(stat.id)
    surplus = growth - (expected.get(stat.id.pid) else 0)
    if surplus > 0 { Charge { payer: :children_of(stat.name), amount: surplus } } else { none }
  })
}

// Charges the time that no sample saw to the parents with a surplus. The rest came from the
// supervisor's own children.
fn divide_unseen(unseen: Millis, surpluses: [Charge], supervisor: Str) -> List<Charge> {
  claim result.sum(charge => charge.amount) == unseen
  claim if surpluses.all(each => each.payer is :children_of(_)) {
    every charge in result { charge.payer is :children_of(_) }
  }

  var charges = List<Charge>(), left = unseen
  for surplus in surpluses {
    amount = min(surplus.amount, left)
    charges.push(Charge { ..surplus, amount })
    left -= amount
  }

  charges.push(Charge { payer: :children_of(supervisor), amount: left })
  charges
}

// Works out who has used how much time between one sample and the next.
//
// When a parent waits for a finished child, Linux adds the child's whole time to the parent's
// totals, though most of it was charged while the child ran. So a parent's totals are only charged
// for as far as the whole family's totals go beyond what has been counted.
//
// The meter says how much to charge for the time that no sample saw, and this divides that among
// the parents.
import ./census { Sample }
import ./ledger { Charge }
import ./meter { Gain, Meter }
import ./proc { Stat }
import ./slices { Activity }
import ./units { Millis, ProcessId }

pub type Tally {
  members: Map<ProcessId, Stat> = Map(),  // as of the last sample

  // How much of the time in the family's totals has been charged, or dates from before the job.
  pub readonly counted: Millis,
  pub readonly meter: Meter = Meter(),
}

pub fn Tally.new(supervisor: Stat) -> Tally { Tally { counted: supervisor.reaped } }

pub fn Tally.charges(edit self, sample: Sample) -> List<Charge> {
  spec in_totals = sample.supervisor.reaped + sample.members.sum(stat => stat.own + stat.reaped)
  spec seen = sample.members.sum(stat => (old self).newly_used(stat))
  spec shown = max(in_totals - old @counted, seen)
  spec charged = result.sum(charge => charge.amount)

  // The count comes up to the family's totals. It only goes past those for time that live processes
  // were seen to use themselves, so moving time into a parent's totals costs nothing.
  claim @counted == if sample.is_exact { in_totals } else { old @counted + shown }

  // In all, it charges what the meter's rules call for.
  claim @meter.is_right_charge(old @meter, sample, seen, shown, charged)
  claim @meter.follows_clock(old @meter, sample, charged)
  claim @meter.notices_discarding(
    old @meter,
    sample,
    shown,
    is_short: in_totals < old @counted + seen,
  )

  // Each member pays for its own time under its own name, and no other process pays anything.
  claim result.size >= sample.members.size
  claim every i, charge in result {
    if sample.members.get(i) is some(stat) {
      charge.payer == :process(stat.id, stat.name) and charge.amount == (old self).newly_used(stat)
    } else {
      charge.payer is :children_of(_)
    }
  }

  // The next sample is measured from these readings, and from no others.
  claim if sample.has_no_repeats() {
    every stat in sample.members { @members.get(stat.id) == stat }
  }

  claim every id, stat in @members { stat.id == id and sample.members.has(stat) }

  own = sample.members.map(stat => Charge {
    payer: :process(stat.id, stat.name),
    amount: stat.own - @last_own(stat.id),
  })

  totals = sample.supervisor.reaped + sample.members.sum(stat => stat.own + stat.reaped)
  own_time = own.sum(charge => charge.amount)
  prove own_time == seen
  counted = @counted + own_time
  gain = Gain { own: own_time, unseen: max(totals - counted, 0), is_short: totals < counted }
  due = @meter.charge(sample, gain)

  var others = divide_unseen(min(gain.unseen, due), @surpluses(sample), sample.supervisor.name)
  if due > gain.unseen {
    parent = @meter.discarder else largest_parent(sample)
    others.push(Charge { payer: :children_of(parent), amount: due - gain.unseen })
  }

  // If an exact sample's totals are short of the count, a child has left without being added to
  // them, as when its parent ignores SIGCHLD. Its time stays charged, but waiting for it to turn up
  // would hide that much of other children's time.
  @counted = if sample.is_exact { totals } else { max(totals, counted) }
  @members = Map.of(sample.members, stat => (stat.id, stat))
  own + others
}

// Ask this before the sample that `stat` is from has been charged.
pub fn Tally.activity(self, stat: Stat) -> Activity {
  claim match @members.get(stat.id) {
    some(last) => not result.is_new
      and result.used == stat.own - last.own
      and result.reaped == stat.reaped - last.reaped
    none => result.is_new and result.used == stat.own and result.reaped == stat.reaped
  }

  Activity {
    is_new: not @members.has(stat.id),
    used: stat.own - @last_own(stat.id),
    reaped: stat.reaped - @last_reaped(stat.id),
  }
}

pub spec fn Tally.has_seen(self, stat: Stat) -> Bool { @members.has(stat.id) }

pub spec fn Tally.newly_used(self, stat: Stat) -> Int {
  stat.own - if @members.get(stat.id) is some(last) { last.own } else { 0 }
}

fn Tally.last_own(self, id: ProcessId) -> Millis { @members.get(id)?.own else 0 }
fn Tally.last_reaped(self, id: ProcessId) -> Millis { @members.get(id)?.reaped else 0 }

// The name of the parent with the most children, whose times have had the most rounded off.
fn largest_parent(sample: Sample) -> Text {
  by_parent = sample.members.group_by(stat => stat.parent)
  parents = [sample.supervisor] + sample.members.filter(stat => by_parent.has(stat.id.pid))
  largest = parents.max_by(stat => by_parent.get(stat.id.pid)?.size else 0)
  largest?.name else panic("the supervisor is among them")
}

// Returns how far each parent's totals have grown beyond what its departed children were seen with.
fn Tally.surpluses(self, sample: Sample) -> List<Charge> {
  claim every charge in result { charge.payer is :children_of(_) }

  present = Set.of(sample.members.map(stat => stat.id))

  // A departed member's time should be with its nearest ancestor that's still here. Ancestors come
  // first, so a departed parent's heir is known before its children's.
  var heirs = Map<Int, Int>(), expected = Map<Int, Int>()
  for id, stat in @members {
    if present.has(id) { continue }
    heir = heirs.get(stat.parent) else stat.parent
    heirs[id.pid] = heir
    expected.get_or_insert(heir, 0) += stat.total()
  }

  sample.members.filter_map(stat => {
    growth = stat.reaped - @last_reaped(stat.id)
    surplus = growth - (expected.get(stat.id.pid) else 0)
    if surplus > 0 { Charge { payer: :children_of(stat.name), amount: surplus } } else { none }
  })
}

// Charges the time that no sample saw to the parents with a surplus. The rest came from the
// supervisor's own children.
fn divide_unseen(unseen: Millis, surpluses: [Charge], supervisor: Str) -> List<Charge> {
  claim result.sum(charge => charge.amount) == unseen
  claim if surpluses.all(each => each.payer is :children_of(_)) {
    every charge in result { charge.payer is :children_of(_) }
  }

  var charges = List<Charge>(), left = unseen
  for surplus in surpluses {
    amount = min(surplus.amount, left)
    charges.push(Charge { ..surplus, amount })
    left -= amount
  }

  charges.push(Charge { payer: :children_of(supervisor), amount: left })
  charges
}

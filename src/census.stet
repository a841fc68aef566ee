// Finds the job's processes. /proc can only be read one process at a time, while they fork, exit
// and reap each other, so the order of the reads matters.
import io
import ./job_clock { JobClock }
import ./proc { Stat }
import ./units { Millis, ProcessId }

// No time is in a sample twice: each member was read after all those that could have reaped it.
pub data Sample {
  supervisor: Stat,  // its `reaped` has the job's first process and its orphans, once they're gone
  members: List<Stat>,  // ancestors first, and zombies included

  // False if a member was reaped in the middle of the sample. Its time may then be in nobody's
  // totals until a later one.
  is_exact: Bool = true,

  // What the glances since the last sample found, strangers included. Their times aren't used.
  glimpsed: List<Stat> = [],

  clock: Millis? = none,  // the job's clock as the sample began, if it has one
}

pub type Census {
  supervisor: Int,
  outsiders: Set<ProcessId>,
  known: List<ProcessId> = [],  // those that the last sample found, ancestors first
  listed: Set<Int> = Set(),     // all that the last sample looked for
  glimpsed: List<Stat> = [],
}

// Call this before the job starts. A shell can leave the supervisor with children that aren't the
// job's, as in `allowance ... 2> >(tee log)`, and it adopts their orphans too. So whatever is
// running already is an outsider.
pub fn Census.new(supervisor: Int) -> Census {
  Census { supervisor, outsiders: Set.of(read_each(proc.pids()).map(stat => stat.id)) }
}

pub fn Census.sample(edit self) -> Sample {
  clock = JobClock.read()
  var pids = Set.of(proc.pids())
  pids.extend(@known.map(id => id.pid))
  supervisor = proc.stat(@supervisor) else fail io.error("/proc/{@supervisor}/stat", :missing)
  family = @family_in(read_each(pids.keys()), supervisor.id)

  // Now that the order is known, read them again. If a child were read before its parent, it could
  // be reaped in between, and its time would show in both.
  known = Set.of(@known)
  var members = List<Stat>(), found = List<ProcessId>(), is_exact = true
  for id in family {
    match proc.stat(id.pid) {
      some(stat) if stat.id == id => {
        // One that's being reaped stays known, since it may only go in the middle of a later
        // sample.
        found.push(id)
        if stat.state is :being_reaped { is_exact = false } else { members.push(stat) }
      }
      else => if known.has(id) { is_exact = false }
    }
  }

  @known = found
  @listed = pids
  Sample { supervisor, members, is_exact, glimpsed: replace(edit @glimpsed, []), clock }
}

// A sample reads the whole machine before it reads a member, which takes longer than some savers
// live. This reads only the processes that are new since the last one.
pub fn Census.glance(edit self) {
  @glimpsed += read_each(proc.pids().filter(pid => not @listed.has(pid)))
}

// Returns the known members that remain, and then the new ones. An orphan is only ever adopted by
// one of its ancestors, so ancestors stay first.
fn Census.family_in(self, machine: [Stat], supervisor: ProcessId) -> List<ProcessId> {
  present = Set.of(machine.map(stat => stat.id))
  by_parent = machine.group_by(stat => stat.parent)

  var family = Set.of([supervisor])
  family.extend(@known.filter(id => present.has(id)))
  var queue = family.keys(), next = 0
  while next < queue.size {
    parent = queue[next]
    next += 1
    children = by_parent.get(parent.pid) else continue
    for child in children {
      // An older process was the child of an earlier holder of the parent's process ID.
      is_member = child.id.start_time >= parent.start_time and not @outsiders.has(child.id)
      if is_member and not family.has(child.id) {
        family.add(child.id)
        queue.push(child.id)
      }
    }
  }

  queue.split_off(1)
}

fn read_each(pids: [Int]) -> List<Stat> { pids.filter_map(pid => proc.stat(pid)) }

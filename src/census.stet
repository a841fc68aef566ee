// Finds the job's processes. /proc can only be read one process at a time, while they fork, exit
// and reap each other, so the order of the reads matters.
import io
import ./job_clock { JobClock }
import ./proc { Stat }
import ./units { Millis, ProcessId }

// No time is in a sample twice: each member was read after all those that could have reaped it.
pub data Sample {
  supervisor: Stat,  // its `reaped` has the job's first process and its orphans, once they're gone
  members: List<Stat>,  // ancestors first, and zombies included

  // False if a member was reaped in the middle of the sample. Its time may then be in nobody's
  // totals until a later one.
  is_exact: Bool = true,

  // What the glances since the last sample found, strangers included. Their times aren't used.
  glimpsed: List<Stat> = [],

  clock: Millis? = none,  // the job's clock as the sample began, if it has one

  // The most that the clock can have gained on /proc since the last sample, through interrupts and
  // a hypervisor.
  stolen: Millis = 0,
}

pub spec fn Sample.has_no_repeats(self) -> Bool {
  every i in 0..@members.size {
    every j in 0..i { @members[i].id != @members[j].id }
  }
}

pub type Census {
  supervisor: Int,
  pub readonly outsiders: Set<ProcessId>,
  known: List<ProcessId> = [],  // those that the last sample found, ancestors first
  listed: Set<Int> = Set(),     // all that the last sample looked for
  glimpsed: List<Stat> = [],
  stolen: Millis? = none,  // the machine's total, as of the last sample
}
  claim every id in @known { not @outsiders.has(id) }

// Call this before the job starts. Whatever is running already is an outsider, whoever /proc later
// says its parent is.
pub fn Census.new(supervisor: Int) -> Census {
  claim if succeeds {
    last read_each returned machine and every stat in machine { result.outsiders.has(stat.id) }
  }

  outsiders = Set.of(read_each(proc.pids()).map(stat => stat.id))
  Census { supervisor, outsiders, stolen: proc.stolen() }
}

pub fn Census.sample(edit self) -> Sample {
  claim identical(@outsiders, old @outsiders)

  claim if succeeds { result.has_no_repeats() }

  // Only the family is in a sample, and only the family is remembered for the next one.
  claim if succeeds {
    every stat in result.members { @known.has(stat.id) }
  }

  claim if succeeds {
    last Census.family_in returned family and every id in @known { family.has(id) }
  }

  // This comes first, so that no time is put down as stolen before the clock has counted it.
  newly_stolen = @newly_stolen()
  clock = JobClock.read()
  var pids = Set.of(proc.pids())
  pids.extend(@known.map(id => id.pid))
  supervisor = @own_stat()
  family = @family_in(read_each(pids.keys()), supervisor.id)

  // Now that the order is known, read them again. If a child were read before its parent, it could
  // be reaped in between, and its time would show in both.
  known = Set.of(@known)
  var members = List<Stat>(), found = List<ProcessId>(), is_exact = true

  for at, id in family {
    invariant every each in found { family[..at].has(each) }
    invariant every stat in members { found.has(stat.id) }
    invariant every i in 0..members.size {
      every j in 0..i { members[i].id != members[j].id }
    }

    match proc.stat(id.pid) {
      some(stat) if stat.id == id => {
        // One that's being reaped stays known, since it may only go in the middle of a later
        // sample.
        found.push(id)
        if stat.state is :being_reaped { is_exact = false } else { members.push(stat) }
      }
      else => if known.has(id) { is_exact = false }
    }
  }

  @known = found
  @listed = pids

  // If /proc doesn't say what was stolen, all of the clock's time may have been.
  stolen = newly_stolen else clock else 0
  Sample { supervisor, members, is_exact, glimpsed: replace(edit @glimpsed, []), clock, stolen }
}

pub fn Census.own_stat(self) -> Stat {
  proc.stat(@supervisor) else fail io.error("/proc/{@supervisor}/stat", :missing)
}

// Some kernels let the total go backward.
fn Census.newly_stolen(edit self) -> Millis? {
  earlier = replace(edit @stolen, proc.stolen())
  Millis.of((try @stolen) - (try earlier))
}

// A sample reads the whole machine before it reads a member, which takes longer than some savers
// live. This reads only the processes that are new since the last one.
pub fn Census.glance(edit self) {
  @glimpsed += read_each(proc.pids().filter(pid => not @listed.has(pid)))
}

// Returns the known members that remain, and then the new ones. An orphan is only ever adopted by
// one of its ancestors, so ancestors stay first.
fn Census.family_in(self, machine: [Stat], supervisor: ProcessId) -> List<ProcessId> {
  spec line = [supervisor] + result

  // No stranger gets in.
  claim every id in result { not @outsiders.has(id) }
  claim @is_descent(line, machine)

  // No member is lost or listed twice, and no child of one is missed.
  claim every stat in machine {
    if @known.has(stat.id) { line.has(stat.id) }
  }

  claim every i in 0..line.size {
    every j in 0..i { line[i] != line[j] }
  }

  claim every parent in line { @has_children(line, parent, machine) }

  present = Set.of(machine.map(stat => stat.id))
  by_parent = machine.group_by(stat => stat.parent)

  var family = Set.of([supervisor])
  family.extend(@known.filter(id => present.has(id)))
  var queue = family.keys(), next = 0
  while next < queue.size {
    invariant queue == family.keys() and queue.size > 0 and queue[0] == supervisor
    invariant @is_descent(queue, machine)
    invariant every stat in machine {
      if @known.has(stat.id) { queue.has(stat.id) }
    }

    invariant every i in 0..next { @has_children(queue, queue[i], machine) }

    parent = queue[next]
    next += 1
    children = by_parent.get(parent.pid) else continue
    for at, child in children {
      invariant queue == family.keys() and next <= queue.size and queue[next - 1] == parent
      invariant queue[0] == supervisor
      invariant @is_descent(queue, machine)
      invariant every stat in machine {
        if @known.has(stat.id) { queue.has(stat.id) }
      }

      invariant every i in 0..next - 1 { @has_children(queue, queue[i], machine) }
      invariant @has_children(queue, parent, children[..at])

      // An older process was the child of an earlier holder of the parent's process ID.
      is_member = child.id.start_time >= parent.start_time and not @outsiders.has(child.id)
      if is_member and not family.has(child.id) {
        prove machine.has(child) and is_child(child, queue[next - 1])
        family.add(child.id)
        queue.push(child.id)
      }
    }

    prove every stat in machine {
      if stat.parent == parent.pid { children.has(stat) }
    }
  }

  prove [supervisor] + queue[1..] == queue
  queue.split_off(1)
}

spec fn is_child(stat: Stat, parent: ProcessId) -> Bool {
  stat.parent == parent.pid and stat.id.start_time >= parent.start_time
}

// Each one after the first was a member already, or is the child of an earlier one.
spec fn Census.is_descent(self, line: [ProcessId], machine: [Stat]) -> Bool {
  every i in 1..line.size {
    not @outsiders.has(line[i])
      and (@known.has(line[i]) or any stat in machine {
        stat.id == line[i] and any j in 0..i { is_child(stat, line[j]) }
      })
  }
}

spec fn Census.has_children(self, line: [ProcessId], parent: ProcessId, machine: [Stat]) -> Bool {
  every stat in machine {
    if is_child(stat, parent) and not @outsiders.has(stat.id) { line.has(stat.id) }
  }
}

fn read_each(pids: [Int]) -> List<Stat> { pids.filter_map(pid => proc.stat(pid)) }

// When a job counts as saving. A short saver's time only shows in its parent's totals, where it
// can't be told from a worker's. So this goes by whether samples keep catching savers that
// are new, or that draw on the reserve.
import ./census { Sample }
import ./proc { Stat }
import ./units { ProcessId }

pub type Saving {
  // Those that have lately had a new saver below them, and for how many more samples that counts.
  // The supervisor stands for the whole job, for which a draw on the reserve counts too.
  samples_left: Map<ProcessId, Int> = Map(),
}
  claim every _, left in @samples_left { left > 0 }

pub fn Saving.new() -> Saving { Saving {} }

pub fn Saving.is_starting_savers(self, id: ProcessId) -> Bool {
  claim result == (@credit(id) > 0)

  @samples_left.has(id)
}

// For how many more samples of work a process counts as starting savers.
pub spec fn Saving.credit(self, id: ProcessId) -> Int { @samples_left.get(id) else 0 }

// A new saver counts for `patience` samples in which the job `has_worked`, which means that it used
// time outside its savers. So a script may wait for a saver, or between two. A saver that
// `has_drawn` on the reserve only counts for the job, since the script above it may be starting
// workers meanwhile.
pub fn Saving.advance(
  edit self,
  sample: Sample,
  new_savers: [Stat],
  has_drawn: Bool,
  has_worked: Bool,
  patience: Int,
) {
  spec family = [sample.supervisor] + sample.members
  spec above_savers = ancestors(new_savers, parents_in(sample))

  // Everyone above a new saver starts afresh, and the others lose a sample if any work was done.
  claim every stat in family {
    @credit(stat.id)
      == if above_savers.has(stat.id.pid) or (has_drawn and stat.id == sample.supervisor.id) {
        max(patience, 0)
      } else {
        max((old self).credit(stat.id) - if has_worked { 1 } else { 0 }, 0)
      }
  }

  // Those that have left the job don't count.
  claim every id: ProcessId {
    @credit(id) == 0 or any stat in family { stat.id == id }
  }

  // So nobody earns anything without a saver, and a new one's own parent always does.
  claim if new_savers.is_empty() and not has_drawn {
    every id: ProcessId {
      @credit(id) <= max((old self).credit(id) - if has_worked { 1 } else { 0 }, 0)
    }
  }

  claim every saver in new_savers {
    every stat in family {
      if stat.id.pid == saver.parent { @credit(stat.id) >= patience }
    }
  }

  starters = ancestors(new_savers, parents_in(sample))
  var samples_left = Map<ProcessId, Int>()
  for stat in [sample.supervisor] + sample.members {
    remaining = (@samples_left.get(stat.id) else 0) - if has_worked { 1 } else { 0 }
    is_renewed = starters.has(stat.id.pid) or (has_drawn and stat.id == sample.supervisor.id)
    left = if is_renewed { patience } else { remaining }
    if left > 0 { samples_left[stat.id] = left }
  }

  @samples_left = samples_left
}

// Returns the parent of each process that was seen, by process ID.
pub fn parents_in(sample: Sample) -> Map<Int, Int> {
  spec seen = sample.glimpsed + sample.members
  claim every stat in seen { result.has(stat.id.pid) }
  claim every pid, parent in result {
    any stat in seen { stat.id.pid == pid and stat.parent == parent }
  }

  Map.of(sample.glimpsed + sample.members, stat => (stat.id.pid, stat.parent))
}

// Returns the process IDs of the children's parents, and of the ancestors that `parents` leads to.
pub fn ancestors(children: [Stat], parents: Map<Int, Int>) -> Set<Int> {
  // It has all of them, and no others.
  claim has_ancestors(result, children, parents)
  claim result.is_empty() == children.is_empty()
  claim every others: Set<Int> {
    if has_ancestors(others, children, parents) {
      every pid in result { others.has(pid) }
    }
  }

  var found = Set<Int>()
  for at, child in children {
    invariant has_ancestors(found, children[..at], parents)
    invariant every others: Set<Int> {
      if has_ancestors(others, children, parents) {
        every each in found { others.has(each) }
      }
    }

    var pid = child.parent
    while not found.has(pid) {
      invariant every earlier in children[..=at] {
        found.has(earlier.parent) or earlier.parent == pid
      }

      invariant every each in found {
        if parents.get(each) is some(up) { found.has(up) or up == pid }
      }

      invariant every others: Set<Int> {
        if has_ancestors(others, children, parents) {
          others.has(pid) and every each in found { others.has(each) }
        }
      }

      found.add(pid)
      pid = parents.get(pid) else break
    }
  }

  found
}

pub spec fn has_ancestors(pids: Set<Int>, children: [Stat], parents: Map<Int, Int>) -> Bool {
  (every child in children { pids.has(child.parent) }) and every pid in pids {
    if parents.get(pid) is some(parent) { pids.has(parent) }
  }
}

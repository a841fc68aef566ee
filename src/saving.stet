// When a job counts as saving. A short saver's time only shows in its parent's totals, where it
// can't be told from a worker's. So this goes by whether samples keep catching new savers.
import ./census { Sample }
import ./proc { Stat }
import ./units { ProcessId }

pub type Saving {
  // Those that have lately had a new saver below them, and for how many more samples that counts.
  // The supervisor stands for the whole job.
  samples_left: Map<ProcessId, Int> = Map(),
}

pub fn Saving.new() -> Saving { Saving {} }

pub fn Saving.is_starting_savers(self, id: ProcessId) -> Bool { @samples_left.has(id) }

// A new saver counts for `patience` samples. Those in which the job used no time are left out, so
// that it may wait between savers.
pub fn Saving.advance(edit self, sample: Sample, new_savers: [Stat], is_idle: Bool, patience: Int) {
  starters = ancestors(new_savers, sample.glimpsed + sample.members)
  var samples_left = Map<ProcessId, Int>()
  for stat in [sample.supervisor] + sample.members {
    remaining = (@samples_left.get(stat.id) else 0) - if is_idle { 0 } else { 1 }
    left = if starters.has(stat.id.pid) { patience } else { remaining }
    if left > 0 { samples_left[stat.id] = left }
  }

  @samples_left = samples_left
}

// Returns the process IDs of the children's parents, and of the ancestors that `known` leads to.
fn ancestors(children: [Stat], known: [Stat]) -> Set<Int> {
  parents = Map.of(known, stat => (stat.id.pid, stat.parent))
  var found = Set<Int>()
  for child in children {
    var pid = child.parent
    while not found.has(pid) {
      found.add(pid)
      pid = parents.get(pid) else break
    }
  }

  found
}

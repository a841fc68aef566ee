// Decides when the work is given notice that its time is running out, and which members are told.
import ./census { Sample }
import ./ledger { Ledger }
import ./proc { Stat }
import ./units { ProcessId }

pub type Notice {
  pub readonly is_given: Bool = false,
  owed: Set<ProcessId> = Set(),  // were there when it fell due, and haven't had their turn yet
}

pub fn Notice.new() -> Notice { Notice {} }

// Returns the members to tell now, if they're listening. `ledger` has this sample's charges.
pub fn Notice.advance(edit self, ledger: Ledger, sample: Sample) -> List<Stat> {
  if not ledger.is_notice_due() { return [] }
  turns = sample.members.filter(stat => {
    stat.state is not :finished and (not @is_given or @owed.has(stat.id))
  })

  if not turns.is_empty() { @is_given = true }

  // A fresh fork may only have its parent's handler for a moment. If it's in the middle of an exec,
  // the signal would end the new program, so it waits for a later sample.
  @owed = Set.of(turns.filter(stat => stat.is_fresh_fork).map(stat => stat.id))
  turns.filter(stat => not stat.is_fresh_fork)
}

// Decides when the work is given notice that its time is running out, and which members are told.
import ./census { Sample }
import ./ledger { Ledger }
import ./proc { Stat }
import ./units { ProcessId }

// What has become of notice. It's `given` once anyone has been sent it.
pub type Delivery = not_due | unheard | given

pub type Notice {
  pub readonly delivery: Delivery = :not_due,
  owed: Set<ProcessId> = Set(),  // were there when it fell due, and haven't had their turn yet
}
  claim @delivery is not :not_due or @owed.is_empty()

pub fn Notice.new() -> Notice { Notice {} }

// Returns the members to tell now, if they're listening. `ledger` has this sample's charges.
pub fn Notice.advance(edit self, ledger: Ledger, sample: Sample) -> List<Stat> {
  spec unspent = ledger.common_free + ledger.grants.sum(grant => grant.common)
  spec is_due = ledger.terms.notice is some(time) and unspent <= time

  // It's settled by the first sample that finds it due with any of the work alive, and never
  // sooner.
  claim @has_fallen_due()
    == ((old self).has_fallen_due()
      or (is_due and any stat in sample.members { stat.state is not :finished }))
  claim is_due or result.is_empty()
  claim (@delivery is :given) == (old @delivery is :given)

  // Each of those members has its turn now, or as soon as it's no fresh fork. Nobody else has one.
  claim every stat in result { sample.members.has(stat) and (old self).may_tell(stat.id) }
  claim every stat in sample.members {
    if is_due and stat.state is not :finished and (old self).may_tell(stat.id) {
      if stat.is_fresh_fork { @may_tell(stat.id) } else { result.has(stat) }
    }
  }

  // Nobody has two turns, and a process that starts later has none.
  claim if sample.has_no_repeats() {
    result.all_distinct(stat => stat.id) and every stat in result { not @may_tell(stat.id) }
  }

  claim every id: ProcessId { (old self).may_tell(id) or not @may_tell(id) }
  claim if @has_fallen_due() and not (old self).has_fallen_due() {
    every id: ProcessId {
      not @may_tell(id) or any stat in sample.members { stat.id == id }
    }
  }

  if not ledger.is_notice_due() { return [] }
  turns = sample.members.filter(stat => {
    stat.state is not :finished and (@delivery is :not_due or @owed.has(stat.id))
  })

  prove every stat in turns { @may_tell(stat.id) }
  prove if sample.has_no_repeats() {
    sample.members.all_distinct(stat => stat.id) and turns.all_distinct(stat => stat.id)
  }

  if not turns.is_empty() and @delivery is :not_due { @delivery = :unheard }

  // A fresh fork may only have its parent's handler for a moment. If it's in the middle of an exec,
  // the signal would end the new program, so it waits for a later sample.
  @owed = Set.of(turns.filter(stat => stat.is_fresh_fork).map(stat => stat.id))
  prove every id in @owed {
    any stat in turns { stat.id == id and stat.is_fresh_fork }
  }

  turns.filter(stat => not stat.is_fresh_fork)
}

pub fn Notice.mark_given(edit self) { @delivery = :given }

pub spec fn Notice.has_fallen_due(self) -> Bool { @delivery is not :not_due }

spec fn Notice.may_tell(self, id: ProcessId) -> Bool { not @has_fallen_due() or @owed.has(id) }

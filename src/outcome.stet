// How the job ended, and the exit code that follows from that.
import ./job { Job, Status }
import ./ledger { Ledger }

// As in timeout(1).
const out_of_time: u8 = 124

pub data Outcome {
  status: Status,  // of the first process
  ledger: Ledger,
  stopped: List<Text>,       // for lack of time
  out_of_reach: List<Text>,  // couldn't be limited or signaled
  undercounted: List<Text>,  // parents whose children may have used more than was charged
}

pub fn Outcome.of(ended: Job, status: Status) -> Outcome {
  claim result.status == status and identical(result.ledger, ended.supervisor.ledger)
  claim result.stopped.is_empty() == ended.enforcer.stopped.is_empty()

  Outcome {
    status,
    ledger: ended.supervisor.ledger,
    stopped: ended.enforcer.stopped.values(),
    out_of_reach: ended.enforcer.out_of_reach.values(),
    undercounted: if ended.supervisor.tally.undercounted() is some(parent) { [parent] } else { [] },
  }
}

// An overrun alone doesn't count, since there can be one while the reserve is still free.
pub fn Outcome.exit_code(self) -> u8 {
  if @ledger.spent > @ledger.terms.budget or not @stopped.is_empty() { return out_of_time }
  @status.code()
}

// How the job ended, and the exit code that follows from that.
import ./job { Job }
import ./ledger { Ledger }
import ./notice { Delivery }
import ./status { OwnExit, Status }

// What became of the final command.
pub type Final = ended(Status) | no_time | not_runnable(Text)

pub data Outcome {
  status: Status,  // of the work's first process
  final: Final? = none,
  ledger: Ledger,
  stopped: List<Text>,       // for lack of time
  out_of_reach: List<Text>,  // couldn't be limited or signaled
  undercounted: List<Text>,  // parents whose children may have used more than was charged
  notice: Delivery = :not_due,
}

pub fn Outcome.of(ended: Job, status: Status) -> Outcome {
  claim result.status == status and identical(result.ledger, ended.supervisor.ledger)
  claim result.stopped.is_empty() == ended.enforcer.stopped.is_empty()
  claim result.notice == ended.notice.delivery

  Outcome {
    status,
    ledger: ended.supervisor.ledger,
    stopped: ended.enforcer.stopped.values(),
    out_of_reach: ended.enforcer.out_of_reach.values(),
    undercounted: if ended.supervisor.tally.meter.undercounted() is some(parent) {
      [parent]
    } else {
      []
    },
    notice: ended.notice.delivery,
  }
}

// Adds the final command's outcome, as a job of its own, to the work's.
pub fn Outcome.add_final(edit self, final: Outcome) {
  claim @status == old @status and @final == :ended(final.status)
  claim @ledger.terms == old @ledger.terms
    and @ledger.spent == old @ledger.spent + final.ledger.spent
  claim @ledger.overrun == old @ledger.overrun + max(final.ledger.spent - (old @ledger).left(), 0)
  claim @stopped == old @stopped + final.stopped
  claim @notice == old @notice

  @final = :ended(final.status)
  @ledger.settle_final(final.ledger.spent)
  @stopped += final.stopped
  @out_of_reach += final.out_of_reach
  @undercounted += final.undercounted
}

// An overrun alone doesn't count, since there can be one while the reserve is still free.
pub fn Outcome.exit_code(self) -> u8 {
  if @ledger.spent > @ledger.terms.budget or not @stopped.is_empty() {
    return OwnExit.out_of_time.code
  }

  final_code: u8 = match @final {
    none => 0
    some(:no_time) => return OwnExit.out_of_time.code
    some(:not_runnable(_)) => OwnExit.not_runnable.code
    some(:ended(status)) => status.code()
  }

  if @status is :exited(0) { final_code } else { @status.code() }
}

import ./ledger { Charge, Terms }
import ./units { Millis }

// The budget is a second, and half of it is reserved.
fn outcome_with(status: Status, spent: Millis, stopped: Size) -> Outcome {
  var ledger = Ledger(Terms { budget: 1000, reserve: 500, savers: [] })
  ledger.settle([Charge { payer: :children_of("sh"), amount: spent }])
  names = List.filled_by(stopped, i => "p{i}")
  Outcome { status, ledger, stopped: names, out_of_reach: [], undercounted: [] }
}

fn work_code(status: Status, spent: Millis, stopped: Size) -> u8 {
  outcome_with(status, spent, stopped).exit_code()
}

test work_code {
  :exited(7), 0, 0    => 7
  :killed(15), 0, 0   => 143
  :exited(7), 1000, 0 => 7
  :exited(0), 1001, 0 => 124
  :exited(0), 0, 1    => 124
}

fn code_with(work: Status, final: Final) -> u8 {
  Outcome { ..outcome_with(work, spent: 0, stopped: 0), final }.exit_code()
}

test code_with {
  :exited(0), :ended(:exited(0))  => 0
  :exited(0), :ended(:exited(5))  => 5
  :exited(0), :ended(:killed(9))  => 137
  :exited(7), :ended(:exited(5))  => 7
  :killed(15), :ended(:exited(0)) => 143
  :exited(7), :no_time            => 124
  :exited(0), :not_runnable("no") => 126
  :exited(7), :not_runnable("no") => 7
}

test "either part can run the job out of time" {
  (spent, stopped, code) = each((400, 0, 7), (401, 0, 124), (0, 1, 124))
  var outcome = outcome_with(:exited(7), spent: 600, stopped: 0)
  outcome.add_final(outcome_with(:exited(5), spent, stopped))
  expect outcome.exit_code() == code
}

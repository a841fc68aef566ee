import ./ledger { Charge, Terms }
import ./units { Millis }

// The budget is a second, and half of it is reserved.
fn outcome_with(status: Status, spent: Millis, stopped: Size) -> Outcome {
  var ledger = Ledger(Terms { budget: 1000, reserve: 500, savers: [] })
  ledger.settle([Charge { payer: :children_of("sh"), amount: spent }])
  names = List.filled_by(stopped, i => "p{i}")
  Outcome { status, ledger, stopped: names, out_of_reach: [], undercounted: [] }
}

fn work_code(status: Status, spent: Millis, stopped: Size) -> u8 {
  outcome_with(status, spent, stopped).exit_code()
}

test work_code {
  :exited(7), 0, 0    => 7
  :killed(15), 0, 0   => 143
  :exited(7), 1000, 0 => 7
  :exited(0), 1001, 0 => 124
  :exited(0), 0, 1    => 124
}

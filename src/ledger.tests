const sim: Payer = :process(ProcessId { pid: 10, start_time: 1 }, "sim")
const save: Payer = :process(ProcessId { pid: 11, start_time: 1 }, "save")

// Ten seconds, of which two are reserved for "save".
fn new_ledger() -> Ledger {
  Ledger(Terms { budget: 10_000, reserve: 2000, savers: ["save"] })
}

fn Ledger.spend(edit self, payer: Payer, amount: Millis) { @settle([Charge { payer, amount }]) }

test "a worker's overrun leaves the reserve whole" {
  var ledger = new_ledger()
  ledger.spend(sim, 8500)
  expect ledger.accounts[sim] == Account { common: 8000, overrun: 500 }
  expect (ledger.spent, ledger.free(), ledger.overrun) == (8500, 2000, 500)
}

test "a saver uses the common time, then the reserve, and then overruns" {
  var ledger = new_ledger()
  ledger.spend(save, 8000)
  expect ledger.reserve_free == 2000
  ledger.spend(save, 2100)
  expect ledger.accounts[save] == Account { common: 8000, reserve: 2000, overrun: 100 }
}

test "a saver's unseen children don't get the reserve" {
  var ledger = new_ledger()
  ledger.spend(:children_of("save"), 8100)
  expect (ledger.reserve_free, ledger.overrun) == (2000, 100)
}

test "the last of the common time goes to the worker, in either order" {
  var ledger = new_ledger()
  var charges = [Charge { payer: save, amount: 500 }, Charge { payer: sim, amount: 8000 }]
  if each(false, true) { charges.reverse() }
  ledger.settle(charges)
  expect (ledger.overrun, ledger.reserve_spent) == (0, 500)
}

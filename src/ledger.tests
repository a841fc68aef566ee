const sim: Payer = :process(ProcessId { pid: 10, start_time: 1 }, "sim")
const save: Payer = :process(ProcessId { pid: 11, start_time: 1 }, "save")

// Ten seconds, of which two are reserved for "save".
fn new_ledger() -> Ledger {
  Ledger(Terms { budget: 10_000, reserve: 2000, savers: ["save"] })
}

fn Ledger.spend(edit self, payer: Payer, amount: Millis) { @settle([Charge { payer, amount }]) }

test "a worker's overrun leaves the reserve whole" {
  var ledger = new_ledger()
  ledger.spend(sim, 8500)
  expect ledger.accounts[sim] == Account { common: 8000, overrun: 500 }
  expect (ledger.spent, ledger.free(), ledger.overrun) == (8500, 2000, 500)
}

test "a saver uses the common time, then the reserve, and then overruns" {
  var ledger = new_ledger()
  ledger.spend(save, 8000)
  expect ledger.reserve_free == 2000
  ledger.spend(save, 2100)
  expect ledger.accounts[save] == Account { common: 8000, reserve: 2000, overrun: 100 }
}

test "a saver's unseen children don't get the reserve" {
  var ledger = new_ledger()
  ledger.spend(:children_of("save"), 8100)
  expect (ledger.reserve_free, ledger.overrun) == (2000, 100)
}

test "the last of the common time goes to the worker, in either order" {
  var ledger = new_ledger()
  var charges = [Charge { payer: save, amount: 500 }, Charge { payer: sim, amount: 8000 }]
  if each(false, true) { charges.reverse() }
  ledger.settle(charges)
  expect (ledger.overrun, ledger.reserve_spent) == (0, 500)
}

fn Ledger.grant_both(edit self, amount: Millis) -> List<(Int, Int)> {
  @grant([Request { payer: sim, amount }, Request { payer: save, amount }])
  @grants.map(grant => (Int(grant.common), Int(grant.reserve)))
}

test "requests are met in full while there's time" {
  var ledger = new_ledger()
  expect ledger.grant_both(3000) == [(3000, 0), (3000, 0)]
  expect (ledger.granted(), ledger.free()) == (6000, 4000)
}

test "when time is short, only the saver is granted the reserve" {
  var ledger = new_ledger()
  ledger.spend(sim, 7000)
  expect ledger.grant_both(1500) == [(500, 0), (500, 1000)]
  ledger.spend(sim, 1000)
  expect ledger.grant_both(3000) == [(0, 0), (0, 2000)]
}

test "one process's unused grant pays for another's excess" {
  var ledger = new_ledger()
  _ = ledger.grant_both(4000)
  ledger.spend(sim, 7000)
  expect (ledger.granted(), ledger.free(), ledger.overrun) == (0, 3000, 0)
}

test "the final command uses the common time, then the reserve, and then overruns" {
  var ledger = new_ledger()
  ledger.spend(sim, 7000)
  expect ledger.final_terms().budget == 3000
  ledger.settle_final(3100)
  expect ledger.accounts[:final_command] == Account { common: 1000, reserve: 2000, overrun: 100 }
}

test "the final command has all that savers left of the reserve, however much the work overran" {
  var ledger = new_ledger()
  ledger.spend(sim, 50_000)
  ledger.spend(save, 500)
  expect ledger.final_terms().budget == 1500
  ledger.settle_final(1500)
  expect ledger.accounts[:final_command] == Account { reserve: 1500 }
  expect (ledger.free(), ledger.overrun) == (0, 42_000)
}

test "notice is due by the common time that's unspent, granted or not" {
  var ledger = Ledger(Terms { budget: 3000, reserve: 1000, savers: [], notice: 500 })
  ledger.spend(sim, 1499)
  ledger.grant([Request { payer: sim, amount: 2000 }])
  expect ledger.common_free == 0 and not ledger.is_notice_due()
  ledger.spend(sim, 1)
  expect ledger.is_notice_due()
}

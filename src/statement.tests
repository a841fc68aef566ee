import ./ledger { Charge, Terms }
import ./units { ProcessId }

fn used(name: Str, pid: Int, amount: Millis) -> Charge {
  Charge { payer: :process(ProcessId { pid, start_time: 0 }, name), amount }
}

fn statement_after(charges: [Charge]) -> Text {
  var ledger = Ledger(Terms { budget: 30_000, reserve: 2005, savers: ["save"] })
  ledger.settle(charges)
  statement(ledger)
}

test "the biggest users come first, and a crowd with one name is summed up" {
  workers = List.filled_by(7, i => used("sim", 20 + i, (i + 1) * 1000))
  others = [
    used("sh", 9, 0),
    used("save", 40, 1500),
    Charge { payer: :children_of("sh"), amount: 90 },
  ]
  expect statement_after(workers + others) == """
    Used by                          Seconds  From reserve  Overrun
    sim, 7 processes                  28.000             -    0.005
      pid 26                           7.000             -    0.005
      pid 25                           6.000             -        -
      pid 24                           5.000             -        -
      pid 23                           4.000             -        -
      pid 22                           3.000             -        -
      2 more                           3.000             -        -
    save, pid 40                       1.500         1.500        -
    children of sh, between samples    0.090             -    0.090
    Spent 29.590 + granted 0.000 + free 0.505 = budget 30.000 + overrun 0.095
    """
}

test "the final command has one row, even if a worker took its name" {
  var ledger = Ledger(Terms { budget: 3000, reserve: 2000, savers: [] })
  ledger.settle([used("final command", 9, 900)])
  ledger.settle_final(1500)
  expect statement(ledger) == """
    Used by               Seconds  From reserve  Overrun
    final command           1.500         1.400        -
    final command, pid 9    0.900             -        -
    Spent 2.400 + granted 0.000 + free 0.600 = budget 3.000 + overrun 0.000
    """
}

test "a process's name can't add a line or control the terminal" {
  text = statement_after([used("a\nSpent\u{1b}[2J", 9, 10)])
  expect text.lines().size == 3
  expect not text.contains("\u{1b}")
}

expect name_list(["sim", "gzip", "sim", "a\nb"]) == "sim (2), gzip, a\u{fffd}b"

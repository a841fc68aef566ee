// The final statement: who used the budget, and how the books balance.
import printf
import unicode
import ./ledger { Account, Ledger }
import ./units { Millis }

// How many of the processes that share a name get a row of their own.
const processes_per_name = 5

data Row { label: Text, account: Account }

// A name's total, and the rows to show below it.
data Section { total: Row, details: List<Row> = [] }

pub fn statement(ledger: Ledger) -> Text {
  var rows: List<List<Text>> = [["Used by", "Seconds", "From reserve", "Overrun"]]
  for section in sections(ledger).sorted_by(each => -each.total.account.total()) {
    for row in [section.total] + section.details { rows.push(cells(row)) }
  }

  unicode.format_table(rows, [:left, :right, :right, :right]) + balance(ledger)
}

// Lists each name once, as in "sim (3), gzip".
pub fn name_list(names: [Text]) -> Text {
  var counts = Map<Text, Int>()
  for name in names { counts.increment(printf.replace_control_chars(name)) }
  counts.map((name, count) => if count == 1 { "{name}" } else { "{name} ({count})" }).join(", ")
}

fn balance(ledger: Ledger) -> Text {
  held = "Spent {seconds(ledger.spent)} + granted {seconds(ledger.granted())}"
  owed = "budget {seconds(ledger.terms.budget)} + overrun {seconds(ledger.overrun)}"
  "{held} + free {seconds(ledger.free())} = {owed}"
}

fn sections(ledger: Ledger) -> List<Section> {
  var by_name = Map<Text, List<(Int, Account)>>(), found = List<Section>()
  for payer, account in ledger.accounts {
    match payer {
      :process(id, name) => by_name.get_or_insert(name, []).push((id.pid, account))
      :children_of(name) =>
        found.push(Section { total: Row { label: "children of {name}, between samples", account } })
      :final_command => found.push(Section { total: Row { label: "final command", account } })
    }
  }

  for name, processes in by_name { found.push(section_for(name, processes)) }
  found
}

fn section_for(name: Str, processes: [(Int, Account)]) -> Section {
  if processes is [(pid, account)] {
    return Section { total: Row { label: "{name}, pid {pid}", account } }
  }

  rows = processes
    .map(((pid, account)) => Row { label: "  pid {pid}", account })
    .sorted_by(row => -row.account.total())

  var details = copy rows.first_items(processes_per_name)
  rest = rows[details.size..]
  if not rest.is_empty() { details.push(sum_of(rest, "  {rest.size} more")) }
  Section { total: sum_of(rows, "{name}, {rows.size} processes"), details }
}

fn sum_of(rows: [Row], label: Str) -> Row {
  account = Account {
    common: rows.sum(row => row.account.common),
    reserve: rows.sum(row => row.account.reserve),
    overrun: rows.sum(row => row.account.overrun),
  }

  Row { label, account }
}

fn cells(row: Row) -> List<Text> {
  amounts = [row.account.total(), row.account.reserve, row.account.overrun]
  [row.label] + amounts.map(amount => if amount == 0 { "-" } else { seconds(amount) })
}

fn seconds(amount: Millis) -> Text { "{amount / 1000}.{(amount % 1000).zero_pad(3)}" }

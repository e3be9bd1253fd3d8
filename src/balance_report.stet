// Prints the balances. It's a part and not a module, since callers of the library use
// `ClientBalance.text`, and only a type's own module can give it a method.
part of balances

import unicode
import ./layout { Row, amount_line, amount_text, heading, table_with_totals }

// Returns the section that ends the client's statement.
pub fn ClientBalance.text(self) -> Text {
  var text = "\nYour balance\n"
    + amount_line("Due from what publishers have paid so far", @due)
    + amount_line("Already paid to you", @paid)
    + amount_line("To pay you now", @to_pay())
  if @advanced() > 0 { text += amount_line("Paid to you in advance", @advanced()) }
  if @to_recover() > 0 { text += amount_line("To be repaid by you", @to_recover()) }
  text
}

// Returns the agency's report.
pub fn report_text(found: Balances) -> Text {
  heading("Rebate balances")
    + "\n{rebates_table(found.publishers)}"
    + "\n{publishers_table(found.publishers)}"
    + "\n{clients_table(found.clients)}"
    + "\nWhere the cash received belongs\n"
    + amount_line("Due to clients so far", found.clients.sum(one => one.due))
    + amount_line("Kept by the agency", found.clients.sum(one => one.kept_by_agency))
    + amount_line("To refund to publishers", found.publishers.sum(one => one.to_refund))
    + amount_line("Received in all", found.publishers.sum(one => one.received))
}

fn rebates_table(publishers: [PublisherBalance]) -> Text {
  var rows: List<List<Text>> = [["Publisher", "Rebate", "Earned", "Collected"]]
  for one in publishers {
    for rebate in one.rebates {
      rows.push([
        one.publisher,
        rebate.name,
        amount_text(rebate.earned),
        amount_text(rebate.collected),
      ])
    }
  }

  unicode.format_table(rows, [:left, :left, :right, :right])
}

fn publishers_table(publishers: [PublisherBalance]) -> Text {
  table_with_totals(
    ["Publisher", "Earned", "Received", "To collect", "To refund"],
    publishers.map(one => Row {
      label: one.publisher,
      amounts: [one.earned, one.received, one.to_collect, one.to_refund],
    }),
  )
}

fn clients_table(all_clients: [ClientBalance]) -> Text {
  table_with_totals(
    ["Client", "Earned", "Due so far", "Paid", "To pay", "Advanced", "To recover"],
    all_clients.map(one => Row {
      label: one.client,
      amounts: [one.earned, one.due, one.paid, one.to_pay(), one.advanced(), one.to_recover()],
    }),
  )
}

// Each client's statement: what it gets from each rebate, and why.
import ./clients { Client }
import ./layout { amount_line, heading, percent_text, workings }
import ./money { Amount }
import ./payouts { Payout }
import ./settlement { Rebate, Settlement }

// A client's part in one rebate. `at` is the client's position in that rebate's lists.
pub data Entry { publisher: Str, rebate: read Rebate, at: Size }

pub data Statement { client: Str, entries: List<Entry> }

// Returns a statement for each client, with an entry for each rebate that it had spending in.
pub fn for_clients(all_clients: [Client], settlements: [Settlement]) -> List<Statement> {
  var by_client = Map<Str, Statement>()
  for client in all_clients {
    by_client[client.name] = Statement { client: client.name, entries: [] }
  }

  for settled in settlements {
    for at, name in settled.clients {
      edit statement = by_client.get(name) else panic("a settlement has only listed clients")
      for rebate in settled.rebates {
        entry = Entry { publisher: settled.publisher, rebate, at }
        if entry.has_spending() { statement.entries.push(entry) }
      }
    }
  }

  by_client.values()
}

fn Entry.has_spending(self) -> Bool {
  match @rebate {
    :base(base) => base.counted_by_client[@at] > 0
    :growth(grown) =>
      grown.change_by_client[@at].before > 0 or grown.change_by_client[@at].after > 0
  }
}

pub fn Entry.payout(self) -> read Payout { @rebate.distribution().payouts[@at] }

pub fn Statement.total(self, part: fn(Payout) -> Amount) -> Amount {
  @entries.sum(entry => part(entry.payout()))
}

pub fn Statement.text(self) -> Text {
  var text = heading("Rebate statement for {@client}")
  if @entries.is_empty() {
    text += "\nYou had no spending under any deal or growth bonus.\n"
  }

  for entry in @entries { text += "\n{entry.text()}" }
  text
    + "\nIn all\n"
    + amount_line("Kept by the agency", @total(payout => payout.kept_by_agency()))
    + amount_line("Payment to you", @total(payout => payout.payment))
    + amount_line("Free space for you", @total(payout => payout.space))
}

fn Entry.text(self) -> Text {
  payout = @payout()
  var text = workings(@publisher, @rebate)
  match @rebate {
    :base(base) => {
      text += amount_line("Your spending that counted", base.counted_by_client[@at])
      text += amount_line("Your spending that earned", payout.stake.basis)
    }
    :growth(grown) => {
      text += amount_line("Your spending in the baseline", grown.change_by_client[@at].before)
      text += amount_line("Your spending in the period", grown.change_by_client[@at].after)
      text += amount_line("Your increase", payout.stake.basis)
    }
  }

  text += amount_line("Your share of the cash", payout.share)
  if payout.fee > 0 {
    text += amount_line(
      "Less the agency's {percent_text(payout.stake.contract.agency_percent)}",
      payout.fee,
    )
  }

  if payout.replaced > 0 {
    text += amount_line("Less cash replaced by free space", payout.replaced)
  }

  text += amount_line("Payment to you", payout.payment)
  if payout.space > 0 { text += amount_line("Free space for you", payout.space) }
  text
}

// What each client and publisher should pay or be paid now, given the money that has already moved.
import ./cashbook { Cashbook, PaymentProblem }
import ./collection { PublisherBalance, collect }
import ./layout { amount_line }
import ./ledger { Ledger }
import ./money { Amount }
import ./payments { Payment }
import ./payouts { Payout }
import ./settlement { settle }
import ./statements { Statement }

pub type ClientBalance {
  pub readonly client: Text,
  pub readonly earned: Amount,          // Its statement's total payment.
  pub readonly due: Amount,             // What it's due from the cash that's been collected.
  pub readonly kept_by_agency: Amount,  // The rest of its part of that cash.
  pub readonly paid: Amount,
}

pub fn ClientBalance.to_pay(self) -> Amount { excess(@due, @paid) }

// What it was paid beyond what's due, and will be due once the publishers pay.
pub fn ClientBalance.advanced(self) -> Amount { excess(min(@paid, @earned), @due) }

pub fn ClientBalance.to_recover(self) -> Amount { excess(@paid, @earned) }

fn excess(amount: Amount, limit: Amount) -> Amount {
  if amount > limit { amount - limit } else { 0 }
}

// Returns the section that ends the client's statement.
pub fn ClientBalance.text(self) -> Text {
  var text = "\nYour balance\n"
    + amount_line("Due from what publishers have paid so far", @due)
    + amount_line("Already paid to you", @paid)
    + amount_line("To pay you now", @to_pay())
  if @advanced() > 0 { text += amount_line("Paid to you in advance", @advanced()) }
  if @to_recover() > 0 { text += amount_line("To be repaid by you", @to_recover()) }
  text
}

// Every publisher and client, in the order of the terms.
pub type Balances {
  pub readonly publishers: List<PublisherBalance>,
  pub readonly clients: List<ClientBalance>,
}

pub fn work_out(books: Ledger, moved: [Payment]) -> Balances fails PaymentProblem {
  cash = Cashbook.new(books.terms, moved)
  settlements = settle(books)
  publishers = List.filled_by(settlements.size, i => collect(settlements[i], cash.received[i]))
  whole = statements.for_clients(books.terms.clients, settlements)
  by_client = payouts_so_far(publishers).group_by(payout => payout.stake.client)
  all_clients = List.filled_by(whole.size, i => {
    client_balance(whole[i], by_client.get(whole[i].client) else [], cash.paid[i])
  })

  Balances { publishers, clients: all_clients }
}

fn payouts_so_far(publishers: [PublisherBalance]) -> List<Payout> {
  publishers.flat_map(publisher => publisher.rebates.flat_map(rebate => rebate.payouts))
}

// `so_far` is this client's payouts from the cash that's been collected.
fn client_balance(statement: Statement, so_far: [Payout], paid: Amount) -> ClientBalance {
  ClientBalance {
    client: statement.client,
    earned: statement.total(payout => payout.payment),
    due: so_far.sum(payout => payout.payment),
    kept_by_agency: so_far.sum(payout => payout.kept_by_agency()),
    paid,
  }
}

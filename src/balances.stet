// What each client and publisher should pay or be paid now, given the money that has already moved.
part balance_report, proofs/balances

import ./cashbook { Cashbook, PaymentProblem, Receipts, is_listed }
import ./collection { PublisherBalance, collect }
import ./ledger { Ledger, Publisher }
import ./money { Amount, excess }
import ./payments { Payment, net_paid, net_received, net_received_for }
import ./payouts { Part, Payout }
import ./settlement { Settlement, settle }
import ./statements { Statement }
import ./sums

pub type ClientBalance {
  pub readonly client: Text,
  pub readonly earned: Amount,          // Its statement's total payment.
  pub readonly due: Amount,             // What it's due from the cash that's been collected.
  pub readonly kept_by_agency: Amount,  // The rest of its part of that cash.
  pub readonly paid: Amount,
}
  claim @due <= @earned

pub fn ClientBalance.to_pay(self) -> Amount {
  claim result.units == max(@due.units - @paid.units, 0)

  excess(@due, @paid)
}

// What it was paid beyond what's due, and will be due once the publishers pay.
pub fn ClientBalance.advanced(self) -> Amount { excess(min(@paid, @earned), @due) }

pub fn ClientBalance.to_recover(self) -> Amount {
  claim result.units == max(@paid.units - @earned.units, 0)

  excess(@paid, @earned)
}

// Acting on a balance leaves the client with what it's due and any advance, and never with more
// than it earned. Nobody is both paid and asked to repay.
pub proof fn acting_on_a_balance_settles_it(balance: ClientBalance) {
  spec left_with = balance.paid.units + balance.to_pay().units - balance.to_recover().units
  claim left_with == balance.due.units + balance.advanced().units
  claim left_with <= balance.earned.units
  claim balance.to_pay() == 0 or balance.to_recover() == 0
}

// Every publisher and client, in the order of the terms.
pub type Balances {
  pub readonly publishers: List<PublisherBalance>,
  pub readonly clients: List<ClientBalance>,
}
  // Each client is due its own payouts from the collected cash.
  claim every client in @clients {
    client.due.units == cents_so_far(@publishers, client.client, :payment)
      and client.kept_by_agency.units
        == cents_so_far(@publishers, client.client, :fee)
          + cents_so_far(@publishers, client.client, :replaced)
  }

  // Every cent received is due to a client, kept by the agency, or to be refunded.
  claim @clients.sum(client => client.due.units + client.kept_by_agency.units)
      + @publishers.sum(publisher => publisher.to_refund.units)
    == @publishers.sum(publisher => publisher.received.units)

  // Once every publisher has paid in full, each client is due all that it earned.
  claim if @publishers.all(publisher => publisher.received >= publisher.earned) {
    every client in @clients { client.due == client.earned }
  }

spec fn cents_so_far(publishers: [PublisherBalance], client: Str, part: Part) -> Int {
  publishers.sum(
    publisher => publisher.rebates.sum(rebate => cents_for(rebate.payouts, client, part))
  )
}

spec fn cents_for(paid: [Payout], client: Str, part: Part) -> Int {
  paid.sum(payout => if payout.stake.client == client { payout.cents(part) } else { 0 })
}

pub fn work_out(books: Ledger, moved: [Payment]) -> Balances fails PaymentProblem {
  claim if succeeds {
    settle_with_balances(books, moved) returns both and identical(result, both.1)
  }

  (_, found) = settle_with_balances(books, moved)
  found
}

// Returns the settlements too, so that a caller who needs both doesn't settle the ledger again.
pub fn settle_with_balances(books: Ledger, moved: [Payment]) -> (List<Settlement>, Balances)
    fails PaymentProblem {
  claim if succeeds and settle(books) returns settlements { identical(result.0, settlements) }

  // Each party's row has its own payments, and no receipt is left out.
  claim if succeeds {
    result.1.publishers.size == books.terms.publishers.size
      and every at, publisher in books.terms.publishers {
        result.1.publishers[at].publisher == publisher.name
          and result.1.publishers[at].received.units == net_received(moved, publisher.name)
      }
  }

  claim if succeeds {
    result.1.clients.size == books.terms.clients.size and every at, client in books.terms.clients {
      result.1.clients[at].client == client.name
        and result.1.clients[at].paid.units == net_paid(moved, client.name)
    }
  }

  claim if succeeds {
    result.1.publishers.sum(publisher => publisher.received.units)
      == moved.sum(payment => payment.cents_received())
  }

  // The rebates and the earnings are the ones that `settle` gives.
  claim if succeeds
      and settle(books) returns settlements
      and Cashbook.new(books.terms, moved) returns cash {
    are_collected(result.1.publishers, settlements, cash.received)
      and every client in result.1.clients {
        client.earned.units
          == settlements.sum(settled => settled.cents_for(client.client, :payment))
      }
  }

  // The publishers' balances depend on no payments but the receipts.
  claim if succeeds {
    Cashbook.new(books.terms, moved) returns cash
      and identical(result.1.publishers, collect_all(settle(books), cash.received))
  }

  cash = Cashbook.new(books.terms, moved)
  settlements = settle(books)
  publishers = collect_all(settlements, cash.received)
  proof receipts_add_up(books, cash, moved)

  whole = statements.for_clients(books.terms.clients, settlements)
  prove every statement in whole { is_within_statement(publishers, statement) } by {
    due_is_within_earned(publishers, settlements, cash.received, statement)
  }

  proof only_clients_are_paid(publishers, settlements, cash.received, whole)
  all_clients = client_balances(whole, publishers, cash.paid)
  (settlements, Balances { publishers, clients: all_clients })
}

// What one client has been paid changes no other client's balance, and no publisher's.
pub proof fn paying_one_client_changes_no_other(
  books: Ledger,
  one: [Payment],
  other: [Payment],
  client: Str,
) {
  require not_paid_to(client, one) == not_paid_to(client, other)

  claim if work_out(books, one) returns first and work_out(books, other) returns second {
    identical(first.publishers, second.publishers)
      and first.clients.size == second.clients.size
      and every at, balance in first.clients {
        balance.client == client or balance == second.clients[at]
      }
  }

  other_totals_ignore(client, one)
  other_totals_ignore(client, other)
  if Cashbook.new(books.terms, one) returns first
      and Cashbook.new(books.terms, other) returns second {
    receipts_are_the_same(books, first, one, second, other)
  }
}

spec fn not_paid_to(client: Str, moved: [Payment]) -> [Payment] {
  moved.filter(payment => payment.party != client or payment.kind is :received | :refunded)
}

fn collect_all(settlements: [Settlement], received: [Receipts]) -> List<PublisherBalance> {
  require received.size == settlements.size

  claim are_collected(result, settlements, received)

  List.filled_by(settlements.size, i => collect(settlements[i], received[i]))
}

spec fn are_collected(
  publishers: [PublisherBalance],
  settlements: [Settlement],
  received: [Receipts],
) -> Bool {
  publishers.size == settlements.size == received.size
    and every at, publisher in publishers { publisher.is_for(settlements[at], received[at]) }
}

// `paid` has an amount for each statement.
fn client_balances(
  whole: [Statement],
  publishers: [PublisherBalance],
  paid: [Amount],
) -> List<ClientBalance> {
  proved require paid.size == whole.size, whole.all_distinct(statement => statement.client)
  proved require every statement in whole { is_within_statement(publishers, statement) }
  proved require pay_only(publishers, whole)

  claim result.size == whole.size and every at, one in result {
    one.client == whole[at].client
      and one.earned.units == whole[at].cents(:payment)
      and one.paid == paid[at]
      and one.due.units == cents_so_far(publishers, one.client, :payment)
      and one.kept_by_agency.units
        == cents_so_far(publishers, one.client, :fee)
          + cents_so_far(publishers, one.client, :replaced)
  }

  claim result.sum(one => one.due.units + one.kept_by_agency.units)
    == publishers.sum(publisher => publisher.received.units - publisher.to_refund.units)

  so_far = payouts_so_far(publishers)
  proof joined_payouts_are_listed(so_far, publishers, whole)
  by_client = so_far.group_by(payout => payout.stake.client)
  made = List.filled_by(whole.size, i => {
    own = by_client.get(whole[i].client) else []
    prove own == so_far.filter(payout => payout.stake.client == whole[i].client)
    prove every part: Part {
      own.sum(payout => payout.cents(part)) == cents_for(so_far, whole[i].client, part)
    }

    client_balance(whole[i], own, paid[i])
  })

  proof collected_cash_adds_up(made, so_far)
  made
}

fn payouts_so_far(publishers: [PublisherBalance]) -> List<Payout> {
  claim are_joined(result, publishers)

  var joined = List<Payout>()
  for at, publisher in publishers {
    invariant are_joined(joined, publishers[..at])

    joined += payouts_from(publisher)
  }

  joined
}

fn payouts_from(publisher: PublisherBalance) -> List<Payout> {
  claim every client: Text {
    every part: Part {
      cents_for(result, client, part)
        == publisher.rebates.sum(rebate => cents_for(rebate.payouts, client, part))
    }
  }

  claim result.sum(payout => payout.share.units)
    == publisher.rebates.sum(rebate => rebate.collected.units)
  claim every payout in result { is_paid_by(publisher, payout.stake.client) }

  var joined = List<Payout>()
  for rebate in publisher.rebates { joined += rebate.payouts }

  joined
}

// `so_far` is this client's payouts from the cash that's been collected.
fn client_balance(statement: Statement, so_far: [Payout], paid: Amount) -> ClientBalance {
  proved require so_far.sum(payout => payout.cents(:payment)) <= statement.cents(:payment)

  claim result.client == statement.client and result.paid == paid
  claim result.earned.units == statement.cents(:payment)
  claim result.due.units == so_far.sum(payout => payout.cents(:payment))
  claim result.kept_by_agency.units
    == so_far.sum(payout => payout.cents(:fee)) + so_far.sum(payout => payout.cents(:replaced))

  ClientBalance {
    client: statement.client,
    earned: statement.total(payout => payout.payment),
    due: so_far.sum(payout => payout.payment),
    kept_by_agency: so_far.sum(payout => payout.kept_by_agency()),
    paid,
  }
}

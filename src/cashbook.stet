// Checks the payments against the terms, and adds them up for each publisher and client.
import unicode
import ./ledger { Publisher, Terms }
import ./money { Amount }
import ./payments { Payment, PaymentKind }

pub type PaymentProblem =
  | repeated_payment(Text)
  | unknown_publisher(payment: Text, party: Text)
  | unknown_client(payment: Text, party: Text)
  | unknown_rebate(payment: Text, publisher: Text, rebate: Text)
  | rebate_for_client(payment: Text)
  | refunded_too_much(publisher: Text, rebate: Text?)
  | recovered_too_much(client: Text)
  | too_large

PaymentProblem is Shown {
  fn text(self) -> Text {
    match self {
      :repeated_payment(id) => "payment \"{id}\" is listed twice"
      :unknown_publisher(id, party) =>
        "payment \"{id}\" has \"{party}\", which isn't a listed publisher"
      :unknown_client(id, party) => "payment \"{id}\" has \"{party}\", which isn't a listed client"
      :unknown_rebate(id, publisher, rebate) =>
        "payment \"{id}\" has \"{rebate}\", which isn't a deal or bonus of \"{publisher}\""
      :rebate_for_client(id) => "payment \"{id}\" is a client's, so it can't name a rebate"
      :refunded_too_much(publisher, rebate) => {
        rows = if rebate is some(name) { "for \"{name}\"" } else { "with no rebate named" }
        "more was refunded to \"{publisher}\" than was received from it {rows}"
      }
      :recovered_too_much(client) => "more was recovered from \"{client}\" than was paid to it"
      :too_large => "the payments are too large to be added up"
    }
  }
}

// What one publisher has paid, net of refunds. `named` has an amount for each deal and then each
// bonus.
pub data Receipts { named: List<Amount>, unnamed: Amount }

pub fn Receipts.total(self) -> Amount { @named.sum() + @unnamed }

// The net amount that has moved for each publisher and each client, in the order of the terms.
pub data Cashbook { received: List<Receipts>, paid: List<Amount> }

pub fn Cashbook.new(terms: Terms, moved: [Payment]) -> Cashbook fails PaymentProblem {
  check_rows(terms, moved)
  check_size(moved)

  by_party = moved.group_by(payment => payment.party)
  Cashbook {
    received: terms.publishers.map(one => received_from(one, by_party.get(one.name) else [])),
    paid: terms.clients.map(client => paid_to(client.name, by_party.get(client.name) else [])),
  }
}

fn check_rows(terms: Terms, moved: [Payment]) fails PaymentProblem {
  client_names = Set.of(terms.clients.map(client => client.name))
  rebates_by_publisher = Map.of(terms.publishers, one => (one.name, one.rebate_names()))
  var ids = Set<Text>()
  for Payment { id, kind, party, rebate, .. } in moved {
    if not ids.add(unicode.trim(id)) { fail :repeated_payment(id) }
    match kind {
      :received | :refunded => {
        rebate_names = rebates_by_publisher.get(party) else fail :unknown_publisher(id, party)
        if rebate is some(name) and not rebate_names.any(listed => listed == name) {
          fail :unknown_rebate(id, party, name)
        }
      }
      :paid | :recovered => {
        if not client_names.has(party) { fail :unknown_client(id, party) }
        if rebate is not none { fail :rebate_for_client(id) }
      }
    }
  }
}

// Any total of payments that's worked out later is at most that of one kind.
fn check_size(moved: [Payment]) fails PaymentProblem {
  for kind in PaymentKind.all {
    cents = moved.sum(payment => if payment.kind == kind { i128(payment.amount.units) } else { 0 })
    if cents > Int.max_value() { fail :too_large }
  }
}

// Here and in `paid_to`, `rows` has every payment whose party has this name. A client and a
// publisher may share a name, so some of them can be the other's.
fn received_from(publisher: Publisher, rows: [Payment]) -> Receipts fails PaymentProblem {
  Receipts {
    named: publisher.rebate_names().map(name => received_for(publisher.name, name, rows)),
    unnamed: received_for(publisher.name, none, rows),
  }
}

fn received_for(publisher: Str, rebate: Text?, rows: [Payment]) -> Amount fails PaymentProblem {
  Amount.of(total(rows, :received, rebate) - total(rows, :refunded, rebate))
    else fail :refunded_too_much(publisher, rebate)
}

fn paid_to(client: Str, rows: [Payment]) -> Amount fails PaymentProblem {
  Amount.of(total(rows, :paid, none) - total(rows, :recovered, none))
    else fail :recovered_too_much(client)
}

fn total(rows: [Payment], kind: PaymentKind, rebate: Text?) -> Amount {
  rows.sum(row => if row.kind == kind and row.rebate == rebate { row.amount } else { 0 })
}

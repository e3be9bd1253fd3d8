// Checks the payments against the terms, and adds them up for each publisher and client.
import unicode
import ./clients { Name }
import ./ledger { Publisher, Terms }
import ./money { Amount }
import ./payments { Payment, PaymentKind, net_paid, net_received_for }

pub type PaymentProblem =
  | repeated_payment(Text)
  | unknown_publisher(payment: Text, party: Text)
  | unknown_client(payment: Text, party: Text)
  | unknown_rebate(payment: Text, publisher: Text, rebate: Text)
  | rebate_for_client(payment: Text)
  | refunded_too_much(publisher: Text, rebate: Text?)
  | recovered_too_much(client: Text)
  | too_large

PaymentProblem is Shown {
  fn text(self) -> Text {
    match self {
      :repeated_payment(id) => "payment \"{id}\" is listed twice"
      :unknown_publisher(id, party) =>
        "payment \"{id}\" has \"{party}\", which isn't a listed publisher"
      :unknown_client(id, party) => "payment \"{id}\" has \"{party}\", which isn't a listed client"
      :unknown_rebate(id, publisher, rebate) =>
        "payment \"{id}\" has \"{rebate}\", which isn't a deal or bonus of \"{publisher}\""
      :rebate_for_client(id) => "payment \"{id}\" is a client's, so it can't name a rebate"
      :refunded_too_much(publisher, rebate) => {
        rows = if rebate is some(name) { "for \"{name}\"" } else { "with no rebate named" }
        "more was refunded to \"{publisher}\" than was received from it {rows}"
      }
      :recovered_too_much(client) => "more was recovered from \"{client}\" than was paid to it"
      :too_large => "the payments are too large to be added up"
    }
  }
}

// What one publisher has paid, net of refunds. `named` has an amount for each deal and then each
// bonus.
pub data Receipts { named: List<Amount>, unnamed: Amount }

pub fn Receipts.total(self) -> Amount { @named.sum() + @unnamed }

// The net amount that has moved for each publisher and each client, in the order of the terms.
pub data Cashbook { received: List<Receipts>, paid: List<Amount> }

pub spec fn Receipts.cents(self) -> Int { @named.sum(amount => amount.units) + @unnamed.units }

pub spec fn Receipts.are_from(self, publisher: Publisher, moved: [Payment]) -> Bool {
  @unnamed.units == net_received_for(moved, publisher.name, none)
    and @named.size == publisher.listed_rebates().size
    and every at, name in publisher.listed_rebates() {
      @named[at].units == net_received_for(moved, publisher.name, name)
    }
}

pub spec fn Cashbook.adds_up(self, terms: Terms, moved: [Payment]) -> Bool {
  @received.size == terms.publishers.size
    and @paid.size == terms.clients.size
    and every at, publisher in terms.publishers { @received[at].are_from(publisher, moved) }
    and every at, client in terms.clients { @paid[at].units == net_paid(moved, client.name) }
}

// Says that the payment's party is listed, and that any rebate which it names is that publisher's.
pub spec fn is_listed(payment: Payment, terms: Terms) -> Bool {
  if payment.kind is :paid | :recovered {
    return payment.rebate is none and terms.clients.any(client => client.name == payment.party)
  }

  terms.publishers.any(publisher => {
    publisher.name == payment.party
      and (payment.rebate is not some(name)
        or publisher.listed_rebates().any(listed => listed == name))
  })
}

pub fn Cashbook.new(terms: Terms, moved: [Payment]) -> Cashbook fails PaymentProblem {
  claim if succeeds { result.adds_up(terms, moved) }
  claim if succeeds { moved.all_distinct(payment => unicode.trim(payment.id)) }
  claim if succeeds {
    every payment in moved { is_listed(payment, terms) }
  }

  check_rows(terms, moved)
  check_size(moved)

  by_party = moved.group_by(payment => payment.party)
  Cashbook {
    received: terms.publishers.map(one => received_from(one, by_party.get(one.name) else [])),
    paid: terms.clients.map(client => paid_to(client.name, by_party.get(client.name) else [])),
  }
}

fn check_rows(terms: Terms, moved: [Payment]) fails PaymentProblem {
  claim if succeeds { moved.all_distinct(payment => unicode.trim(payment.id)) }
  claim if succeeds {
    every payment in moved { is_listed(payment, terms) }
  }

  client_names = Set.of(terms.clients.map(client => client.name))
  rebates_by_publisher = rebate_names_by_publisher(terms.publishers)
  var ids = Set<Text>()
  for at, Payment { id, kind, party, rebate, .. } in moved {
    invariant moved[..at].all_distinct(earlier => unicode.trim(earlier.id))
    invariant every earlier in moved[..at] {
      ids.has(unicode.trim(earlier.id)) and is_listed(earlier, terms)
    }

    if not ids.add(unicode.trim(id)) { fail :repeated_payment(id) }
    match kind {
      :received | :refunded => {
        rebate_names = rebates_by_publisher.get(party) else fail :unknown_publisher(id, party)
        if rebate is some(name) and not rebate_names.has(name) {
          fail :unknown_rebate(id, party, name)
        }
      }
      :paid | :recovered => {
        if not client_names.has(party) { fail :unknown_client(id, party) }
        if rebate is not none { fail :rebate_for_client(id) }
      }
    }
  }
}

fn rebate_names_by_publisher(publishers: [Publisher]) -> Map<Text, Set<Name>> {
  claim every party, names in result {
    any publisher in publishers {
      publisher.name == party
        and every name in names { publisher.listed_rebates().any(listed => listed == name) }
    }
  }

  var found = Map<Text, Set<Name>>()
  for publisher in publishers { found[publisher.name] = Set.of(publisher.rebate_names()) }
  found
}

// Any total of payments that's worked out later is at most that of one kind.
fn check_size(moved: [Payment]) fails PaymentProblem {
  for kind in PaymentKind.all {
    cents = moved.sum(payment => if payment.kind == kind { i128(payment.amount.units) } else { 0 })
    if cents > Int.max_value() { fail :too_large }
  }
}

// Here and in `paid_to`, `rows` has every payment whose party has this name. A client and a
// publisher may share a name, so some of them can be the other's.
fn received_from(publisher: Publisher, rows: [Payment]) -> Receipts fails PaymentProblem {
  claim if succeeds and rows.all(row => row.party == publisher.name) {
    result.are_from(publisher, rows)
  }

  by_rebate = rows.group_by(row => row.rebate)
  prove every rebate: Text? {
    (by_rebate.get(rebate) else []).sum(row => row.cents_received())
      == rows.sum(row => if row.rebate == rebate { row.cents_received() } else { 0 })
  } by {
    prove (by_rebate.get(rebate) else []) == rows.filter(row => row.rebate == rebate)
  }

  named = publisher.rebate_names().map(name => {
    received_for(publisher.name, name, by_rebate.get(name) else [])
  })

  Receipts { named, unnamed: received_for(publisher.name, none, by_rebate.get(none) else []) }
}

// `rows` has the publisher's payments that name this rebate, or those that name none.
fn received_for(publisher: Str, rebate: Text?, rows: [Payment]) -> Amount fails PaymentProblem {
  claim if succeeds { result.units == rows.sum(row => row.cents_received()) }

  Amount.of(total(rows, :received) - total(rows, :refunded))
    else fail :refunded_too_much(publisher, rebate)
}

fn paid_to(client: Str, rows: [Payment]) -> Amount fails PaymentProblem {
  claim if succeeds { result.units == rows.sum(row => row.cents_paid()) }

  Amount.of(total(rows, :paid) - total(rows, :recovered)) else fail :recovered_too_much(client)
}

fn total(rows: [Payment], kind: PaymentKind) -> Amount {
  rows.sum(row => if row.kind == kind { row.amount } else { 0 })
}

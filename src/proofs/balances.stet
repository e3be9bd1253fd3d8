// The lemmas behind the claims about balances.
part of balances

// ## Receipts

proof fn publisher_receipts_add_up(receipts: Receipts, publisher: Publisher, moved: [Payment]) {
  spec names = publisher.listed_rebates()

  require receipts.are_from(publisher, moved), names.all_distinct(name => name)
  require every one in moved {
    if one.party == publisher.name and one.rebate is some(name) {
      names.any(listed => listed == name)
    }
  }

  claim receipts.cents() == net_received(moved, publisher.name)

  named = moved.filter(one => one.party == publisher.name and one.rebate is not none)
  sums.sum_by_owner(
    names,
    named,
    (name, one) => one.rebate == name,
    name => net_received_for(moved, publisher.name, name),
    one => one.cents_received(),
  )
}

proof fn receipts_add_up(books: Ledger, cash: Cashbook, moved: [Payment]) {
  spec publishers = books.terms.publishers

  require cash.adds_up(books.terms, moved), every one in moved { is_listed(one, books.terms) }

  claim every at, publisher in publishers {
    cash.received[at].cents() == net_received(moved, publisher.name)
  }

  claim publishers.sum(publisher => net_received(moved, publisher.name))
    == moved.sum(one => one.cents_received())

  prove every at, publisher in publishers {
    cash.received[at].cents() == net_received(moved, publisher.name)
  } by {
    publisher_receipts_add_up(cash.received[at], publisher, moved)
  }

  sums.sum_by_owner(
    publishers,
    moved.filter(one => one.kind is :received | :refunded),
    (publisher, one) => one.party == publisher.name,
    publisher => net_received(moved, publisher.name),
    one => one.cents_received(),
  )
}

// ## What's due

proof fn due_from_publisher(
  publisher: PublisherBalance,
  settled: Settlement,
  receipts: Receipts,
  client: Str,
) {
  spec due = publisher.rebates.sum(rebate => cents_for(rebate.payouts, client, :payment))

  require publisher.is_for(settled, receipts)

  claim due <= settled.cents_for(client, :payment)
  claim if publisher.received >= publisher.earned { due == settled.cents_for(client, :payment) }

  prove every at, rebate in publisher.rebates {
    cents_for(rebate.payouts, client, :payment) <= settled.rebates[at].cents_for(client, :payment)
  }

  if publisher.received >= publisher.earned {
    prove every rebate in publisher.rebates { rebate.collected == rebate.earned }
    prove every at, rebate in publisher.rebates {
      cents_for(rebate.payouts, client, :payment) == settled.rebates[at].cents_for(client, :payment)
    }
  }
}

spec fn is_within_statement(publishers: [PublisherBalance], statement: Statement) -> Bool {
  due = cents_so_far(publishers, statement.client, :payment)
  due <= statement.cents(:payment)
    and (due == statement.cents(:payment) or publishers.any(one => one.received < one.earned))
}

proof fn due_is_within_earned(
  publishers: [PublisherBalance],
  settlements: [Settlement],
  received: [Receipts],
  statement: Statement,
) {
  require are_collected(publishers, settlements, received), statement.is_complete(settlements)

  claim is_within_statement(publishers, statement)

  client = statement.client
  prove every at, publisher in publishers {
    own = publisher.rebates.sum(rebate => cents_for(rebate.payouts, client, :payment))
    whole = settlements[at].cents_for(client, :payment)
    own <= whole and (publisher.received < publisher.earned or own == whole)
  } by {
    due_from_publisher(publisher, settlements[at], received[at], client)
  }
}

proof fn collected_cash_adds_up(all_clients: [ClientBalance], so_far: [Payout]) {
  require all_clients.all_distinct(one => one.client)
  require every payout in so_far { all_clients.any(one => one.client == payout.stake.client) }
  require every one in all_clients {
    one.due.units == cents_for(so_far, one.client, :payment)
      and one.kept_by_agency.units
        == cents_for(so_far, one.client, :fee) + cents_for(so_far, one.client, :replaced)
  }

  claim all_clients.sum(one => one.due.units + one.kept_by_agency.units)
    == so_far.sum(payout => payout.share.units)

  sums.sum_by_owner(
    all_clients,
    so_far,
    (one, payout) => payout.stake.client == one.client,
    one => one.due.units + one.kept_by_agency.units,
    payout => payout.share.units,
  )
}

spec fn is_paid_by(publisher: PublisherBalance, client: Str) -> Bool {
  publisher.rebates.any(rebate => rebate.payouts.any(payout => payout.stake.client == client))
}

spec fn are_joined(so_far: [Payout], publishers: [PublisherBalance]) -> Bool {
  so_far.sum(payout => payout.share.units)
      == publishers.sum(publisher => publisher.received.units - publisher.to_refund.units)
    and every client: Text {
      every part: Part {
        cents_for(so_far, client, part) == cents_so_far(publishers, client, part)
      }
    }
    and every payout in so_far {
      publishers.any(publisher => is_paid_by(publisher, payout.stake.client))
    }
}

spec fn pay_only(publishers: [PublisherBalance], whole: [Statement]) -> Bool {
  every publisher in publishers {
    every rebate in publisher.rebates {
      every payout in rebate.payouts {
        whole.any(statement => statement.client == payout.stake.client)
      }
    }
  }
}

proof fn joined_payouts_are_listed(
  so_far: [Payout],
  publishers: [PublisherBalance],
  whole: [Statement],
) {
  require are_joined(so_far, publishers), pay_only(publishers, whole)

  claim every payout in so_far {
    whole.any(statement => statement.client == payout.stake.client)
  }
}

proof fn only_clients_are_paid(
  publishers: [PublisherBalance],
  settlements: [Settlement],
  received: [Receipts],
  whole: [Statement],
) {
  require are_collected(publishers, settlements, received)
  require every settled in settlements {
    every name in settled.clients { whole.any(statement => statement.client == name) }
  }

  claim pay_only(publishers, whole)
}

// ## One client's payments

proof fn other_totals_ignore(client: Str, moved: [Payment]) {
  spec rest = not_paid_to(client, moved)

  claim every name: Text {
    name == client or net_paid(moved, name) == net_paid(rest, name)
  }

  claim every name: Text {
    every rebate: Text? {
      net_received_for(moved, name, rebate) == net_received_for(rest, name, rebate)
    }
  }
}

proof fn receipts_are_the_same(
  books: Ledger,
  first: Cashbook,
  one: [Payment],
  second: Cashbook,
  other: [Payment],
) {
  require first.adds_up(books.terms, one), second.adds_up(books.terms, other)
  require every name: Text {
    every rebate: Text? {
      net_received_for(one, name, rebate) == net_received_for(other, name, rebate)
    }
  }

  claim identical(first.received, second.received)
}

// The lemmas behind the claims about settlements.
part of settlement

// ## Finding payouts by position and by name

pub proof fn position_finds_the_client(rebate: Rebate, names: [Text], at: Int, part: Part) {
  require rebate.is_paid_to(names), names.all_distinct(name => name), 0 <= at < names.size

  claim rebate.cents_for(names[at], part) == rebate.distribution().payouts[at].cents(part)
}

proof fn shares_add_up_in_rebate(rebate: Rebate, names: [Text]) {
  require rebate.is_paid_to(names), names.all_distinct(name => name)

  claim names.sum(name => rebate.share_for(name)) == rebate.distribution().earned.cash.units

  paid = rebate.distribution().payouts
  prove every at, name in names {
    rebate.share_for(name) == paid[at].payment.units + paid[at].fee.units + paid[at].replaced.units
  }
}

pub proof fn shares_add_up(settled: Settlement) {
  claim settled.clients.sum(name => settled.share_for(name)) == settled.cents_owed()

  prove every rebate in settled.rebates {
    rebate.distribution().earned.cash.units == settled.clients.sum(name => rebate.share_for(name))
  } by {
    shares_add_up_in_rebate(rebate, settled.clients)
  }

  sum_by_rows_or_columns(
    settled.clients,
    settled.rebates,
    (name, rebate) => rebate.share_for(name),
    name => settled.share_for(name),
    rebate => rebate.distribution().earned.cash.units,
  )
}

// ## Following the rules
// The code works account by account, and src/rules.stet works on a publisher's bookings as a whole.

spec fn delivered(booked: [Booking]) -> [Booking] {
  booked.filter(booking => booking.status is :delivered)
}

// Each booking is in exactly one account, which is its client's.
spec fn are_accounts_of(accounts: [Account], booked: [Booking]) -> Bool {
  accounts.all_distinct(account => account.client)
    and every account in accounts {
      account.bookings == booked.filter(booking => booking.client == account.client)
    }
    and every booking in booked { accounts.any(account => account.client == booking.client) }
}

proof fn account_adds_up(client: Str, booked: [Booking], is_included: fn(Booking) -> Bool) {
  claim booked.filter(booking => booking.client == client).sum(booking => {
    cents_if(booking.status is :delivered and is_included(booking), booking)
  })
    == delivered(booked).sum(booking => {
      cents_if(booking.client == client and is_included(booking), booking)
    })
}

// `of_account` adds up the delivered bookings that `is_included` chooses.
proof fn accounts_add_up(
  accounts: [Account],
  booked: [Booking],
  is_included: fn(Booking) -> Bool,
  of_account: fn(Account) -> Int,
) {
  require are_accounts_of(accounts, booked)
  require every account in accounts {
    of_account(account) == account.bookings.sum(booking => {
      cents_if(booking.status is :delivered and is_included(booking), booking)
    })
  }

  claim every account in accounts {
    of_account(account) == delivered(booked).sum(booking => {
      cents_if(booking.client == account.client and is_included(booking), booking)
    })
  }

  claim accounts.sum(of_account)
    == delivered(booked).sum(booking => cents_if(is_included(booking), booking))

  prove every account in accounts {
    of_account(account) == delivered(booked).sum(booking => {
      cents_if(booking.client == account.client and is_included(booking), booking)
    })
  } by {
    account_adds_up(account.client, booked, is_included)
  }

  sums.sum_by_owner(
    accounts,
    delivered(booked),
    (account, booking) => booking.client == account.client,
    of_account,
    booking => cents_if(is_included(booking), booking),
  )
}

spec fn are_standings(standings: [Standing], all_deals: [Deal], accounts: [Account]) -> Bool {
  standings.size == all_deals.size
    and every at, found in standings { found.deal == all_deals[at] and found.is_for(accounts) }
}

internal spec fn Settlement.is_for(self, publisher: Publisher, accounts: [Account]) -> Bool {
  @publisher == publisher.name
    and @clients == accounts.map(account => account.client)
    and are_standings(@standings, publisher.deals, accounts)
    and @rebates.size == publisher.deals.size + publisher.growth_bonuses.size
    and are_base_rebates(@rebates[..@standings.size], @standings, accounts)
    and are_bonuses(@rebates[@standings.size..], publisher.growth_bonuses, accounts)
}

proof fn standing_follows_rules(found: Standing, accounts: [Account], booked: [Booking]) {
  require are_accounts_of(accounts, booked), found.is_for(accounts)

  claim found.counted.units == rules.counted(found.deal, delivered(booked))
  claim found.is_paying == rules.pays(found.deal, delivered(booked))

  accounts_add_up(
    accounts,
    booked,
    booking => rules.counts(found.deal, booking),
    account => counted_in(found.deal, account),
  )
}

spec fn follow_rules(standings: [Standing], all_deals: [Deal], live: [Booking]) -> Bool {
  standings.size == all_deals.size and every at, found in standings {
    found.deal == all_deals[at]
      and found.counted.units == rules.counted(all_deals[at], live)
      and found.is_paying == rules.pays(all_deals[at], live)
  }
}

proof fn earning_follows_rules(
  standings: [Standing],
  all_deals: [Deal],
  at: Int,
  live: [Booking],
  booking: Booking,
) {
  require follow_rules(standings, all_deals, live), 0 <= at < standings.size

  claim is_earning(standings, at, booking)
    == (booking.status is :delivered and rules.earns(all_deals, at, live, booking))
}

proof fn base_rebate_follows_rules(
  rebate: BaseRebate,
  standings: [Standing],
  all_deals: [Deal],
  at: Int,
  accounts: [Account],
  booked: [Booking],
) {
  require are_accounts_of(accounts, booked), are_standings(standings, all_deals, accounts)
  require 0 <= at < standings.size, rebate.standing == standings[at]
  require rebate.is_for(standings, at, accounts)

  claim rules.is_rebate_of(:base(rebate), all_deals, at, delivered(booked))

  live = delivered(booked)
  prove every position, found in standings {
    found.counted.units == rules.counted(all_deals[position], live)
      and found.is_paying == rules.pays(all_deals[position], live)
  } by {
    standing_follows_rules(found, accounts, booked)
  }

  prove every booking: Booking {
    is_earning(standings, at, booking)
      == (booking.status is :delivered and rules.earns(all_deals, at, live, booking))
  } by {
    earning_follows_rules(standings, all_deals, at, live, booking)
  }

  accounts_add_up(
    accounts,
    booked,
    booking => rules.earns(all_deals, at, live, booking),
    account => earning_in(standings, at, account),
  )
}

proof fn growth_rebate_follows_rules(rebate: GrowthRebate, accounts: [Account], booked: [Booking]) {
  require are_accounts_of(accounts, booked), rebate.is_for(accounts)

  claim rules.is_bonus_of(:growth(rebate), rebate.bonus, delivered(booked))

  bonus = rebate.bonus
  accounts_add_up(
    accounts,
    booked,
    booking => rules.is_in(booking, bonus.baseline, bonus.channels),
    account => spent(account, bonus.baseline, bonus.channels),
  )
  accounts_add_up(
    accounts,
    booked,
    booking => rules.is_in(booking, bonus.period, bonus.channels),
    account => spent(account, bonus.period, bonus.channels),
  )
}

proof fn settlement_follows_rules(
  settled: Settlement,
  publisher: Publisher,
  accounts: [Account],
  booked: [Booking],
) {
  require are_accounts_of(accounts, booked), settled.is_for(publisher, accounts)

  claim rules.has_rebates_of(settled, publisher, delivered(booked))

  all_deals = publisher.deals
  prove every at in 0..all_deals.size {
    rules.is_rebate_of(settled.rebates[at], all_deals, at, delivered(booked))
  } by {
    if settled.rebates[at] is :base(base) {
      base_rebate_follows_rules(base, settled.standings, all_deals, at, accounts, booked)
    }
  }

  prove every at, bonus in publisher.growth_bonuses {
    rules.is_bonus_of(settled.rebates[all_deals.size + at], bonus, delivered(booked))
  } by {
    if settled.rebates[all_deals.size + at] is :growth(grown) {
      growth_rebate_follows_rules(grown, accounts, booked)
    }
  }
}

proof fn contracts_are_kept(
  settled: Settlement,
  publisher: Publisher,
  all_clients: [Client],
  accounts: [Account],
) {
  require all_clients.all_distinct(client => client.name), settled.is_for(publisher, accounts)
  require every account in accounts {
    all_clients.any(client => client.name == account.client and client.contract == account.contract)
  }

  claim every rebate in settled.rebates { rules.is_under_contracts(rebate, all_clients) }
}

proof fn space_follows_rules(settled: Settlement, accounts: [Account], client: Client) {
  spec room = rules.room_for(client, settled.publisher)

  require settled.clients == accounts.map(account => account.client)
  require is_room_well_used(accounts, settled.rebates)
  require every account in accounts {
    if account.client == client.name { account.usable_space.units == room }
  }

  claim rules.places_space_for(settled, client)

  if accounts.find_where(account => account.client == client.name) is some(at) {
    prove every rebate in settled.rebates {
      rebate.cents_for(client.name, :space) == rebate.distribution().payouts[at].space.units
    }
  }
}

// ## Spare space

proof fn spenders_follow_rules(account: Account, booked: [Booking]) {
  require account.bookings == booked.filter(booking => booking.client == account.client)

  claim spare_space.has_spent(account)
    == (delivered(booked).sum(booking => cents_if(booking.client == account.client, booking)) > 0)

  prove spare_space.has_spent(account)
    == (account.bookings.sum(booking => cents_if(booking.status is :delivered, booking)) > 0)
}

proof fn spent_follows_rules(
  account: Account,
  period: Period,
  channels: Channels,
  booked: [Booking],
) {
  require account.bookings == booked.filter(booking => booking.client == account.client)

  claim spent(account, period, channels)
    == rules.spent_by(account.client, period, channels, delivered(booked))
}

proof fn receivers_follow_rules(rebate: Rebate, accounts: [Account], booked: [Booking], at: Int) {
  require are_accounts_of(accounts, booked), 0 <= at < accounts.size
  require rebate is not :growth(grown) or grown.is_for(accounts)

  claim rules.may_be_passed(rebate, delivered(booked), accounts[at].client)
    == (spare_space.has_spent(accounts[at]) and not spare_space.is_barred(rebate, at))

  spenders_follow_rules(accounts[at], booked)
  if rebate is :growth(grown) {
    spent_follows_rules(accounts[at], grown.bonus.baseline, grown.bonus.channels, booked)

    // A fall compares two periods, and the same holds of the second.
    spent_follows_rules(accounts[at], grown.bonus.period, grown.bonus.channels, booked)
  }
}

proof fn passing_on_follows_rules(
  settled: Settlement,
  publisher: Publisher,
  all_clients: [Client],
  accounts: [Account],
  booked: [Booking],
) {
  spec room = room_left(accounts, settled.rebates)

  require all_clients.all_distinct(client => client.name)
  require are_accounts_of(accounts, booked), settled.is_for(publisher, accounts)
  require every account in accounts {
    all_clients.any(
      client => client.name == account.client
        and account.usable_space.units == rules.room_for(client, publisher.name)
    )
  }

  require settled.passed_on.size
    == if publisher.pass_on_spare_space { settled.rebates.size } else { 0 }
  require are_passed_on(settled.passed_on, settled.rebates, accounts, room)

  claim rules.passes_on_space(settled, publisher, all_clients, delivered(booked))

  prove every i, name in settled.clients {
    settled.cents_for(name, :space) == space_given(settled.rebates, i)
  } by {
    prove every rebate in settled.rebates {
      rebate.cents_for(name, :space) == rebate.distribution().payouts[i].space.units
    }
  }

  prove every at in 0..settled.passed_on.size {
    open_room(settled.rebates[at], accounts, room, settled.passed_on[..at])
      == range_list(0, settled.clients.size)
        .map(i => rules.room_for_spare(settled, at, i, all_clients, delivered(booked)))
  } by {
    prove every i in 0..accounts.size {
      open_room(settled.rebates[at], accounts, room, settled.passed_on[..at])[i]
        == rules.room_for_spare(settled, at, i, all_clients, delivered(booked))
    } by {
      receivers_follow_rules(settled.rebates[at], accounts, booked, i)
    }
  }
}

// Everything that Finance supplies, checked for the mistakes that would send money astray.
import json { Json }
import unicode
import ./bookings { Booking }
import ./clients { Client, Name }
import ./deals { Deal }
import ./growth { Bonus }

// If exclusive deals have the same rates, the first listed pays on a booking.
pub data Publisher {
  name: Name,
  deals: List<Deal> = [],
  growth_bonuses: List<Bonus> = [],
  pass_on_spare_space: Bool = false,  // Whether other clients may have what earners can't use.
}

pub data Terms {
  channels: List<Name>? = none,  // If there's a list, no other channel may be used.
  clients: List<Client>,
  publishers: List<Publisher>,

  // Those that we book with and have no terms for. If there's a list, no other may be booked with.
  other_publishers: List<Text>? = none,
}

pub Terms is Json

// How much a bonus's baseline and period may differ in length. This allows for leap years and
// 53-week years.
const most_days_apart = 7

// Where a channel is used.
pub type Place = deal | bonus | booking

pub type Problem =
  | repeated_client(Text)
  | repeated_publisher(Text)
  | repeated_rebate(publisher: Text, name: Text)
  | repeated_booking(Text)
  | unknown_client(booking: Text, client: Text)
  | space_from_unknown_publisher(client: Text, publisher: Text)
  | channel_earns_and_only_counts(deal: Text, channel: Text)
  | uneven_periods(bonus: Text)
  | unknown_channel(place: Place, name: Text, channel: Text)
  | unknown_publisher(booking: Text, publisher: Text)
  | two_spellings(Text, Text)
  | too_large

Problem is Shown {
  fn text(self) -> Text {
    match self {
      :repeated_client(name) => "client \"{name}\" is listed twice"
      :repeated_publisher(name) => "publisher \"{name}\" is listed twice"
      :repeated_rebate(publisher, name) =>
        "\"{publisher}\" has two deals or bonuses named \"{name}\""
      :repeated_booking(id) => "booking \"{id}\" is listed twice"
      :unknown_client(id, client) => "booking \"{id}\" is for \"{client}\", which has no contract"
      :space_from_unknown_publisher(client, publisher) =>
        "\"{client}\" can use space from \"{publisher}\", which isn't a listed publisher"
      :channel_earns_and_only_counts(deal, channel) =>
        "deal \"{deal}\" has \"{channel}\" in both channels and count_only_channels"
      :uneven_periods(bonus) =>
        "bonus \"{bonus}\" has a baseline and a period that differ in length by more than "
          + "{most_days_apart} days"
      :unknown_channel(place, name, channel) =>
        "{place.name} \"{name}\" has \"{channel}\", which isn't a listed channel"
      :unknown_publisher(id, publisher) =>
        "booking \"{id}\" is with \"{publisher}\", which isn't in publishers or other_publishers"
      :two_spellings(first, second) => "\"{first}\" is also spelled \"{second}\""
      :too_large => "the bookings are too large for their rebates to be added up"
    }
  }
}

// Terms and bookings that have passed the checks.
pub type Ledger { pub readonly terms: Terms, pub readonly bookings: List<Booking> }
  // Nobody is paid twice, and no booking is counted twice.
  claim @terms.clients.all_distinct(client => client.name)
  claim @terms.publishers.all_distinct(publisher => publisher.name)
  claim @bookings.all_distinct(booking => unicode.trim(booking.id))

  // A payment that names a rebate names only one.
  claim every publisher in @terms.publishers {
    publisher.listed_rebates().all_distinct(name => name)
  }

  claim have_contracts(@bookings, @terms.clients)

  // Growth is never measured against a much shorter time, or a much longer one.
  claim every publisher in @terms.publishers { publisher.growth_bonuses.all(has_like_periods) }

  // No booking misses a deal or a bonus because either has a channel that doesn't exist.
  claim use_listed_channels(@terms, @bookings)

  // No booking's spending is lost because its publisher was mistyped.
  claim are_with_known_publishers(@bookings, @terms)

spec fn are_with_known_publishers(booked: [Booking], terms: Terms) -> Bool {
  others = terms.other_publishers else return true
  every booking in booked {
    terms.publishers.any(publisher => publisher.name == booking.publisher)
      or others.any(name => name == booking.publisher)
  }
}

spec fn use_listed_channels(terms: Terms, booked: [Booking]) -> Bool {
  listed = terms.channels else return true
  every booking in booked { listed.has(booking.channel) } and every publisher in terms.publishers {
    every deal in publisher.deals {
      are_among(deal.channels else [], listed) and are_among(deal.count_only_channels, listed)
    } and every bonus in publisher.growth_bonuses { are_among(bonus.channels else [], listed) }
  }
}

spec fn are_among(channels: [Name], listed: [Name]) -> Bool {
  every channel in channels { listed.has(channel) }
}

spec fn has_like_periods(bonus: Bonus) -> Bool {
  Bonus { baseline, period, .. } = bonus
  start_moves = period.from.day_number() - baseline.from.day_number()
  end_moves = period.to.day_number() - baseline.to.day_number()
  -7 <= end_moves - start_moves <= 7
}

pub spec fn have_contracts(booked: [Booking], all_clients: [Client]) -> Bool {
  every booking in booked { all_clients.any(client => client.name == booking.client) }
}

pub fn Ledger.new(take terms: Terms, take booked: List<Booking>) -> Ledger fails Problem {
  claim if succeeds {
    identical(result.terms, old terms) and result.bookings == old booked
  }

  check_terms(terms)
  check_bookings(terms, booked)
  check_channels(terms, booked)
  check_booked_publishers(terms, booked)
  check_spellings(terms, booked)
  check_size(terms, booked)
  Ledger { terms, bookings: booked }
}

fn check_terms(terms: Terms) fails Problem {
  claim if succeeds { terms.clients.all_distinct(client => client.name) }
  claim if succeeds { terms.publishers.all_distinct(publisher => publisher.name) }
  claim if succeeds {
    every publisher in terms.publishers { publisher.growth_bonuses.all(has_like_periods) }
  }

  claim if succeeds {
    every publisher in terms.publishers { publisher.listed_rebates().all_distinct(name => name) }
  }

  var publishers = Set<Text>()
  for publisher in terms.publishers {
    if not publishers.add(publisher.name) { fail :repeated_publisher(publisher.name) }
    check_publisher(publisher)
  }

  var names = Set<Text>()
  for at, client in terms.clients {
    invariant every earlier in terms.clients[..at] { names.has(unicode.name_key(earlier.name)) }

    if not names.add(unicode.name_key(client.name)) { fail :repeated_client(client.name) }
    for publisher, _ in client.usable_space {
      if not publishers.has(publisher) {
        fail :space_from_unknown_publisher(client.name, publisher)
      }
    }
  }
}

fn check_publisher(publisher: Publisher) fails Problem {
  claim if succeeds { publisher.growth_bonuses.all(has_like_periods) }
  claim if succeeds { publisher.listed_rebates().all_distinct(name => name) }

  var names = Set<Text>()
  for name in publisher.rebate_names() {
    if not names.add(name) { fail :repeated_rebate(publisher.name, name) }
  }

  for deal in publisher.deals {
    for channel in deal.channels else [] {
      if deal.count_only_channels.has(channel) {
        fail :channel_earns_and_only_counts(deal.name, channel)
      }
    }
  }

  for bonus in publisher.growth_bonuses {
    days_apart = (bonus.period.days() - bonus.baseline.days()).abs()
    if days_apart > most_days_apart { fail :uneven_periods(bonus.name) }
  }
}

internal spec fn Publisher.listed_rebates(self) -> [Name] {
  @deals.map(deal => deal.name) + @growth_bonuses.map(bonus => bonus.name)
}

internal fn Publisher.rebate_names(self) -> List<Name> {
  claim result == @listed_rebates()

  @deals.map(deal => deal.name) + @growth_bonuses.map(bonus => bonus.name)
}

fn check_bookings(terms: Terms, booked: [Booking]) fails Problem {
  claim succeeds
    == (booked.all_distinct(booking => unicode.trim(booking.id))
      and have_contracts(booked, terms.clients))

  names = Set.of(terms.clients.map(client => client.name))
  var ids = Set<Text>()
  for at, booking in booked {
    invariant booked[..at].all_distinct(earlier => unicode.trim(earlier.id))
    invariant every id: Text {
      ids.has(id) == booked[..at].any(earlier => unicode.trim(earlier.id) == id)
    }

    if not ids.add(unicode.trim(booking.id)) { fail :repeated_booking(booking.id) }
    if not names.has(booking.client) { fail :unknown_client(booking.id, booking.client) }
  }
}

fn check_channels(terms: Terms, booked: [Booking]) fails Problem {
  claim succeeds == use_listed_channels(terms, booked)

  listed = Set.of(terms.channels else return)
  for publisher in terms.publishers {
    for deal in publisher.deals {
      check_listed(deal.channels else [], listed, :deal, deal.name)
      check_listed(deal.count_only_channels, listed, :deal, deal.name)
    }

    for bonus in publisher.growth_bonuses {
      check_listed(bonus.channels else [], listed, :bonus, bonus.name)
    }
  }

  for booking in booked {
    if not listed.has(booking.channel) {
      fail :unknown_channel(:booking, booking.id, booking.channel)
    }
  }
}

fn check_listed(channels: [Name], listed: Set<Name>, place: Place, name: Str) fails Problem {
  claim succeeds == every channel in channels { listed.has(channel) }

  for channel in channels {
    if not listed.has(channel) { fail :unknown_channel(place, name, channel) }
  }
}

fn check_booked_publishers(terms: Terms, booked: [Booking]) fails Problem {
  claim succeeds == are_with_known_publishers(booked, terms)

  others = Set.of(terms.other_publishers else return)
  listed = Set.of(terms.publishers.map(publisher => publisher.name))
  for booking in booked {
    if not listed.has(booking.publisher) and not others.has(booking.publisher) {
      fail :unknown_publisher(booking.id, booking.publisher)
    }
  }
}

// Names are matched exactly, so a booking for "TV" would silently miss a deal for "tv".
fn check_spellings(terms: Terms, booked: [Booking]) fails Problem {
  var publishers = Set<Name>(), channels = Set<Name>()
  for publisher in terms.publishers {
    _ = publishers.add(publisher.name)
    for deal in publisher.deals {
      channels.extend((deal.channels else []) + deal.count_only_channels)
    }

    for bonus in publisher.growth_bonuses { channels.extend(bonus.channels else []) }
  }

  for booking in booked {
    _ = publishers.add(booking.publisher)
    _ = channels.add(booking.channel)
  }

  check_one_spelling_each(publishers)
  check_one_spelling_each(channels)
}

fn check_one_spelling_each(names: Set<Name>) fails Problem {
  var spellings = Map<Text, Text>()
  for name in names {
    first = spellings.get_or_insert(unicode.name_key(name), name)
    if first != name { fail :two_spellings(first, name) }
  }
}

// No rate is over 100%, so a booking earns at most its own amount from each deal and bonus. If that
// much fits in an amount, so does every total that's worked out later.
fn check_size(terms: Terms, booked: [Booking]) fails Problem {
  most_rebates = terms.publishers.map(publisher => publisher.rebate_names().size).max() else 0
  total =
    booked.sum(booking => if booking.status is :delivered { i128(booking.amount.units) } else { 0 })
  if total > Int.max_value() / max(most_rebates, 1) { fail :too_large }
}

// Shows that comparing the deals two at a time puts them all in one order.
part of deals

proof fn outranking_is_transitive(standings: [Standing], first: Size, middle: Size, last: Size) {
  require first < standings.size, middle < standings.size, last < standings.size
  require standings[first].is_contender(),
    standings[middle].is_contender(),
    standings[last].is_contender()
  require outranks(standings, first, last)

  claim outranks(standings, first, middle) or outranks(standings, middle, last)

  (a, b, c) = (standings[first], standings[middle], standings[last])
  tiers.rates_are_ordered(a.rate(:cash), b.rate(:cash), c.rate(:cash))
  tiers.rates_are_ordered(a.rate(:space), b.rate(:space), c.rate(:space))
}

proof fn contenders_can_be_sorted(standings: [Standing], positions: [Size]) {
  require every at in positions { at < standings.size and standings[at].is_contender() }

  claim is_strict_weak_order(positions, (one, other) => outranks(standings, one, other))

  prove every first in positions {
    every middle in positions {
      every last in positions {
        if outranks(standings, first, last) {
          outranks(standings, first, middle) or outranks(standings, middle, last)
        }
      }
    }
  } by {
    outranking_is_transitive(standings, first, middle, last)
  }
}

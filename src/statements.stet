// Each client's statement: what it gets from each rebate, and why.
import printf
import ./clients { Client }
import ./layout { amount_line, heading, percent_text, workings }
import ./money { Amount }
import ./payouts { Part, Payout }
import ./rebate { Rebate }
import ./settlement { Settlement, position_finds_the_client, shares_add_up }
import ./spare_space { passed_to }

// A client's part in one rebate. `at` is the client's position in that rebate's lists.
pub type Entry {
  pub readonly publisher: Str,
  pub readonly rebate: read Rebate,
  pub readonly at: Size,
}
  claim @at < @rebate.distribution().payouts.size

// Space from a rebate whose earners couldn't use it.
pub data PassedSpace { publisher: Str, rebate: Str, space: Amount }

pub type Statement {
  pub readonly client: Str,
  pub readonly entries: List<Entry>,
  pub readonly passed_on: List<PassedSpace>,
}
  // A statement holds only its own client's payouts.
  claim every entry in @entries { entry.payout().stake.client == @client }

pub spec fn Statement.cents(self, part: Part) -> Int {
  @entries.sum(entry => entry.payout().cents(part))
}

pub spec fn Statement.share(self) -> Int { @cents(:payment) + @cents(:fee) + @cents(:replaced) }

pub spec fn Statement.cents_passed_on(self) -> Int { @passed_on.sum(passed => passed.space.units) }

// Says that the statement adds up to all that these settlements give the client.
pub spec fn Statement.is_complete(self, settlements: [Settlement]) -> Bool {
  every part: Part {
    @cents(part) == settlements.sum(settled => settled.cents_for(@client, part))
  } and @cents_passed_on() == settlements.sum(settled => settled.cents_passed_to(@client))
}

// Returns a statement for each client, with an entry for each rebate that it had spending in.
pub fn for_clients(all_clients: [Client], settlements: [Settlement]) -> List<Statement> {
  claim if all_clients.all_distinct(client => client.name) {
    result.size == all_clients.size
      and every i, client in all_clients { result[i].client == client.name }
  }

  // No payout is left out or listed twice.
  claim every statement in result { statement.is_complete(settlements) }

  // The statements' payments and what the agency keeps add up to what the publishers owe.
  claim result.sum(statement => statement.share())
    == settlements.sum(settled => settled.cents_owed())

  var by_client = Map<Str, Statement>()
  for at, client in all_clients {
    invariant every name, statement in by_client {
      statement.client == name and statement.entries.size == 0 and statement.passed_on.size == 0
    }

    invariant if all_clients.all_distinct(one => one.name) {
      by_client.size == at
        and every i in 0..at { by_client.entry_list()[i].key == all_clients[i].name }
    }

    by_client[client.name] = Statement { client: client.name, entries: [], passed_on: [] }
  }

  spec names = by_client.keys()
  for done, settled in settlements {
    invariant by_client.keys() == names
    invariant by_client.values().sum(one => one.share())
      == settlements[..done].sum(one => one.cents_owed())
    invariant every name, statement in by_client {
      statement.client == name and statement.is_complete(settlements[..done])
    }

    proof shares_add_up(settled)
    for at, name in settled.clients {
      invariant by_client.values().sum(one => one.share())
        == settlements[..done].sum(one => one.cents_owed())
          + settled.clients[..at].sum(one => settled.share_for(one))
      invariant by_client.keys() == names
      invariant every key, statement in by_client {
        statement.client == key
          and if settled.clients[..at].any(one => one == key) {
            statement.is_complete(settlements[..done + 1])
          } else {
            statement.is_complete(settlements[..done])
          }
      }

      edit statement = by_client.get(name) else panic("a settlement has only listed clients")
      statement.add_entries(settled, at)
      statement.add_passed_space(settled, at)
    }
  }

  by_client.values()
}

fn Statement.add_entries(edit self, settled: Settlement, at: Size) {
  from settled

  proved require at < settled.clients.size and settled.clients[at] == @client

  claim @client == old @client and @cents_passed_on() == (old self).cents_passed_on()
  claim every part: Part {
    @cents(part) == (old self).cents(part) + settled.cents_for(@client, part)
  }

  for done, rebate in settled.rebates {
    invariant every part: Part {
      @cents(part)
        == (old self).cents(part)
          + settled.rebates[..done].sum(earlier => earlier.cents_for(@client, part))
    }

    prove every part: Part {
      rebate.cents_for(@client, part) == rebate.distribution().payouts[at].cents(part)
    } by {
      position_finds_the_client(rebate, settled.clients, at, part)
    }

    entry = Entry { publisher: settled.publisher, rebate, at }
    if entry.has_spending() { @entries.push(entry) }
  }
}

fn Statement.add_passed_space(edit self, settled: Settlement, at: Size) {
  from settled

  proved require at < settled.clients.size and settled.clients[at] == @client

  claim @client == old @client and identical(@entries, old @entries)
  claim @cents_passed_on() == (old self).cents_passed_on() + settled.cents_passed_to(@client)

  for position, placement in settled.passed_on {
    invariant @cents_passed_on()
      == (old self).cents_passed_on() + passed_to(settled.passed_on[..position], at)

    space = placement.given[at]
    if space == 0 { continue }
    rebate = settled.rebates[position].name()
    @passed_on.push(PassedSpace { publisher: settled.publisher, rebate, space })
  }
}

fn Entry.has_spending(self) -> Bool {
  // A rebate that's left out of a statement gave its client nothing.
  claim result or every part: Part { @payout().cents(part) == 0 }

  match @rebate {
    :base(base) => base.counted_by_client[@at] > 0
    :growth(grown) =>
      grown.change_by_client[@at].before > 0 or grown.change_by_client[@at].after > 0
  }
}

pub fn Entry.payout(self) -> read Payout { @rebate.distribution().payouts[@at] }

pub fn Statement.total(self, part: fn(Payout) -> Amount) -> Amount {
  @entries.sum(entry => part(entry.payout()))
}

// Returns all of the client's free space, whether it was earned or passed on.
pub fn Statement.free_space(self) -> Amount {
  claim result.units == @cents(:space) + @cents_passed_on()

  @total(payout => payout.space) + @passed_on.sum(passed => passed.space)
}

// The totals that clients are paid from are the ones that `is_complete` is about.
pub proof fn totals_add_up_the_entries(statement: Statement) {
  claim if statement.total(payout => payout.payment) returns paid {
    paid.units == statement.cents(:payment)
  }

  claim if statement.total(payout => payout.kept_by_agency()) returns kept {
    kept.units == statement.cents(:fee) + statement.cents(:replaced)
  }

  claim if statement.total(payout => payout.space) returns space {
    space.units == statement.cents(:space)
  }
}

pub fn Statement.text(self) -> Text {
  var text = heading("Rebate statement for {@client}")
  if @entries.is_empty() {
    text += "\nYou had no spending under any deal or growth bonus.\n"
  }

  for entry in @entries { text += "\n{entry.text()}" }
  if not @passed_on.is_empty() { text += "\nSpare space passed on to you\n" }
  for passed in @passed_on {
    label = printf.replace_control_chars("{passed.publisher}: {passed.rebate}")
    text += amount_line(label, passed.space)
  }

  text
    + "\nIn all\n"
    + amount_line("Kept by the agency", @total(payout => payout.kept_by_agency()))
    + amount_line("Payment to you", @total(payout => payout.payment))
    + amount_line("Free space for you", @free_space())
}

fn Entry.text(self) -> Text {
  payout = @payout()
  var text = workings(@publisher, @rebate)
  match @rebate {
    :base(base) => {
      text += amount_line("Your spending that counted", base.counted_by_client[@at])
      text += amount_line("Your spending that earned", payout.stake.basis)
    }
    :growth(grown) => {
      text += amount_line("Your spending in the baseline", grown.change_by_client[@at].before)
      text += amount_line("Your spending in the period", grown.change_by_client[@at].after)
      text += amount_line("Your increase", payout.stake.basis)
    }
  }

  text += amount_line("Your share of the cash", payout.share)
  if payout.fee > 0 {
    text += amount_line(
      "Less the agency's {percent_text(payout.stake.contract.agency_percent)}",
      payout.fee,
    )
  }

  if payout.replaced > 0 {
    text += amount_line("Less cash replaced by free space", payout.replaced)
  }

  text += amount_line("Payment to you", payout.payment)
  if payout.space > 0 { text += amount_line("Free space for you", payout.space) }
  text
}

// Sorts a publisher's bookings into an account for each client.
import ./bookings { Booking }
import ./clients { Client, Contract }
import ./money { Amount }

// One client's bookings with one publisher.
pub data Account { client: Text, contract: Contract, usable_space: Amount, bookings: List<Booking> }

// Returns an account for each client that has any of this publisher's bookings.
pub fn open_accounts(all_clients: [Client], publisher: Str, booked: [Booking]) -> List<Account> {
  proved require all_clients.all_distinct(client => client.name)

  claim result.all_distinct(account => account.client)

  // An account has all of its client's bookings and no others, under that client's contract.
  claim every account in result {
    account.bookings == booked.filter(booking => booking.client == account.client)
      and any client in all_clients {
        client.name == account.client
          and client.contract == account.contract
          and account.usable_space == (client.usable_space.get(publisher) else 0)
      }
  }

  // Nobody is left out.
  claim every client in all_clients {
    if booked.any(booking => booking.client == client.name) {
      result.any(account => account.client == client.name)
    }
  }

  by_client = booked.group_by(booking => booking.client)
  all_clients.filter_map(client => Account {
    client: client.name,
    contract: client.contract,
    usable_space: client.usable_space.get(publisher) else 0,
    bookings: try by_client.get(client.name),
  })
}

// Clients, and what their contracts say about rebates.
import ./money { Amount, Percent }

pub type Name = Text where not it.is_blank(), "can't be blank"

// The default is a contract that requires the client's whole share in cash.
pub data Contract {
  agency_percent: Percent = 0,  // The part of the client's share that the agency may keep.
  space_may_replace_percent: Percent = 0,  // The part of the rest that free space may replace.
}

pub data Client {
  name: Name,
  contract: Contract,

  // The value of free space that it can use from each publisher, over all of that one's rebates.
  usable_space: Map<Text, Amount> = Map(),
}

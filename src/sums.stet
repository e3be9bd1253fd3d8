// A lemma about adding things up by the name that they belong to.

// If each item belongs to one of the owners, the owners' totals add up to the whole.
pub proof fn sum_by_owner<O: Exact, T: Exact>(
  owners: [O],
  items: [T],
  is_owner: fn(O, T) -> Bool,
  owned: fn(O) -> Int,
  value: fn(T) -> Int,
) {
  require every item in items { owners.any(owner => is_owner(owner, item)) }
  require every item in items {
    every i in 0..owners.size {
      every j in 0..i {
        not (is_owner(owners[i], item) and is_owner(owners[j], item))
      }
    }
  }

  require every owner in owners {
    owned(owner) == items.sum(item => if is_owner(owner, item) { value(item) } else { 0 })
  }

  claim owners.sum(owned) == items.sum(value)

  sum_by_rows_or_columns(
    owners,
    items,
    (owner, item) => if is_owner(owner, item) { value(item) } else { 0 },
    owned,
    value,
  )
}

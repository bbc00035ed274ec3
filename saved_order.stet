// Arranges today's items by an order that was saved earlier, as for a menu or a table's columns
// that people can rearrange.

pub module

// Where the items go that the saved order doesn't mention.
pub type Placement = first | last

pub data Arrangement<T, K> {
  // The current items, in the order to show them.
  items: List<T>,
  // The order to save. It also has the keys of absent items, so that they keep their places.
  order: List<K>,
}

// The items at these two indexes have the same key, so no saved order could tell them apart.
pub data DuplicateKey { first: Int, second: Int }

DuplicateKey is Shown {
  fn text(self) -> Text {
    "the items at indexes {@first} and {@second} have the same key"
  }
}

// Arranges items, which come in their default order, by the saved keys. If a key was saved more
// than once, its first place counts.
pub fn arrange<T: Copy, K: Key + Copy>(
  items: [T],
  key: fn(T) -> K,
  saved: [K],
  newcomers: Placement,
) -> Arrangement<T, K> fails DuplicateKey {
  current = distinct_keys(items.map(key))
  order = updated_order(current, Set.of(saved), newcomers)
  indexes = order.filter_map(each => current.position(each))
  Arrangement { items: indexes.map(index => items[index]), order }
}

// A Set keeps its keys in the order that they were added, so a key's position is its index here.
fn distinct_keys<K: Key + Copy>(keys: [K]) -> Set<K> fails DuplicateKey {
  var seen = Set<K>()
  for index, key in keys {
    if seen.position(key) is some(first) { fail DuplicateKey { first, second: index } }
    seen.add(key)
  }

  seen
}

fn updated_order<K: Key + Copy>(current: Set<K>, known: Set<K>, newcomers: Placement) -> List<K> {
  new_keys = current.keys().filter(key => not known.has(key))
  match newcomers {
    :first => new_keys + known.keys()
    :last => known.keys() + new_keys
  }
}

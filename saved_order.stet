// Arranges today's items by an order that was saved earlier, as for a menu or a table's columns
// that people can rearrange.

pub module

// Where the newcomers go, which are the items that the saved order doesn't mention. With
// :after_neighbor, each goes right after the item that's before it in the default order, or first
// if there's no such item.
pub type Placement = first | last | after_neighbor

pub data Arrangement<T, K> {
  // The current items, in the order to show them.
  items: List<T>,
  // The order to save. It also has the keys of absent items, so that they keep their places.
  order: List<K>,
}

// The items at these two indexes have the same key, so no saved order could tell them apart.
pub data DuplicateKey { first: Int, second: Int }

DuplicateKey is Shown {
  fn text(self) -> Text {
    "the items at indexes {@first} and {@second} have the same key"
  }
}

// Why a view can't be written back. Each case would otherwise lose a key or double one.
pub type ViewError =
  // The view's key at this index is also earlier in the view.
  | repeated_in_view(Int)
  // The view's key at this index has no place in the order.
  | not_in_order(Int)
  // The order's key at this index is in the view, and is also earlier in the order.
  | repeated_in_order(Int)

ViewError is Shown {
  fn text(self) -> Text {
    match self {
      :repeated_in_view(index) => "the view repeats a key at index {index}"
      :not_in_order(index) => "the view's key at index {index} isn't in the order"
      :repeated_in_order(index) => "the order repeats a visible key at index {index}"
    }
  }
}

// Arranges items, which come in their default order, by the saved keys. If a key was saved more
// than once, its first place counts.
pub fn arrange<T: Copy, K: Key + Copy>(
  items: [T],
  key: fn(T) -> K,
  saved: [K],
  newcomers: Placement = :after_neighbor,
) -> Arrangement<T, K> fails DuplicateKey {
  current = distinct_keys(items.map(key))
  order = updated_order(current, Set.of(saved), newcomers)
  indexes = order.filter_map(each => current.position(each))
  Arrangement { items: indexes.map(index => items[index]), order }
}

// Writes a reordered view back into the whole order, and returns the order to save. The view is the
// visible keys in their new order. They trade places among themselves, and no other key moves.
pub fn reorder_view<K: Key + Copy>(order: [K], view: [K]) -> List<K> fails ViewError {
  visible = distinct_keys(view) catch duplicate { fail :repeated_in_view(duplicate.second) }
  var reordered = List<K>(), found = Set<K>()
  for index, key in order {
    if visible.has(key) {
      if not found.add(key) { fail :repeated_in_order(index) }
      reordered.push(view[found.size - 1])
    } else {
      reordered.push(key)
    }
  }

  if view.find_where(key => not found.has(key)) is some(index) { fail :not_in_order(index) }
  reordered
}

// A Set keeps its keys in the order that they were added, so a key's position is its index here.
fn distinct_keys<K: Key + Copy>(keys: [K]) -> Set<K> fails DuplicateKey {
  var seen = Set<K>()
  for index, key in keys {
    if seen.position(key) is some(first) { fail DuplicateKey { first, second: index } }
    seen.add(key)
  }

  seen
}

fn updated_order<K: Key + Copy>(current: Set<K>, known: Set<K>, newcomers: Placement) -> List<K> {
  match newcomers {
    :first => new_keys(current, known) + known.keys()
    :last => known.keys() + new_keys(current, known)
    :after_neighbor => order_by_neighbors(current, known)
  }
}

fn new_keys<K: Key + Copy>(current: Set<K>, known: Set<K>) -> List<K> {
  current.keys().filter(key => not known.has(key))
}

// In the default order, each run of newcomers is at the start or follows a known key. It keeps that
// place, so no key is inserted in the middle, and the work is linear.
fn order_by_neighbors<K: Key + Copy>(current: Set<K>, known: Set<K>) -> List<K> {
  defaults = current.keys()
  var order = List<K>()
  order.extend(defaults[..end_of_run(defaults, known, 0)])
  for key in known.keys() {
    order.push(key)
    if current.position(key) is some(index) {
      order.extend(defaults[index + 1..end_of_run(defaults, known, index + 1)])
    }
  }

  order
}

// Returns where the run of newcomers that begins at start ends. The run may be empty.
fn end_of_run<K: Key>(defaults: [K], known: Set<K>, start: Size) -> Size {
  var end = start
  while end < defaults.size and not known.has(defaults[end]) { end += 1 }
  end
}

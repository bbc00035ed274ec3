// Arranges today's items by an order that was saved earlier, as for a menu or a table's columns
// that people can rearrange.

pub module

// Where the newcomers go, which are the items that the saved order doesn't mention. With
// :after_neighbor, each goes right after the item that's before it in the default order, or first
// if there's no such item.
pub type Placement = first | last | after_neighbor

pub data Arrangement<T, K> {
  // The current items, in the order to show them.
  items: List<T>,
  // The order to save. It also has the keys of absent items, so that they keep their places.
  order: List<K>,
}

// The items at these two indexes have the same key, so no saved order could tell them apart.
pub data DuplicateKey { first: Int, second: Int }

DuplicateKey is Shown {
  fn text(self) -> Text {
    "the items at indexes {@first} and {@second} have the same key"
  }
}

// Why a view can't be written back. Each case would otherwise lose a key or double one.
pub type ViewError =
  // The view's key at this index is also earlier in the view.
  | repeated_in_view(Int)
  // The view's key at this index has no place in the order.
  | not_in_order(Int)
  // The order's key at this index is in the view, and is also earlier in the order.
  | repeated_in_order(Int)

ViewError is Shown {
  fn text(self) -> Text {
    match self {
      :repeated_in_view(index) => "the view repeats a key at index {index}"
      :not_in_order(index) => "the view's key at index {index} isn't in the order"
      :repeated_in_order(index) => "the order repeats a visible key at index {index}"
    }
  }
}

// Arranges items, which come in their default order, by the saved keys. If a key was saved more
// than once, its first place counts.
pub fn arrange<T: Copy, K: Key + Copy>(
  items: [T],
  key: fn(T) -> K,
  saved: [K],
  newcomers: Placement = :after_neighbor,
) -> Arrangement<T, K> fails DuplicateKey {
  current = distinct_keys(items.map(key))
  order = updated_order(current, Set.of(saved), newcomers)
  indexes = order.filter_map(each => current.position(each))
  Arrangement { items: indexes.map(index => items[index]), order }
}

// Writes a reordered view back into the whole order, and returns the order to save. The view is the
// visible keys in their new order. They trade places among themselves, and no other key moves.
pub fn reorder_view<K: Key + Copy>(order: [K], view: [K]) -> List<K> fails ViewError {
  claim succeeds == (view.all_distinct(key => key) and view.all(key => order.count_of(key) == 1))

  // Every hidden key stays at its index.
  claim if succeeds {
    result.size == order.size
      and every index, key in order { view.has(key) or result[index] == key }
  }

  // The view shows the order that was chosen, and no key is lost or doubled.
  claim if succeeds { result.filter(key => view.has(key)) == view }
  claim if succeeds { is_permutation(result, order) }

  visible = distinct_keys(view) catch duplicate { fail :repeated_in_view(duplicate.second) }
  var reordered = List<K>(), found = Set<K>()
  for index, key in order {
    invariant reordered.size == index
    invariant every at in 0..index { view.has(order[at]) or reordered[at] == order[at] }
    invariant every each: K {
      found.has(each) == (view.has(each) and order[..index].has(each))
    }

    invariant every each in view { order[..index].count_of(each) == Int(found.has(each)) }
    invariant found.size <= view.size
    invariant reordered.filter(each => view.has(each)) == view[..found.size]
    invariant every each: K {
      view.has(each) or reordered.count_of(each) == order[..index].count_of(each)
    }

    if visible.has(key) {
      prove if found.has(key) { order.count_of(key) >= 2 } by {
        prove order == order[..index] + order[index..]
        count_of_concat(order[..index], order[index..], key)
        count_of_positive(order[index..], key)
      }

      if not found.add(key) { fail :repeated_in_order(index) }
      proof pigeonhole(found.keys(), each => each, view)
      reordered.push(view[found.size - 1])
    } else {
      reordered.push(key)
    }
  }

  if view.find_where(key => not found.has(key)) is some(index) { fail :not_in_order(index) }
  proof pigeonhole(view, key => key, found.keys())
  reordered
}

// A Set keeps its keys in the order that they were added, so a key's position is its index here.
fn distinct_keys<K: Key + Copy>(keys: [K]) -> Set<K> fails DuplicateKey {
  claim succeeds == keys.all_distinct(key => key)
  claim if succeeds { result.keys() == keys }

  var seen = Set<K>()
  for index, key in keys {
    invariant seen.keys() == keys[..index]

    if seen.position(key) is some(first) { fail DuplicateKey { first, second: index } }
    seen.add(key)
  }

  seen
}

fn updated_order<K: Key + Copy>(current: Set<K>, known: Set<K>, newcomers: Placement) -> List<K> {
  match newcomers {
    :first => new_keys(current, known) + known.keys()
    :last => known.keys() + new_keys(current, known)
    :after_neighbor => order_by_neighbors(current, known)
  }
}

fn new_keys<K: Key + Copy>(current: Set<K>, known: Set<K>) -> List<K> {
  current.keys().filter(key => not known.has(key))
}

// In the default order, each run of newcomers is at the start or follows a known key. It keeps that
// place, so no key is inserted in the middle, and the work is linear.
fn order_by_neighbors<K: Key + Copy>(current: Set<K>, known: Set<K>) -> List<K> {
  defaults = current.keys()
  var order = List<K>()
  order.extend(defaults[..end_of_run(defaults, known, 0)])
  for key in known.keys() {
    order.push(key)
    if current.position(key) is some(index) {
      order.extend(defaults[index + 1..end_of_run(defaults, known, index + 1)])
    }
  }

  order
}

// Returns where the run of newcomers that begins at start ends. The run may be empty.
fn end_of_run<K: Key>(defaults: [K], known: Set<K>, start: Size) -> Size {
  var end = start
  while end < defaults.size and not known.has(defaults[end]) { end += 1 }
  end
}

// Arranges today's items by an order that was saved earlier, as for a menu or a table's columns
// that people can rearrange.

pub module

must not panic

part newcomers, renames, zones, proofs/lists, proofs/zones

// Where the newcomers go, which are the items that the saved order doesn't mention. With
// :after_neighbor, each goes right after the item that's before it in the default order, or first
// if there's no such item.
pub type Placement = first | last | after_neighbor

pub data Arrangement<T, K> {
  // The current items, in the order to show them.
  items: List<T>,
  // The order to save. It also has the keys of absent items, so that they keep their places.
  order: List<K>,
}

// The items at these two indexes have the same key, so no saved order could tell them apart.
pub data DuplicateKey { first: Int, second: Int }

DuplicateKey is Shown {
  fn text(self) -> Text {
    "the items at indexes {@first} and {@second} have the same key"
  }
}

// Why a view can't be written back. Each case would otherwise lose a key or double one. Of several
// mistakes, a repeat in the view is reported first, then a repeat in the order, and then a key that
// the order lacks, each at its lowest index.
pub type ViewError =
  // The view's key at this index is also earlier in the view.
  | repeated_in_view(Int)
  // The view's key at this index has no place in the order.
  | not_in_order(Int)
  // The order's key at this index is in the view, and is also earlier in the order.
  | repeated_in_order(Int)

ViewError is Shown {
  fn text(self) -> Text {
    match self {
      :repeated_in_view(index) => "the view repeats a key at index {index}"
      :not_in_order(index) => "the view's key at index {index} isn't in the order"
      :repeated_in_order(index) => "the order repeats a visible key at index {index}"
    }
  }
}

// Arranges items, which come in their default order, by the saved keys. If a key was saved more
// than once, its first place counts. Each rename is an old key and a new key. An item that isn't
// saved under the new key takes the old key's place, unless a current item still has that key. Of
// several renames for one place or one item, the first that applies wins.
//
// So ship a rename with the change of key, and choose a key that no item has ever had. An older
// release takes the item for a newcomer, and once it has saved, each release keeps its own place.
pub fn arrange<T: Copy, K: Key + Copy>(
  items: [T],
  key: fn(T) -> K,
  saved: [K],
  newcomers: Placement = :after_neighbor,
  renames: [(K, K)] = [],
) -> Arrangement<T, K> fails DuplicateKey {
  spec keys = items.map(key)
  spec known = after_renames(without_repeats(saved), keys, renames)

  claim never panics
  claim terminates
  claim succeeds == keys.all_distinct(each => each)
  claim if fails duplicate { is_first_duplicate(duplicate, keys) }

  // Every current item appears exactly once, and the items are shown in the updated order.
  claim if succeeds { is_permutation(result.items, items) }
  claim if succeeds {
    result.items.map(key) == result.order.filter(each => keys.has(each))
  }

  // Known keys keep their saved order, even while they're absent, and newcomers go where asked.
  claim if succeeds { is_update(result.order, keys, known) }
  claim if succeeds { is_placed(result.order, keys, known, newcomers) }

  Layout { order, indexes, .. } = lay_out(items, key, saved, newcomers, renames)
  Arrangement { items: indexes.map(index => items[index]), order }
}

// Writes a reordered view back into the whole order, and returns the order to save. The view is the
// visible keys in their new order. They trade places among themselves, and no other key moves.
//
// On a screen with zones, use `reorder_in_zones`. This would save pinned and locked items where
// they're shown, and lose the places that they had.
pub fn reorder_view<K: Key + Copy>(order: [K], view: [K]) -> List<K> fails ViewError {
  claim never panics
  claim terminates
  claim succeeds == (view.all_distinct(key => key) and view.all(key => order.count_of(key) == 1))
  claim if fails mistake { is_first_mistake(mistake, order, view) }

  // Every hidden key stays at its index, and the other indexes still have visible keys.
  claim if succeeds {
    result.size == order.size and every index, key in order {
      if view.has(key) { view.has(result[index]) } else { result[index] == key }
    }
  }

  // The view shows the order that was chosen, and no key is lost or doubled.
  claim if succeeds { result.filter(key => view.has(key)) == view }
  claim if succeeds { is_permutation(result, order) }

  visible = distinct_keys(view) catch duplicate { fail :repeated_in_view(duplicate.second) }
  var reordered = List<K>(), found = Set<K>()
  for index, key in order {
    // Each key of the order gives one key of the result.
    invariant reordered.size == index

    // A visible key's place goes to a visible key, and a hidden key stays.
    invariant every at in 0..index {
      if view.has(order[at]) { view.has(reordered[at]) } else { reordered[at] == order[at] }
    }

    invariant every each: K {
      found.has(each) == (view.has(each) and order[..index].has(each))
    }

    invariant every each in view { order[..index].count_of(each) == Int(found.has(each)) }
    invariant reordered.filter(each => view.has(each)) == view[..found.size]

    // No hidden key is lost or doubled.
    invariant every each: K {
      view.has(each) or reordered.count_of(each) == order[..index].count_of(each)
    }

    if visible.has(key) {
      prove if found.size == view.size { found.has(key) } by {
        pigeonhole(found.keys(), each => each, view)
      }

      // A key that was found already is both before this index and at it.
      prove if found.has(key) { order.count_of(key) >= 2 } by {
        prove order == order[..index] + order[index..]
        count_of_concat(order[..index], order[index..], key)
        count_of_positive(order[index..], key)
      }

      // Once every visible key is found, another has to be a repeat. Testing that first leaves the
      // index below with no guard.
      if found.size == view.size or not found.add(key) { fail :repeated_in_order(index) }
      reordered.push(view[found.size - 1])
    } else {
      reordered.push(key)
    }
  }

  if view.find_where(key => not found.has(key)) is some(index) { fail :not_in_order(index) }
  proof pigeonhole(view, key => key, found.keys())

  // The visible keys of the result are the view, which has each of them once.
  prove every key in view { reordered.count_of(key) == 1 } by {
    count_in_filter(reordered, each => view.has(each), key)
    distinct_once(view)
  }

  reordered
}

// Where the items go if there are no zones. Both arranging calls start from this.
type Layout<K: Key + Copy> {
  // The items' keys, in their default order.
  current: Set<K>,
  // The order to save.
  order: List<K>,
  // The index of each item, in the order that its key has there.
  indexes: List<Int>,
}

fn lay_out<T, K: Key + Copy>(
  items: [T],
  key: fn(T) -> K,
  saved: [K],
  newcomers: Placement,
  renames: [(K, K)],
) -> Layout<K> fails DuplicateKey {
  spec keys = items.map(key)
  spec known = after_renames(without_repeats(saved), keys, renames)

  claim succeeds == keys.all_distinct(each => each)
  claim if fails duplicate { is_first_duplicate(duplicate, keys) }

  // These are short enough to remove the callers' guards, whatever the importer's types.
  claim if succeeds { result.current.size <= items.size }
  claim if succeeds { result.indexes.all(index => 0 <= index < items.size) }

  claim if succeeds { result.current.keys() == keys }
  claim if succeeds { is_update(result.order, keys, known) }
  claim if succeeds { is_placed(result.order, keys, known, newcomers) }

  // The indexes pick every item exactly once, in the updated order.
  claim if succeeds {
    is_permutation(result.indexes.map(index => items[index]), items)
  }

  claim if succeeds {
    result.indexes.map(index => items[index]).map(key)
      == result.order.filter(each => keys.has(each))
  }

  current = distinct_keys(items.map(key))
  order = updated_order(current, renamed_keys(known_keys(saved), current, renames), newcomers)
  indexes = default_indexes(order, current)
  spec picked = indexes.map(index => items[index])
  prove is_permutation(picked, items) by {
    permutation_map(indexes, range_list(0, items.size), index => items[index])
    prove identical(range_list(0, items.size).map(index => items[index]), items)
  }

  prove picked.map(key) == indexes.map(index => keys[index])
  Layout { current, order, indexes }
}

// A Set keeps its keys in the order that they were added, so a key's position is its index here.
fn distinct_keys<K: Key + Copy>(keys: [K]) -> Set<K> fails DuplicateKey {
  claim succeeds == keys.all_distinct(key => key)
  claim if succeeds { result.keys() == keys }
  claim if fails duplicate { is_first_duplicate(duplicate, keys) }

  // This is short enough for lay_out to pass on to its callers' guards.
  claim if succeeds { result.size <= keys.size }

  var seen = Set<K>()
  for index, key in keys {
    invariant seen.keys() == keys[..index]

    // The compiler needs this to use the claim about the size.
    invariant seen.size <= index

    if seen.position(key) is some(first) { fail DuplicateKey { first, second: index } }
    seen.add(key)
  }

  seen
}

// This is Set.of, with a claim about the order of its keys.
fn known_keys<K: Key + Copy>(saved: [K]) -> Set<K> {
  claim result.keys() == without_repeats(saved)

  var known = Set<K>()
  for index, key in saved {
    invariant known.keys() == without_repeats(saved[..index])

    known.add(key)
  }

  known
}

// Returns the default index of each current key, in the given order.
fn default_indexes<K: Key + Copy>(order: [K], current: Set<K>) -> List<Int> {
  proved require order.all_distinct(key => key), every key in current.keys() { order.has(key) }

  claim result.all(index => 0 <= index < current.size)
  claim result.map(index => current.keys()[index]) == order.filter(key => current.keys().has(key))
  claim is_permutation(result, range_list(0, current.size))

  var indexes = List<Int>()
  for done, key in order {
    // The compiler needs this to remove the guards on the arranging calls' indexes.
    invariant indexes.all(index => 0 <= index < current.size)
    invariant indexes.map(index => current.keys()[index])
      == order[..done].filter(each => current.keys().has(each))
    invariant every index in 0..current.size {
      indexes.count_of(index) == Int(order[..done].has(current.keys()[index]))
    }

    if current.position(key) is some(index) { indexes.push(index) }
  }

  prove every index in 0..current.size { range_list(0, current.size).count_of(index) == 1 } by {
    counted_once(current.size, index)
  }

  indexes
}

// The claims are written in terms of these definitions, which are never compiled.

// Each key at the first place that it has.
pub spec fn without_repeats<K: Exact>(keys: [K]) -> List<K> {
  claim result.all_distinct(key => key)
  claim every key in keys { result.has(key) }, every key in result { keys.has(key) }
  claim if keys.all_distinct(key => key) { identical(result, keys) }

  last = keys.last() else return []
  earlier = keys[..keys.size - 1]
  if earlier.has(last) { without_repeats(earlier) } else { without_repeats(earlier) + [last] }
}

// The order has each current or known key once and no others, and the known ones haven't moved
// past each other.
pub spec fn is_update<K: Exact>(order: [K], current: [K], known: [K]) -> Bool {
  order.all_distinct(key => key)
    and (every key in current { order.has(key) })
    and (every key in order { current.has(key) or known.has(key) })
    and order.filter(key => known.has(key)) == known
}

// The newcomers are where the caller asked for them.
pub spec fn is_placed<K: Exact>(
  order: [K],
  current: [K],
  known: [K],
  newcomers: Placement,
) -> Bool {
  match newcomers {
    :first => order == current.filter(key => not known.has(key)) + known
    :last => order == known + current.filter(key => not known.has(key))
    :after_neighbor => follows_neighbors(order, current, known)
  }
}

// Each newcomer has the same key just before it as in the default order, or is first in both.
pub spec fn follows_neighbors<K: Exact>(order: [K], current: [K], known: [K]) -> Bool {
  every place in 0..order.size {
    every index in 0..current.size {
      if order[place] == current[index] and not known.has(current[index]) {
        if index == 0 { place == 0 } else { place > 0 and order[place - 1] == current[index - 1] }
      }
    }
  }
}

// The two indexes have the same key, and no key is repeated before the second.
pub spec fn is_first_duplicate<K: Exact>(duplicate: DuplicateKey, keys: [K]) -> Bool {
  0 <= duplicate.first < duplicate.second < keys.size
    and keys[duplicate.first] == keys[duplicate.second]
    and keys[..duplicate.second].all_distinct(key => key)
}

// The mistake is real, and there's none of its kind at a lower index, or of a kind that's reported
// ahead of it.
pub spec fn is_first_mistake<K: Exact>(mistake: ViewError, order: [K], view: [K]) -> Bool {
  match mistake {
    :repeated_in_view(index) => {
      0 <= index < view.size
        and view[..index].has(view[index])
        and view[..index].all_distinct(key => key)
    }
    :repeated_in_order(index) => {
      view.all_distinct(key => key)
        and 0 <= index < order.size
        and view.has(order[index])
        and order[..index].has(order[index])
        and every key in view { order[..index].count_of(key) <= 1 }
    }
    :not_in_order(index) => {
      view.all_distinct(key => key)
        and (every key in view { order.count_of(key) <= 1 })
        and 0 <= index < view.size
        and not order.has(view[index])
        and every key in view[..index] { order.has(key) }
    }
  }
}

// Lemmas for the claims in zones.stet. The laws in proved.stet use some of them too.

part of saved_order

internal proof fn others_keep_order<K: Exact>(before: [K], after: [K], view: [K], others: [K]) {
  require after.size == before.size, every key in view { not others.has(key) }
  require every index, key in before {
    if view.has(key) { view.has(after[index]) } else { after[index] == key }
  }

  claim after.filter(key => others.has(key)) == before.filter(key => others.has(key))

  last = before.size - 1
  if last >= 0 {
    others_keep_order(before[..last], after[..last], view, others)
  }
}

proof fn zones_partition<T: Exact>(items: [T], unzoned: [T], zone: fn(T) -> Zone) {
  require is_permutation(unzoned, items)
  claim is_permutation(
    items.filter(item => zone(item) == :locked_start)
      + unzoned.filter(item => zone(item) == :pinned_start)
      + unzoned.filter(item => zone(item) == :free)
      + unzoned.filter(item => zone(item) == :pinned_end)
      + items.filter(item => zone(item) == :locked_end),
    items,
  )
}

// Picking a zone's items and taking their keys is the same as picking that zone's keys.
proof fn keys_by_zone<T: Exact, K: Exact>(
  items: [T],
  unzoned: [T],
  order: [K],
  key: fn(T) -> K,
  zone: fn(T) -> Zone,
  zone_of: fn(K) -> Zone?,
) {
  spec keys = items.map(key)

  require is_permutation(unzoned, items), unzoned.map(key) == order.filter(each => keys.has(each))
  require every item in items { zone_of(key(item)) == zone(item) }
  require every each in order { keys.has(each) or zone_of(each) is none }

  claim every each: Zone {
    items.filter(item => zone(item) == each).map(key)
      == keys.filter(other => zone_of(other) == each)
  } by {
    filter_by_key(items, key, item => zone(item) == each, other => zone_of(other) == each)
  }

  claim every each: Zone {
    unzoned.filter(item => zone(item) == each).map(key)
      == order.filter(other => zone_of(other) == each)
  } by {
    filter_by_key(unzoned, key, item => zone(item) == each, other => zone_of(other) == each)
    filter_again(order, other => keys.has(other), other => zone_of(other) == each)
  }
}

internal proof fn filter_by_key<T: Exact, K: Exact>(
  items: [T],
  key: fn(T) -> K,
  keep: fn(T) -> Bool,
  keep_key: fn(K) -> Bool,
) {
  require every item in items { keep(item) == keep_key(key(item)) }
  claim identical(items.filter(keep).map(key), items.map(key).filter(keep_key))
}

internal proof fn filter_again<K: Exact>(keys: [K], wide: fn(K) -> Bool, narrow: fn(K) -> Bool) {
  require every key in keys { wide(key) or not narrow(key) }
  claim identical(keys.filter(wide).filter(narrow), keys.filter(narrow))
}

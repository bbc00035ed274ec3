// Lemmas for the claims in zones.stet.

part of saved_order

// Between them, the five zones have every item once.
proof fn zones_partition<T: Exact>(items: [T], unzoned: [T], zone: fn(T) -> Zone) {
  require is_permutation(unzoned, items)
  claim is_permutation(
    items.filter(item => zone(item) == :locked_start)
      + unzoned.filter(item => zone(item) == :pinned_start)
      + unzoned.filter(item => zone(item) == :free)
      + unzoned.filter(item => zone(item) == :pinned_end)
      + items.filter(item => zone(item) == :locked_end),
    items,
  )
}

// Picking a zone's items and taking their keys is the same as picking that zone's keys.
proof fn keys_by_zone<T: Exact, K: Exact>(
  items: [T],
  unzoned: [T],
  order: [K],
  key: fn(T) -> K,
  zone: fn(T) -> Zone,
  zone_of: fn(K) -> Zone?,
) {
  spec keys = items.map(key)

  require is_permutation(unzoned, items), unzoned.map(key) == order.filter(each => keys.has(each))
  require every item in items { zone_of(key(item)) == zone(item) }
  require every each in order { keys.has(each) or zone_of(each) is none }

  claim every each: Zone {
    items.filter(item => zone(item) == each).map(key)
      == keys.filter(other => zone_of(other) == each)
  } by {
    filter_by_key(items, key, item => zone(item) == each, other => zone_of(other) == each)
  }

  claim every each: Zone {
    unzoned.filter(item => zone(item) == each).map(key)
      == order.filter(other => zone_of(other) == each)
  } by {
    filter_by_key(unzoned, key, item => zone(item) == each, other => zone_of(other) == each)
    filter_both(
      order,
      other => keys.has(other),
      other => zone_of(other) == each,
      other => zone_of(other) == each,
    )
  }
}

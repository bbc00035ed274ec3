// Lemmas for the claims in zones.stet. `unzoned` is the items in the updated order.

part of saved_order

// Each zone has its own items, which come from `items` if it's locked and otherwise from `unzoned`.
spec fn is_filled<T: Copy, K: Key + Copy>(
  arrangement: ZonedArrangement<T, K>,
  items: [T],
  unzoned: [T],
  zone: fn(T) -> Zone,
) -> Bool {
  every each: Zone {
    identical(
      arrangement.items_in(each),
      (if each.is_locked { items } else { unzoned }).filter(item => zone(item) == each),
    )
  }
}

// Between them, the five zones have every item once.
proof fn zones_partition<T: Copy, K: Key + Copy>(
  arrangement: ZonedArrangement<T, K>,
  items: [T],
  unzoned: [T],
  zone: fn(T) -> Zone,
) {
  require is_filled(arrangement, items, unzoned, zone), is_permutation(unzoned, items)
  claim is_permutation(
    arrangement.items_in(:locked_start)
      + arrangement.items_in(:pinned_start)
      + arrangement.items_in(:free)
      + arrangement.items_in(:pinned_end)
      + arrangement.items_in(:locked_end),
    items,
  )
}

// Picking a zone's items and taking their keys is the same as picking that zone's keys.
proof fn keys_by_zone<T: Copy, K: Key + Copy>(
  arrangement: ZonedArrangement<T, K>,
  items: [T],
  unzoned: [T],
  key: fn(T) -> K,
  zone: fn(T) -> Zone,
) {
  spec keys = arrangement.default_keys()

  require is_filled(arrangement, items, unzoned, zone), is_permutation(unzoned, items)
  require keys == items.map(key),
    unzoned.map(key) == arrangement.order.filter(each => keys.has(each))
  require every item in items { arrangement.zone_of(key(item)) == zone(item) }

  claim every each: Zone {
    arrangement.items_in(each).map(key) == arrangement.keys_in(each)
  } by {
    if each.is_locked {
      filter_by_key(
        items,
        key,
        item => zone(item) == each,
        other => arrangement.zone_of(other) == each,
      )
    } else {
      filter_by_key(
        unzoned,
        key,
        item => zone(item) == each,
        other => arrangement.zone_of(other) == each,
      )

      // Only a current key has a zone, so an absent one is never shown.
      filter_both(
        arrangement.order,
        other => keys.has(other),
        other => arrangement.zone_of(other) == each,
        other => arrangement.zone_of(other) == each,
      )
    }
  }
}

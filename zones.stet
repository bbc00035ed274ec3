// Pins and locks items at either end. Zones only decide what's shown and what a drag may do, so
// they're never saved, and may differ on every call.

part of saved_order

// The zones, from first to last. A locked zone shows its items in their default order, and the
// others follow the saved order.
pub table Zone | is_locked: Bool {
  locked_start | true
  pinned_start | false
  free         | false
  pinned_end   | false
  locked_end   | true
}

pub type ZonedArrangement<T, K: Key> {
  // The order to save, which is the one that `arrange` gives.
  pub readonly order: List<K>,
  // The items that each zone shows.
  by_zone: [List<T>; 5],
}

// The current items, in the order to show them.
pub fn ZonedArrangement.items<T: Copy, K: Key>(self) -> List<T> {
  Zone.all.flat_map(zone => copy @items_in(zone))
}

// One zone's items, in the order to show them.
pub fn ZonedArrangement.items_in(self, zone: Zone) -> [T] { @by_zone[Int(zone)] }

// Arranges items as `arrange` does, but shows them zone by zone.
pub fn arrange_in_zones<T: Copy, K: Key + Copy>(
  items: [T],
  key: fn(T) -> K,
  zone: fn(T) -> Zone,
  saved: [K],
  newcomers: Placement = :after_neighbor,
) -> ZonedArrangement<T, K> fails DuplicateKey {
  current = distinct_keys(items.map(key))
  zones = items.map(zone)
  order = updated_order(current, known_keys(saved), newcomers)

  var by_zone: [List<T>; 5] = [[], [], [], [], []]
  for index, item in items {
    if zones[index].is_locked { by_zone[Int(zones[index])].push(item) }
  }

  for index in default_indexes(order, current) {
    if not zones[index].is_locked { by_zone[Int(zones[index])].push(items[index]) }
  }

  ZonedArrangement { order, by_zone }
}

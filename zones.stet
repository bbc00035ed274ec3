// Pins and locks items at either end. Zones only decide what's shown and what a drag may do, so
// they're never saved, and may differ on every call.

part of saved_order

// The zones, from first to last. A locked zone shows its items in their default order, and the
// others follow the saved order.
pub table Zone | is_locked: Bool {
  locked_start | true
  pinned_start | false
  free         | false
  pinned_end   | false
  locked_end   | true
}

pub type ZonedArrangement<T, K: Key + Copy> {
  // The order to save, which is the one that `arrange` gives.
  pub readonly order: List<K>,
  // The items that each zone shows.
  by_zone: [List<T>; 5],
  // The current keys in their default order, and the zone of each. A drag is checked against these.
  current: Set<K>,
  zones: List<Zone>,
} where current.size <= zones.size

// Why the zones don't allow a view. Of several mistakes, the first case here that applies is
// reported, at its lowest index in the view.
pub type ZoneError =
  // The key at this index is no current item's.
  | no_zone(Int)
  // The zone of the key at this index comes before that of the key just before it.
  | zone_out_of_order(Int)
  // The key at this index is locked, and the key just before it is in the same zone but later in
  // the default order.
  | locked_out_of_order(Int)

ZoneError is Shown {
  fn text(self) -> Text {
    match self {
      :no_zone(index) => "the view's key at index {index} is no current item's, so it has no zone"
      :zone_out_of_order(index) => "the view's key at index {index} follows a key of a later zone"
      :locked_out_of_order(index) => {
        "the view's locked key at index {index} is out of its default order"
      }
    }
  }
}

// The current items, in the order to show them.
pub fn ZonedArrangement.items<T: Copy, K: Key + Copy>(self) -> List<T> {
  claim identical(
    result,
    @items_in(:locked_start)
      + @items_in(:pinned_start)
      + @items_in(:free)
      + @items_in(:pinned_end)
      + @items_in(:locked_end),
  )

  Zone.all.flat_map(zone => copy @items_in(zone))
}

// One zone's items, in the order to show them.
pub fn ZonedArrangement.items_in(self, zone: Zone) -> [T] { @by_zone[Int(zone)] }

internal fn ZonedArrangement.zone_of(self, key: K) -> Zone? { @zones[try @current.position(key)] }

// Arranges items as `arrange` does, but shows them zone by zone.
pub fn arrange_in_zones<T: Copy, K: Key + Copy>(
  items: [T],
  key: fn(T) -> K,
  zone: fn(T) -> Zone,
  saved: [K],
  newcomers: Placement = :after_neighbor,
) -> ZonedArrangement<T, K> fails DuplicateKey {
  spec keys = items.map(key)

  claim never panics
  claim terminates
  claim succeeds == keys.all_distinct(each => each)
  claim if fails duplicate { is_first_duplicate(duplicate, keys) }

  // Zones never change the order to save.
  claim if succeeds { result.order == arrange(items, key, saved, newcomers).order }
  claim if succeeds { is_update(result.order, keys, without_repeats(saved)) }

  // Every current item appears exactly once.
  claim if succeeds { is_permutation(result.items(), items) }

  // Each zone shows just its own items, in the default order if it's locked and otherwise in the
  // updated order.
  claim if succeeds {
    every each: Zone {
      every item in result.items_in(each) { zone(item) == each }
    }
  }

  claim if succeeds {
    every each: Zone { result.items_in(each).map(key) == result.keys_in(each) }
  }

  // A drag will be checked against the keys and zones that the caller gave.
  claim if succeeds {
    result.current.keys() == keys and result.zones == items.map(zone)
  }

  current = distinct_keys(items.map(key))
  zones = items.map(zone)
  order = updated_order(current, known_keys(saved), newcomers)

  var by_zone: [List<T>; 5] = [[], [], [], [], []]
  for index, item in items {
    invariant every each: Zone {
      identical(
        by_zone[Int(each)],
        if each.is_locked { items[..index].filter(other => zone(other) == each) } else { [] },
      )
    }

    if zones[index].is_locked { by_zone[Int(zones[index])].push(item) }
  }

  indexes = default_indexes(order, current)
  spec plain = indexes.map(index => items[index])
  prove is_permutation(plain, items) by {
    permutation_map(indexes, range_list(0, items.size), index => items[index])
    prove identical(range_list(0, items.size).map(index => items[index]), items)
  }

  for done, index in indexes {
    invariant every each: Zone {
      identical(
        by_zone[Int(each)],
        (if each.is_locked { items } else { plain[..done] }).filter(other => zone(other) == each),
      )
    }

    if not zones[index].is_locked { by_zone[Int(zones[index])].push(items[index]) }
  }

  proof zones_partition(items, plain, zone)
  arrangement = ZonedArrangement { order, by_zone, current, zones }
  prove every item in items { arrangement.zone_of(key(item)) == zone(item) }
  prove every item in plain { arrangement.zone_of(key(item)) == zone(item) } by {
    permutation_has_same_items(plain, items)
  }

  prove plain.map(key) == indexes.map(index => keys[index])
  prove plain.map(key) == arrangement.order.filter(each => keys.has(each))
  prove every each: Zone {
    items.filter(item => zone(item) == each).map(key)
      == keys.filter(other => arrangement.zone_of(other) == each)
  } by {
    filter_by_key(
      items,
      key,
      item => zone(item) == each,
      other => arrangement.zone_of(other) == each,
    )
  }

  prove every each: Zone {
    plain.filter(item => zone(item) == each).map(key)
      == arrangement.order.filter(other => arrangement.zone_of(other) == each)
  } by {
    filter_by_key(
      plain,
      key,
      item => zone(item) == each,
      other => arrangement.zone_of(other) == each,
    )
    filter_again(
      arrangement.order,
      other => keys.has(other),
      other => arrangement.zone_of(other) == each,
    )
  }

  arrangement
}

// Writes a view of the arrangement back, and returns the order to save. The view is the visible
// keys as they now stand on the screen. Those of each pinned or free zone trade places among
// themselves, and no other key moves.
pub fn reorder_in_zones<T, K: Key + Copy>(arrangement: ZonedArrangement<T, K>, view: [K]) -> List<K>
    fails ViewError | ZoneError {
  // This is only for its failures, which are reported first. Its result would mix the zones.
  _ = reorder_view(arrangement.order, view)
  arrangement.check_view(view)

  var order = copy arrangement.order
  for zone in Zone.all {
    if not zone.is_locked {
      order = reorder_view(order, view.filter(key => arrangement.zone_of(key) == zone))
    }
  }

  order
}

// Each kind of mistake has its own pass, since it's reported ahead of the next kind at any index.
fn ZonedArrangement.check_view(self, view: [K]) fails ZoneError {
  var defaults = List<Int>()
  for index, key in view {
    defaults.push(@current.position(key) else fail :no_zone(index))
  }

  zones = defaults.map(index => @zones[index])
  for index in 1..view.size {
    if Int(zones[index]) < Int(zones[index - 1]) { fail :zone_out_of_order(index) }
  }

  for index in 1..view.size {
    is_locked_pair = zones[index].is_locked and zones[index - 1] == zones[index]
    if is_locked_pair and defaults[index - 1] > defaults[index] { fail :locked_out_of_order(index) }
  }
}

proof fn zones_partition<T: Exact>(items: [T], plain: [T], zone: fn(T) -> Zone) {
  require is_permutation(plain, items)
  claim is_permutation(
    items.filter(item => zone(item) == :locked_start)
      + plain.filter(item => zone(item) == :pinned_start)
      + plain.filter(item => zone(item) == :free)
      + plain.filter(item => zone(item) == :pinned_end)
      + items.filter(item => zone(item) == :locked_end),
    items,
  )
}

// The keys that a zone should show.
pub spec fn ZonedArrangement.keys_in(self, zone: Zone) -> List<K> {
  (if zone.is_locked { @current.keys() } else { @order }).filter(key => @zone_of(key) == zone)
}

internal proof fn filter_by_key<T: Exact, K: Exact>(
  items: [T],
  key: fn(T) -> K,
  keep: fn(T) -> Bool,
  keep_key: fn(K) -> Bool,
) {
  require every item in items { keep(item) == keep_key(key(item)) }
  claim identical(items.filter(keep).map(key), items.map(key).filter(keep_key))
}

internal proof fn filter_again<K: Exact>(keys: [K], wide: fn(K) -> Bool, narrow: fn(K) -> Bool) {
  require every key in keys { wide(key) or not narrow(key) }
  claim identical(keys.filter(wide).filter(narrow), keys.filter(narrow))
}

// Pins and locks items at either end. Zones only decide what's shown and what a drag may do, so
// they're never saved, and may differ on every call.

part of saved_order

// The zones, from first to last. A locked zone shows its items in their default order, and the
// others follow the saved order.
pub table Zone | is_locked: Bool {
  locked_start | true
  pinned_start | false
  free         | false
  pinned_end   | false
  locked_end   | true
}

pub type ZonedArrangement<T, K: Key + Copy> {
  // The order to save, which is the one that `arrange` gives.
  pub readonly order: List<K>,
  // The items that each zone shows.
  by_zone: [List<T>; 5],
  // The current keys in their default order, and the zone of each. A drag is checked against these.
  // They're the same size, but `<=` is enough for an index into `zones`, and the compiler can see
  // that much for any importer's types. With `==`, the `where` would be tested at run time.
  current: Set<K>,
  zones: List<Zone>,
} where current.size <= zones.size

// Why the zones don't allow a view. Of several mistakes, the first case here that applies is
// reported, at its lowest index in the view.
pub type ZoneError =
  // The key at this index is no current item's.
  | no_zone(Int)
  // The zone of the key at this index comes before that of the key just before it.
  | zone_out_of_order(Int)
  // The key at this index is locked, and the key just before it is in the same zone but later in
  // the default order.
  | locked_out_of_order(Int)

ZoneError is Shown {
  fn text(self) -> Text {
    match self {
      :no_zone(index) => "the view's key at index {index} is no current item's, so it has no zone"
      :zone_out_of_order(index) => "the view's key at index {index} follows a key of a later zone"
      :locked_out_of_order(index) => {
        "the view's locked key at index {index} is out of its default order"
      }
    }
  }
}

// The current items, in the order to show them.
pub fn ZonedArrangement.items<T: Copy, K: Key + Copy>(self) -> List<T> {
  claim identical(
    result,
    @items_in(:locked_start)
      + @items_in(:pinned_start)
      + @items_in(:free)
      + @items_in(:pinned_end)
      + @items_in(:locked_end),
  )

  Zone.all.flat_map(zone => copy @items_in(zone))
}

// One zone's items, in the order to show them.
pub fn ZonedArrangement.items_in(self, zone: Zone) -> [T] { @by_zone[Int(zone)] }

internal fn ZonedArrangement.zone_of(self, key: K) -> Zone? { @zones[try @current.position(key)] }

// Arranges items as `arrange` does, but shows them zone by zone. Write every drag back by
// `reorder_in_zones`, since `reorder_view` would overwrite the places of pinned and locked items.
pub fn arrange_in_zones<T: Copy, K: Key + Copy>(
  items: [T],
  key: fn(T) -> K,
  zone: fn(T) -> Zone,
  saved: [K],
  newcomers: Placement = :after_neighbor,
  renames: [(K, K)] = [],
) -> ZonedArrangement<T, K> fails DuplicateKey {
  spec keys = items.map(key)
  spec known = after_renames(without_repeats(saved), keys, renames)

  claim never panics
  claim terminates
  claim succeeds == keys.all_distinct(each => each)
  claim if fails duplicate { is_first_duplicate(duplicate, keys) }

  // Zones never change the order to save.
  claim if succeeds {
    result.order == arrange(items, key, saved, newcomers, renames).order
  }

  // This follows from the claim above, but the prover doesn't take that step for a caller. Without
  // it, a caller's laws about the order are no longer proved.
  claim if succeeds { is_update(result.order, keys, known) }

  // Every current item appears exactly once.
  claim if succeeds { is_permutation(result.items(), items) }

  // Each zone shows just its own items, in the default order if it's locked and otherwise in the
  // updated order.
  claim if succeeds {
    every each: Zone {
      every item in result.items_in(each) { zone(item) == each }
    }
  }

  claim if succeeds {
    every each: Zone { result.items_in(each).map(key) == result.keys_in(each) }
  }

  // A drag will be checked against the keys and zones that the caller gave.
  claim if succeeds {
    result.default_keys() == keys and result.zones == items.map(zone)
  }

  claim if succeeds {
    every item in items { result.zone_of(key(item)) == zone(item) }
  }

  Layout { current, order, indexes } = lay_out(items, key, saved, newcomers, renames)
  zones = items.map(zone)

  // The locked zones are filled in the default order.
  var by_zone: [List<T>; 5] = [[], [], [], [], []]
  for index, item in items {
    invariant every each: Zone {
      identical(
        by_zone[Int(each)],
        if each.is_locked { items[..index].filter(other => zone(other) == each) } else { [] },
      )
    }

    if zones[index].is_locked { by_zone[Int(zones[index])].push(item) }
  }

  // The others are filled in the updated order, which is how `arrange` would show all the items.
  spec unzoned = indexes.map(index => items[index])
  for done, index in indexes {
    invariant every each: Zone {
      identical(
        by_zone[Int(each)],
        (if each.is_locked { items } else { unzoned[..done] }).filter(other => zone(other) == each),
      )
    }

    if not zones[index].is_locked { by_zone[Int(zones[index])].push(items[index]) }
  }

  arrangement = ZonedArrangement { order, by_zone, current, zones }
  prove every item in items { arrangement.zone_of(key(item)) == zone(item) }
  proof zones_partition(arrangement, items, unzoned, zone)
  proof keys_by_zone(arrangement, items, unzoned, key, zone)
  arrangement
}

// Writes a view of the arrangement back, and returns the order to save. The view is the visible
// keys as they now stand on the screen. Those of each pinned or free zone trade places among
// themselves, and no other key moves.
pub fn reorder_in_zones<T, K: Key + Copy>(arrangement: ZonedArrangement<T, K>, view: [K]) -> List<K>
    fails ViewError | ZoneError {
  spec before = arrangement.order
  spec fits_order = view.all_distinct(key => key) and view.all(key => before.count_of(key) == 1)

  claim never panics
  claim terminates
  claim succeeds == (fits_order and arrangement.allows(view))
  claim if fails failure {
    match failure {
      ViewError(mistake) => is_first_mistake(mistake, before, view)
      ZoneError(mistake) => fits_order and arrangement.is_first_zone_mistake(mistake, view)
    }
  }

  // A visible key that isn't locked gives its place to one of its own zone, and no other key moves.
  claim if succeeds { arrangement.has_traded(result, view, Zone.all.size) }

  // Each of those zones shows the order that was chosen, and no key is lost or doubled.
  claim if succeeds {
    every zone: Zone {
      zone.is_locked or is_in_sequence(arrangement.visible_in(zone, view), result)
    }
  }

  claim if succeeds { is_permutation(result, before) }

  // This is only for its failures, which are reported first. Its result would mix the zones.
  _ = reorder_view(arrangement.order, view)
  arrangement.check_view(view)

  var order = copy arrangement.order
  for done, zone in Zone.all {
    invariant is_permutation(order, before)

    // Only the zones that are done have changed.
    invariant arrangement.has_traded(order, view, done)

    // A later zone's turn doesn't undo the order that an earlier one was given.
    invariant every each: Zone {
      each.is_locked
        or Int(each) >= done
        or is_in_sequence(arrangement.visible_in(each, view), order)
    }

    if not zone.is_locked {
      spec earlier = order
      visible = view.filter(key => arrangement.zone_of(key) == zone)
      prove visible == arrangement.visible_in(zone, view)
      order = reorder_view(order, visible)
      prove every each: Zone {
        others = arrangement.visible_in(each, view)
        each == zone
          or order.filter(key => others.has(key)) == earlier.filter(key => others.has(key))
      } by {
        if each != zone {
          same_where_kept(earlier, order, arrangement.visible_in(each, view))
        }
      }
    }
  }

  order
}

// Each kind of mistake has its own pass, since it's reported ahead of the next kind at any index.
fn ZonedArrangement.check_view(self, view: [K]) fails ZoneError {
  claim succeeds == @allows(view)
  claim if fails mistake { @is_first_zone_mistake(mistake, view) }

  var defaults = List<Int>()
  for index, key in view {
    invariant defaults.size == index
    invariant every at in 0..index { @current.position(view[at]) == defaults[at] }

    defaults.push(@current.position(key) else fail :no_zone(index))
  }

  zones = defaults.map(index => @zones[index])
  prove every at in 0..view.size { @zone_of(view[at]) == zones[at] }
  for index in 1..view.size {
    if Int(zones[index]) < Int(zones[index - 1]) { fail :zone_out_of_order(index) }
  }

  for index in 1..view.size {
    is_locked_pair = zones[index].is_locked and zones[index - 1] == zones[index]
    if is_locked_pair and defaults[index - 1] > defaults[index] { fail :locked_out_of_order(index) }
  }
}

// The claims are written in terms of these definitions, which are never compiled.

// The current keys, in their default order.
pub spec fn ZonedArrangement.default_keys(self) -> List<K> { @current.keys() }

// The keys that a zone should show.
pub spec fn ZonedArrangement.keys_in(self, zone: Zone) -> List<K> {
  (if zone.is_locked { @default_keys() } else { @order }).filter(key => @zone_of(key) == zone)
}

// The visible keys of a zone, in the order that the view has them.
pub spec fn ZonedArrangement.visible_in(self, zone: Zone, view: [K]) -> List<K> {
  claim every key: K { result.has(key) == (view.has(key) and @zone_of(key) == zone) }

  view.filter(key => @zone_of(key) == zone)
}

// The keys come in this sequence in the order, perhaps with others between them.
pub spec fn is_in_sequence<K: Exact>(keys: [K], order: [K]) -> Bool {
  order.filter(key => keys.has(key)) == keys
}

// The second key's zone comes before the first's.
pub spec fn ZonedArrangement.goes_back(self, first: K, second: K) -> Bool {
  @zone_of(first) is some(left) and @zone_of(second) is some(right) and Int(right) < Int(left)
}

// The keys are in the same locked zone, and the first is later in the default order.
pub spec fn ZonedArrangement.swaps_locked(self, first: K, second: K) -> Bool {
  @zone_of(second) is some(zone)
    and zone.is_locked
    and @zone_of(first) == zone
    and @current.position(first) is some(left)
    and @current.position(second) is some(right)
    and left > right
}

// The view has none of the three mistakes that ZoneError names.
pub spec fn ZonedArrangement.allows(self, view: [K]) -> Bool {
  (every key in view { @current.has(key) })
    and (every at in 1..view.size { not @goes_back(view[at - 1], view[at]) })
    and every at in 1..view.size { not @swaps_locked(view[at - 1], view[at]) }
}

// The mistake is real, and there's none of its kind at a lower index, or of a kind that's reported
// ahead of it.
pub spec fn ZonedArrangement.is_first_zone_mistake(self, mistake: ZoneError, view: [K]) -> Bool {
  match mistake {
    :no_zone(index) => {
      0 <= index < view.size
        and not @current.has(view[index])
        and every key in view[..index] { @current.has(key) }
    }
    :zone_out_of_order(index) => {
      (every key in view { @current.has(key) })
        and 1 <= index < view.size
        and @goes_back(view[index - 1], view[index])
        and every at in 1..index { not @goes_back(view[at - 1], view[at]) }
    }
    :locked_out_of_order(index) => {
      (every key in view { @current.has(key) })
        and (every at in 1..view.size { not @goes_back(view[at - 1], view[at]) })
        and 1 <= index < view.size
        and @swaps_locked(view[index - 1], view[index])
        and every at in 1..index { not @swaps_locked(view[at - 1], view[at]) }
    }
  }
}

// Among the first `zone_count` zones, each visible key that isn't locked has given its place to a
// visible key of its own zone. Every other key is at the index that it had.
pub spec fn ZonedArrangement.has_traded(self, after: [K], view: [K], zone_count: Int) -> Bool {
  after.size == @order.size and every index, key in @order {
    if view.has(key)
        and @zone_of(key) is some(zone)
        and not zone.is_locked
        and Int(zone) < zone_count {
      view.has(after[index]) and @zone_of(after[index]) == zone
    } else {
      after[index] == key
    }
  }
}

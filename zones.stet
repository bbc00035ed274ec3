// Pins and locks items at either end. Zones only decide what's shown and what a drag may do, so
// they're never saved, and may differ on every call.

part of saved_order

// The zones, from first to last. A locked zone shows its items in their default order, and the
// others follow the saved order.
pub table Zone | is_locked: Bool {
  locked_start | true
  pinned_start | false
  free         | false
  pinned_end   | false
  locked_end   | true
}

pub type ZonedArrangement<T, K: Key> {
  // The order to save, which is the one that `arrange` gives.
  pub readonly order: List<K>,
  // The items that each zone shows.
  by_zone: [List<T>; 5],
  // The current keys in their default order, and the zone of each. A drag is checked against these.
  current: Set<K>,
  zones: List<Zone>,
} where current.size <= zones.size

// Why the zones don't allow a view. Of several mistakes, the first case here that applies is
// reported, at its lowest index in the view.
pub type ZoneError =
  // The key at this index is no current item's.
  | no_zone(Int)
  // The zone of the key at this index comes before that of the key just before it.
  | zone_out_of_order(Int)
  // The key at this index is locked, and the key just before it is in the same zone but later in
  // the default order.
  | locked_out_of_order(Int)

ZoneError is Shown {
  fn text(self) -> Text {
    match self {
      :no_zone(index) => "the view's key at index {index} is no current item's, so it has no zone"
      :zone_out_of_order(index) => "the view's key at index {index} follows a key of a later zone"
      :locked_out_of_order(index) => {
        "the view's locked key at index {index} is out of its default order"
      }
    }
  }
}

// The current items, in the order to show them.
pub fn ZonedArrangement.items<T: Copy, K: Key>(self) -> List<T> {
  Zone.all.flat_map(zone => copy @items_in(zone))
}

// One zone's items, in the order to show them.
pub fn ZonedArrangement.items_in(self, zone: Zone) -> [T] { @by_zone[Int(zone)] }

fn ZonedArrangement.zone_of(self, key: K) -> Zone? { @zones[try @current.position(key)] }

// Arranges items as `arrange` does, but shows them zone by zone.
pub fn arrange_in_zones<T: Copy, K: Key + Copy>(
  items: [T],
  key: fn(T) -> K,
  zone: fn(T) -> Zone,
  saved: [K],
  newcomers: Placement = :after_neighbor,
) -> ZonedArrangement<T, K> fails DuplicateKey {
  current = distinct_keys(items.map(key))
  zones = items.map(zone)
  order = updated_order(current, known_keys(saved), newcomers)

  var by_zone: [List<T>; 5] = [[], [], [], [], []]
  for index, item in items {
    if zones[index].is_locked { by_zone[Int(zones[index])].push(item) }
  }

  for index in default_indexes(order, current) {
    if not zones[index].is_locked { by_zone[Int(zones[index])].push(items[index]) }
  }

  ZonedArrangement { order, by_zone, current, zones }
}

// Writes a view of the arrangement back, and returns the order to save. The view is the visible
// keys as they now stand on the screen. Those of each pinned or free zone trade places among
// themselves, and no other key moves.
pub fn reorder_in_zones<T, K: Key + Copy>(arrangement: ZonedArrangement<T, K>, view: [K]) -> List<K>
    fails ViewError | ZoneError {
  // This is only for its failures, which are reported first. Its result would mix the zones.
  _ = reorder_view(arrangement.order, view)
  arrangement.check_view(view)

  var order = copy arrangement.order
  for zone in Zone.all {
    if not zone.is_locked {
      order = reorder_view(order, view.filter(key => arrangement.zone_of(key) == zone))
    }
  }

  order
}

// Each kind of mistake has its own pass, since it's reported ahead of the next kind at any index.
fn ZonedArrangement.check_view(self, view: [K]) fails ZoneError {
  var defaults = List<Int>()
  for index, key in view {
    defaults.push(@current.position(key) else fail :no_zone(index))
  }

  zones = defaults.map(index => @zones[index])
  for index in 1..view.size {
    if Int(zones[index]) < Int(zones[index - 1]) { fail :zone_out_of_order(index) }
  }

  for index in 1..view.size {
    is_locked_pair = zones[index].is_locked and zones[index - 1] == zones[index]
    if is_locked_pair and defaults[index - 1] > defaults[index] { fail :locked_out_of_order(index) }
  }
}

// Laws about zones. Each holds for any list of renames.

part of proved

// Whatever was saved, and so after any drag, the screen never goes back to an earlier zone, and
// each locked zone is in its default order.
pub proof fn zones_hold(
  items: [Entry],
  saved: [Text],
  newcomers: Placement,
  renames: [(Text, Text)],
) {
  require items.all_distinct(entry_id)

  claim {
    screen = arrange_in_zones(items, entry_id, entry_zone, saved, newcomers, renames).items()
    (every index in 1..screen.size { Int(screen[index - 1].zone) <= Int(screen[index].zone) })
      and every zone: Zone {
        if zone is :locked_start | :locked_end { ids_in(screen, zone) == ids_in(items, zone) }
      }
  }

  shown = arrange_in_zones(items, entry_id, entry_zone, saved, newcomers, renames)
  screen = shown.items()
  prove every zone: Zone {
    every entry in shown.items_in(zone) { entry.zone == zone }
  }

  items_by_zone(shown, screen)
  ids_by_zone(shown, items)
}

// Applying the updated order again changes nothing with zones either.
pub proof fn apply_twice_in_zones(
  items: [Entry],
  saved: [Text],
  first: Placement,
  second: Placement,
  renames: [(Text, Text)],
) {
  require items.all_distinct(entry_id)

  claim {
    once = arrange_in_zones(items, entry_id, entry_zone, saved, first, renames)
    twice = arrange_in_zones(items, entry_id, entry_zone, once.order, second, renames)
    twice.order == once.order and every zone: Zone {
      twice.items_in(zone).map(entry_id) == once.items_in(zone).map(entry_id)
    }
  }

  once = arrange_in_zones(items, entry_id, entry_zone, saved, first, renames)
  twice = arrange_in_zones(items, entry_id, entry_zone, once.order, second, renames)
  order_is_left_alone(once.order, twice.order, items, renames)
  prove every key: Text { twice.zone_of(key) == once.zone_of(key) }
  prove every zone: Zone { twice.keys_in(zone) == once.keys_in(zone) }
}

// A view that's written back just as it was shown is accepted, and leaves the order as it was.
pub proof fn write_back_as_shown(
  items: [Entry],
  saved: [Text],
  view: [Text],
  newcomers: Placement,
  renames: [(Text, Text)],
) {
  require items.all_distinct(entry_id)

  claim {
    shown = arrange_in_zones(items, entry_id, entry_zone, saved, newcomers, renames)
    if view == shown.items().map(entry_id).filter(key => view.has(key)) {
      reorder_in_zones(shown, view) == shown.order
    }
  }

  shown = arrange_in_zones(items, entry_id, entry_zone, saved, newcomers, renames)
  prove shown.items().map(entry_id) == screen_keys(shown)
  if view == screen_keys(shown).filter(key => view.has(key)) {
    screen_is_allowed(shown, view)
    distinct_once(shown.order)
    order = reorder_in_zones(shown, view)
    nothing_traded(shown, view, order)
  }
}

// After any drag that's accepted, arranging the same items with the same zones shows the view as it
// was left, and each hidden item where it was on the screen.
pub proof fn drag_in_zones(
  items: [Entry],
  saved: [Text],
  view: [Text],
  first: Placement,
  second: Placement,
  renames: [(Text, Text)],
) {
  require items.all_distinct(entry_id)

  claim {
    before = arrange_in_zones(items, entry_id, entry_zone, saved, first, renames)
    if reorder_in_zones(before, view) returns order {
      after = arrange_in_zones(items, entry_id, entry_zone, order, second, renames)
      after.items().map(entry_id).filter(key => view.has(key)) == view
        and hidden_unmoved(before.items().map(entry_id), after.items().map(entry_id), view)
    }
  }

  before = arrange_in_zones(items, entry_id, entry_zone, saved, first, renames)
  if reorder_in_zones(before, view) returns order {
    after = arrange_in_zones(items, entry_id, entry_zone, order, second, renames)
    same_distinct_keys(before.order, order)
    order_is_left_alone(order, after.order, items, renames)
    prove every key: Text { after.zone_of(key) == before.zone_of(key) }
    prove before.items().map(entry_id) == screen_keys(before)
    prove after.items().map(entry_id) == screen_keys(after)
    same_zones(before, after)

    view_is_shown(before, after, view)
    hidden_stay_on_screen(before, after, view)
  }
}

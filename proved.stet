// Laws about several calls, and the types that the calls are proved for. This file is only here for
// its proofs, and users can't import it.
import ./saved_order {
  Placement, Zone, ZonedArrangement, after_renames, all_pairs, arrange, arrange_in_zones,
  distinct_once, filter_both, filter_by_key, filter_pairs, filters_commute, is_in_sequence,
  is_update, reorder_in_zones, reorder_view, same_distinct_keys, same_places, same_sorted,
  same_where_kept, without_repeats,
}

part proofs/rename_laws, proofs/zone_laws

pub data Entry { id: Text, label: Text, zone: Zone }

fn entry_id(entry: Entry) -> Text { entry.id }

fn entry_zone(entry: Entry) -> Zone { entry.zone }

// Applying the updated order again changes nothing, wherever newcomers would go the second time.
pub proof fn apply_twice(
  items: [Entry],
  saved: [Text],
  first: Placement,
  second: Placement,
  renames: [(Text, Text)],
) {
  require items.all_distinct(entry_id)

  claim {
    once = arrange(items, entry_id, saved, first, renames)
    arrange(items, entry_id, once.order, second, renames) == once
  }

  once = arrange(items, entry_id, saved, first, renames)
  twice = arrange(items, entry_id, once.order, second, renames)
  order_is_left_alone(once.order, twice.order, items, renames)
}

// The items are arranged, and then a view of them is reordered. With no drag, the view is empty.
pub data Visit {
  items: List<Entry>,
  newcomers: Placement,
  renames: List<(Text, Text)>,
  view: List<Text>,
}

// However many updates and drags there were in between, and whichever items were away in them, the
// saved items that were in no reordered view and weren't renamed are shown in their saved order.
pub fn come_back(
  between: [Visit],
  later: [Entry],
  saved: [Text],
  newcomers: Placement,
  renames: [(Text, Text)],
) -> List<Text> {
  spec untouched = saved.filter(key => {
    not is_old_key(key, renames)
      and between.all(visit => not visit.view.has(key) and not is_old_key(key, visit.renames))
  })

  proved require every visit in between { is_view_of(visit.view, visit.items) }

  claim succeeds
    == (later.all_distinct(entry_id)
      and every visit in between { visit.items.all_distinct(entry_id) })
  claim if succeeds {
    result.filter(key => untouched.has(key))
      == without_repeats(saved)
        .filter(key => untouched.has(key))
        .filter(key => later.map(entry_id).has(key))
  }

  var order = copy saved
  for done, visit in between {
    invariant every at in 0..done { between[at].items.all_distinct(entry_id) }
    invariant every key in untouched { order.has(key) }
    invariant without_repeats(order).filter(key => untouched.has(key))
      == without_repeats(saved).filter(key => untouched.has(key))

    arranged = arrange(visit.items, entry_id, order, visit.newcomers, visit.renames).order
    proof update_keeps(arranged, visit.items.map(entry_id), order, visit.renames, untouched)
    prove every key in arranged { arranged.count_of(key) == 1 } by { distinct_once(arranged, key) }
    prove is_view_of(visit.view, visit.items)
    prove every key in visit.view { arranged.has(key) }
    prove every key in visit.view { not untouched.has(key) }
    dragged = reorder_view(arranged, visit.view)
    proof same_where_kept(arranged, dragged, untouched)
    proof same_distinct_keys(arranged, dragged)
    order = dragged
  }

  last = arrange(later, entry_id, order, newcomers, renames)
  proof update_keeps(last.order, later.map(entry_id), order, renames, untouched)
  proof filters_commute(last.order, key => later.map(entry_id).has(key), key => untouched.has(key))
  last.items.map(entry_id)
}

spec fn is_old_key(key: Text, renames: [(Text, Text)]) -> Bool {
  any rename in renames { rename.0 == key }
}

spec fn is_view_of(view: [Text], items: [Entry]) -> Bool {
  view.all_distinct(key => key) and every key in view { items.map(entry_id).has(key) }
}

// After a drag in a filtered view, the next arrangement shows that view as it was left. Once the
// filter is cleared, each item that it hid is where it was on the screen, even if some are absent.
pub proof fn drag(
  items: [Entry],
  saved: [Text],
  view: [Text],
  first: Placement,
  second: Placement,
  renames: [(Text, Text)],
) {
  require items.all_distinct(entry_id), is_view_of(view, items)

  claim {
    before = arrange(items, entry_id, saved, first, renames)
    after = arrange(items, entry_id, reorder_view(before.order, view), second, renames)
    after.items.map(entry_id).filter(key => view.has(key)) == view
      and hidden_unmoved(before.items.map(entry_id), after.items.map(entry_id), view)
  }

  keys = items.map(entry_id)
  before = arrange(items, entry_id, saved, first, renames).order
  prove every key in before { before.count_of(key) == 1 } by { distinct_once(before, key) }
  order = reorder_view(before, view)
  after = arrange(items, entry_id, order, second, renames)
  same_distinct_keys(before, order)
  order_is_left_alone(order, after.order, items, renames)
  filter_both(order, key => keys.has(key), key => view.has(key), key => view.has(key))
  unmoved_in_filter(before, order, view, key => keys.has(key))
}

spec fn hidden_unmoved(before: [Text], after: [Text], view: [Text]) -> Bool {
  after.size == before.size and every index, key in before { view.has(key) or after[index] == key }
}

// Whatever was saved, and so after any drag, the screen never goes back to an earlier zone, and
// each locked zone is in its default order.
pub proof fn zones_hold(
  items: [Entry],
  saved: [Text],
  newcomers: Placement,
  renames: [(Text, Text)],
) {
  require items.all_distinct(entry_id)

  claim {
    screen = arrange_in_zones(items, entry_id, entry_zone, saved, newcomers, renames).items()
    (every index in 1..screen.size { Int(screen[index - 1].zone) <= Int(screen[index].zone) })
      and every zone: Zone {
        if zone is :locked_start | :locked_end { ids_in(screen, zone) == ids_in(items, zone) }
      }
  }

  arrangement = arrange_in_zones(items, entry_id, entry_zone, saved, newcomers, renames)
  screen = arrangement.items()
  prove every zone: Zone {
    every entry in arrangement.items_in(zone) { entry.zone == zone }
  }

  prove every zone: Zone {
    screen.filter(entry => entry.zone == zone) == arrangement.items_in(zone)
  } by {
    prove every other: Zone {
      arrangement.items_in(other).filter(entry => entry.zone == zone)
        == if other == zone { arrangement.items_in(other) } else { [] }
    } by {
      if other == zone {
        filter_all(arrangement.items_in(other), entry => entry.zone == zone)
      } else {
        filter_none(arrangement.items_in(other), entry => entry.zone == zone)
      }
    }

    cases zone
  }

  prove every zone: Zone {
    ids_in(items, zone) == items.map(entry_id).filter(key => arrangement.zone_of(key) == zone)
  } by {
    filter_by_key(
      items,
      entry_id,
      entry => entry.zone == zone,
      key => arrangement.zone_of(key) == zone,
    )
  }
}

spec fn ids_in(items: [Entry], zone: Zone) -> List<Text> {
  items.filter(entry => entry.zone == zone).map(entry_id)
}

// Applying the updated order again changes nothing with zones either.
pub proof fn apply_twice_in_zones(
  items: [Entry],
  saved: [Text],
  first: Placement,
  second: Placement,
  renames: [(Text, Text)],
) {
  require items.all_distinct(entry_id)

  claim {
    once = arrange_in_zones(items, entry_id, entry_zone, saved, first, renames)
    twice = arrange_in_zones(items, entry_id, entry_zone, once.order, second, renames)
    twice.order == once.order and every zone: Zone {
      twice.items_in(zone).map(entry_id) == once.items_in(zone).map(entry_id)
    }
  }

  once = arrange_in_zones(items, entry_id, entry_zone, saved, first, renames)
  twice = arrange_in_zones(items, entry_id, entry_zone, once.order, second, renames)
  order_is_left_alone(once.order, twice.order, items, renames)
  prove every key: Text { twice.zone_of(key) == once.zone_of(key) }
  prove every zone: Zone { twice.keys_in(zone) == once.keys_in(zone) }
}

// A view that's written back just as it was shown is accepted, and leaves the order as it was.
pub proof fn write_back_as_shown(
  items: [Entry],
  saved: [Text],
  view: [Text],
  newcomers: Placement,
  renames: [(Text, Text)],
) {
  require items.all_distinct(entry_id)

  claim {
    shown = arrange_in_zones(items, entry_id, entry_zone, saved, newcomers, renames)
    if view == shown.items().map(entry_id).filter(key => view.has(key)) {
      reorder_in_zones(shown, view) == shown.order
    }
  }

  shown = arrange_in_zones(items, entry_id, entry_zone, saved, newcomers, renames)
  prove shown.items().map(entry_id) == screen_keys(shown)
  if view == screen_keys(shown).filter(key => view.has(key)) {
    screen_is_allowed(shown, view)
    prove every key in view { shown.order.count_of(key) == 1 } by {
      distinct_once(shown.order, key)
    }

    order = reorder_in_zones(shown, view)
    nothing_traded(shown, view, order)
  }
}

// After any drag that's accepted, arranging the same items with the same zones shows the view as it
// was left, and each hidden item where it was on the screen.
pub proof fn drag_in_zones(
  items: [Entry],
  saved: [Text],
  view: [Text],
  first: Placement,
  second: Placement,
  renames: [(Text, Text)],
) {
  require items.all_distinct(entry_id)

  claim {
    before = arrange_in_zones(items, entry_id, entry_zone, saved, first, renames)
    if reorder_in_zones(before, view) returns order {
      after = arrange_in_zones(items, entry_id, entry_zone, order, second, renames)
      after.items().map(entry_id).filter(key => view.has(key)) == view
        and hidden_unmoved(before.items().map(entry_id), after.items().map(entry_id), view)
    }
  }

  before = arrange_in_zones(items, entry_id, entry_zone, saved, first, renames)
  if reorder_in_zones(before, view) returns order {
    after = arrange_in_zones(items, entry_id, entry_zone, order, second, renames)
    same_distinct_keys(before.order, order)
    order_is_left_alone(order, after.order, items, renames)
    prove every key: Text { after.zone_of(key) == before.zone_of(key) }
    prove before.items().map(entry_id) == screen_keys(before)
    prove after.items().map(entry_id) == screen_keys(after)
    same_zones(before, after)

    view_is_shown(before, after, view)
    hidden_stay_on_screen(before, after, view)
  }
}

// Whatever the renames, the items that are saved under their own keys follow the saved order.
pub proof fn saved_items_stay(
  items: [Entry],
  saved: [Text],
  newcomers: Placement,
  renames: [(Text, Text)],
) {
  spec keys = items.map(entry_id)

  require items.all_distinct(entry_id)

  claim arrange(items, entry_id, saved, newcomers, renames).items
      .map(entry_id)
      .filter(key => saved.has(key))
    == without_repeats(saved).filter(key => keys.has(key))

  order = arrange(items, entry_id, saved, newcomers, renames).order
  kept = saved.filter(key => keys.has(key))
  update_keeps(order, keys, saved, renames, kept)
  filter_both(order, key => keys.has(key), key => saved.has(key), key => kept.has(key))
  filter_same(without_repeats(saved), key => kept.has(key), key => keys.has(key))
}

// When an update only gives some items brand-new keys, and adds those renames to the front of its
// list, every item is shown where it was before.
pub proof fn only_renamed(
  items: [Entry],
  updated: [Entry],
  saved: [Text],
  first: Placement,
  second: Placement,
  older: [(Text, Text)],
  added: [(Text, Text)],
  renames: [(Text, Text)],
) {
  require items.all_distinct(entry_id), updated.all_distinct(entry_id), renames == added + older
  require updated.map(entry_id) == new_ids(items.map(entry_id), added)

  claim {
    before = arrange(items, entry_id, saved, first, older)
    after = arrange(updated, entry_id, before.order, second, renames)
    if are_brand_new(added, items.map(entry_id), before.order) {
      after.items.map(entry_id) == new_ids(before.items.map(entry_id), added)
    }
  }

  keys = items.map(entry_id)
  current = updated.map(entry_id)
  before = arrange(items, entry_id, saved, first, older)
  after = arrange(updated, entry_id, before.order, second, renames)
  if are_brand_new(added, keys, before.order) {
    prove without_repeats(before.order) == before.order
    order_is_renamed(before.order, after.order, keys, added, older)
    same_keys_are_current(keys, before.order, added)
    filter_new_ids(before.order, after.order, added, key => keys.has(key), key => current.has(key))
  }
}

// The same holds with zones.
pub proof fn only_renamed_in_zones(
  items: [Entry],
  updated: [Entry],
  saved: [Text],
  first: Placement,
  second: Placement,
  older: [(Text, Text)],
  added: [(Text, Text)],
  renames: [(Text, Text)],
) {
  require items.all_distinct(entry_id), updated.all_distinct(entry_id), renames == added + older
  require updated.map(entry_id) == new_ids(items.map(entry_id), added)
  require updated.map(entry_zone) == items.map(entry_zone)

  claim {
    before = arrange_in_zones(items, entry_id, entry_zone, saved, first, older)
    after = arrange_in_zones(updated, entry_id, entry_zone, before.order, second, renames)
    if are_brand_new(added, items.map(entry_id), before.order) {
      after.items().map(entry_id) == new_ids(before.items().map(entry_id), added)
    }
  }

  keys = items.map(entry_id)
  before = arrange_in_zones(items, entry_id, entry_zone, saved, first, older)
  after = arrange_in_zones(updated, entry_id, entry_zone, before.order, second, renames)
  prove before.items().map(entry_id) == screen_keys(before)
  prove after.items().map(entry_id) == screen_keys(after)
  if are_brand_new(added, keys, before.order) {
    prove without_repeats(before.order) == before.order
    order_is_renamed(before.order, after.order, keys, added, older)
    zones_are_renamed(before, after, items, updated, added)
    screen_is_renamed(before, after, added)
  }
}

// Each rename gives another of the current keys a key of its own that the order doesn't have.
spec fn are_brand_new(renames: [(Text, Text)], current: [Text], order: [Text]) -> Bool {
  renames.all_distinct(rename => rename.0)
    and renames.all_distinct(rename => rename.1)
    and every rename in renames { current.has(rename.0) and not order.has(rename.1) }
}

spec fn new_id(key: Text, renames: [(Text, Text)]) -> Text {
  claim result == key or any rename in renames { rename == (key, result) }

  if renames.find_where(rename => rename.0 == key) is some(index) { renames[index].1 } else { key }
}

spec fn new_ids(keys: [Text], renames: [(Text, Text)]) -> List<Text> {
  keys.map(key => new_id(key, renames))
}

// Generic code is only proved for the types and key functions that it's given. These have the
// calls' own claims proved for a compound key, and for a key function that ignores case.

pub data Field { source: Text, column: Int, zone: Zone }

pub fn with_compound_keys(
  fields: [Field],
  saved: [(Text, Int)],
  view: [(Text, Int)],
  newcomers: Placement,
  renames: [((Text, Int), (Text, Int))],
) {
  _ = arrange(fields, field => (field.source, field.column), saved, newcomers, renames)
  _ = reorder_view(saved, view)
  zoned = arrange_in_zones(
    fields,
    field => (field.source, field.column),
    field => field.zone,
    saved,
    newcomers,
    renames,
  )
  _ = reorder_in_zones(zoned, view)
}

pub fn ignoring_case(items: [Entry], saved: [Text], newcomers: Placement, renames: [(Text, Text)]) {
  _ = arrange(items, entry => entry.id.lower_ascii(), saved, newcomers, renames)
}

// Arranging, with zones or without, doesn't change an order that has no repeats and has every
// item's key.
proof fn order_is_left_alone(
  order: [Text],
  updated: [Text],
  items: [Entry],
  renames: [(Text, Text)],
) {
  spec keys = items.map(entry_id)

  require order.all_distinct(key => key), every key in keys { order.has(key) }
  require is_update(updated, keys, after_renames(without_repeats(order), keys, renames))

  claim updated == order

  prove without_repeats(order) == order
  filter_all(updated, key => order.has(key))
}

proof fn unmoved_in_filter(before: [Text], after: [Text], view: [Text], keep: fn(Text) -> Bool) {
  require hidden_unmoved(before, after, view),
    every index, key in before { keep(key) == keep(after[index]) }
  claim hidden_unmoved(before.filter(keep), after.filter(keep), view)

  last = before.size - 1
  if last >= 0 { unmoved_in_filter(before[..last], after[..last], view, keep) }
}

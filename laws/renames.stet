// Laws about renames.

part of proved

// Whatever the renames, the items that are saved under their own keys follow the saved order.
pub proof fn saved_items_stay(
  items: [Entry],
  saved: [Text],
  newcomers: Placement,
  renames: [(Text, Text)],
) {
  spec keys = items.map(entry_id)

  require items.all_distinct(entry_id)

  claim arrange(items, entry_id, saved, newcomers, renames).items
      .map(entry_id)
      .filter(key => saved.has(key))
    == without_repeats(saved).filter(key => keys.has(key))

  order = arrange(items, entry_id, saved, newcomers, renames).order
  kept = saved.filter(key => keys.has(key))
  update_keeps(order, keys, saved, renames, kept)
  filter_both(order, key => keys.has(key), key => saved.has(key), key => kept.has(key))
  filter_same(without_repeats(saved), key => kept.has(key), key => keys.has(key))
}

// When an update only gives some items brand-new keys, and adds those renames to the front of its
// list, every item is shown where it was before.
pub proof fn only_renamed(
  items: [Entry],
  updated: [Entry],
  saved: [Text],
  first: Placement,
  second: Placement,
  older: [(Text, Text)],
  added: [(Text, Text)],
  renames: [(Text, Text)],
) {
  require items.all_distinct(entry_id), updated.all_distinct(entry_id), renames == added + older
  require updated.map(entry_id) == new_ids(items.map(entry_id), added)

  claim {
    before = arrange(items, entry_id, saved, first, older)
    after = arrange(updated, entry_id, before.order, second, renames)
    if are_brand_new(added, items.map(entry_id), before.order) {
      after.items.map(entry_id) == new_ids(before.items.map(entry_id), added)
    }
  }

  keys = items.map(entry_id)
  current = updated.map(entry_id)
  before = arrange(items, entry_id, saved, first, older)
  after = arrange(updated, entry_id, before.order, second, renames)
  if are_brand_new(added, keys, before.order) {
    prove without_repeats(before.order) == before.order
    order_is_renamed(before.order, after.order, keys, added, older)
    same_keys_are_current(keys, before.order, added)
    filter_new_ids(before.order, after.order, added, key => keys.has(key), key => current.has(key))
  }
}

// The same holds with zones.
pub proof fn only_renamed_in_zones(
  items: [Entry],
  updated: [Entry],
  saved: [Text],
  first: Placement,
  second: Placement,
  older: [(Text, Text)],
  added: [(Text, Text)],
  renames: [(Text, Text)],
) {
  require items.all_distinct(entry_id), updated.all_distinct(entry_id), renames == added + older
  require updated.map(entry_id) == new_ids(items.map(entry_id), added)
  require updated.map(entry_zone) == items.map(entry_zone)

  claim {
    before = arrange_in_zones(items, entry_id, entry_zone, saved, first, older)
    after = arrange_in_zones(updated, entry_id, entry_zone, before.order, second, renames)
    if are_brand_new(added, items.map(entry_id), before.order) {
      after.items().map(entry_id) == new_ids(before.items().map(entry_id), added)
    }
  }

  keys = items.map(entry_id)
  before = arrange_in_zones(items, entry_id, entry_zone, saved, first, older)
  after = arrange_in_zones(updated, entry_id, entry_zone, before.order, second, renames)
  prove before.items().map(entry_id) == screen_keys(before)
  prove after.items().map(entry_id) == screen_keys(after)
  if are_brand_new(added, keys, before.order) {
    prove without_repeats(before.order) == before.order
    order_is_renamed(before.order, after.order, keys, added, older)
    zones_are_renamed(before, after, items, updated, added)
    screen_is_renamed(before, after, added)
  }
}

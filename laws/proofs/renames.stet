// Lemmas for laws/renames.stet.

part of proved

proof fn order_is_renamed(
  before: [Text],
  after: [Text],
  keys: [Text],
  added: [(Text, Text)],
  older: [(Text, Text)],
) {
  spec current = new_ids(keys, added)

  require are_brand_new(added, keys, before), every key in keys { before.has(key) }
  require is_update(after, current, after_renames(before, current, added + older))

  claim after == new_ids(before, added)

  all_apply(before, current, added)
  none_left(before, current, added, older)
}

// Renames to brand-new keys never compete for a place or an item, so none is skipped.
proof fn all_apply(known: [Text], current: [Text], renames: [(Text, Text)]) {
  require are_brand_new(renames, known, known)
  require every rename in renames { current.has(rename.1) and not current.has(rename.0) }
  claim after_renames(known, current, renames) == new_ids(known, renames)

  if renames.last() is some((old_key, new_key)) {
    earlier = renames[..renames.size - 1]
    all_apply(known, current, earlier)
    prove not new_ids(known, earlier).has(new_key)
  }
}

// Once every item has a place, the rest of the list does nothing.
proof fn none_left(known: [Text], current: [Text], front: [(Text, Text)], rest: [(Text, Text)]) {
  require every key in current { after_renames(known, current, front).has(key) }
  claim after_renames(known, current, front + rest) == after_renames(known, current, front)

  if rest.size > 0 { none_left(known, current, front, rest[..rest.size - 1]) }
}

// A key of the order is current after the update just if it was before.
proof fn same_keys_are_current(keys: [Text], order: [Text], renames: [(Text, Text)]) {
  require are_brand_new(renames, keys, order), every key in keys { order.has(key) }
  claim every key in order {
    new_ids(keys, renames).has(new_id(key, renames)) == keys.has(key)
  }
}

proof fn filter_new_ids(
  before: [Text],
  after: [Text],
  renames: [(Text, Text)],
  keep_old: fn(Text) -> Bool,
  keep_new: fn(Text) -> Bool,
) {
  require after == new_ids(before, renames)
  require every index, key in before { keep_old(key) == keep_new(after[index]) }
  claim after.filter(keep_new) == new_ids(before.filter(keep_old), renames)

  last = before.size - 1
  if last >= 0 {
    filter_new_ids(before[..last], after[..last], renames, keep_old, keep_new)
  }
}

proof fn zones_are_renamed(
  before: Zoned,
  after: Zoned,
  items: [Entry],
  updated: [Entry],
  renames: [(Text, Text)],
) {
  spec keys = before.default_keys()

  require are_brand_new(renames, keys, before.order), every key in keys { before.order.has(key) }
  require keys == items.map(entry_id), after.default_keys() == updated.map(entry_id)
  require updated.map(entry_id) == new_ids(keys, renames),
    updated.map(entry_zone) == items.map(entry_zone)
  require every item in items { before.zone_of(item.id) == item.zone }
  require every item in updated { after.zone_of(item.id) == item.zone }
  require after.order == new_ids(before.order, renames)

  claim every index, key in keys {
    after.zone_of(after.default_keys()[index]) == before.zone_of(key)
  }

  claim every index, key in before.order {
    after.zone_of(after.order[index]) == before.zone_of(key)
  }
}

proof fn screen_is_renamed(before: Zoned, after: Zoned, renames: [(Text, Text)]) {
  require after.order == new_ids(before.order, renames)
  require after.default_keys() == new_ids(before.default_keys(), renames)
  require every index, key in before.default_keys() {
    after.zone_of(after.default_keys()[index]) == before.zone_of(key)
  }

  require every index, key in before.order {
    after.zone_of(after.order[index]) == before.zone_of(key)
  }

  claim screen_keys(after) == new_ids(screen_keys(before), renames)

  prove every zone: Zone {
    after.keys_in(zone) == new_ids(before.keys_in(zone), renames)
  } by {
    old_keys = if zone.is_locked { before.default_keys() } else { before.order }
    new_keys = if zone.is_locked { after.default_keys() } else { after.order }
    filter_new_ids(
      old_keys,
      new_keys,
      renames,
      key => before.zone_of(key) == zone,
      key => after.zone_of(key) == zone,
    )
  }
}

// Lemmas for laws/orders.stet. The other laws use them too.

part of proved

// Arranging, with zones or without, doesn't change an order that has no repeats and has every
// item's key.
proof fn order_is_left_alone(
  order: [Text],
  updated: [Text],
  items: [Entry],
  renames: [(Text, Text)],
) {
  spec keys = items.map(entry_id)

  require order.all_distinct(key => key), every key in keys { order.has(key) }
  require is_update(updated, keys, after_renames(without_repeats(order), keys, renames))

  claim updated == order

  // There are no newcomers, so the known keys are the whole of the updated order.
  filter_all(updated, key => order.has(key))
}

// Saved keys stay in their order if each is current, or is the old key of no rename.
proof fn update_keeps(
  order: [Text],
  current: [Text],
  saved: [Text],
  renames: [(Text, Text)],
  kept: [Text],
) {
  spec known = without_repeats(saved)
  spec renamed = after_renames(known, current, renames)

  require is_update(order, current, renamed)
  require every key in kept {
    saved.has(key) and (current.has(key) or not is_old_key(key, renames))
  }

  claim order.filter(key => kept.has(key)) == known.filter(key => kept.has(key))
  claim every key in kept { order.has(key) }

  same_where_kept(known, renamed, kept)
  filter_both(order, key => renamed.has(key), key => kept.has(key), key => kept.has(key))
}

// If an order has the kept keys in their saved order, so does the screen, apart from absent ones.
proof fn kept_on_screen(
  screen: [Text],
  order: [Text],
  current: [Text],
  saved: [Text],
  kept: [Text],
) {
  require screen == order.filter(key => current.has(key))
  require order.filter(key => kept.has(key)) == saved.filter(key => kept.has(key))
  claim screen.filter(key => kept.has(key))
    == saved.filter(key => kept.has(key)).filter(key => current.has(key))
}

proof fn unmoved_in_filter(before: [Text], after: [Text], view: [Text], keep: fn(Text) -> Bool) {
  require hidden_unmoved(before, after, view),
    every index, key in before { keep(key) == keep(after[index]) }
  claim hidden_unmoved(before.filter(keep), after.filter(keep), view)

  last = before.size - 1
  if last >= 0 { unmoved_in_filter(before[..last], after[..last], view, keep) }
}

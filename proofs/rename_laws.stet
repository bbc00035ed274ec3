// Lemmas about renames, for the laws in proved.stet.

part of proved

// Saved keys stay in their order if each is current, or is the old key of no rename.
proof fn update_keeps(
  order: [Text],
  current: [Text],
  saved: [Text],
  renames: [(Text, Text)],
  kept: [Text],
) {
  spec known = without_repeats(saved)
  spec renamed = after_renames(known, current, renames)

  require is_update(order, current, renamed)
  require every key in kept {
    saved.has(key) and (current.has(key) or not is_old_key(key, renames))
  }

  claim order.filter(key => kept.has(key)) == known.filter(key => kept.has(key))
  claim every key in kept { order.has(key) }

  same_where_kept(known, renamed, kept)
  prove every key in kept { renamed.has(key) }
  filter_again(order, key => renamed.has(key), key => kept.has(key))
}

proof fn same_where_kept<K: Exact>(before: [K], after: [K], kept: [K]) {
  require after.size == before.size
  require every index, key in before {
    after[index] == key or not (kept.has(key) or kept.has(after[index]))
  }

  claim after.filter(key => kept.has(key)) == before.filter(key => kept.has(key))

  last = before.size - 1
  if last >= 0 { same_where_kept(before[..last], after[..last], kept) }
}

// Gives a renamed item the place that was saved under its old key.

part of saved_order

// Returns the saved keys, with each renamed item's key in the place of its old one.
fn renamed_keys<K: Key + Copy>(take known: Set<K>, current: Set<K>, renames: [(K, K)]) -> Set<K> {
  claim result.keys() == after_renames(known.keys(), current.keys(), renames)

  if renames.is_empty() { return known }

  var keys = known.keys(), placed = Set<K>()
  for done, (old_key, new_key) in renames {
    invariant keys == after_renames(known.keys(), current.keys(), renames[..done])
    invariant every key: K { placed.has(key) == (keys.has(key) and not known.has(key)) }

    place = known.position(old_key) else continue
    if not current.has(new_key) { continue }

    // A current item that's saved under its own key has to stay where its user put it.
    if known.has(new_key) or current.has(old_key) { continue }

    // An earlier rename may have given away the place, or placed the item.
    if keys[place] == old_key and placed.add(new_key) { keys[place] = new_key }
  }

  known_keys(keys)
}

// The known keys once each rename has had its turn. This is for claims, and is never compiled.
pub spec fn after_renames<K: Exact>(known: [K], current: [K], renames: [(K, K)]) -> List<K> {
  claim if known.all_distinct(key => key) { result.all_distinct(key => key) }
  claim if current.all(key => known.has(key)) { identical(result, known) }

  // A place only passes from an absent key to an item that had none, and only if that was listed.
  claim result.size == known.size and every place, key in known {
    result[place] == key
      or (renames.has((key, result[place]))
        and not current.has(key)
        and current.has(result[place])
        and not known.has(result[place]))
  }

  (old_key, new_key) = renames.last() else return known
  earlier = after_renames(known, current, renames[..renames.size - 1])
  is_wanted = known.has(old_key) and current.has(new_key)
  moves_known_item = known.has(new_key) or current.has(old_key)
  is_too_late = not earlier.has(old_key) or earlier.has(new_key)
  if not is_wanted or moves_known_item or is_too_late { return earlier }
  earlier.map(key => if key == old_key { new_key } else { key })
}

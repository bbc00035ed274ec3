// The laws are written in terms of these definitions.

part of proved

// The view names only current items, and each of them once.
spec fn is_view_of(view: [Text], items: [Entry]) -> Bool {
  view.all_distinct(key => key) and every key in view { items.map(entry_id).has(key) }
}

// Each key that isn't in the view is at the index that it had.
spec fn hidden_unmoved(before: [Text], after: [Text], view: [Text]) -> Bool {
  after.size == before.size and every index, key in before { view.has(key) or after[index] == key }
}

// The keys of the items that are in a zone.
spec fn ids_in(items: [Entry], zone: Zone) -> List<Text> {
  items.filter(entry => entry.zone == zone).map(entry_id)
}

// Some rename is from this key.
spec fn is_old_key(key: Text, renames: [(Text, Text)]) -> Bool {
  any rename in renames { rename.0 == key }
}

// Each rename gives another of the current keys a key of its own that the order doesn't have.
spec fn are_brand_new(renames: [(Text, Text)], current: [Text], order: [Text]) -> Bool {
  renames.all_distinct(rename => rename.0)
    and renames.all_distinct(rename => rename.1)
    and every rename in renames { current.has(rename.0) and not order.has(rename.1) }
}

// The key that the first rename from this one gives, or the same key if there is none.
spec fn new_id(key: Text, renames: [(Text, Text)]) -> Text {
  claim result == key or any rename in renames { rename == (key, result) }

  if renames.find_where(rename => rename.0 == key) is some(index) { renames[index].1 } else { key }
}

spec fn new_ids(keys: [Text], renames: [(Text, Text)]) -> List<Text> {
  keys.map(key => new_id(key, renames))
}

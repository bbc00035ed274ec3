// General facts about lists and filters, which mention nothing of this package. Those that are
// `internal` are also for the laws' proofs. std has more, which `stet doc lemma WORDS` finds.

part of saved_order

// Counting

proof fn counted_once(size: Int, index: Int) {
  claim range_list(0, size).count_of(index) == Int(0 <= index < size)

  if size > 0 { counted_once(size - 1, index) }
}

internal proof fn distinct_once<K: Exact>(keys: [K]) {
  require keys.all_distinct(key => key)
  claim every key in keys { keys.count_of(key) == 1 }
}

proof fn count_in_filter<K: Exact>(keys: [K], keep: fn(K) -> Bool, key: K) {
  require keep(key)
  claim keys.filter(keep).count_of(key) == keys.count_of(key)
}

// Reordering a list with no repeats gives it none, and neither adds nor loses a key.
internal proof fn same_distinct_keys<K: Exact>(before: [K], after: [K]) {
  require before.all_distinct(key => key), is_permutation(after, before)
  claim after.all_distinct(key => key)
  claim every key in before { after.has(key) }, every key in after { before.has(key) }
}

// Filtering one list

// Two filters make one. If the second is the narrower, `both` is just that one.
internal proof fn filter_both<K: Exact>(
  keys: [K],
  a: fn(K) -> Bool,
  b: fn(K) -> Bool,
  both: fn(K) -> Bool,
) {
  require every key in keys { both(key) == (a(key) and b(key)) }
  claim identical(keys.filter(a).filter(b), keys.filter(both))
}

internal proof fn filters_commute<K: Exact>(keys: [K], a: fn(K) -> Bool, b: fn(K) -> Bool) {
  claim identical(keys.filter(a).filter(b), keys.filter(b).filter(a))
}

proof fn filter_by_key<T: Exact, K: Exact>(
  items: [T],
  key: fn(T) -> K,
  keep: fn(T) -> Bool,
  keep_key: fn(K) -> Bool,
) {
  require every item in items { keep(item) == keep_key(key(item)) }
  claim identical(items.filter(keep).map(key), items.map(key).filter(keep_key))
}

// Comparing two lists of one size

// If the lists only differ where neither has a kept key, the kept keys come in the same order.
internal proof fn same_where_kept<K: Exact>(before: [K], after: [K], kept: [K]) {
  require after.size == before.size
  require every index, key in before {
    after[index] == key or not (kept.has(key) or kept.has(after[index]))
  }

  claim after.filter(key => kept.has(key)) == before.filter(key => kept.has(key))

  last = before.size - 1
  if last >= 0 { same_where_kept(before[..last], after[..last], kept) }
}

// If the kept keys have the same places and come in the same order, none has moved.
internal proof fn same_places<K: Exact>(before: [K], after: [K], kept: [K]) {
  require after.size == before.size,
    every index, key in before { kept.has(key) == kept.has(after[index]) }
  require after.filter(key => kept.has(key)) == before.filter(key => kept.has(key))
  claim every index, key in before { not kept.has(key) or after[index] == key }

  last = before.size - 1
  if last >= 0 { same_places(before[..last], after[..last], kept) }
}

// Sorted lists

// Each key is related to every later one.
internal spec fn all_pairs<K: Exact>(keys: [K], related: fn(K, K) -> Bool) -> Bool {
  every second in 0..keys.size {
    every first in 0..second { related(keys[first], keys[second]) }
  }
}

internal proof fn filter_pairs<K: Exact>(
  keys: [K],
  keep: fn(K) -> Bool,
  related: fn(K, K) -> Bool,
) {
  require all_pairs(keys, related)
  claim all_pairs(keys.filter(keep), related)

  last = keys.size - 1
  if last >= 0 { filter_pairs(keys[..last], keep, related) }
}

// Two lists of the same keys are equal if no pair comes one way round in one and the other way in
// the other.
internal proof fn same_sorted<K: Exact>(left: [K], right: [K], precedes: fn(K, K) -> Bool) {
  require left.all_distinct(key => key), right.all_distinct(key => key)
  require every key in left { right.has(key) }, every key in right { left.has(key) }
  require all_pairs(left, (a, b) => not precedes(b, a)), all_pairs(right, precedes)
  claim left == right

  if left.size > 0 {
    same_sorted(left[..left.size - 1], right[..right.size - 1], precedes)
  }
}

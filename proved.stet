// Laws about several calls, and the types that the calls are proved for. This file is only here for
// its proofs, and users can't import it.
import ./saved_order {
  Placement, Zone, ZonedArrangement, arrange, arrange_in_zones, distinct_once, filter_again,
  filter_by_key, reorder_in_zones, reorder_view, without_repeats,
}

pub data Entry { id: Text, label: Text, zone: Zone }

type Zoned = ZonedArrangement<Entry, Text>

fn id_of(entry: Entry) -> Text { entry.id }

fn zone_of(entry: Entry) -> Zone { entry.zone }

// Applying the updated order again changes nothing, wherever newcomers would go the second time.
pub proof fn apply_twice(items: [Entry], saved: [Text], first: Placement, second: Placement) {
  require items.all_distinct(id_of)

  claim {
    once = arrange(items, id_of, saved, first)
    arrange(items, id_of, once.order, second) == once
  }

  once = arrange(items, id_of, saved, first)
  twice = arrange(items, id_of, once.order, second)
  prove twice.order == once.order by { filter_all(twice.order, key => once.order.has(key)) }
}

// The items are arranged, and then a view of them is reordered. With no drag, the view is empty.
pub data Visit { items: List<Entry>, newcomers: Placement, view: List<Text> }

// However many updates and drags there were in between, and whichever items were away in them, the
// saved items that were in no reordered view are shown in their saved order.
pub fn come_back(
  between: [Visit],
  later: [Entry],
  saved: [Text],
  newcomers: Placement,
) -> List<Text> {
  spec untouched = saved.filter(key => between.all(visit => not visit.view.has(key)))

  proved require every visit in between { is_view_of(visit.view, visit.items) }

  claim succeeds
    == (later.all_distinct(id_of) and every visit in between { visit.items.all_distinct(id_of) })
  claim if succeeds {
    result.filter(key => untouched.has(key))
      == without_repeats(saved)
        .filter(key => untouched.has(key))
        .filter(key => later.map(id_of).has(key))
  }

  var order = copy saved
  for done, visit in between {
    invariant every at in 0..done { between[at].items.all_distinct(id_of) }
    invariant every key in untouched { order.has(key) }
    invariant without_repeats(order).filter(key => untouched.has(key))
      == without_repeats(saved).filter(key => untouched.has(key))

    arranged = arrange(visit.items, id_of, order, visit.newcomers).order
    proof filter_again(arranged, key => without_repeats(order).has(key), key => untouched.has(key))
    prove every key in arranged { arranged.count_of(key) == 1 } by { distinct_once(arranged, key) }
    prove is_view_of(visit.view, visit.items)
    prove every key in visit.view { arranged.has(key) }
    prove every key in visit.view { not untouched.has(key) }
    dragged = reorder_view(arranged, visit.view)
    proof hidden_keep_order(arranged, dragged, visit.view, untouched)
    proof permutation_distinct(dragged, arranged, key => key)
    proof permutation_has_same_items(dragged, arranged)
    prove without_repeats(dragged) == dragged
    order = dragged
  }

  last = arrange(later, id_of, order, newcomers)
  proof filter_again(last.order, key => without_repeats(order).has(key), key => untouched.has(key))
  proof filters_commute(last.order, key => later.map(id_of).has(key), key => untouched.has(key))
  last.items.map(id_of)
}

spec fn is_view_of(view: [Text], items: [Entry]) -> Bool {
  view.all_distinct(key => key) and every key in view { items.map(id_of).has(key) }
}

// After a drag in a filtered view, the next arrangement shows that view as it was left. Once the
// filter is cleared, each item that it hid is where it was on the screen, even if some are absent.
pub proof fn drag(
  items: [Entry],
  saved: [Text],
  view: [Text],
  first: Placement,
  second: Placement,
) {
  require items.all_distinct(id_of)
  require view.all_distinct(key => key), every key in view { items.map(id_of).has(key) }

  claim {
    before = arrange(items, id_of, saved, first)
    after = arrange(items, id_of, reorder_view(before.order, view), second)
    after.items.map(id_of).filter(key => view.has(key)) == view
      and hidden_unmoved(before.items.map(id_of), after.items.map(id_of), view)
  }

  keys = items.map(id_of)
  before = arrange(items, id_of, saved, first).order
  prove every key in before { before.count_of(key) == 1 } by { distinct_once(before, key) }
  order = reorder_view(before, view)
  permutation_distinct(order, before, key => key)
  permutation_has_same_items(order, before)
  prove without_repeats(order) == order
  after = arrange(items, id_of, order, second)
  prove after.order == order by { filter_all(after.order, key => order.has(key)) }
  filter_again(order, key => keys.has(key), key => view.has(key))
  unmoved_among_current(before, order, view, keys)
}

spec fn hidden_unmoved(before: [Text], after: [Text], view: [Text]) -> Bool {
  after.size == before.size and every index, key in before { view.has(key) or after[index] == key }
}

// Whatever was saved, and so after any drag, the screen never goes back to an earlier zone, and
// each locked zone is in its default order.
pub proof fn zones_hold(items: [Entry], saved: [Text], newcomers: Placement) {
  require items.all_distinct(id_of)

  claim {
    screen = arrange_in_zones(items, id_of, zone_of, saved, newcomers).items()
    (every index in 1..screen.size { Int(screen[index - 1].zone) <= Int(screen[index].zone) })
      and every zone: Zone {
        if zone is :locked_start | :locked_end { ids_in(screen, zone) == ids_in(items, zone) }
      }
  }

  arrangement = arrange_in_zones(items, id_of, zone_of, saved, newcomers)
  screen = arrangement.items()
  prove every zone: Zone {
    every entry in arrangement.items_in(zone) { entry.zone == zone }
  }

  prove every zone: Zone {
    screen.filter(entry => entry.zone == zone) == arrangement.items_in(zone)
  } by {
    prove every other: Zone {
      arrangement.items_in(other).filter(entry => entry.zone == zone)
        == if other == zone { arrangement.items_in(other) } else { [] }
    } by {
      if other == zone {
        filter_all(arrangement.items_in(other), entry => entry.zone == zone)
      } else {
        filter_none(arrangement.items_in(other), entry => entry.zone == zone)
      }
    }

    cases zone
  }

  prove every zone: Zone {
    ids_in(items, zone) == items.map(id_of).filter(key => arrangement.zone_of(key) == zone)
  } by {
    filter_by_key(
      items,
      id_of,
      entry => entry.zone == zone,
      key => arrangement.zone_of(key) == zone,
    )
  }
}

spec fn ids_in(items: [Entry], zone: Zone) -> List<Text> {
  items.filter(entry => entry.zone == zone).map(id_of)
}

// Applying the updated order again changes nothing with zones either.
pub proof fn apply_twice_in_zones(
  items: [Entry],
  saved: [Text],
  first: Placement,
  second: Placement,
) {
  require items.all_distinct(id_of)

  claim {
    once = arrange_in_zones(items, id_of, zone_of, saved, first)
    twice = arrange_in_zones(items, id_of, zone_of, once.order, second)
    twice.order == once.order and every zone: Zone {
      twice.items_in(zone).map(id_of) == once.items_in(zone).map(id_of)
    }
  }

  once = arrange_in_zones(items, id_of, zone_of, saved, first)
  twice = arrange_in_zones(items, id_of, zone_of, once.order, second)
  prove twice.order == once.order by { filter_all(twice.order, key => once.order.has(key)) }
  prove every key: Text { twice.zone_of(key) == once.zone_of(key) }
  prove every zone: Zone { twice.keys_in(zone) == once.keys_in(zone) }
}

// A view that's written back just as it was shown is accepted, and leaves the order as it was.
pub proof fn write_back_as_shown(
  items: [Entry],
  saved: [Text],
  view: [Text],
  newcomers: Placement,
) {
  require items.all_distinct(id_of)

  claim {
    shown = arrange_in_zones(items, id_of, zone_of, saved, newcomers)
    if view == shown.items().map(id_of).filter(key => view.has(key)) {
      reorder_in_zones(shown, view) == shown.order
    }
  }

  shown = arrange_in_zones(items, id_of, zone_of, saved, newcomers)
  prove shown.items().map(id_of) == screen_keys(shown)
  if view == screen_keys(shown).filter(key => view.has(key)) {
    screen_is_allowed(shown, view)
    prove every key in view { shown.order.count_of(key) == 1 } by {
      distinct_once(shown.order, key)
    }

    order = reorder_in_zones(shown, view)
    nothing_traded(shown, view, order)
  }
}

// After any drag that's accepted, arranging the same items with the same zones shows the view as it
// was left, and each hidden item where it was on the screen.
pub proof fn drag_in_zones(
  items: [Entry],
  saved: [Text],
  view: [Text],
  first: Placement,
  second: Placement,
) {
  require items.all_distinct(id_of)

  claim {
    before = arrange_in_zones(items, id_of, zone_of, saved, first)
    if reorder_in_zones(before, view) returns order {
      after = arrange_in_zones(items, id_of, zone_of, order, second)
      after.items().map(id_of).filter(key => view.has(key)) == view
        and hidden_unmoved(before.items().map(id_of), after.items().map(id_of), view)
    }
  }

  before = arrange_in_zones(items, id_of, zone_of, saved, first)
  if reorder_in_zones(before, view) returns order {
    permutation_distinct(order, before.order, key => key)
    permutation_has_same_items(order, before.order)
    prove without_repeats(order) == order
    after = arrange_in_zones(items, id_of, zone_of, order, second)
    prove after.order == order by { filter_all(after.order, key => order.has(key)) }
    prove every key: Text { after.zone_of(key) == before.zone_of(key) }
    prove before.items().map(id_of) == screen_keys(before)
    prove after.items().map(id_of) == screen_keys(after)
    same_zones(before, after)

    view_is_shown(before, after, view)
    hidden_stay_on_screen(before, after, view)
  }
}

// Each zone of `after` has the keys that `before` puts in it.
spec fn has_same_zones(before: Zoned, after: Zoned) -> Bool {
  every zone: Zone {
    keys = if zone.is_locked { before.default_keys() } else { after.order }
    after.keys_in(zone) == keys.filter(key => before.zone_of(key) == zone)
  }
}

proof fn same_zones(before: Zoned, after: Zoned) {
  require after.default_keys() == before.default_keys(),
    every key: Text { after.zone_of(key) == before.zone_of(key) }
  claim has_same_zones(before, after)

  prove every zone: Zone {
    keys = if zone.is_locked { before.default_keys() } else { after.order }
    after.keys_in(zone) == keys.filter(key => before.zone_of(key) == zone)
  } by {
    filter_same(
      before.default_keys(),
      key => after.zone_of(key) == zone,
      key => before.zone_of(key) == zone,
    )
    filter_same(after.order, key => after.zone_of(key) == zone, key => before.zone_of(key) == zone)
  }
}

proof fn view_is_shown(before: Zoned, after: Zoned, view: [Text]) {
  require before.allows(view), view.all_distinct(key => key)
  require has_same_zones(before, after)

  require every zone: Zone {
    visible = view.filter(key => before.zone_of(key) == zone)
    zone.is_locked or after.order.filter(key => visible.has(key)) == visible
  }

  claim screen_keys(after).filter(key => view.has(key)) == view

  prove every zone: Zone {
    after.keys_in(zone).filter(key => view.has(key))
      == view.filter(key => before.zone_of(key) == zone)
  } by {
    visible = view.filter(key => before.zone_of(key) == zone)
    prove every key: Text {
      visible.has(key) == (view.has(key) and before.zone_of(key) == zone)
    }

    if zone.is_locked {
      filter_both(
        before.default_keys(),
        key => before.zone_of(key) == zone,
        key => view.has(key),
        key => visible.has(key),
      )
      locked_view_is_default(before, view, zone)
    } else {
      filter_both(
        after.order,
        key => before.zone_of(key) == zone,
        key => view.has(key),
        key => visible.has(key),
      )
    }
  }

  view_by_zones(before, view)
  filter_screen(after, key => view.has(key))
}

proof fn filter_screen(shown: Zoned, keep: fn(Text) -> Bool) {
  claim screen_keys(shown).filter(keep)
    == shown.keys_in(:locked_start).filter(keep)
      + shown.keys_in(:pinned_start).filter(keep)
      + shown.keys_in(:free).filter(keep)
      + shown.keys_in(:pinned_end).filter(keep)
      + shown.keys_in(:locked_end).filter(keep)
}

// An allowed view is its zones, one after another.
proof fn view_by_zones(shown: Zoned, view: [Text]) {
  require shown.allows(view)
  claim view
    == view.filter(key => shown.zone_of(key) == :locked_start)
      + view.filter(key => shown.zone_of(key) == :pinned_start)
      + view.filter(key => shown.zone_of(key) == :free)
      + view.filter(key => shown.zone_of(key) == :pinned_end)
      + view.filter(key => shown.zone_of(key) == :locked_end)

  last = view.size - 1
  if last >= 0 {
    view_by_zones(shown, view[..last])
    last_is_latest(shown, view)
    prove every zone: Zone {
      if shown.zone_of(view[last]) is some(latest) and Int(zone) > Int(latest) {
        view[..last].filter(key => shown.zone_of(key) == zone).is_empty()
      }
    } by {
      filter_none(view[..last], key => shown.zone_of(key) == zone)
    }
  }
}

// The checks only compare neighbors, but that's enough for every pair.
proof fn last_is_latest(shown: Zoned, view: [Text]) {
  require shown.allows(view), view.size > 0
  claim every key in view {
    not shown.goes_back(key, view[view.size - 1])
      and not shown.swaps_locked(key, view[view.size - 1])
  }

  if view.size > 1 { last_is_latest(shown, view[..view.size - 1]) }
}

proof fn locked_view_is_default(shown: Zoned, view: [Text], zone: Zone) {
  require shown.allows(view), view.all_distinct(key => key), zone.is_locked
  claim {
    visible = view.filter(key => shown.zone_of(key) == zone)
    shown.default_keys().filter(key => visible.has(key)) == visible
  }

  visible = view.filter(key => shown.zone_of(key) == zone)
  defaults = shown.default_keys()
  prove every second in 0..view.size {
    every first in 0..second { may_precede(shown, view[first], view[second]) }
  } by {
    last_is_latest(shown, view[..second + 1])
  }

  filter_pairs(view, key => shown.zone_of(key) == zone, (a, b) => may_precede(shown, a, b))
  prove every key in visible { shown.zone_of(key) == zone and defaults.has(key) }
  prove all_pairs(
    defaults,
    (a, b) => not may_precede(shown, b, a) or shown.zone_of(a) != zone or shown.zone_of(b) != zone,
  )
  filter_pairs(
    defaults,
    key => visible.has(key),
    (a, b) => not may_precede(shown, b, a) or shown.zone_of(a) != zone or shown.zone_of(b) != zone,
  )
  same_sorted(defaults.filter(key => visible.has(key)), visible, (a, b) => may_precede(shown, a, b))
}

// Two lists of the same keys are equal if no pair comes one way round in one and the other way in
// the other.
proof fn same_sorted(left: [Text], right: [Text], precedes: fn(Text, Text) -> Bool) {
  require left.all_distinct(key => key), right.all_distinct(key => key)
  require every key in left { right.has(key) }, every key in right { left.has(key) }
  require all_pairs(left, (a, b) => not precedes(b, a)), all_pairs(right, precedes)
  claim left == right

  if left.size > 0 {
    prove right.has(left[left.size - 1])
    prove left.has(right[right.size - 1])
    prove left[left.size - 1] == right[right.size - 1]
    same_sorted(left[..left.size - 1], right[..right.size - 1], precedes)
  } else {
    prove right.size == 0 or left.has(right[0])
  }
}

proof fn hidden_stay_on_screen(before: Zoned, after: Zoned, view: [Text]) {
  require before.has_traded(after.order, view, Zone.all.size)
  require has_same_zones(before, after)

  claim hidden_unmoved(screen_keys(before), screen_keys(after), view)

  prove every zone: Zone {
    hidden_unmoved(before.keys_in(zone), after.keys_in(zone), view)
  } by {
    if not zone.is_locked {
      unmoved_in_filter(before.order, after.order, view, key => before.zone_of(key) == zone)
    }
  }
}

proof fn unmoved_in_filter(before: [Text], after: [Text], view: [Text], keep: fn(Text) -> Bool) {
  require hidden_unmoved(before, after, view),
    every index, key in before { keep(key) == keep(after[index]) }
  claim hidden_unmoved(before.filter(keep), after.filter(keep), view)

  last = before.size - 1
  if last >= 0 { unmoved_in_filter(before[..last], after[..last], view, keep) }
}

// The keys on the screen, from first to last.
spec fn screen_keys(shown: Zoned) -> List<Text> {
  shown.keys_in(:locked_start)
    + shown.keys_in(:pinned_start)
    + shown.keys_in(:free)
    + shown.keys_in(:pinned_end)
    + shown.keys_in(:locked_end)
}

spec fn may_precede(shown: Zoned, first: Text, second: Text) -> Bool {
  first != second and not shown.goes_back(first, second) and not shown.swaps_locked(first, second)
}

proof fn screen_is_allowed(shown: Zoned, view: [Text]) {
  require shown.order.all_distinct(key => key)
  require view == screen_keys(shown).filter(key => view.has(key))
  claim shown.allows(view), view.all_distinct(key => key)

  prove every zone: Zone {
    every key in shown.keys_in(zone) { shown.zone_of(key) == zone }
  }

  prove every zone: Zone {
    all_pairs(shown.keys_in(zone), (a, b) => may_precede(shown, a, b))
  } by {
    zone_is_in_order(shown, zone)
  }

  prove all_pairs(screen_keys(shown), (a, b) => may_precede(shown, a, b))

  filter_pairs(screen_keys(shown), key => view.has(key), (a, b) => may_precede(shown, a, b))
  prove every key in view { shown.zone_of(key) is not none }
}

proof fn zone_is_in_order(shown: Zoned, zone: Zone) {
  require shown.order.all_distinct(key => key)
  claim all_pairs(shown.keys_in(zone), (a, b) => may_precede(shown, a, b))

  prove every key in shown.keys_in(zone) { shown.zone_of(key) == zone }

  if zone.is_locked {
    prove all_pairs(shown.default_keys(), (a, b) => a != b and not shown.swaps_locked(a, b))
    filter_pairs(
      shown.default_keys(),
      key => shown.zone_of(key) == zone,
      (a, b) => a != b and not shown.swaps_locked(a, b),
    )
  } else {
    prove shown.keys_in(zone).all_distinct(key => key)
  }
}

proof fn nothing_traded(shown: Zoned, view: [Text], order: [Text]) {
  require view == screen_keys(shown).filter(key => view.has(key))
  require shown.has_traded(order, view, Zone.all.size)
  require every zone: Zone {
    visible = view.filter(key => shown.zone_of(key) == zone)
    zone.is_locked or order.filter(key => visible.has(key)) == visible
  }

  claim order == shown.order

  prove every zone: Zone {
    zone.is_locked or every index, key in shown.order {
      if view.has(key) and shown.zone_of(key) == zone { order[index] == key }
    }
  } by {
    if not zone.is_locked {
      visible = view.filter(key => shown.zone_of(key) == zone)
      prove every key: Text {
        visible.has(key) == (view.has(key) and shown.zone_of(key) == zone)
      }

      screen_zone(shown, zone)
      filters_commute(screen_keys(shown), key => view.has(key), key => shown.zone_of(key) == zone)
      prove visible == shown.keys_in(zone).filter(key => view.has(key))
      filter_both(
        shown.order,
        key => shown.zone_of(key) == zone,
        key => view.has(key),
        key => visible.has(key),
      )
      same_places(shown.order, order, visible)
    }
  }
}

proof fn screen_zone(shown: Zoned, zone: Zone) {
  claim screen_keys(shown).filter(key => shown.zone_of(key) == zone) == shown.keys_in(zone)

  prove every other: Zone {
    shown.keys_in(other).filter(key => shown.zone_of(key) == zone)
      == if other == zone { shown.keys_in(other) } else { [] }
  } by {
    if other == zone {
      filter_all(shown.keys_in(other), key => shown.zone_of(key) == zone)
    } else {
      filter_none(shown.keys_in(other), key => shown.zone_of(key) == zone)
    }
  }
}

spec fn all_pairs(keys: [Text], related: fn(Text, Text) -> Bool) -> Bool {
  every second in 0..keys.size {
    every first in 0..second { related(keys[first], keys[second]) }
  }
}

proof fn filter_pairs(keys: [Text], keep: fn(Text) -> Bool, related: fn(Text, Text) -> Bool) {
  require all_pairs(keys, related)
  claim all_pairs(keys.filter(keep), related)

  last = keys.size - 1
  if last >= 0 {
    filter_pairs(keys[..last], keep, related)
    prove every key in keys[..last].filter(keep) { related(key, keys[last]) }
  }
}

proof fn filter_both<K: Exact>(keys: [K], a: fn(K) -> Bool, b: fn(K) -> Bool, both: fn(K) -> Bool) {
  require every key in keys { both(key) == (a(key) and b(key)) }
  claim identical(keys.filter(a).filter(b), keys.filter(both))
}

// If the visible keys have the same places and come in the same order, none has moved.
proof fn same_places(before: [Text], after: [Text], visible: [Text]) {
  require after.size == before.size,
    every index, key in before { visible.has(key) == visible.has(after[index]) }
  require after.filter(key => visible.has(key)) == before.filter(key => visible.has(key))
  claim every index, key in before { not visible.has(key) or after[index] == key }

  last = before.size - 1
  if last >= 0 { same_places(before[..last], after[..last], visible) }
}

// Generic code is only proved for the types and key functions that it's given. These have the
// calls' own claims proved for a compound key, and for a key function that ignores case.

pub data Field { source: Text, column: Int, zone: Zone }

pub fn with_compound_keys(
  fields: [Field],
  saved: [(Text, Int)],
  view: [(Text, Int)],
  newcomers: Placement,
) {
  _ = arrange(fields, field => (field.source, field.column), saved, newcomers)
  _ = reorder_view(saved, view)
  zoned = arrange_in_zones(
    fields,
    field => (field.source, field.column),
    field => field.zone,
    saved,
    newcomers,
  )
  _ = reorder_in_zones(zoned, view)
}

pub fn ignoring_case(items: [Entry], saved: [Text], newcomers: Placement) {
  _ = arrange(items, entry => entry.id.lower_ascii(), saved, newcomers)
}

proof fn unmoved_among_current(before: [Text], after: [Text], view: [Text], current: [Text]) {
  require hidden_unmoved(before, after, view), every key in view { current.has(key) }
  require every index, key in before { not view.has(key) or view.has(after[index]) }
  claim hidden_unmoved(
    before.filter(key => current.has(key)),
    after.filter(key => current.has(key)),
    view,
  )

  last = before.size - 1
  if last >= 0 {
    unmoved_among_current(before[..last], after[..last], view, current)
  }
}

proof fn hidden_keep_order(before: [Text], after: [Text], view: [Text], hidden: [Text]) {
  require hidden_unmoved(before, after, view), every key in view { not hidden.has(key) }
  require every index, key in before { not view.has(key) or view.has(after[index]) }
  claim after.filter(key => hidden.has(key)) == before.filter(key => hidden.has(key))

  last = before.size - 1
  if last >= 0 {
    hidden_keep_order(before[..last], after[..last], view, hidden)
  }
}

proof fn filters_commute<K: Exact>(keys: [K], a: fn(K) -> Bool, b: fn(K) -> Bool) {
  claim identical(keys.filter(a).filter(b), keys.filter(b).filter(a))
}

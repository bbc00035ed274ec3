// Lemmas for laws/zones.stet.

part of proved

type Zoned = ZonedArrangement<Entry, Text>

// The keys on the screen, from first to last.
spec fn screen_keys(shown: Zoned) -> List<Text> {
  shown.keys_in(:locked_start)
    + shown.keys_in(:pinned_start)
    + shown.keys_in(:free)
    + shown.keys_in(:pinned_end)
    + shown.keys_in(:locked_end)
}

spec fn may_precede(shown: Zoned, first: Text, second: Text) -> Bool {
  first != second and not shown.goes_back(first, second) and not shown.swaps_locked(first, second)
}

// Each zone of `after` has the keys that `before` puts in it.
spec fn has_same_zones(before: Zoned, after: Zoned) -> Bool {
  every zone: Zone {
    keys = if zone.is_locked { before.default_keys() } else { after.order }
    after.keys_in(zone) == keys.filter(key => before.zone_of(key) == zone)
  }
}

// Picking a zone's items from the whole screen gives what that zone shows.
proof fn items_by_zone(shown: Zoned, screen: [Entry]) {
  require screen
    == shown.items_in(:locked_start)
      + shown.items_in(:pinned_start)
      + shown.items_in(:free)
      + shown.items_in(:pinned_end)
      + shown.items_in(:locked_end)
  require every zone: Zone {
    every entry in shown.items_in(zone) { entry.zone == zone }
  }

  claim every zone: Zone {
    screen.filter(entry => entry.zone == zone) == shown.items_in(zone)
  } by {
    prove every other: Zone {
      shown.items_in(other).filter(entry => entry.zone == zone)
        == if other == zone { shown.items_in(other) } else { [] }
    }
  }
}

// A zone's keys are the same whether the items or the arrangement are asked.
proof fn ids_by_zone(shown: Zoned, items: [Entry]) {
  require every item in items { shown.zone_of(item.id) == item.zone }
  claim every zone: Zone {
    ids_in(items, zone) == items.map(entry_id).filter(key => shown.zone_of(key) == zone)
  }
}

proof fn same_zones(before: Zoned, after: Zoned) {
  require after.default_keys() == before.default_keys(),
    every key: Text { after.zone_of(key) == before.zone_of(key) }
  claim has_same_zones(before, after)

  prove every zone: Zone {
    keys = if zone.is_locked { before.default_keys() } else { after.order }
    after.keys_in(zone) == keys.filter(key => before.zone_of(key) == zone)
  } by {
    filter_same(
      before.default_keys(),
      key => after.zone_of(key) == zone,
      key => before.zone_of(key) == zone,
    )
    filter_same(after.order, key => after.zone_of(key) == zone, key => before.zone_of(key) == zone)
  }
}

proof fn view_is_shown(before: Zoned, after: Zoned, view: [Text]) {
  require before.allows(view), view.all_distinct(key => key)
  require has_same_zones(before, after)

  require every zone: Zone {
    zone.is_locked or is_in_sequence(before.visible_in(zone, view), after.order)
  }

  claim screen_keys(after).filter(key => view.has(key)) == view

  prove every zone: Zone {
    after.keys_in(zone).filter(key => view.has(key)) == before.visible_in(zone, view)
  } by {
    if zone.is_locked {
      filter_visible(before, before.default_keys(), zone, view)
      locked_view_is_default(before, view, zone)
    } else {
      filter_visible(before, after.order, zone, view)
    }
  }

  view_by_zones(before, view)
  filter_screen(after, key => view.has(key))
}

// Picking a zone's keys and then the view's is the same as picking the zone's visible keys.
proof fn filter_visible(shown: Zoned, keys: [Text], zone: Zone, view: [Text]) {
  spec visible = shown.visible_in(zone, view)

  claim keys.filter(key => shown.zone_of(key) == zone).filter(key => view.has(key))
    == keys.filter(key => visible.has(key))
}

proof fn filter_screen(shown: Zoned, keep: fn(Text) -> Bool) {
  claim screen_keys(shown).filter(keep)
    == shown.keys_in(:locked_start).filter(keep)
      + shown.keys_in(:pinned_start).filter(keep)
      + shown.keys_in(:free).filter(keep)
      + shown.keys_in(:pinned_end).filter(keep)
      + shown.keys_in(:locked_end).filter(keep)
}

// An allowed view is its zones, one after another.
proof fn view_by_zones(shown: Zoned, view: [Text]) {
  require shown.allows(view)
  claim view
    == shown.visible_in(:locked_start, view)
      + shown.visible_in(:pinned_start, view)
      + shown.visible_in(:free, view)
      + shown.visible_in(:pinned_end, view)
      + shown.visible_in(:locked_end, view)

  last = view.size - 1
  if last >= 0 {
    view_by_zones(shown, view[..last])
    last_is_latest(shown, view)
    prove every zone: Zone {
      if shown.zone_of(view[last]) is some(latest) and Int(zone) > Int(latest) {
        shown.visible_in(zone, view[..last]).is_empty()
      }
    } by {
      filter_none(view[..last], key => shown.zone_of(key) == zone)
    }
  }
}

// The checks only compare neighbors, but that's enough for every pair.
proof fn last_is_latest(shown: Zoned, view: [Text]) {
  require shown.allows(view), view.size > 0
  claim every key in view {
    not shown.goes_back(key, view[view.size - 1])
      and not shown.swaps_locked(key, view[view.size - 1])
  }

  if view.size > 1 { last_is_latest(shown, view[..view.size - 1]) }
}

proof fn locked_view_is_default(shown: Zoned, view: [Text], zone: Zone) {
  require shown.allows(view), view.all_distinct(key => key), zone.is_locked
  claim is_in_sequence(shown.visible_in(zone, view), shown.default_keys())

  visible = shown.visible_in(zone, view)
  defaults = shown.default_keys()
  prove every second in 0..view.size {
    every first in 0..second { may_precede(shown, view[first], view[second]) }
  } by {
    last_is_latest(shown, view[..second + 1])
  }

  filter_pairs(view, key => shown.zone_of(key) == zone, (a, b) => may_precede(shown, a, b))
  prove every key in visible { shown.zone_of(key) == zone and defaults.has(key) }
  prove all_pairs(
    defaults,
    (a, b) => not may_precede(shown, b, a) or shown.zone_of(a) != zone or shown.zone_of(b) != zone,
  )
  filter_pairs(
    defaults,
    key => visible.has(key),
    (a, b) => not may_precede(shown, b, a) or shown.zone_of(a) != zone or shown.zone_of(b) != zone,
  )
  same_sorted(defaults.filter(key => visible.has(key)), visible, (a, b) => may_precede(shown, a, b))
}

proof fn hidden_stay_on_screen(before: Zoned, after: Zoned, view: [Text]) {
  require before.has_traded(after.order, view, Zone.all.size)
  require has_same_zones(before, after)

  claim hidden_unmoved(screen_keys(before), screen_keys(after), view)

  prove every zone: Zone {
    hidden_unmoved(before.keys_in(zone), after.keys_in(zone), view)
  } by {
    if not zone.is_locked {
      unmoved_in_filter(before.order, after.order, view, key => before.zone_of(key) == zone)
    }
  }
}

proof fn screen_is_allowed(shown: Zoned, view: [Text]) {
  require shown.order.all_distinct(key => key)
  require view == screen_keys(shown).filter(key => view.has(key))
  claim shown.allows(view), view.all_distinct(key => key)

  prove every zone: Zone {
    all_pairs(shown.keys_in(zone), (a, b) => may_precede(shown, a, b))
  } by {
    zone_is_in_order(shown, zone)
  }

  filter_pairs(screen_keys(shown), key => view.has(key), (a, b) => may_precede(shown, a, b))
  prove every key in view { shown.zone_of(key) is not none }
}

proof fn zone_is_in_order(shown: Zoned, zone: Zone) {
  require shown.order.all_distinct(key => key)
  claim all_pairs(shown.keys_in(zone), (a, b) => may_precede(shown, a, b))
}

proof fn nothing_traded(shown: Zoned, view: [Text], order: [Text]) {
  require view == screen_keys(shown).filter(key => view.has(key))
  require shown.has_traded(order, view, Zone.all.size)
  require every zone: Zone {
    zone.is_locked or is_in_sequence(shown.visible_in(zone, view), order)
  }

  claim order == shown.order

  prove every zone: Zone {
    zone.is_locked or every index, key in shown.order {
      if view.has(key) and shown.zone_of(key) == zone { order[index] == key }
    }
  } by {
    if not zone.is_locked {
      screen_zone(shown, zone)
      filters_commute(screen_keys(shown), key => view.has(key), key => shown.zone_of(key) == zone)
      filter_visible(shown, shown.order, zone, view)
      same_places(shown.order, order, shown.visible_in(zone, view))
    }
  }
}

proof fn screen_zone(shown: Zoned, zone: Zone) {
  claim screen_keys(shown).filter(key => shown.zone_of(key) == zone) == shown.keys_in(zone)

  prove every other: Zone {
    shown.keys_in(other).filter(key => shown.zone_of(key) == zone)
      == if other == zone { shown.keys_in(other) } else { [] }
  }
}

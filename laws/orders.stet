// Laws about updates and drags without zones. Each holds for any list of renames.

part of proved

// Applying the updated order again changes nothing, wherever newcomers would go the second time.
pub proof fn apply_twice(
  items: [Entry],
  saved: [Text],
  first: Placement,
  second: Placement,
  renames: [(Text, Text)],
) {
  require items.all_distinct(entry_id)

  claim {
    once = arrange(items, entry_id, saved, first, renames)
    arrange(items, entry_id, once.order, second, renames) == once
  }

  once = arrange(items, entry_id, saved, first, renames)
  twice = arrange(items, entry_id, once.order, second, renames)
  order_is_left_alone(once.order, twice.order, items, renames)
}

// After a drag in a filtered view, the next arrangement shows that view as it was left. Once the
// filter is cleared, each item that it hid is where it was on the screen, even if some are absent.
pub proof fn drag(
  items: [Entry],
  saved: [Text],
  view: [Text],
  first: Placement,
  second: Placement,
  renames: [(Text, Text)],
) {
  require items.all_distinct(entry_id), is_view_of(view, items)

  claim {
    before = arrange(items, entry_id, saved, first, renames)
    after = arrange(items, entry_id, reorder_view(before.order, view), second, renames)
    after.items.map(entry_id).filter(key => view.has(key)) == view
      and hidden_unmoved(before.items.map(entry_id), after.items.map(entry_id), view)
  }

  keys = items.map(entry_id)
  before = arrange(items, entry_id, saved, first, renames).order
  distinct_once(before)
  order = reorder_view(before, view)
  after = arrange(items, entry_id, order, second, renames)
  same_distinct_keys(before, order)
  order_is_left_alone(order, after.order, items, renames)
  filter_both(order, key => keys.has(key), key => view.has(key), key => view.has(key))
  unmoved_in_filter(before, order, view, key => keys.has(key))
}

// The items are arranged, and then a view of them is reordered. With no drag, the view is empty.
pub data Visit {
  items: List<Entry>,
  newcomers: Placement,
  renames: List<(Text, Text)>,
  view: List<Text>,
}

// However many updates and drags there were in between, and whichever items were away in them, the
// saved items that were in no reordered view and weren't renamed are shown in their saved order.
// Unlike the other laws, this one makes its calls in its body, and its claim is about their result.
pub fn come_back(
  between: [Visit],
  later: [Entry],
  saved: [Text],
  newcomers: Placement,
  renames: [(Text, Text)],
) -> List<Text> {
  spec untouched = saved.filter(key => {
    not is_old_key(key, renames)
      and between.all(visit => not visit.view.has(key) and not is_old_key(key, visit.renames))
  })

  proved require every visit in between { is_view_of(visit.view, visit.items) }

  claim succeeds
    == (later.all_distinct(entry_id)
      and every visit in between { visit.items.all_distinct(entry_id) })
  claim if succeeds {
    result.filter(key => untouched.has(key))
      == without_repeats(saved)
        .filter(key => untouched.has(key))
        .filter(key => later.map(entry_id).has(key))
  }

  var order = copy saved
  for done, visit in between {
    invariant every at in 0..done { between[at].items.all_distinct(entry_id) }
    invariant every key in untouched { order.has(key) }
    invariant without_repeats(order).filter(key => untouched.has(key))
      == without_repeats(saved).filter(key => untouched.has(key))

    arranged = arrange(visit.items, entry_id, order, visit.newcomers, visit.renames).order
    proof update_keeps(arranged, visit.items.map(entry_id), order, visit.renames, untouched)
    proof distinct_once(arranged)
    prove is_view_of(visit.view, visit.items)
    prove every key in visit.view { arranged.has(key) }
    prove every key in visit.view { not untouched.has(key) }
    dragged = reorder_view(arranged, visit.view)
    proof same_where_kept(arranged, dragged, untouched)
    proof same_distinct_keys(arranged, dragged)
    order = dragged
  }

  last = arrange(later, entry_id, order, newcomers, renames)
  proof update_keeps(last.order, later.map(entry_id), order, renames, untouched)
  shown = last.items.map(entry_id)
  proof kept_on_screen(shown, last.order, later.map(entry_id), without_repeats(saved), untouched)
  shown
}

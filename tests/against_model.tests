// Compares the package with model.tests, on generated inputs and in every small case.
import saved_order {
  DuplicateKey, Placement, ViewError, Zone, ZoneError, arrange, arrange_in_zones, reorder_in_zones,
  reorder_view,
}
import ./model {
  Id, Outcome, Zones, mistakes, model_drag, model_order, model_renamed, model_reordered,
  model_screen, rank, without_repeats,
}

// Small cases

// Every list of up to `longest` of the first `key_count` keys, including those with repeats.
fn all_lists(key_count: Id, longest: Int) -> List<List<Id>> {
  var lists: List<List<Id>> = [[]], next = 0
  while lists[next].size < longest {
    for key in 0..key_count { lists.push(lists[next] + [key]) }
    next += 1
  }

  lists
}

// Every way to give zones to the keys 0, 1 and 2. The others are free.
fn all_small_zones() -> List<Zones> {
  List.filled_by(125, number => {
    var zones: Zones = [:free; 12]
    for key in 0..3 { zones[key] = Zone.all[number / Int(5).pow(key) % 5] }
    zones
  })
}

// Arranging

fn expect_model_arrangement(current: [Id], saved: [Id], newcomers: Placement) {
  arrangement = arrange(current, key => key, saved, newcomers)
  expect arrangement.order == model_order(current, saved, newcomers)
  expect arrangement.items == arrangement.order.filter(key => current.has(key))
  expect arrangement.items.sorted() == current.sorted()
  for placement in Placement.all {
    expect arrange(current, key => key, arrangement.order, placement) == arrangement
  }
}

test "arrange agrees with the model" (keys: List<Id>, saved: List<Id>, newcomers: Placement) {
  expect_model_arrangement(without_repeats(keys), saved, newcomers)
}

test "arrange agrees with the model in every small case" {
  newcomers = each(Placement.all)
  lists = all_lists(4, 4)
  for current in lists.filter(keys => keys == without_repeats(keys)) {
    for saved in lists { expect_model_arrangement(current, saved, newcomers) }
  }
}

test "the first key that's repeated is reported" (keys: List<Id>, saved: List<Id>) {
  for second, key in keys {
    if keys[..second].find(key) is some(first) {
      expect arrange(keys, id => id, saved) fails DuplicateKey { first, second }
      return
    }
  }

  expect arrange(keys, id => id, saved).items.size == keys.size
}

// Dragging

fn refusal(order: [Id], view: [Id]) -> ViewError? {
  _ = reorder_view(order, view) catch error { return error }
  none
}

fn expect_model_reordering(order: [Id], view: [Id]) {
  expect refusal(order, view) == mistakes(order, view).first()
  if view.any(key => view.count(id => id == key) != 1 or order.count(id => id == key) != 1) {
    expect reorder_view(order, view) fails _
    return
  }

  expect reorder_view(order, view) == model_reordered(order, view)
}

test "reorder_view agrees with the model" (order: List<Id>, view: List<Id>) {
  // One kind of mistake hides the next, so they're taken away in turn.
  distinct = without_repeats(view)
  expect_model_reordering(order, view)
  expect_model_reordering(order, distinct)
  expect_model_reordering(without_repeats(order), distinct)
  expect_model_reordering(order, distinct.filter(key => order.count(id => id == key) == 1))
}

test "reorder_view agrees with the model in every small case" {
  lists = all_lists(4, 4)
  for order in lists {
    for view in lists { expect_model_reordering(order, view) }
  }
}

// Arranging with zones

fn expect_model_zones(current: [Id], zones: Zones, saved: [Id], newcomers: Placement) {
  arrangement = arrange_in_zones(current, key => key, key => zones[key], saved, newcomers)
  order = model_order(current, saved, newcomers)
  screen = model_screen(current, zones, order)
  expect arrangement.order == order
  expect arrangement.items() == screen
  for zone in Zone.all {
    expect arrangement.items_in(zone) == screen.filter(key => zones[key] == zone)
  }
}

test "arrange_in_zones agrees with the model" (
  keys: List<Id>,
  zones: Zones,
  saved: List<Id>,
  newcomers: Placement,
) {
  expect_model_zones(without_repeats(keys), zones, saved, newcomers)
}

test "arrange_in_zones agrees with the model in every small case" {
  newcomers = each(Placement.all)
  lists = all_lists(4, 3)
  defaults: List<List<Id>> = [[0, 1, 2], [2, 0, 1]]
  for zones in all_small_zones() {
    for current in defaults {
      for saved in lists { expect_model_zones(current, zones, saved, newcomers) }
    }
  }
}

// Dragging with zones

fn drag_outcome(current: [Id], zones: Zones, saved: [Id], view: [Id]) -> Outcome {
  arrangement = arrange_in_zones(current, key => key, key => zones[key], saved)
  order = reorder_in_zones(arrangement, view) catch error {
    return match error {
      ViewError(mistake) => :bad_view(mistake)
      ZoneError(mistake) => :bad_zones(mistake)
    }
  }

  :accepted(order)
}

fn screen_of(current: [Id], zones: Zones, saved: [Id]) -> List<Id> {
  arrange_in_zones(current, key => key, key => zones[key], saved).items()
}

// Compares a drag with the model, and checks what the user sees afterward if it's accepted.
fn expect_model_drag(current: [Id], zones: Zones, saved: [Id], view: [Id]) {
  order = model_order(current, saved, :after_neighbor)
  outcome = drag_outcome(current, zones, saved, view)
  expect outcome == model_drag(current, zones, order, view)

  before = screen_of(current, zones, saved)
  if view == before.filter(key => view.has(key)) { expect outcome == :accepted(order) }
  if outcome is :accepted(dragged) {
    after = screen_of(current, zones, dragged)
    expect after.filter(key => view.has(key)) == view
    for index, key in before { expect view.has(key) or after[index] == key }
  }
}

test "reorder_in_zones agrees with the model" (
  keys: List<Id>,
  zones: Zones,
  saved: List<Id>,
  view: List<Id>,
) {
  // One kind of mistake hides the next, so they're taken away in turn.
  current = without_repeats(keys)
  distinct = without_repeats(view)
  in_order = distinct.filter(key => current.has(key) or saved.has(key))
  zoned = distinct.filter(key => current.has(key))
  by_zone = zoned.sorted_by(key => rank(zones[key]))
  allowed = model_screen(current, zones, zoned + current).filter(key => zoned.has(key))
  as_shown = screen_of(current, zones, saved).filter(key => zoned.has(key))
  for tried in [view, distinct, in_order, zoned, by_zone, allowed, as_shown] {
    expect_model_drag(current, zones, saved, tried)
  }

  expect drag_outcome(current, zones, saved, allowed) is :accepted(_)
}

test "reorder_in_zones agrees with the model in every small case" {
  // The key 3 is absent, and 4 is in no order.
  views = all_lists(5, 3)
  orders: List<List<Id>> = [[0, 1, 2, 3], [2, 3, 1, 0], [3, 1, 0]]
  for zones in all_small_zones() {
    for saved in orders {
      for view in views { expect_model_drag([0, 1, 2], zones, saved, view) }
    }
  }
}

// Renames

fn expect_model_renames(
  current: [Id],
  zones: Zones,
  saved: [Id],
  newcomers: Placement,
  renames: [(Id, Id)],
) {
  order = model_order(current, model_renamed(current, saved, renames), newcomers)
  plain = arrange(current, key => key, saved, newcomers, renames)
  expect plain.order == order
  expect plain.items == order.filter(key => current.has(key))

  zoned = arrange_in_zones(current, key => key, key => zones[key], saved, newcomers, renames)
  expect zoned.order == order
  expect zoned.items() == model_screen(current, zones, order)

  // No rename moves an item that's saved, or changes an order that's up to date.
  expect plain.items.filter(key => saved.has(key))
    == without_repeats(saved).filter(key => current.has(key))
  expect arrange(current, key => key, order, newcomers, renames) == plain
}

test "renames agree with the model" (
  keys: List<Id>,
  zones: Zones,
  saved: List<Id>,
  newcomers: Placement,
  renames: List<(Id, Id)>,
) {
  current = without_repeats(keys)
  expect_model_renames(current, zones, saved, newcomers, renames)

  // More renames apply when few keys are both current and saved.
  expect_model_renames(
    current.filter(key => key >= 5),
    zones,
    saved.filter(key => key < 7),
    newcomers,
    renames,
  )
}

test "every pair of renames among five keys agrees with the model" {
  newcomers = each(Placement.all)
  orders = all_lists(5, 3)
  for keys in all_lists(5, 4).filter(list => list.size == 4) {
    renames = [(keys[0], keys[1]), (keys[2], keys[3])]
    for saved in orders {
      expect_model_renames([0, 1, 2], [:free; 12], saved, newcomers, renames)
    }
  }
}

test "an update that only gives brand-new keys shows every item where it was" (
  keys: List<Id>,
  zones: Zones,
  saved: List<Id>,
  changed: List<Id>,
  newcomers: Placement,
) {
  items = without_repeats(keys)
  renames = changed.filter(id => items.has(id)).map(id => (Int(id), id + 100))
  new_keys = List.filled_by(12, id => if renames.has((id, id + 100)) { id + 100 } else { id })
  plain = arrange(items, id => id, saved, newcomers)
  zoned = arrange_in_zones(items, id => id, id => zones[id], saved, newcomers)

  // It makes no difference whether the program saved the order that it last showed.
  for loaded in [saved, plain.order] {
    order = loaded.map(id => Int(id))
    expect arrange(items, id => new_keys[id], order, newcomers, renames).items == plain.items
    expect arrange_in_zones(items, id => new_keys[id], id => zones[id], order, newcomers, renames)
        .items()
      == zoned.items()
  }
}

// Histories

// An update changes the current items and their zones. A drag reorders those of its keys that are
// current, as far as the zones allow. A history without zones ignores them.
type Step = update(List<Id>, Zones, Placement) | drag(List<Id>)

test "a history of updates and drags agrees with the model" (steps: List<Step>) {
  var current = List<Id>(), saved = List<Id>()
  for step in steps {
    match step {
      :update(keys, _, newcomers) => {
        current = without_repeats(keys)
        expect_model_arrangement(current, saved, newcomers)
        saved = arrange(current, key => key, saved, newcomers).order
      }
      :drag(keys) => {
        view = without_repeats(keys).filter(key => current.has(key))
        expect_model_reordering(saved, view)
        before = arrange(current, key => key, saved).items
        saved = reorder_view(saved, view)
        after = arrange(current, key => key, saved).items
        expect after.filter(key => view.has(key)) == view
        for index, key in before { expect view.has(key) or after[index] == key }
      }
    }
  }
}

test "a history of updates, new zones and drags agrees with the model" (steps: List<Step>) {
  var current = List<Id>(), zones: Zones = [:free; 12], saved = List<Id>()
  for step in steps {
    match step {
      :update(keys, new_zones, newcomers) => {
        current = without_repeats(keys)
        zones = new_zones
        expect_model_zones(current, zones, saved, newcomers)
        saved = arrange_in_zones(current, key => key, key => zones[key], saved, newcomers).order
      }
      :drag(keys) => {
        view = model_screen(current, zones, keys + current).filter(key => keys.has(key))
        expect_model_drag(current, zones, saved, view)
        arrangement = arrange_in_zones(current, key => key, key => zones[key], saved)
        saved = reorder_in_zones(arrangement, view)
        expect_model_zones(current, zones, saved, :after_neighbor)
      }
    }
  }
}

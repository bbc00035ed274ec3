// Compares the package with a slow model that's written from the spec's words.
import saved_order {
  DuplicateKey, Placement, ViewError, Zone, ZoneError, arrange, arrange_in_zones, reorder_in_zones,
  reorder_view,
}

// With so few keys, generated lists often overlap.
type Id = Int where 0 <= it < 12

fn without_repeats(keys: [Id]) -> List<Id> {
  var kept = List<Id>()
  for key in keys { kept.push_unique(key) }
  kept
}

// Inserts the newcomers one at a time.
fn model_order(current: [Id], saved: [Id], newcomers: Placement) -> List<Id> {
  var order = without_repeats(saved), inserted = 0
  for index, key in current {
    if order.has(key) { continue }
    place = match newcomers {
      :first => inserted
      :last => order.size
      :after_neighbor if index == 0 => 0
      :after_neighbor => 1 + (order.find(current[index - 1]) else panic("it's placed already"))
    }

    order.insert(place, key)
    inserted += 1
  }

  order
}

fn expect_model_arrangement(current: [Id], saved: [Id], newcomers: Placement) {
  arrangement = arrange(current, key => key, saved, newcomers)
  expect arrangement.order == model_order(current, saved, newcomers)
  expect arrangement.items == arrangement.order.filter(key => current.has(key))
  expect arrangement.items.sorted() == current.sorted()
  for placement in Placement.all {
    expect arrange(current, key => key, arrangement.order, placement) == arrangement
  }
}

// Every list of up to `longest` of the first `key_count` keys, including those with repeats.
fn all_lists(key_count: Id, longest: Int) -> List<List<Id>> {
  var lists: List<List<Id>> = [[]], next = 0
  while lists[next].size < longest {
    for key in 0..key_count { lists.push(lists[next] + [key]) }
    next += 1
  }

  lists
}

test "arrange agrees with the model" (keys: List<Id>, saved: List<Id>, newcomers: Placement) {
  expect_model_arrangement(without_repeats(keys), saved, newcomers)
}

test "arrange agrees with the model in every small case" {
  newcomers = each(Placement.all)
  lists = all_lists(4, 4)
  for current in lists.filter(keys => keys == without_repeats(keys)) {
    for saved in lists { expect_model_arrangement(current, saved, newcomers) }
  }
}

test "the first key that's repeated is reported" (keys: List<Id>, saved: List<Id>) {
  for second, key in keys {
    if keys[..second].find(key) is some(first) {
      expect arrange(keys, id => id, saved) fails DuplicateKey { first, second }
      return
    }
  }

  expect arrange(keys, id => id, saved).items.size == keys.size
}

// Every mistake in a view, by kind and then by index. The first is the one to report.
fn mistakes(order: [Id], view: [Id]) -> List<ViewError> {
  var found = List<ViewError>()
  for index, key in view {
    if view[..index].has(key) { found.push(:repeated_in_view(index)) }
  }

  for index, key in order {
    if view.has(key) and order[..index].has(key) { found.push(:repeated_in_order(index)) }
  }

  for index, key in view {
    if not order.has(key) { found.push(:not_in_order(index)) }
  }

  found
}

fn refusal(order: [Id], view: [Id]) -> ViewError? {
  _ = reorder_view(order, view) catch error { return error }
  none
}

fn expect_model_reordering(order: [Id], view: [Id]) {
  expect refusal(order, view) == mistakes(order, view).first()
  if view.any(key => view.count(id => id == key) != 1 or order.count(id => id == key) != 1) {
    expect reorder_view(order, view) fails _
    return
  }

  var expected = copy order
  places = view.map(key => order.find(key) else panic("it was counted above")).sorted()
  for index, place in places { expected[place] = view[index] }
  expect reorder_view(order, view) == expected
}

test "reorder_view agrees with the model" (order: List<Id>, view: List<Id>) {
  // One kind of mistake hides the next, so they're taken away in turn.
  distinct = without_repeats(view)
  expect_model_reordering(order, view)
  expect_model_reordering(order, distinct)
  expect_model_reordering(without_repeats(order), distinct)
  expect_model_reordering(order, distinct.filter(key => order.count(id => id == key) == 1))
}

test "reorder_view agrees with the model in every small case" {
  lists = all_lists(4, 4)
  for order in lists {
    for view in lists { expect_model_reordering(order, view) }
  }
}

// An update changes the current items. A drag reorders those of its keys that are current.
type Step = update(List<Id>, Placement) | drag(List<Id>)

test "a history of updates and drags agrees with the model" (steps: List<Step>) {
  var current = List<Id>(), saved = List<Id>()
  for step in steps {
    match step {
      :update(keys, newcomers) => {
        current = without_repeats(keys)
        expect_model_arrangement(current, saved, newcomers)
        saved = arrange(current, key => key, saved, newcomers).order
      }
      :drag(keys) => {
        view = without_repeats(keys).filter(key => current.has(key))
        expect_model_reordering(saved, view)
        before = arrange(current, key => key, saved).items
        saved = reorder_view(saved, view)
        after = arrange(current, key => key, saved).items
        expect after.filter(key => view.has(key)) == view
        for index, key in before { expect view.has(key) or after[index] == key }
      }
    }
  }
}

// The zone of each id.
type Zones = [Zone; 12]

const first_to_last: [Zone; 5] = [:locked_start, :pinned_start, :free, :pinned_end, :locked_end]

fn rank(zone: Zone) -> Int { first_to_last.find(zone) else panic("every zone is listed") }

fn is_locked(zone: Zone) -> Bool { zone is :locked_start | :locked_end }

// Sorts the current keys by their zones, and then by the order that applies in each.
fn model_screen(current: [Id], zones: Zones, order: [Id]) -> List<Id> {
  current.sorted_by(key => {
    place = if is_locked(zones[key]) { current.find(key) } else { order.find(key) }
    (rank(zones[key]), place else panic("a current key is in both"))
  })
}

fn expect_model_zones(current: [Id], zones: Zones, saved: [Id], newcomers: Placement) {
  arrangement = arrange_in_zones(current, key => key, key => zones[key], saved, newcomers)
  order = model_order(current, saved, newcomers)
  screen = model_screen(current, zones, order)
  expect arrangement.order == order
  expect arrangement.items() == screen
  for zone in Zone.all {
    expect arrangement.items_in(zone) == screen.filter(key => zones[key] == zone)
  }
}

// Every way to give zones to the keys 0, 1 and 2. The others are free.
fn all_small_zones() -> List<Zones> {
  List.filled_by(125, number => {
    var zones: Zones = [:free; 12]
    for key in 0..3 { zones[key] = Zone.all[number / Int(5).pow(key) % 5] }
    zones
  })
}

test "arrange_in_zones agrees with the model" (
  keys: List<Id>,
  zones: Zones,
  saved: List<Id>,
  newcomers: Placement,
) {
  expect_model_zones(without_repeats(keys), zones, saved, newcomers)
}

test "arrange_in_zones agrees with the model in every small case" {
  newcomers = each(Placement.all)
  lists = all_lists(4, 3)
  defaults: List<List<Id>> = [[0, 1, 2], [2, 0, 1]]
  for zones in all_small_zones() {
    for current in defaults {
      for saved in lists { expect_model_zones(current, zones, saved, newcomers) }
    }
  }
}

// Every mistake that only the zones make one, by kind and then by index.
fn zone_mistakes(current: [Id], zones: Zones, view: [Id]) -> List<ZoneError> {
  var found = List<ZoneError>()
  for index, key in view {
    if not current.has(key) { found.push(:no_zone(index)) }
  }

  for index, key in view {
    if index > 0 and rank(zones[key]) < rank(zones[view[index - 1]]) {
      found.push(:zone_out_of_order(index))
    }
  }

  for index, key in view {
    if index > 0 and is_locked(zones[key]) and zones[view[index - 1]] == zones[key] {
      if current.find(key) is some(place) and current[place + 1..].has(view[index - 1]) {
        found.push(:locked_out_of_order(index))
      }
    }
  }

  found
}

type Outcome = accepted(List<Id>) | bad_view(ViewError) | bad_zones(ZoneError)

// The first visible key of a zone in the order gives way to its first in the view, and so on.
fn model_drag(current: [Id], zones: Zones, order: [Id], view: [Id]) -> Outcome {
  if mistakes(order, view).first() is some(mistake) { return :bad_view(mistake) }
  if zone_mistakes(current, zones, view).first() is some(mistake) { return :bad_zones(mistake) }

  var dragged = copy order
  for index, key in order {
    if is_locked(zones[key]) or not view.has(key) { continue }
    peers = view.filter(other => zones[other] == zones[key])
    dragged[index] = peers[order[..index].count(other => peers.has(other))]
  }

  :accepted(dragged)
}

fn drag_outcome(current: [Id], zones: Zones, saved: [Id], view: [Id]) -> Outcome {
  arrangement = arrange_in_zones(current, key => key, key => zones[key], saved)
  order = reorder_in_zones(arrangement, view) catch error {
    return match error {
      ViewError(mistake) => :bad_view(mistake)
      ZoneError(mistake) => :bad_zones(mistake)
    }
  }

  :accepted(order)
}

fn screen_of(current: [Id], zones: Zones, saved: [Id]) -> List<Id> {
  arrange_in_zones(current, key => key, key => zones[key], saved).items()
}

// Compares a drag with the model, and checks what the user sees afterward if it's accepted.
fn expect_model_drag(current: [Id], zones: Zones, saved: [Id], view: [Id]) {
  order = model_order(current, saved, :after_neighbor)
  outcome = drag_outcome(current, zones, saved, view)
  expect outcome == model_drag(current, zones, order, view)

  before = screen_of(current, zones, saved)
  if view == before.filter(key => view.has(key)) { expect outcome == :accepted(order) }
  if outcome is :accepted(dragged) {
    after = screen_of(current, zones, dragged)
    expect after.filter(key => view.has(key)) == view
    for index, key in before { expect view.has(key) or after[index] == key }
  }
}

test "reorder_in_zones agrees with the model" (
  keys: List<Id>,
  zones: Zones,
  saved: List<Id>,
  view: List<Id>,
) {
  // One kind of mistake hides the next, so they're taken away in turn.
  current = without_repeats(keys)
  distinct = without_repeats(view)
  in_order = distinct.filter(key => current.has(key) or saved.has(key))
  zoned = distinct.filter(key => current.has(key))
  by_zone = zoned.sorted_by(key => rank(zones[key]))
  allowed = model_screen(current, zones, zoned + current).filter(key => zoned.has(key))
  as_shown = screen_of(current, zones, saved).filter(key => zoned.has(key))
  for tried in [view, distinct, in_order, zoned, by_zone, allowed, as_shown] {
    expect_model_drag(current, zones, saved, tried)
  }

  expect drag_outcome(current, zones, saved, allowed) is :accepted(_)
}

test "reorder_in_zones agrees with the model in every small case" {
  // The key 3 is absent, and 4 is in no order.
  views = all_lists(5, 3)
  orders: List<List<Id>> = [[0, 1, 2, 3], [2, 3, 1, 0], [3, 1, 0]]
  for zones in all_small_zones() {
    for saved in orders {
      for view in views { expect_model_drag([0, 1, 2], zones, saved, view) }
    }
  }
}

// A change gives new items and zones. A move drags those of its keys that are current, as far as
// the zones allow.
type ZonedStep = change(List<Id>, Zones, Placement) | move(List<Id>)

test "a history of updates, new zones and drags agrees with the model" (steps: List<ZonedStep>) {
  var current = List<Id>(), zones: Zones = [:free; 12], saved = List<Id>()
  for step in steps {
    match step {
      :change(keys, new_zones, newcomers) => {
        current = without_repeats(keys)
        zones = new_zones
        expect_model_zones(current, zones, saved, newcomers)
        saved = arrange_in_zones(current, key => key, key => zones[key], saved, newcomers).order
      }
      :move(keys) => {
        view = model_screen(current, zones, keys + current).filter(key => keys.has(key))
        expect_model_drag(current, zones, saved, view)
        arrangement = arrange_in_zones(current, key => key, key => zones[key], saved)
        saved = reorder_in_zones(arrangement, view)
        expect_model_zones(current, zones, saved, :after_neighbor)
      }
    }
  }
}

// Hands out the saved places, one rename at a time.
fn model_renamed(current: [Id], saved: [Id], renames: [(Id, Id)]) -> List<Id> {
  // A current item that's saved has its own place before any rename asks.
  var given = saved.filter(key => current.has(key)).map(key => (key, key))
  for (old_key, new_key) in renames {
    is_taken = given.any(((place, item)) => place == old_key or item == new_key)
    if saved.has(old_key) and current.has(new_key) and not is_taken {
      given.push((old_key, new_key))
    }
  }

  saved.map(key => if given.first_where(pair => pair.0 == key) is some(pair) {
    pair.1
  } else {
    key
  })
}

fn expect_model_renames(
  current: [Id],
  zones: Zones,
  saved: [Id],
  newcomers: Placement,
  renames: [(Id, Id)],
) {
  order = model_order(current, model_renamed(current, saved, renames), newcomers)
  plain = arrange(current, key => key, saved, newcomers, renames)
  expect plain.order == order
  expect plain.items == order.filter(key => current.has(key))

  zoned = arrange_in_zones(current, key => key, key => zones[key], saved, newcomers, renames)
  expect zoned.order == order
  expect zoned.items() == model_screen(current, zones, order)

  // No rename moves an item that's saved, or changes an order that's up to date.
  expect plain.items.filter(key => saved.has(key))
    == without_repeats(saved).filter(key => current.has(key))
  expect arrange(current, key => key, order, newcomers, renames) == plain
}

test "renames agree with the model" (
  keys: List<Id>,
  zones: Zones,
  saved: List<Id>,
  newcomers: Placement,
  renames: List<(Id, Id)>,
) {
  current = without_repeats(keys)
  expect_model_renames(current, zones, saved, newcomers, renames)

  // More renames apply when few keys are both current and saved.
  expect_model_renames(
    current.filter(key => key >= 5),
    zones,
    saved.filter(key => key < 7),
    newcomers,
    renames,
  )
}

test "every pair of renames among five keys agrees with the model" {
  newcomers = each(Placement.all)
  orders = all_lists(5, 3)
  for keys in all_lists(5, 4).filter(list => list.size == 4) {
    renames = [(keys[0], keys[1]), (keys[2], keys[3])]
    for saved in orders {
      expect_model_renames([0, 1, 2], [:free; 12], saved, newcomers, renames)
    }
  }
}

test "an update that only gives brand-new keys shows every item where it was" (
  keys: List<Id>,
  zones: Zones,
  saved: List<Id>,
  changed: List<Id>,
  newcomers: Placement,
) {
  items = without_repeats(keys)
  renames = changed.filter(id => items.has(id)).map(id => (Int(id), id + 100))
  new_keys = List.filled_by(12, id => if renames.has((id, id + 100)) { id + 100 } else { id })
  plain = arrange(items, id => id, saved, newcomers)
  zoned = arrange_in_zones(items, id => id, id => zones[id], saved, newcomers)

  // It makes no difference whether the program saved the order that it last showed.
  for loaded in [saved, plain.order] {
    order = loaded.map(id => Int(id))
    expect arrange(items, id => new_keys[id], order, newcomers, renames).items == plain.items
    expect arrange_in_zones(items, id => new_keys[id], id => zones[id], order, newcomers, renames)
        .items()
      == zoned.items()
  }
}

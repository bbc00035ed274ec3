// A slow model that's written from the spec's words, which against_model.tests compares the package
// with. It takes only types from the package, so that no slip can be in both.
import saved_order { Placement, ViewError, Zone, ZoneError }

// With so few keys, generated lists often overlap.
pub type Id = Int where 0 <= it < 12

pub fn without_repeats(keys: [Id]) -> List<Id> {
  var kept = List<Id>()
  for key in keys { kept.push_unique(key) }
  kept
}

// Inserts the newcomers one at a time.
pub fn model_order(current: [Id], saved: [Id], newcomers: Placement) -> List<Id> {
  var order = without_repeats(saved), inserted = 0
  for index, key in current {
    if order.has(key) { continue }
    place = match newcomers {
      :first => inserted
      :last => order.size
      :after_neighbor if index == 0 => 0
      :after_neighbor => 1 + (order.find(current[index - 1]) else panic("it's placed already"))
    }

    order.insert(place, key)
    inserted += 1
  }

  order
}

// Hands out the saved places, one rename at a time.
pub fn model_renamed(current: [Id], saved: [Id], renames: [(Id, Id)]) -> List<Id> {
  // A current item that's saved has its own place before any rename asks.
  var given = saved.filter(key => current.has(key)).map(key => (key, key))
  for (old_key, new_key) in renames {
    is_taken = given.any(((place, item)) => place == old_key or item == new_key)
    if saved.has(old_key) and current.has(new_key) and not is_taken {
      given.push((old_key, new_key))
    }
  }

  saved.map(key => if given.first_where(pair => pair.0 == key) is some(pair) {
    pair.1
  } else {
    key
  })
}

// Every mistake in a view, by kind and then by index. The first is the one to report.
pub fn mistakes(order: [Id], view: [Id]) -> List<ViewError> {
  var found = List<ViewError>()
  for index, key in view {
    if view[..index].has(key) { found.push(:repeated_in_view(index)) }
  }

  for index, key in order {
    if view.has(key) and order[..index].has(key) { found.push(:repeated_in_order(index)) }
  }

  for index, key in view {
    if not order.has(key) { found.push(:not_in_order(index)) }
  }

  found
}

// The view's keys take their places in the order, from first to last. The view has no mistake.
pub fn model_reordered(order: [Id], view: [Id]) -> List<Id> {
  var reordered = copy order
  places = view.map(key => order.find(key) else panic("the view has no mistake")).sorted()
  for index, place in places { reordered[place] = view[index] }
  reordered
}

// The zone of each id.
pub type Zones = [Zone; 12]

const first_to_last: [Zone; 5] = [:locked_start, :pinned_start, :free, :pinned_end, :locked_end]

pub fn rank(zone: Zone) -> Int { first_to_last.find(zone) else panic("every zone is listed") }

fn is_locked(zone: Zone) -> Bool { zone is :locked_start | :locked_end }

// Sorts the current keys by their zones, and then by the order that applies in each.
pub fn model_screen(current: [Id], zones: Zones, order: [Id]) -> List<Id> {
  current.sorted_by(key => {
    place = if is_locked(zones[key]) { current.find(key) } else { order.find(key) }
    (rank(zones[key]), place else panic("a current key is in both"))
  })
}

// Every mistake that only the zones make one, by kind and then by index.
fn zone_mistakes(current: [Id], zones: Zones, view: [Id]) -> List<ZoneError> {
  var found = List<ZoneError>()
  for index, key in view {
    if not current.has(key) { found.push(:no_zone(index)) }
  }

  for index, key in view {
    if index > 0 and rank(zones[key]) < rank(zones[view[index - 1]]) {
      found.push(:zone_out_of_order(index))
    }
  }

  for index, key in view {
    if index > 0 and is_locked(zones[key]) and zones[view[index - 1]] == zones[key] {
      if current.find(key) is some(place) and current[place + 1..].has(view[index - 1]) {
        found.push(:locked_out_of_order(index))
      }
    }
  }

  found
}

pub type Outcome = accepted(List<Id>) | bad_view(ViewError) | bad_zones(ZoneError)

// The first visible key of a zone in the order gives way to its first in the view, and so on.
pub fn model_drag(current: [Id], zones: Zones, order: [Id], view: [Id]) -> Outcome {
  if mistakes(order, view).first() is some(mistake) { return :bad_view(mistake) }
  if zone_mistakes(current, zones, view).first() is some(mistake) { return :bad_zones(mistake) }

  var dragged = copy order
  for index, key in order {
    if is_locked(zones[key]) or not view.has(key) { continue }
    peers = view.filter(other => zones[other] == zones[key])
    dragged[index] = peers[order[..index].count(other => peers.has(other))]
  }

  :accepted(dragged)
}

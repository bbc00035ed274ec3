// Runs a million keys through each call, in the shapes that would make a careless version
// quadratic.
import saved_order { Placement, Zone, arrange, arrange_in_zones, reorder_in_zones, reorder_view }

const size = 1_000_000

// A job takes well under a second, and a quadratic one takes minutes.
const time_limit = 20s

data WrongAnswer { job: Text }
data TooSlow { job: Text }

fn check<E>(job: Str, is_right: fn() -> Bool fails E) {
  start = Clock.monotonic()
  if not is_right() { fail WrongAnswer { job } }
  elapsed = Clock.monotonic() - start
  Console.print("{job}: {elapsed}")
  if elapsed > time_limit { fail TooSlow { job } }
}

fn main() {
  items = List.filled_by(size, index => index)
  odd = items.filter(key => key % 2 == 1)
  even_backward = items.filter(key => key % 2 == 0).reversed()

  for newcomers in Placement.all {
    check(
      "all new, {newcomers.name}",
      () => arrange(items, key => key, [], newcomers).items == items,
    )

    expected = match newcomers {
      :first => copy odd + copy even_backward
      :last => copy even_backward + copy odd
      :after_neighbor => even_backward.flat_map(key => [key, key + 1])
    }

    check("half new, {newcomers.name}", () => {
      arrange(items, key => key, even_backward, newcomers).items == expected
    })
  }

  check("half absent", () => arrange(even_backward, key => key, items).order == items)

  swapped = items.map(key => if key % 2 == 0 { size - 2 - key } else { key })
  check("half in view", () => reorder_view(items, even_backward) == swapped)

  check_zones(items)
  check_renames(items)
}

// Every fifth key is in the same zone.
fn zone_of(key: Int) -> Zone { Zone.all[key.floor_mod(5)] }

// The keys zone by zone, with each zone in the order of the list that's given for its kind.
fn screen(locked: [Int], movable: [Int]) -> List<Int> {
  Zone.all.flat_map(zone => {
    keys = if zone.is_locked { locked } else { movable }
    keys.filter(key => zone_of(key) == zone)
  })
}

fn check_zones(items: [Int]) {
  backward = items.reversed()
  by_default = screen(items, items)
  flipped = screen(items, backward)
  for newcomers in Placement.all {
    check("all new in zones, {newcomers.name}", () => {
      arrange_in_zones(items, key => key, zone_of, [], newcomers).items() == by_default
    })
  }

  check("all saved in zones", () => {
    arrange_in_zones(items, key => key, zone_of, backward).items() == flipped
  })

  // Reversing a zone puts each of its keys as far from the end as it was from the start.
  arrangement = arrange_in_zones(items, key => key, zone_of, items)
  mirrored = items.map(key => {
    if zone_of(key).is_locked { key } else { size - 5 - key + 2 * (key % 5) }
  })

  check("zones reversed", () => reorder_in_zones(arrangement, flipped) == mirrored)

  all_locked = arrange_in_zones(items, key => key, _ => :locked_end, backward)
  check("all locked in view", () => reorder_in_zones(all_locked, items) == backward)
}

fn check_renames(items: [Int]) {
  backward = items.reversed()
  saved = backward.map(key => key + size)
  renames = items.map(key => (key + size, key))
  check("all renamed", () => arrange(items, key => key, saved, :last, renames).order == backward)
  check(
    "all renamed already",
    () => arrange(items, key => key, backward, :last, renames).order == backward,
  )

  flipped = screen(items, backward)
  check("all renamed in zones", () => {
    arrange_in_zones(items, key => key, zone_of, saved, :last, renames).items() == flipped
  })

  // The first rename gives the last saved place to the item 0, and all the others come too late.
  first_wins = copy saved[..size - 1] + items
  splits = items.map(key => (size, key))
  check(
    "all from one key",
    () => arrange(items, key => key, saved, :last, splits).order == first_wins,
  )

  merges = items.map(key => (key + size, 0))
  check(
    "all to one key",
    () => arrange(items, key => key, saved, :last, merges).order == first_wins,
  )
}

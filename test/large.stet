// Runs a million keys through each call, in the shapes that would make a careless version
// quadratic.
import saved_order { Placement, arrange, reorder_view }

const size = 1_000_000

// A job takes about a tenth of a second, and a quadratic one takes minutes.
const time_limit = 20s

data WrongAnswer { job: Text }
data TooSlow { job: Text }

fn check<E>(job: Str, is_right: fn() -> Bool fails E) {
  start = Clock.monotonic()
  if not is_right() { fail WrongAnswer { job } }
  elapsed = Clock.monotonic() - start
  Console.print("{job}: {elapsed}")
  if elapsed > time_limit { fail TooSlow { job } }
}

fn main() {
  items = List.filled_by(size, index => index)
  odd = items.filter(key => key % 2 == 1)
  even_backward = items.filter(key => key % 2 == 0).reversed()

  for newcomers in Placement.all {
    check(
      "all new, {newcomers.name}",
      () => arrange(items, key => key, [], newcomers).items == items,
    )

    expected = match newcomers {
      :first => copy odd + copy even_backward
      :last => copy even_backward + copy odd
      :after_neighbor => even_backward.flat_map(key => [key, key + 1])
    }

    check("half new, {newcomers.name}", () => {
      arrange(items, key => key, even_backward, newcomers).items == expected
    })
  }

  check("half absent", () => arrange(even_backward, key => key, items).order == items)

  swapped = items.map(key => if key % 2 == 0 { size - 2 - key } else { key })
  check("half in view", () => reorder_view(items, even_backward) == swapped)
}

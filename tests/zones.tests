// Examples of tables with pinned and locked columns.
import saved_order { DuplicateKey, Placement, ViewError, Zone, ZoneError, arrange_in_zones }
import ./notation { Zoned, dragged, reordered, screen, words, zoned }

test "a newcomer that's placed first or last stays inside the locked columns" {
  items = "check name date size actions"
  zones = "check / - / - / - / actions"
  first = zoned(items, zones, "check size name actions", :first)
  expect screen(first) == "check / - / date size name / - / actions"
  expect first.order == words("date check size name actions")

  last = zoned(items, zones, "check size name actions", :last)
  expect screen(last) == "check / - / size name date / - / actions"
  expect last.order == words("check size name actions date")
}

test "a new locked column only follows its neighbor in the order" {
  arrangement = zoned("name date size actions", "- / - / - / - / actions", "size name date")
  expect screen(arrangement) == "- / - / size name date / - / actions"
  expect arrangement.order == words("size actions name date")
}

test "a newcomer's neighbor may be in another zone" {
  arrangement = zoned("a n b c", "- / a / - / - / -", "b a c")
  expect screen(arrangement) == "- / a / b n c / - / -"
  expect arrangement.order == words("b a n c")
}

// P is absent.
const mixed_order = "z d b P m e c a k"

fn five_zones(saved: Str) -> Zoned { zoned("k m a b c d e z", "k m / a b / c d / e / z", saved) }

test "locked zones follow the default order, and the others follow the saved one" {
  expect screen(five_zones(mixed_order)) == "k m / b a / d c / e / z"
  expect five_zones(mixed_order).order == words(mixed_order)
}

test "items that are freed go back to their saved places" {
  order = five_zones(mixed_order).order.join(" ")
  expect screen(zoned("k m a b c d e z", "", order)) == "- / - / z d b m e c a k / - / -"
}

test "with no items, every zone is empty and the saved order is kept" {
  arrangement = zoned("", "", "b a", each(Placement.all))
  expect screen(arrangement) == "- / - / - / - / -"
  expect arrangement.order == words("b a")
}

test "two items with the same key are refused, even in different zones" {
  items: List<(Int, Zone)> = [(7, :free), (8, :locked_start), (9, :free), (8, :pinned_end)]
  expect arrange_in_zones(items, item => item.0, item => item.1, []) fails DuplicateKey {
    first: 1,
    second: 3,
  }
}

test "with zones too, newcomers follow their neighbors unless the caller says otherwise" {
  expect arrange_in_zones([1, 2, 3], number => number, _ => :free, [1, 3]).items() == [1, 2, 3]
}

test "the key and zone functions are each called once for each item" {
  var keyed = List<Int>(), asked = List<Int>()
  _ = arrange_in_zones(
    [1, 2, 3],
    number => {
      keyed.push(number)
      number
    },
    number => {
      asked.push(number)
      Zone.all[number]
    },
    [3, 9, 1],
  )
  expect keyed == [1, 2, 3]
  expect asked == [1, 2, 3]
}

// Writes a view back into the arrangement that shows k m / b a / d c / e / z.
fn dragged_in_five(view: Str) -> Text { dragged(five_zones(mixed_order), view) }

test "a view that's written back as it was shown changes nothing" {
  expect dragged_in_five(each("k m b a d c e z", "", "m a d z")) == mixed_order
}

test "only the drag with zones keeps a pinned item's saved place" {
  arrangement = zoned("a b c", "- / c / - / - / -", "a b c")
  expect screen(arrangement) == "- / c / a b / - / -"
  expect dragged(arrangement, "c a b") == "a b c"

  // The drag without zones can't tell that c is only first because it's pinned.
  expect reordered(arrangement.order.join(" "), "c a b") == "c a b"
}

test "visible keys trade places within their own zone, and the rest keep their indexes" {
  expect dragged_in_five("k m a b c d e z") == "z c a P m e d b k"
  expect screen(five_zones("z c a P m e d b k")) == "k m / a b / c d / e / z"
  expect dragged_in_five("m c d z") == "z c b P m e d a k"
}

test "keys that are pinned at the end can be dragged too" {
  arrangement = zoned("a x y", "- / - / - / x y / -", "x a y")
  expect dragged(arrangement, "a y x") == "y a x"
}

test "a drag with zones doesn't change the arrangement" {
  arrangement = zoned("a b c d", "", "")
  expect dragged(arrangement, "b a") == "b a c d"
  expect dragged(arrangement, "d c") == "a b d c"
  expect dragged(zoned("a b c d", "", "b a c d"), "d c") == "b a d c"
}

test "a drag among pinned items lasts once they're unpinned" {
  pinned = zoned("a b c d", "- / a d / - / - / -", "a b c d")
  expect screen(pinned) == "- / a d / b c / - / -"
  expect dragged(pinned, "d a b c") == "d b c a"
  expect screen(zoned("a b c d", "", "d b c a")) == "- / - / d b c a / - / -"
}

test "a key can't be dragged out of its zone" {
  expect dragged_in_five("k d b") fails ZoneError.zone_out_of_order(2)
  expect dragged_in_five("b k") fails ZoneError.zone_out_of_order(1)
  expect dragged_in_five("z k") fails ZoneError.zone_out_of_order(1)
}

test "locked keys can't be dragged past each other" {
  expect dragged_in_five("m k b") fails ZoneError.locked_out_of_order(1)

  at_end = zoned("x y z a", "- / - / - / - / x y z", "z y x a")
  expect dragged(at_end, "a x z") == "z y x a"
  expect dragged(at_end, "a z x") fails ZoneError.locked_out_of_order(2)
}

test "an absent key has no zone" { expect dragged_in_five("P") fails ZoneError.no_zone(0) }

test "an earlier kind of mistake is reported first, even at a later index" {
  expect dragged_in_five("m k d b") fails ZoneError.zone_out_of_order(3)
  expect dragged_in_five("d b P") fails ZoneError.no_zone(2)
  expect dragged_in_five("P Q") fails ViewError.not_in_order(1)
  expect dragged_in_five("d d P") fails ViewError.repeated_in_view(1)
}

test "a key that was saved twice doesn't stop a drag" {
  expect dragged(zoned("a b", "", "a b a"), "b a") == "b a"
}

test "a refusal by the zones says where the problem is" {
  expect "{ZoneError.no_zone(2)}"
    == "the view's key at index 2 is no current item's, so it has no zone"
  expect "{ZoneError.zone_out_of_order(3)}"
    == "the view's key at index 3 follows a key of a later zone"
  expect "{ZoneError.locked_out_of_order(1)}"
    == "the view's locked key at index 1 is out of its default order"
}

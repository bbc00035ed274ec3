// Examples of tables with pinned and locked columns.
import saved_order {
  DuplicateKey, Placement, ViewError, Zone, ZoneError, ZonedArrangement, arrange_in_zones,
  reorder_in_zones, reorder_view,
}

// Each word stands for an item and for its key. `zones` has the words of each zone, between
// slashes.
fn arranged(
  items: Str,
  zones: Str,
  saved: Str,
  newcomers: Placement = :after_neighbor,
) -> ZonedArrangement<Text, Text> {
  arrange_in_zones(
    words(items),
    word => word,
    word => zone_in(zones, word),
    words(saved),
    newcomers,
  )
}

fn words(text: Str) -> List<Text> { text.words().map(word => copy word) }

fn zone_in(zones: Str, word: Str) -> Zone {
  index = zones.split('/').list().find_where(part => part.words().has(word)) else return :free
  Zone.all[index]
}

fn shown(arrangement: ZonedArrangement<Text, Text>) -> Text {
  parts = Zone.all.map(zone => arrangement.items_in(zone).join(" "))
  expect arrangement.items() == words(parts.join(" "))
  parts.map(part => if part.is_empty() { "-" } else { part[..] }).join(" / ")
}

test "a newcomer that's placed first or last stays inside the locked columns" {
  items = "check name date size actions"
  zones = "check / - / - / - / actions"
  first = arranged(items, zones, "check size name actions", :first)
  expect shown(first) == "check / - / date size name / - / actions"
  expect first.order == words("date check size name actions")

  last = arranged(items, zones, "check size name actions", :last)
  expect shown(last) == "check / - / size name date / - / actions"
  expect last.order == words("check size name actions date")
}

test "a new locked column only follows its neighbor in the order" {
  arrangement = arranged("name date size actions", "- / - / - / - / actions", "size name date")
  expect shown(arrangement) == "- / - / size name date / - / actions"
  expect arrangement.order == words("size actions name date")
}

test "a newcomer's neighbor may be in another zone" {
  arrangement = arranged("a n b c", "- / a / - / - / -", "b a c")
  expect shown(arrangement) == "- / a / b n c / - / -"
  expect arrangement.order == words("b a n c")
}

// P is absent.
const mixed_order = "z d b P m e c a k"

fn five_zones(saved: Str) -> ZonedArrangement<Text, Text> {
  arranged("k m a b c d e z", "k m / a b / c d / e / z", saved)
}

test "locked zones follow the default order, and the others follow the saved one" {
  expect shown(five_zones(mixed_order)) == "k m / b a / d c / e / z"
  expect five_zones(mixed_order).order == words(mixed_order)
}

test "items that are freed go back to their saved places" {
  order = five_zones(mixed_order).order.join(" ")
  expect shown(arranged("k m a b c d e z", "", order)) == "- / - / z d b m e c a k / - / -"
}

test "with no items, every zone is empty and the saved order is kept" {
  arrangement = arranged("", "", "b a", each(Placement.all))
  expect shown(arrangement) == "- / - / - / - / -"
  expect arrangement.order == words("b a")
}

test "two items with the same key are refused, even in different zones" {
  items: List<(Int, Zone)> = [(7, :free), (8, :locked_start), (9, :free), (8, :pinned_end)]
  expect arrange_in_zones(items, item => item.0, item => item.1, []) fails DuplicateKey {
    first: 1,
    second: 3,
  }
}

test "with zones too, newcomers follow their neighbors unless the caller says otherwise" {
  expect arrange_in_zones([1, 2, 3], number => number, _ => :free, [1, 3]).items() == [1, 2, 3]
}

test "the key and zone functions are each called once for each item" {
  var keyed = List<Int>(), zoned = List<Int>()
  _ = arrange_in_zones(
    [1, 2, 3],
    number => {
      keyed.push(number)
      number
    },
    number => {
      zoned.push(number)
      Zone.all[number]
    },
    [3, 9, 1],
  )
  expect keyed == [1, 2, 3]
  expect zoned == [1, 2, 3]
}

// Writes a view back into the arrangement that shows k m / b a / d c / e / z.
fn dragged(view: Str) -> Text {
  reorder_in_zones(five_zones(mixed_order), words(view)).join(" ")
}

test "a view that's written back as it was shown changes nothing" {
  expect dragged(each("k m b a d c e z", "", "m a d z")) == mixed_order
}

test "only the drag with zones keeps a pinned item's saved place" {
  arrangement = arranged("a b c", "- / c / - / - / -", "a b c")
  expect shown(arrangement) == "- / c / a b / - / -"
  expect reorder_in_zones(arrangement, words("c a b")) == words("a b c")

  // The drag without zones can't tell that c is only first because it's pinned.
  expect reorder_view(arrangement.order, words("c a b")) == words("c a b")
}

test "visible keys trade places within their own zone, and the rest keep their indexes" {
  expect dragged("k m a b c d e z") == "z c a P m e d b k"
  expect shown(five_zones("z c a P m e d b k")) == "k m / a b / c d / e / z"
  expect dragged("m c d z") == "z c b P m e d a k"
}

test "keys that are pinned at the end can be dragged too" {
  arrangement = arranged("a x y", "- / - / - / x y / -", "x a y")
  expect reorder_in_zones(arrangement, words("a y x")) == words("y a x")
}

test "a drag with zones doesn't change the arrangement" {
  arrangement = arranged("a b c d", "", "")
  expect reorder_in_zones(arrangement, words("b a")) == words("b a c d")
  expect reorder_in_zones(arrangement, words("d c")) == words("a b d c")
  expect reorder_in_zones(arranged("a b c d", "", "b a c d"), words("d c")) == words("b a d c")
}

test "a drag among pinned items lasts once they're unpinned" {
  pinned = arranged("a b c d", "- / a d / - / - / -", "a b c d")
  expect shown(pinned) == "- / a d / b c / - / -"
  expect reorder_in_zones(pinned, words("d a b c")) == words("d b c a")
  expect shown(arranged("a b c d", "", "d b c a")) == "- / - / d b c a / - / -"
}

test "a key can't be dragged out of its zone" {
  expect dragged("k d b") fails ZoneError.zone_out_of_order(2)
  expect dragged("b k") fails ZoneError.zone_out_of_order(1)
  expect dragged("z k") fails ZoneError.zone_out_of_order(1)
}

test "locked keys can't be dragged past each other" {
  expect dragged("m k b") fails ZoneError.locked_out_of_order(1)

  at_end = arranged("x y z a", "- / - / - / - / x y z", "z y x a")
  expect reorder_in_zones(at_end, words("a x z")) == words("z y x a")
  expect reorder_in_zones(at_end, words("a z x")) fails ZoneError.locked_out_of_order(2)
}

test "an absent key has no zone" { expect dragged("P") fails ZoneError.no_zone(0) }

test "an earlier kind of mistake is reported first, even at a later index" {
  expect dragged("m k d b") fails ZoneError.zone_out_of_order(3)
  expect dragged("d b P") fails ZoneError.no_zone(2)
  expect dragged("P Q") fails ViewError.not_in_order(1)
  expect dragged("d d P") fails ViewError.repeated_in_view(1)
}

test "a key that was saved twice doesn't stop a drag" {
  expect reorder_in_zones(arranged("a b", "", "a b a"), words("b a")) == words("b a")
}

test "a refusal by the zones says where the problem is" {
  expect "{ZoneError.no_zone(2)}"
    == "the view's key at index 2 is no current item's, so it has no zone"
  expect "{ZoneError.zone_out_of_order(3)}"
    == "the view's key at index 3 follows a key of a later zone"
  expect "{ZoneError.locked_out_of_order(1)}"
    == "the view's locked key at index 1 is out of its default order"
}

// Examples of tables with pinned and locked columns.
import saved_order { DuplicateKey, Placement, Zone, ZonedArrangement, arrange, arrange_in_zones }

// Each word stands for an item and for its key. `zones` has the words of each zone, between
// slashes.
fn arranged(
  items: Str,
  zones: Str,
  saved: Str,
  newcomers: Placement = :after_neighbor,
) -> ZonedArrangement<Text, Text> {
  arrange_in_zones(
    words(items),
    word => word,
    word => zone_in(zones, word),
    words(saved),
    newcomers,
  )
}

fn words(text: Str) -> List<Text> { text.words().map(word => copy word) }

fn zone_in(zones: Str, word: Str) -> Zone {
  index = zones.split('/').list().find_where(part => part.words().has(word)) else return :free
  Zone.all[index]
}

fn shown(arrangement: ZonedArrangement<Text, Text>) -> Text {
  parts = Zone.all.map(zone => arrangement.items_in(zone).join(" "))
  expect arrangement.items() == words(parts.join(" "))
  parts.map(part => if part.is_empty() { "-" } else { part[..] }).join(" / ")
}

test "a newcomer that's placed first or last stays inside the locked columns" {
  items = "check name date size actions"
  zones = "check / - / - / - / actions"
  first = arranged(items, zones, "check size name actions", :first)
  expect shown(first) == "check / - / date size name / - / actions"
  expect first.order == words("date check size name actions")

  last = arranged(items, zones, "check size name actions", :last)
  expect shown(last) == "check / - / size name date / - / actions"
  expect last.order == words("check size name actions date")
}

test "a new locked column only follows its neighbor in the order" {
  arrangement = arranged("name date size actions", "- / - / - / - / actions", "size name date")
  expect shown(arrangement) == "- / - / size name date / - / actions"
  expect arrangement.order == words("size actions name date")
}

test "a newcomer's neighbor may be in another zone" {
  arrangement = arranged("a n b c", "- / a / - / - / -", "b a c")
  expect shown(arrangement) == "- / a / b n c / - / -"
  expect arrangement.order == words("b a n c")
}

// P is absent.
const mixed_order = "z d b P m e c a k"

fn five_zones(saved: Str) -> ZonedArrangement<Text, Text> {
  arranged("k m a b c d e z", "k m / a b / c d / e / z", saved)
}

test "locked zones follow the default order, and the others follow the saved one" {
  expect shown(five_zones(mixed_order)) == "k m / b a / d c / e / z"
  expect five_zones(mixed_order).order == words(mixed_order)
}

test "items that are freed go back to their saved places" {
  order = five_zones(mixed_order).order.join(" ")
  expect shown(arranged("k m a b c d e z", "", order)) == "- / - / z d b m e c a k / - / -"
}

test "with no items, every zone is empty and the saved order is kept" {
  arrangement = arranged("", "", "b a", each(Placement.all))
  expect shown(arrangement) == "- / - / - / - / -"
  expect arrangement.order == words("b a")
}

test "two items with the same key are refused, even in different zones" {
  items: List<(Int, Zone)> = [(7, :free), (8, :locked_start), (9, :free), (8, :pinned_end)]
  expect arrange_in_zones(items, item => item.0, item => item.1, []) fails DuplicateKey {
    first: 1,
    second: 3,
  }
}

test "with zones too, newcomers follow their neighbors unless the caller says otherwise" {
  expect arrange_in_zones([1, 2, 3], number => number, _ => :free, [1, 3]).items() == [1, 2, 3]
}

test "the key and zone functions are each called once for each item" {
  var keyed = List<Int>(), zoned = List<Int>()
  _ = arrange_in_zones(
    [1, 2, 3],
    number => {
      keyed.push(number)
      number
    },
    number => {
      zoned.push(number)
      Zone.all[number]
    },
    [3, 9, 1],
  )
  expect keyed == [1, 2, 3]
  expect zoned == [1, 2, 3]
}

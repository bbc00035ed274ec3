// The notation that the examples are written in.
// - A list is words with spaces between them, and each word stands for an item and for its key.
// - Renames are written as "name>title check>pick".
// - Zones are written from first to last, as in "check / name / - / - / actions", where - is an
//   empty zone. An item that's in none of them is free.
import saved_order {
  Placement, Zone, ZonedArrangement, arrange, arrange_in_zones, reorder_in_zones, reorder_view,
}

// Returns what's shown and the order to save, and checks that applying that order again, with the
// same renames, changes nothing.
pub fn arranged(
  items: Str,
  saved: Str,
  newcomers: Placement = :after_neighbor,
  renames: Str = "",
) -> (Text, Text) {
  once = arrange(words(items), word => word, words(saved), newcomers, renames_of(renames))
  expect arrange(words(items), word => word, once.order, newcomers, renames_of(renames)) == once
  (once.items.join(" "), once.order.join(" "))
}

pub fn reordered(order: Str, view: Str) -> Text {
  reorder_view(words(order), words(view)).join(" ")
}

pub type Zoned = ZonedArrangement<Text, Text>

pub fn zoned(
  items: Str,
  zones: Str,
  saved: Str,
  newcomers: Placement = :after_neighbor,
  renames: Str = "",
) -> Zoned {
  arrange_in_zones(
    words(items),
    word => word,
    word => zone_in(zones, word),
    words(saved),
    newcomers,
    renames_of(renames),
  )
}

// Returns what each zone shows, and checks that `items` gives the same.
pub fn screen(arrangement: Zoned) -> Text {
  parts = Zone.all.map(zone => arrangement.items_in(zone).join(" "))
  expect arrangement.items() == words(parts.join(" "))
  parts.map(part => if part.is_empty() { "-" } else { part[..] }).join(" / ")
}

pub fn dragged(arrangement: Zoned, view: Str) -> Text {
  reorder_in_zones(arrangement, words(view)).join(" ")
}

pub fn words(text: Str) -> List<Text> { text.words().map(word => copy word) }

fn renames_of(text: Str) -> List<(Text, Text)> {
  text.words().map(pair => {
    (old_key, new_key) = pair.cut('>')
    (copy old_key, copy (new_key else panic("a rename has two keys")))
  })
}

fn zone_in(zones: Str, word: Str) -> Zone {
  index = zones.split('/').list().find_where(part => part.words().has(word)) else return :free
  Zone.all[index]
}

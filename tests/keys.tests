// Tries other kinds of key: bytes, those that are made of several parts, borrowed text, and names
// that ignore case.
import saved_order {
  DuplicateKey, Placement, Zone, arrange, arrange_in_zones, reorder_in_zones, reorder_view,
}
import unicode
import ./model { Id }

// The calls may only ask whether two keys are equal. So if each id stands for a different key, they
// have to give the answers that they give for the ids, which against_model.tests checks.
fn expect_same_as_ids<K: Key + Copy>(
  key_of: fn(Id) -> K,
  current: [Id],
  saved: [Id],
  view: [Id],
  newcomers: Placement,
) {
  by_id = arrange(current, id => id, saved, newcomers)
  by_key = arrange(current, key_of, saved.map(key_of), newcomers)
  expect by_key.items == by_id.items
  expect by_key.order == by_id.order.map(key_of)
  expect reorder_view(by_key.order, view.map(key_of)) == reorder_view(by_id.order, view).map(key_of)

  renames = saved.map(id => (id, Id(11 - id)))
  key_renames = renames.map(((old_id, new_id)) => (key_of(old_id), key_of(new_id)))
  expect arrange(current, key_of, saved.map(key_of), newcomers, key_renames).order
    == arrange(current, id => id, saved, newcomers, renames).order.map(key_of)

  zoned_by_id = arrange_in_zones(current, id => id, zone_of, saved, newcomers)
  zoned_by_key = arrange_in_zones(current, key_of, zone_of, saved.map(key_of), newcomers)
  expect zoned_by_key.items() == zoned_by_id.items()
  expect zoned_by_key.order == by_key.order

  // Arranging by the view gives one that the zones allow.
  allowed = arrange_in_zones(current, id => id, zone_of, view).items().filter(id => view.has(id))
  expect reorder_in_zones(zoned_by_key, allowed.map(key_of))
    == reorder_in_zones(zoned_by_id, allowed).map(key_of)
}

fn zone_of(id: Id) -> Zone { Zone.all[id % 5] }

data Field { source: Text, column: Int }
type Slot = separator | action(Int) | submenu(Text, Int?)

fn slot(id: Id) -> Slot {
  match id {
    0 => :separator
    1..=5 => :action(id)
    6 => :submenu("more", none)
    else => :submenu("more", id - 7)
  }
}

test "bytes and compound keys are arranged as plain ones are" (
  keys: List<Id>,
  saved: List<Id>,
  dragged: List<Id>,
  newcomers: Placement,
) {
  current = Set.of(keys).keys()
  view = Set.of(dragged).keys().filter(id => current.has(id) or saved.has(id))

  expect_same_as_ids(id => u8(id), current, saved, view, newcomers)

  // No part of a key tells the ids apart by itself, and each list starts as the shorter ones do.
  expect_same_as_ids(id => (id / 3, id % 3), current, saved, view, newcomers)
  expect_same_as_ids(
    id => Field { source: "table {id / 3}", column: id % 3 },
    current,
    saved,
    view,
    newcomers,
  )
  expect_same_as_ids(slot, current, saved, view, newcomers)
  expect_same_as_ids(id => List.filled(id, 0), current, saved, view, newcomers)
}

test "a compound key is only repeated or found if all of its parts match" {
  cells = [(1, 2), (2, 1), (1, 1), (2, 1)]
  expect arrange(cells, cell => cell, []) fails DuplicateKey { first: 1, second: 3 }
  expect reorder_view(cells[..3], cells) fails :repeated_in_view(3)
  expect reorder_view(cells, [(2, 1)]) fails :repeated_in_order(3)
  expect reorder_view(cells, [(1, 1), (2, 2)]) fails :not_in_order(1)
}

test "keys may be borrowed from the saved text" {
  saved = "size,owner,name".split(',').list()
  arrangement = arrange("name date size".words().list(), word => word, saved)
  expect arrangement.order.join(",") == "size,owner,name,date"
}

test "with zones too, items and keys may be borrowed text" {
  saved = "size,owner,name,check".split(',').list()
  arrangement = arrange_in_zones(
    "check name size".words().list(),
    word => word,
    word => if word == "check" { :locked_start } else { :free },
    saved,
  )
  expect arrangement.items().join(" ") == "check size name"
  expect reorder_in_zones(arrangement, "check name size".words().list()).join(",")
    == "name,owner,size,check"
}

test "the keys in renames may be borrowed text" {
  saved = "size,name".split(',').list()
  items = "title size".words().list()
  arrangement = arrange(items, word => word, saved, renames: [(saved[1], items[0])])
  expect arrangement.order.join(",") == "size,title"
}

// A type with its own `equals` can't be a key, which test/loose_equality.sh checks. So to ignore
// case, the key function has to fold it.
fn folded(name: Text) -> Text { unicode.name_key(name) }

test "a name keeps its place when its case changes, and is shown as it's spelled today" {
  before: List<Text> = ["Name", "Größe", "Été"]
  first = arrange(before, folded, [])
  saved = reorder_view(first.order, before.reversed().map(folded))

  after: List<Text> = ["NAME", "größe", "ÉTÉ"]
  second = arrange(after, folded, saved, each(Placement.all))
  expect second.items == after.reversed()
  expect second.order == saved
}

test "names that differ only in case are duplicates" {
  names: List<Text> = ["Name", "size", "NAME"]
  expect arrange(names, folded, []) fails DuplicateKey { first: 0, second: 2 }
  expect arrange(names, name => name, []).items == names
}

test "saved and visible keys are compared as they are, without the key function" {
  names: List<Text> = ["Name", "Size"]
  saved: List<Text> = ["Size", "name"]
  order = arrange(names, folded, saved).order
  expect order.join(" ") == "Size name size"
  expect reorder_view(order, ["size", "Name"]) fails :not_in_order(1)
}

test "an order that was saved before keys were folded still applies once it's folded too" {
  names: List<Text> = ["Name", "Size"]
  saved: List<Text> = ["Size", "Name", "SIZE"]
  expect arrange(names, folded, saved).items == names
  expect arrange(names, folded, saved.map(folded)).items == names.reversed()
}

test "the keys in renames are compared as they are, without the key function" {
  names: List<Text> = ["Title", "Size"]
  saved: List<Text> = ["size", "name"]
  unfolded = arrange(names, folded, saved, renames: [("Name", "title"), ("name", "Title")])
  expect unfolded.order.join(" ") == "title size name"
  expect arrange(names, folded, saved, renames: [("name", "title")]).items == names.reversed()
}

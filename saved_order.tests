// Each letter stands for an item and for its key. Returns the arrangement and the order to save.
fn arranged(items: Str, saved: Str, newcomers: Placement) -> (Text, Text) {
  arrangement = arrange(items.bytes, letter => letter, saved.bytes, newcomers)
  (arrangement.items.utf8_lossy(), arrangement.order.utf8_lossy())
}

test "known items follow the saved order" {
  expect arranged("abc", "cab", each(Placement.all)) == ("cab", "cab")
}

test "with nothing saved, the default order stands" {
  expect arranged("bca", "", each(Placement.all)) == ("bca", "bca")
}

test "with no items, the saved order is kept" {
  expect arranged("", each("", "cab"), each(Placement.all)).0 == ""
  expect arranged("", "cab", each(Placement.all)).1 == "cab"
}

test "newcomers go first or last, in their default order" {
  expect arranged("aYbX", "ba", :first) == ("YXba", "YXba")
  expect arranged("aYbX", "ba", :last) == ("baYX", "baYX")
}

test "first and last are outside the absent keys too" {
  expect arranged("aX", "paq", :first) == ("Xa", "Xpaq")
  expect arranged("aX", "paq", :last) == ("aX", "paqX")
}

test "a newcomer follows its default neighbor, wherever that was moved" {
  expect arranged("aXbcY", "cba", :after_neighbor) == ("cYbaX", "cYbaX")
}

test "newcomers that are side by side stay together" {
  expect arranged("aZXYb", "ba", :after_neighbor) == ("baZXY", "baZXY")
}

test "newcomers with nothing before them go first" {
  expect arranged("YXab", "pba", :after_neighbor) == ("YXba", "YXpba")
}

test "an absent key doesn't come between a newcomer and its neighbor" {
  expect arranged("aXb", "apb", :after_neighbor) == ("aXb", "aXpb")
}

test "newcomers follow their neighbors unless the caller says otherwise" {
  expect arrange([1, 2, 3], number => number, [3, 1]).items == [3, 1, 2]
  expect arrange([1, 2, 3], number => number, [1, 3]).items == [1, 2, 3]
}

test "a newcomer that has been saved no longer follows its neighbor" {
  expect arranged("aXb", "ab", :after_neighbor) == ("aXb", "aXb")
  expect reordered("aXb", "ba") == "bXa"
  expect arranged("aXb", "bXa", :after_neighbor) == ("bXa", "bXa")
}

test "an absent item comes back to its place" {
  (shown, order) = arranged("abX", "bca", :last)
  expect shown == "baX"
  expect arranged("abcX", order, :last) == ("bcaX", "bcaX")
}

test "an absent key that the caller filters out is forgotten" {
  expect arranged("aPbc", "cPab", :after_neighbor) == ("cPab", "cPab")
  expect arranged("aPbc", "cab", :after_neighbor) == ("caPb", "caPb")
}

test "a key that was saved twice keeps its first place" {
  expect arranged("abc", "bpabcpa", each(Placement.all)) == ("bac", "bpac")
}

test "two items with the same key are refused" {
  expect arranged("abcba", each("", "cb"), each(Placement.all)) fails DuplicateKey {
    first: 1,
    second: 3,
  }

  expect "{DuplicateKey { first: 1, second: 3 }}"
    == "the items at indexes 1 and 3 have the same key"
}

data Column { id: Text, width: F64 }

test "whole items are arranged by their keys" {
  name = Column { id: "name", width: 12.5 }
  size = Column { id: "size", width: 4.0 }
  saved: List<Text> = ["size", "owner", "name"]
  arrangement = arrange([name, size], column => column.id, saved, :last)
  expect arrangement.items == [size, name]
  expect arrangement.order == saved
}

test "keys may be borrowed from the saved text" {
  saved = "size,owner,name".split(',').list()
  arrangement = arrange("name date size".words().list(), word => word, saved)
  expect arrangement.order.join(",") == "size,owner,name,date"
}

test "the key function is called once for each item" {
  var asked = List<Int>()
  _ = arrange(
    [1, 2, 3],
    number => {
      asked.push(number)
      number
    },
    [3, 9, 1],
  )
  expect asked == [1, 2, 3]
}

fn reordered(order: Str, view: Str) -> Text { reorder_view(order.bytes, view.bytes).utf8_lossy() }

test "visible keys trade places, and hidden ones keep their indexes" {
  expect reordered("aPbQRcS", "cab") == "cPaQRbS"
}

test "an item that's absent during a drag comes back to its index, and not to its neighbors" {
  (_, order) = arranged("abc", "aPbc", :after_neighbor)
  expect arranged("aPbc", reordered(order, "cab"), :after_neighbor).0 == "cPab"
}

test "a view with an absent key keeps a hidden key's index, but can move its item on the screen" {
  (shown, order) = arranged("ha", "Pha", :after_neighbor)
  expect shown == "ha"
  expect arranged("ha", reordered(order, "aP"), :after_neighbor) == ("ah", "ahP")
}

test "a drag belongs on the order that arranging returned" {
  loaded = "abc"
  (_, returned) = arranged("aXbc", loaded, :after_neighbor)
  expect reordered(returned, "ca") == "cXba"

  // The loaded order has no place for the newcomer, so it moves if it's hidden, and can't be
  // dragged.
  expect reordered(loaded, "ca") == "cba"
  expect arranged("aXbc", "cba", :after_neighbor).0 == "cbaX"
  expect reordered(loaded, "Xa") fails :not_in_order(0)
}

test "a view of everything becomes the order" { expect reordered("abc", "bca") == "bca" }

test "a view that wasn't reordered changes nothing" {
  expect reordered("abcd", each("", "c", "bd", "abcd")) == "abcd"
}

test "a view that would lose or double a key is refused" {
  expect reordered("abc", "cac") fails :repeated_in_view(2)
  expect reordered("abc", "cXa") fails :not_in_order(1)
  expect reordered("", "a") fails :not_in_order(0)
  expect reordered("abca", "ba") fails :repeated_in_order(3)
}

test "of several mistakes of one kind, the one with the lowest index is reported" {
  expect reordered("abc", "abbaa") fails :repeated_in_view(2)
  expect reordered("PPabbaa", "ab") fails :repeated_in_order(4)
  expect reordered("abc", "aYbX") fails :not_in_order(1)
}

test "a repeat in the view is reported first, then one in the order, and then a missing key" {
  expect reordered("aab", "Xabb") fails :repeated_in_view(3)
  expect reordered("aab", "Xab") fails :repeated_in_order(1)
  expect reordered("ab", "Xab") fails :not_in_order(0)
}

test "a hidden key may be repeated" { expect reordered("PaPb", "ba") == "PbPa" }

test "a refusal says where the problem is" {
  expect "{ViewError.repeated_in_view(2)}" == "the view repeats a key at index 2"
  expect "{ViewError.not_in_order(1)}" == "the view's key at index 1 isn't in the order"
  expect "{ViewError.repeated_in_order(3)}" == "the order repeats a visible key at index 3"
}

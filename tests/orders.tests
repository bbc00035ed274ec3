// Examples of arranging and dragging, with no zones or renames.
import saved_order { DuplicateKey, Placement, ViewError, arrange }
import ./notation { arranged, reordered }

test "known items follow the saved order" {
  expect arranged("a b c", "c a b", each(Placement.all)) == ("c a b", "c a b")
}

test "with nothing saved, the default order stands" {
  expect arranged("b c a", "", each(Placement.all)) == ("b c a", "b c a")
}

test "with no items, the saved order is kept" {
  expect arranged("", each("", "c a b"), each(Placement.all)).0 == ""
  expect arranged("", "c a b", each(Placement.all)).1 == "c a b"
}

test "newcomers go first or last, in their default order" {
  expect arranged("a Y b X", "b a", :first) == ("Y X b a", "Y X b a")
  expect arranged("a Y b X", "b a", :last) == ("b a Y X", "b a Y X")
}

test "first and last are outside the absent keys too" {
  expect arranged("a X", "p a q", :first) == ("X a", "X p a q")
  expect arranged("a X", "p a q", :last) == ("a X", "p a q X")
}

test "a newcomer follows its default neighbor, wherever that was moved" {
  expect arranged("a X b c Y", "c b a") == ("c Y b a X", "c Y b a X")
}

test "newcomers that are side by side stay together" {
  expect arranged("a Z X Y b", "b a") == ("b a Z X Y", "b a Z X Y")
}

test "newcomers with nothing before them go first" {
  expect arranged("Y X a b", "p b a") == ("Y X b a", "Y X p b a")
}

test "an absent key doesn't come between a newcomer and its neighbor" {
  expect arranged("a X b", "a p b") == ("a X b", "a X p b")
}

test "newcomers follow their neighbors unless the caller says otherwise" {
  expect arrange([1, 2, 3], number => number, [3, 1]).items == [3, 1, 2]
  expect arrange([1, 2, 3], number => number, [1, 3]).items == [1, 2, 3]
}

test "a newcomer that has been saved no longer follows its neighbor" {
  expect arranged("a X b", "a b") == ("a X b", "a X b")
  expect reordered("a X b", "b a") == "b X a"
  expect arranged("a X b", "b X a") == ("b X a", "b X a")
}

test "an absent item comes back to its place" {
  (shown, order) = arranged("a b X", "b c a", :last)
  expect shown == "b a X"
  expect arranged("a b c X", order, :last) == ("b c a X", "b c a X")
}

test "an absent key that the caller filters out is forgotten" {
  expect arranged("a P b c", "c P a b") == ("c P a b", "c P a b")
  expect arranged("a P b c", "c a b") == ("c a P b", "c a P b")
}

test "a key that was saved twice keeps its first place" {
  expect arranged("a b c", "b p a b c p a", each(Placement.all)) == ("b a c", "b p a c")
}

test "two items with the same key are refused" {
  expect arranged("a b c b a", each("", "c b"), each(Placement.all)) fails DuplicateKey {
    first: 1,
    second: 3,
  }

  expect "{DuplicateKey { first: 1, second: 3 }}"
    == "the items at indexes 1 and 3 have the same key"
}

data Column { id: Text, width: F64 }

test "whole items are arranged by their keys" {
  name = Column { id: "name", width: 12.5 }
  size = Column { id: "size", width: 4.0 }
  saved: List<Text> = ["size", "owner", "name"]
  arrangement = arrange([name, size], column => column.id, saved, :last)
  expect arrangement.items == [size, name]
  expect arrangement.order == saved
}

test "the key function is called once for each item" {
  var asked = List<Int>()
  _ = arrange(
    [1, 2, 3],
    number => {
      asked.push(number)
      number
    },
    [3, 9, 1],
  )
  expect asked == [1, 2, 3]
}

test "visible keys trade places, and hidden ones keep their indexes" {
  expect reordered("a P b Q R c S", "c a b") == "c P a Q R b S"
}

test "an item that's absent during a drag comes back to its index, and not to its neighbors" {
  (_, order) = arranged("a b c", "a P b c")
  expect arranged("a P b c", reordered(order, "c a b")).0 == "c P a b"
}

test "a view with an absent key keeps a hidden key's index, but can move its item on the screen" {
  (shown, order) = arranged("h a", "P h a")
  expect shown == "h a"
  expect arranged("h a", reordered(order, "a P")) == ("a h", "a h P")
}

test "a drag belongs on the order that arranging returned" {
  loaded = "a b c"
  (_, returned) = arranged("a X b c", loaded)
  expect reordered(returned, "c a") == "c X b a"

  // The loaded order has no place for the newcomer, so it moves if it's hidden, and can't be
  // dragged.
  expect reordered(loaded, "c a") == "c b a"
  expect arranged("a X b c", "c b a").0 == "c b a X"
  expect reordered(loaded, "X a") fails :not_in_order(0)
}

test "a view of everything becomes the order" { expect reordered("a b c", "b c a") == "b c a" }

test "a view that wasn't reordered changes nothing" {
  expect reordered("a b c d", each("", "c", "b d", "a b c d")) == "a b c d"
}

test "a view that would lose or double a key is refused" {
  expect reordered("a b c", "c a c") fails :repeated_in_view(2)
  expect reordered("a b c", "c X a") fails :not_in_order(1)
  expect reordered("", "a") fails :not_in_order(0)
  expect reordered("a b c a", "b a") fails :repeated_in_order(3)
}

test "of several mistakes of one kind, the one with the lowest index is reported" {
  expect reordered("a b c", "a b b a a") fails :repeated_in_view(2)
  expect reordered("P P a b b a a", "a b") fails :repeated_in_order(4)
  expect reordered("a b c", "a Y b X") fails :not_in_order(1)
}

test "a repeat in the view is reported first, then one in the order, and then a missing key" {
  expect reordered("a a b", "X a b b") fails :repeated_in_view(3)
  expect reordered("a a b", "X a b") fails :repeated_in_order(1)
  expect reordered("a b", "X a b") fails :not_in_order(0)
}

test "a hidden key may be repeated" { expect reordered("P a P b", "b a") == "P b P a" }

test "a refusal says where the problem is" {
  expect "{ViewError.repeated_in_view(2)}" == "the view repeats a key at index 2"
  expect "{ViewError.not_in_order(1)}" == "the view's key at index 1 isn't in the order"
  expect "{ViewError.repeated_in_order(3)}" == "the order repeats a visible key at index 3"
}

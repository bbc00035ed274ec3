// Examples of updates that change an item's key.
import saved_order { DuplicateKey, Placement, ViewError, ZoneError }
import ./notation { arranged, dragged, reordered, screen, words, zoned }

test "a renamed item takes its old key's place, wherever newcomers go" {
  expect arranged("title date size", "size date name", each(Placement.all), "name>title")
    == ("size date title", "size date title")
}

test "a renamed item may be a newcomer's neighbor" {
  expect arranged("title note date size", "size name P date", renames: "name>title")
    == ("size title note date", "size title note P date")
  expect arranged("title note date size", "size name P date", :first, "name>title")
    == ("note size title date", "note size title P date")
}

test "while a renamed item is absent, its old key keeps the place" {
  (shown, order) = arranged("date size", "size name date", renames: "name>title")
  expect (shown, order) == ("size date", "size name date")
  expect arranged("title date size", order, renames: "name>title")
    == ("size title date", "size title date")
}

test "an item whose old key wasn't saved is a newcomer" {
  expect arranged("title date size", "size date", renames: "name>title").1 == "title size date"
}

test "an old key that was saved twice gives up its first place, and leaves the order" {
  expect arranged("title date size", "size name date name", renames: "name>title").1
    == "size title date"
}

test "renames don't chain" {
  expect arranged("heading date size", "size name date", renames: "name>title title>heading")
    == ("heading size date", "heading size name date")
  expect arranged("heading date size", "size name date", renames: "title>heading name>heading")
    == ("size heading date", "size heading date")
  expect arranged("heading title size", "size name", renames: "name>title title>heading").1
    == "heading size title"
}

test "of two renames to one item, the first places it" {
  expect arranged("full age", "family age given", renames: "given>full family>full")
    == ("age full", "family age full")
}

test "of two renames from one key, the first gets its place" {
  expect arranged("given family age", "age full", renames: "full>family full>given")
    == ("given age family", "given age family")
}

test "a rename that's skipped uses up neither its place nor its item" {
  expect arranged("x y c", "c b a", renames: "a>x b>x a>y b>y").1 == "c y x"
  expect arranged("x c", "c a", renames: "a>P Q>x a>x").1 == "c x"
}

test "a key that's left over from an earlier update wins only if its rename is listed first" {
  expect arranged("name age", "family age full", renames: "full>name given>name family>name").0
    == "age name"
  expect arranged("name age", "family age full", renames: "given>name family>name full>name").0
    == "name age"
}

test "an item that's saved under its new key stays there" {
  saved = each("name size title", "title size name")
  expect arranged("title size", saved, each(Placement.all), "name>title").1 == saved
}

test "an item that still has the old key keeps its place" {
  expect arranged("title name date size", "size name date", :last, "name>title").1
    == "size name date title"
}

test "once an older release has saved, each release keeps its own place for a renamed item" {
  (newer, older) = ("title date size", "name date size")
  expect arranged(newer, "size name date", renames: "name>title")
    == ("size title date", "size title date")

  // The older release takes the item for a newcomer, and the user drags "date" there.
  (shown, order) = arranged(older, "size title date")
  expect (shown, order) == ("name size date", "name size title date")
  saved = reordered(order, "name date size")
  expect saved == "name date title size"

  expect arranged(newer, saved, renames: "name>title") == ("date title size", saved)
  expect arranged(older, saved) == ("name date size", saved)
}

test "a rename that ships after the change of key doesn't bring the place back" {
  (shown, order) = arranged("title date size", "size date name")
  expect (shown, order) == ("title size date", "title size date name")
  expect arranged("title date size", order, renames: "name>title") == (shown, order)
}

test "an item that's renamed to a removed item's key gets that item's place" {
  expect arranged("title date size", "title size date name", renames: "name>title")
    == ("title size date", "title size date name")
}

test "a key can't be passed from one item to another, whichever rename is listed first" {
  renames = each("name>title title>label", "title>label name>title")
  expect arranged("label title size", "size title name", renames: renames)
    == ("label size title", "label size title name")
}

test "renaming a key to itself, or swapping two, does nothing" {
  expect arranged("a b c", "c b a", each(Placement.all), each("a>a", "a>b b>a")).1 == "c b a"
}

test "two items with the same new key are refused" {
  expect arranged("title size title", "name", renames: "name>title") fails DuplicateKey {
    first: 0,
    second: 2,
  }
}

test "locked and pinned items are renamed too, and a drag only knows their new keys" {
  arrangement = zoned(
    "pick title date size actions",
    "pick / title date / - / - / actions",
    "size date check name actions",
    renames: "check>pick name>title",
  )
  expect screen(arrangement) == "pick / date title / size / - / actions"
  expect arrangement.order == words("size date pick title actions")
  expect dragged(arrangement, "pick title date size actions") == "size title pick date actions"
  expect dragged(arrangement, "name") fails ViewError.not_in_order(0)
}

test "an item that's renamed while it's pinned keeps its saved place" {
  items = "title date size"
  pinned = zoned(items, "- / - / - / title / -", "size name date", renames: "name>title")
  expect screen(pinned) == "- / - / size date / title / -"
  expect pinned.order == words("size title date")

  freed = zoned(items, "", "size title date", renames: "name>title")
  expect screen(freed) == "- / - / size title date / - / -"
}

test "locks, a rename, a newcomer and an absent key work together" {
  arrangement = zoned("k title new m", "k m / - / - / - / -", "m P name k", :last, "name>title")
  expect screen(arrangement) == "k m / - / title new / - / -"
  expect arrangement.order == words("m P title k new")
  expect dragged(arrangement, "k m new title") == "m P new k title"
  expect dragged(arrangement, "m k new title") fails ZoneError.locked_out_of_order(1)
}

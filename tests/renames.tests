// Examples of updates that change an item's key.
import saved_order {
  DuplicateKey, Placement, ViewError, Zone, ZoneError, arrange, arrange_in_zones, reorder_in_zones,
  reorder_view,
}

fn words(text: Str) -> List<Text> { text.words().map(word => copy word) }

// Reads renames such as "name>title check>pick".
fn renames_of(text: Str) -> List<(Text, Text)> {
  text.words().map(pair => {
    (old_key, new_key) = pair.cut('>')
    (copy old_key, copy (new_key else panic("a rename has two keys")))
  })
}

// Each word stands for an item and for its key. Returns what's shown and the order to save, and
// checks that applying that order again, with the same renames, changes nothing.
fn arranged(
  items: Str,
  saved: Str,
  renames: Str,
  newcomers: Placement = :after_neighbor,
) -> (Text, Text) {
  once = arrange(words(items), word => word, words(saved), newcomers, renames_of(renames))
  expect arrange(words(items), word => word, once.order, newcomers, renames_of(renames)) == once
  (once.items.join(" "), once.order.join(" "))
}

test "a renamed item takes its old key's place, wherever newcomers go" {
  expect arranged("title date size", "size date name", "name>title", each(Placement.all))
    == ("size date title", "size date title")
}

test "a renamed item may be a newcomer's neighbor" {
  expect arranged("title note date size", "size name P date", "name>title")
    == ("size title note date", "size title note P date")
  expect arranged("title note date size", "size name P date", "name>title", :first)
    == ("note size title date", "note size title P date")
}

test "while a renamed item is absent, its old key keeps the place" {
  (shown, order) = arranged("date size", "size name date", "name>title")
  expect (shown, order) == ("size date", "size name date")
  expect arranged("title date size", order, "name>title") == ("size title date", "size title date")
}

test "an item whose old key wasn't saved is a newcomer" {
  expect arranged("title date size", "size date", "name>title").1 == "title size date"
}

test "an old key that was saved twice gives up its first place, and leaves the order" {
  expect arranged("title date size", "size name date name", "name>title").1 == "size title date"
}

test "renames don't chain" {
  expect arranged("heading date size", "size name date", "name>title title>heading")
    == ("heading size date", "heading size name date")
  expect arranged("heading date size", "size name date", "title>heading name>heading")
    == ("size heading date", "size heading date")
  expect arranged("heading title size", "size name", "name>title title>heading").1
    == "heading size title"
}

test "of two renames to one item, the first places it" {
  expect arranged("full age", "family age given", "given>full family>full")
    == ("age full", "family age full")
}

test "of two renames from one key, the first gets its place" {
  expect arranged("given family age", "age full", "full>family full>given")
    == ("given age family", "given age family")
}

test "a rename that's skipped uses up neither its place nor its item" {
  expect arranged("x y c", "c b a", "a>x b>x a>y b>y").1 == "c y x"
  expect arranged("x c", "c a", "a>P Q>x a>x").1 == "c x"
}

test "a key that's left over from an earlier update wins only if its rename is listed first" {
  expect arranged("name age", "family age full", "full>name given>name family>name").0 == "age name"
  expect arranged("name age", "family age full", "given>name family>name full>name").0 == "name age"
}

test "an item that's saved under its new key stays there" {
  saved = each("name size title", "title size name")
  expect arranged("title size", saved, "name>title", each(Placement.all)).1 == saved
}

test "an item that still has the old key keeps its place" {
  expect arranged("title name date size", "size name date", "name>title", :last).1
    == "size name date title"
}

test "once an older release has saved, each release keeps its own place for a renamed item" {
  (newer, older) = ("title date size", "name date size")
  expect arranged(newer, "size name date", "name>title") == ("size title date", "size title date")

  // The older release takes the item for a newcomer, and the user drags "date" there.
  (shown, order) = arranged(older, "size title date", "")
  expect (shown, order) == ("name size date", "name size title date")
  dragged = reorder_view(words(order), words("name date size")).join(" ")
  expect dragged == "name date title size"

  expect arranged(newer, dragged, "name>title") == ("date title size", dragged)
  expect arranged(older, dragged, "") == ("name date size", dragged)
}

test "a rename that ships after the change of key doesn't bring the place back" {
  (shown, order) = arranged("title date size", "size date name", "")
  expect (shown, order) == ("title size date", "title size date name")
  expect arranged("title date size", order, "name>title") == (shown, order)
}

test "an item that's renamed to a removed item's key gets that item's place" {
  expect arranged("title date size", "title size date name", "name>title")
    == ("title size date", "title size date name")
}

test "a key can't be passed from one item to another, whichever rename is listed first" {
  renames = each("name>title title>label", "title>label name>title")
  expect arranged("label title size", "size title name", renames)
    == ("label size title", "label size title name")
}

test "renaming a key to itself, or swapping two, does nothing" {
  expect arranged("a b c", "c b a", each("a>a", "a>b b>a"), each(Placement.all)).1 == "c b a"
}

test "two items with the same new key are refused" {
  expect arranged("title size title", "name", "name>title") fails DuplicateKey {
    first: 0,
    second: 2,
  }
}

table zone_of(column: Str) -> Zone {
  "pick"            => :locked_start
  "title" or "date" => :pinned_start
  "actions"         => :locked_end
  else              => :free
}

test "locked and pinned items are renamed too, and a drag only knows their new keys" {
  arrangement = arrange_in_zones(
    words("pick title date size actions"),
    word => word,
    word => zone_of(word),
    words("size date check name actions"),
    renames: renames_of("check>pick name>title"),
  )
  expect Zone.all.map(zone => arrangement.items_in(zone).join(" ")).join("/")
    == "pick/date title/size//actions"
  expect arrangement.order == words("size date pick title actions")
  expect reorder_in_zones(arrangement, words("pick title date size actions"))
    == words("size title pick date actions")
  expect reorder_in_zones(arrangement, words("name")) fails ViewError.not_in_order(0)
}

test "an item that's renamed while it's pinned keeps its saved place" {
  items = words("title date size")
  renames = renames_of("name>title")
  pinned = arrange_in_zones(
    items,
    word => word,
    word => if word == "title" { :pinned_end } else { :free },
    words("size name date"),
    renames: renames,
  )
  expect pinned.items() == words("size date title")
  expect pinned.order == words("size title date")

  freed = arrange_in_zones(items, word => word, _ => :free, pinned.order, renames: renames)
  expect freed.items() == words("size title date")
}

test "locks, a rename, a newcomer and an absent key work together" {
  arrangement = arrange_in_zones(
    words("k title new m"),
    word => word,
    word => if word is "k" | "m" { :locked_start } else { :free },
    words("m P name k"),
    :last,
    renames_of("name>title"),
  )
  expect arrangement.items() == words("k m title new")
  expect arrangement.order == words("m P title k new")
  expect reorder_in_zones(arrangement, words("k m new title")) == words("m P new k title")
  expect reorder_in_zones(arrangement, words("m k new title")) fails ZoneError.locked_out_of_order(
    1
  )
}

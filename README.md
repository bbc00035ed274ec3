# saved_order
This Stet package arranges today's items by an order that was saved earlier. People rearrange their menus and columns, and then an update adds some entries and removes others. The package keeps their order, puts newcomers beside their natural neighbors, and remembers the places of items that are absent for a while. Items can also be [pinned or locked](#pinning-and-locking) at either end, and keep their places when their [keys are renamed](#renaming-a-key).

## Getting started
Add the package to your project with `stet add PATH_TO_THIS_FOLDER local/saved_order`.

Call `arrange` with your items in their default order, a function that gives each item's key, and the keys that you saved last time. It returns the items to show and the order to save. When your user drags something, `reorder_view` gives you the next order to save.

```stet
import local/saved_order { arrange, reorder_view }

data Column { id: Text, width: Int }

fn main() {
  // Today's columns, in their default order. "date" is new, and "owner" is absent.
  columns = [
    Column { id: "name", width: 30 },
    Column { id: "date", width: 10 },
    Column { id: "size", width: 8 },
  ]

  saved: List<Text> = ["size", "owner", "name"]

  arrangement = arrange(columns, column => column.id, saved)
  Console.print(arrangement.items.map(column => column.id).join(" "))  // size name date
  Console.print(arrangement.order.join(" "))  // size owner name date

  // A filter shows just "size" and "date", and the user drags "date" to the front.
  to_save = reorder_view(arrangement.order, ["date", "size"])
  Console.print(to_save.join(" "))  // date owner name size
}
```

Storing the order is up to you. If there's none yet, start with `[]`. To store it as text, copy `store` and `load` from [the table example](#a-table-with-zones), which work for any Text keys. demo/main.stet is a longer example, which follows a menu through two updates and then locks an entry.

Each call takes time in proportion to its input. For a million Int keys that's about a tenth of a second, or up to half a second for a million renames or a drag with zones.

## Arranging
**`arrange(items, key, saved, newcomers = :after_neighbor, renames = [])`** returns `items`, which are copies of yours in the order to show, and `order`, which is the updated list of keys to save. If `saved` repeats a key, its first place counts. The keys of absent items stay in `order` for good, so to forget one, filter it out before you save.

| `newcomers` | Where the items go that `saved` doesn't mention |
|-|-|
| `:after_neighbor` | Each goes right after the item that's before it in the default order, or first if there's none. |
| `:first` | Before all the saved keys, in their default order. |
| `:last` | After all the saved keys, in their default order. |

The call fails with `DuplicateKey` if two items have the same key. Its `second` is the lowest index whose key is also earlier, and `first` is that earlier index.

## Dragging
**`reorder_view(order, view)`** returns the order to save after a drag on a screen without zones. `view` is the visible keys in their new order. They trade places among themselves, and every other key keeps its index. So an absent item can come back between new neighbors. With a P b c saved and P absent, dragging c to the front gives c P a b.

Pass the `order` that `arrange` returned, since the one that you loaded has no places for the newcomers. Put only current items' keys in the view. The call also accepts an absent item's key if the order has it, and hidden items can then move on the screen.

It fails with a `ViewError` unless each visible key is in both lists exactly once. If there are several mistakes, it reports the first of these that applies, at the lowest index where it does.

| `ViewError` | The mistake |
|-|-|
| `:repeated_in_view(index)` | `view[index]` is also earlier in the view. |
| `:repeated_in_order(index)` | `order[index]` is visible, and is also earlier in the order. |
| `:not_in_order(index)` | `view[index]` isn't in the order. |

## Choosing keys
A key can be of any copyable type that a Map accepts, such as a Text, a tuple or a record. A type with its own `equals` isn't one, so it doesn't compile.

To ignore case, fold it in the key function, as in `column => unicode.name_key(column.id)`. That function is only applied to the items, so the keys in `saved`, `renames` and `view` have to be folded already. If you start folding later, fold the stored order too, or its items count as new.

A key of a recursive type, such as `type Trail = root | child(Trail, Int)`, is accepted, but one that's nested deeply enough makes the call panic as it's hashed or compared. Your build checks the package's indexes and sums again for your own types, but not the stack. To have every panic ruled out for your types and key function, write `must not panic` in the file that makes the calls. A release then refuses such a key, and you can use a list in its place.

## Pinning and locking
Zones keep some items at either end, whatever was saved. Each item is in one of five zones, and the screen shows those one after another. Your user can drag an item within a pinned or free zone, but can't drag a locked one.

| `Zone`, from first to last | Its items follow |
|-|-|
| `:locked_start` | The default order, whatever was saved. |
| `:pinned_start` | The updated order. |
| `:free` | The updated order. |
| `:pinned_end` | The updated order. |
| `:locked_end` | The default order, whatever was saved. |

Zones aren't saved and may differ on every call, so an item that's unpinned goes back to its saved place.

**Every drag on a screen with zones has to go through `reorder_in_zones`,** so replace your calls of `reorder_view` when you adopt them. `reorder_view` is only given keys, and can't know about zones. It saves pinned and locked items where the screen shows them, with no failure, and the places that your user had chosen are lost. With a b c saved and c pinned at the start, the screen shows c a b. `reorder_view` saves that, so c stays first once it's unpinned, where `reorder_in_zones` keeps a b c.

### A table with zones
Here the checkbox is always first and the actions always last, and the user has frozen the name at the start.

```stet
import json
import local/saved_order { Zone, arrange_in_zones, reorder_in_zones }

data Column { id: Text, zone: Zone = :free }

fn ids(columns: [Column]) -> Text { columns.map(column => column.id).join(" ") }

// A key can hold any text, even a separator, and JSON brings each one back exactly.
fn store(order: [Text]) -> Text { json.encode(order) }

// This fails if the text isn't a JSON list of keys.
fn load(stored: Str) -> List<Text> { json.decode<List<Text>>(stored) }

fn main() {
  // Today's columns, in their default order. "date" is new.
  columns = [
    Column { id: "check", zone: :locked_start },
    Column { id: "name", zone: :pinned_start },
    Column { id: "date" },
    Column { id: "size" },
    Column { id: "actions", zone: :locked_end },
  ]

  // Load the order from wherever you keep it. If there's none yet, start with `[]`.
  var stored: Text = `["check","size","name","actions"]`
  saved = load(stored)

  arrangement = arrange_in_zones(columns, column => column.id, column => column.zone, saved)
  Console.print(ids(arrangement.items()))  // check name size date actions
  Console.print(ids(arrangement.items_in(:free)))  // size date

  // The user drags "date" in front of "size". Save the result, and not the view itself.
  to_save = reorder_in_zones(arrangement, ["check", "name", "date", "size", "actions"])
  stored = store(to_save)
  Console.print(stored)  // ["check","date","name","size","actions"]

  // Arrange again, both to draw the table and to be ready for the next drag.
  redrawn = arrange_in_zones(columns, column => column.id, column => column.zone, to_save)
  Console.print(ids(redrawn.items()))  // check name date size actions
}
```

### The calls for zones
**`arrange_in_zones(items, key, zone, saved, newcomers = :after_neighbor, renames = [])`** also asks `zone` for each item's `Zone`. In its result, `items()` is all the items to show, zone by zone, and `items_in(zone)` is those of one zone. Its `order` and its failure are exactly `arrange`'s.

**`reorder_in_zones(arrangement, view)`** returns the order to save after a drag in what `arrange_in_zones` returned. `view` is the visible keys as they now stand on the screen, from any of the zones. Those of each pinned or free zone trade places among themselves, and locked, hidden and absent keys keep their indexes. The arrangement doesn't change, so arrange by the result before the next drag, or that drag can undo this one.

It fails with the `ViewError` that `reorder_view` would give for the arrangement's order, which never repeats a key. If there's none, it fails with the first of these that applies, at the lowest index where it does.

| `ZoneError` | The mistake |
|-|-|
| `:no_zone(index)` | `view[index]` is no current item's key. |
| `:zone_out_of_order(index)` | The zone of `view[index]` comes before that of the key just before it. |
| `:locked_out_of_order(index)` | `view[index]` is locked, and the key just before it is in the same zone but later in the default order. |

## Renaming a key
When an update changes an item's key, add `(old_key, new_key)` to `renames`, and the item keeps its place. Pass the same list on every call, since you can't tell how old a saved order is.

If the old key is saved and the new key is a current item's, the new key takes the old one's place in `order`, and that item isn't a newcomer. Any other rename does nothing, so while a renamed item is absent, its old key keeps the place. There are three more rules.
- A rename never moves an item that's saved under its own key, since a saved order can't say which of two keys is the fresher. So it also does nothing if its new key is saved already, or if its old key is still a current item's. Don't swap keys, or give an old key to another item.
- Renames don't chain. For a key that changed twice, pair each old key with today's.
- Renames are taken in the list's order, and one is skipped if an earlier one has given away its place or placed its item. List the newest first. An order can hold several of an item's old keys, so if an older rename comes first, the item can move.

**Before you rename a key, know the limits.** They follow from the first of those rules. In each, your user can lose the place that they chose, and no call fails to tell you.
- **An older release takes a renamed item for a newcomer.** That happens when a user goes back a release, or shares the order with a device that hasn't updated. Once the older release has saved, the order has both keys, and each release keeps its own place for that item. Moving it in one doesn't carry over to the other.
- **A rename has to ship with the change of key.** A release that changes the key without it saves the item as a newcomer, and listing the rename afterward can't bring the place back.
- **The new key has to be one that no item has ever had.** An order keeps the keys of items that were removed long ago, and an item that's given one of those jumps to the removed item's place.

```stet
import local/saved_order { arrange }

// Each is an old key and then today's. Add new ones at the front, in the release that changes the
// key, and choose a key that no item has ever had.
const renames: List<(Text, Text)> = [("name", "title")]

fn main() {
  columns: List<Text> = ["title", "date", "size"]
  saved: List<Text> = ["size", "name", "date"]

  arrangement = arrange(columns, id => id, saved, renames: renames)
  Console.print(arrangement.items.join(" "))  // size title date
  Console.print(arrangement.order.join(" "))  // size title date
}
```

## What's proved
Each call's own claims are beside its code. The lines that are marked as laws are proved in laws/, and most of those are about several calls in a row. Every line holds for any list of renames, unless it says otherwise.

### For arranging
- Every current item appears exactly once, and nothing else does. Without zones, the items are shown in the updated order.
- Once any renames are applied, the updated order has each saved or current key once, and no others. The saved keys keep their saved order, whether or not their items are present.
- Newcomers go where the `newcomers` table says.
- Applying the updated order again changes nothing. With zones, it changes neither the order nor the keys that each zone shows (a law).

### For dragging without zones
- `reorder_view` leaves every hidden key at its index, puts the visible keys in the chosen order, and loses or doubles no key.
- After a drag whose view names only current items, arranging the same items by the result shows the view as it was left, and each hidden item at the position that it had (a law).
- Saved items keep their order among themselves through any number of updates and such drags, even if they're absent for a while. That leaves out an item that was visible in a drag, or whose key was a rename's old key (a law).

### For zones
- The order to save is exactly the one without zones. The items are shown zone by zone, each in its own zone, in the order that the `Zone` table gives.
- Whatever order was saved, no item is shown before one of an earlier zone, and each locked zone is in its default order (a law).
- A drag gives the visible keys of each pinned or free zone the chosen order, in the places that they had between them. Locked, hidden and absent keys keep their indexes, and no key is lost or doubled.
- A view that's written back just as it was shown, with any items hidden, is accepted and leaves the order as it was (a law).
- After any drag that's accepted, arranging the same items with the same zones shows the view as it was left, and each hidden item at the position that it had (a law).

### For renames
- Renames replace saved keys in just the cases that are given above.
- Without zones, the items that are saved under their own keys are shown in their saved order (a law).
- With zones or without, an update that only renames current items shows every item where it was before. That's proved if you saved the `order` from before the update, it has none of the new keys, and you list each new rename once, ahead of the older ones (a law).

### For failures and storage
- Each call fails only in the cases that are given above, and always does in those. It reports the case and the indexes that are given there.
- Each call ends, and never panics, given enough memory, a key type that isn't recursive and key and zone functions that end and never panic. No index or sum is left to be checked at run time.
- The table example's `load` gives back exactly the order that its `store` was given, whatever text the keys hold and given enough memory. test/readme_storage.sh proves that of the example's own code, from the claims of Stet's json library.

### Where the proofs stop
The code is generic, but it's only proved for particular types, key functions and zone functions. The calls' own claims are proved for Int, Text and `(Text, Int)` keys, and `arrange`'s also for a key function that folds ASCII case. The laws are proved for records with a Text key and any zone.

## What's only tested
- The pinned and free zones count as unlocked, which is what lets them follow the saved order and be dragged. The proofs can't show that, since they read which zones are locked from the same table as the code does.
- Each failure has a message that says where the problem is.
- The key and zone functions are called once for each item, and `:after_neighbor` is the default.
- Keys may be bytes, records, variants, lists or borrowed text, and names may be folded by `unicode.name_key`.
- A million keys, and a million renames, give the right answers within 20 seconds a call. That catches quadratic work, and the speed is otherwise only measured.
- In a new project, the examples above print what their comments say, adding the package gives no warning of a panic, a key with its own `equals` is refused, and `must not panic` accepts a list key and refuses a recursive one.

The tests also compare all four calls with a slow model, on generated lists and on generated histories of updates, drags and changes of zone. That includes which of a view's mistakes is reported. Without zones they also try every pair of lists of up to four keys, and with zones every way to give zones to three items. Renames are compared on generated lists, and in every pair among five keys.

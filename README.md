# saved_order
Arranges today's items by an order that was saved earlier. People rearrange their menus and columns, and then an update adds some entries and removes others. This package keeps their order, puts newcomers beside their natural neighbors, and remembers the places of items that are absent for a while. Items can also be pinned or locked at either end, and keep their places when their keys are renamed.

Add it to your project with `stet add PATH_TO_THIS_FOLDER local/saved_order`.

```stet
import local/saved_order { arrange, reorder_view }

data Column { id: Text, width: Int }

fn main() {
  // Today's columns, in their default order. "date" is new, and "owner" is absent.
  columns = [
    Column { id: "name", width: 30 },
    Column { id: "date", width: 10 },
    Column { id: "size", width: 8 },
  ]

  saved: List<Text> = ["size", "owner", "name"]

  arrangement = arrange(columns, column => column.id, saved)
  Console.print(arrangement.items.map(column => column.id).join(" "))  // size name date
  Console.print(arrangement.order.join(" "))  // size owner name date

  // A filter shows just "size" and "date", and the user drags "date" to the front.
  to_save = reorder_view(arrangement.order, ["date", "size"])
  Console.print(to_save.join(" "))  // date owner name size
}
```

demo/main.stet is a longer example, which follows a menu through two updates and then locks an entry.

## A table with zones
Zones keep some items at either end, whatever was saved.

**Every drag on a screen with zones has to go through `reorder_in_zones`,** so replace your calls of `reorder_view` when you adopt them. `reorder_view` is only given keys, and can't know about zones. It saves pinned and locked items where the screen shows them, with no failure, and the places that your user had chosen are lost. With a b c saved and c pinned at the start, the screen shows c a b. `reorder_view` saves that, so c stays first once it's unpinned, where `reorder_in_zones` keeps a b c.

Here the checkbox is always first and the actions always last, and the user has frozen the name at the start.

```stet
import json
import local/saved_order { Zone, arrange_in_zones, reorder_in_zones }

data Column { id: Text, zone: Zone = :free }

fn ids(columns: [Column]) -> Text { columns.map(column => column.id).join(" ") }

// A key can hold any text, even a separator, and JSON brings each one back exactly.
fn store(order: [Text]) -> Text { json.encode(order) }

// This fails if the text isn't a JSON list of keys.
fn load(stored: Str) -> List<Text> { json.decode<List<Text>>(stored) }

fn main() {
  // Today's columns, in their default order. "date" is new.
  columns = [
    Column { id: "check", zone: :locked_start },
    Column { id: "name", zone: :pinned_start },
    Column { id: "date" },
    Column { id: "size" },
    Column { id: "actions", zone: :locked_end },
  ]

  // Load the order from wherever you keep it. If there's none yet, start with `[]`.
  var stored: Text = `["check","size","name","actions"]`
  saved = load(stored)

  arrangement = arrange_in_zones(columns, column => column.id, column => column.zone, saved)
  Console.print(ids(arrangement.items()))  // check name size date actions
  Console.print(ids(arrangement.items_in(:free)))  // size date

  // The user drags "date" in front of "size". Save the result, and not the view itself.
  to_save = reorder_in_zones(arrangement, ["check", "name", "date", "size", "actions"])
  stored = store(to_save)
  Console.print(stored)  // ["check","date","name","size","actions"]

  // Arrange again, both to draw the table and to be ready for the next drag.
  redrawn = arrange_in_zones(columns, column => column.id, column => column.zone, to_save)
  Console.print(ids(redrawn.items()))  // check name date size actions
}
```

## A renamed key
When an update changes an item's key, list the old key and the new one, and the item keeps its place. Pass the same list on every call, since you can't tell how old a saved order is.

**Before you rename a key, know the limits.** A saved order can't say which of two keys is the fresher, so a rename does nothing if its new key is saved already, or if its old key is still a current item's. Your user can then lose the place that they chose, and no call fails to tell you.
- **An older release takes a renamed item for a newcomer.** That happens when a user goes back a release, or shares the order with a device that hasn't updated. Once the older release has saved, the order has both keys, and each release keeps its own place for that item. Moving it in one doesn't carry over to the other.
- **A rename has to ship with the change of key.** A release that changes the key without it saves the item as a newcomer, and listing the rename afterward can't bring the place back.
- **The new key has to be one that no item has ever had.** An order keeps the keys of items that were removed long ago, and an item that's given one of those jumps to the removed item's place.

```stet
import local/saved_order { arrange }

// Each is an old key and then today's. Add new ones at the front, in the release that changes the
// key, and choose a key that no item has ever had.
const renames: List<(Text, Text)> = [("name", "title")]

fn main() {
  columns: List<Text> = ["title", "date", "size"]
  saved: List<Text> = ["size", "name", "date"]

  arrangement = arrange(columns, id => id, saved, renames: renames)
  Console.print(arrangement.items.join(" "))  // size title date
  Console.print(arrangement.order.join(" "))  // size title date
}
```

## The calls
Each takes time in proportion to its input. For a million Int keys that's about a tenth of a second, or up to half a second for a million renames or a drag with zones. Storing the order is up to you.

A key can be of any copyable type that a Map accepts, such as a Text, a tuple or a record. A type with its own `equals` isn't one, so it doesn't compile. To ignore case, fold it in the key function, as in `column => unicode.name_key(column.id)`. That function is only applied to the items, so the keys in `saved`, `renames` and `view` have to be folded already. If you start folding later, fold the stored order too, or its items count as new.

**`arrange(items, key, saved, newcomers = :after_neighbor, renames = [])`** returns `items`, which are copies of yours in the order to show, and `order`, which is the list of keys to save. It fails with `DuplicateKey` if two items have the same key. Its `second` is the lowest index whose key is also earlier, and `first` is that earlier index. If `saved` repeats a key, its first place counts.

| `newcomers` | Where the items go that `saved` doesn't mention |
|-|-|
| `:after_neighbor` | Each goes right after the item that's before it in the default order, or first if there's none. |
| `:first` | Before all the saved keys, in their default order. |
| `:last` | After all the saved keys, in their default order. |

The keys of absent items stay in `order` for good. To forget one, filter it out before you save.

Each of `renames` is `(old_key, new_key)`. If the old key is saved and the new key is a current item's, the new key takes the old one's place in `order`, and that item isn't a newcomer. Any other rename does nothing, so while a renamed item is absent, its old key keeps the place.
- A rename never moves an item that's saved under its own key. So it also does nothing if its new key is saved already, or if its old key is still a current item's. Don't swap keys, or give an old key to another item. [A renamed key](#a-renamed-key) has the limits that follow from this.
- Renames don't chain. For a key that changed twice, pair each old key with today's.
- They're taken in the list's order, and one is skipped if an earlier one has given away its place or placed its item. List the newest first, since an order can hold several of an item's old keys.

**`reorder_view(order, view)`** returns the order to save after a drag on a screen without zones. `view` is the visible keys in their new order, and they trade places among themselves. Pass the `order` that `arrange` returned, since the one that you loaded has no places for the newcomers. It fails with a `ViewError` unless each visible key is in both lists exactly once. If there are several mistakes, it reports the first of these that applies, at the lowest index where it does.

| `ViewError` | The mistake |
|-|-|
| `:repeated_in_view(index)` | `view[index]` is also earlier in the view. |
| `:repeated_in_order(index)` | `order[index]` is visible, and is also earlier in the order. |
| `:not_in_order(index)` | `view[index]` isn't in the order. |

**`arrange_in_zones(items, key, zone, saved, newcomers = :after_neighbor, renames = [])`** also asks `zone` for each item's `Zone`. In its result, `items()` is all the items to show, zone by zone, and `items_in(zone)` is those of one zone. Its `order` and its failure are exactly `arrange`'s. Zones aren't saved and may differ on every call, so an item that's unpinned goes back to its saved place.

| `Zone`, from first to last | Its items follow |
|-|-|
| `:locked_start` | The default order, whatever was saved. |
| `:pinned_start` | The updated order. |
| `:free` | The updated order. |
| `:pinned_end` | The updated order. |
| `:locked_end` | The default order, whatever was saved. |

**`reorder_in_zones(arrangement, view)`** returns the order to save after a drag in what `arrange_in_zones` returned. `view` is the visible keys as they now stand on the screen, from any of the zones. Those of each pinned or free zone trade places among themselves, and locked, hidden and absent keys keep their indexes. The arrangement doesn't change, so arrange by the result before the next drag.

It fails with the `ViewError` that `reorder_view` would give for the arrangement's order, which never repeats a key. If there's none, it fails with the first of these that applies, at the lowest index where it does.

| `ZoneError` | The mistake |
|-|-|
| `:no_zone(index)` | `view[index]` is no current item's key. |
| `:zone_out_of_order(index)` | The zone of `view[index]` comes before that of the key just before it. |
| `:locked_out_of_order(index)` | `view[index]` is locked, and the key just before it is in the same zone but later in the default order. |

## What's proved
- Every current item appears exactly once, and nothing else does. Without zones, the items are shown in the updated order.
- Renames replace saved keys in just the cases that are given above.
- After those replacements, the updated order has each saved or current key once, and no others. The saved keys keep their saved order, whether or not their items are present.
- Newcomers go where the `newcomers` table says.
- `reorder_view` leaves every hidden key at its index, puts the visible keys in the chosen order, and loses or doubles no key.
- With zones, the order to save is exactly the one without them. The items are shown zone by zone, each in its own zone, in the order that the `Zone` table gives.
- A drag with zones gives the visible keys of each pinned or free zone the chosen order, in the places that they had between them. Locked, hidden and absent keys keep their indexes, and no key is lost or doubled.
- Each call fails only in the cases that are given above, and always does in those. It reports the case and the indexes that are given there.
- Each call ends, and never panics, given enough memory, a key type that isn't recursive and key and zone functions that end and never panic. No index or sum is left to be checked at run time.

proved.stet has laws about several calls in a row. These hold without zones, for any list of renames:
- The items that are saved under their own keys are shown in their saved order.
- Applying the updated order again changes nothing.
- Saved items keep their order among themselves through any number of updates and drags, even if they're absent for a while. That leaves out an item that was visible in a drag, or whose key was a rename's old key. Other items may be dragged past an absent one, so it can come back between new neighbors.
- After a drag, arranging the same items by the result shows the view as it was left, and each hidden item at the position that it had.

Those two laws about drags assume that a view names only current items, which `reorder_view` doesn't check.

These hold with zones, also for any list of renames:
- Whatever order was saved, no item is shown before one of an earlier zone, and each locked zone is in its default order.
- Applying the updated order again changes neither it nor the keys that each zone shows.
- A view that's written back just as it was shown, with any items hidden, is accepted and leaves the order as it was.
- After any drag that's accepted, arranging the same items with the same zones shows the view as it was left, and each hidden item at the position that it had.

With zones or without, an update that only renames current items shows every item where it was before. That's proved if you saved the `order` from before the update, it has none of the new keys, and you list each new rename once, ahead of the older ones. If an older rename comes first, the item can move.

The table example's `load` gives back exactly the order that its `store` was given, whatever text the keys hold and given enough memory. test/readme_storage.sh proves that of the example's own code, from the claims of Stet's json library.

**Where the proofs stop.** The code is generic, but it's only proved for particular types, key functions and zone functions. The rules in the first list are proved for Int, Text and `(Text, Int)` keys, and `arrange`'s also for a key function that folds ASCII case. The laws are proved for records with a Text key and any zone.

The proofs about zones read which ones are locked from the same table as the code does. So it's only tested that the pinned and free zones count as unlocked, which is what lets them follow the saved order and be dragged.

Your build checks the package's indexes and sums again for your own types, but not the stack. A key of a recursive type, such as `type Trail = root | child(Trail, Int)`, is accepted, and one that's nested deeply enough makes the call panic as it's hashed or compared. To have every panic ruled out for your types and key function, write `must not panic` in the file that makes the calls. A release then refuses such a key, and you can use a list in its place.

## What's only tested
- The failures' messages.
- That the key and zone functions are called once for each item, and that `:after_neighbor` is the default.
- Keys that are records, variants, lists or borrowed text, and names that are folded by `unicode.name_key`.
- That a million keys, and a million renames, give the right answers, within 20 seconds a call. That catches quadratic work, and the speed is otherwise only measured.
- That the examples above print what their comments say, that adding the package gives no warning of a panic, that a key with its own `equals` is refused, and that a caller's `must not panic` accepts a list key and refuses a recursive one. The scripts in test/ try those in new projects.

The tests also compare all four calls with a slow model, on generated lists and on generated histories of updates, drags and changes of zone. That includes which of a view's mistakes is reported. Without zones they also try every pair of lists of up to four keys, and with zones every way to give zones to three items. Renames are compared on generated lists, and in every pair among five keys.

# Reviews

## 2027-01-07, after renames were added
**No bug found.** I called the package from a new project, and tried:
- 200,000 random cases of all four calls against a separate model, with up to 40 keys, repeats, competing renames, all five zones, bad views and odd text. Every answer and every failure matched. The model follows README.md, and so has its two exceptions for renames.
- A million keys and a million renames, for ten kinds of key, including Ints that differ only in their high bits, tuples, lists and long texts with a common prefix. Every answer was right, time grew about in proportion, and the slowest call took 2.4 s.
- No items, the empty text as a key, the smallest and largest Int, optional and borrowed keys, and a zone function that answers at random. Floats and Sets are refused as keys when the caller is built.
- The gaps that README.md and NOTES.md name. A recursive key was fine a million levels deep, and panicked at five million, which no real key reaches. The ones that could hurt a user are below.

### For the owner to decide
Each of these is documented, and happens with no warning. The most serious is first. Newcomers go after their neighbors.

1. **A rename at the end of the list can move its item.** The ticket's case 6 shows age full, and leaves the order family age full. The next update only renames full to name, and lists given to name, family to name, full to name. That shows name age, though the ticket's "must hold" asks for age name. With full to name listed first, it shows age name. The ticket's own rule on list order gives the first answer, so its two rules conflict. README.md says to list the newest first, but adding to the end of a list is the usual habit.
2. **A rename does nothing if its old key is still a current item's.** Items: label title size. Saved: size title name. Rename name to title, and title to label. The ticket's words give size label title, with both items in their places. It shows label size title: the item that's now title takes the other one's place, and label is a newcomer. NOTES.md asks about this.
3. **A rename that ships late doesn't bring the item back.** Items: title date size. Saved: size date name. An update without the rename saves title size date name. Once name to title is listed, it still shows title size date, and name stays in the order for good. The ticket's words give size date title. This is what happens to anyone who ran such an update before renames existed. NOTES.md asks about this too.
4. **A second drag on the same zoned arrangement loses the first.** With a b c d all free, the view b a gives b a c d. The view d c on the same arrangement then gives a b d c, and not b a d c. README.md says to arrange again between drags.
5. **Without zones, a view that names an absent key can move a hidden item on the screen.** With the order a P b c and P absent, the view c P gives a c b P. So b, which was hidden, goes from second to third. It keeps its index in the order, as SPEC.md asks. With zones, such a view is refused.
6. **Keys that were saved before the caller began to fold case lose their order.** Saved: Size Name. The folded keys name size show as name size, and the order becomes name size Size Name. README.md says to fold the stored order too.

## 2027-01-07, a second review
**No bug found.** I looked where the first review didn't, and tried:
- 20,000 histories of eight releases and twelve visits each, with renames, skipped releases, absent items, changing zones and drags. The right answers came from a model that knows each item's identity and never sees a key. With renames listed as README.md says, every screen matched, also when items went back to keys that they once had. It only differed once I let a user go back a release, which is case 1 below.
- Those histories through JavaScript and Wasm builds of a caller, with keys such as `__proto__`, `-0` and the empty text. Both gave the model's answers. Arranging a million renamed items in zones and then dragging them all, with building the input, took 2 to 4 s in Wasm and 9 to 22 s in JavaScript. That's 11 to 25 times what a tenth of the input took.
- Callers that give no renames, against the package before renames and after. They pass `arrange` by name, compute a constant with it, wrap it generically, print in the key function and prove claims of their own from it. Each gave the same result with both.
- Fifteen more kinds of key, including Decimals, Frozen and Box values, padded records and texts of NULs. All gave the right answers. A type with its own `equals` is also refused inside a tuple or a list. Folding by `unicode.name_key` twice changed nothing, for any character.
- Eight ways to change a zoned arrangement from outside, none of which compiles, and eight tasks that drag in one arrangement.
- A million items of 1 KB, one huge key, one key saved a million times and a chain of a million renames, each within 1.3 s. Five million small calls, most of them refused, took no more memory than five thousand.
- `stet release` and `stet publish`, which both pass. Publishing gives 50 `not-assumed` warnings, so programs that trust the package have to prove any of its claims that they rely on.

### For the owner to decide
These are beside the first review's six. Each follows the package's rules, and happens with no warning. The most serious is first. Newcomers go after their neighbors.

1. **Going back a release loses a renamed item's place, and then any drag of it.** This also applies to two devices that share an order and update at different times. Items: title date size. Saved: size name date. Renaming name to title saves size title date. The older release, whose items are name date size, then shows name size date. The user drags that to name date size, which saves name date title size. The newer release now shows date title size, and not title date size, because both keys are saved. README.md doesn't mention older releases.
2. **A rename to the key of a long-removed item takes that item's place.** Absent keys stay in the order for good, so a key can be new to the program and not to a user's order. Items: name date size. Saved: title size date name, where title was removed long ago. It shows size date name. Renaming name to title shows title size date, where the ticket's words give size date title. Cases 1 and 2 both bear on NOTES.md's question about a new key that's saved too.
3. **Adding a second rename without editing the first only hurts users who skip a release.** Items: heading date size. Rename title to heading, and name to title. With size title date saved it shows size heading date, so the developer sees nothing wrong. With size name date saved it shows heading size date, and correcting the list afterward doesn't bring the item back. The ticket asks that renames don't chain, and README.md says to pair each old key with today's.
4. **README.md's table example loses the place of a key that has a space.** It stores the order by `join(" ")` and loads it by `words()`. Items: name, "due date", size. Dragging "due date" to the end and loading again shows it back in the middle, and the order gains the keys due and date. The example's own keys have no spaces, and storing is the caller's job, but callers copy examples.
5. **A drag on the loaded order can move a hidden newcomer.** Items: a X b c. Saved: a b c. The view c a on the order that `arrange` returned shows c X b a. On the loaded order it's accepted too, and shows c b a X. README.md says to pass the returned one.
6. **A caller that adopts zones and keeps `reorder_view` overwrites saved places.** With a b c saved and c pinned at the start, the screen is c a b. Writing that back by `reorder_view(arrangement.order, view)` compiles and gives c a b, so c has lost its place once it's unpinned. `reorder_in_zones` gives a b c. README.md shows the right call, but doesn't warn of this one.

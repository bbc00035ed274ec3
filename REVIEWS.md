# Reviews

## 2027-01-07, after renames were added
**No bug found.** I called the package from a new project, and tried:
- 200,000 random cases of all four calls against a separate model, with up to 40 keys, repeats, competing renames, all five zones, bad views and odd text. Every answer and every failure matched. The model follows README.md, and so has its two exceptions for renames.
- A million keys and a million renames, for ten kinds of key, including Ints that differ only in their high bits, tuples, lists and long texts with a common prefix. Every answer was right, time grew about in proportion, and the slowest call took 2.4 s.
- No items, the empty text as a key, the smallest and largest Int, optional and borrowed keys, and a zone function that answers at random. Floats and Sets are refused as keys when the caller is built.
- The gaps that README.md and NOTES.md name. A recursive key was fine a million levels deep, and panicked at five million, which no real key reaches. The ones that could hurt a user are below.

### For the owner to decide
Each of these is documented, and happens with no warning. The most serious is first. Newcomers go after their neighbors.

1. **A rename at the end of the list can move its item.** The ticket's case 6 shows age full, and leaves the order family age full. The next update only renames full to name, and lists given to name, family to name, full to name. That shows name age, though the ticket's "must hold" asks for age name. With full to name listed first, it shows age name. The ticket's own rule on list order gives the first answer, so its two rules conflict. README.md says to list the newest first, but adding to the end of a list is the usual habit.
2. **A rename does nothing if its old key is still a current item's.** Items: label title size. Saved: size title name. Rename name to title, and title to label. The ticket's words give size label title, with both items in their places. It shows label size title: the item that's now title takes the other one's place, and label is a newcomer. NOTES.md asks about this.
3. **A rename that ships late doesn't bring the item back.** Items: title date size. Saved: size date name. An update without the rename saves title size date name. Once name to title is listed, it still shows title size date, and name stays in the order for good. The ticket's words give size date title. This is what happens to anyone who ran such an update before renames existed. NOTES.md asks about this too.
4. **A second drag on the same zoned arrangement loses the first.** With a b c d all free, the view b a gives b a c d. The view d c on the same arrangement then gives a b d c, and not b a d c. README.md says to arrange again between drags.
5. **Without zones, a view that names an absent key can move a hidden item on the screen.** With the order a P b c and P absent, the view c P gives a c b P. So b, which was hidden, goes from second to third. It keeps its index in the order, as SPEC.md asks. With zones, such a view is refused.
6. **Keys that were saved before the caller began to fold case lose their order.** Saved: Size Name. The folded keys name size show as name size, and the order becomes name size Size Name. README.md says to fold the stored order too.

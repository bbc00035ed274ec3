# Notes

## Open questions about the spec
None.

## Rules that must always hold
1. The items that I've arranged before stay in the order that I saved. Zones are the only exception, and only in what's shown.
2. Every current item appears exactly once, and nothing else appears.
3. A new item goes where it was asked to in the order: first, last or right after its default neighbor.
4. An item that's away for a while comes back to its place: no update moves it past another saved key, and no drag that hides it changes its index.
5. Applying the updated order again changes nothing.
6. Reordering a filtered view leaves every hidden key at the index that it had.
7. After I reorder a view, it shows the order that I chose, and no key is lost or doubled.
8. When several keys are repeated, a failure names the first repeat. A view's mistakes are reported in the order that README.md lists them.
9. No saved order, newcomer or drag ever shows an item outside its zone, or locked items out of their default order.
10. Zones alone never change my saved order: neither arranging with them, nor using the drag with zones to write back a view just as it was shown.
11. After an accepted drag with zones, arranging the same items with the same zones shows the view as I left it, and every hidden item where it was on the screen.
12. In a drag with zones, a key only trades places with visible keys of its own zone. Locked, hidden and absent keys keep their indexes.
13. When an update only gives some items keys that no item has ever had, and lists those renames, I see every item where it was before.
14. An order that I store and load as the documentation shows comes back exactly as it was, whatever its keys.
15. A rename never moves an item that I saved under its own key.

## Other rules
- In rules 1 and 4, a renamed item is the same item, so its place goes with it to its new key. Rule 15 comes first, so a rename does nothing if its new key is saved already, or if its old key is still a current item's.
- The list's order decides between two saved old keys of one item, even if one is left over from an earlier update. So for rule 13, an update lists its own renames ahead of older ones.
- An absent key is nobody's default neighbor, and never comes between a newcomer and its neighbor.
- A newcomer's neighbor may be in another zone, so the two may be shown apart.
- Once a newcomer is in the saved order it's known, and no longer follows its neighbor around.
- An absent key keeps its index through a drag, and doesn't follow its neighbors. With a P b c saved and P absent, dragging c to the front gives c P a b.
- Without zones, a view may name the key of an absent item, as long as the order has it. Hidden keys still keep their indexes, but their items can then move on the screen. With zones, such a view is refused.
- A hidden key that the order repeats is left as it is by `reorder_view`.

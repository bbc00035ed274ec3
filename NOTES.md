# Notes

## Open questions about the spec
None.

## Rules that must always hold
1. The items that I've arranged before stay in the order that I saved, even if they're away for a while: no update moves one past another saved key. A renamed item takes its place with it, but a rename never moves an item that I saved under its own key. Zones are the only exception, and only in what's shown.
2. Every current item appears exactly once, and nothing else appears.
3. A new item goes where it was asked to in the order: first, last or right after its default neighbor.
4. Applying the updated order again changes nothing.
5. After a drag, the view shows the order that I chose, no key is lost or doubled, and every hidden or absent key is at the index that it had. With zones, a key only trades places with visible keys of its own zone, and locked keys keep their indexes too. Arranging the same items with the same zones then shows the view as I left it, and every hidden item where it was on the screen.
6. No saved order, newcomer or drag ever shows an item outside its zone, or locked items out of their default order.
7. Zones alone never change my saved order: neither arranging with them, nor using the drag with zones to write back a view just as it was shown.
8. When an update only gives some items keys that no item has ever had, and lists those renames ahead of older ones, I see every item where it was before.
9. An order that I store and load as the documentation shows comes back exactly as it was, whatever its keys.
10. When several keys are repeated, a failure names the first repeat. A view's mistakes are reported in the order that README.md lists them.

## Other rules
- An absent key is nobody's default neighbor, and never comes between a newcomer and its neighbor.
- A newcomer's neighbor may be in another zone, so the two may be shown apart.
- Once a newcomer is in the saved order it's known, and no longer follows its neighbor around.
- A hidden key that the order repeats is left as it is by `reorder_view`.

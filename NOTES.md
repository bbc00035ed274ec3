# Notes

## Open questions about the spec
- **Which item is a newcomer's "nearest default neighbor"?** The spec puts the newcomer *after* it, so we take the item just before it in today's default order, whether that's known or new. A newcomer with nothing before it goes first. It could instead go in front of the item that follows it.
- **Is first, last or after-the-neighbor chosen for each newcomer?** We take one choice for the whole call.
- **What if two current items have the same key?** We refuse the call, since no saved order could tell them apart.

## Rules that must always hold
1. The items that I've arranged before stay in the order that I saved.
2. Every current item appears exactly once, and nothing else appears.
3. A new item goes where it was asked to: first, last or right after its default neighbor.
4. An item that's away for a while comes back to its place.
5. Applying the updated order again changes nothing.
6. Reordering a filtered view leaves every hidden key at the index that it had.
7. After I reorder a view, it shows the order that I chose, and no key is lost or doubled.
8. When several keys are repeated, a failure names the first repeat. A view's mistakes are reported in the order that README.md lists them.

## Other rules
- An absent key is nobody's default neighbor, and never comes between a newcomer and its neighbor.
- Once a newcomer is in the saved order it's known, and no longer follows its neighbor around.
- A view may name the key of an absent item, as long as the order has it.
- A hidden key that the order repeats is left as it is by `reorder_view`.

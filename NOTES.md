# Notes

## Open questions about the spec
- **Which item is a newcomer's "nearest default neighbor"?** The spec puts the newcomer *after* it, so we take the item just before it in today's default order, whether that's known or new. A newcomer with nothing before it goes first, which may not be beside its natural neighbor: with defaults X a b and a saved b a, we show X b a. It could instead go in front of the item that follows it (b X a), or after it (b a X).
- **Is first, last or after-the-neighbor chosen for each newcomer?** We take one choice for the whole call.
- **Should an absent item follow its neighbors through a drag?** We count its key as hidden, so it keeps its index. With a P b c saved and P absent, dragging c to the front gives c P a b. The alternative is c a P b, which the spec's rule about hidden keys seems to forbid.
- **What if two current items have the same key?** We refuse the call, since no saved order could tell them apart.

## Rules that must always hold
1. The items that I've arranged before stay in the order that I saved.
2. Every current item appears exactly once, and nothing else appears.
3. A new item goes where it was asked to: first, last or right after its default neighbor.
4. An item that's away for a while comes back to its place: no update moves it past another saved key, and no drag that hides it changes its index.
5. Applying the updated order again changes nothing.
6. Reordering a filtered view leaves every hidden key at the index that it had.
7. After I reorder a view, it shows the order that I chose, and no key is lost or doubled.
8. When several keys are repeated, a failure names the first repeat. A view's mistakes are reported in the order that README.md lists them.

## Other rules
- An absent key is nobody's default neighbor, and never comes between a newcomer and its neighbor.
- Once a newcomer is in the saved order it's known, and no longer follows its neighbor around.
- A view may name the key of an absent item, as long as the order has it. Hidden keys still keep their indexes, but their items can then move on the screen.
- A hidden key that the order repeats is left as it is by `reorder_view`.

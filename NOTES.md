# Notes

## Open questions about the spec
None.

## Rules that must always hold
1. Markers never crowd each other: at every level, survivors are at least that level's spacing apart.
2. Nothing gets lost: at every level, an item is either visible or listed once under one survivor, which is closer to it than the spacing.
3. Zooming in never takes a marker away: an item is visible from the level where it first appears, at all finer ones, and at no wider one.
4. Nothing is hidden without cause: an item only gives way to a survivor that's too close, and that was visible at a wider level or is more important.
5. Equal importance favors the item that's earlier in the caller's list.
6. A screen accounts for everything on it: each item in a view's window is a marker or is counted under exactly one, and no item outside the window is counted.
7. Panning never reshuffles the screen: at the same room, an item that's in two windows is visible in both, or is counted under the same marker in both.

A comparison that the items can't be sorted by is accepted. Rules 4 and 5 then don't hold, and a view's highlights may be the wrong ones.

## Other rules
- A spacing that's given twice makes two levels, and the second adds nothing.
- Survivors nest, but their groups don't make a tree. On zooming in, a hidden item may go to a new survivor that was in a neighboring group.
- An empty list of items isn't an error, and gives empty levels.
- `hidden_by` of an item that's hidden itself is empty.
- If several spacings are negative, the error names the first in the caller's list.
- A view uses the last level whose spacing is at least the room. If there's none, it uses the first and is cramped.
- A view has a marker for each survivor that's in the window or represents a hidden item there, in the order of the level's survivors. Both ends of the window are included.
- A marker's count, span, highlights and opening level describe only the hidden items that it represents in the window, and never its own item.
- A view refuses a reversed window, a negative room and a negative number of highlights, in that order. No request panics.
- A view's time goes by its markers and highlights. With a million items at twenty spacings, a thousand views of about fifty markers with three highlights each take under a second. Preparing for views adds at most a quarter to the time and memory of thinning.

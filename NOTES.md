# Notes

## Open questions about the spec
None.

## Rules that must always hold
1. Markers never crowd each other: at every level, survivors are at least that level's spacing apart.
2. Nothing gets lost: at every level, an item is either visible or listed once under one survivor, which is closer to it than the spacing.
3. Zooming in never takes a marker away: an item is visible from the level where it first appears, at all finer ones, and at no wider one.
4. Nothing is hidden without cause: an item only gives way to a survivor that's too close. Unless the item is waiting, that survivor was visible at a wider level, or is more important, or is as important and earlier. If it's waiting, that survivor was visible at a wider level, or has no limit or a wider one, or has the same limit and is more important, or as important and earlier.
5. Equal importance favors the item that's earlier in the caller's list, though a waiting item may give way to a later one that has no limit or a wider one.
6. A screen accounts for everything on it: each item in a view's window is a marker or is counted under exactly one, and no item outside the window is counted.
7. Panning never reshuffles the screen: at the same room, an item that's in two windows is visible in both, or is counted under the same marker in both.
8. With no limits, or with none below the widest spacing, every answer is the same as for thinning without limits. If the limits below the widest spacing are all the same, importance alone orders the waiting items.

A comparison that the items can't be sorted by is accepted. Rules 4 and 5 then don't hold, and a view's highlights may be the wrong ones.

## Other rules
- A spacing that's given twice makes two levels, and the second adds nothing.
- Survivors nest, but their groups don't make a tree. On zooming in, a hidden item may go to a new survivor that was in a neighboring group.
- An empty list of items isn't an error, and gives empty levels.
- `hidden_by` of an item that's hidden itself is empty.
- If several spacings are negative, the error names the first in the caller's list.
- An item may have a limit, which is any number from 0 up. It waits at each level whose spacing is above that, and takes no room there from an item that isn't waiting.
- At each level, the waiting items take their turns last: the wider limit first, then the more important, and then the earlier. One is shown if no survivor is then closer to it than the spacing. It keeps its place at finer levels, like any survivor.
- A limit can hide an item for good, since a neighbor that appears while it waits keeps its place.
- Limits are compared as they were given, whether or not a spacing lies between them. Among items that aren't waiting, they make no difference.
- A limit doesn't change an item's importance, so representatives and highlights never go by limits. A waiting item that's hidden is represented, counted and highlighted like any other, and first levels and opening levels say where items really appear.
- A negative limit is refused, after the errors for spacings. The error names the first item in the caller's list that has one.
- Each item's limit is read once. Thinning without limits, and views, don't pay for limits in time. A million items at twenty spacings take at most about twice as long with limits that all differ as with one limit for all.
- A view uses the last level whose spacing is at least the room. If there's none, it uses the first and is cramped.
- A view has a marker for each survivor that's in the window or represents a hidden item there, in the order of the level's survivors. Both ends of the window are included.
- A marker's count, span, highlights and opening level describe only the hidden items that it represents in the window, and never its own item.
- A view refuses a reversed window, a negative room and a negative number of highlights, in that order. No request panics.
- A view's time goes by its markers and highlights. With a million items at twenty spacings, a thousand views of about fifty markers with three highlights each take under a second. Preparing for views adds at most a quarter to the time and memory of thinning.

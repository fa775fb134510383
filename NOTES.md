# Notes

## Open questions about the spec
None.

## Rules that must always hold
1. Markers never crowd each other: at every level, survivors are at least that level's spacing apart.
2. Nothing gets lost: at every level, an item is either visible or listed once under one survivor, which is closer to it than the spacing.
3. Zooming in never takes a marker away: an item is visible from the level where it first appears, at all finer ones, and at no wider one.
4. Nothing is hidden without cause: an item only gives way to a survivor that's too close, and that was visible at a wider level or took its turn first. The items that aren't waiting take their turns first, and then the waiting ones, from the widest limit down. Where that leaves a tie, the more important goes first, and then the earlier in the caller's list.
5. A screen accounts for everything on it: each item in a view's window is a marker or is counted under exactly one, and no item outside the window is counted.
6. Panning never reshuffles the screen: at the same room, an item that's in two windows is visible in both, or is counted under the same marker in both.

Rule 4 needs a comparison that the items can be sorted by. The others hold for any comparison.

## Other rules
- Survivors nest, but their groups don't make a tree. On zooming in, a hidden item may go to a new survivor that was in a neighboring group.
- An empty list of items isn't an error, and gives empty levels.
- `hidden_by` of an item that's hidden itself is empty.
- Limits cost time only in `thin_with_limits`. A million items at twenty spacings take at most about twice as long with limits that all differ as with one limit for all.
- Preparing for views adds at most a quarter to the time and memory of thinning.

# Notes

## Open questions about the spec
- **Which item is "earlier"?** It's taken to be the one that comes first in the caller's list, and not the one with the lower position. A caller who wants the other meaning can compare positions when importance ties.
- **Which survivor stands for an item that two are close to?** The nearer one, even if it's less important than the hidden item. At the same distance it's the more important survivor, and then the earlier one.
- **What if the items can't be sorted by the comparison?** It's accepted, and rules 4 and 5 then don't hold. With `>` on the scores 1, NaN and 9, the 1 hides the 9, however far away the NaN is. Refusing every such comparison would mean comparing every pair of items. The alternative is to take a key for each item, which would put NaNs in a fixed place, but the spec asks for a comparison.
- **Must the spacings come widest first?** No. They're sorted, so level 0 is always the widest, wherever it stood in the caller's list.

## Rules that must always hold
1. Markers never crowd each other: at every level, survivors are at least that level's spacing apart.
2. Nothing gets lost: at every level, an item is either visible or listed once under one survivor, which is closer to it than the spacing.
3. Zooming in never takes a marker away: an item is visible from the level where it first appears, at all finer ones, and at no wider one.
4. Nothing is hidden without cause: an item only gives way to a survivor that's too close, and that was visible at a wider level or is more important.
5. Equal importance favors the earlier item.

## Other rules
- A spacing that's given twice makes two levels, and the second adds nothing.
- Survivors nest, but their groups don't make a tree. On zooming in, a hidden item may go to a new survivor that was in a neighboring group.
- An empty list of items isn't an error, and gives empty levels.
- `hidden_by` of an item that's hidden itself is empty.
- If several spacings are negative, the error names the first in the caller's list.

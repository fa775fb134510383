# Reviews

## 2027-01-07, of commit 64aea7d

**No bug was found.**

### For the owner to decide

README.md or NOTES.md allows each of these, but each could hurt a user. All three were seen by running them.

1. **A limit is often not honored, and the item that's shown can then keep out a better one.** This is the open question in NOTES.md. The ticket says that a waiting item is hidden and takes up no room. SPEC.md says that a hidden item is closer than the spacing to its representative. Where both can't hold, the package follows SPEC.md and shows the item, and nothing in the result marks it.
   - It isn't rare. Of 1,000 events at random days in a century, 489 had the limit 1. With the spacings 3650, 365, 30, 7 and 1, 185 of those were shown at the spacing 30, and 389 at 7.
   - Take items at 0, 19 and 21, with the weights 9, 8 and 1, the limit 0 on item 2, and the spacings 20, 10 and 3. Every level shows items 0 and 2, though item 2 waits at all of them. Item 1 never appears. By the ticket alone, item 2 would never appear, and item 1 would from level 1 on.
   - Should such an item be hidden, at the price of a distant representative or none?
2. **A limit can hide an item for good.** Take README.md's Apollo example, and use the spacings 20, 10 and 5 in place of 20 and 5. Skylab appears at 10, while "Eagle lands" still waits, and keeps its place at 5. So the most important event never appears, though its limit is 5. That follows the ticket's cases 5 and 6, but "a limit only delays" suggests otherwise. Is it wanted?
3. **One NaN score silently changes who survives elsewhere.** Take items at 0, 1000 and 1, with the scores 1, NaN and 9, compared by `>`, and the spacing 10. The item that scores 1 hides the one that scores 9. README.md warns of this, and the comparison that it suggests gives the right answer. Is a warning enough?

### What was tried

All of it was done from separate programs that added the package with `stet add`.

- The ticket's seven cases, both README.md examples and the demo gave the right answers.
- 20,150 random thinnings and 120,900 views agreed with a new model in Python, both natively and with `stet run --js`. They had up to 9,000 items, many ties, shared positions, both ends of Int's range, zero and repeated spacings, limits on none to all of the items, and both `>` and `>=`. The model settles point 1 as NOTES.md does.
- A million items at about twenty spacings, in ten shapes, took 0.4 to 1.9 s to thin, with limits or without. The shapes included all tied, all waiting, all in one place, falling, sawtooth and far outliers. A thousand views took at most 0.31 s, and one view that highlights every hidden item took at most 1 s. 10,000 items at 10,000 spacings took 0.9 s. A million items that are visible at all twenty levels took 402 MB, as README.md says.
- A comparison that answers at random still left each of 100,000 items visible or close to its representative.
- A program that says `must not panic` and `must terminate`, and uses limits, a view and all four of a level's methods, was released.

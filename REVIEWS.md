# Reviews

## 2027-01-07, of commit 64aea7d

**No bug was found.**

### For the owner to decide

README.md or NOTES.md allows each of these, but each could hurt a user. All three were seen by running them.

1. **A limit is often not honored, and the item that's shown can then keep out a better one.** This is the open question in NOTES.md. The ticket says that a waiting item is hidden and takes up no room. SPEC.md says that a hidden item is closer than the spacing to its representative. Where both can't hold, the package follows SPEC.md and shows the item, and nothing in the result marks it.
   - It isn't rare. Of 1,000 events at random days in a century, 489 had the limit 1. With the spacings 3650, 365, 30, 7 and 1, 185 of those were shown at the spacing 30, and 389 at 7.
   - Take items at 0, 19 and 21, with the weights 9, 8 and 1, the limit 0 on item 2, and the spacings 20, 10 and 3. Every level shows items 0 and 2, though item 2 waits at all of them. Item 1 never appears. By the ticket alone, item 2 would never appear, and item 1 would from level 1 on.
   - Should such an item be hidden, at the price of a distant representative or none?
2. **A limit can hide an item for good.** Take README.md's Apollo example, and use the spacings 20, 10 and 5 in place of 20 and 5. Skylab appears at 10, while "Eagle lands" still waits, and keeps its place at 5. So the most important event never appears, though its limit is 5. That follows the ticket's cases 5 and 6, but "a limit only delays" suggests otherwise. Is it wanted?
3. **One NaN score silently changes who survives elsewhere.** Take items at 0, 1000 and 1, with the scores 1, NaN and 9, compared by `>`, and the spacing 10. The item that scores 1 hides the one that scores 9. README.md warns of this, and the comparison that it suggests gives the right answer. Is a warning enough?

### What was tried

All of it was done from separate programs that added the package with `stet add`.

- The ticket's seven cases, both README.md examples and the demo gave the right answers.
- 20,150 random thinnings and 120,900 views agreed with a new model in Python, both natively and with `stet run --js`. They had up to 9,000 items, many ties, shared positions, both ends of Int's range, zero and repeated spacings, limits on none to all of the items, and both `>` and `>=`. The model settles point 1 as NOTES.md does.
- A million items at about twenty spacings, in ten shapes, took 0.4 to 1.9 s to thin, with limits or without. The shapes included all tied, all waiting, all in one place, falling, sawtooth and far outliers. A thousand views took at most 0.31 s, and one view that highlights every hidden item took at most 1 s. 10,000 items at 10,000 spacings took 0.9 s. A million items that are visible at all twenty levels took 402 MB, as README.md says.
- A comparison that answers at random still left each of 100,000 items visible or close to its representative.
- A program that says `must not panic` and `must terminate`, and uses limits, a view and all four of a level's methods, was released.

## 2027-01-07, of commit 3f0346d

A second review of the same code, which looked where the first didn't. **No bug was found.**

### For the owner to decide

The three points above are still open. These two add to them. Both were seen by running them, and NOTES.md or README.md allows each.

4. **Adding a wider zoom can undo the limits at the narrower ones.** Take "Apollo program" at 1961, with the weight 6 and the limit 50, and "Eagle lands" at 1969, with the weight 9 and the limit 5.
   - With the spacings 50, 20 and 5, the marker at 50 and at 20 is "Apollo program", as the ticket wants.
   - Add the spacing 100, where both wait, and the marker at 100, 50 and 20 is "Eagle lands". "Apollo program" first appears at 5.
   - NOTES.md has waiting items take their turns by importance alone, however far each is from its limit. If point 1 stays as built, should the one with the wider limit go first?
5. **A comparison with a margin goes wrong as silently as a NaN does.** Take items at 0, 1000 and 1, with the scores 10, 14 and 18, compared by `a.score > b.score + 5`, and the spacing 10. The item that scores 10 hides the one that scores 18, though the comparison favors the 18. README.md's warning covers this, but its only examples are NaN and missing scores, so a caller may not see that it applies. Should it name this case too?

### What was tried

All but the last were done from separate programs that added the package with `stet add`.

- **Exact answers on large inputs.** 65 thinnings with limits, and 650 views, agreed with a new model in Python on every first level, survivor, representative, hidden list and marker. Their sizes were at or next to powers of two, from 127 to 1,048,577. Positions were bursts of nanosecond times, nearly sorted, falling, all negative, different only in their top byte, or spread over all of Int.
- **Keeping and sharing a result.** 64 isolated tasks that shared one thinning, and copied its levels, got the same answers as a plain loop. A level stayed right after its thinning was replaced. 200 rebuilds of 50,000 items peaked at 17 MB. The compiler refuses edits to `levels` and `survivors`.
- **The caller's functions.** Ones that print or count work, and each position and limit was read once. A comparison that's built to make a quicksort quadratic was called under 800,000 times for 200,000 items. README.md's comparison for NaN was right for all 46,656 lists of six scores from NaN, both infinities, both zeros and 1.
- **Other hosts.** Through a wrapper, JavaScript and WebAssembly libraries agreed with the model on 20 views of 200,000 items. A page that kept a thinning in a `live` value built, and showed the right markers after zooming and editing its items. A view encodes as JSON, and a caller's own modules may be named `line`, `level` or `view`.
- **Errors.** All six messages name the right things. A negative index panics, as README.md says.
- **The costs that README.md says were only measured by hand.** With a million items in four shapes, thinning took from 9% less to 17% more time than before views (commit 7b78c99), and at most 10% more memory. That's within the quarter that's allowed. Its time was within 10% either way of that before limits (commit fec5028). Each figure is from the median of seven runs.
- **Publishing.** `stet publish` of a copy passes, and warns that there's no LICENSE file.

Two things are refused when a caller builds, and nothing promises either. A function that's given to `thin` can't fail, so a date has to be parsed first. And the wrapper that builds for JavaScript doesn't build for Python, which can't be given types from the package's private modules, such as `View`.

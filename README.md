# thinning

This Stet package chooses which markers to show on a crowded timeline, or on any other line. It keeps the most important items a minimum distance apart, and adds more as the viewer zooms in. An item that's kept is a *survivor*, and it stands for the hidden items near it.

## A first example

Add the package to your program with `stet add PATH/TO/THIS/FOLDER local/thinning`. Then put this in src/main.stet, and run it with `stet run`.

```stet
import local/thinning

data Event { name: Text, day: Int, weight: Int }

fn main() {
  events = [
    Event { name: "beta", day: 0, weight: 3 },
    Event { name: "launch", day: 4, weight: 9 },
    Event { name: "patch", day: 7, weight: 5 },
    Event { name: "review", day: 15, weight: 2 },
  ]

  // Build the levels once.
  timeline = thinning.thin(events, event => event.day, (a, b) => a.weight > b.weight, [20, 10, 3])

  // Draw the days from 5 to 20, at a zoom where a marker covers 8 days.
  view = timeline.view(5, 20, room: 8, highlights: 1)
  for marker in view.markers {
    best = marker.highlights.map(item => events[item].name)
    Console.print("{events[marker.item].name} ({marker.side}) +{marker.count} {best}")
  }
}
```

It prints:

```
launch (before) +1 ["patch"]
review (inside) +0 []
```

The launch is off the screen, but it stands for the patch, which is on it. For a longer example, run `stet run demo/main.stet` in this folder.

## Thinning a timeline

`thin(items, position_of, is_more_important, spacings)` builds one *level* for each spacing, starting with the widest. A level keeps the survivors of the one before. The other items then take turns, from the most important down, and each survives unless a survivor is closer to it than the spacing. Wherever two items are equally important, the earlier in your list wins, whether you compare with `>` or `>=`.

Items may be of any type, and a position may be any Int. Items and spacings may come in any order. A spacing of 0 shows everything, and a repeated spacing makes a level that adds nothing. The call fails with a `SpacingError` if there are no spacings or one is negative, and the error names the first negative one.

The result refers to an item by its index in your list. **A level's methods panic if you give them an index outside your list.**

| On the `Thinning` | What it gives |
|-|-|
| `levels` | A `Level` for each spacing, with the widest first |
| `first_levels[item]` | The index of the level where the item first appears, or none if it never does |

| On a `Level` | What it gives |
|-|-|
| `spacing` | The least distance between survivors |
| `survivors` | The visible items |
| `is_visible(item)` | Whether the item is a survivor |
| `representative(item)` | The item itself if it's visible, and otherwise the nearest survivor, or the more important of two that are equally near |
| `hidden_by(item)` | The hidden items that a survivor stands for |
| `hidden_count(item)` | How many of those there are |

`survivors` and `hidden_by` are in order of position, and in your list's order where items share one. A representative can be less important than an item that it stands for, because it's the nearest, and because a survivor never gives up its place.

### Comparing importance

**The comparison must be one that you could sort by, and `thin` can't tell if it isn't.** The wrong items may then survive, anywhere on the line, or be highlighted. There are two common traps.

- **A margin,** as in `a.score > b.score + 5`, makes 10 tie with 14, and 14 with 18, though 18 beats 10. An item that scores 10 can then hide one that scores 18. To let close scores tie, compare them in bands, with `a.score.floor_div(5) > b.score.floor_div(5)`.
- **A single NaN** among float scores is enough, since `>` makes it tie with everything. Compare with `a.score > b.score or b.score.is_nan()`, which makes those items the least important. Give a missing score a place in the order too.

## Drawing a screen

`timeline.view(low, high, room, highlights)` shows the window from `low` to `high`, both included. `room` is the least distance that markers need at this zoom, and `highlights` is how many items each marker may name, which can be 0.

| On the `View` | What it gives |
|-|-|
| `level` | The index of the last level whose spacing is at least the room, or 0 if there's none |
| `is_cramped` | Whether there was none, which is the only time that markers may be closer than the room |
| `markers` | A `ViewMarker` for each survivor that's in the window or represents a hidden item there, in the order of `survivors` |

A marker's *counted items* are the hidden items that it represents in the window. Its own item is never one of them.

| On a `ViewMarker` | What it gives |
|-|-|
| `item`, `position` | The survivor, and where it is |
| `side` | Whether it's `:before`, `:inside` or `:after` the window |
| `count` | How many counted items it has |
| `span` | Their `low` and `high` position, or none if the count is 0 |
| `highlights` | The most important of them, best first: as many as you asked for, or all if there are fewer |
| `opens_at` | The index of the first level at which any of them is visible, or none if none ever is |

The call fails with a `ViewError` if `low` is above `high` (`:reversed_window`), the room is negative (`:negative_room`) or the number of highlights is (`:negative_highlights`), in that order.

## Letting details wait

Some items are important, but too detailed to label a wide stretch of the line. `thin_with_limits` also takes a function that gives an item's *limit*, which is the widest spacing at which it's worth showing, or none.

```stet
import local/thinning

data Event { name: Text, year: Int, weight: Int, limit: Int? = none }

fn main() {
  events = [
    Event { name: "Apollo program", year: 1961, weight: 6 },
    Event { name: "Eagle lands", year: 1969, weight: 9, limit: 5 },
    Event { name: "Skylab", year: 1973, weight: 4 },
  ]

  timeline = thinning.thin_with_limits(
    events,
    event => event.year,
    (a, b) => a.weight > b.weight,
    [20, 5],
    limit_of: event => event.limit,
  )

  for level in timeline.levels {
    Console.print("{level.spacing}: {level.survivors.map(item => events[item].name)}")
  }
}
```

It prints the lines below. Without its limit, the landing would stand for all three at the wider level.

```
20: ["Apollo program"]
5: ["Apollo program", "Eagle lands"]
```

An item *waits* at each level whose spacing is above its limit. The items that aren't waiting take their turns first, by importance alone. The waiting items follow, from the widest limit down, and importance only decides between equal limits. A limit changes nothing but that order, so a waiting item that's hidden is represented, counted and highlighted like any other.

A limit may be any number from 0 up, and needn't be one of the spacings. A negative one fails with a `LimitError`, which has the first such `item` and its `limit`. A `SpacingError` comes before that.

Three things about limits may surprise you.

- **A waiting item is shown if no survivor is closer to it than the spacing,** since it would otherwise be lost. That's common where items are sparse. It may then stand for items that aren't waiting, and keep them hidden at finer levels, even if they're more important.
- **An item may never appear once it stops waiting,** because a lesser neighbor took the room meanwhile. With the spacings `[20, 10, 5]` above, Skylab appears at 10, and "Eagle lands" never does.
- **Any difference between two waiting items' limits outweighs their importance,** whether or not a spacing lies between the limits. So give items of one kind the same limit.

## Time and memory

Thinning sorts the items once by importance, once by position and once by any limits, and then takes linear time for each level. A level's methods each do one or two binary searches. A view's time goes by its markers and highlights, and not by the items that are hidden or off the screen.

These figures were measured by hand, for a million items at twenty spacings.

| Work | Cost |
|-|-|
| Thinning | About a second |
| Sorting by limits | At most about 70 ms |
| A thousand views of fifty markers, with three highlights each | About 0.2 s at the slowest zoom |
| Keeping a level | About 16 bytes for each survivor, and 400 MB in all if every item is visible at every level |
| The table that thinning builds for views | Up to 7 MB, and too little time to measure |

## What's proved

These hold for any positions, spacings and limits, and for any comparison, even one that contradicts itself.

- At every level, survivors are at least the spacing apart.
- Every hidden item is closer than the spacing to its representative, and no survivor is nearer. It's listed once, under that survivor alone.
- An item is visible at its first level and all finer ones, and at no wider one.
- Each item in a view's window is a marker or is counted under exactly one, and no item outside the window is counted.
- Panning never reshuffles the screen: at the same room, an item that's in two windows has the same marker in both.
- If no limit is below the widest spacing, `thin_with_limits` gives the very same result as `thin`.
- Levels, views and markers are as described above, except where that depends on importance. Highlights are always counted items, and none is repeated.
- A call fails exactly when this page says, and with the error that it says.
- Every call ends without a panic, if your functions do and any index that you give to a level is in your list. The package says `must not panic`, which `stet add` checks for you.

These also need a comparison that the items can be sorted by.

- An item is hidden only if a survivor that's closer than the spacing was visible at a wider level, or took its turn first in the order described above.
- If the limits below the widest spacing are all the same, the waiting items go by importance alone.
- An item that has only its details near it is visible at every level, however important they are. *Near* is closer than the widest spacing. A *detail* waits at that spacing, and has a narrower limit than the item, if the item has one.
- A hidden item that's equally near two survivors goes to the more important, and a marker's highlights are its most important counted items, best first.

The proofs assume that your functions have no side effects, that memory doesn't run out, and that the standard library does what it claims. They're made for one type of item, in proved.stet, which says where to find each rule's claim. Other types use the same code, and only your functions look inside an item. A build keeps some index checks that are proved never to fail, so your release's report may still count them as places that can panic.

## What's only tested

- Time and memory are tested loosely, so a small slowdown would pass. test/large.stet thins a million items, with limits and without, and fails at about ten times the usual CPU time or at 256 MB. It also limits the time of lookups, and the memory of a thousand sparse levels. test/views.stet fails if a thousand views of a million items take a second, and leaders.tests limits the table's memory. The bounds in NOTES.md on the time that limits and that table add were only checked by hand.
- Each position and each limit is read once, and the items are ranked once, however many levels there are.
- An index outside your list is checked for at run time, and tests/misuse.tests tries one on each of a level's methods.
- A program that says `must not panic` and `must terminate` can use the package and be released. slow/importer.sh tries that, and is run by hand because it's slow.
- The comparisons above for bands and for NaN, the wording of the error messages, the numbers in a `ViewError`, and the demo are tested by example.

The tests also compare levels and views with a slow, plain model, in tests/model.tests.

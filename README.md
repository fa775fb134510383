# thinning

A Stet package for crowded timelines, and anything else that's placed along a line. It keeps the most important items at a minimum spacing, records which survivor stands for each hidden item, and builds nested levels for zooming. A view then says what to draw on one screen.

Add it to a program with `stet add PATH/TO/THIS/FOLDER local/thinning`, and then:

```stet
import local/thinning

data Event { name: Text, day: Int, weight: Int }

fn main() {
  events = [
    Event { name: "beta", day: 0, weight: 3 },
    Event { name: "launch", day: 4, weight: 9 },
    Event { name: "patch", day: 7, weight: 5 },
    Event { name: "review", day: 15, weight: 2 },
  ]

  // Build the levels once.
  timeline = thinning.thin(events, event => event.day, (a, b) => a.weight > b.weight, [20, 10, 3])

  // Draw the days from 5 to 20, at a zoom where a marker covers 8 days.
  view = timeline.view(5, 20, room: 8, highlights: 1)
  for marker in view.markers {
    best = marker.highlights.map(item => events[item].name)
    Console.print("{events[marker.item].name} ({marker.side}) +{marker.count} {best}")
  }
}
```

That prints `launch (before) +1 ["patch"]` and `review (inside) +0 []`. The launch is off the screen, but it stands for the patch, which is on it. demo/main.stet is a longer example, which `stet build demo/main.stet -o tmp/demo && tmp/demo` runs.

## The calls

`thin(items, position_of, is_more_important, spacings)` starts with the widest spacing, and keeps each item that has enough room, from the most important down. Each narrower level keeps those survivors and adds more. Of two items that are equally important, the one that's earlier in the list wins, whether you compare with `>` or `>=`.

**The comparison must be one that you could sort by, and `thin` can't tell if it isn't.** Markers are then still spaced and nothing is lost, but the wrong ones may survive, anywhere on the line, and a view may highlight the wrong ones. There are two common traps:

- **A margin,** as in `a.score > b.score + 5`. There 10 ties with 14, and 14 with 18, but 18 beats 10, so an item that scores 10 can hide one that scores 18. To let close scores tie, compare them in bands, with `a.score.floor_div(5) > b.score.floor_div(5)`. The scores 10 to 14 then tie, and 15 beats them all.
- **A NaN.** One among float scores is enough, since `>` makes it tie with everything. If a score can be NaN, compare with `a.score > b.score or b.score.is_nan()`, which makes those items the least important. Give a missing score a place in the order too.

Items may be of any type, and a position may be any Int. Items and spacings may come in any order. A spacing of 0 shows everything. The call fails with a `SpacingError` if there are no spacings, or if one is negative.

The result refers to an item by its index in your list. Giving a level's method an index that's outside your list panics.

| On the `Thinning` | What it gives |
|-|-|
| `levels` | A `Level` for each spacing, with the widest first |
| `first_levels[item]` | The index of the level where the item first appears, or none if it never does |
| `view(low, high, room, highlights)` | A `View` of one screen, as described below |

| On a `Level` | What it gives |
|-|-|
| `spacing` | The least distance that's allowed between survivors |
| `survivors` | The visible items, in order of position |
| `is_visible(item)` | Whether the item is a survivor |
| `representative(item)` | The item itself if it's visible, and otherwise the nearest survivor. At the same distance, the more important survivor wins, and then the earlier |
| `hidden_by(item)` | The hidden items that a survivor stands for, in order of position |
| `hidden_count(item)` | How many of those there are |

In `survivors` and in `hidden_by`, items that share a position are in the order of your list.

A representative can be less important than an item that it stands for, because the nearest survivor is chosen, and because a survivor of a wider level never gives up its place.

`thin` sorts the items by importance and by position, and then takes linear time for each level. A million items at twenty spacings took about a second. A level takes about 16 bytes for each of its survivors, so a million items that were visible at all twenty levels took 400 MB in all. A level's methods each do one or two binary searches.

## Letting details wait

Some items are important, but too detailed to label a wide stretch of the line. `thin_with_limits` takes what `thin` does, and then a function that gives an item's *limit*: the widest spacing at which it's worth showing, or none.

```stet
import local/thinning

data Event { name: Text, year: Int, weight: Int, limit: Int? = none }

fn main() {
  events = [
    Event { name: "Apollo program", year: 1961, weight: 6 },
    Event { name: "Eagle lands", year: 1969, weight: 9, limit: 5 },
    Event { name: "Skylab", year: 1973, weight: 4 },
  ]

  timeline = thinning.thin_with_limits(
    events,
    event => event.year,
    (a, b) => a.weight > b.weight,
    [20, 5],
    limit_of: event => event.limit,
  )

  for level in timeline.levels {
    Console.print("{level.spacing}: {level.survivors.map(item => events[item].name)}")
  }
}
```

That prints `20: ["Apollo program"]` and `5: ["Apollo program", "Eagle lands"]`. Without its limit, the landing would stand for all three at the wider level.

At a level whose spacing is above its limit, an item *waits*. It leaves its room to the items that aren't waiting, and goes to the nearest survivor like any hidden item. At the other levels it takes its turn by its importance, though survivors of wider levels keep their places. A limit doesn't change an item's importance, so a view counts a waiting item and may highlight it.

**A waiting item is shown after all if no survivor is closer to it than the spacing,** since it would otherwise be lost. Such items are added last, so at that level they take no room from an item that isn't waiting. They then keep their places at finer levels, like any survivor.

Among waiting items, the one with the wider limit goes first, and importance only decides between equal limits. So if "Apollo program" has the limit 50 and you add the spacing 100, where both wait, it's still the marker, and the landing isn't. Limits are compared as you gave them, whether or not a spacing lies between them, so give items of one kind the same limit. Among items that aren't waiting, limits make no difference.

The items that have limits are sorted by them once, however many levels there are. For a million items, that cost at most about 70 ms.

A limit needn't be one of the spacings, and can be 0. A negative one fails with a `LimitError`, which has the first such `item` in your list and its `limit`. A `SpacingError` comes before that.

## Drawing a screen

`timeline.view(low, high, room, highlights)` shows the window from `low` to `high`, both included. `room` is the least distance that markers need at this zoom, and `highlights` is how many items each marker may name, which can be 0.

| On the `View` | What it gives |
|-|-|
| `level` | The index of the last level whose spacing is at least the room, or 0 if there's none |
| `is_cramped` | Whether there was none, so that markers may be closer than the room |
| `markers` | A `ViewMarker` for each survivor that's in the window or represents a hidden item there, in the order of `survivors` |

A marker's *counted items* are the hidden items that it represents and that lie in the window. Its own item is never one of them.

| On a `ViewMarker` | What it gives |
|-|-|
| `item`, `position` | The survivor, and where it is |
| `side` | Whether it's `:before`, `:inside` or `:after` the window |
| `count` | How many counted items it has |
| `span` | Their `low` and `high` position, or none if the count is 0 |
| `highlights` | The most important of them, best first, and the earlier of two that are equal |
| `opens_at` | The index of the first level at which any of them is visible, or none if none ever is |

The call fails with a `ViewError` if `low` is above `high` (`:reversed_window`), the room is negative (`:negative_room`) or the number of highlights is (`:negative_highlights`), in that order.

A view doesn't go through the items that are hidden or off the screen. It does a few binary searches for each marker, and a few lookups in a table for each highlight. With a million items at twenty spacings, a thousand views of fifty markers with three highlights each took about 0.2 s at the slowest zoom. `thin` builds that table. For a million items it raised the peak memory by up to 7 MB, or about a tenth, and added too little time to tell from noise.

## What's proved

These hold for any positions, any spacings, any limits or none, and any comparison, even one that contradicts itself.

Levels:

- There's one level for each spacing, widest first. A spacing of 0 shows everything, and a repeated one adds nothing.
- At every level, survivors are at least that level's spacing apart.
- Every hidden item is closer than the spacing to its representative, and no survivor is nearer. It's listed once, under that survivor alone, and `hidden_count` agrees with the list.
- `survivors` and `hidden_by` are in order of position, and in your list's order where items share one.
- An item is visible at its first level and all finer ones, and at no wider one.
- If no limit is below the widest spacing, `thin_with_limits` gives the very same result as `thin`.

Views:

- A screen accounts for everything on it: each item in the window is a marker or is counted under exactly one, and no item outside the window is counted.
- Panning never reshuffles the screen: at the same room, an item that's in two windows has the same marker in both.
- A view's level and markers, and each marker's position, side, count, span and opening level, are as described above. Unless it's cramped, its markers are at least the room apart.
- A marker has as many highlights as were asked for, or all of its counted items if there are fewer. They're all counted items, and none is repeated.

Errors:

- `thin` fails only for missing or negative spacings, and its error says which, naming the first negative one. `thin_with_limits` fails in the same way, and otherwise only for a negative limit, naming the first item that has one.
- `view` fails only for the three reasons above, and its error is for the first that applies.
- Every call ends and doesn't panic, if the same is true of your functions, and any index that you give to a level is in your list. The package says `must not panic`, which `stet add` checks for you.

The rules on importance also need a comparison that the items can be sorted by. Here an item *beats* another if it's more important, or is equally important and earlier in your list, whether you write `>` or `>=`.

- An item is hidden only if a survivor that's closer than the spacing was visible at a wider level, or took its turn first.
- At each level, the items that aren't waiting take their turns before those that are. Of two that are waiting, the one with the wider limit goes first. Otherwise, an item goes before any that it beats.
- An item that has only its details near it is visible at every level, however important they are. *Near* is closer than the widest spacing. A *detail* waits at that spacing, and has a narrower limit than the item, if the item has one.
- If the limits below the widest spacing are all the same, the waiting items go by importance alone.
- A hidden item that's equally near two survivors goes to the one that beats the other.
- A marker's highlights are its most important counted items, best first.

There are two things about limits that these rules don't promise:

- **That a waiting item is hidden.** It's shown if no survivor is closer than the spacing, which is common where items are sparse. It may then stand for items that aren't waiting, and keep them hidden at finer levels, even if they're more important.
- **That an item appears once it stops waiting.** A lesser neighbor may have taken the room by then. With the spacings `[20, 10, 5]` in the Apollo example, Skylab appears at 10, and "Eagle lands" never does.

### Where the proofs stop

They assume that your functions have no side effects, that memory doesn't run out, and that the standard library, such as its sorts and its binary search, does what it claims.

They're made for one type of item, in proved.stet, which also states the main rules again from a caller's side. Other types use the same code, and only your functions look inside an item.

A build keeps some of the package's index checks although they're proved never to fail, so your release's report may still count them as places that can panic.

### What's checked at run time

An index that you give to a level's method is checked, and one outside your list panics. tests/misuse.tests tries that on all four methods.

### What's only tested

- Time and memory. test/large.stet thins a million items in four shapes, and in three more with limits, one where they all differ, and fails at about ten times the usual CPU time, or at 256 MB. It also builds a thousand sparse levels in 6 MB, and asks each finest level about every item within a time limit. A smaller slowdown would pass. That `thin` is no slower for the package having limits, and that limits which all differ at most about double the time, were only measured by hand.
- The cost of views. test/views.stet draws a thousand screens at each of twenty zooms, for a million items in three shapes, and fails if any thousand take a second of CPU time. leaders.tests limits the table's memory. The time to build the table was only measured by hand.
- That each position and each limit is read once, and the items are ranked once, however many levels there are.
- That a program which says `must not panic` and `must terminate` can thin with or without limits, draw a view and be released. slow/importer.sh tries it, and takes too long for the gate.
- The comparisons above for scores in bands, and for scores that may be NaN.
- The wording of the error messages, the numbers in a `ViewError`, and the demo.

The tests also compare every answer with a plain model of the spec, of limits and of views, with both `>` and `>=` (tests/model.tests).

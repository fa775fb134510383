// How limits let items wait for a closer zoom.

import thinning { LimitError, SpacingError, View, thin, thin_with_limits }
import ./helpers { Item, groups, marker_of, thin_items, thin_items_with_limits }

fn five_items(limit_of_1: Int?, limit_of_3: Int? = none) -> List<Item> {
  [Item(0, 8), Item(14, 9, limit_of_1), Item(18, 6), Item(40, 4, limit_of_3), Item(33, 2)]
}

// An item waits where the spacing is above its limit, and leaves its room to the others.

test "an item waits at the levels whose spacing is above its limit" {
  result = thin_items_with_limits(five_items(each(10, 19)), [20, 10, 3])
  expect result.first_levels == [0, 1, 2, 0, 2]
  expect groups(result.levels[0]) == [(0, [1, 2]), (3, [4])]
  expect groups(result.levels[1]) == [(0, []), (1, [2]), (3, [4])]
  expect result.levels[2].survivors == [0, 1, 2, 4, 3]
}

test "an item with the limit 0 waits for a spacing of 0" {
  items = [Item(0, 1), Item(1, 9, limit: 0)]
  result = thin_items_with_limits(items, [5, 2])
  expect result.first_levels == [0, none]
  expect groups(result.levels[each(0, 1)]) == [(0, [1])]
  expect thin_items_with_limits(items, [5, 2, 0]).first_levels == [0, 2]
}

test "a waiting item gives way to one that's as important and later" {
  items = [Item(0, 5, limit: 2), Item(3, 5)]
  result = thin_items_with_limits(items, [10, 2])
  expect groups(result.levels[0]) == [(1, [0])]
  expect result.levels[1].survivors == [0, 1]
}

test "a limit of at least the widest spacing changes nothing" {
  limits: List<Int?> = [20, Int.max_value(), none]
  items = five_items(each(limits))
  result = thin_items_with_limits(items, [20, 10, 3])
  expect result.first_levels == [1, 0, 2, 0, 2]
  expect result.levels[0].hidden_by(1) == [0, 2]

  unlimited = thin_items(items, [20, 10, 3])
  expect result.levels.map(groups) == unlimited.levels.map(groups)
}

test "no items give empty levels" {
  expect thin_items_with_limits([], [10]).levels[0].survivors == []
}

// Nothing is lost, so a waiting item is shown if no survivor can stand for it.

test "a waiting item is shown if no survivor is closer than the spacing" {
  near = [Item(0, 1), Item(19, 9, limit: 3)]
  far = [Item(0, 1), Item(20, 9, limit: 3)]
  expect thin_items_with_limits(near, [20]).first_levels == [0, none]
  expect thin_items_with_limits(far, [20]).first_levels == [0, 0]

  // This one is hidden until the spacing is too narrow for its representative.
  expect thin_items_with_limits(near, [20, 10, 3]).first_levels == [0, 1]
}

test "a waiting item appears once it has room, even if it still waits then" {
  items = [Item(0, 1), Item(12, 9, limit: 1), Item(15, 2, limit: 4)]
  result = thin_items_with_limits(items, [20, 10, 3])
  expect result.first_levels == [0, 2, 1]
  expect result.levels[1].hidden_by(2) == [1]
}

test "a waiting item that has to be shown takes no room at that level, and then keeps its place" {
  items = [Item(0, 5), Item(19, 1), Item(21, 9, limit: 0)]
  result = thin_items_with_limits(items, [20, 10])
  expect groups(result.levels[each(0, 1)]) == [(0, []), (2, [1])]
  expect thin_items_with_limits(items, [10]).levels[0].survivors == [0, 1]
}

test "a waiting item that's shown can keep out a more important item that has no limit" {
  items = [Item(0, 9), Item(19, 8), Item(21, 1, limit: 0)]
  result = thin_items_with_limits(items, [20, 10, 3])
  expect result.levels[each(0..3)].survivors == [0, 2]
  expect result.first_levels == [0, none, 0]
}

// Among waiting items, the wider limit goes first, and then the more important.

test "waiting items go by the wider limit, then by importance, and then by the caller's order" {
  items = [Item(0, 1, limit: 4), Item(2, 5, limit: 4), Item(4, 5, limit: 4), Item(6, 9, limit: 3)]
  expect groups(thin_items_with_limits(items, [10]).levels[0]) == [(1, [0, 2, 3])]
}

test "if every item waits with the same limit, the most important ones stand for the rest" {
  items = [Item(0, 1, limit: 0), Item(2, 9, limit: 0), Item(4, 9, limit: 0), Item(30, 2, limit: 0)]
  expect groups(thin_items_with_limits(items, [10]).levels[0]) == [(1, [0, 2]), (3, [])]
}

test "a waiting item gives way to one with a wider limit that's as important and later" {
  items = [Item(0, 5, limit: 2), Item(3, 5, limit: 5)]
  result = thin_items_with_limits(items, [10, 2])
  expect groups(result.levels[0]) == [(1, [0])]
  expect result.levels[1].survivors == [0, 1]
}

test "a waiting item that's hidden takes no room from one with a narrower limit" {
  items = [Item(0, 1), Item(25, 9, limit: 2), Item(30, 2, limit: 10), Item(12, 8, limit: 15)]
  result = thin_items_with_limits(items, [20, 10, 2])
  expect result.first_levels == [0, 2, 0, 1]
  expect groups(result.levels[0]) == [(0, [3]), (2, [1])]
}

test "adding a wider zoom doesn't put a detail in its program's place" {
  program = Item(1961, 6, limit: 50)
  landing = Item(1969, 9, limit: 5)
  expect thin_items_with_limits([program, landing], [50, 20, 5]).first_levels == [0, 2]

  result = thin_items_with_limits([program, landing], [100, 50, 20, 5])
  expect result.first_levels == [0, 3]
  expect groups(result.levels[each(0..3)]) == [(0, [1])]
}

test "limits are compared as they were given, but only among items that are waiting" {
  items = [Item(0, 9, limit: 6), Item(3, 1, limit: 9)]
  expect thin_items_with_limits(items, [20, 5]).levels.map(level => level.survivors) == [[1], [1]]
  expect thin_items_with_limits(items, [5]).levels[0].survivors == [0]
}

test "limits are compared exactly at both ends of their range" {
  top = Int.max_value()
  items = [Item(0, 9, limit: 0), Item(1, 5, limit: top - 2), Item(2, 1, limit: top - 1)]
  expect thin_items_with_limits(items, [top]).levels[0].survivors == [2]
}

// Survivors keep their places when other items stop waiting.

test "a survivor keeps its place when a more important item stops waiting" {
  items = [Item(0, 3), Item(4, 9, limit: 10)]
  expect thin_items_with_limits(items, [20, 10, 3]).first_levels == [0, 2]
}

test "a limit can hide an item for good, as in the README's Apollo example" {
  items = [Item(1961, 6), Item(1969, 9, limit: 5), Item(1973, 4)]
  expect thin_items_with_limits(items, [20, 5]).first_levels == [0, 1, none]
  expect thin_items_with_limits(items, [20, 10, 5]).first_levels == [0, none, 1]
}

// A limit doesn't change an item's importance, or how a view describes it.

test "representatives and highlights go by importance, and never by limits" {
  items = [
    Item(0, 1, limit: 8),
    Item(10, 5, limit: 4),
    Item(5, 7, limit: 2),
    Item(9, 9, limit: 1),
    Item(8, 2, limit: 3),
  ]
  result = thin_items_with_limits(items, [10])
  expect groups(result.levels[0]) == [(0, []), (1, [2, 4, 3])]
  expect result.view(0, 10, room: 10, highlights: 3).markers
    == [marker_of(0, at: 0), marker_of(1, at: 10, count: 3, span: (5, 9), highlights: [3, 2, 4])]
}

test "an item that's halfway goes to the more important survivor, even one that appeared later" {
  result = thin_items_with_limits([Item(0, 2), Item(10, 9, limit: 10), Item(5, 1)], [20, 10])
  expect groups(result.levels[0]) == [(0, [2, 1])]
  expect groups(result.levels[1]) == [(0, []), (1, [2])]
}

test "a view counts and highlights a waiting item like any other" {
  result = thin_items_with_limits(five_items(each(10, 19)), [20, 10, 3])
  view = result.view(0, 40, room: 20, highlights: 2)
  expect view == View {
    level: 0,
    is_cramped: false,
    markers: [
      marker_of(0, at: 0, count: 2, span: (14, 18), highlights: [1, 2], opens_at: 1),
      marker_of(3, at: 40, count: 1, span: (33, 33), highlights: [4], opens_at: 2),
    ],
  }
}

test "a survivor outside the window is a marker for the waiting items inside" {
  items = [Item(0, 1), Item(12, 9, limit: 1), Item(15, 2, limit: 4)]
  view = thin_items_with_limits(items, [20, 10, 3]).view(1, 20, room: 20, highlights: 2)
  expect view.markers == [
    marker_of(0, at: 0, side: :before, count: 2, span: (12, 15), highlights: [1, 2], opens_at: 1),
  ]
}

test "a marker opens where its waiting item really appears, which is past a repeated spacing" {
  result = thin_items_with_limits([Item(0, 1, limit: 5), Item(3, 9, limit: 2)], [10, 10, 2])
  expect result.first_levels == [0, 2]

  view = result.view(0, 3, room: 10, highlights: 1)
  expect view.level == 1
  expect view.markers == [marker_of(0, at: 0, count: 1, span: (3, 3), highlights: [1], opens_at: 2)]
}

// Each limit is read once, and a negative one is refused.

test "each limit is read once, however many levels there are" {
  var reads = List.filled(100, 0)
  _ = thin_with_limits(
    List.filled_by(100, item => item),
    item => item,
    (a, b) => a % 7 > b % 7,
    List.filled_by(20, level => level * 2),
    item => {
      reads[item] += 1
      if item % 3 == 0 { none } else { item }
    },
  )

  expect reads == List.filled(100, 1)
}

test "a negative limit is refused, after the errors for spacings" {
  items = five_items(limit_of_1: -1, limit_of_3: -7)
  expect thin_items_with_limits(items, [20, 10, 3]) fails LimitError { item: 1, limit: -1 }
  expect thin_items_with_limits(items, [0]) fails LimitError { item: 1, limit: -1 }
  expect thin_items_with_limits(items, [20, -2]) fails SpacingError.negative(-2)
  expect thin_items_with_limits(items, []) fails SpacingError.no_spacings
  expect "{LimitError { item: 3, limit: -7 }}" == "the limit -7 of item 3 is negative"
}

// The match has no other arm, so this compiles only if `thin` has no new way to fail.
test "a caller that gives no limits has only the errors for spacings to handle" {
  days: List<Int> = [1, 2]
  refused = thin(days, day => day, (a, b) => a > b, [-2]).levels.size catch e {
    match e {
      :no_spacings => 0
      :negative(spacing) => spacing
    }
  }

  expect refused == -2
}

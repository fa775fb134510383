// The cases that limits were specified with, and some others at the edges.

import thinning {
  Level, LimitError, SpacingError, Span, Thinning, View, ViewMarker, thin, thin_with_limits,
}

data Item { at: Int, weight: Int, limit: Int? = none }

fn thin_items(items: [Item], spacings: [Int]) -> Thinning {
  thin_with_limits(
    items,
    item => item.at,
    (a, b) => a.weight > b.weight,
    spacings,
    item => item.limit,
  )
}

fn five_items(limit_of_1: Int?, limit_of_3: Int? = none) -> List<Item> {
  [
    Item { at: 0, weight: 8 },
    Item { at: 14, weight: 9, limit: limit_of_1 },
    Item { at: 18, weight: 6 },
    Item { at: 40, weight: 4, limit: limit_of_3 },
    Item { at: 33, weight: 2 },
  ]
}

// Each survivor, and the items that it hides.
fn groups(level: Level) -> List<(Size, List<Size>)> {
  level.survivors.map(item => (item, level.hidden_by(item)))
}

test "an item waits at the levels whose spacing is above its limit" {
  result = thin_items(five_items(each(10, 19)), [20, 10, 3])
  expect result.first_levels == [0, 1, 2, 0, 2]
  expect groups(result.levels[0]) == [(0, [1, 2]), (3, [4])]
  expect groups(result.levels[1]) == [(0, []), (1, [2]), (3, [4])]
  expect result.levels[2].survivors == [0, 1, 2, 4, 3]
}

test "a limit of at least the widest spacing changes nothing" {
  limits: List<Int?> = [20, Int.max_value(), none]
  items = five_items(each(limits))
  result = thin_items(items, [20, 10, 3])
  expect result.first_levels == [1, 0, 2, 0, 2]
  expect result.levels[0].hidden_by(1) == [0, 2]

  unlimited = thin(items, item => item.at, (a, b) => a.weight > b.weight, [20, 10, 3])
  expect result.levels.map(groups) == unlimited.levels.map(groups)
}

test "a view counts and highlights a waiting item like any other" {
  view = thin_items(five_items(each(10, 19)), [20, 10, 3]).view(0, 40, room: 20, highlights: 2)
  expect view == View {
    level: 0,
    is_cramped: false,
    markers: [
      ViewMarker {
        item: 0,
        position: 0,
        side: :inside,
        count: 2,
        span: Span { low: 14, high: 18 },
        highlights: [1, 2],
        opens_at: 1,
      },
      ViewMarker {
        item: 3,
        position: 40,
        side: :inside,
        count: 1,
        span: Span { low: 33, high: 33 },
        highlights: [4],
        opens_at: 2,
      },
    ],
  }
}

test "a negative limit is refused, after the errors for spacings" {
  items = five_items(limit_of_1: -1, limit_of_3: -7)
  expect thin_items(items, [20, 10, 3]) fails LimitError { item: 1, limit: -1 }
  expect thin_items(items, [0]) fails LimitError { item: 1, limit: -1 }
  expect thin_items(items, [20, -2]) fails SpacingError.negative(-2)
  expect thin_items(items, []) fails SpacingError.no_spacings
  expect "{LimitError { item: 3, limit: -7 }}" == "the limit -7 of item 3 is negative"
}

// The match has no other arm, so this compiles only if `thin` has no new way to fail.
test "a caller that gives no limits has only the errors for spacings to handle" {
  days: List<Int> = [1, 2]
  refused = thin(days, day => day, (a, b) => a > b, [-2]).levels.size catch e {
    match e {
      :no_spacings => 0
      :negative(spacing) => spacing
    }
  }

  expect refused == -2
}

test "a survivor keeps its place when a more important item stops waiting" {
  items = [Item { at: 0, weight: 3 }, Item { at: 4, weight: 9, limit: 10 }]
  expect thin_items(items, [20, 10, 3]).first_levels == [0, 2]
}

test "a limit can hide an item for good, as in the README's Apollo example" {
  items = [
    Item { at: 1961, weight: 6 },
    Item { at: 1969, weight: 9, limit: 5 },
    Item { at: 1973, weight: 4 },
  ]
  expect thin_items(items, [20, 5]).first_levels == [0, 1, none]
  expect thin_items(items, [20, 10, 5]).first_levels == [0, none, 1]
}

test "an item with the limit 0 waits for a spacing of 0" {
  items = [Item { at: 0, weight: 1 }, Item { at: 1, weight: 9, limit: 0 }]
  result = thin_items(items, [5, 2])
  expect result.first_levels == [0, none]
  expect groups(result.levels[each(0, 1)]) == [(0, [1])]
  expect thin_items(items, [5, 2, 0]).first_levels == [0, 2]
}

test "a waiting item gives way to one that's as important and later" {
  result = thin_items([Item { at: 0, weight: 5, limit: 2 }, Item { at: 3, weight: 5 }], [10, 2])
  expect groups(result.levels[0]) == [(1, [0])]
  expect result.levels[1].survivors == [0, 1]
}

test "a waiting item is shown if no survivor is closer than the spacing" {
  near = [Item { at: 0, weight: 1 }, Item { at: 19, weight: 9, limit: 3 }]
  far = [Item { at: 0, weight: 1 }, Item { at: 20, weight: 9, limit: 3 }]
  expect thin_items(near, [20]).first_levels == [0, none]
  expect thin_items(far, [20]).first_levels == [0, 0]

  // This one is hidden until the spacing is too narrow for its representative.
  expect thin_items(near, [20, 10, 3]).first_levels == [0, 1]
}

test "if every item waits with the same limit, the most important ones stand for the rest" {
  items = [(0, 1), (2, 9), (4, 9), (30, 2)].map(((at, weight)) => Item { at, weight, limit: 0 })
  expect groups(thin_items(items, [10]).levels[0]) == [(1, [0, 2]), (3, [])]
}

test "a waiting item that has to be shown takes no room at that level, and then keeps its place" {
  items = [
    Item { at: 0, weight: 5 },
    Item { at: 19, weight: 1 },
    Item { at: 21, weight: 9, limit: 0 },
  ]
  result = thin_items(items, [20, 10])
  expect groups(result.levels[each(0, 1)]) == [(0, []), (2, [1])]
  expect thin_items(items, [10]).levels[0].survivors == [0, 1]
}

test "a waiting item that's shown can keep out a more important item that has no limit" {
  items = [
    Item { at: 0, weight: 9 },
    Item { at: 19, weight: 8 },
    Item { at: 21, weight: 1, limit: 0 },
  ]
  result = thin_items(items, [20, 10, 3])
  expect result.levels[each(0..3)].survivors == [0, 2]
  expect result.first_levels == [0, none, 0]
}

test "adding a wider zoom doesn't put a detail in its program's place" {
  program = Item { at: 1961, weight: 6, limit: 50 }
  landing = Item { at: 1969, weight: 9, limit: 5 }
  expect thin_items([program, landing], [50, 20, 5]).first_levels == [0, 2]

  result = thin_items([program, landing], [100, 50, 20, 5])
  expect result.first_levels == [0, 3]
  expect groups(result.levels[each(0..3)]) == [(0, [1])]
}

// Each triple is a position, a weight and a limit.
fn limited(triples: [(Int, Int, Int)]) -> List<Item> {
  triples.map(((at, weight, limit)) => Item { at, weight, limit })
}

test "waiting items go by the wider limit, then by importance, and then by the caller's order" {
  items = limited([(0, 1, 4), (2, 5, 4), (4, 5, 4), (6, 9, 3)])
  expect groups(thin_items(items, [10]).levels[0]) == [(1, [0, 2, 3])]
}

test "a waiting item gives way to one with a wider limit that's as important and later" {
  result = thin_items(limited([(0, 5, 2), (3, 5, 5)]), [10, 2])
  expect groups(result.levels[0]) == [(1, [0])]
  expect result.levels[1].survivors == [0, 1]
}

test "limits are compared as they were given, but only among items that are waiting" {
  items = limited([(0, 9, 6), (3, 1, 9)])
  expect thin_items(items, [20, 5]).levels.map(level => level.survivors) == [[1], [1]]
  expect thin_items(items, [5]).levels[0].survivors == [0]
}

test "limits are compared exactly at both ends of their range" {
  top = Int.max_value()
  items = limited([(0, 9, 0), (1, 5, top - 2), (2, 1, top - 1)])
  expect thin_items(items, [top]).levels[0].survivors == [2]
}

test "a waiting item that's hidden takes no room from one with a narrower limit" {
  items = [Item { at: 0, weight: 1 }] + limited([(25, 9, 2), (30, 2, 10), (12, 8, 15)])
  result = thin_items(items, [20, 10, 2])
  expect result.first_levels == [0, 2, 0, 1]
  expect groups(result.levels[0]) == [(0, [3]), (2, [1])]
}

test "representatives and highlights go by importance, and never by limits" {
  result = thin_items(limited([(0, 1, 8), (10, 5, 4), (5, 7, 2), (9, 9, 1), (8, 2, 3)]), [10])
  expect groups(result.levels[0]) == [(0, []), (1, [2, 4, 3])]
  expect result.view(0, 10, room: 10, highlights: 3).markers == [
    ViewMarker {
      item: 0,
      position: 0,
      side: :inside,
      count: 0,
      span: none,
      highlights: [],
      opens_at: none,
    },
    ViewMarker {
      item: 1,
      position: 10,
      side: :inside,
      count: 3,
      span: Span { low: 5, high: 9 },
      highlights: [3, 2, 4],
      opens_at: none,
    },
  ]
}

test "no items give empty levels" { expect thin_items([], [10]).levels[0].survivors == [] }

test "each limit is read once, however many levels there are" {
  var reads = List.filled(100, 0)
  _ = thin_with_limits(
    List.filled_by(100, item => item),
    item => item,
    (a, b) => a % 7 > b % 7,
    List.filled_by(20, level => level * 2),
    item => {
      reads[item] += 1
      if item % 3 == 0 { none } else { item }
    },
  )

  expect reads == List.filled(100, 1)
}

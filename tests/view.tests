// The cases that views were specified with, and some others at the edges.

import thinning { Span, Thinning, View, ViewError, ViewMarker, thin }

// Each pair is a position and a weight.
fn thin_pairs(pairs: [(Int, Int)], spacings: [Int]) -> Thinning {
  thin(pairs, pair => pair.0, (a, b) => a.1 > b.1, spacings)
}

fn eight_items() -> Thinning {
  thin_pairs([(0, 3), (4, 9), (7, 5), (15, 2), (12, 5), (22, 7), (22, 1), (40, 4)], [20, 10, 3])
}

// A marker inside the window that counts nothing.
fn alone(item: Size, position: Int) -> ViewMarker {
  ViewMarker { item, position, side: :inside, count: 0, span: none, highlights: [], opens_at: none }
}

test "a view uses the last level that has enough room, and describes what each marker hides" {
  view = eight_items().view(0, 40, room: 8, highlights: 2)
  expect view.level == 1 and not view.is_cramped
  expect view.markers == [
    ViewMarker {
      item: 1,
      position: 4,
      side: :inside,
      count: 3,
      span: Span { low: 0, high: 12 },
      highlights: [2, 4],
      opens_at: 2,
    },
    ViewMarker {
      item: 5,
      position: 22,
      side: :inside,
      count: 2,
      span: Span { low: 15, high: 22 },
      highlights: [3, 6],
      opens_at: 2,
    },
    alone(7, 40),
  ]
}

test "a survivor outside the window is a marker for its items inside" {
  view = eight_items().view(10, 20, room: 10, highlights: 2)
  expect view.level == 1 and not view.is_cramped
  expect view.markers == [
    ViewMarker {
      item: 1,
      position: 4,
      side: :before,
      count: 1,
      span: Span { low: 12, high: 12 },
      highlights: [4],
      opens_at: 2,
    },
    ViewMarker {
      item: 5,
      position: 22,
      side: :after,
      count: 1,
      span: Span { low: 15, high: 15 },
      highlights: [3],
      opens_at: 2,
    },
  ]
}

test "a window includes both its ends, and one with no items has no markers" {
  expect eight_items().view(22, 22, room: 10, highlights: 2).markers == [
    ViewMarker {
      item: 5,
      position: 22,
      side: :inside,
      count: 1,
      span: Span { low: 22, high: 22 },
      highlights: [6],
      opens_at: none,
    },
  ]

  expect eight_items().view(23, 39, room: 10, highlights: 2).markers == []
}

test "a view is cramped only if no level is wide enough" {
  markers: List<ViewMarker> = [
    ViewMarker {
      item: 1,
      position: 4,
      side: :before,
      count: 5,
      span: Span { low: 7, high: 22 },
      highlights: [5, 2, 4],
      opens_at: 1,
    },
  ]

  expect eight_items().view(5, 39, room: 21, highlights: 3)
    == View { level: 0, is_cramped: true, markers }
  expect eight_items().view(5, 39, room: 20, highlights: 3)
    == View { level: 0, is_cramped: false, markers }
}

test "a window may be the whole of Int's range" {
  view = eight_items().view(Int.min_value(), Int.max_value(), room: 0, highlights: 0)
  expect view.level == 2 and not view.is_cramped
  expect view.markers == [
    alone(0, 0),
    alone(1, 4),
    alone(2, 7),
    alone(4, 12),
    alone(3, 15),
    ViewMarker {
      item: 5,
      position: 22,
      side: :inside,
      count: 1,
      span: Span { low: 22, high: 22 },
      highlights: [],
      opens_at: none,
    },
    alone(7, 40),
  ]
}

test "a bad request is refused for the first thing that's wrong with it" {
  expect eight_items().view(9, 8, room: -1, highlights: -1) fails :reversed_window(Span {
    low: 9,
    high: 8,
  })

  expect eight_items().view(8, 9, room: -1, highlights: -1) fails :negative_room(-1)
  expect eight_items().view(8, 9, room: 1, highlights: -1) fails :negative_highlights(-1)
}

test "each refusal says what was wrong" {
  window = Span { low: 9, high: 8 }
  expect "{ViewError.reversed_window(window)}" == "the window from 9 to 8 is reversed"
  expect "{ViewError.negative_room(-1)}" == "the room -1 is negative"
  expect "{ViewError.negative_highlights(-1)}" == "the number of highlights -1 is negative"
}

test "of two levels with the same spacing, a view uses the later" {
  twins = thin_pairs([(5, 1), (5, 1)], [10, 0, 10])
  wide = twins.view(5, 5, room: 1, highlights: 1)
  expect wide.level == 1
  expect wide.markers == [
    ViewMarker {
      item: 0,
      position: 5,
      side: :inside,
      count: 1,
      span: Span { low: 5, high: 5 },
      highlights: [1],
      opens_at: 2,
    },
  ]

  fine = twins.view(5, 5, room: 0, highlights: 1)
  expect fine.level == 2 and fine.markers == [alone(0, 5), alone(1, 5)]
}

test "a marker may count an item that's more important than itself" {
  expect thin_pairs([(0, 9), (15, 8), (21, 1)], [20]).view(0, 21, room: 20, highlights: 1).markers
    == [
      alone(0, 0),
      ViewMarker {
        item: 2,
        position: 21,
        side: :inside,
        count: 1,
        span: Span { low: 15, high: 15 },
        highlights: [1],
        opens_at: none,
      },
    ]
}

test "no items give no markers" {
  view = thin_pairs([], [20]).view(0, 21, room: 20, highlights: 1)
  expect view == View { level: 0, is_cramped: false, markers: [] }
}

test "a marker opens by the items in the window, and not by the others that it hides" {
  timeline = thin_pairs([(0, 9), (2, 1), (8, 5)], [10, 5, 1])
  expect timeline.view(0, 8, room: 10, highlights: 0).markers[0].opens_at == 1
  expect timeline.view(0, 7, room: 10, highlights: 0).markers[0].opens_at == 2
  expect timeline.view(0, 1, room: 10, highlights: 0).markers[0].opens_at is none
}

test "the items and the request may all be at the ends of Int's range" {
  (low, high) = (Int.min_value(), Int.max_value())
  timeline = thin_pairs([(low, 9), (high, 8), (low + 1, 1), (-2, 2), (high, 3)], [high])
  view = timeline.view(low, high, room: high, highlights: high)
  expect view.markers.map(marker => marker.highlights) == [[3, 2], [4]]
  expect view.markers[0].span == Span { low: low + 1, high: -2 }
  expect timeline.view(high, high, room: 0, highlights: 1).markers[0].highlights == [4]
  expect timeline.view(low, low, room: 0, highlights: 1).markers == [alone(0, low)]
}

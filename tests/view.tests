// What a view says to draw on one screen.

import thinning { Span, Thinning, View, ViewError, ViewMarker }
import ./helpers { Item, marker_of, thin_items }

fn eight_items() -> Thinning {
  items = [
    Item(0, 3),
    Item(4, 9),
    Item(7, 5),
    Item(15, 2),
    Item(12, 5),
    Item(22, 7),
    Item(22, 1),
    Item(40, 4),
  ]
  thin_items(items, [20, 10, 3])
}

// Which level a view uses.

test "a view uses the last level that has enough room, and describes what each marker hides" {
  view = eight_items().view(0, 40, room: 8, highlights: 2)
  expect view.level == 1 and not view.is_cramped
  expect view.markers == [
    marker_of(1, at: 4, count: 3, span: (0, 12), highlights: [2, 4], opens_at: 2),
    marker_of(5, at: 22, count: 2, span: (15, 22), highlights: [3, 6], opens_at: 2),
    marker_of(7, at: 40),
  ]
}

test "of two levels with the same spacing, a view uses the later" {
  twins = thin_items([Item(5, 1), Item(5, 1)], [10, 0, 10])
  wide = twins.view(5, 5, room: 1, highlights: 1)
  expect wide.level == 1
  expect wide.markers == [marker_of(0, at: 5, count: 1, span: (5, 5), highlights: [1], opens_at: 2)]

  fine = twins.view(5, 5, room: 0, highlights: 1)
  expect fine.level == 2 and fine.markers == [marker_of(0, at: 5), marker_of(1, at: 5)]
}

test "a view is cramped only if no level is wide enough" {
  markers: List<ViewMarker> = [
    marker_of(1, at: 4, side: :before, count: 5, span: (7, 22), highlights: [5, 2, 4], opens_at: 1),
  ]

  expect eight_items().view(5, 39, room: 21, highlights: 3)
    == View { level: 0, is_cramped: true, markers }
  expect eight_items().view(5, 39, room: 20, highlights: 3)
    == View { level: 0, is_cramped: false, markers }
}

test "a cramped view uses the first level, even if it has no markers" {
  view = thin_items([Item(0, 9), Item(4, 5)], [10]).view(5, 9, room: 11, highlights: 1)
  expect view == View { level: 0, is_cramped: true, markers: [] }
}

// Which survivors are markers.

test "a survivor outside the window is a marker for its items inside" {
  view = eight_items().view(10, 20, room: 10, highlights: 2)
  expect view.level == 1 and not view.is_cramped
  expect view.markers == [
    marker_of(1, at: 4, side: :before, count: 1, span: (12, 12), highlights: [4], opens_at: 2),
    marker_of(5, at: 22, side: :after, count: 1, span: (15, 15), highlights: [3], opens_at: 2),
  ]
}

test "a window includes both its ends, and one with no items has no markers" {
  expect eight_items().view(22, 22, room: 10, highlights: 2).markers
    == [marker_of(5, at: 22, count: 1, span: (22, 22), highlights: [6])]

  expect eight_items().view(23, 39, room: 10, highlights: 2).markers == []
}

test "no items give no markers" {
  view = thin_items([], [20]).view(0, 21, room: 20, highlights: 1)
  expect view == View { level: 0, is_cramped: false, markers: [] }
}

// What a marker says about the items that it counts.

test "a marker describes only its items in the window, and highlights the earlier of two equals" {
  timeline = thin_items([Item(0, 9), Item(4, 5), Item(-4, 5), Item(2, 7), Item(-2, 5)], [10])
  expect timeline.view(-4, 4, room: 10, highlights: 3).markers
    == [marker_of(0, at: 0, count: 4, span: (-4, 4), highlights: [3, 1, 2])]
  expect timeline.view(-3, 4, room: 10, highlights: 3).markers
    == [marker_of(0, at: 0, count: 3, span: (-2, 4), highlights: [3, 1, 4])]
}

test "a marker may count an item that's more important than itself" {
  timeline = thin_items([Item(0, 9), Item(15, 8), Item(21, 1)], [20])
  expect timeline.view(0, 21, room: 20, highlights: 1).markers
    == [marker_of(0, at: 0), marker_of(2, at: 21, count: 1, span: (15, 15), highlights: [1])]
}

test "a marker opens by the items in the window, and not by the others that it hides" {
  timeline = thin_items([Item(0, 9), Item(2, 1), Item(8, 5)], [10, 5, 1])
  expect timeline.view(0, 8, room: 10, highlights: 0).markers[0].opens_at == 1
  expect timeline.view(0, 7, room: 10, highlights: 0).markers[0].opens_at == 2
  expect timeline.view(0, 1, room: 10, highlights: 0).markers[0].opens_at is none
}

// The ends of Int's range.

test "a window may be the whole of Int's range" {
  view = eight_items().view(Int.min_value(), Int.max_value(), room: 0, highlights: 0)
  expect view.level == 2 and not view.is_cramped
  expect view.markers == [
    marker_of(0, at: 0),
    marker_of(1, at: 4),
    marker_of(2, at: 7),
    marker_of(4, at: 12),
    marker_of(3, at: 15),
    marker_of(5, at: 22, count: 1, span: (22, 22)),
    marker_of(7, at: 40),
  ]
}

test "the items and the request may all be at the ends of Int's range" {
  (low, high) = (Int.min_value(), Int.max_value())
  items = [Item(low, 9), Item(high, 8), Item(low + 1, 1), Item(-2, 2), Item(high, 3)]
  timeline = thin_items(items, [high])
  view = timeline.view(low, high, room: high, highlights: high)
  expect view.markers.map(marker => marker.highlights) == [[3, 2], [4]]
  expect view.markers[0].span == Span { low: low + 1, high: -2 }
  expect timeline.view(high, high, room: 0, highlights: 1).markers[0].highlights == [4]
  expect timeline.view(low, low, room: 0, highlights: 1).markers == [marker_of(0, at: low)]
}

// Requests that are refused.

test "a bad request is refused for the first thing that's wrong with it" {
  expect eight_items().view(9, 8, room: -1, highlights: -1) fails :reversed_window(Span {
    low: 9,
    high: 8,
  })

  expect eight_items().view(8, 9, room: -1, highlights: -1) fails :negative_room(-1)
  expect eight_items().view(8, 9, room: 1, highlights: -1) fails :negative_highlights(-1)
}

test "each refusal says what was wrong" {
  window = Span { low: 9, high: 8 }
  expect "{ViewError.reversed_window(window)}" == "the window from 9 to 8 is reversed"
  expect "{ViewError.negative_room(-1)}" == "the room -1 is negative"
  expect "{ViewError.negative_highlights(-1)}" == "the number of highlights -1 is negative"
}

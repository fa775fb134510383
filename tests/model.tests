// Compares the package with a slow, plain reading of the spec, which shares no code with it.

import random
import thinning { Span, Thinning, View, ViewMarker, thin, thin_with_limits }

data Marker { at: Int, weight: Int }
data Scored { at: Int, score: F64 }

fn gap(a: Marker, b: Marker) -> i128 {
  difference = i128(a.at) - i128(b.at)
  max(difference, -difference)
}

// There's a limit or none for each marker, or the list is empty if limits aren't used.
fn waits(limits: [Int?], item: Size, spacing: Int) -> Bool {
  not limits.is_empty() and limits[item] is some(limit) and limit < spacing
}

fn plain_first_levels(markers: [Marker], limits: [Int?], widest_first: [Int]) -> List<Size?> {
  indexes = List.filled_by(markers.size, item => Size(item))
  most_important_first = indexes.sorted_by(item => (~markers[item].weight, item))
  var first_levels: List<Size?> = List.filled(markers.size, none), kept = List<Marker>()
  for level, spacing in widest_first {
    // Nothing may be lost, so an item that waits is still kept if no survivor can stand for it.
    ready = most_important_first.filter(item => not waits(limits, item, spacing))
    waiting = indexes
      .filter(item => waits(limits, item, spacing))
      .sorted_by(item => (-(limits[item] else panic("it waits")), ~markers[item].weight, item))
    for item in ready + waiting {
      if first_levels[item] is none and kept.all(other => gap(markers[item], other) >= spacing) {
        first_levels[item] = level
        kept.push(markers[item])
      }
    }
  }

  first_levels
}

fn plain_representative(markers: [Marker], survivors: [Size], item: Size) -> Size {
  if survivors.has(item) { return item }
  survivors.min_by(other => (gap(markers[item], markers[other]), ~markers[other].weight, other))
    else panic("a hidden item needs a survivor")
}

// The model has one answer, whether the caller compares with > or with >=.
fn thin_both_ways(markers: [Marker], spacings: [Int], limits: [Int?]) -> List<Thinning> {
  if limits.is_empty() {
    return [
      thin(markers, marker => marker.at, (a, b) => a.weight > b.weight, spacings),
      thin(markers, marker => marker.at, (a, b) => a.weight >= b.weight, spacings),
    ]
  }

  pairs = List.filled_by(markers.size, item => (markers[item], limits[item]))
  [
    thin_with_limits(pairs, p => p.0.at, (a, b) => a.0.weight > b.0.weight, spacings, p => p.1),
    thin_with_limits(pairs, p => p.0.at, (a, b) => a.0.weight >= b.0.weight, spacings, p => p.1),
  ]
}

fn expect_agreement(markers: [Marker], spacings: [Int], limits: [Int?] = []) {
  for result in thin_both_ways(markers, spacings, limits) {
    expect_plain_answer(result, markers, spacings, limits)
  }
}

fn expect_plain_answer(result: Thinning, markers: [Marker], spacings: [Int], limits: [Int?] = []) {
  widest_first = spacings.sorted().reversed()
  first_levels = plain_first_levels(markers, limits, widest_first)
  expect result.first_levels == first_levels
  expect result.levels.map(level => level.spacing) == widest_first

  along_line = List.filled_by(markers.size, item => Size(item)).sorted_by(item => markers[item].at)
  for index, level in result.levels {
    survivors = along_line.filter(item => first_levels[item] is some(first) and first <= index)
    expect level.survivors == survivors

    owners = List.filled_by(markers.size, item => plain_representative(markers, survivors, item))
    for item, owner in owners {
      hidden = along_line.filter(other => other != item and owners[other] == item)
      expect level.representative(item) == owner
      expect level.is_visible(item) == survivors.has(item)
      expect level.hidden_by(item) == hidden
      expect level.hidden_count(item) == hidden.size
    }
  }
}

fn plain_view(
  markers: [Marker],
  spacings: [Int],
  limits: [Int?],
  window: Span,
  room: Int,
  highlights: Int,
) -> View {
  widest_first = spacings.sorted().reversed()
  first_levels = plain_first_levels(markers, limits, widest_first)
  wide_enough = widest_first.find_last_where(spacing => spacing >= room)
  level = wide_enough else 0

  along_line = List.filled_by(markers.size, item => Size(item)).sorted_by(item => markers[item].at)
  survivors = along_line.filter(item => first_levels[item] is some(first) and first <= level)
  on_screen = along_line.filter(item => window.low <= markers[item].at <= window.high)
  owners = List.filled_by(markers.size, item => plain_representative(markers, survivors, item))
  var drawn = List<ViewMarker>()
  for item in survivors {
    counted = on_screen.filter(other => other != item and owners[other] == item)
    if counted.is_empty() and not on_screen.has(item) { continue }
    position = markers[item].at
    positions = counted.map(other => markers[other].at)
    drawn.push(ViewMarker {
      item,
      position,
      side: if on_screen.has(item) {
        :inside
      } else if position < window.low {
        :before
      } else {
        :after
      },
      count: counted.size,
      span: if (positions.min(), positions.max()) is (some(low), some(high)) {
        Span { low, high }
      } else {
        none
      },
      highlights: counted
        .sorted_by(other => (~markers[other].weight, other))
        .first_items(highlights),
      opens_at: counted.filter_map(other => first_levels[other]).min(),
    })
  }

  View { level, is_cramped: wide_enough is none, markers: drawn }
}

fn expect_plain_view(
  markers: [Marker],
  spacings: [Int],
  ends: (Int, Int),
  room: Int,
  highlights: Int,
  limits: [Int?] = [],
) {
  window = Span { low: min(ends.0, ends.1), high: max(ends.0, ends.1) }
  expected = plain_view(markers, spacings, limits, window, room, highlights)
  for result in thin_both_ways(markers, spacings, limits) {
    expect result.view(window.low, window.high, room, highlights) == expected
  }
}

test "it agrees with the model for any numbers" (
  markers: List<Marker>,
  first: u64,
  more: List<u64>,
) {
  expect_agreement(markers, ([first] + more).map(bits => Int(bits >> 1)))
}

test "it agrees with the model for every small arrangement of four markers" {
  for code in 0..10 * 10 * 10 * 10 {
    digits = [code % 10, code / 10 % 10, code / 100 % 10, code / 1000]
    expect_agreement(digits.map(digit => Marker { at: digit / 2, weight: digit % 2 }), [3, 2, 1])
  }
}

test "it agrees with the model on crowded lines with many ties" {
  var rng = random.new(each(0..100))
  markers = List.filled_by(rng.below(80), _ => {
    Marker { at: rng.between(-60, 60), weight: rng.below(5) }
  })

  expect_agreement(markers, List.filled_by(rng.between(1, 5), _ => rng.below(30)))
}

test "the README's comparison for scores that may be NaN makes those the least important" {
  var rng = random.new(each(0..20))
  markers = List.filled_by(60, _ => Marker { at: rng.below(200), weight: rng.below(5) })
  scored = markers.map(marker => Scored {
    at: marker.at,
    score: if marker.weight == 0 { F64.nan() } else { F64(marker.weight) },
  })

  result = thin(scored, item => item.at, (a, b) => a.score > b.score or b.score.is_nan(), [25, 6])
  expect_plain_answer(result, markers, [25, 6])
}

test "the README's comparison in bands ties the scores of each band, below 0 as well" {
  var rng = random.new(each(0..20))
  bands = List.filled_by(60, _ => Marker { at: rng.below(200), weight: rng.between(-2, 2) })
  scored = bands.map(band => Marker { at: band.at, weight: band.weight * 5 + rng.below(5) })
  result =
    thin(scored, item => item.at, (a, b) => a.weight.floor_div(5) > b.weight.floor_div(5), [25, 6])
  expect_plain_answer(result, bands, [25, 6])
}

test "a comparison that contradicts itself still leaves every item spaced or represented" {
  var rng = random.new(each(0..20))
  positions = List.filled_by(60, _ => rng.below(200))

  // As in rock, paper, scissors, each kind beats the next.
  result = thin(positions, at => at, (a, b) => (a + 1) % 3 == b % 3, [25, 6])
  for level in result.levels {
    shown = level.survivors.map(item => positions[item])
    for i in 1..shown.size { expect shown[i] - shown[i - 1] >= level.spacing }
    for item, at in positions {
      expect (at - positions[level.representative(item)]).abs() < level.spacing
    }

    expect level.survivors.sum(item => 1 + level.hidden_by(item).size) == positions.size
  }
}

test "a view agrees with the model for any numbers" (
  markers: List<Marker>,
  first: u64,
  more: List<u64>,
  ends: (Int, Int),
  room: u64,
  highlights: u64,
) {
  spacings = ([first] + more).map(bits => Int(bits >> 1))
  expect_plain_view(markers, spacings, ends, Int(room >> 1), Int(highlights >> 1))
}

test "a view agrees with the model on crowded lines with many ties" {
  var rng = random.new(each(0..100))
  markers = List.filled_by(rng.below(80), _ => {
    Marker { at: rng.between(-60, 60), weight: rng.below(5) }
  })

  spacings = List.filled_by(rng.between(1, 5), _ => rng.below(30))
  for _ in 0..20 {
    ends = (rng.between(-70, 70), rng.between(-70, 70))
    expect_plain_view(markers, spacings, ends, room: rng.below(32), highlights: rng.below(8))
  }
}

test "a view agrees with the model when markers count hundreds of items" {
  var rng = random.new(each(0..10))
  markers = List.filled_by(1500, _ => Marker { at: rng.below(1000), weight: rng.below(300) })
  for highlights in [1, 3, 40, 2000] {
    ends = (rng.below(1000), rng.below(1000))
    expect_plain_view(markers, [900, 300, 100, 30], ends, room: rng.below(1000), highlights)
  }
}

test "limits agree with the model for any numbers" (
  items: List<(Marker, u64?)>,
  first: u64,
  more: List<u64>,
) {
  limits: List<Int?> = items.map(item => item.1.map(bits => Int(bits >> 1)))
  expect_agreement(items.map(item => item.0), ([first] + more).map(bits => Int(bits >> 1)), limits)
}

test "limits agree with the model for every small arrangement of three markers" {
  choices: List<Int?> = [none, 0, 2]
  for code in 0..24 * 24 * 24 {
    digits = [code % 24, code / 24 % 24, code / (24 * 24)]
    markers = digits.map(digit => Marker { at: digit / 6, weight: digit % 2 })
    expect_agreement(markers, [3, 2, 1], digits.map(digit => choices[digit / 2 % 3]))
  }
}

test "limits agree with the model on crowded lines with many ties, and so do their views" {
  var rng = random.new(each(0..100))
  markers = List.filled_by(rng.below(80), _ => {
    Marker { at: rng.between(-60, 60), weight: rng.below(5) }
  })

  // From a quarter of the markers to all of them have a limit.
  quarters = rng.between(1, 4)
  limits: List<Int?> = markers.map(_ => if rng.below(4) < quarters { rng.below(30) } else { none })
  spacings = List.filled_by(rng.between(1, 5), _ => rng.below(30))
  expect_agreement(markers, spacings, limits)
  for _ in 0..20 {
    ends = (rng.between(-70, 70), rng.between(-70, 70))
    expect_plain_view(markers, spacings, ends, rng.below(32), highlights: rng.below(8), limits)
  }
}

test "limits agree with the model when items share a few limits, and a zoom is wider than those" {
  var rng = random.new(each(0..100))
  markers = List.filled_by(rng.below(80), _ => {
    Marker { at: rng.between(-100, 100), weight: rng.below(5) }
  })

  kinds = List.filled_by(rng.between(1, 3), _ => rng.below(30))
  limits: List<Int?> = markers.map(_ => kinds[rng.below(kinds.size)])
  spacings = List.filled_by(rng.below(5), _ => rng.below(30)) + [rng.between(30, 60)]
  expect_agreement(markers, spacings, limits)
}

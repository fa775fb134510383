// Comparisons of importance other than a plain `>`.

import random
import thinning { thin }
import ./helpers { Item, groups }
import ./model { expect_plain_levels }

data Scored { at: Int, score: F64 }

// Comparisons that the items can be sorted by.

test "ties go the same way when the comparison is >=" {
  items = [10, 5, 0, 11, 1].map(at => Item(at, 7))
  result = thin(items, item => item.at, (a, b) => a.weight >= b.weight, [10])
  expect result.levels[0].survivors == [2, 0]
  expect result.levels[0].hidden_by(0) == [1, 3]
}

test "a caller can give ties to the lower position instead" {
  items = [Item(2, 7), Item(1, 7)]
  result = thin(items, item => item.at, (a, b) => (a.weight, b.at) > (b.weight, a.at), [5])
  expect result.levels[0].survivors == [1]
}

// Comparisons that they can't be sorted by, and what the README says to write instead.

test "a comparison with a margin is accepted, but it's bands that let close scores tie safely" {
  items = [Item(0, 10), Item(1000, 14), Item(1, 18)]
  by_margin = thin(items, item => item.at, (a, b) => a.weight > b.weight + 5, [10])
  expect by_margin.levels[0].survivors.size == 2

  by_band =
    thin(items, item => item.at, (a, b) => a.weight.floor_div(5) > b.weight.floor_div(5), [10])
  expect by_band.levels[0].survivors == [2, 1]
  expect by_band.levels[0].hidden_by(2) == [0]
}

test "the README's comparison in bands ties the scores of each band, below 0 as well" {
  var rng = random.new(each(0..20))
  bands = List.filled_by(60, _ => Item(at: rng.below(200), weight: rng.between(-2, 2)))
  scored = bands.map(band => Item(band.at, band.weight * 5 + rng.below(5)))
  result =
    thin(scored, item => item.at, (a, b) => a.weight.floor_div(5) > b.weight.floor_div(5), [25, 6])
  expect_plain_levels(result, bands, [25, 6])
}

test "the README's comparison for scores that may be NaN makes those the least important" {
  var rng = random.new(each(0..20))
  items = List.filled_by(60, _ => Item(at: rng.below(200), weight: rng.below(5)))
  scored = items.map(item => Scored {
    at: item.at,
    score: if item.weight == 0 { F64.nan() } else { F64(item.weight) },
  })

  result = thin(scored, item => item.at, (a, b) => a.score > b.score or b.score.is_nan(), [25, 6])
  expect_plain_levels(result, items, [25, 6])
}

test "a comparison that contradicts itself still leaves every item spaced or represented" {
  var rng = random.new(each(0..20))
  positions = List.filled_by(60, _ => rng.below(200))

  // As in rock, paper, scissors, each kind beats the next.
  result = thin(positions, at => at, (a, b) => (a + 1) % 3 == b % 3, [25, 6])
  for level in result.levels {
    shown = level.survivors.map(item => positions[item])
    for i in 1..shown.size { expect shown[i] - shown[i - 1] >= level.spacing }
    for item, at in positions {
      expect (at - positions[level.representative(item)]).abs() < level.spacing
    }

    expect level.survivors.sum(item => 1 + level.hidden_by(item).size) == positions.size
  }
}

test "a comparison that always says yes, or always no, leaves the items in the caller's order" {
  answer = each(true, false)
  positions: List<Int> = [4, 0, 12, 14]
  result = thin(positions, at => at, (_, _) => answer, [10, 2])
  expect result.first_levels == [0, 1, 1, 0]
  expect groups(result.levels[0]) == [(0, [1]), (3, [2])]
}

// Comparisons of importance other than a plain `>`.

import thinning { thin }
import ./helpers { Item, groups }

// Comparisons that the items can be sorted by.

test "ties go the same way when the comparison is >=" {
  items = [10, 5, 0, 11, 1].map(at => Item(at, 7))
  result = thin(items, item => item.at, (a, b) => a.weight >= b.weight, [10])
  expect result.levels[0].survivors == [2, 0]
  expect result.levels[0].hidden_by(0) == [1, 3]
}

test "a caller can give ties to the lower position instead" {
  items = [Item(2, 7), Item(1, 7)]
  result = thin(items, item => item.at, (a, b) => (a.weight, b.at) > (b.weight, a.at), [5])
  expect result.levels[0].survivors == [1]
}

// Comparisons that they can't be sorted by, and what the README says to write instead.

test "a comparison with a margin is accepted, but it's bands that let close scores tie safely" {
  items = [Item(0, 10), Item(1000, 14), Item(1, 18)]
  by_margin = thin(items, item => item.at, (a, b) => a.weight > b.weight + 5, [10])
  expect by_margin.levels[0].survivors.size == 2

  by_band =
    thin(items, item => item.at, (a, b) => a.weight.floor_div(5) > b.weight.floor_div(5), [10])
  expect by_band.levels[0].survivors == [2, 1]
  expect by_band.levels[0].hidden_by(2) == [0]
}

test "a comparison that always says yes, or always no, leaves the items in the caller's order" {
  answer = each(true, false)
  positions: List<Int> = [4, 0, 12, 14]
  result = thin(positions, at => at, (_, _) => answer, [10, 2])
  expect result.first_levels == [0, 1, 1, 0]
  expect groups(result.levels[0]) == [(0, [1]), (3, [2])]
}

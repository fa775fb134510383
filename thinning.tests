data Marker { at: Int, weight: Int }

// Each pair is a position and a weight.
fn thin_pairs(pairs: [(Int, Int)], spacings: [Int]) -> Thinning {
  markers = pairs.map(((at, weight)) => Marker { at, weight })
  thin(markers, marker => marker.at, (a, b) => a.weight > b.weight, spacings)
}

test "each narrower level adds the items that now have room" {
  result = thin_pairs([(0, 3), (4, 9), (7, 5), (15, 1), (15, 2)], [20, 10, 3])
  expect result.levels.map(level => level.survivors) == [[1], [1, 4], [0, 1, 2, 4]]
  expect result.first_levels == [2, 0, 2, none, 1]
  expect result.levels[0].hidden_by(1) == [0, 2, 3, 4]
  expect result.levels[1].hidden_by(1) == [0, 2]
  expect result.levels[2].representative(3) == 4
}

test "a survivor stays, even where a more important item would now have had its room" {
  pairs = [(0, 9), (9, 8), (10, 1)]
  expect thin_pairs(pairs, [5]).levels[0].survivors == [0, 1]
  expect thin_pairs(pairs, [10, 5]).levels[1].survivors == [0, 2]
}

test "a hidden item may go to a new survivor that was in another group at the wider level" {
  result = thin_pairs([(0, 9), (4, 1), (6, 5), (10, 8)], [10, 4])
  expect result.levels[0].hidden_by(0) == [1] and result.levels[0].hidden_by(3) == [2]
  expect result.levels[1].hidden_by(2) == [1]
}

test "equal importance favors the item that's earlier in the list, wherever it's placed" {
  expect thin_pairs([(1, 7), (2, 7)], [5]).levels[0].survivors == [0]
  expect thin_pairs([(2, 7), (1, 7)], [5]).levels[0].survivors == [0]
  expect thin_pairs([(10, 7), (5, 7), (0, 7)], [10]).levels[0].representative(1) == 0
}

test "a caller can give ties to the lower position instead" {
  markers = [2, 1].map(at => Marker { at, weight: 7 })
  result = thin(markers, marker => marker.at, (a, b) => (a.weight, b.at) > (b.weight, a.at), [5])
  expect result.levels[0].survivors == [1]
}

test "ties go the same way when the comparison is >=" {
  markers = [10, 5, 0, 11, 1].map(at => Marker { at, weight: 7 })
  result = thin(markers, marker => marker.at, (a, b) => a.weight >= b.weight, [10])
  expect result.levels[0].survivors == [2, 0]
  expect result.levels[0].hidden_by(0) == [1, 3]
}

test "a comparison with a margin is accepted, but it's bands that let close scores tie safely" {
  markers = [(0, 10), (1000, 14), (1, 18)].map(((at, weight)) => Marker { at, weight })
  by_margin = thin(markers, marker => marker.at, (a, b) => a.weight > b.weight + 5, [10])
  expect by_margin.levels[0].survivors.size == 2

  by_band = thin(
    markers,
    marker => marker.at,
    (a, b) => a.weight.floor_div(5) > b.weight.floor_div(5),
    [10],
  )
  expect by_band.levels[0].survivors == [2, 1]
  expect by_band.levels[0].hidden_by(2) == [0]
}

test "the spacings may come in any order, and a repeated one adds a level with nothing new" {
  result = thin_pairs([(0, 2), (5, 1)], [5, 10, 5])
  expect result.levels.map(level => level.spacing) == [10, 5, 5]
  expect result.first_levels == [0, 1]
}

test "a spacing of 0 shows everything" {
  result = thin_pairs([(3, 1), (3, 2), (3, 2)], [1, 0])
  expect result.first_levels == [1, 0, 1]
  expect result.levels[1].survivors == [0, 1, 2]
  expect result.levels[1].hidden_by(each(0..3)) == []
}

test "items that share a position are listed in the caller's order, whatever their importance" {
  result = thin_pairs([(5, 1), (2, 3), (5, 9), (2, 4), (5, 2)], [10, 0])
  expect result.levels[0].hidden_by(2) == [1, 3, 0, 4]
  expect result.levels[1].survivors == [1, 3, 0, 2, 4]
}

test "no items give empty levels" {
  result = thin_pairs([], [10, 1])
  expect result.levels.map(level => level.survivors.size) == [0, 0]
  expect result.first_levels.is_empty()
}

test "positions and spacings may use all of Int's range" {
  (low, high) = (Int.min_value(), Int.max_value())
  result = thin_pairs([(low, 9), (high, 8), (-2, 7), (0, 6), (-1, 5)], [high])
  expect result.levels[0].survivors == [0, 3, 1]
  expect result.levels[0].hidden_by(3) == [2, 4]
}

test "each position is read once, and the items are sorted once, however many levels there are" {
  var reads = 0, comparisons = 0
  markers = List.filled_by(1024, i => Marker { at: i, weight: i * 7919 % 1024 })
  _ = thin(
    markers,
    marker => {
      reads += 1
      marker.at
    },
    (a, b) => {
      comparisons += 1
      a.weight > b.weight
    },
    List.filled_by(20, level => level * 10),
  )

  expect reads == 1024

  // A sort compares about n log n pairs, and each may be asked both ways.
  expect comparisons <= 2 * 1024 * 10
}

test "missing and negative spacings are refused" {
  expect thin_pairs([(0, 1)], []) fails :no_spacings
  expect thin_pairs([], [4, -2, -3]) fails :negative(-2)
  expect "{SpacingError.no_spacings}" == "at least one spacing is needed"
  expect "{SpacingError.negative(-2)}" == "the spacing -2 is negative"
}

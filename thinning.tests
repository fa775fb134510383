// What `thin` gives, for items that have no limits.

import ./tests/helpers { Item, thin_items }

// Each level keeps the survivors of the one before, and adds more.

test "each narrower level adds the items that now have room" {
  result = thin_items([Item(0, 3), Item(4, 9), Item(7, 5), Item(15, 1), Item(15, 2)], [20, 10, 3])
  expect result.levels.map(level => level.survivors) == [[1], [1, 4], [0, 1, 2, 4]]
  expect result.first_levels == [2, 0, 2, none, 1]
  expect result.levels[0].hidden_by(1) == [0, 2, 3, 4]
  expect result.levels[1].hidden_by(1) == [0, 2]
  expect result.levels[2].representative(3) == 4
}

test "a survivor stays, even where a more important item would now have had its room" {
  items = [Item(0, 9), Item(9, 8), Item(10, 1)]
  expect thin_items(items, [5]).levels[0].survivors == [0, 1]
  expect thin_items(items, [10, 5]).levels[1].survivors == [0, 2]
}

test "a hidden item may go to a new survivor that was in another group at the wider level" {
  result = thin_items([Item(0, 9), Item(4, 1), Item(6, 5), Item(10, 8)], [10, 4])
  expect result.levels[0].hidden_by(0) == [1] and result.levels[0].hidden_by(3) == [2]
  expect result.levels[1].hidden_by(2) == [1]
}

// Ties go by the caller's order.

test "equal importance favors the item that's earlier in the list, wherever it's placed" {
  expect thin_items([Item(1, 7), Item(2, 7)], [5]).levels[0].survivors == [0]
  expect thin_items([Item(2, 7), Item(1, 7)], [5]).levels[0].survivors == [0]
  expect thin_items([Item(10, 7), Item(5, 7), Item(0, 7)], [10]).levels[0].representative(1) == 0
}

test "items that share a position are listed in the caller's order, whatever their importance" {
  result = thin_items([Item(5, 1), Item(2, 3), Item(5, 9), Item(2, 4), Item(5, 2)], [10, 0])
  expect result.levels[0].hidden_by(2) == [1, 3, 0, 4]
  expect result.levels[1].survivors == [1, 3, 0, 2, 4]
}

// Spacings may come in any order, and are refused only if they're missing or negative.

test "the spacings may come in any order, and a repeated one adds a level with nothing new" {
  result = thin_items([Item(0, 2), Item(5, 1)], [5, 10, 5])
  expect result.levels.map(level => level.spacing) == [10, 5, 5]
  expect result.first_levels == [0, 1]
}

test "a spacing of 0 shows everything" {
  result = thin_items([Item(3, 1), Item(3, 2), Item(3, 2)], [1, 0])
  expect result.first_levels == [1, 0, 1]
  expect result.levels[1].survivors == [0, 1, 2]
  expect result.levels[1].hidden_by(each(0..3)) == []
}

test "missing and negative spacings are refused" {
  expect thin_items([Item(0, 1)], []) fails :no_spacings
  expect thin_items([], [4, -2, -3]) fails :negative(-2)
  expect "{SpacingError.no_spacings}" == "at least one spacing is needed"
  expect "{SpacingError.negative(-2)}" == "the spacing -2 is negative"
}

// The smallest and the largest inputs.

test "no items give empty levels" {
  result = thin_items([], [10, 1])
  expect result.levels.map(level => level.survivors.size) == [0, 0]
  expect result.first_levels.is_empty()
}

test "positions and spacings may use all of Int's range" {
  (low, high) = (Int.min_value(), Int.max_value())
  items = [Item(low, 9), Item(high, 8), Item(-2, 7), Item(0, 6), Item(-1, 5)]
  result = thin_items(items, [high])
  expect result.levels[0].survivors == [0, 3, 1]
  expect result.levels[0].hidden_by(3) == [2, 4]
}

test "each position is read once, and the items are sorted once, however many levels there are" {
  var reads = 0, comparisons = 0
  items = List.filled_by(1024, i => Item(i, i * 7919 % 1024))
  _ = thin(
    items,
    item => {
      reads += 1
      item.at
    },
    (a, b) => {
      comparisons += 1
      a.weight > b.weight
    },
    List.filled_by(20, level => level * 10),
  )

  expect reads == 1024

  // A sort compares about n log n pairs, and each may be asked both ways.
  expect comparisons <= 2 * 1024 * 10
}

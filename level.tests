// The order lists the items from the most important down.
fn level_of(positions: [Int], order: [Size], survivors: [Size]) -> Level {
  line = Line.new(positions, order)
  visible = line.points.map(point => survivors.has(point.item))
  group_around(Frozen.of(line), 10, visible)
}

test "each hidden item goes to the nearest survivor, even a less important one" {
  level = level_of([10, 9, 0, 4, -3, 12], [2, 1, 3, 0, 4, 5], survivors: [0, 2])
  expect level.survivors == [2, 0]
  expect List.filled_by(6, item => level.representative(item)) == [0, 0, 2, 2, 2, 0]
  expect level.hidden_by(2) == [4, 3] and level.hidden_count(2) == 2
  expect level.hidden_by(0) == [1, 5] and level.hidden_count(0) == 2
}

test "an item that's halfway goes to the more important survivor" {
  expect level_of([0, 5, 10], [0, 2, 1], survivors: [0, 2]).representative(1) == 0
  expect level_of([0, 5, 10], [2, 0, 1], survivors: [0, 2]).representative(1) == 2
}

test "a hidden item stands for nothing" {
  level = level_of([0, 1, 2], [0, 1, 2], survivors: [0])
  expect level.is_visible(0) and not level.is_visible(1)
  expect level.hidden_by(1) == [] and level.hidden_count(1) == 0
}

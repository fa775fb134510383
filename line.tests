test "items are laid out by position, and by their own order where they share one" {
  line = Line.new([30, -5, 30, 10], [2, 0, 3, 1])
  expect line.points.map(point => point.item) == [1, 3, 0, 2]
  expect line.points.map(point => point.position) == [-5, 10, 30, 30]
  expect line.points.map(point => point.rank) == [3, 2, 1, 0]
  expect line.slots == [2, 0, 3, 1]
}

test "the distance across all of Int's range is exact" {
  low = Point { item: 0, position: Int.min_value(), rank: 0 }
  high = Point { item: 1, position: Int.max_value(), rank: 1 }
  expect low.distance_to(high) == 0xffff_ffff_ffff_ffff
  expect high.distance_to(low) == 0xffff_ffff_ffff_ffff
}

import random
import sim

fn shuffled_points(count: Size, seed: Int) -> List<Point> {
  var ranks = List.filled_by(count, rank => Size(rank)), rng = random.new(seed)
  rng.shuffle(edit ranks)
  List.filled_by(count, slot => Point { item: slot, position: slot, rank: ranks[slot] })
}

test "every run's leader is found, whether or not the line ends with a whole block" {
  count = each(0, 1, 2, 3, 4, 7, 8) * block_size + each(0, 1, block_size - 1)
  points = shuffled_points(count, seed: count)
  leaders = LeaderTable.new(points)
  for start in 0..count {
    var expected = start
    for last in start..count {
      if points[last].rank < points[expected].rank { expected = last }
      expect leaders.leader(points, Run { start, end: last + 1 }) == expected
    }
  }
}

// The table is all that's prepared for views, and a thinning keeps at least 40 bytes for each item.
test "the table for a million items takes less than a quarter of a thinning's memory" {
  points = List.filled_by(1_000_000, slot => Point { item: slot, position: slot, rank: slot })
  expect sim.bytes_allocated(() => _ = LeaderTable.new(points)) < 10 * points.size
}

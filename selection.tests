// The positions are in ascending order. The result is the positions that end up visible.
fn survivors(positions: [Int], queue: [Size], spacing: Int, already: [Size] = []) -> List<Int> {
  points = List.filled_by(positions.size, slot => {
    Point { item: slot, position: positions[slot], rank: queue.find(slot) else panic("not queued") }
  })

  var visible = List.filled_by(points.size, slot => already.has(slot))
  add_survivors(points, queue, [], spacing, [], edit visible)
  points.filter(point => visible[point.item]).map(point => point.position)
}

test "a survivor crowds both sides" {
  expect survivors([0, 5, 9, 14, 20], [2, 0, 1, 3, 4], 10) == [9, 20]
}

test "exactly the spacing is enough room" {
  expect survivors([0, 10, 20], [1, 0, 2], 10) == [0, 10, 20]
  expect survivors([0, 10, 20], [1, 0, 2], 11) == [10]
}

test "a hidden item takes no room" { expect survivors([0, 6, 12], [0, 1, 2], 10) == [0, 12] }

test "what's already visible stays, and keeps out what's ahead of it in the queue" {
  expect survivors([0, 9, 10, 15], [0, 1, 2, 3], 5, already: [0, 2]) == [0, 10, 15]
}

test "items that share a position only show together at a spacing of 0" {
  expect survivors([4, 4, 4], [1, 0, 2], 1) == [4]
  expect survivors([4, 4, 4], [1, 0, 2], 0) == [4, 4, 4]
}

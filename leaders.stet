// Finds the most important slot of any run, in a time that doesn't depend on the run's length.
//
// This is a sparse table over blocks of slots. A run is covered by two entries of one row, which
// may overlap, and by less than a block at each end, which is searched.

import ./line { Point, Run }

// Larger blocks make the table smaller, and the searches at the ends longer.
const block_size = 64

// `leaders[block]` is the most important slot in the `width` blocks that start at that one.
data Row { width: Size, leaders: List<Size> }

// The first row's width is 1, and each row is twice as wide as the one before.
pub type LeaderTable { rows: List<Row> }

pub fn LeaderTable.new(points: [Point]) -> LeaderTable {
  blocks = points.size / block_size
  var rows = List<Row>(), row = first_row(points)
  while row.width * 2 <= blocks {
    wider = widen(points, row)
    rows.push(replace(edit row, wider))
  }

  rows.push(row)
  LeaderTable { rows }
}

fn first_row(points: [Point]) -> Row {
  var leaders = List<Size>()
  for block in 0..points.size / block_size {
    leaders.push(search(points, block * block_size, (block + 1) * block_size))
  }

  Row { width: 1, leaders }
}

fn widen(points: [Point], row: Row) -> Row {
  var leaders = List<Size>()
  for block in 0..row.leaders.size - row.width {
    leaders.push(better(points, row.leaders[block], row.leaders[block + row.width]))
  }

  Row { width: row.width * 2, leaders }
}

// Returns the most important slot of a run. The points are the ones that the table was built from.
pub fn LeaderTable.leader(self, points: [Point], run: Run) -> Size {
  proved require run.start < run.end <= points.size

  // The blocks from `first` up to `end` are wholly in the run.
  first = run.start.ceil_div(block_size)
  end = run.end / block_size
  if first >= end { return search(points, run.start, run.end) }

  row = @rows[@rows.partition_point(row => row.width <= end - first) - 1]
  var leader = better(points, row.leaders[first], row.leaders[end - row.width])
  if run.start < first * block_size {
    leader = better(points, leader, search(points, run.start, first * block_size))
  }

  if end * block_size < run.end {
    leader = better(points, leader, search(points, end * block_size, run.end))
  }

  leader
}

fn search(points: [Point], start: Size, end: Size) -> Size {
  proved require start < end <= points.size

  var leader = start
  for slot in start + 1..end { leader = better(points, leader, slot) }
  leader
}

fn better(points: [Point], a: Size, b: Size) -> Size {
  proved require a < points.size and b < points.size

  if points[b].rank < points[a].rank { b } else { a }
}

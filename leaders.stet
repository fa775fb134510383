// Finds the most important slot of any run, in a time that doesn't depend on the run's length.
//
// This is a sparse table over blocks of slots. A run is covered by two entries of one row, which
// may overlap, and by less than a block at each end, which is searched.

import ./line { Point, Run }

// Larger blocks make the table smaller, and the searches at the ends longer.
const block_size = 64

// `leaders[block]` is the most important slot in the `width` blocks that start at that one.
data Row { width: Size, leaders: List<Size> }

// The first row's width is 1, and each row is twice as wide as the one before.
pub type LeaderTable { rows: List<Row> }

pub fn LeaderTable.new(points: [Point]) -> LeaderTable {
  claim result.is_of(points)

  blocks = points.size / block_size
  var rows: List<Row> = [first_row(points)], width = 1
  while width * 2 <= blocks {
    invariant are_rows_of(points, rows) and rows[rows.size - 1].width == width

    rows.push(widen(points, rows[rows.size - 1]))
    width *= 2
  }

  LeaderTable { rows }
}

fn first_row(points: [Point]) -> Row {
  claim result.width == 1 and is_row_of(points, result)

  var leaders = List<Size>()
  for block in 0..points.size / block_size {
    leaders.push(search(points, block * block_size, (block + 1) * block_size))
  }

  Row { width: 1, leaders }
}

fn widen(points: [Point], row: Row) -> Row {
  proved require is_row_of(points, row) and row.width * 2 <= points.size / block_size
  claim result.width == row.width * 2 and is_row_of(points, result)

  var leaders = List<Size>()
  for block in 0..row.leaders.size - row.width {
    leaders.push(better(points, row.leaders[block], row.leaders[block + row.width]))
  }

  Row { width: row.width * 2, leaders }
}

// Returns the most important slot of a run.
pub fn LeaderTable.leader(self, points: [Point], run: Run) -> Size {
  proved require run.start < run.end <= points.size and @is_of(points)
  claim leads(points, run.start, run.end, result)

  // The blocks from `first` up to `end` are wholly in the run.
  first = run.start.ceil_div(block_size)
  end = run.end / block_size
  if first >= end { return search(points, run.start, run.end) }

  row = @rows[@rows.partition_point(row => row.width <= end - first) - 1]
  var leader = better(points, row.leaders[first], row.leaders[end - row.width])
  if run.start < first * block_size {
    leader = better(points, leader, search(points, run.start, first * block_size))
  }

  if end * block_size < run.end {
    leader = better(points, leader, search(points, end * block_size, run.end))
  }

  leader
}

fn search(points: [Point], start: Size, end: Size) -> Size {
  proved require start < end <= points.size
  claim leads(points, start, end, result)

  var leader = start
  for slot in start + 1..end { leader = better(points, leader, slot) }

  leader
}

fn better(points: [Point], a: Size, b: Size) -> Size {
  proved require a < points.size and b < points.size

  if points[b].rank < points[a].rank { b } else { a }
}

// The rest are definitions for the claims, and are never compiled.

// Whether a slot is the most important of those from `start` up to `end`.
pub spec fn leads(points: [Point], start: Int, end: Int, slot: Int) -> Bool {
  0 <= start <= slot < end <= points.size
    and every other in start..end { points[slot].rank <= points[other].rank }
}

pub spec fn LeaderTable.is_of(self, points: [Point]) -> Bool {
  opaque
  are_rows_of(points, @rows) and @rows[@rows.size - 1].width * 2 > points.size / block_size
}

spec fn are_rows_of(points: [Point], rows: [Row]) -> Bool {
  rows.size > 0
    and rows[0].width == 1
    and (every index in 1..rows.size { rows[index].width == rows[index - 1].width * 2 })
    and every row in rows { is_row_of(points, row) }
}

spec fn is_row_of(points: [Point], row: Row) -> Bool {
  row.width > 0
    and row.leaders.size + row.width == points.size / block_size + 1
    and lead_blocks(points, row.width, row.leaders)
}

spec fn lead_blocks(points: [Point], width: Int, leaders: [Size]) -> Bool {
  every block, leader in leaders {
    leads(points, block * block_size, (block + width) * block_size, leader)
  }
}

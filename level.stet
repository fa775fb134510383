// One zoom level: which items are visible, and which hidden items each of them stands for.

import ./line { Line, Point, Run, distance, is_ascending }
import ./selection { are_close, is_spaced }

// A survivor and the items that it represents make a group. Each group is a run of neighboring
// slots, so a level takes memory for its survivors alone, and all the levels share one line.
pub type Level {
  // No two survivors are closer than this.
  pub readonly spacing: Int,
  // The visible items, from the lowest position to the highest. Any that share a position are in
  // the caller's order.
  pub readonly survivors: List<Size>,
  // The first slot of each survivor's group. The group runs up to the start of the next.
  starts: List<Size>,
  internal readonly line: Frozen<Line>,
}
  claim @starts.size == @survivors.size and (@line.points.size == 0 or @starts.first() == 0)
  claim every survivor in @survivors { survivor < @line.slots.size }
  // The groups are in order, and their survivors are a spacing apart.
  claim every right in 0..@survivors.size {
    every left in 0..right {
      @line.slots[@survivors[left]] < @starts[right]
        and @position(@survivors[right]) - @position(@survivors[left]) >= @spacing
    }
  }
  claim every group, survivor in @survivors { @starts[group] <= @line.slots[survivor] }
  claim @is_in_order(@survivors)
  // Each group starts where the hidden items begin to prefer its survivor to the one before.
  claim every group in 1..@survivors.size {
    is_boundary(
      @line.points,
      @line.slots[@survivors[group - 1]],
      @starts[group],
      @line.slots[@survivors[group]],
    )
  }
  // Every hidden item has a survivor that's closer than the spacing.
  claim every item in 0..@line.slots.size {
    any survivor in @survivors {
      survivor == item or distance(@position(item), @position(survivor)) < @spacing
    }
  }

// Builds the level that shows the visible slots, and gives each other slot to the nearest of them.
pub fn group_around(take line: Frozen<Line>, spacing: Int, visible: [Bool]) -> Level {
  proved require visible.size == line.points.size and is_spaced(line.points, visible, spacing)
  proved require every slot in 0..visible.size {
    visible[slot] or any other in 0..visible.size {
      visible[other] and are_close(line.points, slot, other, spacing)
    }
  }

  claim result.spacing == spacing and result.is_on(old line)
  claim every item, slot in old line.slots { result.survivors.has(item) == visible[slot] }

  var survivors = List<Size>(), starts = List<Size>()
  var previous: Size? = none
  for slot, point in line.points {
    invariant starts.size == survivors.size
    invariant if previous is some(last) {
      survivors.size > 0
        and starts[0] == 0
        and last < slot
        and line.points[last].item == survivors[survivors.size - 1]
    } else {
      survivors.size == 0
    }

    invariant every group, survivor in survivors {
      survivor < line.slots.size
        and starts[group] <= line.slots[survivor] < slot
        and visible[line.slots[survivor]]
    }

    invariant every done in 0..slot {
      if visible[done] { survivors.has(line.points[done].item) }
    }

    // Each group so far starts where the hidden items begin to prefer its survivor.
    invariant every group in 1..survivors.size {
      is_boundary(
        line.points,
        line.slots[survivors[group - 1]],
        starts[group],
        line.slots[survivors[group]],
      )
    }

    if not visible[slot] { continue }
    survivors.push(point.item)
    starts.push(if previous is some(left) { boundary(line.points, left, slot) } else { 0 })
    previous = slot
  }

  Level { spacing, survivors, starts, line }
}

// Divides the slots between two neighboring survivors, and returns the first that the right one
// gets.
fn boundary(points: [Point], left: Size, right: Size) -> Size {
  proved require is_ascending(points) and left < right < points.size
  claim left < result <= right and is_boundary(points, left, result, right)

  for slot in left + 1..right {
    if prefers(points[slot], points[right], over: points[left]) { return slot }
  }

  right
}

// A hidden item goes to the nearer survivor, or at the same distance to the more important one.
fn prefers(hidden: Point, survivor: Point, over: Point) -> Bool {
  claim result == suits_better(hidden, survivor, over)

  gap = hidden.distance_to(survivor)
  other_gap = hidden.distance_to(over)
  gap < other_gap or (gap == other_gap and survivor.rank < over.rank)
}

// Returns the survivor that stands for an item. A visible item stands for itself.
pub fn Level.representative(self, item: Size) -> Size {
  require item < @line.slots.size
  claim @survivors.has(result)
  claim (result == item) == @survivors.has(item)
  claim result == item or distance(@position(item), @position(result)) < @spacing
  claim result == item or every other in @survivors {
    not suits_better(@point(item), @point(other), @point(result))
  }

  @survivors[@group_of(item)]
}

pub fn Level.is_visible(self, item: Size) -> Bool {
  require item < @line.slots.size
  claim result == @survivors.has(item)

  @representative(item) == item
}

// Returns the hidden items that an item stands for, from the lowest position to the highest, and in
// the caller's order where they share one. An item that's hidden itself stands for none.
pub fn Level.hidden_by(self, item: Size) -> List<Size> {
  require item < @line.slots.size
  claim every hidden in result { hidden < @item_count() }
  claim every other in 0..@item_count() {
    result.has(other) == (other != item and @representative(other) == item)
  }

  claim @is_in_order(result)
  claim @survivors.has(item) or result.is_empty()

  if not @is_visible(item) { return [] }
  group = @group_of(item)
  slot = @line.slots[item]
  before = @line.points[@starts[group]..slot]
  after = @line.points[slot + 1..@end_of(group)]
  before.map(point => point.item) + after.map(point => point.item)
}

// Returns the size of `hidden_by(item)`, without building the list.
pub fn Level.hidden_count(self, item: Size) -> Size {
  require item < @line.slots.size
  claim result == @hidden_by(item).size

  if not @is_visible(item) { return 0 }
  group = @group_of(item)
  @end_of(group) - @starts[group] - 1
}

fn Level.group_of(self, item: Size) -> Size {
  proved require item < @line.slots.size
  claim result < @starts.size and @starts[result] <= @line.slots[item] < @end_of(result)

  @group_at(@line.slots[item])
}

fn Level.group_at(self, slot: Size) -> Size {
  proved require slot < @line.points.size
  claim result < @starts.size and @starts[result] <= slot < @end_of(result)

  @starts.partition_point(start => start <= slot) - 1
}

// Returns the groups that have a slot in a run that isn't empty: the first, and one past the last.
internal fn Level.groups_in(self, run: Run) -> (Size, Size) {
  proved require run.start < run.end <= @line.points.size
  claim result.0 < result.1 <= @survivors.size
  claim every item, slot in @line.slots {
    if run.has(slot) {
      any group in result.0..result.1 { @survivors[group] == @representative(item) }
    }
  }

  claim every group in result.0..result.1 {
    any item in 0..@item_count() {
      run.has(@line.slots[item]) and @representative(item) == @survivors[group]
    }
  }

  first = @group_at(run.start)
  last = @group_at(run.end - 1)
  prove every group in first..last + 1 {
    slot = max(run.start, @starts[group])
    run.has(slot) and @representative(@line.points[slot].item) == @survivors[group]
  }

  (first, last + 1)
}

// Returns a group's hidden slots that are within a run: those before its survivor, and those after.
internal fn Level.hidden_runs(self, group: Size, within: Run) -> (Run, Run) {
  proved require group < @survivors.size

  spec survivor = @survivors[group]

  claim result.0.end <= result.1.start
  claim result.0.end <= @item_count() and result.1.end <= @item_count()
  claim every item, slot in @line.slots {
    (result.0.has(slot) or result.1.has(slot))
      == (within.has(slot) and item != survivor and @representative(item) == survivor)
  }

  claim result.0.size() + result.1.size()
    == @hidden_by(survivor).count(item => within.has(@line.slots[item]))

  slot = @slot_of(group)
  prove @group_of(survivor) == group
  prove @hidden_by(survivor).size == @end_of(group) - @starts[group] - 1
  start = max(@starts[group], within.start)
  end = min(@end_of(group), within.end)
  proof count_within(@hidden_by(survivor), @line.slots, @starts[group], slot, within)
  (Run { start, end: min(end, slot) }, Run { start: max(start, slot + 1), end })
}

// Whether any slot of the run is visible.
internal fn Level.shows_any(self, run: Run) -> Bool {
  proved require run.end <= @line.points.size
  claim result == any survivor in @survivors { run.has(@line.slots[survivor]) }

  if run.size() == 0 { return false }
  group = @group_at(run.start)
  next = if @slot_of(group) < run.start { group + 1 } else { group }
  next < @survivors.size and @slot_of(next) < run.end
}

// Returns the slot of a group's survivor.
internal fn Level.slot_of(self, group: Size) -> Size {
  proved require group < @survivors.size

  @line.slots[@survivors[group]]
}

fn Level.end_of(self, group: Size) -> Size {
  if group + 1 < @starts.size { @starts[group + 1] } else { @line.points.size }
}

// The rest are definitions for the claims, and are never compiled.

internal spec fn Level.is_on(self, line: Line) -> Bool { identical(@line.value, line) }
pub spec fn Level.item_count(self) -> Int { @line.slots.size }
internal spec fn Level.point(self, item: Int) -> Point { @line.points[@line.slots[item]] }
pub spec fn Level.position(self, item: Int) -> Int { @point(item).position }

// Whether the items are listed once each, by position and then by their place in the caller's list.
pub spec fn Level.is_in_order(self, items: [Size]) -> Bool {
  every right in 0..items.size {
    every left in 0..right {
      (@position(items[left]), items[left]) < (@position(items[right]), items[right])
    }
  }
}

// Whether the level is of items that have these positions, and this order of importance.
internal spec fn Level.is_of(self, positions: [Int], order: [Size]) -> Bool {
  @item_count() == positions.size and every item, position in positions {
    @position(item) == position
      and @point(item).rank < order.size
      and order[@point(item).rank] == item
  }
}

// Whether a is nearer to the hidden item than b is, or is just as near and more important.
pub spec fn suits_better(hidden: Point, a: Point, b: Point) -> Bool {
  (distance(hidden.position, a.position), a.rank) < (distance(hidden.position, b.position), b.rank)
}

// Whether, of the slots between two survivors, exactly those from `start` on prefer the right one.
spec fn is_boundary(points: [Point], left: Int, start: Int, right: Int) -> Bool {
  every slot in left + 1..right {
    (slot >= start) == suits_better(points[slot], points[right], points[left])
  }
}

// Counts the items that are within a run, if their slots go up from `start` and skip only `gap`.
proof fn count_within(items: [Size], slots: [Size], start: Int, gap: Int, within: Run) {
  require start <= gap and every place, item in items {
    item < slots.size and slots[item] == start + place + if start + place < gap { 0 } else { 1 }
  }

  spec low = max(start, within.start)
  spec high = min(start + items.size + if start + items.size < gap { 0 } else { 1 }, within.end)

  claim items.count(item => within.has(slots[item]))
    == max(min(high, gap) - low, 0) + max(high - max(low, gap + 1), 0)

  if items.size > 0 {
    count_within(items[..items.size - 1], slots, start, gap, within)
  }
}

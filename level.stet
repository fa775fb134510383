// One zoom level: which items are visible, and which hidden items each of them stands for.

import ./line { Line, Point }

// A survivor and the items that it represents make a group. Each group is a run of neighboring
// slots, so a level takes memory for its survivors alone, and all the levels share one line.
pub type Level {
  // No two survivors are closer than this.
  pub readonly spacing: Int,
  // The visible items, from the lowest position to the highest.
  pub readonly survivors: List<Size>,
  // The first slot of each survivor's group. The group runs up to the start of the next.
  starts: List<Size>,
  line: Frozen<Line>,
}

// Builds the level that shows the visible slots, and gives each other slot to the nearest of them.
pub fn group_around(take line: Frozen<Line>, spacing: Int, visible: [Bool]) -> Level {
  var survivors = List<Size>(), starts = List<Size>()
  var previous: Size? = none
  for slot, point in line.points {
    if not visible[slot] { continue }
    survivors.push(point.item)
    starts.push(if previous is some(left) { boundary(line.points, left, slot) } else { 0 })
    previous = slot
  }

  Level { spacing, survivors, starts, line }
}

// Divides the slots between two neighboring survivors, and returns the first that the right one
// gets.
fn boundary(points: [Point], left: Size, right: Size) -> Size {
  for slot in left + 1..right {
    if prefers(points[slot], points[right], over: points[left]) { return slot }
  }

  right
}

// A hidden item goes to the nearer survivor, or at the same distance to the more important one.
fn prefers(hidden: Point, survivor: Point, over: Point) -> Bool {
  distance = hidden.distance_to(survivor)
  other_distance = hidden.distance_to(over)
  distance < other_distance or (distance == other_distance and survivor.rank < over.rank)
}

// Returns the survivor that stands for an item. A visible item stands for itself.
pub fn Level.representative(self, item: Size) -> Size {
  require item < @line.slots.size

  @survivors[@group_of(item)]
}

pub fn Level.is_visible(self, item: Size) -> Bool {
  require item < @line.slots.size

  @representative(item) == item
}

// Returns the hidden items that an item stands for, from the lowest position to the highest. An
// item that's hidden itself stands for none.
pub fn Level.hidden_by(self, item: Size) -> List<Size> {
  require item < @line.slots.size

  if not @is_visible(item) { return [] }
  group = @group_of(item)
  members = @line.points[@starts[group]..@end_of(group)].map(point => point.item)
  members.filter(member => member != item)
}

// Returns the size of `hidden_by(item)`, without building the list.
pub fn Level.hidden_count(self, item: Size) -> Size {
  require item < @line.slots.size

  if not @is_visible(item) { return 0 }
  group = @group_of(item)
  @end_of(group) - @starts[group] - 1
}

fn Level.group_of(self, item: Size) -> Size {
  slot = @line.slots[item]
  @starts.partition_point(start => start <= slot) - 1
}

fn Level.end_of(self, group: Size) -> Size {
  if group + 1 < @starts.size { @starts[group + 1] } else { @line.points.size }
}

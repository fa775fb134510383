// One screen of a finished thinning: the markers for a stretch of the line at one zoom.

part of layers

pub data View {
  // The index of the level that's shown.
  level: Size,
  // Whether even the widest level's spacing is less than the room that was asked for.
  is_cramped: Bool,
  markers: List<ViewMarker>,
}

// A survivor, and its "counted items": the hidden items that it represents in the window.
pub data ViewMarker {
  item: Size,
  position: Int,
  side: Side,
  // How many counted items there are.
  count: Size,
  // Their lowest and highest position, if there are any.
  span: Span?,
  // The most important of them, best first, up to the number that was asked for.
  highlights: List<Size>,
  // The index of the first level at which any of them is visible, or none if none ever is.
  opens_at: Size?,
}

// Where a marker is, compared with the window.
pub type Side = before | inside | after

// Both ends are included.
pub data Span { low: Int, high: Int }

pub type ViewError = reversed_window(Span) | negative_room(Int) | negative_highlights(Int)

ViewError is Shown {
  fn text(self) -> Text {
    match self {
      :reversed_window(window) => "the window from {window.low} to {window.high} is reversed"
      :negative_room(room) => "the room {room} is negative"
      :negative_highlights(highlights) => "the number of highlights {highlights} is negative"
    }
  }
}

// Shows the positions from `low` to `high`, both included, at the finest level that leaves `room`
// between markers. A survivor outside the window is a marker too if it represents an item inside.
// `highlights` is how many of its counted items each marker may name.
pub fn Thinning.view(self, low: Int, high: Int, room: Int, highlights: Int) -> View
    fails ViewError {
  window = Span { low, high }
  if low > high { fail :reversed_window(window) }
  if room < 0 { fail :negative_room(room) }
  if highlights < 0 { fail :negative_highlights(highlights) }

  wide_enough = @levels.partition_point(level => level.spacing >= room)
  index = max(wide_enough - 1, 0)
  markers = @markers_in(index, window, highlights)
  View { level: index, is_cramped: wide_enough == 0, markers }
}

fn Thinning.markers_in(self, index: Size, window: Span, highlights: Int) -> List<ViewMarker> {
  level = @levels[index]
  shown = level.line.slots_between(window.low, window.high)
  var markers = List<ViewMarker>()
  if shown.size() == 0 { return markers }

  // Each group that has a slot in the window has its survivor there, or a hidden item.
  for group in level.group_at(shown.start)..level.group_at(shown.end - 1) + 1 {
    markers.push(@marker_for(index, group, window, shown, highlights))
  }

  markers
}

// `shown` is the slots in the window.
fn Thinning.marker_for(
  self,
  index: Size,
  group: Size,
  window: Span,
  shown: Run,
  highlights: Int,
) -> ViewMarker {
  level = @levels[index]
  survivor = level.line.points[level.slot_of(group)]

  // The counted items are a run on each side of the survivor.
  (left, right) = level.hidden_runs(group, within: shown)
  ViewMarker {
    item: survivor.item,
    position: survivor.position,
    side: side_of(survivor.position, window),
    count: left.size() + right.size(),
    span: span_of(level.line.points, left, right),
    highlights: best_items(level.line, left, right, limit: highlights),
    opens_at: @first_to_show(left, right),
  }
}

// Returns the first level that shows a slot of either run. A binary search finds it, since every
// later level shows that slot too.
fn Thinning.first_to_show(self, left: Run, right: Run) -> Size? {
  index = @levels.partition_point(level => not (level.shows_any(left) or level.shows_any(right)))
  if index < @levels.size { index } else { none }
}

fn side_of(position: Int, window: Span) -> Side {
  if position < window.low { :before } else if position > window.high { :after } else { :inside }
}

fn span_of(points: [Point], left: Run, right: Run) -> Span? {
  if left.size() + right.size() == 0 { return none }
  start = if left.size() > 0 { left.start } else { right.start }
  end = if right.size() > 0 { right.end } else { left.end }
  Span { low: points[start].position, high: points[end - 1].position }
}

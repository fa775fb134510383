// One screen of a finished thinning: the markers for a stretch of the line at one zoom.

part of layers

pub data View {
  // The index of the level that's shown.
  level: Size,
  // Whether even the widest level's spacing is less than the room that was asked for.
  is_cramped: Bool,
  markers: List<ViewMarker>,
}

// A survivor, and its "counted items": the hidden items that it represents in the window.
pub data ViewMarker {
  item: Size,
  position: Int,
  side: Side,
  // How many counted items there are.
  count: Size,
  // Their lowest and highest position, if there are any.
  span: Span?,
  // The most important of them, best first, up to the number that was asked for.
  highlights: List<Size>,
  // The index of the first level at which any of them is visible, or none if none ever is.
  opens_at: Size?,
}

// Where a marker is, compared with the window.
pub type Side = before | inside | after

// Both ends are included.
pub data Span { low: Int, high: Int }

pub type ViewError = reversed_window(Span) | negative_room(Int) | negative_highlights(Int)

ViewError is Shown {
  fn text(self) -> Text {
    match self {
      :reversed_window(window) => "the window from {window.low} to {window.high} is reversed"
      :negative_room(room) => "the room {room} is negative"
      :negative_highlights(highlights) => "the number of highlights {highlights} is negative"
    }
  }
}

// Shows the positions from `low` to `high`, both included, at the finest level that leaves `room`
// between markers. A survivor outside the window is a marker too if it represents an item inside.
// `highlights` is how many of its counted items each marker may name.
pub fn Thinning.view(self, low: Int, high: Int, room: Int, highlights: Int) -> View
    fails ViewError {
  claim fails == (low > high or room < 0 or highlights < 0)
  claim (fails :reversed_window(_)) == (low > high)
  claim (fails :negative_room(_)) == (low <= high and room < 0)
  claim if succeeds {
    result.level < @levels.size
      and result.is_cramped == @levels.all(level => level.spacing < room)
      and (if result.is_cramped {
        result.level == 0
      } else {
        @levels[result.level].spacing >= room
      })
      and every finer in result.level + 1..@levels.size { @levels[finer].spacing < room }
  }

  claim if succeeds {
    are_markers_of(@levels[result.level], Span { low, high }, result.markers)
  }

  claim if succeeds {
    every marker in result.markers {
      @is_described_by(result.level, Span { low, high }, highlights, marker)
    }
  }

  window = Span { low, high }
  if low > high { fail :reversed_window(window) }
  if room < 0 { fail :negative_room(room) }
  if highlights < 0 { fail :negative_highlights(highlights) }

  wide_enough = @levels.partition_point(level => level.spacing >= room)
  index = max(wide_enough - 1, 0)
  markers = @markers_in(index, window, highlights)
  View { level: index, is_cramped: wide_enough == 0, markers }
}

fn Thinning.markers_in(self, index: Size, window: Span, highlights: Int) -> List<ViewMarker> {
  proved require index < @levels.size and window.low <= window.high and highlights >= 0
  claim are_markers_of(@levels[index], window, result)
  claim every marker in result { @is_described_by(index, window, highlights, marker) }

  level = @levels[index]
  shown = level.line.slots_between(window.low, window.high)
  var markers = List<ViewMarker>()
  if shown.size() == 0 { return markers }

  // Each group that has a slot in the window has its survivor there, or a hidden item.
  (first, end) = level.groups_in(shown)
  for group in first..end {
    invariant markers.size == group - first
    invariant every done in first..group { markers[done - first].item == level.survivors[done] }
    invariant every place, marker in markers { marker.item == level.survivors[first + place] }

    markers.push(@marker_for(index, group, window, shown, highlights))
  }

  markers
}

// `shown` is the slots in the window.
fn Thinning.marker_for(
  self,
  index: Size,
  group: Size,
  window: Span,
  shown: Run,
  highlights: Int,
) -> ViewMarker {
  proved require index < @levels.size and group < @levels[index].survivors.size and highlights >= 0
  proved require window.low <= window.high
  proved require every slot, point in @levels[index].line.points {
    shown.has(slot) == window.has(point.position)
  }

  claim result.item == @levels[index].survivors[group]
  claim @is_described_by(index, window, highlights, result)

  level = @levels[index]
  survivor = level.line.points[level.slot_of(group)]

  // The counted items are a run on each side of the survivor.
  (left, right) = level.hidden_runs(group, within: shown)
  best = best_slots(level.line, left, right, wanted: highlights)
  marker = ViewMarker {
    item: survivor.item,
    position: survivor.position,
    side: side_of(survivor.position, window),
    count: left.size() + right.size(),
    span: span_of(level.line.points, left, right),
    highlights: best.map(slot => level.line.points[slot].item),
    opens_at: @first_to_show(left, right),
  }

  prove every item, slot in level.line.slots {
    counts(level, window, marker.item, item) == (left.has(slot) or right.has(slot))
  }

  prove every slot, point in level.line.points {
    counts(level, window, marker.item, point.item) == (left.has(slot) or right.has(slot))
  }

  prove has_true_place(level, window, marker)
  prove has_true_count(level, window, marker)
  prove has_true_span(level, window, marker)
  prove has_true_highlights(level, window, highlights, marker)
  marker
}

// Returns the first level that shows a slot of either run. A binary search finds it, since every
// later level shows that slot too.
fn Thinning.first_to_show(self, left: Run, right: Run) -> Size? {
  proved require left.end <= @first_levels.size and right.end <= @first_levels.size

  spec slots = @levels[0].line.slots

  claim every item, first_level in @first_levels {
    if (left.has(slots[item]) or right.has(slots[item])) and first_level is some(first) {
      has_appeared(result, first)
    }
  }

  claim result is none or any item in 0..slots.size {
    (left.has(slots[item]) or right.has(slots[item])) and @first_levels[item] == result
  }

  index = @levels.partition_point(level => not (level.shows_any(left) or level.shows_any(right)))

  // No slot of the runs has appeared before that level, and one has at it.
  prove index == 0 or every item in 0..slots.size {
    if left.has(slots[item]) or right.has(slots[item]) {
      not @levels[index - 1].survivors.has(item)
    }
  }

  prove every item in 0..slots.size {
    if left.has(slots[item]) or right.has(slots[item]) {
      not has_appeared(@first_levels[item], index - 1)
    }
  }

  prove index == @levels.size or any item in 0..slots.size {
    (left.has(slots[item]) or right.has(slots[item])) and @levels[index].survivors.has(item)
  }

  prove index == @levels.size or any item in 0..slots.size {
    (left.has(slots[item]) or right.has(slots[item])) and has_appeared(@first_levels[item], index)
  }

  if index < @levels.size { index } else { none }
}

fn side_of(position: Int, window: Span) -> Side {
  if position < window.low { :before } else if position > window.high { :after } else { :inside }
}

fn span_of(points: [Point], left: Run, right: Run) -> Span? {
  proved require left.end <= points.size and right.end <= points.size

  if left.size() + right.size() == 0 { return none }
  start = if left.size() > 0 { left.start } else { right.start }
  end = if right.size() > 0 { right.end } else { left.end }
  Span { low: points[start].position, high: points[end - 1].position }
}

// The rest are definitions for the claims, and are never compiled.

pub spec fn Span.has(self, position: Int) -> Bool { @low <= position <= @high }

// Whether the markers are the representatives of the items in the window, once each and in order.
pub spec fn are_markers_of(level: Level, window: Span, markers: [ViewMarker]) -> Bool {
  (every item in 0..level.item_count() {
    if window.has(level.position(item)) {
      any marker in markers { marker.item == level.representative(item) }
    }
  })
    and (every marker in markers {
      any item in 0..level.item_count() {
        window.has(level.position(item)) and marker.item == level.representative(item)
      }
    })
    and level.is_in_order(markers.map(marker => marker.item))
}

// Whether an item is one of a survivor's counted items.
pub spec fn counts(level: Level, window: Span, survivor: Int, item: Int) -> Bool {
  0 <= item < level.item_count()
    and item != survivor
    and level.representative(item) == survivor
    and window.has(level.position(item))
}

pub spec fn Thinning.is_described_by(
  self,
  index: Int,
  window: Span,
  highlights: Int,
  marker: ViewMarker,
) -> Bool {
  opaque
  level = @levels[index]
  has_true_place(level, window, marker)
    and has_true_count(level, window, marker)
    and has_true_span(level, window, marker)
    and has_true_highlights(level, window, highlights, marker)
    and has_true_opening(level, window, @first_levels, marker)
}

pub spec fn has_true_place(level: Level, window: Span, marker: ViewMarker) -> Bool {
  marker.item < level.item_count()
    and marker.position == level.position(marker.item)
    and (marker.side == :before) == (marker.position < window.low)
    and (marker.side == :after) == (marker.position > window.high)
}

pub spec fn has_true_count(level: Level, window: Span, marker: ViewMarker) -> Bool {
  marker.count == level.hidden_by(marker.item).count(item => window.has(level.position(item)))
}

pub spec fn has_true_span(level: Level, window: Span, marker: ViewMarker) -> Bool {
  opaque
  span = marker.span else return marker.count == 0
  (every item in 0..level.item_count() {
    if counts(level, window, marker.item, item) { span.has(level.position(item)) }
  })
    and (any item in 0..level.item_count() {
      counts(level, window, marker.item, item) and level.position(item) == span.low
    })
    and any item in 0..level.item_count() {
      counts(level, window, marker.item, item) and level.position(item) == span.high
    }
}

pub spec fn has_true_highlights(
  level: Level,
  window: Span,
  highlights: Int,
  marker: ViewMarker,
) -> Bool {
  opaque
  best = marker.highlights
  best.size == min(highlights, marker.count)
    and (every item in best { counts(level, window, marker.item, item) })
    and (every later in 0..best.size {
      every place in 0..later {
        level.point(best[place]).rank < level.point(best[later]).rank
      }
    })
    and every other in 0..level.item_count() {
      if counts(level, window, marker.item, other) and not best.has(other) {
        every item in best { level.point(item).rank < level.point(other).rank }
      }
    }
}

pub spec fn has_true_opening(
  level: Level,
  window: Span,
  first_levels: [Size?],
  marker: ViewMarker,
) -> Bool {
  opaque
  (every item, first_level in first_levels {
    if counts(level, window, marker.item, item) and first_level is some(first) {
      has_appeared(marker.opens_at, first)
    }
  })
    and (marker.opens_at is none or any item in 0..first_levels.size {
      counts(level, window, marker.item, item) and first_levels[item] == marker.opens_at
    })
}

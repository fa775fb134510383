// What holds of every view.

part of proved

// Draws a screen, and then another at the same room.
pub fn pan(
  items: [Item],
  comparison: Comparison,
  spacings: [Int],
  use_limits: Bool,
  from: Span,
  to: Span,
  room: Size,
  highlights: (Size, Size),
) -> (Thinning, View, View) {
  claim succeeds
    == (can_thin(items, spacings, use_limits) and from.low <= from.high and to.low <= to.high)

  // Rule 5: a screen accounts for everything on it.
  claim if succeeds {
    (timeline, first, second) = result
    accounts_for(items, timeline.levels[first.level], from, first.markers)
      and accounts_for(items, timeline.levels[second.level], to, second.markers)
  }

  // Rule 6: panning never reshuffles the screen. An item that's on both has the same marker.
  claim if succeeds {
    (timeline, first, second) = result
    every item in 0..items.size {
      every a in first.markers {
        every b in second.markers {
          if stands_for(timeline.levels[first.level], a, item)
              and stands_for(timeline.levels[second.level], b, item) {
            a.item == b.item
          }
        }
      }
    }
  }

  claim if succeeds { has_room(result.1, room) }

  timeline = thin_either_way(items, comparison, spacings, use_limits)
  first = view_of(items, timeline, from, room, highlights.0)
  second = view_of(items, timeline, to, room, highlights.1)
  prove first.level == second.level
  (timeline, first, second)
}

// Whether each item in the window has exactly one marker, and markers count only what's in it.
spec fn accounts_for(items: [Item], level: Level, window: Span, markers: [ViewMarker]) -> Bool {
  opaque
  (every marker in markers {
    level.survivors.has(marker.item)
      and (marker.side == :inside) == is_within(items[marker.item], window)
      and marker.count == level.hidden_by(marker.item).count(item => is_within(items[item], window))
  })
    and (every item in 0..items.size {
      if is_within(items[item], window) {
        any marker in markers { stands_for(level, marker, item) }
      }
    })
    and every item in 0..items.size {
      every right in 0..markers.size {
        every left in 0..right {
          not (stands_for(level, markers[left], item) and stands_for(level, markers[right], item))
        }
      }
    }
}

spec fn stands_for(level: Level, marker: ViewMarker, item: Int) -> Bool {
  marker.item == item or level.hidden_by(marker.item).has(item)
}

spec fn is_within(item: Item, window: Span) -> Bool { window.low <= item.at <= window.high }

// Whether the markers have the room that was asked for, unless the view says that it's cramped.
spec fn has_room(view: View, room: Int) -> Bool {
  view.is_cramped or every right in 0..view.markers.size {
    every left in 0..right {
      view.markers[right].position - view.markers[left].position >= room
    }
  }
}

// What `pan` needs to know about each of its screens.
fn view_of(items: [Item], timeline: Thinning, window: Span, room: Size, highlights: Size) -> View {
  proved require every level in timeline.levels { positions_follow_items(items, level) }
  claim succeeds == (window.low <= window.high)
  claim if succeeds {
    result.level < timeline.levels.size
      and (result.level == 0 or timeline.levels[result.level].spacing >= room)
      and every finer in result.level + 1..timeline.levels.size {
        timeline.levels[finer].spacing < room
      }
  }

  claim if succeeds {
    accounts_for(items, timeline.levels[result.level], window, result.markers)
  }

  claim if succeeds { has_room(result, room) }

  view = timeline.view(window.low, window.high, room, highlights)
  spec level = timeline.levels[view.level]
  prove every marker in view.markers {
    level.survivors.has(marker.item)
      and marker.position == items[marker.item].at
      and (marker.side == :inside) == is_within(items[marker.item], window)
  }

  prove every right in 0..view.markers.size {
    every left in 0..right {
      view.markers[left].item != view.markers[right].item
        and view.markers[left].position <= view.markers[right].position
    }
  }

  view
}

pub fn highlight(
  items: [Item],
  comparison: Comparison,
  spacings: [Int],
  use_limits: Bool,
  window: Span,
  room: Size,
  highlights: Size,
) -> (Thinning, View) {
  proved require follows_weights(items, comparison)
  claim succeeds == (can_thin(items, spacings, use_limits) and window.low <= window.high)
  claim if succeeds {
    (timeline, view) = result
    every marker in view.markers {
      marker.highlights.size == min(highlights, marker.count)
        and highlights_the_best(items, timeline.levels[view.level], window, marker)
    }
  }

  timeline = thin_either_way(items, comparison, spacings, use_limits)
  view = timeline.view(window.low, window.high, room, highlights)
  spec level = timeline.levels[view.level]

  prove every marker in view.markers {
    marker.highlights.size == min(highlights, marker.count)
      and highlights_the_best(items, level, window, marker)
  } by {
    ranks_give_the_best(items, level, window, highlights, marker)
  }

  (timeline, view)
}

// Whether each highlight is a counted item, and beats every counted item that isn't listed first.
spec fn highlights_the_best(items: [Item], level: Level, window: Span, marker: ViewMarker) -> Bool {
  opaque
  hidden = level.hidden_by(marker.item)
  every place, best in marker.highlights {
    hidden.has(best)
      and is_within(items[best], window)
      and not marker.highlights[..place].has(best)
      and every other in hidden {
        not is_within(items[other], window)
          or marker.highlights[..place + 1].has(other)
          or wins(items, best, other)
      }
  }
}

proof fn ranks_give_the_best(
  items: [Item],
  level: Level,
  window: Span,
  highlights: Int,
  marker: ViewMarker,
) {
  require marker.item < items.size
  require positions_follow_items(items, level) and ranks_follow_weights(items, level)
  require has_true_highlights(level, window, highlights, marker)
  claim marker.highlights.size == min(highlights, marker.count)
  claim highlights_the_best(items, level, window, marker)
}

// Any request gets a view or an error.
pub fn request(timeline: Thinning, low: Int, high: Int, room: Int, highlights: Int) -> View {
  claim never panics
  claim terminates
  claim succeeds == (low <= high and room >= 0 and highlights >= 0)

  timeline.view(low, high, room, highlights)
}

// The rules in NOTES.md, stated as a caller sees them. This file is only here for its proofs. Its
// claims use their own definitions, so that a slip in one of the package's can't hide.

import ./layers { has_true_highlights, hides_only_for_cause }
import ./selection { goes_before }
import ./thinning { Level, Span, Thinning, View, ViewMarker, thin, thin_with_limits }

pub data Item { id: Int, at: Int, weight: Int, limit: Int? }

// `:heavier` is > on the weights, and `:at_least_as_heavy` is >=. `:listed` says yes to just the
// pairs of ids that it holds, and so can be any comparison, even one that contradicts itself.
pub type Comparison = heavier | at_least_as_heavy | listed(Set<(Int, Int)>)

fn Comparison.favors(self, a: Item, b: Item) -> Bool {
  match self {
    :heavier => a.weight > b.weight
    :at_least_as_heavy => a.weight >= b.weight
    :listed(pairs) => pairs.has((a.id, b.id))
  }
}

// A rule that's proved of this holds both with limits and without.
fn thin_either_way(
  items: [Item],
  comparison: Comparison,
  spacings: [Int],
  use_limits: Bool,
) -> Thinning {
  claim if succeeds and follows_weights(items, comparison) {
    every level in result.levels { ranks_follow_weights(items, level) }
  }

  if use_limits {
    thin_with_limits(
      items,
      item => item.at,
      (a, b) => comparison.favors(a, b),
      spacings,
      item => item.limit,
    )
  } else {
    thin(items, item => item.at, (a, b) => comparison.favors(a, b), spacings)
  }
}

pub fn thin_by_any_comparison(
  items: [Item],
  comparison: Comparison,
  spacings: [Int],
  use_limits: Bool,
) -> Thinning {
  claim never panics
  claim terminates
  claim succeeds == can_thin(items, spacings, use_limits)
  claim if succeeds {
    every level in result.levels { is_uncrowded(items, level) }
  }

  claim if succeeds {
    every level in result.levels {
      every item in 0..items.size {
        survivor = level.representative(item)
        level.survivors.has(survivor)
          and if level.survivors.has(item) {
            survivor == item
          } else {
            gap(items[item], items[survivor]) < level.spacing
              and level.hidden_by(survivor).has(item)
          }
      }
    }
  }

  // No survivor is nearer to an item than its representative is.
  claim if succeeds {
    every level in result.levels {
      every item in 0..items.size {
        every other in level.survivors {
          gap(items[item], items[level.representative(item)]) <= gap(items[item], items[other])
        }
      }
    }
  }

  claim if succeeds { is_nested(result) }
  claim if succeeds { has_true_first_levels(items, result) }

  // A spacing of 0 shows everything.
  claim if succeeds {
    every level in result.levels {
      level.spacing > 0 or every item in 0..items.size { level.is_visible(item) }
    }
  }

  claim if succeeds {
    every level in result.levels {
      is_in_reading_order(items, level.survivors)
        and every item in 0..items.size { is_in_reading_order(items, level.hidden_by(item)) }
    }
  }

  thin_either_way(items, comparison, spacings, use_limits)
}

// Whatever is proved of a sortable comparison holds for > and for >=, so ties go the same way.
pub proof fn both_operators_follow_weights(items: [Item]) {
  claim follows_weights(items, :heavier) and follows_weights(items, :at_least_as_heavy)
}

pub fn thin_by_sortable_comparison(
  items: [Item],
  comparison: Comparison,
  spacings: [Int],
  use_limits: Bool,
) -> Thinning {
  proved require follows_weights(items, comparison)
  claim succeeds == can_thin(items, spacings, use_limits)
  claim if succeeds { is_fair(items, result, turns_for(use_limits)) }
  claim if succeeds {
    every level in result.levels { settles_equal_distances(items, level) }
  }

  // Without limits, the best item of all is never hidden.
  claim if succeeds and not use_limits {
    every best in 0..items.size {
      if every other in 0..items.size { other == best or wins(items, best, other) } {
        result.first_levels[best] == 0
      }
    }
  }

  built = thin_either_way(items, comparison, spacings, use_limits)
  prove every level in built.levels { ranks_follow_weights(items, level) }
  prove every index in 0..built.levels.size {
    is_fair_at(items, built, index, turns_for(use_limits))
  } by {
    cause_is_fair(items, built, index, use_limits)
  }

  prove built.levels.size > 0 and is_fair_at(items, built, 0, turns_for(use_limits))

  built
}

pub fn let_details_wait(items: [Item], comparison: Comparison, spacings: [Int]) -> Thinning {
  proved require follows_weights(items, comparison)
  claim succeeds == can_thin(items, spacings, true)

  // A program that has only its details near it is never hidden, however important they are.
  claim if succeeds {
    every program in 0..items.size {
      if is_among_details(items, program, result.levels[0]) { result.first_levels[program] == 0 }
    }
  }

  // If the limits that make items wait are all the same, importance alone orders those that do.
  claim if succeeds and has_one_limit(items, result.levels[0]) {
    is_fair(items, result, :waiting_last)
  }

  built = thin_by_sortable_comparison(items, comparison, spacings, use_limits: true)
  prove built.levels.size > 0 and is_fair_at(items, built, 0, :waiting_by_limit)
  built
}

// If no limit is below the widest spacing, the result is the very same value as without limits. So
// every level and every view answers the same.
pub fn thin_with_idle_limits(
  items: [Item],
  comparison: Comparison,
  spacings: [Int],
) -> (Thinning, Thinning) {
  proved require every item in items {
    if item.limit is some(limit) { limit >= 0 and spacings.all(spacing => spacing <= limit) }
  }

  claim succeeds == are_usable(spacings)
  claim if succeeds { identical(result.0, result.1) }

  thin_with_and_without_limits(items, item => item.at, (a, b) => comparison.favors(a, b), spacings)
}

// Gives both calls the same two functions, since the prover tells apart closures that look alike.
fn thin_with_and_without_limits(
  items: [Item],
  position_of: fn(Item) -> Int,
  is_more_important: fn(Item, Item) -> Bool,
  spacings: [Int],
) -> (Thinning, Thinning) {
  (
    thin_with_limits(items, position_of, is_more_important, spacings, item => item.limit),
    thin(items, position_of, is_more_important, spacings),
  )
}

// A spacing that's given twice adds nothing the second time.
pub fn thin_with_repeats(
  items: [Item],
  comparison: Comparison,
  spacings: [Int],
  use_limits: Bool,
) -> Thinning {
  claim succeeds == can_thin(items, spacings, use_limits)
  claim if succeeds {
    every index in 1..result.levels.size {
      result.levels[index].spacing != result.levels[index - 1].spacing
        or every item in 0..items.size { result.first_levels[item] != index }
    }
  }

  built = thin_by_any_comparison(items, comparison, spacings, use_limits)

  // Whatever the first of the two levels hid is still too close to its representative.
  prove every index in 1..built.levels.size {
    every item in 0..items.size {
      built.levels[index].spacing != built.levels[index - 1].spacing
        or built.first_levels[item] != index
    }
  } by {
    prove built.levels[index].survivors.has(built.levels[index - 1].representative(item))
  }

  built
}

// Asking a level about one of its items always gets an answer.
pub fn look_up(level: Level, item: Size) -> (Size, Bool, List<Size>, Size) {
  proved require item < level.item_count()
  claim never panics
  claim terminates

  (
    level.representative(item),
    level.is_visible(item),
    level.hidden_by(item),
    level.hidden_count(item),
  )
}

// Any request gets a view or an error.
pub fn request(timeline: Thinning, low: Int, high: Int, room: Int, highlights: Int) -> View {
  claim never panics
  claim terminates
  claim succeeds == (low <= high and room >= 0 and highlights >= 0)

  timeline.view(low, high, room, highlights)
}

// Draws a screen, and then another at the same room.
pub fn pan(
  items: [Item],
  comparison: Comparison,
  spacings: [Int],
  use_limits: Bool,
  from: Span,
  to: Span,
  room: Size,
  highlights: (Size, Size),
) -> (Thinning, View, View) {
  claim succeeds
    == (can_thin(items, spacings, use_limits) and from.low <= from.high and to.low <= to.high)
  claim if succeeds {
    (timeline, first, second) = result
    accounts_for(items, timeline.levels[first.level], from, first.markers)
      and accounts_for(items, timeline.levels[second.level], to, second.markers)
  }

  // An item that's on both screens has the same marker on both.
  claim if succeeds {
    (timeline, first, second) = result
    every item in 0..items.size {
      every a in first.markers {
        every b in second.markers {
          if stands_for(timeline.levels[first.level], a, item)
              and stands_for(timeline.levels[second.level], b, item) {
            a.item == b.item
          }
        }
      }
    }
  }

  claim if succeeds { has_room(result.1, room) }

  timeline = thin_either_way(items, comparison, spacings, use_limits)
  first = view_of(items, timeline, from, room, highlights.0)
  second = view_of(items, timeline, to, room, highlights.1)
  prove first.level == second.level
  (timeline, first, second)
}

// What `pan` needs to know about each of its screens.
fn view_of(items: [Item], timeline: Thinning, window: Span, room: Size, highlights: Size) -> View {
  proved require every level in timeline.levels { has_positions(items, level) }
  claim succeeds == (window.low <= window.high)
  claim if succeeds {
    result.level < timeline.levels.size
      and (result.level == 0 or timeline.levels[result.level].spacing >= room)
      and every finer in result.level + 1..timeline.levels.size {
        timeline.levels[finer].spacing < room
      }
  }

  claim if succeeds {
    accounts_for(items, timeline.levels[result.level], window, result.markers)
  }

  claim if succeeds { has_room(result, room) }

  view = timeline.view(window.low, window.high, room, highlights)
  spec level = timeline.levels[view.level]
  prove every marker in view.markers {
    level.survivors.has(marker.item)
      and marker.position == items[marker.item].at
      and (marker.side == :inside) == is_within(items[marker.item], window)
  }

  prove every right in 0..view.markers.size {
    every left in 0..right {
      view.markers[left].item != view.markers[right].item
        and view.markers[left].position <= view.markers[right].position
    }
  }

  view
}

pub fn highlight(
  items: [Item],
  comparison: Comparison,
  spacings: [Int],
  use_limits: Bool,
  window: Span,
  room: Size,
  highlights: Size,
) -> (Thinning, View) {
  proved require follows_weights(items, comparison)
  claim succeeds == (can_thin(items, spacings, use_limits) and window.low <= window.high)
  claim if succeeds {
    (timeline, view) = result
    every marker in view.markers {
      marker.highlights.size == min(highlights, marker.count)
        and highlights_the_best(items, timeline.levels[view.level], window, marker)
    }
  }

  timeline = thin_either_way(items, comparison, spacings, use_limits)
  view = timeline.view(window.low, window.high, room, highlights)
  spec level = timeline.levels[view.level]

  prove every marker in view.markers {
    marker.highlights.size == min(highlights, marker.count)
      and highlights_the_best(items, level, window, marker)
  } by {
    ranks_give_the_best(items, level, window, highlights, marker)
  }

  (timeline, view)
}

spec fn are_usable(spacings: [Int]) -> Bool {
  spacings.size > 0 and spacings.all(spacing => spacing >= 0)
}

spec fn can_thin(items: [Item], spacings: [Int], use_limits: Bool) -> Bool {
  are_usable(spacings)
    and not (use_limits and items.any(item => item.limit is some(limit) and limit < 0))
}

// Items can be sorted by a comparison exactly when it follows some weights. Of two that weigh the
// same, it may say yes both ways or neither way, and it may do so differently for each pair.
spec fn follows_weights(items: [Item], comparison: Comparison) -> Bool {
  every a in items {
    every b in items {
      (comparison.favors(a, b) and not comparison.favors(b, a)) == (a.weight > b.weight)
    }
  }
}

// The package's claims speak of a level's positions and ranks. These two tie them to the items.

spec fn has_positions(items: [Item], level: Level) -> Bool {
  level.item_count() == items.size
    and every item in 0..items.size { level.position(item) == items[item].at }
}

spec fn ranks_follow_weights(items: [Item], level: Level) -> Bool {
  every a in 0..items.size {
    every b in 0..items.size {
      (level.point(a).rank < level.point(b).rank) == wins(items, a, b)
    }
  }
}

spec fn is_waiting(item: Item, level: Level) -> Bool {
  item.limit is some(limit) and limit < level.spacing
}

// Whether b has a limit, and a has a wider one or none.
spec fn is_broader(a: Item, b: Item) -> Bool {
  b.limit is some(narrow) and if a.limit is some(wide) { wide > narrow }
}

// Whether every other item that's too close to this one is waiting, and has a narrower limit.
spec fn is_among_details(items: [Item], program: Int, level: Level) -> Bool {
  every other in 0..items.size {
    if other != program and gap(items[program], items[other]) < level.spacing {
      is_waiting(items[other], level) and is_broader(items[program], items[other])
    }
  }
}

// Whether the items that wait at this level all have the same limit.
spec fn has_one_limit(items: [Item], level: Level) -> Bool {
  every a in items {
    every b in items {
      if is_waiting(a, level) and is_waiting(b, level) { a.limit == b.limit }
    }
  }
}

spec fn gap(a: Item, b: Item) -> Int {
  if a.at < b.at { b.at - a.at } else { a.at - b.at }
}

spec fn wins(items: [Item], a: Int, b: Int) -> Bool {
  items[a].weight > items[b].weight or (items[a].weight == items[b].weight and a < b)
}

spec fn is_uncrowded(items: [Item], level: Level) -> Bool {
  every right in 0..level.survivors.size {
    every left in 0..right {
      level.survivors[left] != level.survivors[right]
        and items[level.survivors[right]].at - items[level.survivors[left]].at >= level.spacing
    }
  }
}

// Whether the items go along the line, and in the caller's order where they share a position.
spec fn is_in_reading_order(items: [Item], listed: [Size]) -> Bool {
  every right in 0..listed.size {
    every left in 0..right {
      items[listed[left]].at < items[listed[right]].at
        or (items[listed[left]].at == items[listed[right]].at and listed[left] < listed[right])
    }
  }
}

// The orders in which a level's items may take their turns.
type Turns = by_importance | waiting_last | waiting_by_limit

spec fn turns_for(use_limits: Bool) -> Turns {
  if use_limits { :waiting_by_limit } else { :by_importance }
}

spec fn goes_first(items: [Item], level: Level, turns: Turns, a: Int, b: Int) -> Bool {
  a_waits = is_waiting(items[a], level)
  b_waits = is_waiting(items[b], level)
  match turns {
    :by_importance => wins(items, a, b)
    :waiting_last => if a_waits == b_waits { wins(items, a, b) } else { b_waits }
    :waiting_by_limit => if b_waits {
      is_broader(items[a], items[b]) or (items[a].limit == items[b].limit and wins(items, a, b))
    } else {
      not a_waits and wins(items, a, b)
    }
  }
}

spec fn is_fair(items: [Item], thinning: Thinning, turns: Turns) -> Bool {
  every index in 0..thinning.levels.size { is_fair_at(items, thinning, index, turns) }
}

// Whether each item that a level hides is too close to one that was already visible or went first.
spec fn is_fair_at(items: [Item], thinning: Thinning, index: Int, turns: Turns) -> Bool {
  opaque
  level = thinning.levels[index]
  every item in 0..items.size {
    level.survivors.has(item) or any survivor in 0..items.size {
      level.survivors.has(survivor)
        and gap(items[item], items[survivor]) < level.spacing
        and ((index > 0 and thinning.levels[index - 1].survivors.has(survivor))
          or goes_first(items, level, turns, survivor, item))
    }
  }
}

// Whether an item that's hidden between equally near survivors goes to the one that wins.
spec fn settles_equal_distances(items: [Item], level: Level) -> Bool {
  every item in 0..items.size {
    chosen = level.representative(item)
    chosen == item or every other in level.survivors {
      other == chosen
        or gap(items[item], items[other]) != gap(items[item], items[chosen])
        or wins(items, chosen, other)
    }
  }
}

spec fn is_nested(thinning: Thinning) -> Bool {
  every finer in 0..thinning.levels.size {
    every wider in 0..finer {
      every item in thinning.levels[wider].survivors { thinning.levels[finer].survivors.has(item) }
    }
  }
}

// Whether each item is visible from its first level on, and only then.
spec fn has_true_first_levels(items: [Item], thinning: Thinning) -> Bool {
  thinning.first_levels.size == items.size and every item, first_level in thinning.first_levels {
    if first_level is some(first) {
      first < thinning.levels.size
        and every index, level in thinning.levels { level.survivors.has(item) == (index >= first) }
    } else {
      every level in thinning.levels { not level.survivors.has(item) }
    }
  }
}

spec fn is_within(item: Item, window: Span) -> Bool { window.low <= item.at <= window.high }

spec fn stands_for(level: Level, marker: ViewMarker, item: Int) -> Bool {
  marker.item == item or level.hidden_by(marker.item).has(item)
}

// Whether each item in the window has exactly one marker, and markers count only what's in it.
spec fn accounts_for(items: [Item], level: Level, window: Span, markers: [ViewMarker]) -> Bool {
  opaque
  (every marker in markers {
    level.survivors.has(marker.item)
      and (marker.side == :inside) == is_within(items[marker.item], window)
      and marker.count == level.hidden_by(marker.item).count(item => is_within(items[item], window))
  })
    and (every item in 0..items.size {
      if is_within(items[item], window) {
        any marker in markers { stands_for(level, marker, item) }
      }
    })
    and every item in 0..items.size {
      every right in 0..markers.size {
        every left in 0..right {
          not (stands_for(level, markers[left], item) and stands_for(level, markers[right], item))
        }
      }
    }
}

// Whether the markers have the room that was asked for, unless the view says that it's cramped.
spec fn has_room(view: View, room: Int) -> Bool {
  view.is_cramped or every right in 0..view.markers.size {
    every left in 0..right {
      view.markers[right].position - view.markers[left].position >= room
    }
  }
}

// Whether each highlight is a counted item, and beats every counted item that isn't listed first.
spec fn highlights_the_best(items: [Item], level: Level, window: Span, marker: ViewMarker) -> Bool {
  opaque
  hidden = level.hidden_by(marker.item)
  every place, best in marker.highlights {
    hidden.has(best)
      and is_within(items[best], window)
      and not marker.highlights[..place].has(best)
      and every other in hidden {
        not is_within(items[other], window)
          or marker.highlights[..place + 1].has(other)
          or wins(items, best, other)
      }
  }
}

proof fn ranks_give_the_best(
  items: [Item],
  level: Level,
  window: Span,
  highlights: Int,
  marker: ViewMarker,
) {
  require marker.item < items.size
  require has_positions(items, level) and ranks_follow_weights(items, level)
  require has_true_highlights(level, window, highlights, marker)
  claim marker.highlights.size == min(highlights, marker.count)
  claim highlights_the_best(items, level, window, marker)
}

// Restates the package's claim on why items are hidden, in the caller's terms.
proof fn cause_is_fair(items: [Item], thinning: Thinning, index: Int, use_limits: Bool) {
  require 0 <= index < thinning.levels.size and thinning.first_levels.size == items.size

  spec level = thinning.levels[index]
  spec limits = if use_limits { items.map(item => item.limit) } else { List<Int?>() }

  require has_positions(items, level) and ranks_follow_weights(items, level)
  require hides_only_for_cause(level, index, thinning.first_levels, limits)

  claim is_fair_at(items, thinning, index, turns_for(use_limits))

  prove every a in 0..items.size {
    every b in 0..items.size {
      if goes_before(level.point(a), level.point(b), limits, level.spacing) {
        goes_first(items, level, turns_for(use_limits), a, b)
      }
    }
  }
}

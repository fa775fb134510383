// Keeps the most important items along a line at a minimum spacing, records which survivor stands
// for each hidden item, and builds nested levels for zooming. `Thinning.view` says what to draw on
// one screen.
//
// The result refers to an item by its index in the list that was given to `thin`.

pub module

// This covers every module that's imported from here, and `stet add` checks it again for each user.
must not panic

import ./layers { hides_only_for_cause }
import ./level as zoom_level
import ./limits as item_limits { is_negative, read_limits }
import ./ranking { is_consistent, outranks }

pub type Thinning = layers.Thinning
pub type Level = zoom_level.Level
pub type View = layers.View
pub type ViewMarker = layers.ViewMarker
pub type Side = layers.Side
pub type Span = layers.Span
pub type ViewError = layers.ViewError
pub type LimitError = item_limits.LimitError

pub type SpacingError = no_spacings | negative(Int)

SpacingError is Shown {
  fn text(self) -> Text {
    match self {
      :no_spacings => "at least one spacing is needed"
      :negative(spacing) => "the spacing {spacing} is negative"
    }
  }
}

// Builds a level for each spacing, starting with the widest. Each level keeps the survivors of the
// one before, and adds every item that has enough room, from the most important down.
//
// `is_more_important(a, b)` compares as it would for a sort. Where it favors neither item, or both,
// the one that's earlier in the list wins. The items and the spacings may be in any order.
//
// Careful: if the items can't be sorted by the comparison, as with a margin (`a > b + 5`) or with
// `>` on floats when one is NaN, an item may give way to a less important one, and no error says
// so.
pub fn thin<T: Any>(
  items: [T],
  position_of: fn(T) -> Int,
  is_more_important: fn(T, T) -> Bool,
  spacings: [Int],
) -> Thinning fails SpacingError {
  claim fails == has_bad_spacings(spacings)
  claim if fails SpacingError(error) { is_error_for(spacings, error) }
  claim if succeeds {
    has_spacings(result, spacings) and has_positions(result, items, position_of)
  }

  claim if succeeds and is_consistent(items, is_more_important) {
    has_ranks(result, items, is_more_important)
  }

  claim if succeeds {
    every index, level in result.levels {
      hides_only_for_cause(level, index, result.first_levels, [])
    }
  }

  widest_first = sort_spacings(spacings)
  order = ranking.by_importance(items, is_more_important)
  layers.build_levels(items.map(position_of), order, widest_first, limits: [])
}

// Thins as `thin` does, but lets an item wait for a closer zoom. `limit_of` gives the widest
// spacing at which an item is worth showing, or none if it has no limit. At a level that's wider
// than that, the item leaves its room to the others, and the nearest survivor stands for it. A
// negative limit is refused, after the errors for spacings.
//
// Careful: nothing is ever lost, so a waiting item is shown after all if no survivor is closer to
// it than the spacing. Among waiting items, the wider limit goes first, and importance only decides
// between equal limits.
pub fn thin_with_limits<T: Any>(
  items: [T],
  position_of: fn(T) -> Int,
  is_more_important: fn(T, T) -> Bool,
  spacings: [Int],
  limit_of: fn(T) -> Int?,
) -> Thinning fails SpacingError | LimitError {
  claim fails == (has_bad_spacings(spacings) or items.any(item => is_negative(limit_of(item))))
  claim (fails SpacingError(_)) == has_bad_spacings(spacings)
  claim if fails SpacingError(error) { is_error_for(spacings, error) }
  claim if fails LimitError(error) {
    items.find_where(item => is_negative(limit_of(item))) == error.item
      and limit_of(items[error.item]) == error.limit
  }

  claim if succeeds {
    has_spacings(result, spacings) and has_positions(result, items, position_of)
  }

  claim if succeeds and is_consistent(items, is_more_important) {
    has_ranks(result, items, is_more_important)
  }

  claim if succeeds {
    every index, level in result.levels {
      hides_only_for_cause(level, index, result.first_levels, items.map(limit_of))
    }
  }

  widest_first = sort_spacings(spacings)
  limits = read_limits(items, limit_of, widest: widest_first[0])
  order = ranking.by_importance(items, is_more_important)
  built = layers.build_levels(items.map(position_of), order, widest_first, limits)
  proof layers.idle_limits_change_no_cause(built, limits, items.map(limit_of))
  built
}

fn sort_spacings(spacings: [Int]) -> List<Int> fails SpacingError {
  claim fails == has_bad_spacings(spacings)
  claim if fails SpacingError(error) { is_error_for(spacings, error) }
  claim if succeeds {
    is_permutation(result, spacings) and result.sorted((a, b) => a > b)
  }

  claim if succeeds { result.size > 0 }

  if spacings.is_empty() { fail :no_spacings }
  if spacings.first_where(spacing => spacing < 0) is some(spacing) { fail :negative(spacing) }
  var widest_first = copy spacings
  widest_first.sort_with((a, b) => a > b)
  widest_first
}

// The rest are definitions for the claims, and are never compiled.

spec fn has_bad_spacings(spacings: [Int]) -> Bool {
  spacings.is_empty() or spacings.any(spacing => spacing < 0)
}

// Whether the error says that there are no spacings, or names the first negative one.
spec fn is_error_for(spacings: [Int], error: SpacingError) -> Bool {
  match error {
    :no_spacings => spacings.is_empty()
    :negative(spacing) => spacings.first_where(given => given < 0) == spacing
  }
}

// Whether there's a level for each spacing, with the widest first.
spec fn has_spacings(thinning: Thinning, spacings: [Int]) -> Bool {
  used = thinning.levels.map(level => level.spacing)
  is_permutation(used, spacings) and used.sorted((a, b) => a > b)
}

// Whether the claims on Level and Thinning are about the positions that the caller gave.
spec fn has_positions<T: Exact>(thinning: Thinning, items: [T], position_of: fn(T) -> Int) -> Bool {
  thinning.first_levels.size == items.size and every level in thinning.levels {
    level.item_count() == items.size
      and every item in 0..items.size { level.position(item) == position_of(items[item]) }
  }
}

// Whether the levels rank the items as the caller does.
spec fn has_ranks<T: Exact>(
  thinning: Thinning,
  items: [T],
  is_more_important: fn(T, T) -> Bool,
) -> Bool {
  every level in thinning.levels {
    every a in 0..items.size {
      every b in 0..items.size {
        (level.point(a).rank < level.point(b).rank) == outranks(items, is_more_important, a, b)
      }
    }
  }
}

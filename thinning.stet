// Keeps the most important items along a line at a minimum spacing, records which survivor stands
// for each hidden item, and builds nested levels for zooming. `Thinning.view` says what to draw on
// one screen.
//
// The result refers to an item by its index in the list that was given to `thin`.

pub module

// This covers every module that's imported from here, and `stet add` checks it again for each user.
must not panic

import ./layers { hides_only_for_cause }
import ./level as zoom_level
import ./limits as item_limits { Limits }
import ./ranking { is_consistent, outranks }

pub type Thinning = layers.Thinning
pub type Level = zoom_level.Level
pub type View = layers.View
pub type ViewMarker = layers.ViewMarker
pub type Side = layers.Side
pub type Span = layers.Span
pub type ViewError = layers.ViewError
pub type LimitError = item_limits.LimitError

pub type SpacingError = no_spacings | negative(Int)

SpacingError is Shown {
  fn text(self) -> Text {
    match self {
      :no_spacings => "at least one spacing is needed"
      :negative(spacing) => "the spacing {spacing} is negative"
    }
  }
}

// Builds a level for each spacing, starting with the widest. Each level keeps the survivors of the
// one before, and adds every item that has enough room, from the most important down.
//
// `is_more_important(a, b)` compares as it would for a sort. Where it favors neither item, or both,
// the one that's earlier in the list wins. The items and the spacings may be in any order.
//
// Careful: if the items can't be sorted by the comparison, as with `>` on floats when one is NaN,
// an item may give way to a less important one, and no error says so.
pub fn thin<T: Any>(
  items: [T],
  position_of: fn(T) -> Int,
  is_more_important: fn(T, T) -> Bool,
  spacings: [Int],
) -> Thinning fails SpacingError {
  claim fails == (spacings.is_empty() or spacings.any(spacing => spacing < 0))
  claim if fails :negative(spacing) { spacings.first_where(given => given < 0) == spacing }
  claim (fails :no_spacings) == spacings.is_empty()
  claim if succeeds {
    used = result.levels.map(level => level.spacing)
    is_permutation(used, spacings) and used.sorted((a, b) => a > b)
  }

  // The claims on Level and Thinning are about the positions that the caller gave.
  claim if succeeds {
    result.first_levels.size == items.size and every level in result.levels {
      level.item_count() == items.size
        and every item in 0..items.size { level.position(item) == position_of(items[item]) }
    }
  }

  // The levels rank the items as the caller does.
  claim if succeeds and is_consistent(items, is_more_important) {
    every level in result.levels {
      every a in 0..items.size {
        every b in 0..items.size {
          (level.point(a).rank < level.point(b).rank) == outranks(items, is_more_important, a, b)
        }
      }
    }
  }

  claim if succeeds {
    every index, level in result.levels { hides_only_for_cause(level, index, result.first_levels) }
  }

  widest_first = sort_spacings(spacings)
  order = ranking.by_importance(items, is_more_important)
  layers.build_levels(items.map(position_of), order, widest_first, Limits.new())
}

// Thins as `thin` does, but lets an item wait for a closer zoom. `limit_of` gives the widest
// spacing at which an item is worth showing, or none if it has no limit. At a level that's wider
// than that, the item leaves its room to the others, and the nearest survivor stands for it.
//
// Careful: nothing is ever lost, so a waiting item is shown after all if no survivor is closer to
// it than the spacing.
pub fn thin_with_limits<T: Any>(
  items: [T],
  position_of: fn(T) -> Int,
  is_more_important: fn(T, T) -> Bool,
  spacings: [Int],
  limit_of: fn(T) -> Int?,
) -> Thinning fails SpacingError | LimitError {
  widest_first = sort_spacings(spacings)
  limits = Limits.read(items, limit_of, widest: widest_first[0])
  order = ranking.by_importance(items, is_more_important)
  layers.build_levels(items.map(position_of), order, widest_first, limits)
}

fn sort_spacings(spacings: [Int]) -> List<Int> fails SpacingError {
  claim fails == (spacings.is_empty() or spacings.any(spacing => spacing < 0))
  claim if fails :negative(spacing) { spacings.first_where(given => given < 0) == spacing }
  claim (fails :no_spacings) == spacings.is_empty()
  claim if succeeds {
    is_permutation(result, spacings) and result.sorted((a, b) => a > b)
  }

  if spacings.is_empty() { fail :no_spacings }
  if spacings.first_where(spacing => spacing < 0) is some(spacing) { fail :negative(spacing) }
  var widest_first = copy spacings
  widest_first.sort_with((a, b) => a > b)
  widest_first
}

// The rules in NOTES.md, stated as a caller sees them. This module is only here for its proofs. Its
// claims use their own definitions, so that a slip in one of the package's can't hide.
//
// This file has what the parts share. Each part has its definitions below the claims that use them.
//   Rules 1 to 3    proved/levels.stet
//   Rule 4          proved/importance.stet, and what follows for limits in proved/limits.stet
//   Rules 5 and 6   proved/views.stet

part proved/levels, proved/importance, proved/limits, proved/views

import ./layers { has_true_highlights, hides_only_for_cause }
import ./selection { goes_before }
import ./thinning { Level, Span, Thinning, View, ViewMarker, thin, thin_with_limits }

pub data Item { id: Int, at: Int, weight: Int, limit: Int? }

// `:heavier` is > on the weights, and `:at_least_as_heavy` is >=. `:listed` says yes to just the
// pairs of ids that it holds, and so can be any comparison, even one that contradicts itself.
pub type Comparison = heavier | at_least_as_heavy | listed(Set<(Int, Int)>)

fn Comparison.favors(self, a: Item, b: Item) -> Bool {
  match self {
    :heavier => a.weight > b.weight
    :at_least_as_heavy => a.weight >= b.weight
    :listed(pairs) => pairs.has((a.id, b.id))
  }
}

// Items can be sorted by a comparison exactly when it follows some weights. Of two that weigh the
// same, it may say yes both ways or neither way, and it may do so differently for each pair.
spec fn follows_weights(items: [Item], comparison: Comparison) -> Bool {
  every a in items {
    every b in items {
      (comparison.favors(a, b) and not comparison.favors(b, a)) == (a.weight > b.weight)
    }
  }
}

// Whatever is proved of a sortable comparison holds for > and for >=, so ties go the same way.
pub proof fn both_operators_follow_weights(items: [Item]) {
  claim follows_weights(items, :heavier) and follows_weights(items, :at_least_as_heavy)
}

// A rule that's proved of this holds both with limits and without.
fn thin_either_way(
  items: [Item],
  comparison: Comparison,
  spacings: [Int],
  use_limits: Bool,
) -> Thinning {
  claim if succeeds and follows_weights(items, comparison) {
    every level in result.levels { ranks_follow_weights(items, level) }
  }

  if use_limits {
    thin_with_limits(
      items,
      item => item.at,
      (a, b) => comparison.favors(a, b),
      spacings,
      item => item.limit,
    )
  } else {
    thin(items, item => item.at, (a, b) => comparison.favors(a, b), spacings)
  }
}

spec fn are_usable(spacings: [Int]) -> Bool {
  spacings.size > 0 and spacings.all(spacing => spacing >= 0)
}

spec fn can_thin(items: [Item], spacings: [Int], use_limits: Bool) -> Bool {
  are_usable(spacings)
    and not (use_limits and items.any(item => item.limit is some(limit) and limit < 0))
}

spec fn gap(a: Item, b: Item) -> Int {
  if a.at < b.at { b.at - a.at } else { a.at - b.at }
}

spec fn wins(items: [Item], a: Int, b: Int) -> Bool {
  items[a].weight > items[b].weight or (items[a].weight == items[b].weight and a < b)
}

// The package's claims speak of a level's positions and ranks. These two tie them to the items.

spec fn positions_follow_items(items: [Item], level: Level) -> Bool {
  level.item_count() == items.size
    and every item in 0..items.size { level.position(item) == items[item].at }
}

spec fn ranks_follow_weights(items: [Item], level: Level) -> Bool {
  every a in 0..items.size {
    every b in 0..items.size {
      (level.point(a).rank < level.point(b).rank) == wins(items, a, b)
    }
  }
}

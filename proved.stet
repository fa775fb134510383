// The rules in NOTES.md, stated as a caller sees them. This file is only here for its proofs. Its
// claims use their own definitions, so that a slip in one of the package's can't hide.

import ./layers { hides_only_for_cause }
import ./thinning { Level, Thinning, thin }

pub data Marker { id: Int, at: Int, weight: Int }

// A comparison as a table of the pairs of ids that it says yes to. Every comparison of a list of
// markers can be written this way, including one that contradicts itself.
pub type Comparison = Set<(Int, Int)>

pub fn thin_by_any_comparison(markers: [Marker], favored: Comparison, spacings: [Int]) -> Thinning {
  claim never panics
  claim terminates
  claim succeeds == are_usable(spacings)
  claim if succeeds {
    every level in result.levels { is_uncrowded(markers, level) }
  }

  claim if succeeds {
    every level in result.levels {
      every item in 0..markers.size {
        survivor = level.representative(item)
        level.survivors.has(survivor)
          and if level.survivors.has(item) {
            survivor == item
          } else {
            gap(markers[item], markers[survivor]) < level.spacing
              and level.hidden_by(survivor).has(item)
          }
      }
    }
  }

  // No survivor is nearer to an item than its representative is.
  claim if succeeds {
    every level in result.levels {
      every item in 0..markers.size {
        every other in level.survivors {
          gap(markers[item], markers[level.representative(item)])
            <= gap(markers[item], markers[other])
        }
      }
    }
  }

  claim if succeeds { is_nested(result) }
  claim if succeeds { has_true_first_levels(markers, result) }

  // A spacing of 0 shows everything.
  claim if succeeds {
    every level in result.levels {
      level.spacing > 0 or every item in 0..markers.size { level.is_visible(item) }
    }
  }

  claim if succeeds {
    every level in result.levels {
      is_in_reading_order(markers, level.survivors)
        and every item in 0..markers.size { is_in_reading_order(markers, level.hidden_by(item)) }
    }
  }

  thin(markers, marker => marker.at, (a, b) => favored.has((a.id, b.id)), spacings)
}

// The claims don't mention `or_equal`, so ties go the same way with > and with >=.
pub fn thin_by_weight(markers: [Marker], or_equal: Bool, spacings: [Int]) -> Thinning {
  claim succeeds == are_usable(spacings)
  claim if succeeds {
    every index in 0..result.levels.size { is_fair(markers, result, index) }
  }

  claim if succeeds {
    every level in result.levels { settles_equal_distances(markers, level) }
  }

  // The best marker of all is never hidden.
  claim if succeeds {
    every best in 0..markers.size {
      if every other in 0..markers.size { other == best or wins(markers, best, other) } {
        result.first_levels[best] == 0
      }
    }
  }

  built = if or_equal {
    thin(markers, marker => marker.at, (a, b) => a.weight >= b.weight, spacings)
  } else {
    thin(markers, marker => marker.at, (a, b) => a.weight > b.weight, spacings)
  }

  prove every index in 0..built.levels.size { is_fair(markers, built, index) } by {
    cause_is_fair(markers, built, index)
  }

  prove built.levels.size > 0 and is_fair(markers, built, 0)

  built
}

// Markers can be sorted by a comparison exactly when it follows some weights. Of two that weigh the
// same, it may say yes both ways or neither way, and it may do so differently for each pair.
pub fn thin_by_sortable_comparison(
  markers: [Marker],
  favored: Comparison,
  spacings: [Int],
) -> Thinning {
  proved require every a in markers {
    every b in markers {
      (favored.has((a.id, b.id)) and not favored.has((b.id, a.id))) == (a.weight > b.weight)
    }
  }

  claim succeeds == are_usable(spacings)
  claim if succeeds {
    every index in 0..result.levels.size { is_fair(markers, result, index) }
  }

  claim if succeeds {
    every level in result.levels { settles_equal_distances(markers, level) }
  }

  built = thin(markers, marker => marker.at, (a, b) => favored.has((a.id, b.id)), spacings)

  // Both rules follow once the levels' ranks are known to be those of the weights.
  prove every level in built.levels {
    every a in 0..markers.size {
      every b in 0..markers.size {
        (level.point(a).rank < level.point(b).rank) == wins(markers, a, b)
      }
    }
  }

  prove every index in 0..built.levels.size { is_fair(markers, built, index) } by {
    cause_is_fair(markers, built, index)
  }

  built
}

// A spacing that's given twice adds nothing the second time.
pub fn thin_with_repeats(markers: [Marker], favored: Comparison, spacings: [Int]) -> Thinning {
  claim succeeds == are_usable(spacings)
  claim if succeeds {
    every index in 1..result.levels.size {
      result.levels[index].spacing != result.levels[index - 1].spacing
        or every item in 0..markers.size { result.first_levels[item] != index }
    }
  }

  built = thin_by_any_comparison(markers, favored, spacings)

  // Whatever the first of the two levels hid is still too close to its representative.
  prove every index in 1..built.levels.size {
    every item in 0..markers.size {
      built.levels[index].spacing != built.levels[index - 1].spacing
        or built.first_levels[item] != index
    }
  } by {
    prove built.levels[index].survivors.has(built.levels[index - 1].representative(item))
  }

  built
}

// Asking a level about one of its items always gets an answer.
pub fn look_up(level: Level, item: Size) -> (Size, Bool, List<Size>, Size) {
  proved require item < level.item_count()
  claim never panics
  claim terminates

  (
    level.representative(item),
    level.is_visible(item),
    level.hidden_by(item),
    level.hidden_count(item),
  )
}

spec fn are_usable(spacings: [Int]) -> Bool {
  spacings.size > 0 and spacings.all(spacing => spacing >= 0)
}

spec fn gap(a: Marker, b: Marker) -> Int {
  if a.at < b.at { b.at - a.at } else { a.at - b.at }
}

spec fn wins(markers: [Marker], a: Int, b: Int) -> Bool {
  markers[a].weight > markers[b].weight or (markers[a].weight == markers[b].weight and a < b)
}

spec fn is_uncrowded(markers: [Marker], level: Level) -> Bool {
  every right in 0..level.survivors.size {
    every left in 0..right {
      level.survivors[left] != level.survivors[right]
        and markers[level.survivors[right]].at - markers[level.survivors[left]].at >= level.spacing
    }
  }
}

// Whether the items go along the line, and in the caller's order where they share a position.
spec fn is_in_reading_order(markers: [Marker], items: [Size]) -> Bool {
  every right in 0..items.size {
    every left in 0..right {
      markers[items[left]].at < markers[items[right]].at
        or (markers[items[left]].at == markers[items[right]].at and items[left] < items[right])
    }
  }
}

// Whether each marker that a level hides is too close to one that beats it or was already visible.
spec fn is_fair(markers: [Marker], thinning: Thinning, index: Int) -> Bool {
  opaque
  level = thinning.levels[index]
  every item in 0..markers.size {
    level.survivors.has(item) or any survivor in level.survivors {
      gap(markers[item], markers[survivor]) < level.spacing
        and (wins(markers, survivor, item)
          or (index > 0 and thinning.levels[index - 1].survivors.has(survivor)))
    }
  }
}

// Whether a marker that's hidden between equally near survivors goes to the one that wins.
spec fn settles_equal_distances(markers: [Marker], level: Level) -> Bool {
  every item in 0..markers.size {
    chosen = level.representative(item)
    chosen == item or every other in level.survivors {
      other == chosen
        or gap(markers[item], markers[other]) != gap(markers[item], markers[chosen])
        or wins(markers, chosen, other)
    }
  }
}

spec fn is_nested(thinning: Thinning) -> Bool {
  every finer in 0..thinning.levels.size {
    every wider in 0..finer {
      every item in thinning.levels[wider].survivors { thinning.levels[finer].survivors.has(item) }
    }
  }
}

// Whether each marker is visible from its first level on, and only then.
spec fn has_true_first_levels(markers: [Marker], thinning: Thinning) -> Bool {
  thinning.first_levels.size == markers.size and every item, first_level in thinning.first_levels {
    if first_level is some(first) {
      first < thinning.levels.size
        and every index, level in thinning.levels { level.survivors.has(item) == (index >= first) }
    } else {
      every level in thinning.levels { not level.survivors.has(item) }
    }
  }
}

proof fn cause_is_fair(markers: [Marker], thinning: Thinning, index: Int) {
  require 0 <= index < thinning.levels.size and thinning.first_levels.size == markers.size

  spec level = thinning.levels[index]

  require hides_only_for_cause(level, index, thinning.first_levels)
  require every item in 0..markers.size { level.position(item) == markers[item].at }
  require every a in 0..markers.size {
    every b in 0..markers.size {
      (level.point(a).rank < level.point(b).rank) == wins(markers, a, b)
    }
  }

  claim is_fair(markers, thinning, index)
}

// Comparisons of importance other than a plain `>`, including ones that items can't be sorted by.

import thinning { thin }
import ./helpers { groups }

test "a comparison that always says yes, or always no, leaves the items in the caller's order" {
  answer = each(true, false)
  positions: List<Int> = [4, 0, 12, 14]
  result = thin(positions, at => at, (_, _) => answer, [10, 2])
  expect result.first_levels == [0, 1, 1, 0]
  expect groups(result.levels[0]) == [(0, [1]), (3, [2])]
}

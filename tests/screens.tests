// The two rules that must hold on every screen, checked from the views' own answers.

import random
import thinning { Thinning, View, thin }

// Items come in bursts, so a window's edge often cuts through a group.
fn bursts(edit rng: random.Rng) -> List<Int> {
  centers = List.filled_by(12, _ => rng.below(5000))
  List.filled_by(600, item => centers[item % 12] + rng.below(150))
}

// The second comparison contradicts itself, as in rock, paper, scissors.
fn thin_positions(positions: [Int], is_sortable: Bool) -> Thinning {
  thin(
    positions,
    at => at,
    (a, b) => if is_sortable { a % 7 > b % 7 } else { (a + 1) % 3 == b % 3 },
    [800, 200, 40, 5],
  )
}

// Maps each item on a screen to its marker. The view must have asked for every highlight.
fn owners_on(view: View) -> Map<Size, Size> {
  var owners = Map<Size, Size>()
  for marker in view.markers {
    expect marker.count == marker.highlights.size
    own: List<Size> = if marker.side == :inside { [marker.item] } else { [] }
    for item in own + marker.highlights {
      expect not owners.has(item)
      owners[item] = marker.item
    }
  }

  owners
}

test "each screen accounts for just the items on it, and panning never moves one" {
  var rng = random.new(each(0..3))
  positions = bursts(edit rng)
  timeline = thin_positions(positions, is_sortable: each(true, false))
  room = each(0, 30, 200, 1000)
  var seen = Map<Size, Size>()
  for low in -700..5200 by 97 {
    high = low + 700
    owners = owners_on(timeline.view(low, high, room, highlights: positions.size))
    for item, at in positions { expect owners.has(item) == (low <= at <= high) }
    for item, owner in owners { expect seen.get_or_insert(item, owner) == owner }
  }

  expect seen.size == positions.size
}

// Chooses the survivors of one level.

import ./limits { find_limit, is_waiting, limit_at, waits }
import ./line { Point, distance, is_ascending }

// A level's turns are taken in two rounds: first by the items that aren't waiting, and then by
// those that are.
type Round = ready | waiting

// Gives each slot a turn, and makes it visible if it then has enough room. The slots that were
// already visible stay so.
//
// The waiting items go last, so they take no room from the others. One only becomes visible if it
// would otherwise have no survivor close enough to stand for it.
//
// This takes linear time. Survivors are a spacing apart, so at most two of them crowd any one slot.
pub fn add_survivors(
  points: [Point],
  by_rank: [Size],
  by_limit: [Size],
  spacing: Int,
  limits: [Int?],
  edit visible: [Bool],
) {
  proved require is_ascending(points) and visible.size == points.size
  proved require is_by_rank(points, by_rank) and is_by_limit(points, by_limit, limits)
  proved require is_spaced(points, visible, spacing)
  claim is_spaced(points, visible, spacing)
  claim every slot in 0..points.size {
    if (old visible)[slot] { visible[slot] }
  }

  claim every slot in 0..points.size {
    visible[slot] or gave_way(points, old visible, visible, spacing, limits, slot)
  }

  var crowded = find_crowded(points, visible, spacing)
  take_turns(points, :ready, by_rank, spacing, limits, edit visible, edit crowded)
  take_turns(points, :waiting, by_limit, spacing, limits, edit visible, edit crowded)
}

// Marks the slots that are too close to a visible one. This and `take_turns` are inline because
// thinning otherwise runs a few percent more instructions.
inline fn find_crowded(points: [Point], visible: [Bool], spacing: Int) -> List<Bool> {
  proved require is_ascending(points) and visible.size == points.size
  claim marks_crowded(points, visible, spacing, result)

  var crowded = List.filled(points.size, false)
  for slot in 0..points.size {
    if visible[slot] { crowd_around(points, slot, spacing, edit crowded) }
  }

  crowded
}

// Goes through the queue, and makes each slot of this round visible unless it's crowded by then.
inline fn take_turns(
  points: [Point],
  round: Round,
  queue: [Size],
  spacing: Int,
  limits: [Int?],
  edit visible: [Bool],
  edit crowded: [Bool],
) {
  proved require is_ascending(points) and visible.size == points.size
  proved require is_queue_for(round, points, queue, limits, spacing)
  proved require is_spaced(points, visible, spacing)
  proved require marks_crowded(points, visible, spacing, crowded)

  // The second round needn't ask who's waiting, since any other slot is visible or crowded by then.
  proved require round == :ready or every slot, point in points {
    round.has(point, limits, spacing) or visible[slot] or crowded[slot]
  }

  claim is_spaced(points, visible, spacing) and marks_crowded(points, visible, spacing, crowded)
  claim every slot, point in points {
    if (old visible)[slot] or not round.has(point, limits, spacing) {
      visible[slot] == (old visible)[slot]
    } else {
      visible[slot] or gave_way(points, old visible, visible, spacing, limits, slot)
    }
  }

  for place, slot in queue {
    invariant marks_crowded(points, visible, spacing, crowded)

    // Only the slots that have had their turns have changed, and each is visible or gave way.
    invariant every other, point in points {
      if not (old visible)[other]
          and round.has(point, limits, spacing)
          and any earlier in 0..place { queue[earlier] == other } {
        visible[other] or gave_way(points, old visible, visible, spacing, limits, other)
      } else {
        visible[other] == (old visible)[other]
      }
    }

    if crowded[slot] { continue }
    if round == :ready and is_waiting(limits, points[slot].item, spacing) { continue }
    visible[slot] = true
    crowd_around(points, slot, spacing, edit crowded)
  }
}

// Returns the slots that have a limit, with the widest limit first. The sort is stable, so the more
// important goes first where limits are equal. This order is the same at every level.
pub fn queue_by_limit(points: [Point], by_rank: [Size], limits: [Int?]) -> List<Size> {
  proved require is_by_rank(points, by_rank)
  claim is_by_limit(points, result, limits)

  // Without limits, this saves a pass over the points that jumps about in memory.
  if limits.is_empty() { return [] }

  var limited = List<(Size, Int)>()
  for rank, slot in by_rank {
    invariant every entry in limited {
      entry.0 < points.size
        and points[entry.0].rank < rank
        and limit_at(limits, points[entry.0].item) == entry.1
    }

    invariant every done, point in points {
      point.rank >= rank
        or limit_at(limits, point.item) is none
        or any entry in limited { entry.0 == done }
    }

    invariant every later in 0..limited.size {
      every place in 0..later {
        points[limited[place].0].rank < points[limited[later].0].rank
      }
    }

    if find_limit(limits, points[slot].item) is some(limit) { limited.push((slot, limit)) }
  }

  // The sort puts the smallest key first. `~` reverses the order as `-` would, but can't overflow.
  limited.sort_by_int(((_, limit)) => ~limit)
  limited.map(((slot, _)) => slot)
}

// Marks every slot that's closer than the spacing to the survivor.
fn crowd_around(points: [Point], survivor: Size, spacing: Int, edit crowded: [Bool]) {
  proved require is_ascending(points) and crowded.size == points.size and survivor < points.size
  claim every slot in 0..points.size {
    crowded[slot] == ((old crowded)[slot] or are_close(points, slot, survivor, spacing))
  }

  center = points[survivor]
  for slot in reverse 0..survivor {
    if points[slot].distance_to(center) >= spacing { break }
    crowded[slot] = true
  }

  for slot in survivor..points.size {
    if points[slot].distance_to(center) >= spacing { break }
    crowded[slot] = true
  }
}

// The rest are definitions for the claims, and are never compiled.

pub spec fn are_close(points: [Point], a: Int, b: Int, spacing: Int) -> Bool {
  distance(points[a].position, points[b].position) < spacing
}

pub spec fn is_spaced(points: [Point], visible: [Bool], spacing: Int) -> Bool {
  every right in 0..points.size {
    every left in 0..right {
      not (visible[left] and visible[right] and are_close(points, left, right, spacing))
    }
  }
}

// Whether the crowded slots are exactly those that are too close to a visible one.
spec fn marks_crowded(points: [Point], visible: [Bool], spacing: Int, crowded: [Bool]) -> Bool {
  crowded.size == points.size and every near in 0..points.size {
    crowded[near]
      == any other in 0..visible.size { visible[other] and are_close(points, near, other, spacing) }
  }
}

spec fn Round.has(self, point: Point, limits: [Int?], spacing: Int) -> Bool {
  waits(limits, point.item, spacing) == (self == :waiting)
}

// Whether the queue lists every slot of the round in the order of their turns. It may list others
// too.
spec fn is_queue_for(
  round: Round,
  points: [Point],
  queue: [Size],
  limits: [Int?],
  spacing: Int,
) -> Bool {
  (every slot in queue { slot < points.size })
    and (every slot, point in points {
      if round.has(point, limits, spacing) { queue.has(slot) }
    })
    and every later in 0..queue.size {
      every place in 0..later {
        (a, b) = (points[queue[place]], points[queue[later]])
        if round.has(a, limits, spacing) and round.has(b, limits, spacing) {
          goes_before(a, b, limits, spacing)
        }
      }
    }
}

// Whether the queue lists every slot, from the most important down.
pub spec fn is_by_rank(points: [Point], queue: [Size]) -> Bool {
  queue.size == points.size
    and (every rank, slot in queue { slot < points.size and points[slot].rank == rank })
    and every slot, point in points { point.rank < queue.size and queue[point.rank] == slot }
}

// Whether the queue lists every slot that has a limit, in the order that they'd go if they all
// waited.
pub spec fn is_by_limit(points: [Point], queue: [Size], limits: [Int?]) -> Bool {
  (every slot in queue { slot < points.size })
    and (every slot, point in points { limit_at(limits, point.item) is none or queue.has(slot) })
    and every later in 0..queue.size {
      every place in 0..later {
        waits_ahead_of(points[queue[place]], points[queue[later]], limits)
      }
    }
}

// Whether both have limits, and a's is wider, or is the same and a is more important.
spec fn waits_ahead_of(a: Point, b: Point, limits: [Int?]) -> Bool {
  limit_at(limits, a.item) is some(a_limit)
    and limit_at(limits, b.item) is some(b_limit)
    and (a_limit > b_limit or (a_limit == b_limit and a.rank < b.rank))
}

// Whether a takes its turn before b. The items that aren't waiting go first, by importance.
pub spec fn goes_before(a: Point, b: Point, limits: [Int?], spacing: Int) -> Bool {
  b_waits = waits(limits, b.item, spacing)
  if waits(limits, a.item, spacing) {
    b_waits and waits_ahead_of(a, b, limits)
  } else {
    b_waits or a.rank < b.rank
  }
}

// Whether a slot is too close to a survivor that was visible before or had an earlier turn.
pub spec fn gave_way(
  points: [Point],
  before: [Bool],
  visible: [Bool],
  spacing: Int,
  limits: [Int?],
  slot: Int,
) -> Bool {
  any other in 0..points.size {
    visible[other]
      and are_close(points, slot, other, spacing)
      and (before[other] or goes_before(points[other], points[slot], limits, spacing))
  }
}

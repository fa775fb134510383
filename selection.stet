// Chooses the survivors of one level.

import ./limits { find_limit, is_waiting, limit_at, waits }
import ./line { Point, distance, is_ascending }

// Goes through the slots in the queue's order, and makes each one visible if it has enough room.
// The slots that were already visible stay so.
//
// The items that wait go after all the others, in the order of `waiting_queue`, so they take no
// room from those. One only becomes visible if it would otherwise have no survivor close enough to
// stand for it.
//
// This takes linear time. Survivors are a spacing apart, so at most two of them crowd any one slot.
pub fn add_survivors(
  points: [Point],
  queue: [Size],
  waiting_queue: [Size],
  spacing: Int,
  limits: [Int?],
  edit visible: [Bool],
) {
  proved require is_ascending(points) and visible.size == points.size and is_by_rank(points, queue)
  proved require is_by_limit(points, waiting_queue, limits)
  proved require is_spaced(points, visible, spacing)
  claim is_spaced(points, visible, spacing)
  claim every slot in 0..points.size {
    if (old visible)[slot] { visible[slot] }
  }

  claim every slot in 0..points.size {
    visible[slot] or gave_way(points, old visible, visible, spacing, limits, slot)
  }

  var crowded = List.filled(points.size, false)
  for slot in 0..points.size {
    // The crowded slots are exactly those that are too close to a survivor seen so far.
    invariant every near in 0..points.size {
      crowded[near]
        == any other in 0..slot { visible[other] and are_close(points, near, other, spacing) }
    }

    if visible[slot] { crowd_around(points, slot, spacing, edit crowded) }
  }

  for rank, slot in queue {
    invariant every other in 0..points.size {
      if (old visible)[other] {
        visible[other]
      } else {
        not visible[other]
          or (points[other].rank < rank and not waits(limits, points[other].item, spacing))
      }
    }

    invariant every near in 0..points.size {
      crowded[near] == any other in 0..points.size {
        visible[other] and are_close(points, near, other, spacing)
      }
    }

    invariant every done in 0..points.size {
      points[done].rank >= rank
        or visible[done]
        or waits(limits, points[done].item, spacing)
        or gave_way(points, old visible, visible, spacing, limits, done)
    }

    if crowded[slot] or is_waiting(limits, points[slot].item, spacing) { continue }
    visible[slot] = true
    crowd_around(points, slot, spacing, edit crowded)
  }

  // A slot in this queue that isn't waiting has had its turn, so it's already visible or crowded.
  for place, slot in waiting_queue {
    invariant every other in 0..points.size {
      if (old visible)[other] {
        visible[other]
      } else {
        not visible[other]
          or not waits(limits, points[other].item, spacing)
          or any earlier in 0..place { waiting_queue[earlier] == other }
      }
    }

    invariant every near in 0..points.size {
      crowded[near] == any other in 0..points.size {
        visible[other] and are_close(points, near, other, spacing)
      }
    }

    invariant every done in 0..points.size {
      visible[done]
        or (waits(limits, points[done].item, spacing)
          and any later in place..waiting_queue.size { waiting_queue[later] == done })
        or gave_way(points, old visible, visible, spacing, limits, done)
    }

    if crowded[slot] { continue }
    visible[slot] = true
    crowd_around(points, slot, spacing, edit crowded)
  }
}

// Returns the slots that may wait, with the widest limit first. The sort is stable, so the more
// important goes first where limits are equal. This order is the same at every level.
pub fn queue_by_limit(points: [Point], queue: [Size], limits: [Int?]) -> List<Size> {
  proved require is_by_rank(points, queue)
  claim is_by_limit(points, result, limits)

  // Without limits, this saves a pass over the points that jumps about in memory.
  if limits.is_empty() { return [] }

  var limited = List<(Size, Int)>()
  for rank, slot in queue {
    invariant every entry in limited {
      entry.0 < points.size
        and points[entry.0].rank < rank
        and limit_at(limits, points[entry.0].item) == entry.1
    }

    invariant every done, point in points {
      point.rank >= rank
        or limit_at(limits, point.item) is none
        or any entry in limited { entry.0 == done }
    }

    invariant every later in 0..limited.size {
      every place in 0..later {
        points[limited[place].0].rank < points[limited[later].0].rank
      }
    }

    if find_limit(limits, points[slot].item) is some(limit) { limited.push((slot, limit)) }
  }

  limited.sort_by_int(((_, limit)) => ~limit)
  limited.map(((slot, _)) => slot)
}

// Marks every slot that's closer than the spacing to the survivor.
fn crowd_around(points: [Point], survivor: Size, spacing: Int, edit crowded: [Bool]) {
  proved require is_ascending(points) and crowded.size == points.size and survivor < points.size
  claim every slot in 0..points.size {
    crowded[slot] == ((old crowded)[slot] or are_close(points, slot, survivor, spacing))
  }

  center = points[survivor]
  for slot in reverse 0..survivor {
    if points[slot].distance_to(center) >= spacing { break }
    crowded[slot] = true
  }

  for slot in survivor..points.size {
    if points[slot].distance_to(center) >= spacing { break }
    crowded[slot] = true
  }
}

pub spec fn are_close(points: [Point], a: Int, b: Int, spacing: Int) -> Bool {
  distance(points[a].position, points[b].position) < spacing
}

pub spec fn is_spaced(points: [Point], visible: [Bool], spacing: Int) -> Bool {
  every right in 0..points.size {
    every left in 0..right {
      not (visible[left] and visible[right] and are_close(points, left, right, spacing))
    }
  }
}

// Whether the queue lists every slot, from the most important down.
pub spec fn is_by_rank(points: [Point], queue: [Size]) -> Bool {
  queue.size == points.size
    and (every rank, slot in queue { slot < points.size and points[slot].rank == rank })
    and every slot, point in points { point.rank < queue.size and queue[point.rank] == slot }
}

// Whether the queue lists every slot that has a limit, in the order that they'd go if they all
// waited.
pub spec fn is_by_limit(points: [Point], queue: [Size], limits: [Int?]) -> Bool {
  (every slot in queue { slot < points.size })
    and (every slot, point in points { limit_at(limits, point.item) is none or queue.has(slot) })
    and every later in 0..queue.size {
      every place in 0..later {
        waits_ahead_of(points[queue[place]], points[queue[later]], limits)
      }
    }
}

// Whether both have limits, and a's is wider, or is the same and a is more important.
spec fn waits_ahead_of(a: Point, b: Point, limits: [Int?]) -> Bool {
  limit_at(limits, a.item) is some(a_limit)
    and limit_at(limits, b.item) is some(b_limit)
    and (a_limit > b_limit or (a_limit == b_limit and a.rank < b.rank))
}

// Whether a takes its turn before b. The items that aren't waiting go first, by importance.
pub spec fn goes_before(a: Point, b: Point, limits: [Int?], spacing: Int) -> Bool {
  b_waits = waits(limits, b.item, spacing)
  if waits(limits, a.item, spacing) {
    b_waits and waits_ahead_of(a, b, limits)
  } else {
    b_waits or a.rank < b.rank
  }
}

// Whether a slot is too close to a survivor that was visible before or had an earlier turn.
pub spec fn gave_way(
  points: [Point],
  before: [Bool],
  visible: [Bool],
  spacing: Int,
  limits: [Int?],
  slot: Int,
) -> Bool {
  any other in 0..points.size {
    visible[other]
      and are_close(points, slot, other, spacing)
      and (before[other] or goes_before(points[other], points[slot], limits, spacing))
  }
}

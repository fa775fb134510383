// Chooses the survivors of one level.

import ./limits { Limits, waits }
import ./line { Point, distance, is_ascending }

// Goes through the slots in the queue's order, and makes each one visible if it has enough room.
// The slots that were already visible stay so.
//
// The items that wait go after all the others, so they take no room from those. One only becomes
// visible if it would otherwise have no survivor close enough to stand for it.
//
// This takes linear time. Survivors are a spacing apart, so at most two of them crowd any one slot.
pub fn add_survivors(
  points: [Point],
  queue: [Size],
  spacing: Int,
  limits: Limits,
  edit visible: [Bool],
) {
  proved require is_ascending(points) and visible.size == points.size and is_by_rank(points, queue)
  proved require is_spaced(points, visible, spacing)
  claim is_spaced(points, visible, spacing)
  claim every slot in 0..points.size {
    if (old visible)[slot] { visible[slot] }
  }

  claim every slot in 0..points.size {
    visible[slot] or gave_way(points, old visible, visible, spacing, limits.by_item, slot)
  }

  var crowded = List.filled(points.size, false)
  for slot in 0..points.size {
    // The crowded slots are exactly those that are too close to a survivor seen so far.
    invariant every near in 0..points.size {
      crowded[near]
        == any other in 0..slot { visible[other] and are_close(points, near, other, spacing) }
    }

    if visible[slot] { crowd_around(points, slot, spacing, edit crowded) }
  }

  var waiting = List<Size>()
  for rank, slot in queue {
    invariant every other in 0..points.size {
      if (old visible)[other] {
        visible[other]
      } else {
        not visible[other]
          or (points[other].rank < rank and not limits.delays(points[other].item, spacing))
      }
    }

    invariant every near in 0..points.size {
      crowded[near] == any other in 0..points.size {
        visible[other] and are_close(points, near, other, spacing)
      }
    }

    invariant every done in 0..points.size {
      points[done].rank >= rank
        or visible[done]
        or waiting.has(done)
        or gave_way(points, old visible, visible, spacing, limits.by_item, done)
    }

    invariant every other in waiting {
      other < points.size
        and points[other].rank < rank
        and limits.delays(points[other].item, spacing)
    }

    invariant every later in 0..waiting.size {
      every place in 0..later { points[waiting[place]].rank < points[waiting[later]].rank }
    }

    if crowded[slot] { continue }
    if limits.delays(points[slot].item, spacing) {
      waiting.push(slot)
      continue
    }

    visible[slot] = true
    crowd_around(points, slot, spacing, edit crowded)
  }

  for place, slot in waiting {
    invariant every other in 0..points.size {
      if (old visible)[other] {
        visible[other]
      } else {
        not visible[other] or every later in place..waiting.size {
          goes_before(points[other], points[waiting[later]], limits.by_item, spacing)
        }
      }
    }

    invariant every near in 0..points.size {
      crowded[near] == any other in 0..points.size {
        visible[other] and are_close(points, near, other, spacing)
      }
    }

    invariant every done in 0..points.size {
      visible[done]
        or (any later in place..waiting.size { waiting[later] == done })
        or gave_way(points, old visible, visible, spacing, limits.by_item, done)
    }

    if crowded[slot] { continue }
    visible[slot] = true
    crowd_around(points, slot, spacing, edit crowded)
  }
}

// Marks every slot that's closer than the spacing to the survivor.
fn crowd_around(points: [Point], survivor: Size, spacing: Int, edit crowded: [Bool]) {
  proved require is_ascending(points) and crowded.size == points.size and survivor < points.size
  claim every slot in 0..points.size {
    crowded[slot] == ((old crowded)[slot] or are_close(points, slot, survivor, spacing))
  }

  center = points[survivor]
  for slot in reverse 0..survivor {
    if points[slot].distance_to(center) >= spacing { break }
    crowded[slot] = true
  }

  for slot in survivor..points.size {
    if points[slot].distance_to(center) >= spacing { break }
    crowded[slot] = true
  }
}

pub spec fn are_close(points: [Point], a: Int, b: Int, spacing: Int) -> Bool {
  distance(points[a].position, points[b].position) < spacing
}

pub spec fn is_spaced(points: [Point], visible: [Bool], spacing: Int) -> Bool {
  every right in 0..points.size {
    every left in 0..right {
      not (visible[left] and visible[right] and are_close(points, left, right, spacing))
    }
  }
}

// Whether the queue lists every slot, from the most important down.
pub spec fn is_by_rank(points: [Point], queue: [Size]) -> Bool {
  queue.size == points.size
    and (every rank, slot in queue { slot < points.size and points[slot].rank == rank })
    and every slot, point in points { point.rank < queue.size and queue[point.rank] == slot }
}

// Whether a takes its turn before b. The items that wait go last, and otherwise importance decides.
pub spec fn goes_before(a: Point, b: Point, limits: [Int?], spacing: Int) -> Bool {
  b_waits = waits(limits, b.item, spacing)
  if waits(limits, a.item, spacing) == b_waits { a.rank < b.rank } else { b_waits }
}

// Whether a slot is too close to a survivor that was visible before or had an earlier turn.
pub spec fn gave_way(
  points: [Point],
  before: [Bool],
  visible: [Bool],
  spacing: Int,
  limits: [Int?],
  slot: Int,
) -> Bool {
  any other in 0..points.size {
    visible[other]
      and are_close(points, slot, other, spacing)
      and (before[other] or goes_before(points[other], points[slot], limits, spacing))
  }
}

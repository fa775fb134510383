// Chooses the survivors of one level.

import ./line { Point }

// Goes through the slots in the queue's order, and makes each one visible if it has enough room.
// The slots that were already visible stay so.
//
// This takes linear time. Survivors are a spacing apart, so at most two of them crowd any one slot.
pub fn add_survivors(points: [Point], queue: [Size], spacing: Int, edit visible: [Bool]) {
  var crowded = List.filled(points.size, false)
  for slot in 0..points.size {
    if visible[slot] { crowd_around(points, slot, spacing, edit crowded) }
  }

  for slot in queue {
    if crowded[slot] { continue }
    visible[slot] = true
    crowd_around(points, slot, spacing, edit crowded)
  }
}

// Marks every slot that's closer than the spacing to the survivor.
fn crowd_around(points: [Point], survivor: Size, spacing: Int, edit crowded: [Bool]) {
  center = points[survivor]
  for slot in reverse 0..survivor {
    if points[slot].distance_to(center) >= spacing { break }
    crowded[slot] = true
  }

  for slot in survivor..points.size {
    if points[slot].distance_to(center) >= spacing { break }
    crowded[slot] = true
  }
}

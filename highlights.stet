// Lists the most important slots of two runs, without looking at the rest.

import ./leaders { leads }
import ./line { Line, Point, Run }

// A run that's still to be listed, with its most important slot and that slot's rank.
data Candidate { run: Run, leader: Size, rank: Size }

// Returns up to `wanted` slots from two runs, with the most important first.
//
// The best slot that's left is the leader of one of the runs. Taking it splits that run in two.
pub fn best_slots(line: Line, left: Run, right: Run, wanted: Int) -> List<Size> {
  proved require left.end <= right.start and wanted >= 0
  proved require left.end <= line.points.size and right.end <= line.points.size
  claim result.size == min(wanted, left.size() + right.size())
  claim are_best_of(line.points, left, right, result)

  var slots = List<Size>(), candidates = Heap<Candidate>()
  offer(line, left, edit candidates)
  offer(line, right, edit candidates)
  while slots.size < wanted {
    invariant slots.size <= wanted and is_heap_by_rank(candidates.items())
    invariant slots.size + total_size(candidates.items()) == left.size() + right.size()
    invariant every candidate in candidates.items() { has_true_leader(line.points, candidate) }
    invariant are_best_of(line.points, left, right, slots)

    // Each slot that's still to be listed is in one candidate, and no other slot is in any.
    invariant every slot in 0..line.points.size {
      holders(candidates.items(), slot)
        == if (left.has(slot) or right.has(slot)) and not slots.has(slot) { 1 } else { 0 }
    }

    decreases wanted - slots.size

    spec before_pop = candidates.items()
    best = candidates.pop((a, b) => a.rank < b.rank) else break
    prove holders(before_pop, best.leader) > 0
    prove every slot in 0..line.points.size {
      holders(before_pop, slot)
        == holders(candidates.items(), slot) + if best.run.has(slot) { 1 } else { 0 }
    }

    prove every slot in 0..line.points.size {
      holders(before_pop, slot) == 0 or best.rank <= line.points[slot].rank
    }

    prove every slot in 0..line.points.size {
      slot == best.leader or line.points[slot].rank != best.rank
    }

    slots.push(best.leader)
    offer(line, Run { start: best.run.start, end: best.leader }, edit candidates)
    offer(line, Run { start: best.leader + 1, end: best.run.end }, edit candidates)
  }

  slots
}

fn offer(line: Line, run: Run, edit candidates: Heap<Candidate>) {
  proved require run.end <= line.points.size and is_heap_by_rank(candidates.items())
  proved require every candidate in candidates.items() { has_true_leader(line.points, candidate) }
  claim is_heap_by_rank(candidates.items())
  claim every candidate in candidates.items() { has_true_leader(line.points, candidate) }
  claim total_size(candidates.items()) == total_size((old candidates).items()) + run.size()
  claim every slot in 0..line.points.size {
    holders(candidates.items(), slot)
      == holders((old candidates).items(), slot) + if run.has(slot) { 1 } else { 0 }
  }

  if run.size() == 0 { return }
  leader = line.leader_of(run)

  // If this comparison is a named function, a program that says `must not panic` can't be released
  // with a view. slow/importer.sh checks that.
  candidates.push(
    Candidate { run, leader, rank: line.points[leader].rank },
    (a, b) => a.rank < b.rank,
  )
}

// The rest are definitions for the claims, and are never compiled.

// Whether the slots are from the two runs, best first, and are better than all that were left out.
pub spec fn are_best_of(points: [Point], left: Run, right: Run, slots: [Size]) -> Bool {
  (every slot in slots { slot < points.size and (left.has(slot) or right.has(slot)) })
    and (every later in 0..slots.size {
      every place in 0..later { points[slots[place]].rank < points[slots[later]].rank }
    })
    and every other in 0..points.size {
      if (left.has(other) or right.has(other)) and not slots.has(other) {
        every slot in slots { points[slot].rank < points[other].rank }
      }
    }
}

spec fn is_heap_by_rank(candidates: [Candidate]) -> Bool {
  is_heap(candidates, (a, b) => a.rank < b.rank)
}

spec fn has_true_leader(points: [Point], candidate: Candidate) -> Bool {
  leads(points, candidate.run.start, candidate.run.end, candidate.leader)
    and candidate.rank == points[candidate.leader].rank
}

spec fn total_size(candidates: [Candidate]) -> Int {
  candidates.sum(candidate => candidate.run.end - candidate.run.start)
}

spec fn holders(candidates: [Candidate], slot: Int) -> Int {
  candidates.count(candidate => candidate.run.has(slot))
}

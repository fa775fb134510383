// Lists the most important items of two runs, without looking at the rest.

import ./line { Line, Run }

// A run that's still to be listed, with its most important slot and that slot's rank.
data Candidate { run: Run, leader: Size, rank: Size }

// Returns up to `limit` items from two runs that don't overlap, with the most important first.
//
// The best item that's left is the leader of one of the runs. Taking it splits that run in two.
pub fn best_items(line: Line, left: Run, right: Run, limit: Int) -> List<Size> {
  var items = List<Size>(), candidates = Heap<Candidate>()
  offer(line, left, edit candidates)
  offer(line, right, edit candidates)
  while items.size < limit {
    best = candidates.pop(is_ahead) else break
    items.push(line.points[best.leader].item)
    offer(line, Run { start: best.run.start, end: best.leader }, edit candidates)
    offer(line, Run { start: best.leader + 1, end: best.run.end }, edit candidates)
  }

  items
}

fn offer(line: Line, run: Run, edit candidates: Heap<Candidate>) {
  if run.size() == 0 { return }
  leader = line.leader_of(run)
  candidates.push(Candidate { run, leader, rank: line.points[leader].rank }, is_ahead)
}

fn is_ahead(a: Candidate, b: Candidate) -> Bool { a.rank < b.rank }

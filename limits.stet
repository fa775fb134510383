// The widest spacing at which each item is worth showing.
//
// Limits are a list with a limit or none for each item. It may stop short, and the items past its
// end then have none, so `[]` means that there are no limits.

// A negative limit, and the first item in the caller's list that has one.
pub data LimitError { item: Size, limit: Int }

LimitError is Shown {
  fn text(self) -> Text { "the limit {@limit} of item {@item} is negative" }
}

// Reads each item's limit once. A limit of at least the widest spacing never makes its item wait,
// so it isn't kept. The list stops at the last limit that is, so having none takes no memory.
pub fn read_limits<T: Any>(items: [T], limit_of: fn(T) -> Int?, widest: Int) -> List<Int?>
    fails LimitError {
  claim fails == items.any(item => is_negative(limit_of(item)))
  claim if fails LimitError(error) {
    items.find_where(item => is_negative(limit_of(item))) == error.item
      and limit_of(items[error.item]) == error.limit
  }

  claim if succeeds {
    result.size <= items.size and every item in 0..items.size {
      limit_at(result, item) == below(widest, limit_of(items[item]))
    }
  }

  claim if succeeds and items.all(item => below(widest, limit_of(item)) is none) {
    result.is_empty()
  }

  var kept = List<Int?>()
  for item in 0..items.size {
    invariant kept.size <= item
    invariant every done in 0..item {
      not is_negative(limit_of(items[done]))
        and limit_at(kept, done) == below(widest, limit_of(items[done]))
    }

    invariant kept.is_empty() or kept[kept.size - 1] is not none

    limit = limit_of(items[item]) else continue
    if limit < 0 { fail LimitError { item, limit } }
    if limit >= widest { continue }
    kept.grow_to(item, none)
    kept.push(limit)
  }

  kept
}

pub fn find_limit(limits: [Int?], item: Size) -> Int? {
  claim result == limit_at(limits, item)

  if item < limits.size { limits[item] } else { none }
}

// Whether an item waits at a level that has this spacing.
pub fn is_waiting(limits: [Int?], item: Size, spacing: Int) -> Bool {
  claim result == waits(limits, item, spacing)

  find_limit(limits, item) is some(limit) and spacing > limit
}

// The rest are definitions for the claims, and are never compiled.

pub spec fn waits(limits: [Int?], item: Int, spacing: Int) -> Bool {
  limit_at(limits, item) is some(limit) and spacing > limit
}

pub spec fn is_negative(limit: Int?) -> Bool { limit is some(given) and given < 0 }

pub spec fn limit_at(limits: [Int?], item: Int) -> Int? {
  if 0 <= item < limits.size { limits[item] } else { none }
}

// The limit, if it's below the widest spacing.
pub spec fn below(widest: Int, limit: Int?) -> Int? {
  if limit is some(given) and given < widest { limit } else { none }
}

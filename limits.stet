// The widest spacing at which each item is worth showing.

pub type Limits {
  // This stops at the last item that has a limit, so having none takes no memory.
  pub readonly by_item: List<Int?> = [],
}

// A negative limit, and the first item in the caller's list that has one.
pub data LimitError { item: Size, limit: Int }

LimitError is Shown {
  fn text(self) -> Text { "the limit {@limit} of item {@item} is negative" }
}

pub fn Limits.new() -> Limits { Limits {} }

// Reads each item's limit once. A limit of at least the widest spacing never makes its item wait,
// so it isn't kept.
pub fn Limits.read<T: Any>(items: [T], limit_of: fn(T) -> Int?, widest: Int) -> Limits
    fails LimitError {
  claim fails == items.any(item => is_negative(limit_of(item)))
  claim if fails LimitError(error) {
    items.find_where(item => is_negative(limit_of(item))) == error.item
      and limit_of(items[error.item]) == error.limit
  }

  claim if succeeds {
    result.by_item.size <= items.size and every item in 0..items.size {
      limit_at(result.by_item, item) == below(widest, limit_of(items[item]))
    }
  }

  claim if succeeds and items.all(item => below(widest, limit_of(item)) is none) {
    result.by_item.is_empty()
  }

  var by_item = List<Int?>()
  for item in 0..items.size {
    invariant by_item.size <= item
    invariant every done in 0..item {
      not is_negative(limit_of(items[done]))
        and limit_at(by_item, done) == below(widest, limit_of(items[done]))
    }

    invariant by_item.is_empty() or by_item[by_item.size - 1] is not none

    limit = limit_of(items[item]) else continue
    if limit < 0 { fail LimitError { item, limit } }
    if limit >= widest { continue }
    by_item.grow_to(item, none)
    by_item.push(limit)
  }

  Limits { by_item }
}

// An item's limit, if it's one that can make the item wait.
pub fn Limits.of(self, item: Size) -> Int? {
  claim result == limit_at(@by_item, item)

  if item < @by_item.size { @by_item[item] } else { none }
}

// Whether an item waits at a level that has this spacing.
pub fn Limits.delays(self, item: Size, spacing: Int) -> Bool {
  claim result == waits(@by_item, item, spacing)

  @of(item) is some(limit) and spacing > limit
}

// The rest are definitions for the claims, and are never compiled.

pub spec fn waits(limits: [Int?], item: Int, spacing: Int) -> Bool {
  limit_at(limits, item) is some(limit) and spacing > limit
}

pub spec fn is_negative(limit: Int?) -> Bool { limit is some(given) and given < 0 }

pub spec fn limit_at(limits: [Int?], item: Int) -> Int? {
  if 0 <= item < limits.size { limits[item] } else { none }
}

// The limit, if it's below the widest spacing.
spec fn below(widest: Int, limit: Int?) -> Int? {
  if limit is some(given) and given < widest { limit } else { none }
}

// The widest spacing at which each item is worth showing.

pub type Limits {
  // This stops at the last item that has a limit, so having none takes no memory.
  by_item: List<Int?> = [],
}

// A negative limit, and the first item in the caller's list that has one.
pub data LimitError { item: Size, limit: Int }

LimitError is Shown {
  fn text(self) -> Text { "the limit {@limit} of item {@item} is negative" }
}

pub fn Limits.new() -> Limits { Limits {} }

// Reads each item's limit once. A limit of at least the widest spacing never makes its item wait,
// so it isn't kept.
pub fn Limits.read<T: Any>(items: [T], limit_of: fn(T) -> Int?, widest: Int) -> Limits
    fails LimitError {
  var by_item = List<Int?>()
  for item in 0..items.size {
    limit = limit_of(items[item]) else continue
    if limit < 0 { fail LimitError { item, limit } }
    if limit >= widest { continue }
    by_item.grow_to(item, none)
    by_item.push(limit)
  }

  Limits { by_item }
}

// Whether an item waits at a level that has this spacing.
pub fn Limits.delays(self, item: Size, spacing: Int) -> Bool {
  item < @by_item.size and @by_item[item] is some(limit) and spacing > limit
}

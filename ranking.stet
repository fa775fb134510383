// Puts the caller's items in order of importance.

// Returns the items' indexes, with the most important first. The sort is stable, so of two that are
// equally important, the earlier comes first.
pub fn by_importance<T: Any>(items: [T], is_more_important: fn(T, T) -> Bool) -> List<Size> {
  claim result.size == items.size and has_each_item_once(result)
  claim if is_consistent(items, is_more_important) {
    every later in 0..result.size {
      every place in 0..later {
        outranks(items, is_more_important, result[place], result[later])
      }
    }
  }

  // Asking both ways makes a tie of what a comparison such as >= says yes to in both directions.
  order = items.sorted_indexes((a, b) => is_more_important(a, b) and not is_more_important(b, a))
  order.map(item => Size(item))
}

pub fn all_items(count: Size) -> List<Size> {
  claim result.size == count and has_each_item_once(result)
  claim every item in 0..count { result[item] == item }

  List.filled_by(count, item => Size(item))
}

// Turns a list of the items in some order into a list of each item's place in that order.
pub fn places_in(order: [Size]) -> List<Size> {
  proved require has_each_item_once(order)
  claim result.size == order.size
  claim every place, item in order { result[item] == place }
  claim every item, place in result { place < order.size and order[place] == item }

  var places = List.filled(order.size, Size(0))
  for place, item in order { places[item] = place }

  places
}

pub spec fn has_each_item_once(order: [Size]) -> Bool {
  (every item in order { item < order.size })
    and (every item in 0..order.size { order.has(item) })
    and every later in 0..order.size {
      every place in 0..later { order[place] != order[later] }
    }
}

// Whether item a is more important than item b, or is just as important and earlier.
pub spec fn outranks<T: Exact>(
  items: [T],
  is_more_important: fn(T, T) -> Bool,
  a: Int,
  b: Int,
) -> Bool {
  favors_a = is_more_important(items[a], items[b])
  favors_b = is_more_important(items[b], items[a])
  if favors_a == favors_b { a < b } else { favors_a }
}

// Whether the comparison is one that the items can be sorted by.
pub spec fn is_consistent<T: Exact>(items: [T], is_more_important: fn(T, T) -> Bool) -> Bool {
  is_strict_weak_order(items, (a, b) => is_more_important(a, b) and not is_more_important(b, a))
}

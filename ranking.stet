// Puts the caller's items in order of importance.

// Returns the items' indexes, with the most important first. The sort is stable, so of two that are
// equally important, the earlier comes first.
pub fn by_importance<T>(items: [T], is_more_important: fn(T, T) -> Bool) -> List<Size> {
  var order = List.filled_by(items.size, item => Size(item))

  // Asking both ways makes a tie of what a comparison such as >= says yes to in both directions.
  order.sort_with((a, b) => {
    is_more_important(items[a], items[b]) and not is_more_important(items[b], items[a])
  })

  order
}

// Turns a list of the items in some order into a list of each item's place in that order.
pub fn places_in(order: [Size]) -> List<Size> {
  var places = List.filled(order.size, Size(0))
  for place, item in order { places[item] = place }
  places
}

// What the tests use to write items, thin them, and say what they expect.

import thinning { Level, Side, Span, Thinning, ViewMarker, thin, thin_with_limits }

// A greater weight is more important.
pub data Item { at: Int, weight: Int, limit: Int? }

pub fn Item.new(at: Int, weight: Int, limit: Int? = none) -> Item { Item { at, weight, limit } }

// This calls `thin`, so it takes no notice of the items' limits.
pub fn thin_items(items: [Item], spacings: [Int]) -> Thinning {
  thin(items, item => item.at, (a, b) => a.weight > b.weight, spacings)
}

pub fn thin_items_with_limits(items: [Item], spacings: [Int]) -> Thinning {
  thin_with_limits(
    items,
    item => item.at,
    (a, b) => a.weight > b.weight,
    spacings,
    item => item.limit,
  )
}

// Each survivor, and the items that it hides.
pub fn groups(level: Level) -> List<(Size, List<Size>)> {
  level.survivors.map(item => (item, level.hidden_by(item)))
}

// With the defaults, this is a marker inside the window that counts nothing.
pub fn marker_of(
  item: Size,
  at: Int,
  side: Side = :inside,
  count: Size = 0,
  span: (Int, Int)? = none,
  highlights: [Size] = [],
  opens_at: Size? = none,
) -> ViewMarker {
  ViewMarker {
    item,
    position: at,
    side,
    count,
    span: span.map(((low, high)) => Span { low, high }),
    highlights,
    opens_at,
  }
}

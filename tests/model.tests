// Compares the package with a slow, plain reading of the spec, which shares no code with it.

import random
import thinning { Side, Span, Thinning, View, ViewMarker, thin, thin_with_limits }
import ./helpers { Item }

// The model.

// `owners` has each item's representative.
data PlainLevel { spacing: Int, survivors: List<Size>, owners: List<Size> }

data Model { items: List<Item>, first_levels: List<Size?>, levels: List<PlainLevel> }

fn Model.new(items: [Item], spacings: [Int]) -> Model {
  widest_first = spacings.sorted().reversed()
  first_levels = plain_first_levels(items, widest_first)
  var levels = List<PlainLevel>()
  for index, spacing in widest_first {
    survivors =
      along_line(items).filter(item => first_levels[item] is some(first) and first <= index)
    owners = indexes(items).map(item => plain_representative(items, survivors, item))
    levels.push(PlainLevel { spacing, survivors, owners })
  }

  Model { items, first_levels, levels }
}

fn plain_first_levels(items: [Item], widest_first: [Int]) -> List<Size?> {
  var first_levels: List<Size?> = List.filled(items.size, none), kept = List<Item>()
  for level, spacing in widest_first {
    // Nothing may be lost, so an item that waits is still kept if no survivor can stand for it.
    for item in turns(items, spacing) {
      if first_levels[item] is none and kept.all(other => gap(items[item], other) >= spacing) {
        first_levels[item] = level
        kept.push(items[item])
      }
    }
  }

  first_levels
}

// The items that aren't waiting, by importance, and then those that are, from the widest limit
// down.
fn turns(items: [Item], spacing: Int) -> List<Size> {
  ready = indexes(items)
    .filter(item => not waits(items[item], spacing))
    .sorted_by(item => (descending(items[item].weight), item))
  waiting = indexes(items).filter(item => waits(items[item], spacing)).sorted_by(item => {
    limit = items[item].limit else panic("it waits")
    (descending(limit), descending(items[item].weight), item)
  })

  ready + waiting
}

fn plain_representative(items: [Item], survivors: [Size], item: Size) -> Size {
  if survivors.has(item) { return item }
  survivors.min_by(
    other => (gap(items[item], items[other]), descending(items[other].weight), other)
  ) else panic("a hidden item needs a survivor")
}

// The hidden items that an item stands for, along the line.
fn Model.hidden_by(self, level: PlainLevel, item: Size) -> List<Size> {
  along_line(@items).filter(other => other != item and level.owners[other] == item)
}

fn Model.view(self, window: Span, room: Int, highlights: Int) -> View {
  wide_enough = @levels.find_last_where(level => level.spacing >= room)
  index = wide_enough else 0
  level = @levels[index]
  var markers = List<ViewMarker>()
  for item in level.survivors {
    position = @items[item].at
    side = plain_side(position, window)
    counted = @hidden_by(level, item).filter(other => window.low <= @items[other].at <= window.high)
    if counted.is_empty() and side != :inside { continue }
    best_first = counted.sorted_by(other => (descending(@items[other].weight), other))
    markers.push(ViewMarker {
      item,
      position,
      side,
      count: counted.size,
      span: plain_span(counted.map(other => @items[other].at)),
      highlights: best_first.first_items(highlights),
      opens_at: counted.filter_map(other => @first_levels[other]).min(),
    })
  }

  View { level: index, is_cramped: wide_enough is none, markers }
}

fn plain_side(position: Int, window: Span) -> Side {
  if window.low <= position <= window.high { return :inside }
  if position < window.low { :before } else { :after }
}

fn plain_span(positions: [Int]) -> Span? {
  Span { low: try positions.min(), high: try positions.max() }
}

fn waits(item: Item, spacing: Int) -> Bool { item.limit is some(limit) and limit < spacing }

fn gap(a: Item, b: Item) -> i128 {
  difference = i128(a.at) - i128(b.at)
  max(difference, -difference)
}

// A sort key that puts the greatest number first. Negating the lowest Int needs an i128.
fn descending(number: Int) -> i128 { -i128(number) }

fn indexes(items: [Item]) -> List<Size> { List.filled_by(items.size, item => Size(item)) }

fn along_line(items: [Item]) -> List<Size> { indexes(items).sorted_by(item => items[item].at) }

// Comparing the package with it.

// The model has one answer for all the calls that a caller could make: with > or with >=, and by
// either function if no item has a limit.
fn thin_by_every_call(items: [Item], spacings: [Int]) -> List<Thinning> {
  var results = List<Thinning>()
  for is_more_important in [weighs_more, weighs_at_least] {
    results.push(
      thin_with_limits(items, item => item.at, is_more_important, spacings, item => item.limit)
    )
    if items.all(item => item.limit is none) {
      results.push(thin(items, item => item.at, is_more_important, spacings))
    }
  }

  results
}

fn weighs_more(a: Item, b: Item) -> Bool { a.weight > b.weight }
fn weighs_at_least(a: Item, b: Item) -> Bool { a.weight >= b.weight }

// Expects a result to have the levels that the model gives for these items and spacings.
pub fn expect_plain_levels(result: Thinning, items: [Item], spacings: [Int]) {
  model = Model(items, spacings)
  expect result.first_levels == model.first_levels
  expect result.levels.map(level => level.spacing) == model.levels.map(plain => plain.spacing)
  for index, level in result.levels {
    plain = model.levels[index]
    expect level.survivors == plain.survivors
    for item, owner in plain.owners {
      hidden = model.hidden_by(plain, item)
      expect level.representative(item) == owner
      expect level.is_visible(item) == plain.survivors.has(item)
      expect level.hidden_by(item) == hidden
      expect level.hidden_count(item) == hidden.size
    }
  }
}

fn expect_levels_agree(items: [Item], spacings: [Int]) {
  for result in thin_by_every_call(items, spacings) { expect_plain_levels(result, items, spacings) }
}

// The window's ends may be in either order.
data Request { ends: (Int, Int), room: Int, highlights: Int }

fn expect_views_agree(items: [Item], spacings: [Int], requests: [Request]) {
  model = Model(items, spacings)
  results = thin_by_every_call(items, spacings)
  for request in requests {
    Request { ends: (a, b), room, highlights } = request
    window = Span { low: min(a, b), high: max(a, b) }
    expected = model.view(window, room, highlights)
    for result in results {
      expect result.view(window.low, window.high, room, highlights) == expected
    }
  }
}

// Making inputs.

// Turns a generated number into any Int from 0 up.
fn non_negative(bits: u64) -> Int { Int(bits >> 1) }

// Up to 79 items within `reach` of 0. There are only five weights, so many of them tie.
fn crowded_line(edit rng: random.Rng, reach: Int) -> List<Item> {
  List.filled_by(rng.below(80), _ => Item(rng.between(-reach, reach), rng.below(5)))
}

// Spacings or limits that suit a crowded line.
fn short_distances(edit rng: random.Rng, count: Size) -> List<Int> {
  List.filled_by(count, _ => rng.below(30))
}

fn twenty_requests(edit rng: random.Rng) -> List<Request> {
  List.filled_by(20, _ => Request {
    ends: (rng.between(-70, 70), rng.between(-70, 70)),
    room: rng.below(32),
    highlights: rng.below(8),
  })
}

// Without limits.

test "it agrees with the model for any numbers" (
  numbers: List<(Int, Int)>,
  first: u64,
  more: List<u64>,
) {
  items = numbers.map(((at, weight)) => Item(at, weight))
  expect_levels_agree(items, ([first] + more).map(non_negative))
}

test "a view agrees with the model for any numbers" (
  numbers: List<(Int, Int)>,
  first: u64,
  more: List<u64>,
  ends: (Int, Int),
  room: u64,
  highlights: u64,
) {
  items = numbers.map(((at, weight)) => Item(at, weight))
  request = Request { ends, room: non_negative(room), highlights: non_negative(highlights) }
  expect_views_agree(items, ([first] + more).map(non_negative), [request])
}

test "it agrees with the model for every small arrangement of four items" {
  for code in 0..10 * 10 * 10 * 10 {
    digits = [code % 10, code / 10 % 10, code / 100 % 10, code / 1000]
    expect_levels_agree(digits.map(digit => Item(at: digit / 2, weight: digit % 2)), [3, 2, 1])
  }
}

test "it agrees with the model on crowded lines with many ties, and so do its views" {
  var rng = random.new(each(0..100))
  items = crowded_line(edit rng, reach: 60)
  spacings = short_distances(edit rng, count: rng.between(1, 5))
  expect_levels_agree(items, spacings)
  expect_views_agree(items, spacings, twenty_requests(edit rng))
}

test "a view agrees with the model when markers count hundreds of items" {
  var rng = random.new(each(0..10))
  items = List.filled_by(1500, _ => Item(at: rng.below(1000), weight: rng.below(300)))
  requests = [1, 3, 40, 2000].map(highlights => {
    Request { ends: (rng.below(1000), rng.below(1000)), room: rng.below(1000), highlights }
  })

  expect_views_agree(items, [900, 300, 100, 30], requests)
}

// With limits.

test "limits agree with the model for any numbers" (
  numbers: List<(Int, Int, u64?)>,
  first: u64,
  more: List<u64>,
) {
  items = numbers.map(((at, weight, limit)) => Item(at, weight, limit.map(non_negative)))
  expect_levels_agree(items, ([first] + more).map(non_negative))
}

test "limits agree with the model for every small arrangement of three items" {
  limits: List<Int?> = [none, 0, 2]
  for code in 0..24 * 24 * 24 {
    digits = [code % 24, code / 24 % 24, code / (24 * 24)]
    items =
      digits.map(digit => Item(at: digit / 6, weight: digit % 2, limit: limits[digit / 2 % 3]))
    expect_levels_agree(items, [3, 2, 1])
  }
}

test "limits agree with the model on crowded lines with many ties, and so do their views" {
  var rng = random.new(each(0..100))
  var items = crowded_line(edit rng, reach: 60)

  // From a quarter of the items to all of them have a limit.
  quarters = rng.between(1, 4)
  for edit item in items {
    if rng.below(4) < quarters { item.limit = rng.below(30) }
  }

  spacings = short_distances(edit rng, count: rng.between(1, 5))
  expect_levels_agree(items, spacings)
  expect_views_agree(items, spacings, twenty_requests(edit rng))
}

test "limits agree with the model when items share a few limits, and a zoom is wider than those" {
  var rng = random.new(each(0..100))
  var items = crowded_line(edit rng, reach: 100)
  kinds = short_distances(edit rng, count: rng.between(1, 3))
  for edit item in items { item.limit = kinds[rng.below(kinds.size)] }

  spacings = short_distances(edit rng, count: rng.below(5)) + [rng.between(30, 60)]
  expect_levels_agree(items, spacings)
}

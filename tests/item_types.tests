// The package only looks at the caller's items, so it mustn't ask anything of their type.

import thinning { thin, thin_with_limits }

// `Any` promises nothing about T, so this compiles only if `thin` accepts items of every type.
fn weekly<T: Any>(items: [T], day_of: fn(T) -> Int, weight_of: fn(T) -> Int) -> List<Size> {
  timeline = thin(items, day_of, (a, b) => weight_of(a) > weight_of(b), [7]) catch e {
    panic("{e}")
  }

  timeline.levels[0].survivors
}

// The same goes for `thin_with_limits`.
fn weekly_with_limits<T: Any>(
  items: [T],
  day_of: fn(T) -> Int,
  limit_of: fn(T) -> Int?,
) -> List<Size> {
  timeline = thin_with_limits(items, day_of, (_, _) => false, [7], limit_of) catch e {
    panic("{e}")
  }

  timeline.levels[0].survivors
}

// A value of this type can't be copied, and can't be dropped without being taken apart.
unique type Booking { day: Int, guests: Int } must finish

test "items may be of a type that must be finished" {
  var bookings = List<Booking>()
  bookings.push(Booking { day: 1, guests: 2 })
  bookings.push(Booking { day: 3, guests: 5 })
  bookings.push(Booking { day: 10, guests: 1 })
  survivors = weekly(bookings, booking => booking.day, booking => booking.guests)
  limited = weekly_with_limits(bookings, booking => booking.day, booking => booking.guests * 2)
  for booking in take bookings { Booking { .. } = take booking }

  expect survivors == [1, 2]
  expect limited == [1, 2]
}

test "items may be borrowed" {
  words = "to timeline at incomprehensibly".words().list()
  expect weekly(words, word => word.size, word => -word.size) == [0, 3]
}

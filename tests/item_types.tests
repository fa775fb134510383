// The package only looks at the caller's items, so it mustn't ask anything of their type.

import thinning { thin }

// A value of this type can't be copied, and can't be dropped without being taken apart.
unique type Booking { day: Int, guests: Int } must finish

fn busiest(bookings: [Booking]) -> List<Size> {
  week = thin(bookings, booking => booking.day, (a, b) => a.guests > b.guests, [7]) catch e {
    panic("{e}")
  }

  week.levels[0].survivors
}

test "items may be of a type that must be finished" {
  var bookings = List<Booking>()
  bookings.push(Booking { day: 1, guests: 2 })
  bookings.push(Booking { day: 3, guests: 5 })
  bookings.push(Booking { day: 10, guests: 1 })
  survivors = busiest(bookings)
  for booking in take bookings { Booking { .. } = take booking }

  expect survivors == [1, 2]
}

// Prints a timeline of early spaceflight at three zoom levels.

import thinning

data Event { name: Text, year: Int, fame: Int }

const events: List<Event> = [
  Event { name: "Sputnik 1", year: 1957, fame: 8 },
  Event { name: "Luna 2", year: 1959, fame: 3 },
  Event { name: "Vostok 1", year: 1961, fame: 9 },
  Event { name: "Mariner 4", year: 1965, fame: 4 },
  Event { name: "Apollo 8", year: 1968, fame: 6 },
  Event { name: "Apollo 11", year: 1969, fame: 10 },
  Event { name: "Salyut 1", year: 1971, fame: 5 },
  Event { name: "Viking 1", year: 1976, fame: 7 },
  Event { name: "Voyager 1", year: 1977, fame: 7 },
  Event { name: "Columbia", year: 1981, fame: 6 },
]

fn print_level(level: thinning.Level) {
  Console.print("At least {level.spacing} years apart:")
  for survivor in level.survivors {
    event = events[survivor]
    hidden = level.hidden_by(survivor).map(item => events[item].name)
    others = if hidden.is_empty() { "" } else { " (with {hidden.join(", ")})" }
    Console.print("  {event.year} {event.name}{others}")
  }
}

fn main() {
  timeline = thinning.thin(events, event => event.year, (a, b) => a.fame > b.fame, [8, 4, 2])
  for level in timeline.levels { print_level(level) }

  for item, first_level in timeline.first_levels {
    if first_level is none { Console.print("{events[item].name} never has room.") }
  }
}

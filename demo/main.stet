// Prints a timeline of early spaceflight at three zoom levels, and then one screen of it.

import thinning

data Event { name: Text, year: Int, fame: Int }

const events: List<Event> = [
  Event { name: "Sputnik 1", year: 1957, fame: 8 },
  Event { name: "Luna 2", year: 1959, fame: 3 },
  Event { name: "Vostok 1", year: 1961, fame: 9 },
  Event { name: "Mariner 4", year: 1965, fame: 4 },
  Event { name: "Apollo 8", year: 1968, fame: 6 },
  Event { name: "Apollo 11", year: 1969, fame: 10 },
  Event { name: "Salyut 1", year: 1971, fame: 5 },
  Event { name: "Viking 1", year: 1976, fame: 7 },
  Event { name: "Voyager 1", year: 1977, fame: 7 },
  Event { name: "Columbia", year: 1981, fame: 6 },
]

fn print_level(level: thinning.Level) {
  Console.print("At least {level.spacing} years apart:")
  for survivor in level.survivors {
    event = events[survivor]
    hidden = level.hidden_by(survivor).map(item => events[item].name)
    others = if hidden.is_empty() { "" } else { " (with {hidden.join(", ")})" }
    Console.print("  {event.year} {event.name}{others}")
  }
}

fn print_screen(timeline: thinning.Thinning, first_year: Int, last_year: Int, room: Int) {
  view = timeline.view(first_year, last_year, room, highlights: 2)
  spacing = timeline.levels[view.level].spacing
  cramped = if view.is_cramped { " (cramped)" } else { "" }
  Console.print("From {first_year} to {last_year}, at least {spacing} years apart{cramped}:")
  for marker in view.markers {
    edge = match marker.side {
      :before => "<"
      :inside => " "
      :after => ">"
    }

    Console.print("{edge} {marker.position} {events[marker.item].name}")
    span = marker.span else continue
    best = marker.highlights.map(item => events[item].name).join(", ")
    opening = if marker.opens_at is some(level) {
      "opens at {timeline.levels[level].spacing} years apart"
    } else {
      "never opens"
    }

    Console.print("    +{marker.count} from {span.low} to {span.high}, led by {best}; {opening}")
  }
}

fn main() {
  timeline = thinning.thin(events, event => event.year, (a, b) => a.fame > b.fame, [8, 4, 2])
  for level in timeline.levels { print_level(level) }

  for item, first_level in timeline.first_levels {
    if first_level is none { Console.print("{events[item].name} never has room.") }
  }

  print_screen(timeline, 1959, 1976, room: 6)
}

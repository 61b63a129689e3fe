// The last week's travels of the person who is being followed, as an arc for each day.
import shading { Vec2 }
import ../rules/calendar
import ../rules/person { Person }
import ./geometry { center }
import ./palette
import ./roads { Strand }

pub fn arcs(someone: Person, today: Size) -> List<Strand> {
  var found = List<Strand>()
  for days_before, trip in someone.trips {
    day = calendar.weekday_of(today - 1 - days_before)
    if trip.from != trip.to { found.append(arc(center(trip.from), center(trip.to), day)) }
  }

  found
}

// It narrows toward its end, to show which way they went.
fn arc(from: Vec2, to: Vec2, day: calendar.Weekday) -> List<Strand> {
  bend = from.mix(to, 0.5) + (to - from).perpendicular() * (0.1 + F32(Int(day)) * 0.03)
  [
    Strand.curve(from, bend, to, (0.52, 0.2), palette.ink),
    Strand.curve(from, bend, to, (0.4, 0.08), palette.day_color(day)),
  ]
}

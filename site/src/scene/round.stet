// The last week's travels of the person who is being followed, as an arc for each day.
import shading { Vec2 }
import ../rules/calendar
import ../rules/person { Person }
import ./geometry { center }
import ./palette
import ./roads { Strand }

pub fn arcs(someone: Person, today: Size) -> List<Strand> {
  var found = List<Strand>()
  for days_before, camp in someone.camps {
    start = if someone.role == :farmer {
      some(someone.lodging())
    } else {
      someone.camps.get(days_before + 1)
    }

    if start is some(from) and from != camp {
      found.append(arc(center(from), center(camp), calendar.weekday_of(today - 1 - days_before)))
    }
  }

  found
}

// It narrows toward its end, to show which way they went.
fn arc(from: Vec2, to: Vec2, day: calendar.Weekday) -> List<Strand> {
  bend = from.mix(to, 0.5) + (to - from).perpendicular() * (0.1 + F32(Int(day)) * 0.03)
  [
    Strand.curve(from, bend, to, (0.52, 0.2), palette.ink),
    Strand.curve(from, bend, to, (0.4, 0.08), palette.day_color(day)),
  ]
}

// Last week's travels: a peddler's along the cells that they walked, and a farmer's as arcs.
import shading { Rgb, Vec2 }
import ../rules/calendar { Weekday }
import ../rules/grid { Cell }
import ../rules/person { Person }
import ../rules/walks { Selection, Walk }
import ../rules/world { World }
import ../subject { Subject }
import ./geometry { center }
import ./palette
import ./roads { Strand }

// Lanes are this wide, unless that would make one side of a road wider than `widest_side`.
const lane_width: F32 = 0.2
const widest_side: F32 = 0.75
const outline: F32 = 0.08
const steps_between_arrows = 4

// The walks that "Rounds" draws. A market's card leaves the whole rounds of those who sold there.
pub fn selection(world: World, chosen: Subject?, only_day: Weekday?) -> Selection {
  market = chosen?.market_in(world) else return Selection { day: only_day }
  sellers = market.week.flat_map(gathering => gathering.deals.map(deal => deal.peddler))
  Selection { peddlers: Set.of(sellers), day: only_day }
}

// With `only`, a peddler's other days are left out.
pub fn of(someone: Person, world: World, only: Weekday? = none) -> List<Strand> {
  if someone.role == :farmer { return arcs(someone, world.day) }
  threads(world.walks.select(Selection { peddlers: Set.of([someone.id]), day: only }, world.day))
}

fn arcs(someone: Person, today: Size) -> List<Strand> {
  var found = List<Strand>()
  for days_before, outing in someone.outings {
    day = calendar.weekday_of(today - 1 - days_before)
    if outing.from != outing.to {
      found.append(arc(center(outing.from), center(outing.to), day))
    }
  }

  found
}

// It narrows toward its end, to show which way they went.
fn arc(from: Vec2, to: Vec2, day: calendar.Weekday) -> List<Strand> {
  bend = from.mix(to, 0.5) + (to - from).perpendicular() * (0.1 + F32(Int(day)) * 0.03)
  [
    Strand.curve(from, bend, to, (0.52, 0.2), palette.ink),
    Strand.curve(from, bend, to, (0.4, 0.08), palette.day_color(day)),
  ]
}

// The weekdays on which each step was taken. Walkers keep to the right, so a step in the other
// direction has its own lanes.
type Traffic { days: Map<(Cell, Cell), [Bool; 7]> }

// A lane, halfway through a step. `shift` is how far it is to the side of the road's middle.
data Lane { at: Vec2, shift: Vec2, ahead: Vec2, width: F32 }

fn Traffic.of(all: [Walk]) -> Traffic {
  var days = Map<(Cell, Cell), [Bool; 7]>()
  for walk in all {
    for at in 1..walk.cells.size {
      days.get_or_insert((walk.cells[at - 1], walk.cells[at]), [false; 7])[Int(walk.day)] = true
    }
  }

  Traffic { days }
}

fn Traffic.lane(self, from: Cell, to: Cell, day: Weekday) -> Lane {
  days = @days[(from, to)]
  width = min(lane_width, widest_side / F32(days.count(is_used => is_used)))
  inner_lanes = F32(days[..Int(day)].count(is_used => is_used))
  ahead = (center(to) - center(from)).normalize_or_zero()
  shift = ahead.perpendicular() * (inner_lanes + 0.5) * width
  Lane { at: center(from).mix(center(to), 0.5) + shift, shift, ahead, width }
}

// Each weekday has its own lane, with arrows along it. The lanes' outlines go first, so that none
// hides a color.
pub fn threads(all: [Walk]) -> List<Strand> {
  traffic = Traffic.of(all)

  // Many may have gone the same way on the same day, and that's only drawn once.
  var turns = Set<(Cell, Cell, Cell, Weekday)>(), arrows = Set<(Cell, Cell, Weekday)>()
  for Walk { day, cells, .. } in all {
    last = cells.size - 1
    var next_arrow = Int(day) % min(steps_between_arrows, last)
    for at, cell in cells {
      after = cells[min(at + 1, last)]
      turns.add((cells[max(at - 1, 0)], cell, after, day))
      if at < last and (at == next_arrow or arrows.has((cell, after, day))) {
        arrows.add((cell, after, day))
        next_arrow = at + steps_between_arrows
      }
    }
  }

  var outlines = List<Strand>(), colors = List<Strand>()
  for (before, cell, after, day) in turns {
    (from, to) = traffic.ends_in(cell, before, after, day)
    bend = if before == cell or after == cell {
      from.at.mix(to.at, 0.5)
    } else {
      center(cell) + (from.shift + to.shift) * 0.6
    }

    widths = (from.width + outline, to.width + outline)
    outlines.push(Strand.curve(from.at, bend, to.at, widths, palette.ink))
    colors.push(Strand.curve(from.at, bend, to.at, (from.width, to.width), palette.day_color(day)))
  }

  for (from, to, day) in arrows {
    lane = traffic.lane(from, to, day)
    colors.extend([arrow(lane, outline, palette.ink), arrow(lane, 0, palette.day_color(day))])
  }

  outlines + colors
}

// Where a thread enters a cell and leaves it. In a walk's first cell `before` is that cell itself,
// and so is `after` in its last, and there the thread ends level with the middle.
fn Traffic.ends_in(self, cell: Cell, before: Cell, after: Cell, day: Weekday) -> (Lane, Lane) {
  if before == cell {
    out = @lane(cell, after, day)
    return (Lane { ..out, at: center(cell) + out.shift }, out)
  }

  entry = @lane(before, cell, day)
  if after == cell {
    return (entry, Lane { ..entry, at: center(cell) + entry.shift })
  }

  (entry, @lane(cell, after, day))
}

// It's wider than its lane, and `margin` larger all round.
fn arrow(lane: Lane, margin: F32, color: Rgb) -> Strand {
  tail = lane.at - lane.ahead * (0.2 + margin * 0.7)
  tip = lane.at + lane.ahead * (0.4 + margin * 1.5)
  Strand.straight(tail, tip, (lane.width * 2.2 + margin * 2.5, 0), color)
}

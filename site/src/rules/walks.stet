// The cells that the peddlers walked last week. Nobody on the plain can read this.
import json { Json }
import ./calendar { Weekday }
import ./grid { Cell, Side }
import ./memory { PersonId }
import ./person { Person }

// It goes from where the peddler woke up to where they stopped, and has at least one step.
pub data Walk { peddler: PersonId, day: Weekday, cells: List<Cell> }

// A walk is kept as who took it, where it began, and the side by which it left each cell. That's
// short enough that 2,000 peddlers can still be saved.
type Trace = (PersonId, Cell, List<Side>)

// `days` has the latest first. There are seven, unless the plain or its books are younger.
pub type Walks { days: List<List<Trace>> = [] }

pub Walks is Json

pub fn Walks.new() -> Walks { Walks {} }

pub fn Walks.could_have_arisen(self, today: Size) -> Bool {
  @days.size <= min(today, 7) and @days.all(traces => {
    traces.all(
      ((_, start, sides)) => not sides.is_empty() and cells_along(start, sides) is not none
    )
  })
}

pub fn Walks.close_day(edit self, people: [Person]) {
  var traces = List<Trace>()
  for someone in people {
    cells = someone.journey.way_out()
    if someone.role == :peddler and cells.size > 1 {
      sides = List.filled_by(cells.size - 1, k => grid.side_toward(cells[k], cells[k + 1]))
      traces.push((someone.id, cells[0], sides))
    }
  }

  @days.insert(0, traces)
  @days.truncate(7)
}

// How many of last week's days came before the books were kept.
pub fn Walks.days_unrecorded(self, today: Size) -> Int { min(today, 7) - @days.size }

// A part that's none leaves out nothing.
pub data Selection { peddlers: Set<PersonId>? = none, day: Weekday? = none }

pub fn Walks.select(self, selection: Selection, today: Size) -> List<Walk> {
  var found = List<Walk>()
  for days_before, traces in @days {
    day = calendar.weekday_of(today - 1 - days_before)
    if selection.day is some(only) and only != day { continue }
    for (peddler, start, sides) in traces {
      if selection.peddlers is some(only) and not only.has(peddler) { continue }
      cells = cells_along(start, sides) else panic("no walk leaves the plain")
      found.push(Walk { peddler, day, cells })
    }
  }

  found
}

fn cells_along(start: Cell, sides: [Side]) -> List<Cell>? {
  var cells: List<Cell> = [start]
  for at, side in sides { cells.push(try grid.neighbor(cells[at], side)) }
  cells
}

// Ways across the plain: the quickest to a place, and aimless ones.
import random { Rng }
import ./grid { Cell, Side }
import ./land { Land }

data Arrival { minutes: Size, from: Cell }

// The quickest way from one cell to each of those that are in range of it.
pub type Reach { start: Cell, arrivals: Map<Cell, Arrival> }

// This is Dijkstra's search, which gives up after `limit` minutes.
pub fn Reach.new(land: Land, start: Cell, limit: Int) -> Reach {
  var arrivals = Map<Cell, Arrival>(), frontier = Heap<(Int, Cell)>()
  arrivals[start] = Arrival { minutes: 0, from: start }
  frontier.push((0, start), is_sooner)
  while frontier.pop(is_sooner) is some((spent, here)) {
    if arrivals.get(here)?.minutes != spent { continue }
    for next in grid.neighbors(here) {
      minutes = spent + land.step_minutes(here, next)
      best = arrivals.get(next)?.minutes else (limit + 1)
      if minutes < best and land.can_step(here, next) {
        arrivals[next] = Arrival { minutes, from: here }
        frontier.push((minutes, next), is_sooner)
      }
    }
  }

  Reach { start, arrivals }
}

fn is_sooner(a: (Int, Cell), b: (Int, Cell)) -> Bool { a < b }

// Returns none if the place is out of range.
pub fn Reach.minutes_to(self, place: Cell) -> Int? { @arrivals.get(place)?.minutes }

// The cells to step on, which leave out the start. There are none if the place is out of range.
pub fn Reach.way_to(self, place: Cell) -> List<Cell> {
  var way = List<Cell>(), here = place
  while here != @start and @arrivals.get(here) is some(arrival) {
    way.push(here)
    here = arrival.from
  }

  way.reversed()
}

// A walk with no destination. It keeps roughly to one heading, and prefers easy going, so it drifts
// along roads and through fords.
pub fn ramble(land: Land, start: Cell, steps: Int, edit rng: Rng) -> List<Cell> {
  var way = List<Cell>(), here = start, heading: Side = rng.below(6)
  for _ in 0..steps {
    match easiest_step(land, here, heading, edit rng) {
      some(next) if next != start and not way.has(next) => {
        way.push(next)
        here = next
      }
      else => heading = grid.turned(heading, if rng.chance(0.5) { 1 } else { -1 })
    }
  }

  way
}

fn easiest_step(land: Land, here: Cell, heading: Side, edit rng: Rng) -> Cell? {
  var choices = List<(Int, Cell)>()
  for turn in -1..=1 {
    next = grid.neighbor(here, grid.turned(heading, turn)) else continue
    if land.can_step(here, next) {
      choices.push((land.step_minutes(here, next) + turn.abs() * 3 + rng.below(16), next))
    }
  }

  choices.min().map(choice => choice.1)
}

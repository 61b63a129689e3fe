// Ways across the plain: the quickest to a place, and aimless ones.
import random { Rng }
import ./grid { Cell, Side }
import ./land { Land }
import ./route

data Arrival { minutes: Size, from: Cell }

// The quickest way from one cell to each of those that are in range of it.
pub type Reach {
  start: Cell,
  arrivals: Map<Cell, Arrival>,
  land: ProofOnly<Land>,
  limit: ProofOnly<Size>,
}
  // Each cell is reached in time, by a step that can be taken from one that's reached sooner.
  claim are_linked(@arrivals, @land, @start, @limit)

// This is Dijkstra's search, which gives up after `limit` minutes.
pub fn Reach.new(land: Land, start: Cell, limit: Size) -> Reach {
  claim result.is_for(land, start, limit)

  var arrivals = Map<Cell, Arrival>(), frontier = Heap<(Int, Cell)>()
  arrivals[start] = Arrival { minutes: 0, from: start }
  frontier.push((0, start), is_sooner)
  while frontier.pop(is_sooner) is some((spent, here)) {
    invariant are_linked(arrivals, land, start, limit)

    if arrivals.get(here)?.minutes != spent { continue }
    for next in grid.neighbors(here) {
      invariant are_linked(arrivals, land, start, limit) and arrivals.get(here)?.minutes == spent

      minutes = spent + land.step_minutes(here, next)
      best = arrivals.get(next)?.minutes else (limit + 1)
      if minutes < best and land.can_step(here, next) {
        arrivals[next] = Arrival { minutes, from: here }
        frontier.push((minutes, next), is_sooner)
      }
    }
  }

  Reach { start, arrivals, land: proof_only(land), limit: proof_only(limit) }
}

pub spec fn Reach.is_for(self, land: Land, start: Cell, limit: Size) -> Bool {
  identical(@land, land) and @start == start and @limit == limit
}

spec fn are_linked(arrivals: Map<Cell, Arrival>, land: Land, start: Cell, limit: Size) -> Bool {
  every cell, arrival in arrivals {
    arrival.minutes <= limit
      and if cell != start {
        arrivals.get(arrival.from) is some(earlier)
          and grid.distance(arrival.from, cell) == 1
          and land.can_step(arrival.from, cell)
          and earlier.minutes + land.step_minutes(arrival.from, cell) <= arrival.minutes
      }
  }
}

fn is_sooner(a: (Int, Cell), b: (Int, Cell)) -> Bool { a < b }

// Returns none if the place is out of range.
pub fn Reach.minutes_to(self, place: Cell) -> Int? { @arrivals.get(place)?.minutes }

// The cells to step on, which leave out the start. There are none if the place is out of range.
pub fn Reach.way_to(self, place: Cell) -> List<Cell> {
  claim if @minutes_to(place) is not none {
    route.can_walk(@land, @start, result, @limit) and (result.last() else @start) == place
  }

  var way = List<Cell>(), here = place
  while here != @start and @arrivals.get(here) is some(arrival) {
    invariant (way.first() else here) == place
    invariant if @arrivals.has(place) {
      @arrivals.get(here) is some(reached)
        and route.can_walk(@land, here, way.reversed(), @limit - reached.minutes)
    }

    way.push(here)
    here = arrival.from
  }

  way.reversed()
}

// A walk with no destination. It keeps roughly to one heading, and prefers easy going, so it drifts
// along roads and through fords.
pub fn ramble(land: Land, start: Cell, steps: Int, edit rng: Rng) -> List<Cell> {
  var way = List<Cell>(), here = start, heading: Side = rng.below(6)
  for _ in 0..steps {
    match easiest_step(land, here, heading, edit rng) {
      some(next) if next != start and not way.has(next) => {
        way.push(next)
        here = next
      }
      else => heading = grid.turned(heading, if rng.chance(0.5) { 1 } else { -1 })
    }
  }

  way
}

fn easiest_step(land: Land, here: Cell, heading: Side, edit rng: Rng) -> Cell? {
  var choices = List<(Int, Cell)>()
  for turn in -1..=1 {
    next = grid.neighbor(here, grid.turned(heading, turn)) else continue
    if land.can_step(here, next) {
      choices.push((land.step_minutes(here, next) + turn.abs() * 3 + rng.below(16), next))
    }
  }

  choices.min().map(choice => choice.1)
}

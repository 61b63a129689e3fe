// A planned walk. Other modules can suggest any cells that they like, but only `Route.along` makes
// a Route, and it goes no further than the land and the walker's range allow.
import json { Json }
import ./grid { Cell }
import ./land { Land, StepMinutes }

// `paces[i]` is how long it takes to get from `cells[i]` to `cells[i + 1]`.
pub type Route { pub readonly cells: List<Cell>, pub readonly paces: List<StepMinutes> }
  claim @cells.size == @paces.size + 1
  claim every i in 0..@paces.size { grid.distance(@cells[i], @cells[i + 1]) == 1 }

pub Route is Json

pub fn Route.nowhere(start: Cell) -> Route { Route { cells: [start], paces: [] } }

// Follows `ahead` from `start`, and stops before the first step that can't be taken or that would
// make the walk longer than `limit` minutes.
pub fn Route.along(land: Land, start: Cell, ahead: [Cell], limit: Size) -> Route {
  claim result.cells[0] == start
  claim result.minutes() <= limit and result.suits(land)
  claim if can_walk(land, start, ahead, limit) { result.end() == (ahead.last() else start) }

  var cells: List<Cell> = [start], paces = List<StepMinutes>(), spent = 0
  for at, next in ahead {
    invariant spent == paces.sum() and spent <= limit
    invariant if can_walk(land, start, ahead, limit) {
      can_walk(land, cells[at], ahead[at..], limit - spent)
    }

    here = cells[paces.size]
    pace = land.step_minutes(here, next)
    if grid.distance(here, next) != 1 or not land.can_step(here, next) { break }
    if spent + pace > limit { break }
    cells.push(next)
    paces.push(pace)
    spent += pace
  }

  Route { cells, paces }
}

pub fn Route.end(self) -> Cell { @cells[@paces.size] }
pub fn Route.minutes(self) -> Int { @paces.sum() }

// No step goes from dry land into a river, and each is given the time that it really takes.
pub spec fn Route.suits(self, land: Land) -> Bool {
  every i in 0..@paces.size {
    (land.ground[@cells[i + 1]] != :river or land.ground[@cells[i]] == :river)
      and @paces[i] == land.step_minutes(@cells[i], @cells[i + 1])
  }
}

// These cells follow each other in the route, in either order, and are this many minutes apart.
pub spec fn Route.has_step(self, a: Cell, b: Cell, minutes: Int) -> Bool {
  any i in 0..@paces.size {
    @paces[i] == minutes
      and ((@cells[i] == a and @cells[i + 1] == b) or (@cells[i] == b and @cells[i + 1] == a))
  }
}

// Every step of the way can be taken, and all of them fit in `limit` minutes.
pub spec fn can_walk(land: Land, here: Cell, ahead: [Cell], limit: Int) -> Bool {
  is_passable(land, here, ahead) and minutes_along(land, here, ahead) <= limit
}

spec fn is_passable(land: Land, here: Cell, ahead: [Cell]) -> Bool {
  next = ahead.first() else return true
  grid.distance(here, next) == 1
    and land.can_step(here, next)
    and is_passable(land, next, ahead[1..])
}

spec fn minutes_along(land: Land, here: Cell, ahead: [Cell]) -> Int {
  claim result >= 0

  next = ahead.first() else return 0
  land.step_minutes(here, next) + minutes_along(land, next, ahead[1..])
}

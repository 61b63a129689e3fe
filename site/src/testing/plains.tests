// Plains to start a test from, and ways to find things on them. None of this needs a page.
import random
import shading { Camera2d, vec2 }
import ../rules/grid { Cell }
import ../rules/land { Ground, Land }
import ../rules/landscapes { Landscape }
import ../rules/markets { Market }
import ../rules/names
import ../rules/trips { Refusal }
import ../rules/person { Person }
import ../rules/register { VillageId }
import ../rules/world { World }
import ../pointer_path { PointerPath }

// ## Plains

// The plain of a first visit, at dawn. Its seed is written out, so that the page is held to it.
pub fn first_valley(after_days: Size = 0) -> World {
  var world = Landscape.valley.create(2)
  world.pass_days(after_days)
  world
}

pub fn week_13() -> World { first_valley(after_days: 84) }

// A view that takes in the whole plain, and far beyond it.
pub const everything = Camera2d { top_left: vec2(-1000, -1000), size: vec2(2000, 2000) }

// A river that's dragged straight from the top of the plain to the bottom, in many short moves.
pub fn slowly_dug(seed: Int) -> Land {
  var rng = random.new(seed), land = Land()
  (from, to) = (vec2(5 + 40 * F32(rng.float()), -1), vec2(5 + 40 * F32(rng.float()), 38))
  var path = PointerPath(from)
  for k in 1..=170 {
    for cell in path.move_to(from.mix(to, F32(k) / 170), everything) { land.cover(cell, :river) }
  }

  land
}

// Returns the trips that couldn't be made.
pub fn play_until(edit world: World, day: Size, hour: Int) -> ignorable List<Refusal> {
  var refusals = List<Refusal>()
  while (world.day, world.minute) < (day, hour * 60) { refusals.append(world.tick()) }
  refusals
}

// ## Finding things

pub fn market_named(world: World, name: Str) -> Market {
  world.markets.all.first_where(market => market.name == name) else panic("there is no {name}")
}

pub fn village_at(world: World, column: Int, row: Int) -> VillageId {
  world.register.standing().first_where(village => village.place == grid.nearest(column, row))?.id
    else panic("there is no village at ({column}, {row})")
}

pub fn village_name(world: World, column: Int, row: Int) -> Text {
  names.of_village(village_at(world, column, row))
}

pub fn person_named(world: World, name: Str) -> Person {
  world.people.first_where(p => names.of_person(p.id) == name) else panic("there is no {name}")
}

// The market that counts the sales where someone has stopped.
pub fn whereabouts(world: World, name: Str) -> Text {
  at = world.markets.find_near(person_named(world, name).place(), 2) else return "the wayside"
  world.markets.all[at].name
}

pub fn cells_of(world: World, ground: Ground) -> List<Cell> {
  List
    .filled_by(grid.cell_count, cell => Cell(cell))
    .filter(cell => world.land.ground[cell] == ground)
}

// ## Comparing

// Dice can't be compared, but any difference between them soon shows in the rest.
pub fn are_alike(a: World, b: World) -> Bool {
  (a.day, a.minute) == (b.day, b.minute)
    and a.land == b.land
    and a.villages == b.villages
    and a.people == b.people
    and a.people.all(someone => a.todays_errand(someone) == b.todays_errand(someone))
    and a.sales == b.sales
    and a.markets == b.markets
    and a.register == b.register
    and a.walks == b.walks
    and a.painted_weeks == b.painted_weeks
    and a.trips == b.trips
    and a.chronicle == b.chronicle
}

pub fn digest_of(text: Str) -> Int {
  var digest = 0
  for byte in text.bytes { digest = (digest * 31 + Int(byte)) % 1_000_000_007 }
  digest
}

// What a click with Look lands on, if it's not on a label.
import shading { Vec2 }
import ./rules/grid { Cell }
import ./rules/world { World }
import ./scene/crowd { Crowd }
import ./scene/geometry
import ./subject { Subject }

// These take in the largest square, and a village's fields.
const square_reach: F32 = 1.3
const village_reach: F32 = 1.5

// People are small and on the move, so a near miss counts, unless it's on a square or a village.
pub fn subject_at(point: Vec2, crowd: Crowd, world: World) -> Subject? {
  if crowd.person_under(point, world) is some(id) { return :person(id) }
  if place_at(point, world) is some(place) { return place }
  crowd.person_near(point, world).map(id => Subject.person(id))
}

// A village that's founded on a square wins, since the market still has its label and its row.
fn place_at(point: Vec2, world: World) -> Subject? {
  villages = world.register.standing().map(it => (Subject.village(it.id), it.place, village_reach))
  squares = world.markets.listed().map(it => (Subject.of(it), it.place, square_reach))
  (villages + squares)
    .filter(((_, place, reach)) => gap(point, place) < reach)
    .min_by(((_, place, _)) => geometry.thousandths(gap(point, place)))
    .map(((subject, _, _)) => subject)
}

fn gap(point: Vec2, place: Cell) -> F32 { (geometry.center(place) - point).length() }

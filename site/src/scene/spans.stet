// Where a ford's stones and a bridge's planks lie. Each cell has its own span, and those of a
// crossing that takes several cells meet. Neighbors' centers are about one unit apart.
import shading { Vec2, vec2 }
import ../rules/crossings
import ../rules/grid { Cell }
import ../rules/land { Land }
import ./geometry { center, scatter }
import ./sprite { Sprite }

// Stones are laid side by side, and never more than a stride apart.
const stone_size: F32 = 0.27
const longest_stride: F32 = 0.28

// A stream is about one unit wide, so two stones on each side of the middle one span it.
const half_a_stream = 2 * stone_size

// What a span can lead to in a neighboring cell, and the share of the way there that it goes.
table Footing   | share: F32 {
  // The water ends about halfway, and the last stone is just ashore.
  bank          | 0.62
  // Its span comes as far to meet this one, which leaves less than a stride between them.
  partner       | 0.38
  // Its span goes between its own banks, so this one stops less than a stride from its center.
  lone_crossing | 0.75
}

type Course = square_to_the_water | bank_to_bank | by_way_of_partners

// `banks` counts the cell's dry neighbors, and `spans` those that are fords or bridges.
table course(is_a_crossing_alone: Bool, banks: Int, spans: Int) -> Course {
  // The other two neighbors are water, so this is a stream that's one cell wide.
  true  | 4 | _ => :square_to_the_water
  true  | _ | _ => :bank_to_bank
  // It leads nowhere, so there's only the water to go by.
  false | _ | 0 => :square_to_the_water
  false | _ | _ => :by_way_of_partners
}

// The two ends, from the cell's center.
data Span { back: Vec2, ahead: Vec2 }

pub fn bridge(land: Land, cell: Cell) -> Sprite {
  Span { back, ahead } = span_of(land, cell)
  Sprite { kind: :bridge, at: center(cell), size: 1.4, facing: (ahead - back).normalize_or_zero() }
}

pub fn stepping_stones(land: Land, cell: Cell) -> List<Sprite> {
  Span { back, ahead } = span_of(land, cell)
  var stones = List<Sprite>()
  for offset in strides_to(back).reversed() + [Vec2.zero()] + strides_to(ahead) {
    at = center(cell) + offset + scatter(cell + stones.size) * 0.12
    stones.push(Sprite { kind: :boulder, at, size: stone_size })
  }

  stones
}

fn strides_to(end: Vec2) -> List<Vec2> {
  count = (end.length() / longest_stride).ceil().to_int_clamped(1, 9)
  List.filled_by(count, k => end * (F32(k + 1) / F32(count)))
}

fn span_of(land: Land, cell: Cell) -> Span {
  around = grid.neighbors(cell)
  banks = around.filter(next => not land.ground[next].is_wet)
  spans = around.filter(next => land.ground[next] is :ford | :bridge)
  match course(crosses_alone(land, cell), banks.size, spans.size) {
    :square_to_the_water => span_across_the_flow(land, cell)
    :bank_to_bank => span_between(land, cell, banks)
    :by_way_of_partners => span_between(land, cell, spans + banks)
  }
}

fn crosses_alone(land: Land, cell: Cell) -> Bool { crossings.has_two_banks(land.ground, [cell]) }

// The water is taken to flow from the first wet neighbor to the one that's farthest from it. A pond
// has no flow, so its span lies from west to east.
fn span_across_the_flow(land: Land, cell: Cell) -> Span {
  water = grid.neighbors(cell).filter(next => land.ground[next].is_wet)
  across = if water.first() is some(upstream) {
    downstream = (water + [cell]).max_by(next => grid.distance(upstream, next)) else cell
    (center(downstream) - center(upstream)).normalize_or_zero().perpendicular()
  } else {
    vec2(1, 0)
  }

  Span { back: across * -half_a_stream, ahead: across * half_a_stream }
}

// It goes ahead to the first of these neighbors, and back to the one that's most nearly opposite.
fn span_between(land: Land, cell: Cell, neighbors: [Cell]) -> Span {
  ends = neighbors.map(next => (center(next) - center(cell)) * footing_at(land, next).share)
  ahead = ends[0]
  back = ends[1..].min_by(end => geometry.thousandths(end.normalize_or_zero().dot(ahead)))
  Span { back: back else -ahead, ahead }
}

fn footing_at(land: Land, cell: Cell) -> Footing {
  if not land.ground[cell].is_wet { return :bank }
  if crosses_alone(land, cell) { :lone_crossing } else { :partner }
}

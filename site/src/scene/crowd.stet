// Where each person is drawn. The world only knows their cell, so this rounds the corners of their
// walk, and gives each a spot of their own at a gathering.
import shading { Vec2, exp, sign, smoothstep, srgb, vec2 }
import ../rules/calendar { closing_time, hour }
import ../rules/grid { Cell }
import ../rules/meetings { Sale }
import ../rules/memory { PersonId }
import ../rules/person { Person, Role }
import ../rules/world { World }
import ./brush
import ./geometry { center, scatter, spiral }
import ./palette
import ./sprite { Sprite }

const smocks = [srgb(0xf6efdd), srgb(0x7fa3c4), srgb(0xc9785a), srgb(0xefe0b8), srgb(0x9a86b0)]

// These are in the world's minutes.
const easing_time = 9
const handover_time = 30

// `heading` is 1 to face right, and -1 to face left.
data Figure { at: Vec2, heading: F32 = 1, stride: F32 = 0, minutes_stopped: F32 = 0 }

pub type Crowd { figures: Map<PersonId, Figure> = Map(), day: Size = 0, minute: F32 = 0 }

pub fn Crowd.new() -> Crowd { Crowd {} }

pub fn Crowd.position_of(self, id: PersonId) -> Vec2? { @figures.get(id)?.at }

// The person whose figure is at this point.
pub fn Crowd.person_under(self, point: Vec2, world: World) -> PersonId? {
  @nearest(point, world, (feet, role) => {
    head = feet - vec2(0, if role == :peddler { 0.75 } else { 0.45 })
    brush.segment(point, feet, head, 0.3) < 0
  })
}

pub fn Crowd.person_near(self, point: Vec2, world: World) -> PersonId? {
  @nearest(point, world, (feet, _) => gap_between(point, feet) < 1.5)
}

// Only those who are outdoors are drawn, and so can be picked.
fn Crowd.nearest(self, point: Vec2, world: World, is_hit: fn(Vec2, Role) -> Bool) -> PersonId? {
  hits = world.people.filter_map(someone => {
    feet = try @position_of(someone.id)
    is_outdoors = someone.role == :peddler or someone.journey.is_abroad()
    if not is_outdoors or not is_hit(feet, someone.role) { return none }
    some((geometry.thousandths(gap_between(point, feet)), someone.id))
  })

  hits.min().map(((_, id)) => id)
}

fn gap_between(point: Vec2, feet: Vec2) -> F32 { (feet - vec2(0, 0.4) - point).length() }

// `minute` is the time of day, which may be between two of the world's ticks.
pub fn Crowd.update(edit self, world: World, minute: F32) {
  elapsed = max(minute - @minute + F32((world.day - @day) * (calendar.bedtime - calendar.dawn)), 0)
  (@day, @minute) = (world.day, minute)
  var spots_taken = Map<(Cell, Role), Int>()
  for someone in world.people {
    var goal = on_the_way(someone, minute)
    if someone.journey.stage != :home {
      edit taken = spots_taken.get_or_insert((someone.journey.stopping_place(), someone.role), 0)
      if someone.journey.stage == :stopped { goal += spot(someone.role, taken) }
      taken += 1
    }

    edit figure = @figures.get_or_insert(someone.id, Figure { at: goal })
    figure.approach(goal, elapsed)

    // Until the first tick of a day, people still have yesterday's journeys.
    has_stopped_today = someone.journey.stage == :stopped and world.minute > calendar.dawn
    figure.minutes_stopped = if has_stopped_today { figure.minutes_stopped + elapsed } else { 0 }
  }
}

fn on_the_way(someone: Person, minute: F32) -> Vec2 {
  step = someone.journey.step() else return center(someone.place())
  progress = (minute - F32(step.began)) / F32(step.ends - step.began)
  center(step.from).mix(center(step.to), progress) + scatter(someone.id) * 0.3
}

// Stalls go up in rows of three, and the farmers gather in front of them.
fn spot(role: Role, rank: Int) -> Vec2 {
  match role {
    :peddler =>
      vec2(F32((rank + 1) % 3 - 1) * 1.05 + F32(rank / 3 % 2) * 0.5, -0.25 - F32(rank / 3) * 0.55)
    :farmer => vec2(spiral(rank + 1).x * 0.32, 0.3 + spiral(rank + 1).y.abs() * 0.23)
  }
}

fn Figure.approach(edit self, goal: Vec2, minutes: F32) {
  move = (goal - @at) * (1 - exp(-minutes / easing_time))
  @at += move
  @stride = if (goal - @at).length() < 0.03 { 0 } else { @stride + move.length() * 5 }
  if move.x.abs() > 0.004 * minutes { @heading = sign(move.x) }
}

pub fn Crowd.sprites(self, world: World) -> List<Sprite> {
  var found = List<Sprite>()
  for someone in world.people {
    figure = @figures.get(someone.id) else continue
    match someone.role {
      :peddler => found.append(@peddler(figure, world.weekday()))
      :farmer => if someone.journey.is_abroad() { found.push(farmer(figure, someone)) }
    }
  }

  for (made, sale) in world.sales {
    progress = (@minute - F32(made)) / handover_time
    if progress < 1 { found.append(@handover(sale, progress)) }
  }

  found
}

fn Figure.drawn_as(self, kind: sprite.Kind, size: F32) -> Sprite {
  Sprite { kind, at: @at, size, facing: vec2(@heading, 0), phase: @stride }
}

fn farmer(figure: Figure, someone: Person) -> Sprite {
  kind: sprite.Kind = if someone.deals == 0 { :farmer_with_eggs } else { :farmer_with_cloth }
  Sprite { ..figure.drawn_as(kind, 0.72), color: smocks[someone.id % smocks.size] }
}

// A peddler who has stopped puts up a stall in the day's color, and in the evening a tent.
fn Crowd.peddler(self, figure: Figure, today: calendar.Weekday) -> List<Sprite> {
  packed_at = F32(closing_time + hour + 30)
  if @minute > packed_at + F32(2 * hour) {
    return [Sprite { ..figure.drawn_as(:tent, 1.1), phase: @minute * 0.2 }]
  }

  walker = figure.drawn_as(:peddler, 1)
  raised =
    smoothstep(5, 35, figure.minutes_stopped) * smoothstep(packed_at, packed_at - 30, @minute)
  if raised < 0.05 { return [walker] }
  at = figure.at + vec2(0, 0.05)
  [walker, Sprite { kind: :stall, at, size: raised * 1.25, color: palette.day_color(today) }]
}

// The eggs go one way and the cloth the other, each in a little arc.
fn Crowd.handover(self, sale: Sale, progress: F32) -> List<Sprite> {
  buyer = @position_of(sale.buyer) else return []
  seller = @position_of(sale.seller) else return []
  eggs = List.filled_by(sale.price, k => {
    Sprite { kind: :egg, at: tossed(buyer, seller, progress * 1.3 - F32(k) * 0.1), size: 0.24 }
  })

  eggs + [Sprite { kind: :cloth, at: tossed(seller, buyer, progress), size: 0.36 }]
}

fn tossed(from: Vec2, to: Vec2, progress: F32) -> Vec2 {
  t = shading.saturate(progress)
  from.mix(to, t) - vec2(0, 0.2 + t * (1 - t) * 2.6)
}

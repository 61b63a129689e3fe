// Everything on the map but the ground and the roads is a sprite, so that one call draws them all
// in order from far to near.
import shading { Quad, Rgb, Rgba, Vec2, vec2 }
import ./brush { Brush }
import ./buildings
import ./figures
import ./geometry

// Sprites are drawn a layer at a time.
type Layer = flat | crossing | upright | airborne

pub table Kind      | layer: Layer {
  field             | :flat
  square            | :flat
  ring              | :flat
  knot              | :flat
  bridge            | :crossing
  boulder           | :crossing
  church            | :upright
  flag              | :upright
  tree              | :upright
  house             | :upright
  farmer_with_eggs  | :upright
  farmer_with_cloth | :upright
  peddler           | :upright
  stall             | :upright
  tent              | :upright
  pin               | :airborne
  egg               | :airborne
  cloth             | :airborne
}

fn Kind.lies_flat(self) -> Bool { @layer is :flat | :crossing }

// `facing` is the direction of the picture's x axis. An upright sprite can only face left or right.
// `phase` is how far a moving picture is through its cycle.
pub data Sprite {
  kind: Kind,
  at: Vec2,
  size: F32 = 1,
  color: Rgb = shading.white,
  facing: Vec2 = vec2(1, 0),
  phase: F32 = 0,
}

pub fn Sprite.depth(self) -> Int { Int(@kind.layer) * 1_000_000 + geometry.thousandths(@at.y) }

pub fn Sprite.quad(self) -> Quad {
  if @kind.lies_flat() { return Quad.square(@at, @size * 0.8) }
  Quad.square(@at - vec2(0, @size * 0.55), @size * 0.75)
}

pub fn Sprite.color_at(self, point: Vec2, blur: F32, dusk: F32) -> Rgba {
  offset = (point - @at) / @size
  p = vec2(offset.dot(@facing), if @kind.lies_flat() { offset.cross(@facing) } else { -offset.y })
  var pen = Brush { blur: blur / @size }
  match @kind {
    :field => buildings.field(edit pen, p, @color)
    :bridge => buildings.bridge(edit pen, p)
    :boulder => buildings.boulder(edit pen, p)
    :square => buildings.square(edit pen, p)
    :church => buildings.church(edit pen, p, @color, dusk)
    :flag => buildings.flag(edit pen, p, @color)
    :tree => buildings.tree(edit pen, p, @color)
    :house => buildings.house(edit pen, p, @color, dusk)
    :farmer_with_eggs | :farmer_with_cloth =>
      figures.farmer(edit pen, p, @color, @phase, @kind == :farmer_with_eggs)
    :peddler => figures.peddler(edit pen, p, @phase)
    :stall => figures.stall(edit pen, p, @color)
    :tent => figures.tent(edit pen, p, @phase)
    :pin => figures.pin(edit pen, p)
    :ring => figures.ring(edit pen, p)
    :knot => figures.knot(edit pen, p)
    :egg => figures.egg(edit pen, p)
    :cloth => figures.cloth(edit pen, p)
  }

  pen.paint
}

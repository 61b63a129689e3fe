// Grass, water and the forest floor, painted as washes of watercolor on a sheet of paper.
import gpu
import graphics { Frame, Texture }
import shading {
  Camera2d, Quad, Rgb, Rgba, Vec2, abs, exp, fract, noise, rgba, sin, smoothstep, srgb, vec2,
}
import ../rules/grid
import ../rules/land { Ground, Land }
import ./geometry { sheet }
import ./palette { ink, paper }

const dry_grass = srgb(0xdfdca8)
const lush_grass = srgb(0xb9cc92)
const forest_floor = srgb(0x8aab76)
const sand = srgb(0xeee0b4)
const shallows = srgb(0xb2dbd6)
const deep_water = srgb(0x62a9c4)
const waterline = srgb(0x3f7187)

// A soft spot of one kind of ground. Its red is water, its green is shallows and its blue is woods.
pub data Blot { at: Vec2, amounts: Rgba }

table amounts_of(ground: Ground) -> Rgba? {
  :grass or :fields => none
  :river or :bridge => rgba(1, 0, 0, 0)
  :ford             => rgba(1, 1, 0, 0)
  :woods            => rgba(0, 0, 1, 0)
}

pub fn blots(land: Land) -> List<Blot> {
  var found = List<Blot>()
  for cell, ground in land.ground {
    amounts = amounts_of(ground) else continue
    at = geometry.center(cell)
    found.push(Blot { at, amounts })

    // A river at the edge of the plain runs on under the border.
    around = grid.neighbors(cell)
    if around.size < 6 {
      var outward = Vec2.zero()
      for next in around { outward += at - geometry.center(next) }
      found.push(Blot { at: at + outward.normalize_or_zero() * 0.9, amounts })
    }
  }

  found
}

// Neighboring blots run together, which turns a chain of hexagons into a smooth river.
pub fn blend(edit frame: Frame, spots: gpu.Buffer<Blot>) -> Texture {
  frame.render_to_texture(512, 384, shading.transparent, (edit pass) => {
    pass.camera = Camera2d { top_left: Vec2.zero(), size: sheet }
    pass.draw_quads(
      spots,
      :sum,
      blot => Quad.square(blot.at, 1.8),
      (pixel, blot) => {
        blot.amounts * exp(-(pixel.position_2d() - blot.at).length_squared() * 1.9)
      },
    )
  })
}

// `amounts` is the blended blots at this point, and `blur` is the width of a pixel.
pub fn color_at(at: Vec2, amounts: Rgba, time: F32, blur: F32) -> Rgb {
  depth = amounts.r - 0.62 + (noise(at * 1.7) - 0.5) * 0.16
  land = meadow(at, amounts.b, blur).mix(sand, smoothstep(-0.4, -0.1, depth) * 0.85)
  color = land.mix(water(at, depth, amounts.g, time), smoothstep(-blur, blur, depth))
  framed(color.mix(waterline, smoothstep(0.03 + blur * 1.5, 0, abs(depth)) * 0.7), at, blur)
}

fn meadow(at: Vec2, woods: F32, blur: F32) -> Rgb {
  wash = noise(at * 0.13) * 0.6 + noise(at * 0.45) * 0.28 + noise(at * 1.9) * 0.12
  grass = dry_grass.mix(lush_grass, smoothstep(0.25, 0.8, wash))
  grass.mix(
    forest_floor,
    max(smoothstep(0.5, 1.2, woods + wash * 0.5) * 0.9, tuft(at, blur) * 0.55),
  )
}

// Three blades of grass, in about one square unit in five.
fn tuft(at: Vec2, blur: F32) -> F32 {
  luck = noise(at.map(shading.floor) * 7)
  p = at.map(fract) - vec2(0.25 + fract(luck * 37) * 0.5, 0.35 + fract(luck * 91) * 0.5)
  blades = max(min(abs(p.x), abs(abs(p.x) - 0.05 + p.y * 0.55)), abs(p.y + 0.08) - 0.08)
  shading.step(0.8, luck) * smoothstep(0.012 + blur * 0.6, 0.004, blades)
}

fn water(at: Vec2, depth: F32, shallowness: F32, time: F32) -> Rgb {
  bed = shallows.mix(deep_water, smoothstep(0, 0.55, depth) * smoothstep(0.7, 0.15, shallowness))
  ripple = noise(at * vec2(1.6, 7) + vec2(sin(time * 0.7 + at.y) * 0.3, -time * 0.9))
  bed.mix(shading.white, smoothstep(0.76, 0.9, ripple) * 0.3)
}

// The paint stops at a ruled border, and the paper's grain shows through all of it.
fn framed(color: Rgb, at: Vec2, blur: F32) -> Rgb {
  inset = min(min(at.x, sheet.x - at.x), min(at.y, sheet.y - at.y)) - 0.5
  rules = min(abs(inset) - 0.015, abs(inset + 0.2) - 0.035)
  painted = paper.mix(color * (0.975 + noise(at * 11) * 0.05), smoothstep(-blur, blur, inset))
  painted.mix(ink, smoothstep(blur * 0.6, -blur * 0.6, rules) * 0.85)
}

// Pictures of things that stand still. Each stands at the origin, and `p.y` runs upward.
import shading { Rgb, Vec2, abs, fract, noise, srgb, step, vec2 }
import ./brush { Brush, block, disc, oval, taper }

const plaster = srgb(0xfbf3df)
const timber = srgb(0x6b4a32)
const stone = srgb(0xd5cfc0)
const dark_glass = srgb(0x4d5560)
const candlelight = srgb(0xffc14d) * 2.5

pub fn tree(edit pen: Brush, p: Vec2, leaves: Rgb) {
  pen.shadow(p, 0.45)
  pen.inked(block(p, vec2(0, 0.16), vec2(0.035, 0.16)), timber)
  crown = min(disc(vec2(abs(p.x), p.y), vec2(0.17, 0.48), 0.24), disc(p, vec2(0, 0.7), 0.27))
  pen.inked(
    crown,
    leaves * (0.72 + 0.36 * step(0.42, p.y - p.x * 0.7 + (noise(p * 9) - 0.5) * 0.2)),
  )
}

pub fn boulder(edit pen: Brush, p: Vec2) {
  pen.inked(oval(p, vec2(0, 0.15), vec2(0.42, 0.3)), stone)
}

// As `dusk` goes from 0 to 1, the window lights up.
pub fn house(edit pen: Brush, p: Vec2, roof: Rgb, dusk: F32) {
  pen.shadow(p, 0.62)
  pen.inked(block(p, vec2(0, 0.2), vec2(0.38, 0.2)), plaster * (1 - 0.3 * step(0.33, p.y)))
  pen.wash(block(p, vec2(-0.15, 0.13), vec2(0.07, 0.13)), timber)
  pen.wash(block(p, vec2(0.16, 0.2), vec2(0.08, 0.07)), dark_glass.mix(candlelight, dusk))
  pen.inked(block(p, vec2(0.18, 0.78), vec2(0.045, 0.1)), stone)
  pen.inked(taper(p, vec2(0, 0.4), 0.36, 0.48, 0.28), roof * (0.85 + 0.22 * fract(p.y * 8.3)))
}

// A plowed strip that lies flat, and whose furrows run along `p.x`.
pub fn field(edit pen: Brush, p: Vec2, crop: Rgb) {
  edge = block(p, Vec2.zero(), vec2(0.5, 0.4)) + (noise(p * 5) - 0.5) * 0.04
  pen.wash(edge - 0.035, srgb(0x6f8a52), opacity: 0.6)
  pen.wash(edge, crop)
  pen.wash(max(edge, (abs(fract(p.y * 6.2) - 0.5) - 0.14) / 6.2), crop * 0.68)
}

// Planks that lie flat, and carry a road along `p.x`.
pub fn bridge(edit pen: Brush, p: Vec2) {
  pen.inked(block(p, Vec2.zero(), vec2(0.6, 0.22)), srgb(0xc9a06c) * (0.8 + 0.3 * fract(p.x * 9)))
  pen.inked(block(vec2(p.x, abs(p.y)), vec2(0, 0.24), vec2(0.64, 0.025)), timber)
}

pub fn church(edit pen: Brush, p: Vec2, roof: Rgb, dusk: F32) {
  pen.shadow(p, 0.55)
  pen.inked(block(p, vec2(0.12, 0.15), vec2(0.26, 0.15)), stone)
  pen.inked(taper(p, vec2(0.1, 0.3), 0.2, 0.33, 0.24), roof)
  pen.inked(block(p, vec2(-0.2, 0.34), vec2(0.12, 0.34)), stone * 1.15)
  pen.inked(taper(p, vec2(-0.2, 0.68), 0.52, 0.15, 0.005), roof)
  windows = min(
    oval(p, vec2(-0.2, 0.52), vec2(0.04, 0.08)),
    oval(vec2(abs(p.x - 0.15), p.y), vec2(0.1, 0.16), vec2(0.04, 0.08)),
  )
  pen.wash(windows, dark_glass.mix(candlelight, dusk))
  pen.wash(block(p, vec2(-0.2, 0.09), vec2(0.05, 0.09)), timber)
}

// A market flies one of these for each of its days.
pub fn flag(edit pen: Brush, p: Vec2, color: Rgb) {
  pen.wash(block(p, vec2(0, 0.5), vec2(0.03, 0.5)), timber)
  pen.inked(taper(vec2(p.y - 0.8, p.x), vec2(0, 0.03), 0.42, 0.18, 0.01), color)
}

// Cobbles, which lie flat.
pub fn square(edit pen: Brush, p: Vec2) {
  edge = oval(p, Vec2.zero(), vec2(0.62, 0.5)) + (noise(p * 6) - 0.5) * 0.07
  pen.wash(edge - 0.03, timber, opacity: 0.45)
  pen.wash(edge, srgb(0xeadfc6) * (0.9 + noise(p * 22) * 0.2))
}

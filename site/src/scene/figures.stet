// Pictures of people and their goods. Each stands at the origin and faces along `p.x`.
import shading { Rgb, Vec2, abs, cos, fract, sin, smoothstep, srgb, vec2 }
import ./brush { Brush, block, disc, oval, segment, taper }
import ./palette { ink }

const skin = srgb(0xf2c9a0)
const straw = srgb(0xe8c965)
const wicker = srgb(0xa9743c)
const shell = srgb(0xfffbf0)
const long_coat = srgb(0x33304a)
const gold = srgb(0xffd21f)
const bolts = [srgb(0xc92f4a), srgb(0xf2b632), srgb(0x2a8fb8)]

// `stride` is how far through the cycle of walking the legs are, as an angle.
pub fn farmer(edit pen: Brush, p: Vec2, smock: Rgb, stride: F32, has_eggs: Bool) {
  q = legs(edit pen, p, stride)
  pen.inked(taper(q, vec2(0, 0.2), 0.42, 0.2, 0.1), smock)
  pen.inked(disc(q, vec2(0.01, 0.73), 0.125), skin)
  pen.inked(taper(q, vec2(0, 0.8), 0.13, 0.25, 0.04), straw)
  if has_eggs {
    pen.inked(disc(vec2(abs(q.x - 0.25), q.y), vec2(0.06, 0.43), 0.075), shell)
  } else {
    pen.inked(segment(q, vec2(0.22, 0.36), vec2(0.33, 0.56), 0.06), bolts[0])
  }

  pen.inked(taper(q, vec2(0.25, 0.25), 0.14, 0.09, 0.14), wicker)
}

pub fn peddler(edit pen: Brush, p: Vec2, stride: F32) {
  q = legs(edit pen, p, stride)
  for k, bolt in bolts {
    height = 0.44 + F32(k) * 0.18
    pen.inked(segment(q, vec2(-0.3, height), vec2(-0.1, height + 0.03), 0.09), bolt)
  }

  pen.wash(segment(q, vec2(0.3 + sin(stride) * 0.06, 0), vec2(0.25, 0.8), 0.022), ink)
  pen.inked(taper(q, vec2(0.02, 0.18), 0.46, 0.17, 0.1), long_coat)
  pen.inked(disc(q, vec2(0.06, 0.73), 0.11), skin)
  pen.inked(taper(q, vec2(0.06, 0.8), 0.17, 0.16, 0.03), bolts[0])
}

// Returns the point to draw the body at, which bobs with each step.
fn legs(edit pen: Brush, p: Vec2, stride: F32) -> Vec2 {
  pen.shadow(p, 0.3)
  foot = vec2(0.05 + abs(sin(stride)) * 0.12, 0.02)
  pen.wash(segment(vec2(abs(p.x), p.y), vec2(0.04, 0.26), foot, 0.036), ink)
  p - vec2(0, abs(cos(stride)) * 0.04)
}

pub fn stall(edit pen: Brush, p: Vec2, stripe: Rgb) {
  pen.shadow(p, 0.6)
  pen.wash(block(vec2(abs(p.x), p.y), vec2(0.36, 0.4), vec2(0.022, 0.4)), ink)
  for k, bolt in bolts {
    pen.inked(disc(p, vec2(F32(k - 1) * 0.22, 0.27), 0.085), bolt)
  }

  pen.inked(block(p, vec2(0, 0.11), vec2(0.37, 0.1)), wicker)
  band = abs(fract(p.x / (1.6 - p.y) * 3.3) - 0.5)
  awning = taper(p, vec2(0, 0.72 - abs(sin(p.x * 24)) * 0.035), 0.3, 0.47, 0.3)
  pen.inked(awning, shell.mix(stripe, smoothstep(0.13, 0.19, band)))
}

pub fn tent(edit pen: Brush, p: Vec2, flicker: F32) {
  pen.wash(
    -1,
    srgb(0xffb347) * 1.6,
    opacity: smoothstep(0.38, 0, (p - vec2(0.36, 0.18)).length()) * 0.8,
  )
  pen.inked(taper(p, vec2(-0.22, 0), 0.58, 0.42, 0.01), shell)
  pen.wash(taper(p, vec2(-0.22, 0), 0.38, 0.14, 0), bolts[0])
  pen.wash(taper(p, vec2(0.36, 0.03), 0.26 + sin(flicker) * 0.04, 0.1, 0), srgb(0xff7a1f) * 2.5)
}

pub fn egg(edit pen: Brush, p: Vec2) { pen.inked(oval(p, vec2(0, 0.5), vec2(0.3, 0.4)), shell) }

pub fn cloth(edit pen: Brush, p: Vec2) {
  pen.inked(block(p + vec2(0, sin(p.x * 7) * 0.07), vec2(0, 0.5), vec2(0.5, 0.24)), bolts[0])
}

// A pin that floats over the head of the person who is being followed.
pub fn pin(edit pen: Brush, p: Vec2) {
  pen.inked(min(disc(p, vec2(0, 0.8), 0.34), taper(p, vec2(0, 0), 0.68, 0, 0.31)), gold)
  pen.wash(disc(p, vec2(0, 0.82), 0.11), ink)
}

// A ring round the place whose card is open, with a knot where its lines meet.
pub fn ring(edit pen: Brush, p: Vec2) {
  pen.inked(abs(p.length() - 0.64) - 0.055, gold)
  pen.inked(p.length() - 0.24, gold)
}

// The far end of one of those lines.
pub fn knot(edit pen: Brush, p: Vec2) { pen.inked(p.length() - 0.36, gold) }

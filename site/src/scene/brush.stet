// Little pictures in ink and paint, for shaders. A shape is given by a pixel's distance from its
// edge, which is negative inside it.
import shading { Rgb, Rgba, Vec2, abs, saturate, smoothstep, vec2 }
import ./palette { ink }

// `paint` is what has been laid on one pixel so far, premultiplied. `blur` is that pixel's width.
pub data Brush { blur: F32, paint: Rgba = shading.transparent }

pub fn Brush.wash(edit self, distance: F32, color: Rgb, opacity: F32 = 1) {
  @paint = @paint.mix(color.opaque(), saturate(0.5 - distance / @blur) * opacity)
}

pub fn Brush.inked(edit self, distance: F32, color: Rgb) {
  @wash(distance - 0.014 - @blur * 0.45, ink, opacity: 0.92)
  @wash(distance, color)
}

// A soft shadow on the ground, under something that stands at the origin.
pub fn Brush.shadow(edit self, p: Vec2, radius: F32) {
  nearness = smoothstep(1, 0.6, ((p - vec2(0.07, 0)) / vec2(radius, 0.14)).length())
  @paint = @paint.mix(ink.opaque(), nearness * 0.3)
}

pub fn disc(p: Vec2, center: Vec2, radius: F32) -> F32 { (p - center).length() - radius }

pub fn oval(p: Vec2, center: Vec2, radii: Vec2) -> F32 {
  (((p - center) / radii).length() - 1) * min(radii.x, radii.y)
}

pub fn block(p: Vec2, center: Vec2, half_size: Vec2) -> F32 {
  max(abs(p.x - center.x) - half_size.x, abs(p.y - center.y) - half_size.y)
}

pub fn segment(p: Vec2, from: Vec2, to: Vec2, radius: F32) -> F32 {
  along = saturate((p - from).dot(to - from) / max((to - from).length_squared(), 0.0001))
  disc(p, from.mix(to, along), radius)
}

// A roof, a skirt or a spire, which stands on `base`. `bottom` and `top` are half its widths.
pub fn taper(p: Vec2, base: Vec2, height: F32, bottom: F32, top: F32) -> F32 {
  q = p - base
  side = vec2(abs(q.x) - bottom, q.y).dot(vec2(height, bottom - top).normalize_or_zero())
  max(side, max(-q.y, q.y - height))
}

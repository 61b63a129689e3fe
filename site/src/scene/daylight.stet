// The light over the plain, which turns gold and then blue toward evening.
import shading { Rgb, Vec2, noise, rgb, smoothstep, step, vec2, white }
import ../rules/calendar { bedtime, dawn, hour }
import ./geometry { sheet }

// This is 0 by day and 1 at bedtime, and fades just after dawn so that the days join smoothly.
pub fn dusk_at(minute: F32) -> F32 {
  max(
    smoothstep(F32(dawn + 2 * hour), F32(dawn), minute),
    smoothstep(F32(bedtime - 4 * hour), F32(bedtime), minute),
  )
}

// What the picture is multiplied by, including the shadows of clouds. The margins stay as they are.
pub fn tint(at: Vec2, dusk: F32, seconds: F32) -> Rgb {
  sky = white
    .mix(rgb(1, 0.86, 0.7), smoothstep(0, 0.5, dusk))
    .mix(rgb(0.42, 0.56, 0.88), smoothstep(0.35, 1, dusk))
  drift = at + vec2(seconds * 0.35, seconds * 0.1)
  cloud = smoothstep(0.6, 0.8, noise(drift * 0.12) * 0.75 + noise(drift * 0.4) * 0.25)
  inset = min(min(at.x, sheet.x - at.x), min(at.y, sheet.y - at.y))
  white.mix(sky * (1 - cloud * 0.1), step(0.5, inset))
}

expect [dawn, 12 * hour, bedtime].map(minute => dusk_at(F32(minute))) == [1, 0, 1]

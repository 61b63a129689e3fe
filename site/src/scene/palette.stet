// The colors that more than one part of the picture uses.
import shading { Rgb, srgb }
import ../rules/calendar { Weekday }

pub const paper = srgb(0xf1e7cf)
pub const ink = srgb(0x3b2d24)

pub table day_hex(day: Weekday) -> u32 {
  :monday    => 0xd7352f
  :tuesday   => 0xf07c12
  :wednesday => 0xe3b505
  :thursday  => 0x12945a
  :friday    => 0x1c6fd1
  :saturday  => 0x7440c4
  :sunday    => 0xe0519f
}

const day_colors = Weekday.all.map(day => srgb(day_hex(day)))

pub fn day_color(day: Weekday) -> Rgb { day_colors[Int(day)] }

// Roads, drawn as a thread for each weekday that has worn them. Where days share a road, their
// threads run side by side over a band of bare earth.
import gpu
import graphics { RenderPass }
import shading { Rgb, Vec2, abs, mix, saturate, smoothstep, srgb, vec3 }
import ../rules/calendar { Weekday }
import ../rules/grid { Cell, Side }
import ../rules/land { Land, footprint }
import ./geometry { center }
import ./palette

const earth = srgb(0xf3e6c2)
const pieces_per_strand = 5

// Where a thread leaves a cell. `shift` moves it sideways into its own lane.
pub data Exit { side: Side, at: Vec2, shift: Vec2, width: F32, opacity: F32 }

// The part of a thread that crosses one cell, which curves toward `bend`.
pub data Strand { from: Exit, bend: Vec2, to: Exit, color: Rgb }

// A strand that isn't part of any road.
pub fn Strand.curve(from: Vec2, bend: Vec2, to: Vec2, widths: (F32, F32), color: Rgb) -> Strand {
  start = Exit { side: 0, at: from, shift: Vec2.zero(), width: widths.0, opacity: 1 }
  Strand { from: start, bend, to: Exit { ..start, at: to, width: widths.1 }, color }
}

pub fn Strand.straight(from: Vec2, to: Vec2, widths: (F32, F32), color: Rgb) -> Strand {
  Strand.curve(from, from.mix(to, 0.5), to, widths, color)
}

// With `only`, the other days' threads are left out.
pub fn strands(land: Land, only: Weekday?) -> List<Strand> {
  var beds = List<Strand>(), threads = List<Strand>()
  for cell in 0..grid.cell_count {
    var bed_exits = List<Exit>(), thread_exits = Map<Weekday, List<Exit>>()
    for side in 0..6 {
      (bed, lanes) = cross_section(land, cell, side) else continue
      if bed.opacity > 0 { bed_exits.push(bed) }
      for (day, lane) in lanes {
        if only is none or only == day { thread_exits.get_or_insert(day, []).push(lane) }
      }
    }

    join(edit beds, cell, bed_exits, earth)
    for day, exits in thread_exits { join(edit threads, cell, exits, palette.day_color(day)) }
  }

  beds + threads
}

// The road through one side of a cell, if there is one: its bed, and each day's lane.
fn cross_section(land: Land, cell: Cell, side: Side) -> (Exit, List<(Weekday, Exit)>)? {
  next = try grid.neighbor(cell, side)
  link = grid.link(cell, next)
  if land.total_wear(link) == 0 { return none }

  // Both cells have to put the lanes in the same order, or the threads wouldn't meet.
  across = (center(max(cell, next)) - center(min(cell, next))).normalize_or_zero().perpendicular()
  middle = center(cell).mix(center(next), 0.5)
  widths = thread_widths(Weekday.all.map(day => F32(land.wear_on(link, day)) / footprint))
  breadth = widths.sum()
  var lanes = List<(Weekday, Exit)>(), edge = -breadth / 2
  for day in Weekday.all {
    width = widths[Int(day)]
    if width == 0 { continue }
    shift = across * (edge + width / 2)
    lanes.push(
      (day, Exit { side, at: middle + shift, shift, width, opacity: saturate(0.3 + width * 7) })
    )
    edge += width
  }

  opacity = smoothstep(5, 20, F32(land.total_wear(link)) / footprint)
  (Exit { side, at: middle, shift: Vec2.zero(), width: breadth + 0.16, opacity }, lanes)
}

// A busy day's feet tread out the marks of a stray walker, or every road would be a rainbow.
fn thread_widths(footprints: [F32]) -> List<F32> {
  busiest = footprints.max_by(count => geometry.thousandths(count)) else 0
  footprints.map(count => 0.23 * count / (count + 14) * smoothstep(0.08, 0.22, count / busiest))
}

// The land doesn't record which way each walker turned, so each exit is joined to the widest one
// across from it. A thread with nothing across from it ends in the middle of the cell.
fn join(edit found: List<Strand>, cell: Cell, exits: [Exit], color: Rgb) {
  for from in exits {
    match onward(from, exits) {
      some(to) => {
        if onward(to, exits)?.side == from.side and to.side < from.side { continue }
        is_branch = onward(to, exits)?.side != from.side
        end = if is_branch {
          Exit { ..to, width: min(from.width, to.width), opacity: from.opacity }
        } else {
          to
        }

        found.push(Strand {
          from,
          bend: center(cell) + (from.shift + to.shift) * 0.6,
          to: end,
          color,
        })
      }
      none => {
        end = Exit { ..from, at: center(cell) + from.shift }
        found.push(Strand { from, bend: from.at.mix(end.at, 0.5), to: end, color })
      }
    }
  }
}

fn onward(from: Exit, exits: [Exit]) -> Exit? {
  exits
    .filter(to => (to.side - from.side).abs() is 2..=4)
    .max_by(to => geometry.thousandths(to.width))
}

// Each strand is a strip of triangles. One that's thinner than a pixel is drawn fainter instead.
pub fn draw(edit pass: RenderPass, all: gpu.Buffer<Strand>, blur: F32, strength: F32 = 1) {
  camera = pass.camera
  pass.draw(
    :triangle_strip,
    2 * pieces_per_strand + 2,
    all.size,
    :alpha,
    (corner, index) => {
      Strand { from, bend, to, .. } = all.items()[index]
      t = F32(corner / 2) / pieces_per_strand
      (behind, ahead) = (from.at.mix(bend, t), bend.mix(to.at, t))
      width = mix(from.width, to.width, t)
      aside = (width / 2 + blur) * F32(corner % 2 * 2 - 1)
      at = behind.mix(ahead, t) + (ahead - behind).normalize_or_zero().perpendicular() * aside
      (camera.project(at), vec3(aside, width, mix(from.opacity, to.opacity, t)))
    },
    (_, blended, index) => {
      (aside, width, opacity) = (blended.x, blended.y, blended.z)
      cover = saturate((max(width, blur) / 2 - abs(aside)) / blur + 0.5) * min(width / blur, 1)
      all.items()[index].color.with_alpha(cover * opacity * strength)
    },
  )
}

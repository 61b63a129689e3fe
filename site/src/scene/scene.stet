// Draws a world, from the ground up. A Scene keeps what's too slow to lay out for every frame.
import browser
import gpu
import graphics { Frame, RenderPass }
import shading { Camera2d }
import ../rules/calendar { Weekday }
import ../rules/person { Person }
import ../rules/world { World }
import ../subject { Subject }
import ./countryside
import ./crowd { Crowd }
import ./daylight
import ./geometry
import ./ground { Blot }
import ./palette
import ./roads { Strand }
import ./round
import ./sprite { Sprite }
import ./ties
import ./towns { Towns }

// Roads wear slowly, so they're only laid out again after this many seconds.
const road_interval = 0.2

// The roads keep this much of their color under the rounds.
const dimmed: F32 = 0.15

// How the viewer is looking at the world. `minute` may be between two of the world's ticks.
pub data Viewing {
  minute: F32,
  dusk: F32,
  only_day: Weekday?,
  chosen: Subject?,
  shows_rounds: Bool = false,
  revision: Int,
}

// All that the rounds depend on, since they're only laid out again when that changes.
data Tracing { day: Size, chosen: Subject?, only_day: Weekday? }

pub type Scene {
  pub readonly crowd: Crowd = Crowd(),
  towns: Towns = Towns(),
  blots: gpu.Buffer<Blot>,
  strands: gpu.Buffer<Strand>,
  roads_due: F64 = 0,
  rounds: gpu.Buffer<Strand>,
  traced: Tracing? = none,
  chosen: Subject? = none,
  dusk: F32 = 0,
  scenery: List<Sprite> = [],
  surveyed: (Size, Int)? = none,
  seconds: F64 = 0,
}

pub fn Scene.new() -> Scene {
  Scene {
    blots: gpu.Buffer.of(List<Blot>()),
    strands: gpu.Buffer.of(List<Strand>()),
    rounds: gpu.Buffer.of(List<Strand>()),
  }
}

// Catches up with the world, after this many of the viewer's seconds.
pub fn Scene.update(edit self, world: World, viewing: Viewing, seconds: F32) {
  @crowd.update(world, viewing.minute)
  @chosen = viewing.chosen
  @dusk = shading.mix(@dusk, viewing.dusk, min(seconds * 8, 1))
  @seconds += F64(seconds)
  if @surveyed != (world.day, viewing.revision) {
    @survey(world)
    @surveyed = (world.day, viewing.revision)
  }

  if @seconds >= @roads_due {
    @strands = gpu.Buffer.of(roads.strands(world.land, viewing.only_day))
    @roads_due = @seconds + road_interval
  }

  @trace_rounds(world, viewing)
}

fn Scene.trace_rounds(edit self, world: World, viewing: Viewing) {
  Viewing { chosen, only_day, shows_rounds, .. } = viewing
  wanted = if shows_rounds { some(Tracing { day: world.day, chosen, only_day }) } else { none }
  if replace(edit @traced, wanted) == wanted or not shows_rounds { return }
  walks = world.walks.select(round.selection(world, chosen, only_day), world.day)
  @rounds = gpu.Buffer.of(round.threads(walks))
}

// The land and the buildings only change overnight, or when they're painted.
fn Scene.survey(edit self, world: World) {
  @blots = gpu.Buffer.of(ground.blots(world.land))
  @towns.update(world)
  @scenery = (countryside.sprites(world) + @towns.sprites(world)).sorted_by(item => item.depth())
}

pub fn Scene.draw(self, world: World, canvas: HTMLCanvasElement, camera: Camera2d) {
  var frame = Frame.new(canvas)
  blur = camera.size.y / F32(frame.height)
  seconds = F32(@seconds)
  blended = ground.blend(edit frame, @blots)
  sprites = (@scenery + @crowd.sprites(world)).sorted_by(item => item.depth())
  frame.render_to_screen(palette.paper, (edit pass) => {
    pass.camera = camera
    pass.fill(pixel => {
      at = pixel.position_2d()
      ground.color_at(at, pixel.sample(blended, at / geometry.sheet), seconds, blur)
    })

    roads.draw(edit pass, @strands, blur, strength: if @traced is none { 1 } else { dimmed })
    pass.fill_with_alpha(
      :multiply,
      pixel => daylight.tint(pixel.position_2d(), @dusk, seconds).opaque(),
    )

    // Camps go last, so that no roof or tree hides their fires.
    @draw_sprites(edit pass, sprites.filter(item => item.kind != :tent), blur)
    @draw_sprites(edit pass, sprites.filter(item => item.kind == :tent), blur)
    if @traced is not none { roads.draw(edit pass, @rounds, blur) }
    match @chosen {
      some(:person(id)) => if world.find(id) is some(someone) {
        @single_out(edit pass, someone, world, blur)
      }
      some(place) => @tie(edit pass, place, world, blur)
      none => {}
    }
  })
}

// A veil of paper goes over the map, so that one person's round stands out from all the roads.
fn Scene.single_out(self, edit pass: RenderPass, someone: Person, world: World, blur: F32) {
  feet = @crowd.position_of(someone.id) else return
  pass.fill_with_alpha(:alpha, _ => palette.paper.with_alpha(0.22))
  roads.draw(edit pass, gpu.Buffer.of(round.of(someone, world, only: @traced?.only_day)), blur)
  @draw_sprites(edit pass, [Sprite { kind: :pin, at: feet - shading.vec2(0, 0.95) }], blur)
}

fn Scene.tie(self, edit pass: RenderPass, subject: Subject, world: World, blur: F32) {
  place = subject.place_in(world) else return
  all = ties.of(subject, world)
  roads.draw(edit pass, gpu.Buffer.of(ties.strands(place, all)), blur)
  @draw_sprites(edit pass, ties.marks(place, all), blur)
}

// A sprite is tinted before it reaches the screen, which would cut down a window's bright light.
// A camp is lit by its own fire.
fn Scene.draw_sprites(self, edit pass: RenderPass, sprites: [Sprite], blur: F32) {
  (dusk, seconds) = (@dusk, F32(@seconds))
  pass.draw_quads(
    gpu.Buffer.of(sprites),
    :premultiplied,
    item => item.quad(),
    (pixel, item) => {
      color = item.color_at(pixel.position_2d(), blur, dusk)
      if item.kind is :tent | :pin | :ring | :knot {
        color
      } else {
        color * daylight.tint(pixel.position_2d(), dusk, seconds).opaque()
      }
    },
  )
}

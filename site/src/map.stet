// The canvas, and the loop that moves the world and draws it.
import browser
import gpu
import graphics
import shading { Vec2 }
import extra/gestures { Motion }
import extra/zoomable/buttons { Buttons }
import ./choosing
import ./clock
import ./editing
import ./labels { Labels }
import ./looking
import ./rounds
import ./rules/grid { Cell }
import ./scene/daylight
import ./scene/geometry
import ./scene/scene { Scene, Viewing }
import ./scene/viewport { Viewport }
import ./session
import ./pointer_path { PointerPath }
import ./subject { Subject }
import ./timing
import ./tools

// A hidden tab gets no frames, so there's a limit to the time that one frame makes up.
const longest_frame = 0.25

var screen: HTMLCanvasElement? = none
var has_gpu: Bool? = none
var lens = Viewport {}
var pointers = gestures.Pointers.new()

// It's only there while the pointer is painting.
var path: PointerPath? = none

// The cell that the keys act on. If it has been dragged or zoomed out of view, they use the middle.
var last_cursor = grid.nearest(grid.columns / 2, grid.rows / 2)

live cursor = if @lens.shows(geometry.center(@last_cursor)) {
  @last_cursor
} else {
  geometry.cell_under(@lens.middle()) else @last_cursor
}

// Only the picture knows where people are drawn, so a click on one waits for the next frame.
var clicked: Vec2? = none

// The picture is laid out afresh whenever this changes.
var restarts = 0

pub fn start_picture_afresh() { @restarts += 1 }

// A browser may take its GPU away, as after a long sleep. The world waits until it's back.
task find_gpu {
  loop {
    @has_gpu = await gpu.start()
    if @has_gpu == true {
      await gpu.lost()
      @has_gpu = none
    }

    await sleep(2s)
  }
}

task play {
  run while @has_gpu == true and @screen is some(canvas)
  restart on @restarts

  var picture = Scene()
  var last_frame = await Window.next_frame()
  loop {
    now = await Window.next_frame()
    seconds = min((now - last_frame) / 1000.0, longest_frame)
    last_frame = now
    measure(canvas)
    if @clicked.take() is some(point) { look_at(point, picture) }
    timing.pass_time(seconds)
    picture.update(session.plain, viewing(), F32(seconds))
    picture.draw(session.plain, canvas, @lens.camera())
  }
}

fn look_at(point: Vec2, picture: Scene) {
  labeled = labels.market_at(point, session.plain.markets, @lens).map(market => Subject.of(market))
  subject = if labeled is none {
    looking.subject_at(point, picture.crowd, session.plain)
  } else {
    labeled
  }

  choosing.open_from_map(subject)
}

fn viewing() -> Viewing {
  // Nights would flicker while the days race by, and a paused map is easier to read by daylight.
  has_nights = timing.pace is :stroll | :brisk and not timing.skip_month.running
  Viewing {
    minute: timing.minute(),
    dusk: if has_nights { daylight.dusk_at(timing.minute()) } else { 0 },
    only_day: clock.only_day,
    chosen: choosing.chosen,
    shows_rounds: rounds.shows_rounds,
    revision: session.revision,
  }
}

fn measure(canvas: HTMLCanvasElement) {
  graphics.resize_to_display(canvas)
  @lens.width = F64(max(canvas.client_width, 1))
  @lens.height = F64(max(canvas.client_height, 1))
  labels.measure(canvas)
}

pub fn bring_into_view(place: Cell) {
  @last_cursor = place
  @lens.center_on(geometry.center(place))
}

fn point_under(event: PointerEvent) -> Vec2 { @lens.point_under(event.x, event.y) }

// Nothing is painted yet, since this may be the first finger of a pinch.
fn press(event: PointerEvent) {
  editing.end_edit()
  @pointers.press(event)
  is_painting = tools.tool != :look and event.button == 0 and @pointers.count() == 1
  @path = if is_painting { PointerPath(point_under(event)) } else { none }
}

fn move(event: PointerEvent) {
  motion = @pointers.move(event) else return
  if edit @path is some(path) {
    tools.drag(path.move_to(point_under(event), @lens.camera()))
  } else {
    @lens.follow(motion)
  }
}

fn lift(event: PointerEvent) {
  is_tap = @pointers.lift(event)
  if is_tap and tools.tool == :look { @clicked = point_under(event) }
  if is_tap and @path is not none and geometry.cell_under(point_under(event)) is some(place) {
    tools.dab(place)
  }

  end_drag()
}

fn cancel(event: PointerEvent) {
  @pointers.cancel(event)
  end_drag()
}

fn end_drag() {
  @path = none
  editing.end_edit()
}

// A key that's touched in the middle of a drag doesn't cut it in two.
fn end_key_stroke() {
  if @path is none { editing.end_edit() }
}

table arrow(key: Str) -> (Int, Int)? {
  "ArrowLeft"  => (-1, 0)
  "ArrowRight" => (1, 0)
  "ArrowUp"    => (0, -1)
  "ArrowDown"  => (0, 1)
  else         => none
}

fn press_key(event: KeyEvent) {
  // A key that's held down may repeat, and that includes Shift.
  goes_on = event.shift and (arrow(event.key) is not none or event.key == "Shift")
  if not goes_on { end_key_stroke() }
  if event.ctrl or event.alt or event.meta { return }
  here = @cursor
  if arrow(event.key) is some((across, down)) {
    event.prevent_default()
    next = grid.nearest(grid.column_of(here) + across, grid.row_of(here) + down)
    if event.shift { tools.drag([here, next]) }
    bring_into_view(next)
  } else if event.key is "Enter" | " " {
    event.prevent_default()
    if event.repeat { return }
    if tools.tool == :look { @clicked = geometry.center(here) } else { tools.dab(here) }
    end_key_stroke()
  } else if gestures.key(event, @lens.width, @lens.height) is some(motion) {
    @lens.follow(motion)
  }
}

// The style sheet shows this while the keyboard is being used on the map.
view KeyCursor(place: Cell) {
  (x, y) = @lens.pixel_of(geometry.center(place))

  <div class="keys">
    <p id="map-keys">"Arrows move, Enter clicks, Shift with an arrow drags, and + and − zoom."</p>
    <span style.left="{x}px" style.top="{y}px" style.width="{@lens.pixels_per_unit()}px"></span>
  </div>
}

pub view PlainMap() {
  <section class="map">
    <canvas
      id="map"
      role="img"
      aria-label="A map of a plain, where farmers and peddlers walk out to find each other"
      class.looking={tools.tool == :look}
      tabindex="0"
      aria-describedby="map-keys"
      on.keydown={press_key(event)}
      on.keyup={if event.key == "Shift" { end_key_stroke() }}
      on.blur={end_key_stroke()}
      on.pointerdown={press(event)}
      on.pointermove={move(event)}
      on.pointerup={lift(event)}
      on.pointercancel={cancel(event)}
      on.wheel.prevent={@lens.follow(gestures.wheel(event, always_zooms: true))}
      on.mount={@screen = element}
    ></canvas>
    <Labels markets={session.plain.markets} lens={@lens}/>
    <KeyCursor place={@cursor}/>
    <Buttons
      can_zoom_in={@lens.zoom.scale < viewport.closest}
      can_zoom_out={@lens.zoom.scale > 1.0}
      on.zoom={@lens.follow(Motion { x: @lens.width / 2.0, y: @lens.height / 2.0, scale: value })}
    />
    if @has_gpu == false {
      <p class="no-gpu" role="alert">"This page needs a browser with WebGPU."</p>
    }
  </section>
}

// The canvas, and the loop that moves the world and draws it.
import browser
import gpu
import graphics
import ./labels { Labels }
import ./scene/scene { Scene, Viewing }
import ./scene/viewport { Viewport }
import ./session

// A hidden tab gets no frames, so there's a limit to the time that one frame makes up.
const longest_frame = 0.25

var screen: HTMLCanvasElement? = none
var has_gpu: Bool? = none
var lens = Viewport {}

// A browser may take its GPU away, as after a long sleep. The world waits until it's back.
task find_gpu {
  loop {
    @has_gpu = await gpu.start()
    if @has_gpu == true {
      await gpu.lost()
      @has_gpu = none
    }

    await sleep(2s)
  }
}

task play {
  run while @has_gpu == true and @screen is some(canvas)

  var picture = Scene()
  var last_frame = await Window.next_frame()
  loop {
    now = await Window.next_frame()
    seconds = min((now - last_frame) / 1000.0, longest_frame)
    last_frame = now
    measure(canvas)
    session.pass_time(seconds)
    picture.update(session.plain, viewing(), F32(seconds))
    picture.draw(session.plain, canvas, @lens.camera())
  }
}

fn viewing() -> Viewing {
  Viewing { minute: session.minute(), only_day: session.only_day }
}

fn measure(canvas: HTMLCanvasElement) {
  graphics.resize_to_display(canvas)
  @lens.width = F64(max(canvas.client_width, 1))
  @lens.height = F64(max(canvas.client_height, 1))
}

pub view PlainMap() {
  <section class="map">
    <canvas
      role="img"
      aria-label="A map of a plain, where farmers and peddlers walk out to find each other"
      on.mount={@screen = element}
    ></canvas>
    <Labels markets={session.markets} lens={@lens}/>
    if @has_gpu == false {
      <p class="no-gpu" role="alert">"This page needs a browser with WebGPU."</p>
    }
  </section>
}

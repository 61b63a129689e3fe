// Draws a world, from the ground up.
import browser
import gpu
import graphics { Frame }
import shading { Camera2d }
import ../rules/world { World }
import ./geometry
import ./ground
import ./palette

pub fn draw(world: World, canvas: HTMLCanvasElement, camera: Camera2d, time: F32) {
  var frame = Frame.new(canvas)
  blur = camera.size.y / F32(frame.height)
  blended = ground.blend(edit frame, gpu.Buffer.of(ground.blots(world.land)))
  frame.render_to_screen(palette.paper, (edit pass) => {
    pass.camera = camera
    pass.fill(pixel => {
      at = pixel.position_2d()
      ground.color_at(at, pixel.sample(blended, at / geometry.sheet), time, blur)
    })
  })
}

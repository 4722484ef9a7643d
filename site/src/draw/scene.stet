// Draws the whole kitchen, from far to near.
import browser
import gpu
import graphics { Frame, RenderPass }
import shading { black, rgb, vec2 }
import ./cookware { PanLook }
import ./corn { Corn }
import ./paint { Light, draw_picture }
import /site/src/flame { burner_y }
import /site/src/kitchen { Kitchen }
import /site/src/stage

pub fn draw(kitchen: Kitchen, time: F32, canvas: HTMLCanvasElement) {
  frame = Frame.new(canvas)
  camera = stage.camera(F32(frame.width) / F32(frame.height))
  light = Light {
    time,
    pixel_size: camera.size.y / F32(frame.height),
    flame_at: vec2(kitchen.flame.x, burner_y - 5),
    flame_strength: kitchen.flame.strength,
  }

  frame.render_to_screen(black, (edit pass) => {
    pass.camera = camera
    pass.fill(pixel => rgb(0.02, 0.08, 0.09) * light.at(pixel.position_2d()))
    draw_cookware(edit pass, kitchen, light)
    draw_corn(edit pass, kitchen, light)
  })
}

fn draw_cookware(edit pass: RenderPass, kitchen: Kitchen, light: Light) {
  draw_picture(edit pass, cookware.bowl_quad(), at => cookware.bowl_picture(at, light))
  pan = PanLook(kitchen.pan)
  draw_picture(edit pass, pan.quad(), at => pan.picture(at, light))
}

fn draw_corn(edit pass: RenderPass, kitchen: Kitchen, light: Light) {
  looks =
    List.filled_by(kitchen.batch.scoop, id => Corn(kitchen.pieces[id], kitchen.batch.kernels[id]))
  pass.draw_quads(
    gpu.Buffer.of(looks),
    :premultiplied,
    look => look.quad(),
    (pixel, look) => look.picture(pixel.position_2d(), light).color,
  )
}

// Draws the whole kitchen, from far to near.
import browser
import gpu
import graphics { Frame, RenderPass, Sampler, Texture }
import shading { black, direction, log2, mix, smoothstep, transparent, vec2 }
import ./cookware { PanLook, ScoopLook }
import ./corn { Corn }
import ./glass_lid { LidLook }
import ./paint { Light, draw_picture }
import ./plates { Plates }
import ./room
import ./stove
import ./tabby
import ./vapor
import /site/src/flame { burner_y }
import /site/src/kind { Kind }
import /site/src/kitchen { Kitchen }
import /site/src/layout { Layout, plate_for }
import /site/src/puffs { Puff }
import /site/src/tasting { Tasting }
import /site/src/world { World }

const blurrable = Sampler { repeats: false, most_mipmaps: 6 }

pub fn draw(world: World, layout: Layout, canvas: HTMLCanvasElement) {
  var frame = Frame.new(canvas)
  camera = world.camera(F32(frame.width) / F32(frame.height))
  light = Light {
    time: world.seconds(),
    pixel_size: camera.size.y / F32(frame.height),
    flame_at: vec2(world.kitchen.flame.x, burner_y - 5),
    flame_strength: world.kitchen.flame.strength,
    lamp_reach: if world.phase is :tasting(tasting) { mix(95, 240, tasting.cloth()) } else { 95 },
  }

  // The things in the room are drawn apart from it, so that their outline can be its shadow.
  (width, height) = (frame.width, frame.height)
  things = frame.render_to_texture(width, height, transparent, sampler: blurrable, (edit pass) => {
    pass.camera = camera
    draw_things(edit pass, world, light)
  })

  frame.render_to_screen(black, (edit pass) => {
    pass.camera = camera
    draw_room(edit pass, things, world.kind(), light)
    draw_puffs(edit pass, world.puffs.all, light)
    if world.phase is :tasting(tasting) {
      draw_tasting(edit pass, tasting, layout, world.kitchen, light)
    }
  })
}

fn draw_things(edit pass: RenderPass, world: World, light: Light) {
  (kitchen, cat) = (world.kitchen, world.cat)
  draw_picture(edit pass, tabby.quad(), at => tabby.picture(cat, at, light))
  draw_picture(edit pass, stove.quad(), at => stove.picture(at, light))
  draw_cookware(edit pass, kitchen, light)
  draw_corn(edit pass, corn_in_room(world), light)
  lid = LidLook { body: kitchen.lid.vessel.body, mitt_opacity: kitchen.lid.mitt_opacity }
  draw_picture(edit pass, lid.quad(), at => lid.picture(at, light))
}

// Draws the room, with `things` in front of it and their shadows on it.
fn draw_room(edit pass: RenderPass, things: Texture, chosen: Kind, light: Light) {
  seen = pass.camera.size
  blur = max(log2(1.1 / light.pixel_size), 0)
  pass.fill(pixel => {
    at = pixel.position_2d()

    // A shadow starts at a thing's foot, and is farthest from it on the wall.
    cast = vec2(0.3, 1).mix(vec2(2.2, 3.4), smoothstep(1, room.skirting_y, at.y))
    var shadow: F32 = 0
    for tap in 0..4 {
      shadow += things.sample(
        pixel.uv - (cast + direction(F32(tap) * 1.57 + 0.5) * 0.6) / seen,
        blur,
      ).a / 4
    }

    thing = pixel.sample(things, pixel.uv)
    room.color(at, chosen, light) * ((1 - 0.58 * shadow) * (1 - thing.a)) + thing.rgb()
  })
}

fn draw_cookware(edit pass: RenderPass, kitchen: Kitchen, light: Light) {
  draw_picture(edit pass, cookware.bowl_quad(), at => cookware.bowl_picture(at, light))
  pan = PanLook(kitchen.pan)
  draw_picture(edit pass, pan.quad(), at => pan.picture(at, light))
  scoop = ScoopLook(kitchen.scoop)
  if scoop.opacity > 0 {
    draw_picture(edit pass, scoop.quad(), at => scoop.picture(at, light))
  }
}

// At the tasting, the bowl's pieces are drawn over the cloth instead.
fn corn_in_room(world: World) -> List<Corn> {
  batch = world.kitchen.batch
  var looks = List<Corn>()
  for id, piece in world.kitchen.pieces {
    is_laid_out = world.phase is :tasting(_) and batch.places[id] == :bowl
    if not is_laid_out { looks.push(Corn(piece, batch.kernels[id], batch.kind)) }
  }

  looks
}

// The plates have a camera of their own, so that they're the same size however far the room's has
// pulled back.
fn draw_tasting(
  edit pass: RenderPass,
  tasting: Tasting,
  layout: Layout,
  kitchen: Kitchen,
  room_light: Light,
) {
  room_view = copy pass.camera
  pass.camera = layout.camera(room_view.size.x / room_view.size.y)
  zoom = pass.camera.size.y / room_view.size.y
  light = Light { ..room_light, pixel_size: room_light.pixel_size * zoom }
  edge_x = pass.camera.top_left.x - 10 + (pass.camera.size.x + 20) * tasting.cloth()
  laid = Plates {
    perfect: plate_for(layout, :perfect),
    scorched: plate_for(layout, :scorched),
    stubborn: plate_for(layout, :stubborn),
  }

  pass.fill_with_alpha(
    :premultiplied,
    pixel => plates.picture(pixel.position_2d(), laid, edge_x, light).color,
  )
  looks = tasting.seats.map(seat => {
    look = Corn(kitchen.pieces[seat.id], kitchen.batch.kernels[seat.id], kitchen.batch.kind)
    from = pass.camera.top_left + (look.at - room_view.top_left) * zoom
    (at, scale) = tasting.flight(layout, seat, from, zoom)
    Corn { ..look, at, scale }
  })

  draw_corn(edit pass, looks, light)
}

fn draw_corn(edit pass: RenderPass, looks: [Corn], light: Light) {
  pass.draw_quads(
    gpu.Buffer.of(looks),
    :premultiplied,
    look => look.quad(),
    (pixel, look) => look.picture(pixel.position_2d(), light).color,
  )
}

fn draw_puffs(edit pass: RenderPass, puffs: [Puff], light: Light) {
  pass.draw_quads(
    gpu.Buffer.of(puffs),
    :premultiplied,
    puff => vapor.quad(puff),
    (pixel, puff) => vapor.picture(puff, pixel.position_2d(), light).color,
  )
}

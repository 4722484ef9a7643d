// Every picture here is built the same way: shapes are laid over each other, far to near, and then
// lit by the same light.
import gpu
import graphics { RenderPass }
import shading {
  Quad, Rgb, Rgba, Vec2, exp, mix, noise, rgb, saturate, smoothstep, transparent, vec2,
}
import /site/src/physics/body { Body }

pub const brass = rgb(0.8, 0.5, 0.14)

// What every shader needs to know about the moment that it draws.
pub data Light { time: F32, pixel_size: F32, flame_at: Vec2, flame_strength: F32, lamp_reach: F32 }

// A lamp out of sight makes a warm pool over the stove, and the flame adds a flicker of its own.
pub fn Light.at(self, point: Vec2) -> Rgb {
  lamp = exp(-((point - vec2(4, -36)) / vec2(1, 0.7) / @lamp_reach).length_squared())
  flicker = 0.8 + 0.4 * noise(vec2(@time * 9, 0))
  fire = @flame_strength * flicker / (1 + (point - @flame_at).length_squared() / 170)
  rgb(0.2, 0.24, 0.36)
    + rgb(0.85, 0.74, 0.55) * lamp
    + rgb(1.5, 0.6, 0.12) * fire * smoothstep(-32, -18, point.y)
}

pub fn Light.blank(self) -> Paint { Paint { color: transparent, pixel_size: @pixel_size } }

// One pixel's color so far, already multiplied by its alpha.
pub data Paint { color: Rgba, pixel_size: F32 }

// How much of the pixel is inside a shape that's this far away.
pub fn Paint.coverage(self, distance: F32) -> F32 { saturate(0.5 - distance / @pixel_size) }

pub fn Paint.wash(edit self, color: Rgb, alpha: F32) { @color = @color.mix(color.opaque(), alpha) }

pub fn Paint.fill(edit self, distance: F32, color: Rgb) { @wash(color, @coverage(distance)) }

pub fn Paint.glow(edit self, light: Rgb) { @color += light.with_alpha(0) }

pub fn Paint.shine(edit self, light: Rgb) { @color = @color * light.opaque() }

// Brightest along the middle of a rod of this radius, so that it looks round.
pub fn rounded(color: Rgb, distance: F32, radius: F32) -> Rgb {
  color * mix(0.45, 1.1, smoothstep(0.1, -radius, distance))
}

// The quad that moves and turns with a body, and spans these two corners as seen from it.
pub fn quad_on(body: Body, top_left: Vec2, bottom_right: Vec2) -> Quad {
  Quad.rectangle(body.to_world((top_left + bottom_right) / 2), bottom_right - top_left, body.angle)
}

// Draws one picture, which is asked for its paint at each point of the stage inside the quad.
pub needs_grant(gpu.each) fn draw_picture(
  edit pass: RenderPass,
  quad: Quad,
  picture: pure fn(Vec2) -> Paint,
) {
  pass.draw_quads(
    gpu.Buffer.of([quad]),
    :premultiplied,
    only => only,
    (pixel, _) => picture(pixel.position_2d()).color,
  )
}

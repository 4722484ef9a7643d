// The oven mitt that holds whatever is being held.
import shading { Vec2, abs, fract, rgb, smoothstep, vec2 }
import ./paint { Paint, rounded }
import ./shapes { box, melt, taper }

// `at` is measured from the thing that's pinched, with the wrist to its left.
pub fn paint_mitt(edit paint: Paint, at: Vec2, opacity: F32) {
  if opacity < 0.01 or (at + vec2(4, 1)).length() > 12 { return }
  fingers = taper(at, vec2(-8, -1.6), vec2(0.6, -2.7), 2.9, 2.7)
  thumb = taper(at, vec2(-5.5, 0), vec2(-2, 2), 1.7, 1.35)
  mitt = melt(fingers, thumb, 0.8)
  diamond = (vec2(at.x + at.y, at.x - at.y) / 2.8).map(fract) - 0.5
  stitch = smoothstep(0.36, 0.5, max(abs(diamond.x), abs(diamond.y)))
  cloth = rgb(0.85, 0.45, 0.04) * (1 - stitch * 0.3)
  paint.wash(rounded(cloth, mitt, 1.6), paint.coverage(mitt) * opacity)
  cuff = box(at, vec2(-10.2, -1.5), vec2(1.4, 3.5), 1)
  paint.wash(rounded(rgb(0.9, 0.82, 0.68), cuff, 1), paint.coverage(cuff) * opacity)
}

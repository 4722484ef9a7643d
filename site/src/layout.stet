// Where the three plates stand on the cloth. results.css puts the words in the same places.
import shading { Camera2d, Vec2, vec2 }
import ./kernel { Grade }
import ./stage

pub const plate_radius: F32 = 23

// The plates are in a row, unless the picture is taller than it's wide.
pub type Layout = row | upright

// A plate is drawn at `scale` times its usual size, and so is the corn on it.
pub data Plate { center: Vec2, scale: F32 = 1 }

const upright_center = vec2(0, -35)
const upright_size = vec2(160, 192)

// `aspect` is the picture's width over its height.
pub fn Layout.new(aspect: F32) -> Layout {
  if aspect < 1 { :upright } else { :row }
}

pub table plate_for(layout: Layout, grade: Grade) -> Plate {
  :row     | :perfect  => Plate { center: vec2(-51, -35) }
  :row     | :scorched => Plate { center: vec2(0, -35) }
  :row     | :stubborn => Plate { center: vec2(51, -35) }
  :upright | :perfect  => Plate { center: vec2(-30, -28), scale: 2 }
  :upright | :scorched => Plate { center: vec2(48, -61), scale: 1.1 }
  :upright | :stubborn => Plate { center: vec2(48, 5), scale: 1.1 }
}

pub fn Layout.camera(self, aspect: F32) -> Camera2d {
  if self == :row { return stage.camera(aspect) }
  seen = upright_size.max(vec2(upright_size.y * aspect, upright_size.x / aspect))
  Camera2d { top_left: upright_center - seen / 2, size: seen }
}

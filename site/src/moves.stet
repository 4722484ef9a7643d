// What can be done to the pan, the lid and the flame, whether by the pointer, a control or a key.
import shading { Vec2 }
import ./kitchen { Kitchen }
import ./lid { Pose }

pub type Move =
  | carry_pan(offset: Vec2)
  | shake
  | hold_lid(Pose)
  | turn_lid(angle: F32)
  | lid_on
  | lid_off
  | slide_flame(x: F32)
  | turn_flame(strength: F32)

pub fn Move.make(self, edit kitchen: Kitchen) {
  match self {
    :carry_pan(offset) => kitchen.pan.carry(offset)
    :shake => kitchen.pan.shake()
    :hold_lid(pose) => kitchen.lid.hold(pose)
    :turn_lid(angle) => kitchen.lid.hold(Pose { ..kitchen.lid.pose(), angle })
    :lid_on => kitchen.lid.put_on()
    :lid_off => kitchen.lid.take_off()
    :slide_flame(x) => kitchen.flame.slide_to(x)
    :turn_flame(strength) => kitchen.flame.turn_to(strength)
  }
}

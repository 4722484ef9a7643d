// What each button, slider and key does. They all go through `run`.
import ./batch { Portion }
import ./dialogs
import ./kind { Kind }
import ./moves { Move }
import ./session { send }
import ./sound

pub type Action =
  | shake
  | toggle_lid
  | lid_left
  | lid_right
  | set_lid(degrees: Int)
  | flame_left
  | flame_right
  | set_flame(percent: Int)
  | serve
  | toggle_finishing
  | toggle_auto
  | scoop_again
  | scoop(Portion)
  | choose(Kind)
  | toggle_sound
  | best_bowls
  | help

pub live is_lid_on = session.world.kitchen.lid.is_put_on()
pub live lid_degrees = session.world.kitchen.lid.pose().angle.to_degrees().round().to_int_clamped()

// How many times a batch has been handed to the cook. The sliders are keyed by it, so that each
// hand-over replaces them. That's a page's only way to make a hand let go of a slider.
pub var hand_overs = 0

pub fn run(action: Action) {
  match action {
    :shake => make(:shake)
    :toggle_lid => make(if @is_lid_on { :lid_off } else { :lid_on })
    :lid_left => turn_lid(@lid_degrees - 10)
    :lid_right => turn_lid(@lid_degrees + 10)
    :set_lid(degrees) => turn_lid(degrees)
    :flame_left => make(:slide_flame(session.world.kitchen.flame.wanted_x - 4))
    :flame_right => make(:slide_flame(session.world.kitchen.flame.wanted_x + 4))
    :set_flame(percent) => make(:turn_flame(F32(percent) / 100))
    :serve => send(:serve)
    :toggle_finishing => {
      send(:toggle_finishing)
      if session.world.charge is :finishing(_) { @hand_overs += 1 }
    }
    :toggle_auto => send(:toggle_auto)
    :scoop_again => send(:scoop(session.world.portion))
    :scoop(portion) => send(:scoop(portion))
    :choose(kind) => send(:choose(kind))
    :toggle_sound => sound.toggle()
    :best_bowls => dialogs.open(:best_bowls)
    :help => dialogs.open(:help)
  }
}

fn make(move: Move) { send(:move(move)) }

fn turn_lid(degrees: Int) { make(:turn_lid(F32(degrees).to_radians())) }

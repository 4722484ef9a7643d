// The buttons, sliders and keys.
import icons { Icon }
import widgets/dialog { Dialog }
import widgets/shortcuts { Command }
import ./batch { Portion }
import ./best_bowls { BestBowls }
import ./kind { Kind }
import ./moves { Move }
import ./session { send }
import ./sound

type Action =
  | shake
  | toggle_lid
  | lid_left
  | lid_right
  | flame_left
  | flame_right
  | serve
  | finish
  | scoop
  | choose(Kind)
  | best_bowls
  | help

const commands: List<Command<Action>> = [
  Command { id: :shake, label: "Shake the pan", keys: "s" },
  Command { id: :toggle_lid, label: "Put the lid on, or take it off", keys: "l" },
  Command { id: :lid_left, label: "Turn the lid left", keys: "q" },
  Command { id: :lid_right, label: "Turn the lid right", keys: "e" },
  Command { id: :flame_left, label: "Slide the flame left", keys: "a" },
  Command { id: :flame_right, label: "Slide the flame right", keys: "d" },
  Command { id: :serve, label: "Pour and serve", keys: "p" },
  Command { id: :finish, label: "Finish for me, or take it back", keys: "f" },
  Command { id: :scoop, label: "Start a new scoop", keys: "n" },
  Command { id: :choose(:yellow), label: "Start yellow corn", keys: "1" },
  Command { id: :choose(:red), label: "Start red corn", keys: "2" },
  Command { id: :choose(:purple), label: "Start purple corn", keys: "3" },
  Command { id: :best_bowls, label: "Show the best bowls", keys: "b" },
  Command { id: :help, label: "Show this help", keys: "?" },
]

var listener = shortcuts.Listener()

// What's open while the world is paused.
type Reading = help | best_bowls
var reading = Reading.help

var hand_overs = 0

live is_cooking = session.world.phase is :cooking
live is_tasting = session.world.phase is :tasting(_)
live is_lid_on = session.world.kitchen.lid.is_put_on()
live lid_degrees = session.world.kitchen.lid.pose().angle.to_degrees().round().to_int_clamped()
live flame_percent = (session.world.kitchen.flame.wanted_strength * 100).round().to_int_clamped()

pub fn press_key(event: KeyEvent) {
  action = @listener.press(event, commands) else return

  // An F that's held a moment too long mustn't take the batch straight back.
  if action is not :finish or not event.repeat { run(action) }
}

fn run(action: Action) {
  match action {
    :shake => make(:shake)
    :toggle_lid => make(if @is_lid_on { :lid_off } else { :lid_on })
    :lid_left => turn_lid(@lid_degrees - 10)
    :lid_right => turn_lid(@lid_degrees + 10)
    :flame_left => make(:slide_flame(session.world.kitchen.flame.wanted_x - 4))
    :flame_right => make(:slide_flame(session.world.kitchen.flame.wanted_x + 4))
    :serve => send(:serve)
    :finish => {
      send(:toggle_finishing)
      if session.world.charge is :finishing(_) { @hand_overs += 1 }
    }
    :scoop => send(:scoop(session.world.portion))
    :choose(kind) => send(:choose(kind))
    :best_bowls => {
      // A tab that was frozen hasn't heard what the others saved.
      session.catch_up()
      open(:best_bowls)
    }
    :help => open(:help)
  }
}

fn open(what: Reading) {
  @reading = what
  send(:pause)
}

fn make(move: Move) { send(:move(move)) }

fn turn_lid(degrees: Int) { make(:turn_lid(F32(degrees).to_radians())) }

pub view Controls() {
  <footer>
    <Sliders/>
    <PanButtons/>
    <Scoops/>
    <Kinds/>
    <Options/>
  </footer>
  if session.world.is_paused {
    match @reading {
      :help => <Help/>
      :best_bowls => <BestBowls book={session.book} on.close={send(:resume)}/>
    }
  }
}

view Sliders() {
  <div class="row">
    <Slider
      label="Flame"
      lowest={0}
      highest={100}
      setting={@flame_percent}
      on.slide={make(:turn_flame(F32(value) / 100))}
    />
    <Slider
      label="Lid angle"
      lowest={-180}
      highest={180}
      setting={@lid_degrees}
      on.slide={turn_lid(value)}
    />
  </div>
}

// A page can't end the browser's drag of a slider, except by replacing the slider. So each
// hand-over gets a new one, which no hand is holding. It keeps the focus, for the arrow keys.
view Slider(label: Str, lowest: Int, highest: Int, setting: Int, on.slide: Int) {
  var has_focus = false

  <label>
    {label}
    <input
      key={@hand_overs}
      type="range"
      disabled={not @is_cooking}
      autofocus={@has_focus}
      min={lowest}
      max={highest}
      value={setting}
      on.input={on.slide(value)}
      on.focus={@has_focus = true}
      on.blur={@has_focus = false}
    />
  </label>
}

view PanButtons() {
  <div class="row pan-buttons">
    <button disabled={not @is_cooking} on.click={run(:toggle_lid)}>
      if @is_lid_on { "Lid off" } else { "Lid on" }
    </button>
    <button disabled={not @is_cooking} on.click={run(:shake)}>"Shake"</button>
    <button
      class="primary"
      disabled={not @is_tasting and not session.world.can_serve()}
      on.click={run(if @is_tasting { :scoop } else { :serve })}
    >
      if @is_tasting { "Pop another" } else { "Serve" }
    </button>
    <button
      class="finish"
      disabled={not session.world.can_toggle_finishing()}
      aria-pressed={session.world.charge is :finishing(_)}
      data-tip="Hand this batch to the cook. It won't count as a best"
      on.click={run(:finish)}
    >
      "Finish for me"
    </button>
  </div>
}

view Options() {
  <div class="row">
    <button
      class="ghost"
      aria-pressed={session.world.charge is :auto(_)}
      data-tip="Sit back and watch"
      on.click={send(:toggle_auto)}
    >
      <Icon name={icons.chef_hat}/>"Auto"
    </button>
    <button class="ghost" on.click={run(:best_bowls)}>
      <Icon name={icons.trophy}/>"Best bowls"
    </button>
    <button
      class="ghost icon"
      aria-label="Sound"
      aria-pressed={sound.is_on}
      data-tip="Sound"
      on.click={sound.toggle()}
    >
      <Icon name={if sound.is_on { icons.volume_2 } else { icons.volume_x }}/>
    </button>
    <button class="ghost icon" aria-label="Help" data-tip="Help" on.click={run(:help)}>
      <Icon name={icons.info}/>
    </button>
  </div>
}

view Scoops() {
  <div class="row" role="group" aria-label="New scoop">
    <small class="muted">"New scoop"</small>
    <div class="segmented">
      for portion in Portion.all {
        <button
          aria-pressed={portion == session.world.portion}
          data-tip="Start again with {portion.kernels} kernels"
          on.click={send(:scoop(portion))}
        >
          {portion.label}
        </button>
      }
    </div>
  </div>
}

view Kinds() {
  <div class="row" role="group" aria-label="Corn">
    <small class="muted">"Corn"</small>
    <div class="segmented">
      for kind in Kind.all {
        <button
          aria-pressed={kind == session.world.kind()}
          data-tip="Start again with {kind.name} corn"
          on.click={run(:choose(kind))}
        >
          {kind.label}
        </button>
      }
    </div>
  </div>
}

view Help() {
  <Dialog aria-label="How to cook" class="help" on.close={send(:resume)}>
    <h2 tabindex="-1" autofocus>"How to cook"</h2>
    <p>
      "A kernel pops if it gets hot enough before its moisture leaks away. "
      "A low flame dries it out, and a high one scorches what has popped."
    </p>
    <ul class="kinds">
      for kind in Kind.all { <li><b>{kind.label}</b>" {kind.description()}"</li> }
    </ul>
    <ul>
      <li>"Drag the pan to shake or lift it, or over to the bowl to pour."</li>
      <li>"Drag the lid by its middle to move it, or by its edge to turn it."</li>
      <li>"Drag the burner sideways to move it, or up and down to set the flame."</li>
      <li>"Tap a jar before the first pop to change the corn."</li>
      <li>"Tap a spilled piece to flick it."</li>
      <li>"Finish for me hands your batch to the cook, and then it can't be a best bowl."</li>
    </ul>
    <shortcuts.Sheet commands={commands}/>
    <footer><button on.click={send(:resume)}>"Close"</button></footer>
  </Dialog>
}

// The footer, with its sliders and buttons.
import icons { Icon }
import ./actions { run }
import ./batch { Portion }
import ./kind { Kind }
import ./session
import ./sound

live is_cooking = session.world.phase is :cooking
live is_tasting = session.world.phase is :tasting(_)
live flame_percent = (session.world.kitchen.flame.wanted_strength * 100).round().to_int_clamped()

pub view Controls() {
  <footer>
    <Sliders/>
    <PanButtons/>
    <Scoops/>
    <Kinds/>
    <Options/>
  </footer>
}

view Sliders() {
  <div class="row">
    <Slider
      label="Flame"
      lowest={0}
      highest={100}
      setting={@flame_percent}
      on.slide={run(:set_flame(value))}
    />
    <Slider
      label="Lid angle"
      lowest={-180}
      highest={180}
      setting={actions.lid_degrees}
      on.slide={run(:set_lid(value))}
    />
  </div>
}

// The new slider that a hand-over brings keeps the old one's focus, for the arrow keys.
view Slider(label: Str, lowest: Int, highest: Int, setting: Int, on.slide: Int) {
  var has_focus = false

  <label>
    {label}
    <input
      key={actions.hand_overs}
      type="range"
      disabled={not @is_cooking}
      autofocus={@has_focus}
      min={lowest}
      max={highest}
      value={setting}
      on.input={on.slide(value)}
      on.focus={@has_focus = true}
      on.blur={@has_focus = false}
    />
  </label>
}

view PanButtons() {
  <div class="row pan-buttons">
    <button disabled={not @is_cooking} on.click={run(:toggle_lid)}>
      if actions.is_lid_on { "Lid off" } else { "Lid on" }
    </button>
    <button disabled={not @is_cooking} on.click={run(:shake)}>"Shake"</button>
    <button
      class="primary"
      disabled={not @is_tasting and not session.world.can_serve()}
      on.click={run(if @is_tasting { :scoop_again } else { :serve })}
    >
      if @is_tasting { "Pop another" } else { "Serve" }
    </button>
    <button
      class="finish"
      disabled={not session.world.can_toggle_finishing()}
      aria-pressed={session.world.charge is :finishing(_)}
      data-tip="Hand this batch to the cook. It won't count as a best"
      on.click={run(:toggle_finishing)}
    >
      "Finish for me"
    </button>
  </div>
}

view Options() {
  <div class="row">
    <button
      class="ghost"
      aria-pressed={session.world.charge is :auto(_)}
      data-tip="Sit back and watch"
      on.click={run(:toggle_auto)}
    >
      <Icon name={icons.chef_hat}/>"Auto"
    </button>
    <button class="ghost" on.click={run(:best_bowls)}>
      <Icon name={icons.trophy}/>"Best bowls"
    </button>
    <button
      class="ghost icon"
      aria-label="Sound"
      aria-pressed={sound.is_on}
      data-tip="Sound"
      on.click={run(:toggle_sound)}
    >
      <Icon name={if sound.is_on { icons.volume_2 } else { icons.volume_x }}/>
    </button>
    <button class="ghost icon" aria-label="Help" data-tip="Help" on.click={run(:help)}>
      <Icon name={icons.info}/>
    </button>
  </div>
}

view Scoops() {
  <div class="row" role="group" aria-label="New scoop">
    <small class="muted">"New scoop"</small>
    <div class="segmented">
      for portion in Portion.all {
        <button
          aria-pressed={portion == session.world.portion}
          data-tip="Start again with {portion.kernels} kernels"
          on.click={run(:scoop(portion))}
        >
          {portion.label}
        </button>
      }
    </div>
  </div>
}

view Kinds() {
  <div class="row" role="group" aria-label="Corn">
    <small class="muted">"Corn"</small>
    <div class="segmented">
      for kind in Kind.all {
        <button
          aria-pressed={kind == session.world.kind()}
          data-tip="Start again with {kind.name} corn"
          on.click={run(:choose(kind))}
        >
          {kind.label}
        </button>
      }
    </div>
  </div>
}

// The page: the picture, with the counts above it and the controls below.
import browser
import shading { Vec2, vec2 }
import widgets/tooltips { Tooltips }
import ./controls { Controls }
import ./dialogs { Dialogs }
import ./keyboard
import ./results { Results }
import ./saved_book
import ./session { send }

// Nothing else on the page can write over a best.
claim never uses Storage.set except [saved_book.save]

view Page() {
  live score = if session.world.phase is :tasting(tasting) { some(tasting.score) } else { none }

  <main class="dark" on.keydown={keyboard.press_key(event)}>
    <header>
      <h1>"Lid Off the Popcorn"</h1>
      <p class="advice"><span>{session.advice.text(session.world)}</span></p>
      <Counts/>
    </header>
    <div class="picture">
      <Picture/>
      if @score is some(score) and session.standing is some(standing) {
        <Results
          score={score}
          tenths={session.world.tenths()}
          standing={standing}
          layout={session.layout}
        />
      }
      if session.has_gpu == false {
        <p role="alert">"This page needs a browser with WebGPU."</p>
      }
    </div>
    <Controls/>
    <Dialogs/>
    <Tooltips/>
  </main>
}

view Counts() {
  live tally = session.world.kitchen.batch.tally()

  <dl class="counts">
    <div><dt>"Pan"</dt><dd>{@tally.pan}</dd></div>
    <div class="plus"><dt>"Bowl"</dt><dd>{@tally.bowl}</dd></div>
    <div class="plus"><dt>"Floor"</dt><dd>{@tally.floor}</dd></div>
    <div class="equals"><dt>"Scoop"</dt><dd>{session.world.kitchen.batch.scoop}</dd></div>
    <div class="gauge"><dt>"Popped"</dt><dd>{session.world.kitchen.batch.pops}</dd></div>
    <div class="gauge">
      <dt>"Heat"</dt><dd>"{session.world.kitchen.pan.hottest().to_fixed(0)}°C"</dd>
    </div>
  </dl>
}

view Picture() {
  live can_grab = session.world.pointer is some(at) and session.world.grip_for(at) is not none
  live can_choose = session.world.pointer is some(at) and session.world.jar_at(at) is not none

  // Only the latest finger to touch counts, so that two can't fight over the pan.
  var finger: Int? = none

  fn lift(event: PointerEvent) {
    if @finger != event.id { return }
    @finger = none
    send(:release)
  }

  <canvas
    role="img"
    aria-label="A pan of popcorn over a flame, with a glass lid and a bowl"
    class.can-grab={@can_grab}
    class.can-choose={@can_choose}
    class.grabbing={session.world.grip is not none}
    on.mount={await session.play(element)}
    on.pointerdown={
      if event.button != 0 { return }
      @finger = event.id
      send(:press(on_stage(event)))
    }
    on.pointermove={if @finger is none or @finger == event.id { send(:point(on_stage(event))) }}
    on.pointerup={lift(event)}
    on.pointercancel={lift(event)}
  ></canvas>
}

fn on_stage(event: PointerEvent) -> Vec2 {
  size = vec2(F32(max(event.width, 1.0)), F32(max(event.height, 1.0)))
  camera = session.world.camera(size.x / size.y)
  camera.top_left + vec2(F32(event.x), F32(event.y)) / size * camera.size
}

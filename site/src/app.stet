// The page: it ticks the kitchen 60 times a second, and draws it on each frame.
import browser
import gpu
import graphics
import ./draw/scene
import ./kitchen { Kitchen }
import ./physics/physics

const tick_seconds = F64(physics.tick_seconds)

var screen: HTMLCanvasElement? = none
var has_gpu: Bool? = none

// A browser may take its GPU away, as after a long sleep, and then have none for a while.
task find_gpu {
  loop {
    @has_gpu = await gpu.start()
    if @has_gpu == true {
      await gpu.lost()
      @has_gpu = none
    }

    await sleep(2s)
  }
}

// Nothing is kept on the GPU between frames, so a batch just waits while there's none.
task play {
  run while @screen is some(canvas)

  var kitchen = Kitchen(:regular, Random.below(1_000_000))
  var last_frame = await Window.next_frame(), unspent = tick_seconds / 4.0
  loop {
    now = await Window.next_frame()
    elapsed = (now - last_frame) / 1000.0
    last_frame = now
    if @has_gpu != true { continue }

    // Ticks are all the same length. A hidden tab gets no frames, so the gap is limited.
    unspent = min(unspent + elapsed, 4.25 * tick_seconds)
    while unspent >= tick_seconds {
      kitchen.tick()
      unspent -= tick_seconds
    }

    graphics.resize_to_display(canvas)
    scene.draw(kitchen, F32(now / 1000.0), canvas)
  }
}

view Page() {
  <main>
    <canvas
      role="img"
      aria-label="A pan of popcorn beside a bowl"
      on.mount={@screen = element}
    ></canvas>
    if @has_gpu == false { <p role="alert">"This page needs a browser with WebGPU."</p> }
  </main>
}

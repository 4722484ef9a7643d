// The page's one world and its book, and the loop that ticks and draws it.
import browser
import gpu
import graphics
import storage
import ./advice { Advice }
import ./book { Standing }
import ./draw/scene
import ./layout { Layout }
import ./physics/physics
import ./saved_book
import ./sound
import ./world { Input, World }

const tick_seconds = F64(physics.tick_seconds)

pub var world = World(Random.below(1_000_000))
pub var advice = Advice(@world)
pub var has_gpu: Bool? = none
pub var layout = Layout.row
pub var book = saved_book.open()

// How the batch whose plates came last stood against the book at the time.
pub var standing: Standing? = none

live other_tabs = storage.watch(saved_book.key_prefix, on.outside_change: catch_up())

pub fn send(input: Input) {
  @world.handle(input)
  @advice.follow(@world)
}

pub fn catch_up() { saved_book.catch_up(edit @book) }

fn tick() {
  had_plates = @world.phase is :tasting(_)
  @world.tick()
  @advice.tick(@world)
  if not had_plates and @world.phase is :tasting(_) {
    @standing = saved_book.record(edit @book, @world)
  }

  for at in @world.pops() { sound.play_pop(at.x) }
}

// A browser may take its GPU away, as after a long sleep, and then have none for a while.
task find_gpu {
  loop {
    @has_gpu = await gpu.start()
    if @has_gpu == true {
      await gpu.lost()
      @has_gpu = none
    }

    await sleep(2s)
  }
}

// Nothing is kept on the GPU between frames, so a batch just waits while there's none.
pub fn play(canvas: HTMLCanvasElement) {
  var last_frame = await Window.next_frame(), unspent = tick_seconds / 4.0
  loop {
    now = await Window.next_frame()
    elapsed = (now - last_frame) / 1000.0
    last_frame = now
    if @has_gpu != true { continue }

    // Ticks are all the same length. A hidden tab gets no frames, so the gap is limited.
    unspent = min(unspent + elapsed, 4.25 * tick_seconds)
    while unspent >= tick_seconds {
      tick()
      unspent -= tick_seconds
    }

    graphics.resize_to_display(canvas)
    @layout = Layout(F32(canvas.width) / F32(canvas.height))
    scene.draw(@world, @layout, canvas)
  }
}

import shading { vec2 }
import ./cooking { run, run_to_plates, serve, started }
import ./world { Input }

pub const regular_yellow = Entry { kind: :yellow, portion: :regular }

pub fn mark(wasted: Size, tenths: Size) -> Mark { Mark { wasted, tenths } }

// The entries that aren't empty.
pub fn contents(book: Book) -> List<(Entry, Mark)> {
  book.bests.map((entry, best) => (entry, best))
}

test "fewer wasted is better, then the shorter time, and a tie keeps the old best" {
  var book = Book(), standings = List<Standing>()
  for bowl in [mark(5, 380), mark(5, 364), mark(6, 300), mark(5, 364), mark(2, 450)] {
    standings.push(book.offer(regular_yellow, bowl))
  }

  to_beat = Standing.to_beat(mark(5, 364))
  expect standings == [:new_best, :new_best, to_beat, to_beat, :new_best]
  expect contents(book) == [(regular_yellow, mark(2, 450))]
}

test "each entry has the least of the marks that it was offered" (offers: List<(Entry, u8, u8)>) {
  var book = Book()
  for (entry, wasted, tenths) in offers { _ = book.offer(entry, mark(wasted % 4, tenths)) }
  entry = Entry { kind: each(Kind.all), portion: each(Portion.all) }
  own = offers.filter(offer => offer.0 == entry).map(offer => (Int(offer.1 % 4), Int(offer.2)))
  expect book.best(entry).map(best => (Int(best.wasted), Int(best.tenths))) == own.sorted().first()
}

test "a batch counts under its own kind and size, and only when its plates come" {
  var book = Book(), world = started([:choose(:red)], seconds: 4)
  world.handle(:serve)
  run(edit world, 3)
  expect world.phase is :serving(_) and book.judge(world) is none

  world.handle(:scoop(:handful))
  expect book.judge(world) is none and contents(book).is_empty()
  serve(edit world)
  expect book.judge(world) == :new_best
  sound = world.kitchen.batch.kernels.count(kernel => not kernel.is_cracked)
  expect contents(book) == [(Entry { kind: :red, portion: :handful }, mark(sound, world.tenths()))]
}

test "a batch that the cook started never counts, even if it's taken over" {
  var book = Book(), world = World(1)
  if each(false, true) {
    for input in [Input.scoop(:handful), :toggle_auto] { world.handle(input) }
  }

  for input in [Input.press(vec2(-46, -64)), :point(vec2(-18, -50)), :release] {
    world.handle(input)
  }

  expect world.charge is :person
  serve(edit world)
  expect book.judge(world) == :cooks_batch and contents(book).is_empty()
}

test "a batch that was handed to the cook never counts, even if it's taken back, but the next does" {
  var book = Book(), world = started([:scoop(:handful)])
  world.handle(:toggle_finishing)
  if each(false, true) {
    world.handle(:toggle_finishing)
    serve(edit world)
  }

  run_to_plates(edit world)
  expect book.judge(world) == :cooks_batch and contents(book).is_empty()

  // Asking too late hands nothing over.
  world.handle(:scoop(:handful))
  run(edit world, 4)
  for input in [Input.serve, :toggle_finishing] { world.handle(input) }
  run_to_plates(edit world)
  world.handle(:toggle_finishing)
  expect book.judge(world) == :new_best
}

test "a batch that the person starts while the cook is in charge is their own" {
  var book = Book(), world = World(1)
  run(edit world, 4)
  world.handle(each(Input.scoop(:handful), :choose(:red), :press(vec2(11, -58))))
  serve(edit world)
  expect book.judge(world) == :new_best
}

test "two minutes of standing still change neither a batch's time nor its figures" {
  set_time_limit(2m)
  var steady = started([:scoop(:handful)])
  var interrupted = copy steady
  for _ in 0..2 {
    run(edit steady, 7)
    run(edit interrupted, 7)
    interrupted.handle(:pause)
    run(edit interrupted, 60)
    interrupted.handle(:resume)
  }

  serve(edit steady)
  serve(edit interrupted)
  expect interrupted.phase == steady.phase and interrupted.tenths() == steady.tenths()
  var book = Book()
  expect book.judge(interrupted) == :new_best
}

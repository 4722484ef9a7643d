import page
import ./book { contents, mark, regular_yellow }
import ./cooking { serve, started }

with Storage = page.FakeStorage.new()

const purple_handful = Entry { kind: :purple, portion: :handful }

// A handful of purple that's served at once, and so is nearly all wasted.
fn finished() -> World {
  var world = started([:scoop(:handful), :choose(:purple)])
  serve(edit world)
  world
}

fn store(entry: Entry, text: Str) { expect Storage.set(:local, key_for(entry), text) }

test "a best is saved, and is there when the book is next opened" {
  var book = open()
  expect contents(book).is_empty() and record(edit book, finished()) == :new_best
  expect contents(open()) == contents(book) and contents(book).size == 1
  expect Storage.keys(:local) == ["best-bowl/purple/handful"]
}

test "a batch is judged against another tab's best, even if this tab never heard of it" {
  var book = open()
  store(purple_handful, `{"wasted":2,"tenths":450}`)
  expect record(edit book, finished()) == :to_beat(mark(2, 450))
  expect contents(open()) == [(purple_handful, mark(2, 450))]
}

test "saving one entry keeps another tab's best in another" {
  var book = open()
  store(regular_yellow, `{"wasted":2,"tenths":450}`)
  expect record(edit book, finished()) == :new_best
  expect contents(open()).map(pair => pair.0) == [regular_yellow, purple_handful]
}

// Each tab has read the entry as empty, so each writes its own bowl, whatever is there by then.
test "when several tabs save one entry at the same moment, the best of them is what's kept" (
  bowls: [(u8, u8); 3],
) {
  marks = bowls.map(((wasted, tenths)) => mark(wasted % 4, 1 + Int(tenths)))
  var books = marks.map(_ => open())
  for k, bowl in marks {
    expect books[k].offer(regular_yellow, bowl) == :new_best
    store(regular_yellow, json.encode(bowl))
  }

  first = each(0..3)
  for k in 0..6 { catch_up(edit books[(first + k) % 3]) }
  best = marks.min_by(bowl => (bowl.wasted, bowl.tenths))
  expect open().best(regular_yellow) == best
    and books.all(book => book.best(regular_yellow) == best)
}

test "an entry that can't be read counts as empty, and costs no other" {
  store(regular_yellow, `{"wasted":2,"tenths":450}`)
  store(
    purple_handful,
    each(
      "",
      "nonsense",
      "null",
      "[]",
      `{}`,
      `{"wasted":0}`,
      `{"wasted":"0","tenths":1}`,
      `{"wasted":-1,"tenths":100}`,
      `{"wasted":0,"tenths":0}`,
      `{"wasted":0,"tenths":1.5}`,
      `{"wasted":71,"tenths":100}`,
      `{"wasted":0,"tenths":1e99}`,
    ),
  )

  var book = open()
  expect contents(book) == [(regular_yellow, mark(2, 450))]
  expect record(edit book, finished()) == :new_best
  expect contents(open()) == contents(book) and contents(book).size == 2
}

test "while the browser refuses to store it, a best lasts in the book" {
  Storage.is_full = true
  var book = open()
  expect record(edit book, finished()) == :new_best
  expect record(edit book, finished()) is some(:to_beat(_))
  expect contents(book).size == 1 and contents(open()).is_empty()
}

test "the cook's batch saves nothing" {
  var book = open(), world = World(1)
  serve(edit world)
  expect record(edit book, world) == :cooks_batch and Storage.keys(:local).is_empty()
}

import json
import shading { vec2 }
import test_tabs { BrowserTab, becomes_true, css, open_blank_tab, open_tab, wait }
import ./book { Mark }
import ./looking { counts, drag, has_plates, marked, open_kitchen, start_cold_handful }

with test_tabs

const none_yet = "None yet"
const regular_yellow = "best-bowl/yellow/regular"

// The nine entries, a kind at a time, as Best bowls shows them.
fn entries(tab: BrowserTab) -> List<Text> {
  tab.press("b")
  shown = tab.texts(css("dialog td:not(:first-child)"))
  tab.click("Close")
  shown
}

// A book that's empty but for these entries, which are given by their positions.
fn only(bests: [(Int, Text)]) -> List<Text> {
  var all = List.filled(9, Text(none_yet))
  for (at, best) in bests { all[at] = best }
  all
}

// Serves the batch, and gives its figures as the book words them, and how it stands.
fn serve(tab: BrowserTab) -> (Text, Text) {
  expect becomes_true(4s, () => tab.is_enabled("Serve"))
  tab.click("Serve")
  expect becomes_true(13s, () => has_plates(tab))
  (tab.texts(css(".figures"))[0].replace(" seconds.", " s"), tab.texts(css(".standing"))[0])
}

test "the book has a row for each kind and a column for each size, and starts empty" {
  tab = open_tab("/")
  expect entries(tab) == only([])
  tab.store(:local, "best-bowl/red/too_much", `{"wasted":12,"tenths":364}`, is_heard: false)
  tab.click("Best bowls")
  expect tab.texts(css("dialog th")) == ["Corn", "Handful", "Regular", "Too much"]
  expect tab.texts(css("dialog tbody tr")) == [
    "Yellow None yet None yet None yet",
    "Red None yet None yet 12 wasted in 36.4 s",
    "Purple None yet None yet None yet",
  ]
}

test "a key does nothing while the book is open" {
  tab = open_tab("/")
  tab.click("Handful")
  tab.press("3")
  tab.click("Best bowls")
  for key in ["1", "n", "?"] { tab.press(key) }
  expect not tab.is_visible("How to cook")
  tab.press("escape")
  expect marked(tab) == ["Handful", "Purple"]
  tab.press("?")
  expect tab.is_visible("How to cook")
}

test "a tab puts back its best if another tab saves a worse bowl over it" {
  tab = open_tab("/")
  tab.store(:local, regular_yellow, `{"wasted":2,"tenths":450}`)
  wait(100ms)
  tab.store(:local, regular_yellow, `{"wasted":5,"tenths":300}`)
  wait(100ms)
  tab.reload()
  expect entries(tab) == only([(1, "2 wasted in 45.0 s")])
}

test "the cook's batch doesn't count, nor one that's replaced, and reading takes none of a batch's time" {
  set_time_limit(24m)
  tab = open_kitchen()
  drag(tab, vec2(-46, -64), vec2(-18, -50))
  tab.pointer_up()
  expect serve(tab).1 == "This was the cook's batch." and entries(tab) == only([])

  tab.click("Pop another")
  wait(4s)
  tab.click("Serve")
  wait(3s)
  tab.press("n")
  expect entries(tab) == only([])

  for sheet in ["Best bowls", "Help"] {
    wait(2s)
    tab.click(sheet)
    before = counts(tab)
    wait(1m)
    expect counts(tab) == before
    tab.click("Close")
  }

  // That's four seconds of cooking, and a Serve takes twelve at the most.
  (best, standing) = serve(tab)
  expect standing == "New best!"
    and best.words().list()[3].to_float() is some(time)
    and 4.0 < time < 16.5
  expect entries(tab) == only([(1, best)])
  tab.reload()
  expect entries(tab) == only([(1, best)])
}

test "a stored best is believed, however short its time" {
  set_time_limit(12m)
  tab = open_kitchen()
  tab.store(:local, "best-bowl/yellow/handful", `{"wasted":0,"tenths":1}`)
  tab.reload()
  tab.set_gpu_drawing(false)
  start_cold_handful(tab)
  expect serve(tab).1 == "Best to beat: 0 wasted in 0.1 seconds."
}

test "two tabs that cook at the same time keep each other's bests" {
  set_time_limit(24m)
  (first, second) = (open_kitchen(), open_kitchen())
  first.press("n")
  first.click("Lid on")
  wait(14s)
  second.press("n")
  (best, first_standing) = serve(first)
  expect first_standing == "New best!"
    and serve(second).1 == "Best to beat: {best.replace(" s", " seconds")}."

  second.click("Handful")
  second.press("3")
  (purple, standing) = serve(second)
  expect standing == "New best!"
  for tab in [first, second] {
    tab.reload()
    expect entries(tab) == only([(1, best), (6, purple)])
  }
}

test "where the browser won't store the book, or holds nonsense for it, a batch is still a new best" {
  set_time_limit(12m)
  tab = open_kitchen()
  if each(false, true) {
    tab.set_storage_full(true)
  } else {
    tab.store(:local, "best-bowl/yellow/handful", "nonsense")
  }

  tab.reload()
  tab.set_gpu_drawing(false)
  expect entries(tab) == only([])
  tab.click("Handful")
  (best, standing) = serve(tab)
  expect standing == "New best!" and entries(tab) == only([(0, best)])
}

test "all nine entries can be seen on a phone" {
  tab = open_tab("/")
  for portion in Portion.all {
    tab.store(:local, "best-bowl/purple/{portion.name}", json.encode(Mark {
      wasted: portion.kernels,
      tenths: 1364,
    }))
  }

  tab.resize(each(360, 390, 960), 640)
  tab.press("b")
  wait(1s)
  heading = tab.bounding_box(css("dialog h2"))
  cells = tab.bounding_boxes(css("dialog td span"))
  expect cells.size == 9 and cells.all(cell => cell.x + cell.width <= heading.x + heading.width)
}

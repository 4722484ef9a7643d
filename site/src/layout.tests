import random
import test_tabs { BoundingBox, BrowserTab, becomes_true, css, open_blank_tab, open_tab, wait }
import ./looking {
  advice, finish_for_me, has_plates, is_red, is_within, let_pass, open_kitchen, plate_boxes,
  serve_overfull_bowl, start_cold_handful,
}

with test_tabs

// The words of the header, the picture and every control are in the window, and clear of each
// other. So is whatever is on the cloth, within the picture.
fn is_all_whole(tab: BrowserTab, width: Int, height: Int) -> Bool {
  around = tab.bounding_boxes(css("h1, .advice span, .counts :is(dt, dd), canvas"))
  controls = tab.bounding_boxes(css("main > footer :is(button, label, small)"))
  expect around.size == 15 and controls.size == 18
  window = BoundingBox { x: 0.0, y: 0.0, width: F64(width), height: F64(height) }
  are_apart_within(around + controls, window)
    and is_within(tab.bounding_box(css("html")), window)
    and not tab.overflows_horizontally(css("html, .counts div, main > footer button"))
    and (not has_plates(tab) or is_cloth_whole(tab))
}

fn is_cloth_whole(tab: BrowserTab) -> Bool {
  on_cloth = plate_boxes(tab) + tab.bounding_boxes(css(".results :is(h2, p, li)"))
  expect on_cloth.size == 10
  are_apart_within(on_cloth, tab.bounding_box(css("canvas")))
    and not tab.overflows_horizontally(css(".results :is(h2, p, li)"))
}

fn are_apart_within(boxes: [BoundingBox], outer: BoundingBox) -> Bool {
  for k, box in boxes {
    if not is_within(box, outer) or boxes[..k].any(other => other.overlaps(box)) { return false }
  }

  true
}

// The sizes of window at which something is cut off or overlaps.
fn misfits(tab: BrowserTab, sizes: [(Int, Int)]) -> List<(Int, Int)> {
  var found = List<(Int, Int)>()
  for (width, height) in sizes {
    tab.resize(width, height)

    // The plates are laid out again at the next frame.
    if has_plates(tab) { wait(140ms) }
    if not is_all_whole(tab, width, height) { found.push((width, height)) }
  }

  found
}

test "the page fits a phone" {
  tab = open_tab("/")
  tab.resize(360, 700)
  expect not tab.overflows_horizontally(css("html"))
  expect tab.bounding_box(css("canvas")).height > 300.0
}

test "while the cook is finishing, every control is in view and clear of the picture" {
  (width, height) = each((390, 800), (960, 640))
  tab = open_tab("/")
  tab.resize(width, height)
  for button in ["Regular", finish_for_me] { tab.click(button) }
  expect is_all_whole(tab, width, height)
}

test "on a tablet or a small phone, the advice and counts are whole, and the picture keeps its size" {
  set_time_limit(2m)
  size = each((720, 900), (768, 1024), (320, 568))
  tab = open_tab("/")
  expect advice(tab)
    == "The cook leaves the lid off. Drag the pan, the lid or the flame to take over."
  expect misfits(tab, [size]) == []
  picture = tab.bounding_box(css("canvas"))
  tab.press("n")
  expect advice(tab) == "In they go." and tab.bounding_box(css("canvas")) == picture
}

test "the plates stand upright just where the picture is taller than it's wide" {
  set_time_limit(12m)
  tab = open_kitchen()
  start_cold_handful(tab)
  tab.click("Serve")
  expect becomes_true(13s, () => has_plates(tab))
  wait(1s)
  for (width, height, is_upright) in [
    (390, 800, true), (390, 664, false), (768, 1024, true), (960, 640, false),
  ] {
    tab.resize(width, height)
    let_pass(tab, 0s)
    expect (tab.count(css(".results.upright")) == 1) == is_upright

    // The perfect plate, which has a red glaze, is drawn larger just when they're upright.
    [perfect, scorched, _] = plate_boxes(tab) else panic("three")
    expect (perfect.width > scorched.width) == is_upright
    row = perfect.y + perfect.height / 2.0 - tab.bounding_box(css("canvas")).y
    expect is_red(tab.color_at(css("canvas"), perfect.x + perfect.width * 0.96, row))
  }
}

// This batch has long words, with corn left in the pan and a best to beat.
test "on an upright phone the perfect plate is large, and at any size nothing is cut off or overlaps" {
  set_time_limit(24m)
  tab = open_kitchen(width: 390, height: 800)
  tab.store(:local, "best-bowl/yellow/too_much", `{"wasted":10,"tenths":1000}`)
  serve_overfull_bowl(tab)
  let_pass(tab, 2s)
  expect tab.has_text(css(".summary"), "stayed in the pan")
    and tab.has_text(css(".standing"), "to beat")
  expect is_all_whole(tab, 390, 800)

  // The perfect plate's red glaze is drawn just inside both sides of its box.
  (plate, top) = (plate_boxes(tab)[0], tab.bounding_box(css("canvas")).y)
  expect plate.width - 20.0 >= 160.0
  for x in [plate.x + 10.0, plate.x + plate.width - 10.0] {
    expect is_red(tab.color_at(css("canvas"), x, plate.y - top + plate.height / 2.0))
  }

  expect misfits(tab, [(360, 700), (360, 640), (844, 390), (960, 640), (768, 1024)]) == []
}

// This batch has all three reasons, corn left in the pan and a best to beat.
fn open_wordy_plates(has_touch: Bool) -> BrowserTab {
  tab = open_kitchen(width: 390, height: 800, has_touch: has_touch)
  tab.store(:local, "best-bowl/red/too_much", `{"wasted":10,"tenths":1000}`)
  tab.click("Red")
  serve_overfull_bowl(tab)
  let_pass(tab, 2s)
  expect tab.has_text(css(".summary"), "stayed in the pan")
  expect tab.has_text(css(".standing"), "to beat")
  expect tab.texts(css(".reasons"))[0].split(',').list().size == 3
  tab
}

test "on a small phone, either way up, every word at the plates is whole" {
  set_time_limit(24m)
  tab = open_wordy_plates(false)
  expect plate_boxes(tab)[0].width >= 160.0
  expect misfits(tab, [(667, 375), (667, 360), (740, 360), (320, 568), (390, 664)]) == []
}

// Windows of at least 320 by 568 or 667 by 360. The tightest are on those limits, or just beyond
// where a style sheet changes its mind, which is at a whole number of rems.
fn drawn_sizes() -> List<(Int, Int)> {
  var rng = random.new(1), sizes: List<(Int, Int)> = [(667, 360), (2560, 360), (320, 1400)]
  for rems in 20..=64 {
    width = rems * 16 + 1
    sizes.push((width, 568))
    if width >= 667 { sizes.push((width, 360)) }
  }

  for rems in 23..=56 {
    height = rems * 16 + 1
    sizes.push((if height < 568 { 667 } else { 320 }, height))
  }

  while sizes.size < 160 {
    (width, height) = (rng.between(20, 64) * 16 + 1, rng.between(23, 56) * 16 + 1)
    if width >= 667 or height >= 568 { sizes.push((width, height)) }
  }

  sizes
}

// A touch screen has larger words and controls.
test "in any window within the limit, everything at the plates is whole" {
  set_time_limit(24m)
  expect misfits(open_wordy_plates(each(false, true)), drawn_sizes()) == []
}

test "in any window within the limit, the cook's advice is whole" {
  set_time_limit(12m)
  tab = open_blank_tab()
  if each(false, true) { tab.add_touch_screen() }
  tab.visit("/")
  for _ in 0..2 { tab.click("Auto") }
  expect advice(tab).contains("The cook hopes the lid will hold.")
  expect misfits(tab, drawn_sizes()) == []
}

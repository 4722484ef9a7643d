import shading { Vec2, vec2 }
import test_tabs { BrowserTab, becomes_true, css, open_tab, wait }
import ./looking {
  advice, color_at, count_along, counts, drag, finish_for_me, has_plates, is_copper, is_finishing,
  is_flame, is_golden, is_popcorn, is_purple, is_red, is_smoky, is_steel, is_within, let_pass,
  marked, numbers_in, open_kitchen, pixel_of, serve_overfull_bowl, start_cold_handful, tap,
}

with test_tabs

test "golden kernels pour from the scoop into a copper pan, and turn into popcorn" {
  set_time_limit(6m)
  tab = open_kitchen()
  expect count_along(tab, vec2(2, -55), vec2(14, -55), is_golden) >= 6
  enamel = color_at(tab, 8, -65.7)
  expect enamel.b > enamel.g + 35
  let_pass(tab, 4s)
  expect count_along(tab, vec2(2, -55), vec2(14, -55), is_golden) == 0
  expect is_copper(color_at(tab, 16, -39))
  expect is_red(color_at(tab, 48, -18))
  expect count_along(tab, vec2(-30, -26.5), vec2(2, -26.5), is_golden) >= 6
  expect count_along(tab, vec2(-30, -32), vec2(2, -32), is_popcorn) == 0

  // A test can't hear the pops, but it does fail if playing one goes wrong.
  tab.click("Sound")
  expect tab.attribute("Sound", "aria-pressed") == "true"
  let_pass(tab, 16s)
  expect count_along(tab, vec2(-30, -32), vec2(2, -32), is_popcorn) >= 5
}

test "a browser without a GPU is told what it needs" {
  expect open_tab("/").texts(css("[role=alert]")) == ["This page needs a browser with WebGPU."]
}

test "the flame burns under the pan, in a cabin with a moonlit window" {
  set_time_limit(6m)
  tab = open_kitchen()
  (tip, root) = (color_at(tab, -16, -16), color_at(tab, -16, -12))
  expect is_flame(tip)
  expect root.b > 200 and root.b > root.r + 50
  expect is_red(color_at(tab, -17.5, -4))

  (wall, floor, sky) = (color_at(tab, -30, -46), color_at(tab, 8, 4), color_at(tab, 35, -57))
  expect wall.g > wall.r + 20 and floor.r > floor.g + 20 and sky.b > sky.g + 20
  expect color_at(tab, 60, -60.5).g > 200
}

test "a mitt holds the lid beside the pan, and a green-eyed cat looks on" {
  set_time_limit(6m)
  tab = open_kitchen()
  expect count_along(tab, vec2(-66, -23.6), vec2(-55, -24.4), color => color.g > color.b + 80) >= 1
  expect color_at(tab, -62, -14).g > 150
  expect is_golden(color_at(tab, -51, -68))
  expect is_steel(color_at(tab, -13.5, -68.1))
}

test "the flame, the lid and the pan are drawn where they're dragged" {
  set_time_limit(6m)
  tab = open_kitchen()
  drag(tab, vec2(-16, -5), vec2(-31, -5))
  tab.pointer_up()
  let_pass(tab, 4s)
  expect is_flame(color_at(tab, -31, -16)) and not is_flame(color_at(tab, -16, -16))

  drag(tab, vec2(-46, -64), vec2(4, -59))
  tab.pointer_up()
  drag(tab, vec2(-16, -30), vec2(-24, -38))
  let_pass(tab, 1s)
  expect is_steel(color_at(tab, 36.5, -63.1)) and not is_steel(color_at(tab, -13.5, -68.1))
  expect is_copper(color_at(tab, 8, -47)) and not is_copper(color_at(tab, 16, -39))
}

test "a new scoop is counted, all in the pan" {
  tab = open_tab("/")
  expect tab.texts(css(".counts dt")) == ["Pan", "Bowl", "Floor", "Scoop", "Popped", "Heat"]
  expect counts(tab) == ["140", "0", "0", "140", "0", "20°C"]
  tab.click("Too much")
  expect counts(tab) == ["280", "0", "0", "280", "0", "20°C"]
}

test "a kind's button or key starts a batch of it, and a new scoop keeps the kind" {
  tab = open_tab("/")
  expect marked(tab) == ["Regular", "Yellow"]
  tab.click("Red")
  expect marked(tab) == ["Regular", "Red"] and tab.attribute("Auto", "aria-pressed") == "false"
  tab.click("Too much")
  tab.press("n")
  expect marked(tab) == ["Too much", "Red"]
  for (key, kind) in [("3", "Purple"), ("2", "Red"), ("1", "Yellow")] {
    tab.press(key)
    expect marked(tab) == ["Too much", kind] and counts(tab)[3] == "280"
  }
}

test "a tap on a jar starts its kind and marks it, until the person's batch has popped" {
  set_time_limit(12m)
  tab = open_kitchen()
  tab.click("Auto")
  tab.click("Auto")
  expect becomes_true(12s, () => counts(tab)[4] != "0")
  let_pass(tab, 0s)
  (beside_yellow, beside_red) = (vec2(-6.2, -59), vec2(3.7, -59))
  expect is_popcorn(color_at(tab, beside_yellow.x, beside_yellow.y))
  expect not is_popcorn(color_at(tab, beside_red.x, beside_red.y))
  tap(tab, vec2(-0.5, -59))
  expect tab.attribute("Auto", "aria-pressed") == "false" and marked(tab) == ["Too much", "Red"]
  expect counts(tab)[..5] == ["280", "0", "0", "280", "0"]

  tab.type("Flame", "90")
  tab.click("Lid on")
  expect becomes_true(15s, () => counts(tab)[4] != "0")
  tap(tab, vec2(11, -58))
  expect marked(tab) == ["Too much", "Red"] and counts(tab)[4] != "0"
  let_pass(tab, 0s)
  expect is_popcorn(color_at(tab, beside_red.x, beside_red.y))
  expect not is_popcorn(color_at(tab, beside_yellow.x, beside_yellow.y))

  tab.press("3")
  expect marked(tab) == ["Too much", "Purple"] and counts(tab)[3..5] == ["280", "0"]
  tab.click("Handful")
  expect marked(tab) == ["Handful", "Purple"] and counts(tab)[3] == "70"
}

test "a jar takes a tap where it's drawn, as the picture pulls back" {
  set_time_limit(6m)
  tab = open_kitchen()
  start_cold_handful(tab)
  tab.press("p")
  wait(500ms)
  expect advice(tab) == "Into the bowl it goes." and marked(tab) == ["Handful", "Yellow"]
  (x, y) = pixel_of(tab, 11, -58, pulled_back: 0.5)
  tab.point_at(css("canvas"), x, y)
  tab.pointer_down()
  tab.pointer_up()
  expect marked(tab) == ["Handful", "Purple"] and counts(tab)[0] == "70"
  expect tab.value("Flame") == "60"
}

test "red and purple kernels have colors of their own, which brighten as they heat" {
  set_time_limit(6m)
  (key, flame, is_own_color) = each(("2", "60", is_red), ("3", "40", is_purple))
  tab = open_kitchen()
  tab.press(key)
  tab.type("Flame", "0")
  let_pass(tab, 4s)
  (from, to) = (vec2(-30, -25.4), vec2(-8, -25.4))
  expect count_along(tab, from, to, color => is_own_color(color)) >= 6
  expect count_along(tab, from, to, color => color.r > 215 and color.g < 150) == 0
  tab.type("Flame", flame)
  let_pass(tab, 8s)
  expect count_along(tab, from, to, color => color.r > 215 and color.g < 150) >= 3
}

test "the lid's button, slider and keys agree" {
  tab = open_tab("/")
  tab.click("Lid on")
  expect tab.is_visible("Lid off") and tab.value("Lid angle") == "0"
  tab.type("Lid angle", "175")
  tab.press("e")
  expect tab.is_visible("Lid on") and tab.value("Lid angle") == "-175"
}

test "the lid's slider stays at either end" {
  tab = open_tab("/")
  for end in ["180", "-180"] {
    tab.type("Lid angle", end)
    expect tab.value("Lid angle") == end
  }
}

test "each slider keeps any value that it's set to" {
  set_time_limit(2m)
  tab = open_tab("/")
  for (slider, lowest, highest) in [("Flame", 0, 100), ("Lid angle", -180, 180)] {
    for value in lowest..=highest {
      tab.type(slider, "{value}")
      expect tab.value(slider) == "{value}"
    }
  }
}

test "the keys are enough to cook and serve a batch" {
  set_time_limit(12m)
  tab = open_kitchen()
  for key in ["n", "l"] { tab.press(key) }
  for _ in 0..8 {
    wait(3s)
    tab.press("s")
  }

  tab.press("p")
  expect becomes_true(13s, () => has_plates(tab))
  expect numbers_in(tab.texts(css(".results b")))[0] > 110
}

test "the help lists the keys" {
  tab = open_tab("/")
  tab.click("Help")
  expect tab.is_visible("Shake the pan") and tab.is_visible("Finish for me, or take it back")
  tab.click("Close")
  expect not tab.is_visible("Shake the pan")
}

test "the help describes each kind" {
  tab = open_tab("/")
  tab.click("Help")
  expect tab.texts(css(".kinds li")) == [
    "Yellow is the everyday kind, and likes a medium flame.",
    "Red bursts hotter and holds less moisture, so it needs a high flame.",
    "Purple bursts cooler and scorches sooner, so it needs a low flame.",
  ]
}

test "on a phone, the help opens at its top" {
  tab = open_tab("/")
  tab.resize(360, 640)
  tab.click("Help")
  wait(1s)
  expect tab.bounding_box(css("dialog h2")).y > 0.0
}

test "the help's Close button can be seen whole as soon as it opens" {
  (width, height) = each((960, 640), (390, 800), (844, 390))
  tab = open_tab("/")
  tab.resize(width, height)
  tab.click("Help")
  wait(1s)
  (close, dialog) = (tab.bounding_box("Close"), tab.bounding_box(css("dialog")))
  expect is_within(close, dialog) and dialog.y + dialog.height <= F64(height)
}

test "the batch doesn't cook while the help is open, or catch up afterward" {
  set_time_limit(12m)
  tab = open_kitchen()
  tab.click("Regular")
  tab.type("Flame", "60")
  tab.click("Lid on")
  wait(5s)
  tab.click("Help")
  before = counts(tab)
  wait(1m)
  expect counts(tab) == before and before[..5] == ["140", "0", "0", "140", "0"]
  tab.click("Close")
  wait(100ms)
  expect counts(tab)[4] == "0"
  wait(10s)
  expect numbers_in(counts(tab))[4] > 20
}

test "a pour waits for the help, and is scored once it has been closed" {
  set_time_limit(12m)
  tab = open_kitchen()
  start_cold_handful(tab)
  tab.click("Serve")
  expect becomes_true(5s, () => counts(tab)[1] != "0")
  tab.press("?")
  before = counts(tab)
  wait(20s)
  expect counts(tab) == before and before[0] != "0" and not has_plates(tab)
  tab.press("escape")
  expect becomes_true(12s, () => has_plates(tab))
  expect counts(tab)[..3] == ["0", "70", "0"]
  expect tab.texts(css(".results b")) == ["0", "0", "70"]
  expect tab.texts(css(".results .reasons")) == ["4 cracked, 66 needed longer"]
  expect tab.texts(css(".results .figures")) == ["66 wasted in 9.5 seconds."]
}

// Whether a row of the canvas crosses the pan, as it stands over the bowl at 960 by 640.
fn crosses_pan(tab: BrowserTab, row: F64) -> Bool {
  List
    .filled_by(40, k => tab.color_at(css("canvas"), 540.0 + 3.0 * F64(k), row))
    .any(color => color.r > 100 and color.r > color.g + 40)
}

test "the picture pulls back to show all of a served pan" {
  set_time_limit(6m)
  tab = open_kitchen(width: 960, height: 640)
  start_cold_handful(tab)
  tab.click("Serve")
  let_pass(tab, 4s)
  expect crosses_pan(tab, 200.0) and not crosses_pan(tab, 2.0)
}

test "the cook waits for the help, and isn't sent away by it" {
  set_time_limit(12m)
  tab = open_kitchen()
  wait(9s)
  tab.click("Help")
  before = counts(tab)
  wait(1m)
  expect counts(tab) == before
  tab.click("Close")
  expect tab.attribute("Auto", "aria-pressed") == "true"
  expect advice(tab).contains("The cook leaves the lid off.")
  wait(2s)
  expect numbers_in(counts(tab))[4] > numbers_in(before)[4]
}

test "a hand that's on the pan keeps hold through the help, unless it lets go there" {
  set_time_limit(6m)
  lets_go = each(false, true)
  tab = open_kitchen()
  drag(tab, vec2(-16, -30), vec2(-24, -30))
  tab.press("?")
  wait(1s)
  if lets_go { tab.pointer_up() }
  expect tab.is_visible("How to cook")
  tab.press("escape")
  wait(1s)
  expect tab.count(css("canvas.grabbing")) == (if lets_go { 0 } else { 1 })
  if not lets_go { tab.pointer_up() }
  expect tab.count(css("canvas.grabbing")) == 0
}

test "a scorching batch smokes, and is laid out on three plates, over counts that add up" {
  set_time_limit(24m)
  tab = open_kitchen()
  tab.type("Flame", "100")
  expect count_along(tab, vec2(-40, -48), vec2(-5, -48), is_smoky) == 0
  let_pass(tab, 22s)
  expect count_along(tab, vec2(-40, -48), vec2(-5, -48), is_smoky) >= 3
  tab.click("Serve")
  let_pass(tab, 15s)

  [pan, bowl, floor, scoop, popped] = numbers_in(counts(tab)) else panic("five")
  [perfect, scorched, stubborn] = numbers_in(tab.texts(css(".results b"))) else panic("three")
  expect pan == 0 and bowl + floor == scoop == 140 and bowl > floor > 0
  expect perfect + scorched + stubborn == bowl and perfect + scorched <= popped
  expect scoop - popped - floor <= stubborn <= scoop - popped
  expect tab.texts(css(".results li"))
    == ["{perfect} perfect", "{scorched} scorched", "{stubborn} stubborn"]
  expect tab.texts(css(".results .summary"))
    == ["Of 140 kernels, {bowl} reached the bowl and {floor} fell on the floor."]

  expect count_along(tab, vec2(-63, -35), vec2(-39, -35), is_popcorn) >= 4
  expect count_along(tab, vec2(-8, -35), vec2(8, -35), color => color.g < 130) >= 5
  expect count_along(tab, vec2(45, -35), vec2(57, -35), color => color.r > color.b + 30) >= 1
  expect is_red(color_at(tab, -72.3, -35))
  labels = tab.bounding_boxes(css(".results li"))
  for k, label in labels {
    expect (label.x + label.width / 2.0).is_near(pixel_of(tab, 51 * F32(k - 1), 0).0, 3.0)
  }

  tab.click("Pop another")
  expect not has_plates(tab)
}

test "the page says how much stayed in the pan when the bowl was too full" {
  set_time_limit(24m)
  tab = open_kitchen()
  serve_overfull_bowl(tab)
  [pan, bowl, floor, scoop, _] = numbers_in(counts(tab)) else panic("five")
  expect pan > 0 and bowl > 150 and pan + bowl + floor == scoop == 280
  expect numbers_in(tab.texts(css(".results b"))).sum() == bowl
  expect tab.texts(css(".results .summary")) == [
    "Of 280 kernels, {bowl} reached the bowl, {pan} stayed in the pan and {floor} fell on the floor.",
  ]
}

test "the cook works until a control is touched, and can be asked back" {
  tab = open_tab("/")
  expect advice(tab).contains("The cook leaves the lid off.")
  tab.click("Shake")
  expect advice(tab) == "In they go."
  tab.click("Auto")
  expect advice(tab).contains("The cook hopes the lid will hold.")
}

test "the advice doesn't wait to tell of a new batch, or of who's in charge" {
  set_time_limit(6m)
  tab = open_kitchen()
  tab.press("n")
  wait(500ms)
  tab.press("f")
  expect advice(tab) == "The cook is finishing your batch."
  wait(500ms)
  tab.press("n")
  expect advice(tab) == "In they go."
}

test "a line that comes up just before the help still has its two seconds afterward" {
  set_time_limit(12m)
  too_low = "The flame is too low. Turn it up before they dry out."
  tab = open_kitchen()
  tab.press("n")
  tab.type("Flame", "10")
  expect becomes_true(4s, () => advice(tab) == too_low)
  tab.type("Flame", "50")
  tab.click("Help")
  wait(1m)
  tab.click("Close")
  wait(1700ms)
  expect advice(tab) == too_low
  wait(400ms)
  expect advice(tab) == "The kernels redden as they store heat. Wait for it…"
}

test "once Auto is off the cook can be asked to finish, and its plates stay" {
  set_time_limit(24m)
  tab = open_kitchen()
  tab.press("f")
  expect tab.is_disabled(finish_for_me) and not is_finishing(tab)
  expect tab.attribute("Auto", "aria-pressed") == "true"
  drag(tab, vec2(-46, -64), vec2(-40, -64))
  tab.pointer_up()
  tab.press("f")
  expect is_finishing(tab) and tab.attribute("Auto", "aria-pressed") == "false"

  expect becomes_true(45s, () => not is_finishing(tab))
  expect tab.is_disabled(finish_for_me) and advice(tab) == "Into the bowl it goes."
  expect becomes_true(13s, () => has_plates(tab))
  tab.press("f")
  wait(1m)
  expect has_plates(tab) and tab.is_disabled(finish_for_me) and not is_finishing(tab)
}

test "a batch that the cook finishes for the person doesn't go in the book" {
  set_time_limit(12m)
  tab = open_kitchen()
  for button in ["Handful", "Red", finish_for_me] { tab.click(button) }
  expect becomes_true(58s, () => has_plates(tab))
  expect tab.texts(css(".standing")) == ["This was the cook's batch."]
  expect tab.stored(:local, "best-bowl/red/handful") is none

  // The keys still work, though the button that had the focus is disabled.
  tab.press("n")
  expect tab.is_enabled(finish_for_me) and not is_finishing(tab) and tab.value("Flame") == "60"
}

test "Shake, F, the button and the burner each take the batch back as the cook had it" {
  set_time_limit(12m)
  tab = open_kitchen()
  for key in ["2", "f"] { tab.press(key) }
  expect becomes_true(15s, () => counts(tab)[4] != "0")
  for way in ["Shake", "f", finish_for_me, "burner"] {
    expect is_finishing(tab)
    match way {
      "f" => tab.press("f")
      "burner" => {
        drag(tab, vec2(-16, -5), vec2(-12, -5))
        tab.pointer_up()
      }
      else => tab.click(way)
    }

    wait(500ms)
    expect not is_finishing(tab) and tab.value("Flame") == "85" and tab.is_visible("Lid off")
    tab.press("f")
  }
}

test "the cook finishes through a tap on a jar and a minute in the help, but not a new kind" {
  set_time_limit(12m)
  tab = open_kitchen()
  for key in ["3", "f"] { tab.press(key) }
  expect becomes_true(20s, () => counts(tab)[4] != "0")
  tap(tab, vec2(-0.5, -59))
  expect is_finishing(tab) and marked(tab) == ["Regular", "Purple"] and tab.value("Flame") == "40"

  tab.click("Help")
  before = counts(tab)
  wait(1m)
  tab.press("f")
  expect counts(tab) == before
  tab.click("Close")
  wait(2s)
  expect is_finishing(tab) and numbers_in(counts(tab))[4] > numbers_in(before)[4]

  tab.press("2")
  wait(1s)
  expect marked(tab) == ["Regular", "Red"] and counts(tab)[..5] == ["140", "0", "0", "140", "0"]
  expect not is_finishing(tab) and tab.value("Flame") == "60" and tab.is_visible("Lid on")
}

test "F takes the pan out of a hand, which can't then move it or take the batch back" {
  set_time_limit(6m)
  tab = open_kitchen()
  drag(tab, vec2(-16, -30), vec2(-26, -30))
  let_pass(tab, 1s)
  expect not is_copper(color_at(tab, 16, -39))
  tab.press("f")
  (x, y) = pixel_of(tab, -40, -30)
  tab.point_at(css("canvas"), x, y)
  let_pass(tab, 1s)
  tab.pointer_up()
  expect is_copper(color_at(tab, 16, -39)) and is_finishing(tab)
}

test "F works straight after a slider has been used" {
  tab = open_tab("/")
  tab.type("Flame", "100")
  tab.press_in("Flame", "f")
  expect is_finishing(tab) and tab.value("Flame") == "60"
}

test "holding F down asks just once" {
  tab = open_tab("/")
  tab.press("n")
  tab.key_down("f")
  tab.key_repeat("f")
  tab.key_up("f")
  expect is_finishing(tab)
}

test "the pan is taken by the main button, and not by the one that opens a menu" {
  tab = open_tab("/")
  tab.right_click(css("canvas"))
  expect tab.attribute("Auto", "aria-pressed") == "true"
  tab.click(css("canvas"))
  expect tab.attribute("Auto", "aria-pressed") == "false"
}

fn put_finger(tab: BrowserTab, finger: Int, at: Vec2) {
  (x, y) = pixel_of(tab, at.x, at.y)
  tab.finger_down(css("canvas"), x, y, finger: finger)
}

fn move_finger(tab: BrowserTab, finger: Int, to: Vec2) {
  (x, y) = pixel_of(tab, to.x, to.y)
  tab.finger_move(css("canvas"), x, y, finger: finger)
}

// Whether the right end of the pan's rim is drawn this far from its place on the stove.
fn is_pan_at(tab: BrowserTab, offset: F32) -> Bool {
  is_copper(color_at(tab, 16 + offset, -39)) and not is_copper(color_at(tab, 18 + offset, -39))
}

// A new batch on a touch screen, with a first finger holding the pan 10 units to the left.
fn open_with_finger_on_pan() -> BrowserTab {
  tab = open_kitchen(has_touch: true)
  tab.press("n")
  wait(4s)
  put_finger(tab, 1, vec2(-16, -30))
  move_finger(tab, 1, vec2(-26, -30))
  let_pass(tab, 1s)
  expect is_pan_at(tab, -10)
  tab
}

test "only the latest finger counts, and the one before it lets go of the pan" {
  set_time_limit(6m)
  tab = open_with_finger_on_pan()
  put_finger(tab, 2, vec2(-16, -5))
  move_finger(tab, 1, vec2(-32, -36))
  let_pass(tab, 1s)
  expect is_pan_at(tab, 0) and tab.value("Flame") == "60"
  tab.finger_up(finger: 1)
  move_finger(tab, 2, vec2(-16, -13))
  expect tab.value("Flame") == "80"
}

test "a touch that's cancelled lets go of the pan" {
  set_time_limit(6m)
  tab = open_with_finger_on_pan()
  tab.cancel_touch()
  let_pass(tab, 1s)
  expect is_pan_at(tab, 0) and counts(tab)[0] == "140"
}

test "a minute in a hidden tab neither cooks the batch nor adds to its time" {
  set_time_limit(12m)
  tab = open_kitchen()
  for key in ["n", "l"] { tab.press(key) }
  wait(5s)
  tab.hide()
  wait(1m)
  tab.show()
  wait(100ms)
  expect counts(tab)[..5] == ["140", "0", "0", "140", "0"]
  tab.press("p")
  expect becomes_true(13s, () => has_plates(tab))
  figures = tab.texts(css(".figures"))[0]
  expect figures.words().list()[3].to_float() is some(seconds) and 5.0 < seconds < 18.0
}

test "a batch waits while the GPU is lost, and is drawn again when it's back" {
  set_time_limit(6m)
  tab = open_kitchen()
  tab.click("Handful")
  let_pass(tab, 3s)
  tab.lose_gpu(missing_for: 3s)
  wait(500ms)
  before = counts(tab)
  wait(1s)
  expect counts(tab) == before
  let_pass(tab, 3s)
  expect counts(tab)[3] == "70"
  expect is_red(color_at(tab, 48, -18))
}

test "no order of clicks and keys upsets the page" { open_tab("/").run_random_steps(60) }

import random
import test_tabs { BrowserTab, becomes_true, css, open_blank_tab, open_tab, wait }
import ./looking { advice, color_at, is_finishing, let_pass, open_kitchen }

with test_tabs

// ## The keys

// How far to the right of the rail's middle the burner is drawn, going by its flame's blue root.
fn burner_offset(tab: BrowserTab) -> F32 {
  let_pass(tab, 1s)
  blue = List.filled_by(121, k => F32(k - 60) / 2).filter(offset => {
    color = color_at(tab, -16 + offset, -12)
    color.b > 200 and color.b > color.r + 50
  })

  (blue[0] + blue[blue.size - 1]) / 2
}

test "Q turns the lid a step, and A and D slide the burner as far as the end of its rail" {
  set_time_limit(6m)
  tab = open_kitchen()
  tab.press("n")
  expect tab.value("Lid angle") == "-20"
  tab.press("q")
  expect tab.value("Lid angle") == "-30"
  for _ in 0..6 { tab.press("a") }
  expect burner_offset(tab).is_near(-19, 0.4)
  for _ in 0..5 { tab.press("d") }
  expect burner_offset(tab).is_near(1, 0.4) and tab.value("Flame") == "60"
}

test "each repeat of a held L is a press" {
  tab = open_tab("/")
  tab.press("n")
  tab.key_down("l")
  expect tab.is_visible("Lid off")
  tab.key_repeat("l")
  expect tab.is_visible("Lid on")
  tab.key_repeat("l")
  expect tab.is_visible("Lid off")
}

// ## The sliders

// The point that's a share of the way along a slider.
fn along(tab: BrowserTab, slider: Str, share: F64) -> (F64, F64) {
  box = tab.bounding_box(slider)
  (box.width * share, box.height / 2.0)
}

fn press_on(tab: BrowserTab, slider: Str, share: F64) {
  (x, y) = along(tab, slider, share)
  tab.point_at(slider, x, y)
  tab.pointer_down()
}

test "a slider that's held through F shows the cook's setting, and the cook serves the batch" {
  set_time_limit(12m)
  (slider, setting) = each(("Flame", "85"), ("Lid angle", "0"))
  tab = open_kitchen()
  tab.press("2")
  wait(4s)
  press_on(tab, slider, 0.25)
  expect tab.value(slider) != setting
  tab.press("f")
  (x, y) = along(tab, slider, 0.25)
  for pixels in [1.0, 31.0] { tab.point_at(slider, x + pixels, y) }
  tab.pointer_up()
  wait(3s)
  expect is_finishing(tab) and tab.value(slider) == setting and tab.is_visible("Lid off")
  expect becomes_true(42s, () => not is_finishing(tab))
  expect advice(tab) == "Into the bowl it goes."
}

type Pointer = mouse | finger

fn Pointer.press(self, tab: BrowserTab, slider: Str, share: F64) {
  if self == :mouse { return press_on(tab, slider, share) }
  (x, y) = along(tab, slider, share)
  tab.finger_down(slider, x, y)
}

fn Pointer.move(self, tab: BrowserTab, slider: Str, share: F64) {
  (x, y) = along(tab, slider, share)
  if self == :mouse { tab.point_at(slider, x, y) } else { tab.finger_move(slider, x, y) }
}

fn Pointer.lift(self, tab: BrowserTab) {
  if self == :mouse { tab.pointer_up() } else { tab.finger_up() }
}

fn settings(tab: BrowserTab) -> List<Text> { [tab.value("Flame"), tab.value("Lid angle")] }

test "however a slider is held through F, it does nothing until it's let go, and then works as ever" {
  set_time_limit(6m)
  (slider, pointer) = (each("Flame", "Lid angle"), each(Pointer.all))
  tab = open_blank_tab()
  tab.add_touch_screen()
  tab.visit("/")
  expect tab.count(css("input")) == 2
  var rng = random.new(1)
  for (key, flame) in [("1", "60"), ("2", "85"), ("3", "40")] {
    for moves_first in [false, true] {
      tab.press(key)
      pointer.press(tab, slider, rng.float())
      if moves_first { pointer.move(tab, slider, rng.float()) }
      tab.press("f")
      for _ in 0..3 {
        pointer.move(tab, slider, rng.float())
        expect is_finishing(tab) and settings(tab) == [flame, "0"]
      }

      pointer.lift(tab)
      expect is_finishing(tab) and settings(tab) == [flame, "0"]

      // Taking the batch back mustn't end the drag that took it.
      pointer.press(tab, slider, 0.2)
      pointer.move(tab, slider, 0.1)
      expect not is_finishing(tab)
      pointer.move(tab, slider, 0.99)
      pointer.lift(tab)
      expect tab.value(slider) == (if slider == "Flame" { "100" } else { "180" })
    }
  }
}

test "after a slider was held through F, an arrow key takes the batch back from the cook's setting" {
  (slider, one_up) = each(("Flame", "86"), ("Lid angle", "1"))
  tab = open_tab("/")
  tab.press("2")
  press_on(tab, slider, 0.25)
  tab.press("f")
  if each(true, false) { tab.pointer_up() }
  tab.press("right")
  expect not is_finishing(tab) and tab.value(slider) == one_up
}

test "handing over doesn't give the focus to a slider that lost it when it was disabled" {
  set_time_limit(6m)
  tab = open_kitchen()
  tab.click("Handful")
  wait(4s)
  tab.press_in("Flame", "p")
  wait(1s)
  expect tab.is_disabled("Flame")
  tab.press("n")
  tab.click("Finish for me")
  expect is_finishing(tab) and tab.is_focused("Finish for me")
}

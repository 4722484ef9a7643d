import test_tabs { BrowserTab, becomes_true, css, open_blank_tab, open_tab, wait }
import ./app { is_finishing }
import ./looking { open_kitchen }

with test_tabs

// The point that's a share of the way along a slider.
fn along(tab: BrowserTab, slider: Str, share: F64) -> (F64, F64) {
  box = tab.bounding_box(slider)
  (box.width * share, box.height / 2.0)
}

fn press_on(tab: BrowserTab, slider: Str, share: F64) {
  (x, y) = along(tab, slider, share)
  tab.point_at(slider, x, y)
  tab.pointer_down()
}

test "a slider that's held through F shows the cook's setting, and the cook serves the batch" {
  set_time_limit(12m)
  (slider, setting) = each(("Flame", "85"), ("Lid angle", "0"))
  tab = open_kitchen()
  tab.press("2")
  wait(4s)
  press_on(tab, slider, 0.25)
  expect tab.value(slider) != setting
  tab.press("f")
  (x, y) = along(tab, slider, 0.25)
  for pixels in [1.0, 31.0] { tab.point_at(slider, x + pixels, y) }
  tab.pointer_up()
  wait(3s)
  expect is_finishing(tab) and tab.value(slider) == setting and tab.is_visible("Lid off")
  expect becomes_true(42s, () => not is_finishing(tab))
  expect tab.texts(css(".advice")) == ["Into the bowl it goes."]
}

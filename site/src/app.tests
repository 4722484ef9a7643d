import shading { vec2 }
import test_tabs { css, open_tab }
import ./looking {
  color_at, count_along, is_copper, is_golden, is_popcorn, is_red, let_pass, open_kitchen,
}

with test_tabs

test "golden kernels in a copper pan turn into white popcorn, beside a red bowl" {
  set_time_limit(3m)
  tab = open_kitchen()
  let_pass(tab, 4s)
  expect is_copper(color_at(tab, 16, -39))
  expect is_red(color_at(tab, 48, -18))
  expect count_along(tab, vec2(-30, -26.5), vec2(2, -26.5), is_golden) >= 6
  expect count_along(tab, vec2(-30, -32), vec2(2, -32), is_popcorn) == 0
  let_pass(tab, 16s)
  expect count_along(tab, vec2(-30, -32), vec2(2, -32), is_popcorn) >= 5
}

test "a browser without a GPU is told what it needs" {
  expect open_tab("/").texts(css("[role=alert]")) == ["This page needs a browser with WebGPU."]
}

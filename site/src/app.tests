import shading { vec2 }
import test_tabs { css, open_tab }
import ./looking {
  color_at, count_along, is_copper, is_golden, is_popcorn, is_red, is_steel, let_pass, open_kitchen,
}

with test_tabs

test "golden kernels pour from the scoop into a copper pan, and turn into popcorn" {
  set_time_limit(3m)
  tab = open_kitchen()
  expect count_along(tab, vec2(2, -55), vec2(14, -55), is_golden) >= 6
  let_pass(tab, 4s)
  expect count_along(tab, vec2(2, -55), vec2(14, -55), is_golden) == 0
  expect is_copper(color_at(tab, 16, -39))
  expect is_red(color_at(tab, 48, -18))
  expect count_along(tab, vec2(-30, -26.5), vec2(2, -26.5), is_golden) >= 6
  expect count_along(tab, vec2(-30, -32), vec2(2, -32), is_popcorn) == 0
  let_pass(tab, 16s)
  expect count_along(tab, vec2(-30, -32), vec2(2, -32), is_popcorn) >= 5
}

test "a browser without a GPU is told what it needs" {
  expect open_tab("/").texts(css("[role=alert]")) == ["This page needs a browser with WebGPU."]
}

test "the flame burns under the pan, in a cabin with a moonlit window" {
  set_time_limit(3m)
  tab = open_kitchen()
  (tip, root) = (color_at(tab, -16, -16), color_at(tab, -16, -12))
  expect tip.r > 240 and tip.g > 150 and tip.b < 150
  expect root.b > 200 and root.b > root.r + 50
  expect is_red(color_at(tab, -17.5, -4))

  (wall, floor, sky) = (color_at(tab, -30, -46), color_at(tab, 8, 4), color_at(tab, 35, -57))
  expect wall.g > wall.r + 20 and floor.r > floor.g + 20 and sky.b > sky.g + 20
  expect color_at(tab, 60, -60.5).g > 200
}

test "a mitt holds the lid beside the pan" {
  set_time_limit(3m)
  tab = open_kitchen()
  expect is_golden(color_at(tab, -51, -68))
  expect is_steel(color_at(tab, -13.5, -68.1))
}

// A dish that's 20 wide at its bottom, at (100, -10), and 40 wide at its rim, which is 10 higher.
fn dish(angle: F32 = 0) -> Vessel {
  Vessel.mirrored(Body { at: vec2(100, -10), angle }, [vec2(10, 0), vec2(20, -10)], 0)
}

test "a vessel holds what's between its walls, and a heap over its rim" {
  expect dish().holds(vec2(114, -15), 0) and dish().holds(vec2(86, -15), 0)
  expect not dish().holds(vec2(116, -15), 0) and not dish().holds(vec2(84, -15), 0)
  expect not dish().holds(vec2(100, -9), 5)
  expect dish().holds(vec2(100, -24), 5) and not dish().holds(vec2(100, -26), 5)
  expect not dish().holds(vec2(122, -24), 5)
}

test "a vessel is under what would fall on it, however it's turned" {
  expect dish().is_under(vec2(114, -15)) and dish().is_under(vec2(120.5, -90))
  expect not dish().is_under(vec2(116, -15)) and not dish().is_under(vec2(121, -90))
  expect dish(angle: 3.14).is_under(vec2(116, -5)) and not dish(angle: 3.14).is_under(vec2(114, -5))
  expect dish(angle: 1.57).is_under(vec2(105, 0)) and not dish(angle: 1.57).is_under(vec2(95, -40))
  expect not Vessel { ..dish(), is_solid: false }.is_under(vec2(100, -15))
}

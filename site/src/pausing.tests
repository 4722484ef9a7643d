// The world stands still while the help or the book is open.
import shading { vec2 }
import ./cooking { held_with_lid_on, on_pan, read_help, run }
import ./world { World, making }

test "a batch that's paused after every tick goes just the same, from scoop to tasting" {
  set_time_limit(2m)
  var steady = making(:forgetful)
  var interrupted = copy steady
  while steady.charge == :auto(:forgetful) {
    steady.tick()
    interrupted.tick()
    read_help(edit interrupted, 3, [:point(vec2(0, -30)), :move(:shake), :serve, :toggle_auto])
    expect interrupted.kitchen.pieces == steady.kitchen.pieces
    expect interrupted.kitchen.batch == steady.kitchen.batch
    expect interrupted.phase == steady.phase and interrupted.charge == steady.charge
  }
}

test "a hand can't drag the pan from behind the help, but it can keep hold or let go" {
  var world = held_with_lid_on(:handful)
  lets_go = each(false, true)
  world.handle(:point(on_pan - vec2(8, 0)))
  run(edit world, 1)
  before = copy world.kitchen.pan.vessel
  read_help(
    edit world,
    60,
    if lets_go { [:point(vec2(60, -30)), :release] } else { [:point(vec2(60, -30))] },
  )
  expect world.kitchen.pan.vessel == before
  run(edit world, 2)
  expect world.kitchen.pan.offset.x.is_near(if lets_go { 0 } else { -8 }, 0.01)
}

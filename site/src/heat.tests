import ./kind { Kind }

fn kernel_at(degrees: Int) -> Kernel {
  var kernel = Kernel(190 * degree, Kind.yellow.scorching(), 1000)
  _ = kernel.cook(degrees * degree - room_heat)
  kernel
}

test "what a hot kernel loses, the one that touches it gains" {
  kernels = [kernel_at(20), kernel_at(120), kernel_at(20)]
  var exchange = Exchange(kernels)
  exchange.between(0, 1)
  expect exchange.warmths() == [1300, -1300, 0]
}

test "the pan warms only what touches it, and the air cools" {
  kernels = [kernel_at(120), kernel_at(120)]
  var exchange = Exchange(kernels)
  exchange.with_pan(0, 220, false)
  exchange.with_air(1, room_heat)
  expect exchange.warmths() == [1700, -30]
}

test "a popped piece takes less from the pan, passes on less and cools faster than a kernel" {
  kernels = [kernel_at(220), kernel_at(220), kernel_at(220), kernel_at(120)]
  var exchange = Exchange(kernels)
  exchange.with_pan(0, 320, false)
  exchange.with_air(1, 120 * degree)
  exchange.between(2, 3)
  expect exchange.warmths() == [520, -120, -60, 60]
}

test "tumbling spares a popped piece most of the pan's heat, but a kernel none of it" {
  kernels = [kernel_at(220), kernel_at(120)]
  var exchange = Exchange(kernels)
  exchange.with_pan(0, 320, true)
  exchange.with_pan(1, 220, true)
  expect exchange.warmths() == [130, 1700]
}

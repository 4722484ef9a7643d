fn kernel_at(degrees: Int) -> Kernel {
  var kernel = Kernel(190 * degree, 1000)
  _ = kernel.cook(degrees * degree - room_heat)
  kernel
}

test "what a hot kernel loses, the one that touches it gains" {
  kernels = [kernel_at(20), kernel_at(120), kernel_at(20)]
  var exchange = Exchange(kernels)
  exchange.between(0, 1)
  expect exchange.warmths() == [1300, -1300, 0]
}

test "the pan warms only what touches it, and the air cools" {
  kernels = [kernel_at(120), kernel_at(120)]
  var exchange = Exchange(kernels)
  exchange.with_pan(0, 220, false)
  exchange.with_air(1, room_heat)
  expect exchange.warmths() == [1700, -30]
}

import ./kind { Kind }

fn fresh() -> Kernel { Kernel(180 * degree, Kind.yellow.scorching(), 10_000) }

fn hold(edit kernel: Kernel, ticks: Int) {
  for _ in 0..ticks { expect not kernel.cook(0) }
}

test "a kernel pops at its bursting heat, and not a thousandth of a degree sooner" {
  var kernel = fresh()
  expect not kernel.cook(160 * degree - 1)
  expect kernel.grade() == :stubborn
  expect kernel.cook(1)
  expect kernel.grade() == :perfect
}

test "cooling and heating a popped kernel doesn't pop it again" {
  var kernel = fresh()
  expect kernel.cook(170 * degree)
  expect not kernel.cook(-170 * degree)
  expect not kernel.cook(170 * degree)
}

test "a kernel that simmers dries out, and then no heat pops it" {
  var kernel = fresh()
  expect not kernel.cook(140 * degree)
  hold(edit kernel, 1248)
  expect kernel.moisture == 8
  hold(edit kernel, 1)
  expect not kernel.cook(most_heat)
  expect kernel.grade() == :stubborn
}

test "no moisture leaks until the kernel is above boiling" {
  var kernel = fresh()
  expect not kernel.cook(80 * degree)
  hold(edit kernel, 1000)
  expect kernel.moisture == 10_000
}

test "a popped piece scorches if it stays too hot" {
  var kernel = fresh()
  expect kernel.cook(220 * degree)
  hold(edit kernel, 99)
  expect kernel.grade() == :perfect
  hold(edit kernel, 1)
  expect kernel.grade() == :scorched
}

test "a purple piece scorches at a heat that leaves a yellow one perfect" {
  var purple = Kernel(140 * degree, Kind.purple.scorching(), 10_000), yellow = fresh()
  expect purple.cook(160 * degree) and yellow.cook(160 * degree)
  hold(edit purple, 9)
  expect purple.grade() == :perfect
  hold(edit purple, 1)
  hold(edit yellow, 1000)
  expect purple.grade() == :scorched and yellow.scorch == 0
}

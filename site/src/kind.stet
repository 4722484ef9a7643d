// The three kinds of corn.
import ./kernel { Scorching, degree }

pub table Kind | label: Str {
  yellow       | "Yellow"
  red          | "Red"
  purple       | "Purple"
}

// The range of heat at which its kernels burst.
pub table Kind.bursting_heats(self) -> (Int, Int) {
  :yellow => (160 * degree, 192 * degree)
  :red    => (185 * degree, 200 * degree)
  :purple => (135 * degree, 142 * degree)
}

// The range of moisture that a kernel starts with, if its hull is sound.
pub table Kind.moistures(self) -> (Int, Int) {
  :yellow or :purple => (8000, 16_000)
  :red               => (3000, 6000)
}

pub table Kind.scorching(self) -> Scorching {
  :yellow or :red => Scorching { heat: 200 * degree, pace: 1 }
  :purple         => Scorching { heat: 140 * degree, pace: 10 }
}

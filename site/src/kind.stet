// The three kinds of corn.
import ./kernel { Scorching, degree }

pub table Kind | label: Str {
  yellow       | "Yellow"
  red          | "Red"
  purple       | "Purple"
}

// The range of heat at which its kernels burst.
pub table Kind.bursting_heats(self) -> (Int, Int) {
  :yellow => (160 * degree, 192 * degree)
  :red    => (185 * degree, 200 * degree)
  :purple => (135 * degree, 142 * degree)
}

// The range of moisture that a kernel starts with, if its hull is sound.
pub table Kind.moistures(self) -> (Int, Int) {
  :yellow or :purple => (8000, 16_000)
  :red               => (3000, 6000)
}

pub table Kind.scorching(self) -> Scorching {
  :yellow or :red => Scorching { heat: 200 * degree, pace: 1 }
  :purple         => Scorching { heat: 140 * degree, pace: 10 }
}

// The flame that suits it, which the cook uses to finish a batch. A full flame is 1.
pub table Kind.best_flame(self) -> F32 {
  :yellow => 0.6
  :red    => 0.85
  :purple => 0.4
}

// Below this, much of a scoop dries out before it can pop, and the advice says so.
pub table Kind.lowest_flame(self) -> F32 {
  :yellow => 0.45
  :red    => 0.7
  :purple => 0.3
}

// What the help says after the kind's label.
pub table Kind.description(self) -> Str {
  :yellow => "is the everyday kind, and likes a medium flame."
  :red    => "bursts hotter and holds less moisture, so it needs a high flame."
  :purple => "bursts cooler and scorches sooner, so it needs a low flame."
}

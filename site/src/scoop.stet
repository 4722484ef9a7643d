// The scoop, which starts each batch by tipping its kernels into the pan, and then goes away.
import shading { Vec2, abs, smoothstep, sqrt, vec2 }
import ./physics/body { Body }
import ./physics/physics { tick_seconds }
import ./physics/vessel { Vessel, wall_radius }

const pouring_seconds: F32 = 3.4
const start = vec2(8, -58)
const spacing: F32 = 1.25

// The scoop is a square cup that just holds its kernels, in `columns` columns. `half` is half of
// its width.
pub type Scoop { pub vessel: Vessel, pub readonly half: F32, columns: Int, age: F32 = 0 }

pub fn Scoop.new(kernels: Size) -> Scoop {
  columns = sqrt(F32(kernels)).ceil().to_int_clamped(1, 1000)
  half = (F32(columns) + 0.5) * spacing / 2 + wall_radius
  vessel = Vessel.mirrored(Body { at: start }, [vec2(half, half), vec2(half, -half)], 0.1)
  Scoop { vessel, half, columns }
}

// Where a kernel starts. Every other row is shifted, so that they nest.
pub fn Scoop.slot(self, id: Int) -> Vec2 {
  (row, column) = (id / @columns, id % @columns)
  corner = start + vec2(-1, 1) * (@half - wall_radius)
  corner + vec2(F32(column) + F32(row % 2) / 2 + 0.5, -0.5 - F32(row) * 0.9) * spacing
}

pub fn Scoop.is_pouring(self) -> Bool { @age < pouring_seconds }

// Whether the scoop has kept pace with so many ticks, give or take the rounding of its age.
pub spec fn Scoop.has_kept_pace(self, ticks: Int) -> Bool {
  not @is_pouring() or (0 <= ticks < 4 * 60 and @age >= F32(ticks) / 64)
}

// Whether the cup, or its ear and the mitt that holds it, is over a point.
pub fn Scoop.covers(self, point: Vec2) -> Bool {
  local = @vessel.body.to_local(point)
  is_on_cup = max(abs(local.x), abs(local.y)) < @half + wall_radius
  is_on_ear = 0 < local.x - @half < 6.2 and abs(local.y) < @half / 2 + 0.7
  is_on_mitt = 1.6 < local.x - @half < 10.4 and -3.3 < local.y < 11.6
  @is_pouring() and (is_on_cup or is_on_ear or is_on_mitt)
}

pub fn Scoop.opacity(self) -> F32 { smoothstep(pouring_seconds, pouring_seconds - 0.5, @age) }

// Sets the scoop's velocity for the coming tick. The physics then moves it.
pub fn Scoop.steer(edit self) {
  claim every ticks in 0..4 * 60 {
    if (old self).has_kept_pace(ticks) { @has_kept_pace(ticks + 1) }
  }

  @age = min(@age + tick_seconds, pouring_seconds)
  @vessel.is_solid = @is_pouring()
  sweep = vec2(-17, 0) * smoothstep(0.5, 2.6, @age)
  leaving = vec2(10, -18) * smoothstep(2.6, pouring_seconds + 0.3, @age)
  @vessel.body.aim(start + sweep + leaving, -2.3 * smoothstep(0.2, 2.7, @age), tick_seconds)
}

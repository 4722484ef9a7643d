import shading { vec2 }

// Sends a ball at another that's at rest on its right, and returns the velocities of both.
fn collide(velocity: Vec2, gap: F32, friction: F32 = 0) -> (Vec2, Vec2) {
  balls: List<Body> = [
    Body { at: vec2(-1, 0), velocity, inverse_mass: 1 },
    Body { at: vec2(1, 0), inverse_mass: 1 },
  ]
  var solver = Solver(balls, 0.01, Memory())
  solver.add(0, 0, 1, Approach { at: Vec2.zero(), normal: vec2(-1, 0), gap }, friction)
  solver.settle()
  (solver.bodies[0].velocity, solver.bodies[1].velocity)
}

test "a slow ball shares its speed with the one that it meets" {
  expect collide(vec2(10, 0), 0) == (vec2(5, 0), vec2(5, 0))
}

test "a fast ball bounces, and no momentum is lost" {
  (first, second) = collide(vec2(100, 0), 0.5)
  expect first.x.is_near(35, 0.001) and second.x.is_near(65, 0.001)
}

test "balls that are parting, or won't meet in this step, are left alone" {
  expect collide(vec2(-10, 0), 0) == (vec2(-10, 0), Vec2.zero())
  expect collide(vec2(100, 0), 1.5) == (vec2(100, 0), Vec2.zero())
}

test "friction is limited by how hard the balls are pressed together" {
  expect collide(vec2(10, 20), 0, friction: 0.5) == (vec2(5, 17.5), vec2(5, 2.5))
}

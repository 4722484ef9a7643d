fn cup() -> Vessel {
  outline: List<Vec2> = [vec2(-12, -30), vec2(-10, 0), vec2(10, 0), vec2(12, -30)]
  Vessel { body: Body { at: vec2(0, -20) }, outline, friction: 0.3 }
}

fn run(edit pieces: [Piece], ticks: Int, is_shaken: Bool = false) -> List<Touch> {
  var physics = Physics(), vessels = [cup()], touches = List<Touch>()
  for _ in 0..ticks {
    if is_shaken {
      for edit piece in pieces { piece.looseness = 1 }
    }

    touches = physics.tick(edit pieces, edit vessels)
  }

  touches
}

// Forty popped pieces that have come to rest in the cup.
fn pile() -> List<Piece> {
  var pieces = List.filled_by(40, k => Piece(vec2(F32(k % 5) * 3.7 - 7.4, -24 - F32(k / 5) * 4), k))
  for edit piece in pieces { piece.open() }
  _ = run(edit pieces, 300)
  pieces
}

test "one kernel lands in the cup, and another beside it on the floor" {
  var pieces = [Piece(vec2(0, -60), 1), Piece(vec2(20, -60), 2)]
  touches = run(edit pieces, 180)
  expect touches == [Touch { piece: 0, other: :vessel(0) }, Touch { piece: 1, other: :floor }]
  expect pieces[0].body.at.y.is_near(-21.4, 0.05)
  expect pieces[1].body.at.y.is_near(-0.6, 0.05)
}

test "a kernel at top speed doesn't skip through a wall" {
  var pieces = [Piece(vec2(0, -25 - F32(each(0..10)) * 0.15), 1)]
  pieces[0].body.velocity = vec2(0, 1000)
  _ = run(edit pieces, 10)
  expect cup().holds(pieces[0].body.at, 0)
}

// The pieces start crammed into a corner of the cup, as they are when several pop at once.
test "however hard they're squeezed, pieces leave the cup only by its mouth" (
  crowd: [(u8, u8, Bool); 16],
) {
  var pieces = List<Piece>()
  for id, (across, up, is_popping) in crowd {
    var piece = Piece(vec2(-8.5 + F32(across) / 50, -21.4 - F32(up) / 70), id)
    if is_popping { piece.open() }
    pieces.push(piece)
  }

  var physics = Physics(), vessels = [cup()]
  for _ in 0..20 {
    before = copy pieces
    _ = physics.tick(edit pieces, edit vessels)
    expect has_kept_corn(cup(), before, cup(), pieces)
  }
}

// Whether no piece has got into or out of a vessel, other than over its rim.
pub fn has_kept_corn(was: Vessel, before: [Piece], now: Vessel, after: [Piece]) -> Bool {
  below_rim = now.outline[0].y + 1
  for id, piece in after {
    (from, to) = (before[id].body.at, piece.body.at)
    is_low = was.body.to_local(from).y > below_rim and now.body.to_local(to).y > below_rim
    if is_low and was.holds(from, 0) != now.holds(to, 0) { return false }
  }

  true
}

test "a pile of popped pieces stands still, and takes up many times the room of its kernels" {
  pieces = pile()
  expect pieces.all(piece => cup().holds(piece.body.at, 0) and piece.body.velocity.length() < 0.5)
  expect pieces.any(piece => piece.body.at.y < -33)
}

test "a kernel stays on top of a pile until it's shaken, and then sinks to the bottom" {
  var pieces = pile() + [Piece(vec2(0, -42), 99)]
  _ = run(edit pieces, 120)
  expect pieces[40].body.at.y < -31
  _ = run(edit pieces, 120, is_shaken: true)
  expect pieces[40].body.at.y > -22
}

test "a piece gets out from under a pile only if it leaps" {
  is_leaping = each(false, true)
  var pieces = pile().sorted_by(piece => (piece.body.at - vec2(0, -20)).length())
  pieces[0].body.velocity = vec2(0, -150)
  if is_leaping { pieces[0].leap_seconds = 0.12 }
  _ = run(edit pieces, 7)
  expect (pieces[0].body.at.y < -33) == is_leaping
}

test "a popped piece is lumpy, and falls more slowly than a kernel" {
  var pieces = [Piece(vec2(30, -200), 1), Piece(vec2(40, -200), each(2..10))]
  pieces[1].open()
  _ = run(edit pieces, 60)
  expect pieces[1].body.velocity.y < pieces[0].body.velocity.y * 0.7

  radii = [0, 1, 2].map(index => pieces[1].lobe(index).radius)
  expect radii.all(radius => radius > 0.7) and radii[0] != radii[1] and radii[1] != radii[2]
}

import random
import ./shapes

const width = 24

// All of the middles are inside, but for a few single ones and a few whole rows.
data Room { bounds: Window, outside: Set<[Int; 3]> }

fn any_room(edit rng: random.Rng) -> Room {
  (top, first) = (rng.between(-1, 9), rng.between(-1, 40))
  (bottom, last) = (top + rng.between(1, 90), first + rng.between(1, 16))
  var outside = Set<[Int; 3]>()
  for _ in 0..rng.below(12) {
    outside.add([rng.below(width), rng.between(top, bottom), rng.between(first, last)])
  }

  for _ in 0..rng.below(3) {
    start = rng.between(top, bottom)
    for y in start..=min(start + rng.below(6), bottom) {
      for layer in first..=last {
        for x in 0..width { outside.add([x, y, layer]) }
      }
    }
  }

  Room { bounds: Window { low: [0, top, first], high: [width - 1, bottom, last] }, outside }
}

fn Room.interior(self) -> Interior {
  var runs = List<Run>()
  for layer in @bounds.low[2]..=@bounds.high[2] {
    for y in @bounds.low[1]..=@bounds.high[1] {
      for x in 0..width {
        if @outside.has([x, y, layer]) { continue }
        runs.push(Run { span: Span { start: u32(x), end: u32(x + 1) }, y: i32(y), layer })
      }
    }
  }

  Interior(@bounds, runs)
}

fn Room.any_spot(self, edit rng: random.Rng) -> Spot {
  var spot = [0.0; 3]
  for axis in 0..3 {
    spot[axis] = F64(@bounds.low[axis]) + rng.float() * F64(@bounds.length(axis))
  }

  spot
}

fn Room.spot_near(self, edit rng: random.Rng, take spot: Spot) -> Spot {
  (other, share) = (@any_spot(edit rng), rng.float() / 20.0)
  for axis in 0..3 { spot[axis] += (other[axis] - spot[axis]) * share }
  spot
}

fn Room.is_clear_of(self, corners: [Spot; 3]) -> Bool {
  triangle = corners.map(([x, y, z]) => (x, y, z))
  not @outside.any(([x, y, z]) => shapes.meets_cube(triangle, (F64(x), F64(y), F64(z)), 1.0))
}

test "a triangle is surrounded just if no outside middle is within a step of it" (seed: u32) {
  set_time_limit(120s)
  var rng = random.new(seed)
  room = any_room(edit rng)
  var inside = room.interior()
  for _ in 0..20 {
    var corners = [room.any_spot(edit rng), room.any_spot(edit rng), room.any_spot(edit rng)]
    if rng.chance(0.5) { corners[1] = room.spot_near(edit rng, corners[0]) }
    expect inside.surrounds(corners) == room.is_clear_of(corners)

    // Neighbors are often rounded to the same corners, and must still get their own answers.
    for _ in 0..4 {
      var near = copy corners
      for edit spot in near { spot = room.spot_near(edit rng, spot) }
      expect inside.surrounds(near) == room.is_clear_of(near)
    }
  }
}

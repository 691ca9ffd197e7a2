// An own turn is a real turn whose angle is the distance. Neither equivalent poses nor turning both
// together changes it.

import math { pi }
import orientations { Rotation, Vector }
import random
import vectors { vec3 }
import ../samples {
  Sample, Shape, Solid, all_shapes, any_rotation, any_vector, generators_of, rounded, sample_from,
  sample_of, turn, x_axis, y_axis, z_axis,
}
import ./helpers { cone, cube, diagonal, expect_same, expect_turn, lump, pyramid, tied_turns }

test "a cube's boundary is the same however the pair is tilted" {
  (degrees, axis) = each((60.0, diagonal), (20.0, vec3(3.0, 2.0, 1.0)))
  tilt = turn(y_axis, each(0.0, 25.0))
  expect_turn(cube().least_own_turn(tilt, tilt.times(turn(axis, degrees))), degrees, axis)
}

test "a prism's turn is about its own x" {
  prism = sample_of(:solid(:hexagon_prism)).symmetry
  from = turn(z_axis, 10.0)
  expect_turn(prism.least_own_turn(from, from.times(turn(x_axis, 86.0))), 86.0, x_axis)
}

test "a cone and a rod turn about their own x" {
  rod = sample_of(:rod).symmetry
  expect_turn(cone().least_own_turn(turn(x_axis, 40.0), turn(x_axis, 70.0)), 30.0, x_axis)
  expect_turn(rod.least_own_turn(Rotation.identity(), turn(x_axis, 200.0)), 20.0, x_axis)
}

test "poses that look the same have no axis" {
  found = each(
    cube().least_own_turn(turn(z_axis, 1.0), turn(z_axis, 91.0)),
    cone().least_own_turn(Rotation.identity(), turn(z_axis, 70.0)),
  )

  expect found.axis is none and 0.0 <= found.angle < 1e-14
}

test "an axis is missing only if the angle is just rounding" {
  symmetry = each(lump(), cube(), cone())
  from = turn(diagonal, 33.0)
  angle = each(0.0, 9e-13, 1.1e-12, 1e-9)
  found = symmetry.least_own_turn(from, from.times(Rotation.from_axis_angle(y_axis, angle)))
  expect (found.angle - angle).abs() < 1e-15
  expect (found.axis is none) == (angle < 1e-12)
}

test "a turn that's only just the smaller wins, though its axis isn't the larger" {
  sides = each(6, 1000)
  half_step = F64(180).to_radians() / F64(sides)
  from = turn(diagonal, 33.0)
  (excess, wanted) = each((0.0, z_axis), (-1e-11, z_axis), (1e-11, -z_axis))
  to = from.times(Rotation.from_axis_angle(z_axis, half_step + excess))
  found = pyramid(sides).least_own_turn(from, to)
  expect found.axis is some(own) and (own - wanted).length() < 1e-12
}

// Returns the equivalents of `from` that a least turn could start from. A round object's is spun
// until the turn's axis lies along the hinge between the poses, if they have one.
fn starts_of(sample: Sample, from: Rotation, to: Rotation, axis: Vector) -> List<Rotation> {
  if sample.symmetry.rotations() is some(turns) { return turns.map(step => from.times(step)) }
  world_hinge = sample.symmetry.least_turn(from, to).axis() else panic("the poses differ")
  hinge = from.inverse().rotate(world_hinge)
  spin_axis = sample.turns[1].axis() else panic("it's a spin")
  spin = spin_axis.dot(axis.cross(hinge)).atan2(axis.dot(hinge))
  [from.times(Rotation.from_axis_angle(spin_axis, spin))]
}

fn expect_rules_hold(sample: Sample, from: Rotation, to: Rotation, edit rng: random.Rng) {
  symmetry = sample.symmetry
  found = symmetry.least_own_turn(from, to)
  expect found.angle == symmetry.distance(from, to) and 0.0 <= found.angle <= pi
  expect (found.axis is none) == (found.angle <= 1e-12)
  if found.axis is some(axis) {
    expect (axis.length() - 1.0).abs() < 1e-15
    own = Rotation.from_axis_angle(axis, found.angle)
    expect starts_of(sample, from, to, axis).any(start => {
      symmetry.distance(start, from) < 1e-13 and symmetry.distance(start.times(own), to) < 1e-12
    })
  }

  tilt = any_rotation(edit rng)
  expect_same(symmetry.least_own_turn(tilt.times(from), tilt.times(to)), found)

  other_from = sample.any_equivalent(from, edit rng)
  expect_same(symmetry.least_own_turn(other_from, sample.any_equivalent(to, edit rng)), found)
}

test "an own turn is real, and neither a tilt nor an equivalent changes it" (
  shape: Shape,
  seed: u32,
) {
  var rng = random.new(seed)
  sample = sample_of(shape, any_rotation(edit rng))
  expect_rules_hold(sample, any_rotation(edit rng), any_rotation(edit rng), edit rng)
}

test "an own turn's rules hold at ties" {
  sample = sample_of(each(all_shapes()))
  var rng = random.new(1)
  for tied in tied_turns() {
    from = any_rotation(edit rng)
    expect_rules_hold(sample, from, from.times(tied), edit rng)
  }
}

test "an own turn's rules hold at ties that rounded generators have tilted" {
  var rng = random.new(1)
  generators = generators_of(each(Solid.all)).map(exact => rounded(exact, :worst, edit rng))
  sample = sample_from(generators)
  for tied in tied_turns() {
    from = any_rotation(edit rng)
    expect_rules_hold(sample, from, from.times(tied), edit rng)
  }
}

test "an own turn's rules hold just short of a half turn, and just past no turn" {
  sample = sample_of(each(all_shapes()))
  var rng = random.new(1)
  for digits in 1..=10 {
    small = F64(0.1).powi(digits)
    for axis in [x_axis, -z_axis, vec3(-1.0, 1.0, 0.0), any_vector(edit rng)] {
      from = any_rotation(edit rng)
      for angle in [small, pi - small] {
        expect_rules_hold(sample, from, from.times(Rotation.from_axis_angle(axis, angle)), edit rng)
      }
    }
  }
}

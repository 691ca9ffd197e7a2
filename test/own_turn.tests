// Least turns in the object's own axes whose answers are known.

import orientations { OwnTurn, Rotation, Symmetry, Vector }
import vectors { vec3 }
import ./samples { sample_of, turn, x_axis, y_axis, z_axis }

const diagonal: Vector = vec3(1.0, 1.0, 1.0)

fn cube() -> Symmetry { sample_of(:solid(:cube)).symmetry }
fn lump() -> Symmetry { sample_of(:solid(:lump)).symmetry }
fn cone() -> Symmetry { sample_of(:cone).symmetry }
fn pyramid(sides: Int) -> Symmetry { Symmetry.generated_by([turn(z_axis, 360.0 / F64(sides))]) }

// The wanted axis may have any length.
fn expect_turn(found: OwnTurn, degrees: F64, axis: Vector) {
  expect (found.angle - degrees.to_radians()).abs() < 1e-13
  expect found.axis is some(own) and (own - axis / axis.length()).length() < 1e-13
}

test "a cube's boundary is the same however the pair is tilted" {
  (degrees, axis) = each((60.0, diagonal), (20.0, vec3(3.0, 2.0, 1.0)))
  tilt = turn(y_axis, each(0.0, 25.0))
  expect_turn(cube().least_own_turn(tilt, tilt.times(turn(axis, degrees))), degrees, axis)
}

test "with no symmetry, swapping the poses reverses the axis" {
  from = turn(z_axis, 90.0)
  to = turn(y_axis, 20.0).times(from)
  expect_turn(lump().least_own_turn(from, to), 20.0, x_axis)
  expect_turn(lump().least_own_turn(to, from), 20.0, -x_axis)
}

test "for a cube, swapping the poses turns (3, 2, 1) into (3, 2, -1)" {
  found = cube().least_own_turn(turn(vec3(3.0, 2.0, 1.0), 20.0), Rotation.identity())
  expect_turn(found, 20.0, vec3(3.0, 2.0, -1.0))
  expect found.axis is some(own) and own.map(part => part.round_to(3)) == vec3(0.802, 0.535, -0.267)
}

test "a pyramid turns the shorter way, and a tie goes to the larger z" {
  expect_turn(pyramid(6).least_own_turn(Rotation.identity(), turn(z_axis, 50.0)), 10.0, -z_axis)
  tied = turn(z_axis, each(30.0, -30.0))
  expect_turn(pyramid(6).least_own_turn(Rotation.identity(), tied), 30.0, z_axis)
}

test "a prism's turn is about its own x" {
  prism = sample_of(:solid(:hexagon_prism)).symmetry
  from = turn(z_axis, 10.0)
  expect_turn(prism.least_own_turn(from, from.times(turn(x_axis, 86.0))), 86.0, x_axis)
}

test "a cone and a rod turn about their own x" {
  rod = sample_of(:rod).symmetry
  expect_turn(cone().least_own_turn(turn(x_axis, 40.0), turn(x_axis, 70.0)), 30.0, x_axis)
  expect_turn(rod.least_own_turn(Rotation.identity(), turn(x_axis, 200.0)), 20.0, x_axis)
}

test "poses that look the same have no axis" {
  found = each(
    cube().least_own_turn(turn(z_axis, 1.0), turn(z_axis, 91.0)),
    cone().least_own_turn(Rotation.identity(), turn(z_axis, 70.0)),
  )

  expect found.axis is none and 0.0 <= found.angle < 1e-14
}

test "a half turn's axis points toward the larger x, then y, then z" {
  axis = each(x_axis, y_axis, z_axis, vec3(1.0, -2.0, -3.0), vec3(0.0, 1.0, -2.0))
  to = turn(axis * each(1.0, -1.0), 180.0)
  expect_turn(lump().least_own_turn(Rotation.identity(), to), 180.0, axis)
}

test "the turn may start from an equivalent of the first pose" {
  upright = Rotation.identity()
  found = cube().least_own_turn(upright, turn(vec3(-1.0, 2.0, 3.0), 20.0))
  expect_turn(found, 20.0, vec3(3.0, 2.0, 1.0))

  // No turn of a cube mirrors it, so this is another kind of boundary.
  mirrored = cube().least_own_turn(upright, turn(vec3(1.0, 2.0, 3.0), 20.0))
  expect_turn(mirrored, 20.0, vec3(3.0, 2.0, -1.0))
}

test "a round object's axis is the direction square to it with the largest x, then y" {
  (round_axis, wanted) =
    each((z_axis, x_axis), (-x_axis, y_axis), (diagonal, vec3(2.0, -1.0, -1.0)))

  degrees = each(30.0, 90.0, 180.0)
  to = turn(round_axis.cross(vec3(1.0, -2.0, 5.0)), degrees)
  found = Symmetry.round(round_axis, :different).least_own_turn(Rotation.identity(), to)
  expect_turn(found, degrees, wanted)
}

test "an axis is missing only if the angle is just rounding" {
  symmetry = each(lump(), cube(), cone())
  from = turn(diagonal, 33.0)
  angle = each(0.0, 9e-13, 1.1e-12, 1e-9)
  found = symmetry.least_own_turn(from, from.times(Rotation.from_axis_angle(y_axis, angle)))
  expect (found.angle - angle).abs() < 1e-15
  expect (found.axis is none) == (angle < 1e-12)
}

test "a pyramid that's upside down turns about the nearest to x of the axes that would do it" {
  // Those are 180° / sides apart.
  (sides, wanted) = each((3, -10.0), (4, 5.0), (7, 50.0 - 360.0 / 7.0), (1000, -0.04))
  from = turn(diagonal, 33.0)
  to = from.times(turn(turn(z_axis, 50.0).rotate(x_axis), 180.0))
  expect_turn(pyramid(sides).least_own_turn(from, to), 180.0, turn(z_axis, wanted).rotate(x_axis))
}

test "a turn that's only just the smaller wins, though its axis isn't the larger" {
  sides = each(6, 1000)
  half_step = F64(180).to_radians() / F64(sides)
  from = turn(diagonal, 33.0)
  (excess, wanted) = each((0.0, z_axis), (-1e-11, z_axis), (1e-11, -z_axis))
  to = from.times(Rotation.from_axis_angle(z_axis, half_step + excess))
  found = pyramid(sides).least_own_turn(from, to)
  expect found.axis is some(own) and (own - wanted).length() < 1e-12
}

test "rounding doesn't choose a tiny turn's axis" {
  (symmetry, axis, wanted) = each(
    (cube(), vec3(-1.0, 2.0, 3.0), vec3(3.0, 2.0, 1.0)),
    (sample_of(:solid(:hexagon_prism)).symmetry, -z_axis, z_axis),
  )

  from = turn(diagonal, each(0.0, 33.0, 170.0))
  angle = each(1e-4, 1e-7, 1e-10)
  found = symmetry.least_own_turn(from, from.times(Rotation.from_axis_angle(axis, angle)))
  expect found.axis is some(own) and (own - wanted / wanted.length()).length() < 1e-14 / angle
}

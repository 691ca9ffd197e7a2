// Of the axes that a symmetry allows, the one with the largest x, then y, then z is chosen. The
// plain version here tries every pair of equivalents.

import math { pi }
import orientations { OwnTurn, Rotation, Symmetry }
import random
import vectors { vec3 }
import ../samples {
  Sample, Solid, any_rotation, any_vector, sample_of, turn, x_axis, y_axis, z_axis,
}
import ./helpers { cube, diagonal, expect_same, expect_turn, lump, pyramid, tied_turns }

test "with no symmetry, swapping the poses reverses the axis" {
  from = turn(z_axis, 90.0)
  to = turn(y_axis, 20.0).times(from)
  expect_turn(lump().least_own_turn(from, to), 20.0, x_axis)
  expect_turn(lump().least_own_turn(to, from), 20.0, -x_axis)
}

test "for a cube, swapping the poses turns (3, 2, 1) into (3, 2, -1)" {
  found = cube().least_own_turn(turn(vec3(3.0, 2.0, 1.0), 20.0), Rotation.identity())
  expect_turn(found, 20.0, vec3(3.0, 2.0, -1.0))
  expect found.axis is some(own) and own.map(part => part.round_to(3)) == vec3(0.802, 0.535, -0.267)
}

test "a pyramid turns the shorter way, and a tie goes to the larger z" {
  expect_turn(pyramid(6).least_own_turn(Rotation.identity(), turn(z_axis, 50.0)), 10.0, -z_axis)
  tied = turn(z_axis, each(30.0, -30.0))
  expect_turn(pyramid(6).least_own_turn(Rotation.identity(), tied), 30.0, z_axis)
}

test "a half turn's axis points toward the larger x, then y, then z" {
  axis = each(x_axis, y_axis, z_axis, vec3(1.0, -2.0, -3.0), vec3(0.0, 1.0, -2.0))
  to = turn(axis * each(1.0, -1.0), 180.0)
  expect_turn(lump().least_own_turn(Rotation.identity(), to), 180.0, axis)
}

test "the turn may start from an equivalent of the first pose" {
  upright = Rotation.identity()
  found = cube().least_own_turn(upright, turn(vec3(-1.0, 2.0, 3.0), 20.0))
  expect_turn(found, 20.0, vec3(3.0, 2.0, 1.0))

  // No turn of a cube mirrors it, so this is another kind of boundary.
  mirrored = cube().least_own_turn(upright, turn(vec3(1.0, 2.0, 3.0), 20.0))
  expect_turn(mirrored, 20.0, vec3(3.0, 2.0, -1.0))
}

test "a round object's axis is the direction square to it with the largest x, then y" {
  (round_axis, wanted) =
    each((z_axis, x_axis), (-x_axis, y_axis), (diagonal, vec3(2.0, -1.0, -1.0)))

  degrees = each(30.0, 90.0, 180.0)
  to = turn(round_axis.cross(vec3(1.0, -2.0, 5.0)), degrees)
  found = Symmetry.round(round_axis, :different).least_own_turn(Rotation.identity(), to)
  expect_turn(found, degrees, wanted)
}

test "a pyramid that's upside down turns about the nearest to x of the axes that would do it" {
  // Those are 180° / sides apart.
  (sides, wanted) = each((3, -10.0), (4, 5.0), (7, 50.0 - 360.0 / 7.0), (1000, -0.04))
  from = turn(diagonal, 33.0)
  to = from.times(turn(turn(z_axis, 50.0).rotate(x_axis), 180.0))
  expect_turn(pyramid(sides).least_own_turn(from, to), 180.0, turn(z_axis, wanted).rotate(x_axis))
}

test "rounding doesn't choose a tiny turn's axis" {
  (symmetry, axis, wanted) = each(
    (cube(), vec3(-1.0, 2.0, 3.0), vec3(3.0, 2.0, 1.0)),
    (sample_of(:solid(:hexagon_prism)).symmetry, -z_axis, z_axis),
  )

  from = turn(diagonal, each(0.0, 33.0, 170.0))
  angle = each(1e-4, 1e-7, 1e-10)
  found = symmetry.least_own_turn(from, from.times(Rotation.from_axis_angle(axis, angle)))
  expect found.axis is some(own) and (own - wanted / wanted.length()).length() < 1e-14 / angle
}

fn plain_own_turn(sample: Sample, from: Rotation, to: Rotation) -> OwnTurn {
  between = sample.turns.flat_map(first => {
    sample.turns.map(second => from.times(first).inverse().times(to.times(second)))
  })

  angle = between.map(each_one => each_one.angle()).min() else panic("there's the identity")
  if angle <= 1e-12 { return OwnTurn { angle, axis: none } }
  least = between.filter(each_one => each_one.angle() <= angle + 1e-12)
  var axes = least.filter_map(each_one => each_one.axis())
  if angle >= pi - 1e-12 { axes += axes.map(axis => -axis) }
  for direction in [x_axis, y_axis, z_axis] {
    largest = axes.map(axis => axis.dot(direction)).max() else panic("the largest was kept")
    axes.retain(axis => axis.dot(direction) >= largest - 1e-10)
  }

  OwnTurn { angle, axis: axes[0] }
}

test "an own turn is the one that trying every pair of equivalents finds" (
  solid: Solid,
  seed: u32,
) {
  var rng = random.new(seed)
  sample = sample_of(:solid(solid), any_rotation(edit rng))
  (from, to) = (any_rotation(edit rng), any_rotation(edit rng))
  expect_same(sample.symmetry.least_own_turn(from, to), plain_own_turn(sample, from, to))
}

test "own turns that tie are chosen as the plain version does" {
  sample = sample_of(:solid(each(Solid.all)))
  var rng = random.new(1)
  for tied in tied_turns() {
    from = any_rotation(edit rng)
    to = from.times(tied)
    expect_same(sample.symmetry.least_own_turn(from, to), plain_own_turn(sample, from, to))
  }
}

test "with exact generators, an x that's only just the larger wins" {
  sample = sample_of(:solid(each(Solid.hexagon_prism, Solid.gear)))
  half_step = 360.0 / F64(sample.turns.size)
  axis = turn(z_axis, half_step + each(1e-6, -1e-6)).rotate(vec3(1.0, 0.0, each(0.02, -0.02)))
  (from, to) = (Rotation.identity(), turn(axis, 20.0))
  expect_same(sample.symmetry.least_own_turn(from, to), plain_own_turn(sample, from, to))
}

test "a round object's own turn is like that of a gear with very fine teeth" (seed: u32) {
  var rng = random.new(seed)
  round_axis = any_vector(edit rng)
  (from, to) = (any_rotation(edit rng), any_rotation(edit rng))
  pin = Symmetry.round(round_axis, :different).least_own_turn(from, to)
  gear = Symmetry.generated_by([turn(round_axis, 1.0)]).least_own_turn(from, to)
  expect pin.axis is some(first)
    and gear.axis is some(second)
    and (first - second).length() * pin.angle < F64(3).to_radians()
}

// A distance is the smallest angle between any equivalents of two poses.

import orientations { Ends, Rotation, Symmetry }
import random
import vectors { vec3 }
import ./samples { Sample, Shape, Solid, any_rotation, sample_of, turn, x_axis, y_axis, z_axis }

// The textbook angle between two matrices, from the trace. It's only good to about 1e-7.
fn plain_angle(a: Rotation, b: Rotation) -> F64 {
  (left, right) = (a.matrix(), b.matrix())
  var trace = 0.0
  for row in 0..3 {
    for column in 0..3 { trace += left[row][column] * right[row][column] }
  }

  ((trace - 1.0) / 2.0).clamp(-1.0, 1.0).acos()
}

fn plain_distance(sample: Sample, a: Rotation, b: Rotation) -> F64 {
  var least = F64.infinity()
  for first in sample.turns {
    for second in sample.turns {
      least = min(least, plain_angle(a.times(first), b.times(second)))
    }
  }

  least
}

fn degrees_apart(solid: Solid, a: Rotation, b: Rotation) -> F64 {
  sample_of(:solid(solid)).symmetry.distance(a, b).to_degrees().round_to(9)
}

test "cubes, prisms and lumps have their known distances" {
  upright = Rotation.identity()
  expect degrees_apart(:cube, upright, turn(z_axis, 90.0)) == 0.0
  expect degrees_apart(:cube, turn(x_axis, 2.0), turn(x_axis, 89.0)) == 3.0
  expect degrees_apart(:cube, upright, turn(vec3(1.0, 1.0, 1.0), 60.0)) == 60.0
  expect degrees_apart(:hexagon_prism, upright, turn(z_axis, 50.0)) == 10.0
  expect degrees_apart(:hexagon_prism, upright, turn(y_axis, 50.0)) == 50.0
  expect degrees_apart(:lump, turn(z_axis, 170.0), turn(z_axis, -170.0)) == 20.0

  // Mackenzie's largest misorientation of two cubes.
  farthest = turn(vec3(1.0, 1.0, F64(2).sqrt() - 1.0), 62.7994296198)
  expect (degrees_apart(:cube, upright, farthest) - 62.7994296198).abs() < 1e-8
}

test "the symmetry is in the object's axes, and not the world's" {
  lying = turn(x_axis, 90.0)
  expect degrees_apart(:propeller, lying, lying.times(turn(z_axis, 120.0))) == 0.0
  expect degrees_apart(:propeller, lying, turn(z_axis, 120.0).times(lying)) == 120.0
}

test "a tiny distance keeps its digits" {
  expect degrees_apart(:cube, turn(z_axis, 30.0), turn(z_axis, 120.00000001)) == 1e-8
}

test "a distance is the least angle between any equivalents" (solid: Solid, seed: u32) {
  var rng = random.new(seed)
  sample = sample_of(:solid(solid), any_rotation(edit rng))
  (a, b) = (any_rotation(edit rng), any_rotation(edit rng))
  expect (sample.symmetry.distance(a, b) - plain_distance(sample, a, b)).abs() < 1e-7
}

test "no detour is shorter than the distance" (shape: Shape, seed: u32) {
  var rng = random.new(seed)
  symmetry = sample_of(shape).symmetry
  (a, b, c) = (any_rotation(edit rng), any_rotation(edit rng), any_rotation(edit rng))
  expect symmetry.distance(a, c) <= symmetry.distance(a, b) + symmetry.distance(b, c) + 1e-13
}

test "equivalents agree near the seam of the finest symmetry that's allowed by default" {
  var rng = random.new(1)
  gear = Symmetry.generated_by([turn(z_axis, 0.36)])
  turns = gear.rotations() else panic("generators give a list")
  for offset in -20..=20 {
    start = any_rotation(edit rng)
    half_step = F64(0.18).to_radians()
    near_seam = start.times(Rotation.from_axis_angle(z_axis, half_step + 1e-13 * F64(offset)))
    distance = gear.distance(start, near_seam.times(turns[rng.below(turns.size)]))
    expect (distance - (half_step - 1e-13 * F64(offset.abs()))).abs() < 1e-12
  }
}

fn degrees_from_upright(ends: Ends, pose: Rotation) -> F64 {
  Symmetry.round(z_axis * 3.0, ends).distance(Rotation.identity(), pose).to_degrees().round_to(9)
}

test "only the tilt of a round axis counts" {
  spin = turn(z_axis, each(0.0, 17.3, 180.0))
  expect degrees_from_upright(each(Ends.all), spin) == 0.0
  expect degrees_from_upright(each(Ends.all), turn(x_axis, 25.0).times(spin)) == 25.0
}

test "a rod looks the same end over end, and a cone doesn't" {
  expect degrees_from_upright(:alike, turn(x_axis, 170.0)) == 10.0
  expect degrees_from_upright(:different, turn(x_axis, 170.0)) == 170.0
}

test "a round object is like a gear with very fine teeth" {
  ends = each(Ends.all)
  flips: List<Rotation> = if ends is :alike { [turn(x_axis, 180.0)] } else { [] }
  gear = Symmetry.generated_by(flips + [turn(z_axis, 1.0)])
  pin = Symmetry.round(z_axis, ends)
  var rng = random.new(1)
  for _ in 0..200 {
    (a, b) = (any_rotation(edit rng), any_rotation(edit rng))
    excess = gear.distance(a, b) - pin.distance(a, b)
    expect -1e-13 <= excess <= F64(0.5).to_radians()
  }
}

import math { pi }
import orientations { Ends, Rotation, Symmetry }
import random
import vectors { vec3 }
import ./samples { any_rotation, any_vector, is_same, turn, x_axis, y_axis, z_axis }

fn degrees_from_upright(ends: Ends, pose: Rotation) -> F64 {
  Symmetry.round(z_axis * 3.0, ends).distance(Rotation.identity(), pose).to_degrees().round_to(9)
}

test "only the tilt of a round axis counts" {
  spin = turn(z_axis, each(0.0, 17.3, 180.0))
  expect degrees_from_upright(each(Ends.all), spin) == 0.0
  expect degrees_from_upright(each(Ends.all), turn(x_axis, 25.0).times(spin)) == 25.0
}

test "a rod looks the same end over end, and a cone doesn't" {
  expect degrees_from_upright(:alike, turn(x_axis, 170.0)) == 10.0
  expect degrees_from_upright(:different, turn(x_axis, 170.0)) == 170.0
}

test "a round axis has no list of rotations" {
  expect Symmetry.round(z_axis, each(Ends.all)).rotations() is none
}

test "a round axis needs a direction" {
  expect Symmetry.round(vec3(0.0, 0.0, 0.0), :alike) fails :zero_length
  expect Symmetry.round(vec3(0.0, F64.nan(), 1.0), :alike) fails :not_finite
}

test "a round axis may have any finite length" (x: F64, y: F64, z: F64) {
  axis = vec3(x, y, z)
  if axis.is_finite() and axis.max_abs_component() > 0.0 {
    expect Symmetry.round(axis, :alike) succeeds
  }
}

test "a round object is like a gear with very fine teeth" {
  ends = each(Ends.all)
  flips: List<Rotation> = if ends is :alike { [turn(x_axis, 180.0)] } else { [] }
  gear = Symmetry.generated_by(flips + [turn(z_axis, 1.0)])
  pin = Symmetry.round(z_axis, ends)
  var rng = random.new(1)
  for _ in 0..200 {
    (a, b) = (any_rotation(edit rng), any_rotation(edit rng))
    excess = gear.distance(a, b) - pin.distance(a, b)
    expect -1e-13 <= excess <= F64(0.5).to_radians()
  }
}

test "an upside-down cone has one standard, however it was turned over" {
  cone = Symmetry.round(z_axis, :different)
  over = turn(each(x_axis, y_axis, vec3(-1.0, 2.0, 0.0)), 180.0)
  expect is_same(cone.standard(over), turn(x_axis, 180.0))

  sideways_cone = Symmetry.round(x_axis, :different)
  expect is_same(sideways_cone.standard(turn(z_axis, 180.0)), turn(y_axis, 180.0))
}

test "the least turn is right for a cone that's all but upside down" (seed: u32) {
  var rng = random.new(seed)
  axis = any_vector(edit rng)
  cone = Symmetry.round(axis, :different)
  from = any_rotation(edit rng)
  for digits in 1..=17 {
    angle = pi - F64(0.1).powi(digits)
    to = from.times(Rotation.from_axis_angle(axis.cross(any_vector(edit rng)), angle))
    least = cone.least_turn(from, to)
    expect cone.distance(least.times(from), to) < 2e-12
    expect (least.angle() - angle).abs() < 2e-12
  }
}

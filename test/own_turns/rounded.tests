// Rounded generators give the exact ones' axis, as README.md promises.

import orientations { Rotation, Symmetry, Vector }
import random
import vectors { vec3 }
import ../samples {
  Rounding, Solid, any_rotation, generators_of, quaternion, rounded, sample_of, tilted, turn,
  x_axis, y_axis, z_axis,
}

// Returns the axis from no turn to 20° about (6, 1, 2), to three places.
fn example_axis(generators: [Rotation]) -> Vector {
  to = turn(vec3(6.0, 1.0, 2.0), 20.0)
  found = Symmetry.generated_by(generators).least_own_turn(Rotation.identity(), to)
  expect found.angle.to_degrees().round_to(9) == 20.0
  (found.axis else panic("the poses differ")).map(part => part.round_to(3))
}

// A six-sided prism whose half turn's axis is some way from x.
fn prism_spun_by(radians: F64) -> List<Rotation> {
  [turn(z_axis, 60.0), turn(vec3(radians.cos(), radians.sin(), 0.0), 180.0)]
}

test "six-place generators don't flip an axis" {
  flip = quaternion(0.0, 0.866025, 0.5, 0.0)
  generators: List<Rotation> = each(
    [turn(z_axis, 60.0), turn(x_axis, 180.0)],
    [quaternion(0.866025, 0.0, 0.0, 0.5), flip],
    [flip, quaternion(0.0, 1.0, 0.0, 0.0)],
    [quaternion(0.809017, 0.0, 0.309017, 0.5), quaternion(0.5, 0.5, 0.5, 0.5)],
  )

  expect example_axis(generators) == vec3(0.937, 0.156, 0.312)
}

test "a tilt that's plainly meant is kept" {
  expect example_axis(prism_spun_by(F64(1).to_radians())) == vec3(0.942, -0.123, -0.312)
}

test "a tilt is put down to rounding as far as README.md says, and no further" {
  sign = each(1.0, -1.0)
  expect example_axis(prism_spun_by(sign * 0.00049)).z == 0.312
  expect example_axis(prism_spun_by(sign * 0.00051)).z == -sign * 0.312
}

// One object's symmetry, from exact generators and from rounded ones. `error` is the most that
// rounding moves its axes, in radians, and is larger for a finer one.
data Versions { exact: Symmetry, rough: Symmetry, turns: List<Rotation>, error: F64 }

fn any_generators(edit rng: random.Rng) -> List<Rotation> {
  if rng.below(2) == 0 { return generators_of(Solid.all[rng.below(Solid.all.size)]) }
  sides = rng.between(2, if rng.below(8) == 0 { 500 } else { 12 })
  (spin, flip) = (turn(z_axis, 360.0 / F64(sides)), turn(x_axis, 180.0))
  other_flip = flip.times(turn(z_axis, 360.0 * F64(rng.below(sides)) / F64(sides)))
  [other_flip, if rng.below(2) == 0 { spin } else { other_flip.times(spin) }]
}

// The object is given any of a cube's poses in its own axes, and then the `lean`.
fn any_versions(lean: Rotation, rounding: Rounding, edit rng: random.Rng) -> Versions {
  pose = sample_of(:solid(:cube)).any_equivalent(lean, edit rng)
  generators = tilted(any_generators(edit rng), pose)
  exact = Symmetry.generated_by(generators)
  turns = exact.rotations() else panic("generators give a list")

  // These generate the same symmetry, but round differently.
  others = tilted(generators, turns[rng.below(turns.size)])
  rough = Symmetry.generated_by(others.map(generator => rounded(generator, rounding, edit rng)))
  Versions { exact, rough, turns, error: 2e-5 + 1e-6 * F64(turns.size) }
}

fn axis_of(symmetry: Symmetry, from: Rotation, to: Rotation) -> Vector {
  symmetry.least_own_turn(from, to).axis else panic("the poses differ")
}

// Whether the exact axis jumps if a pose is nudged by as much as rounding can matter.
fn Versions.is_borderline(self, from: Rotation, to: Rotation) -> Bool {
  (axis, angle) = (axis_of(@exact, from, to), @exact.distance(from, to))
  [x_axis, y_axis, z_axis, -x_axis, -y_axis, -z_axis].any(direction => {
    nudged = to.times(turn(direction, 2.0 * @error.to_degrees()))
    (axis_of(@exact, from, nudged) - axis).length() > 4.0 * @error / angle
  })
}

test "rounded generators give the exact ones' axis" (rounding: Rounding, seed: u32) {
  var rng = random.new(seed)
  leans = [Rotation.identity(), turn(x_axis, 45.0), turn(x_axis, 31.0), turn(y_axis, 31.0)]
  both = any_versions(leans[rng.below(leans.size)], rounding, edit rng)
  for _ in 0..10 {
    (from, to) = (any_rotation(edit rng), any_rotation(edit rng))
    if both.is_borderline(from, to) { continue }
    gap = (axis_of(both.rough, from, to) - axis_of(both.exact, from, to)).length()
    expect gap * both.exact.distance(from, to) <= 2.0 * both.error
  }
}

test "rounded generators give the exact ones' axis about edges and diagonals, at any small angle" (
  seed: u32,
) {
  var rng = random.new(seed)
  both = any_versions(Rotation.identity(), :quaternion, edit rng)
  for _ in 0..10 {
    axis = vec3(0.0, 0.0, 0.0).map(_ => F64(rng.between(-1, 1)))
    if axis.length() == 0.0 { continue }
    from = any_rotation(edit rng)
    to = from.times(turn(axis, [20.0, 1.0, 0.01][rng.below(3)]))
    if both.exact.distance(from, to) < from.angle_to(to) - 1e-13 { continue }
    expect (axis_of(both.rough, from, to) - axis_of(both.exact, from, to)).length() <= both.error
  }
}

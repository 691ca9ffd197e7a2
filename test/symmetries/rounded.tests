// Generators that were rounded to six decimal places give an exact symmetry, as README.md promises.

import math { tau }
import orientations { DoesNotClose, Limits, Rotation, Symmetry }
import random
import vectors { vec3 }
import ../samples {
  Rounding, Solid, any_rotation, any_vector, generators_of, quaternion, rounded, sample_of, tilted,
  turn, x_axis, z_axis,
}
import ./helpers { complete, expect_exact_symmetry, expect_lists_products, size_of }

type Picks = List<u8> where it.size <= 8

fn expect_rounding_is_undone(exact: [Rotation], size: Int, edit rng: random.Rng) {
  for rounding in Rounding.all {
    generators = tilted(exact, any_rotation(edit rng))
    expect_exact_symmetry(generators.map(each_one => rounded(each_one, rounding, edit rng)), size)
  }
}

test "generators with six decimal places give an exact symmetry" (solid: Solid, seed: u32) {
  var rng = random.new(seed)
  exact = tilted(generators_of(solid), any_rotation(edit rng))
  generators = exact.map(generator => rounded(generator, :matrix, edit rng))
  expect_exact_symmetry(generators, solid.size)
  expect_lists_products(complete(generators))
}

test "six-place quaternions give a 20-sided pyramid and a tilted six-sided prism" {
  expect_exact_symmetry([quaternion(0.987688, 0.0, 0.0, 0.156434)], 20)

  spin = quaternion(0.866025, -0.206612, 0.33881, 0.304171)
  expect_exact_symmetry([spin, quaternion(0.0, 0.588856, -0.310741, 0.746116)], 12)
}

test "rough products that miss each other aren't taken for more rotations" {
  // These are 1 and 14 steps of 29, and once gave 145 rotations.
  step = quaternion(0.994138, -0.036264, -0.099566, 0.021477)
  expect_exact_symmetry([step, quaternion(0.054139, -0.334912, -0.919544, 0.198347)], 29)

  // These are 69 and 58 steps of 72, and once gave 144.
  back = quaternion(0.991445, -0.116114, 0.043526, -0.040745)
  expect_exact_symmetry([back, quaternion(0.819152, -0.510243, 0.191267, -0.17905)], 72)
}

test "each solid's generators may be rounded" (seed: u32) {
  var rng = random.new(seed)
  for solid in Solid.all {
    expect_rounding_is_undone(generators_of(solid), solid.size, edit rng)
  }
}

test "any of a solid's rotations may be rounded and used as generators" (
  solid: Solid,
  picks: Picks,
  seed: u32,
) {
  var rng = random.new(seed)
  whole = sample_of(:solid(solid)).turns
  exact = picks.map(pick => whole[Int(pick) % whole.size])
  size = Symmetry.generated_by(exact).rotations()?.size else panic("generators give a list")
  expect_rounding_is_undone(exact, size, edit rng)
}

test "up to 100 sides, any number of steps may be rounded" (seed: u32) {
  var rng = random.new(seed)
  sides = if rng.below(4) == 0 { 100 } else { rng.between(1, 100) }
  steps = rng.below(sides)
  (spin, size) = (turn(z_axis, 360.0 * F64(steps) / F64(sides)), sides / sides.gcd(steps))
  expect_rounding_is_undone([spin], size, edit rng)
  expect_rounding_is_undone([spin, turn(x_axis, 180.0)], 2 * size, edit rng)
  expect_rounding_is_undone(
    [turn(x_axis, 180.0), turn(x_axis, 180.0).times(spin)],
    2 * size,
    edit rng,
  )
}

test "up to the size limit, one step may be rounded" {
  var rng = random.new(1)
  size = each(202, 720, 998, 1000)
  (spin, flip) = (turn(z_axis, 720.0 / F64(size)), turn(x_axis, 180.0))
  expect_rounding_is_undone([turn(z_axis, 360.0 / F64(size))], size, edit rng)
  expect_rounding_is_undone([spin, flip], size, edit rng)
  expect_rounding_is_undone([flip, flip.times(spin)], size, edit rng)
}

test "a small turn's axis, which is the least certain, gives way to a half turn's" {
  // This axis is off by 0.0001 radians, but that only changes so small a turn by about 0.000001.
  spin = turn(vec3(0.0001, 0.0, 1.0), 360.0 / 500.0)
  expect_exact_symmetry([spin, turn(x_axis, 180.0)], 1000)
}

test "a generator is refused once it's off by more than the tolerance" {
  sides = each(2, 20, 100, 400)
  step = tau / F64(sides)
  expect_exact_symmetry([Rotation.from_axis_angle(z_axis, step - 0.7e-5)], sides)
  expect Symmetry.generated_by([
    Rotation.from_axis_angle(z_axis, step - 1.01e-5),
  ]) fails DoesNotClose { .. }
}

test "several steps of over 100 sides could be chance, so their products have to close" {
  angle = tau * 2.0 / 101.0
  expect_exact_symmetry([Rotation.from_axis_angle(z_axis, angle + 0.9e-5 / 101.0)], 101)
  expect Symmetry.generated_by([
    Rotation.from_axis_angle(z_axis, angle + 1e-6),
  ]) fails DoesNotClose { .. }
}

test "few angles that were picked at random pass for a symmetry" {
  set_time_limit(120s)
  var rng = random.new(1), accepted = 0
  for _ in 0..200 {
    _ = Symmetry.generated_by([Rotation.from_axis_angle(z_axis, tau * rng.float())]) catch _ {
      continue
    }

    accepted += 1
  }

  expect accepted <= 6
}

test "a rounded step isn't taken for many steps of a much finer symmetry" {
  // These are 1/80 of a turn to four places, and 1/181 to five.
  (step, limits, size) = each(
    (quaternion(0.9992, 0.0, 0.0, 0.0393), Limits { tolerance: 1e-3 }, 80),
    (quaternion(0.99985, 0.0, 0.0, 0.01736), Limits { max_size: 5000, tolerance: 1e-4 }, 181),
  )

  expect Symmetry.generated_by([step], limits).rotations()?.size == size
}

test "exact steps of a fine symmetry aren't taken for a simpler one that's near" {
  (step, limits) = (turn(z_axis, 360.0 * 12.0 / 959.0), Limits { tolerance: 1e-3 })
  generators = tilted([step], turn(vec3(1.0, 2.0, 3.0), 40.0))
  expect Symmetry.generated_by(generators, limits).rotations()?.size == 959
}

// Returns the size that's found for a gear whose generators are each off by up to `error`, or none
// if they're refused.
fn rough_size(exact: [Rotation], error: F64, limits: Limits, edit rng: random.Rng) -> Int? {
  // Only an error about a generator's own axis adds up over its powers.
  rough = tilted(exact, any_rotation(edit rng)).map(generator => {
    axis = if rng.below(2) == 0 { any_vector(edit rng) } else { generator.axis() else z_axis }
    generator.times(Rotation.from_axis_angle(axis, error * (2.0 * rng.float() - 1.0)))
  })

  size_of(rough, limits)
}

// Each of the ways that README.md gives to generate a gear by one step, with the size that it has.
fn gears_by_one_step(sides: Int) -> List<(List<Rotation>, Int)> {
  (spin, flip) = (turn(z_axis, 360.0 / F64(sides)), turn(x_axis, 180.0))

  // The step between two half turns has both of their errors, so it can't be as fine.
  fewer = sides / 2
  next_flip = flip.times(turn(z_axis, 360.0 / F64(fewer)))
  [([spin], sides), ([spin, flip], 2 * sides), ([flip, next_flip], 2 * fewer)]
}

test "at any tolerance, errors of a fifth of it don't change a gear's size" (seed: u32) {
  var rng = random.new(seed)
  limits = Limits { max_size: 100_000, tolerance: 0.01 / F64(30).pow(rng.float()) }
  most_sides = (10.0 / limits.tolerance).sqrt().to_int_clamped(2, 1000)
  for _ in 0..4 {
    for (exact, size) in gears_by_one_step(rng.between(2, most_sides)) {
      expect rough_size(exact, limits.tolerance / 5.0, limits, edit rng) == size
    }
  }
}

test "a six-place step keeps its size when the limits are raised" {
  (sides, tolerance) = each((720, 1e-4), (602, 1e-4), (1391, 1e-5))
  var rng = random.new(1)
  step = rounded(turn(z_axis, 360.0 / F64(sides)), :quaternion, edit rng)
  limits = Limits { max_size: 5000, tolerance }
  expect Symmetry.generated_by([step], limits).rotations()?.size == sides
}

test "a prism may have as many sides as a pyramid" {
  var rng = random.new(1)
  generators = [rounded(turn(z_axis, 0.36), :quaternion, edit rng), turn(x_axis, 180.0)]
  expect Symmetry.generated_by(generators, Limits { max_size: 2000 }).rotations()?.size == 2000
}

test "a six-place gear has its true size at any limits that have room for it" {
  set_time_limit(120s)
  var rng = random.new(1)
  for _ in 0..25 {
    for (exact, size) in gears_by_one_step(rng.between(2, 1000)) {
      widest = min(1.0 / F64(size), 0.01)
      tolerance = 1e-5 * (widest / 1e-5).pow(rng.float())
      limits = Limits { max_size: rng.between(size, 2500), tolerance }
      expect rough_size(exact, 2e-6, limits, edit rng) == size
    }
  }
}

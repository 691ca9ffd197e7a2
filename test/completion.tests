import math { pi }
import orientations { DoesNotClose, Limits, MaxSize, Rotation, Tolerance, Vector }
import random
import vectors { vec3 }
import ./symmetries/helpers { complete, expect_exact_symmetry, expect_lists_products, times_listed }
import ./samples {
  Solid, any_rotation, generators_of, refusal_of, rounded, tilted, turn, x_axis, y_axis, z_axis,
}

fn row_of(vector: Vector) -> [F64; 3] { [vector.x, vector.y, vector.z] }

test "a cube's rotations are the 24 matrices that permute the axes and don't mirror" {
  rotations = complete(generators_of(:cube))
  expect rotations.size == 24

  axes = [x_axis, y_axis, z_axis, -x_axis, -y_axis, -z_axis]
  for first in axes {
    for second in axes.filter(axis => axis.dot(first) == 0.0) {
      rows = [row_of(first), row_of(second), row_of(first.cross(second))]
      expect times_listed(rotations, Rotation.from_matrix(rows)) == 1
    }
  }
}

test "each solid has its known size, and lists each generator and product once" {
  solid = each(Solid.all)
  tilt = each(Rotation.identity(), turn(vec3(1.0, 2.0, 3.0), 40.0))
  generators = tilted(generators_of(solid), tilt)
  rotations = complete(generators)
  expect rotations.size == solid.size
  expect rotations[0].angle() == 0.0
  for generator in generators { expect times_listed(rotations, generator) == 1 }
  for a in rotations {
    for b in rotations { expect times_listed(rotations, a.times(b)) == 1 }
  }
}

test "any of a solid's rotations generate a part of it" (solid: Solid, picks: [u8; 3], seed: u32) {
  var rng = random.new(seed)
  whole = complete(tilted(generators_of(solid), any_rotation(edit rng)))
  generators = picks.map(pick => whole[Int(pick) % whole.size])
  rotations = complete(generators)
  expect whole.size % rotations.size == 0
  expect rotations.all(listed => times_listed(whole, listed) == 1)
  expect generators.all(generator => times_listed(rotations, generator) == 1)
}

test "generators with six decimal places give an exact symmetry" (solid: Solid, seed: u32) {
  var rng = random.new(seed)
  exact = tilted(generators_of(solid), any_rotation(edit rng))
  generators = exact.map(generator => rounded(generator, :matrix, edit rng))
  expect_exact_symmetry(generators, solid.size)
  expect_lists_products(complete(generators))
}

test "rougher generators need a wider tolerance" {
  generators = [turn(z_axis, 90.01), turn(vec3(1.0, 0.0, 0.0002), 89.99)]
  expect complete(generators) fails DoesNotClose { .. }
  expect_exact_symmetry(generators, 24, Limits { tolerance: 0.01 })
  expect_lists_products(complete(generators, Limits { tolerance: 0.01 }))
}

test "exact generators close at the narrowest tolerance" (solid: Solid, seed: u32) {
  var rng = random.new(seed)
  generators = tilted(generators_of(solid), any_rotation(edit rng))
  expect complete(generators, Limits { tolerance: 1e-12 }).size == solid.size
}

test "the narrowest tolerance refuses near misses that the default takes for rounded steps" {
  (degrees, size) = each((1.3, 277), (0.37, 973))
  generators = [turn(z_axis, degrees)]
  expect complete(generators).size == size
  expect complete(generators, Limits { tolerance: 1e-12 }) fails DoesNotClose { .. }
}

test "the narrowest tolerance still accepts a fine gear's exact step" {
  sides = each(277, 973, 1000)
  step = turn(each(z_axis, vec3(1.0, 2.0, 3.0)), 360.0 / F64(sides))
  expect complete([step], Limits { tolerance: 1e-12 }).size == sides
}

test "two half turns with close axes make a fine gear" {
  step = pi / 500.0
  flips = [turn(x_axis, 180.0), turn(vec3(step.cos(), step.sin(), 0.0), 180.0)]
  generators = tilted(flips, turn(vec3(1.0, 2.0, 3.0), 40.0))
  expect_exact_symmetry(generators, 1000)
  expect_lists_products(complete(generators))
}

test "products that only seem to close, at a wide tolerance, are refused" {
  // These make 1,800 rotations, but about 500 of them leave no gap that's wider than the tolerance.
  generators = [turn(z_axis, 0.6), turn(z_axis, 1.0)]
  expect complete(generators, Limits { tolerance: 0.01 }) fails DoesNotClose { .. }
}

test "repeated and needless generators add nothing" {
  rotations = complete(generators_of(:cube))
  expect complete(rotations + rotations).size == 24
  expect complete([turn(z_axis, 360.0), Rotation.identity()]).size == 1
}

test "the size limit is exact" {
  solid = each(Solid.all.filter(solid => solid.size > 1))
  expect complete(generators_of(solid), Limits { max_size: solid.size }).size == solid.size
  expect complete(generators_of(solid), Limits { max_size: solid.size - 1 }) fails DoesNotClose {
    ..,
  }
}

test "the default limit is 1,000" {
  expect complete([turn(z_axis, 360.0 / 1000.0)]).size == 1000
  expect complete([turn(z_axis, 360.0 / 1001.0)]) fails DoesNotClose { .. }
  expect complete([turn(z_axis, 360.0 / 1001.0)], Limits { max_size: 1001 }).size == 1001
}

test "generators that never close are refused" {
  generators: List<Rotation> = each(
    [Rotation.from_axis_angle(z_axis, 1.0)],
    [turn(z_axis, 90.01)],
    [turn(z_axis, 0.001)],
    [turn(z_axis, 90.0), turn(x_axis, 120.0)],
    [turn(z_axis, 90.0), turn(vec3(1.0, 0.0, 0.001), 90.0)],
  )

  expect complete(generators) fails DoesNotClose { .. }
}

test "a refusal names the limits" {
  expect "{DoesNotClose { limits: Limits { max_size: 23, tolerance: 0.001 } }}"
    == "the generators don't close within 23 rotations (max_size is 23, and tolerance is 0.001)"
}

test "a size limit is never over 1 / tolerance, and a refusal says so" {
  limits = Limits { max_size: 5000, tolerance: 0.01 }
  expect complete([turn(z_axis, 360.0 / 100.0)], limits).size == 100
  expect refusal_of(() => { _ = complete([turn(z_axis, 360.0 / 101.0)], limits) })
    == "the generators don't close within 100 rotations (max_size is 5000, and tolerance is 0.01)"
}

test "a tolerance is from 1e-12 to 0.01" {
  expect Tolerance.of(each(1e-12, 0.01)) is not none
  expect Tolerance.of(each(1e-13, 0.02, F64.nan())) is none
}

test "a size limit is at least 1" {
  expect MaxSize.of(1) is not none
  expect MaxSize.of(0) is none
}

// proved.stet supposes this. An angle of 1e-13 is half that much in a quaternion.
test "a symmetry lists its rotations' products, and their quotients on each side" (seed: u32) {
  var rng = random.new(seed)
  gear: List<Rotation> = [turn(z_axis, 360.0 / 500.0), turn(x_axis, 180.0)]
  generators = if rng.below(20) == 0 {
    gear
  } else {
    generators_of(Solid.all[rng.below(Solid.all.size)])
  }

  rotations = complete(tilted(generators, any_rotation(edit rng)))
  for _ in 0..10 {
    (a, b) = (rotations[rng.below(rotations.size)], rotations[rng.below(rotations.size)])
    for wanted in [a.times(b), a.inverse().times(b), b.times(a.inverse())] {
      expect times_listed(rotations, wanted, 1e-13) == 1
    }
  }
}

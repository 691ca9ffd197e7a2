// Generators that don't close within the size limit are refused, and those that do are accepted.

import orientations { DoesNotClose, Limits, MaxSize, Rotation, Symmetry, Tolerance }
import vectors { vec3 }
import ../samples { Solid, generators_of, quaternion, refusal_of, turn, x_axis, z_axis }
import ./helpers { complete, size_of }

test "the size limit is exact" {
  solid = each(Solid.all.filter(solid => solid.size > 1))
  expect complete(generators_of(solid), Limits { max_size: solid.size }).size == solid.size
  expect complete(generators_of(solid), Limits { max_size: solid.size - 1 }) fails DoesNotClose {
    ..,
  }
}

test "the default limit is 1,000" {
  expect complete([turn(z_axis, 360.0 / 1000.0)]).size == 1000
  expect complete([turn(z_axis, 360.0 / 1001.0)]) fails DoesNotClose { .. }
  expect complete([turn(z_axis, 360.0 / 1001.0)], Limits { max_size: 1001 }).size == 1001
}

test "rounding doesn't get a symmetry past the size limit" {
  generators = [quaternion(0.987688, 0.0, 0.0, 0.156434)]
  expect Symmetry.generated_by(generators, Limits { max_size: 20 }) succeeds
  expect Symmetry.generated_by(generators, Limits { max_size: 19 }) fails DoesNotClose { .. }
}

test "a size limit is never over 1 / tolerance, and a refusal says so" {
  limits = Limits { max_size: 5000, tolerance: 0.01 }
  expect complete([turn(z_axis, 360.0 / 100.0)], limits).size == 100
  expect refusal_of(() => { _ = complete([turn(z_axis, 360.0 / 101.0)], limits) })
    == "the generators don't close within 100 rotations (max_size is 5000, and tolerance is 0.01)"
}

test "a wider tolerance still has no room for more than 1 / tolerance rotations" {
  generators = [quaternion(0.976296, 0.0, 0.0, 0.21644), turn(x_axis, 180.0)]
  expect size_of(generators, Limits { tolerance: 1.0 / 144.0 }) == 144
  expect size_of(generators, Limits { tolerance: 1.0 / 143.0 }) is none
}

test "generators that never close are refused" {
  generators: List<Rotation> = each(
    [Rotation.from_axis_angle(z_axis, 1.0)],
    [turn(z_axis, 90.01)],
    [turn(z_axis, 0.001)],
    [turn(z_axis, 90.0), turn(x_axis, 120.0)],
    [turn(z_axis, 90.0), turn(vec3(1.0, 0.0, 0.001), 90.0)],
  )

  expect complete(generators) fails DoesNotClose { .. }
}

test "products that only seem to close, at a wide tolerance, are refused" {
  // These make 1,800 rotations, but about 500 of them leave no gap that's wider than the tolerance.
  generators = [turn(z_axis, 0.6), turn(z_axis, 1.0)]
  expect complete(generators, Limits { tolerance: 0.01 }) fails DoesNotClose { .. }
}

test "a refusal names the limits" {
  expect "{DoesNotClose { limits: Limits { max_size: 23, tolerance: 0.001 } }}"
    == "the generators don't close within 23 rotations (max_size is 23, and tolerance is 0.001)"
}

test "a tolerance is from 1e-12 to 0.01" {
  expect Tolerance.of(each(1e-12, 0.01)) is not none
  expect Tolerance.of(each(1e-13, 0.02, F64.nan())) is none
}

test "a size limit is at least 1" {
  expect MaxSize.of(1) is not none
  expect MaxSize.of(0) is none
}

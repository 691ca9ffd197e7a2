// What a narrower or a wider tolerance does. A wider one refuses nothing that the default accepts.

import orientations { DoesNotClose, Limits, Rotation }
import random
import vectors { vec3 }
import ../samples {
  Rounding, Solid, any_rotation, generators_of, quaternion, rounded, tilted, turn, x_axis, z_axis,
}
import ./helpers { complete, expect_exact_symmetry, expect_lists_products, size_of }

test "exact generators close at the narrowest tolerance" (solid: Solid, seed: u32) {
  var rng = random.new(seed)
  generators = tilted(generators_of(solid), any_rotation(edit rng))
  expect complete(generators, Limits { tolerance: 1e-12 }).size == solid.size
}

test "the narrowest tolerance refuses near misses that the default takes for rounded steps" {
  (degrees, size) = each((1.3, 277), (0.37, 973))
  generators = [turn(z_axis, degrees)]
  expect complete(generators).size == size
  expect complete(generators, Limits { tolerance: 1e-12 }) fails DoesNotClose { .. }
}

test "the narrowest tolerance still accepts a fine gear's exact step" {
  sides = each(277, 973, 1000)
  step = turn(each(z_axis, vec3(1.0, 2.0, 3.0)), 360.0 / F64(sides))
  expect complete([step], Limits { tolerance: 1e-12 }).size == sides
}

test "rougher generators need a wider tolerance" {
  generators = [turn(z_axis, 90.01), turn(vec3(1.0, 0.0, 0.0002), 89.99)]
  expect complete(generators) fails DoesNotClose { .. }
  expect_exact_symmetry(generators, 24, Limits { tolerance: 0.01 })
  expect_lists_products(complete(generators, Limits { tolerance: 0.01 }))
}

test "5/72 of a turn is accepted at a wider tolerance, if there's room for it" {
  (spin, flip) = (quaternion(0.976296, 0.0, 0.0, 0.21644), quaternion(0.0, 1.0, 0.0, 0.0))
  tolerance = each(0.00001, 0.00002, 0.00005)
  expect size_of([spin], Limits { tolerance }) == 72
  expect size_of([spin, flip], Limits { tolerance }) == 144
  expect size_of([spin], Limits { max_size: 72, tolerance }) == 72
  expect size_of([spin], Limits { max_size: each(50, 71), tolerance }) is none
}

test "README.md's example limits accept 7/82 of a turn, but not what never closes" {
  limits = Limits { max_size: 5000, tolerance: 0.0001 }
  expect size_of([quaternion(0.964253, 0.0, 0.0, 0.264982)], limits) == 82
  expect size_of([turn(z_axis, 90.0), turn(x_axis, 60.0)], limits) is none
}

test "a wider tolerance still finds a coarser symmetry first" {
  two_steps = quaternion(0.995031, 0.0, 0.0, 0.099568)
  expect size_of([two_steps]) == 63
  expect size_of([two_steps], Limits { tolerance: 0.01 }) == 31
}

// A solid's generators, or any one or two steps of a pyramid or a prism.
fn any_generators(edit rng: random.Rng) -> List<Rotation> {
  if rng.below(8) == 0 { return generators_of(Solid.all[rng.below(Solid.all.size)]) }
  sides = rng.between(1, 130)
  spins =
    List.filled_by(rng.between(1, 2), _ => turn(z_axis, 360.0 * F64(rng.below(sides)) / F64(sides)))
  flip = turn(x_axis, 180.0)
  match rng.below(3) {
    0 => spins
    1 => spins + [flip]
    else => spins.map(spin => flip.times(spin)) + [flip]
  }
}

test "what the default accepts is never refused at a wider tolerance, if it fits" (
  rounding: Rounding,
  seed: u32,
) {
  var rng = random.new(seed)
  exact = tilted(any_generators(edit rng), any_rotation(edit rng))
  generators = exact.map(generator => rounded(generator, rounding, edit rng))
  size = size_of(generators) else return

  widest = min(1.0 / F64(size), 0.01)
  for tolerance in [1.000001e-5, 1e-5 * (widest / 1e-5).pow(rng.float()), widest] {
    limits = Limits { max_size: [size, 1000][rng.below(2)], tolerance }
    expect size_of(generators, limits) is some(found) and found <= limits.size_limit()
  }
}

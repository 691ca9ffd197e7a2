// What README.md promises about generators when the tolerance is raised.

import orientations { Limits, Rotation }
import random
import ./symmetries/helpers { size_of }
import ./samples {
  Rounding, Solid, any_rotation, generators_of, quaternion, rounded, tilted, turn, x_axis, z_axis,
}

test "5/72 of a turn is accepted at a wider tolerance, if there's room for it" {
  (spin, flip) = (quaternion(0.976296, 0.0, 0.0, 0.21644), quaternion(0.0, 1.0, 0.0, 0.0))
  tolerance = each(0.00001, 0.00002, 0.00005)
  expect size_of([spin], Limits { tolerance }) == 72
  expect size_of([spin, flip], Limits { tolerance }) == 144
  expect size_of([spin], Limits { max_size: 72, tolerance }) == 72
  expect size_of([spin], Limits { max_size: each(50, 71), tolerance }) is none
}

test "README.md's example limits accept 7/82 of a turn, but not what never closes" {
  limits = Limits { max_size: 5000, tolerance: 0.0001 }
  expect size_of([quaternion(0.964253, 0.0, 0.0, 0.264982)], limits) == 82
  expect size_of([turn(z_axis, 90.0), turn(x_axis, 60.0)], limits) is none
}

test "a wider tolerance still finds a coarser symmetry first" {
  two_steps = quaternion(0.995031, 0.0, 0.0, 0.099568)
  expect size_of([two_steps]) == 63
  expect size_of([two_steps], Limits { tolerance: 0.01 }) == 31
}

// A solid's generators, or any one or two steps of a pyramid or a prism.
fn any_generators(edit rng: random.Rng) -> List<Rotation> {
  if rng.below(8) == 0 { return generators_of(Solid.all[rng.below(Solid.all.size)]) }
  sides = rng.between(1, 130)
  spins =
    List.filled_by(rng.between(1, 2), _ => turn(z_axis, 360.0 * F64(rng.below(sides)) / F64(sides)))
  flip = turn(x_axis, 180.0)
  match rng.below(3) {
    0 => spins
    1 => spins + [flip]
    else => spins.map(spin => flip.times(spin)) + [flip]
  }
}

test "what the default accepts is never refused at a wider tolerance, if it fits" (
  rounding: Rounding,
  seed: u32,
) {
  var rng = random.new(seed)
  exact = tilted(any_generators(edit rng), any_rotation(edit rng))
  generators = exact.map(generator => rounded(generator, rounding, edit rng))
  size = size_of(generators) else return

  widest = min(1.0 / F64(size), 0.01)
  for tolerance in [1.000001e-5, 1e-5 * (widest / 1e-5).pow(rng.float()), widest] {
    limits = Limits { max_size: [size, 1000][rng.below(2)], tolerance }
    expect size_of(generators, limits) is some(found) and found <= limits.size_limit()
  }
}

test "a wider tolerance still has no room for more than 1 / tolerance rotations" {
  generators = [quaternion(0.976296, 0.0, 0.0, 0.21644), turn(x_axis, 180.0)]
  expect size_of(generators, Limits { tolerance: 1.0 / 144.0 }) == 144
  expect size_of(generators, Limits { tolerance: 1.0 / 143.0 }) is none
}

// A completed symmetry has every rotation that the generators make and no other, and lists each
// once.

import math { pi }
import orientations { Limits, Rotation, Symmetry, Vector }
import random
import vectors { vec3 }
import ../samples { Solid, any_rotation, generators_of, tilted, turn, x_axis, y_axis, z_axis }
import ./helpers { complete, expect_exact_symmetry, expect_lists_products, times_listed }

fn row_of(vector: Vector) -> [F64; 3] { [vector.x, vector.y, vector.z] }

test "a cube's rotations are the 24 matrices that permute the axes and don't mirror" {
  rotations = complete(generators_of(:cube))
  expect rotations.size == 24

  axes = [x_axis, y_axis, z_axis, -x_axis, -y_axis, -z_axis]
  for first in axes {
    for second in axes.filter(axis => axis.dot(first) == 0.0) {
      rows = [row_of(first), row_of(second), row_of(first.cross(second))]
      expect times_listed(rotations, Rotation.from_matrix(rows)) == 1
    }
  }
}

test "each solid has its known size, and lists each generator and product once" {
  solid = each(Solid.all)
  tilt = each(Rotation.identity(), turn(vec3(1.0, 2.0, 3.0), 40.0))
  generators = tilted(generators_of(solid), tilt)
  rotations = complete(generators)
  expect rotations.size == solid.size
  expect rotations[0].angle() == 0.0
  for generator in generators { expect times_listed(rotations, generator) == 1 }
  for a in rotations {
    for b in rotations { expect times_listed(rotations, a.times(b)) == 1 }
  }
}

test "any of a solid's rotations generate a part of it" (solid: Solid, picks: [u8; 3], seed: u32) {
  var rng = random.new(seed)
  whole = complete(tilted(generators_of(solid), any_rotation(edit rng)))
  generators = picks.map(pick => whole[Int(pick) % whole.size])
  rotations = complete(generators)
  expect whole.size % rotations.size == 0
  expect rotations.all(listed => times_listed(whole, listed) == 1)
  expect generators.all(generator => times_listed(rotations, generator) == 1)
}

test "two half turns with close axes make a fine gear" {
  step = pi / 500.0
  flips = [turn(x_axis, 180.0), turn(vec3(step.cos(), step.sin(), 0.0), 180.0)]
  generators = tilted(flips, turn(vec3(1.0, 2.0, 3.0), 40.0))
  expect_exact_symmetry(generators, 1000)
  expect_lists_products(complete(generators))
}

test "repeated and needless generators add nothing" {
  rotations = complete(generators_of(:cube))
  expect complete(rotations + rotations).size == 24
  expect complete([turn(z_axis, 360.0), Rotation.identity()]).size == 1
}

// proved.stet supposes this. An angle of 1e-13 is half that much in a quaternion.
test "a symmetry lists its rotations' products, and their quotients on each side" (seed: u32) {
  var rng = random.new(seed)
  gear: List<Rotation> = [turn(z_axis, 360.0 / 500.0), turn(x_axis, 180.0)]
  generators = if rng.below(20) == 0 {
    gear
  } else {
    generators_of(Solid.all[rng.below(Solid.all.size)])
  }

  rotations = complete(tilted(generators, any_rotation(edit rng)))
  for _ in 0..10 {
    (a, b) = (rotations[rng.below(rotations.size)], rotations[rng.below(rotations.size)])
    for wanted in [a.times(b), a.inverse().times(b), b.times(a.inverse())] {
      expect times_listed(rotations, wanted, 1e-13) == 1
    }
  }
}

test "two rough copies of a half turn never count as two rotations" {
  halves = [vec3(6e-13, -4e-13, 0.0), vec3(2e-13, 5e-13, 2e-13)].map(error => {
    turn(y_axis, 180.0).times(Rotation.from_axis_angle(error, error.length()))
  })

  expect Symmetry.generated_by(halves, Limits { tolerance: 1e-12 }).rotations()?.size == 2
}

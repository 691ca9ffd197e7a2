// What the tests of symmetries share.

import orientations { Limits, Rotation, Symmetry }

pub fn complete(generators: [Rotation], limits: Limits = Limits {}) -> List<Rotation> {
  Symmetry.generated_by(generators, limits).rotations() else panic("generators give a list")
}

pub fn times_listed(rotations: [Rotation], wanted: Rotation, tolerance: F64 = 1e-13) -> Int {
  rotations.count(listed => listed.angle_to(wanted) <= tolerance)
}

// Returns none if the generators are refused.
pub fn size_of(generators: [Rotation], limits: Limits = Limits {}) -> Int? {
  symmetry = Symmetry.generated_by(generators, limits) catch _ { return none }
  symmetry.rotations()?.size
}

// The generators give a symmetry of this size, which is near each of them and is exact.
pub fn expect_exact_symmetry(generators: [Rotation], size: Int, limits: Limits = Limits {}) {
  symmetry = Symmetry.generated_by(generators, limits)
  rotations = symmetry.rotations() else panic("generators give a list")
  expect rotations.size == size
  for generator in generators {
    expect times_listed(rotations, generator, limits.tolerance) == 1
    expect symmetry.distance(Rotation.identity(), generator) <= limits.tolerance
  }

  for a in rotations.last_items(60) {
    expect symmetry.distance(Rotation.identity(), a.times(rotations[size / 2])) < 1e-13
  }
}

// This goes further, but takes time with the square of the size.
pub fn expect_lists_products(rotations: [Rotation]) {
  for a in rotations {
    for b in rotations.last_items(2) { expect times_listed(rotations, a.times(b)) == 1 }
  }
}

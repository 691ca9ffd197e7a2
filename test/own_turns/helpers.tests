// What the tests of own turns share.

import orientations { OwnTurn, Rotation, Symmetry, Vector }
import vectors { vec3 }
import ../samples { sample_of, turn, x_axis, y_axis, z_axis }

pub const diagonal: Vector = vec3(1.0, 1.0, 1.0)

pub fn cube() -> Symmetry { sample_of(:solid(:cube)).symmetry }
pub fn lump() -> Symmetry { sample_of(:solid(:lump)).symmetry }
pub fn cone() -> Symmetry { sample_of(:cone).symmetry }
pub fn pyramid(sides: Int) -> Symmetry { Symmetry.generated_by([turn(z_axis, 360.0 / F64(sides))]) }

// The wanted axis may have any length.
pub fn expect_turn(found: OwnTurn, degrees: F64, axis: Vector) {
  expect (found.angle - degrees.to_radians()).abs() < 1e-13
  expect found.axis is some(own) and (own - axis / axis.length()).length() < 1e-13
}

// The smaller the angle, the less its axis matters, and the less exactly the poses give it.
pub fn expect_same(a: OwnTurn, b: OwnTurn) {
  expect (a.angle - b.angle).abs() < 1e-13
  expect (a.axis is none) == (b.axis is none)
  if a.axis is some(first) and b.axis is some(second) {
    expect (first - second).length() * a.angle < 1e-12
  }
}

// Turns at which several angles, or several axes' parts, are the same.
pub fn tied_turns() -> List<Rotation> {
  axes = [x_axis, y_axis, z_axis, vec3(1.0, -1.0, 0.0), vec3(-1.0, 1.0, 1.0), vec3(0.0, 2.0, -1.0)]
  farthest_for_a_cube = turn(vec3(1.0, 1.0, F64(2).sqrt() - 1.0), 62.799429619838094)
  degrees = [0.0, 18.0, 30.0, 36.0, 45.0, 60.0, 90.0, 120.0, 180.0, 270.0]
  axes.flat_map(axis => degrees.map(angle => turn(axis, angle))) + [farthest_for_a_cube]
}

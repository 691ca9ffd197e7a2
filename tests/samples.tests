// Rotations for the other tests to use.

import orientations { Quaternion, Rotation, Vector }
import random
import vectors { vec3 }

pub const x_axis: Vector = vec3(1.0, 0.0, 0.0)
pub const y_axis: Vector = vec3(0.0, 1.0, 0.0)
pub const z_axis: Vector = vec3(0.0, 0.0, 1.0)

pub fn turn(axis: Vector, degrees: F64) -> Rotation {
  Rotation.from_axis_angle(axis, degrees.to_radians()) catch e { panic("{e}") }
}

pub fn any_vector(edit rng: random.Rng) -> Vector { vec3(rng.normal(), rng.normal(), rng.normal()) }

// Every rotation is equally likely.
pub fn any_rotation(edit rng: random.Rng) -> Rotation {
  parts = Quaternion { w: rng.normal(), x: rng.normal(), y: rng.normal(), z: rng.normal() }
  Rotation.from_quaternion(parts) catch e { panic("{e}") }
}

// Whether two rotations give the same four numbers, signs included.
pub fn is_same(a: Rotation, b: Rotation, tolerance: F64 = 1e-12) -> Bool {
  (p, q) = (a.quaternion(), b.quaternion())
  [p.w - q.w, p.x - q.x, p.y - q.y, p.z - q.z].all(gap => gap.abs() <= tolerance)
}

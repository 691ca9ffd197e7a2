// Rotations in three dimensions. Numbers are checked as they come in, so code that's given a
// Rotation never has to ask whether it's a valid one.

import math { tau }
import random
import vectors { vec3, vec4 }
import extra/space { Mat3, Quat }
import ./algebra { conjugate, has_length_1, is_alike, is_small, is_within, product }

pub type Vector = vectors.Vec3<F64>
pub type Point = vectors.Vec4<F64>

// Angles or coordinates that are closer than this differ only by rounding.
pub const rounding = 1e-12

// A rotation about the origin. As an orientation, it takes the object's own axes to the world's.
pub type Rotation { unit: Quat<F64> }
  claim is_unit(@unit.parts)

// A quaternion's four numbers, of which w is the real part.
pub data Quaternion { w: F64, x: F64, y: F64, z: F64 }

pub type InvalidInput = not_finite | zero_length | not_a_rotation_matrix

InvalidInput is Shown {
  fn text(self) -> Text {
    match self {
      :not_finite => "a number is infinite or NaN"
      :zero_length => "an axis or a quaternion has a length of zero"
      :not_a_rotation_matrix => "the matrix mirrors, stretches or shears"
    }
  }
}

pub fn Rotation.identity() -> Rotation { Rotation { unit: Quat.identity() } }

// Returns the rotation by `angle` radians, counterclockwise as seen from the tip of `axis`. The
// axis may have any length but zero.
pub fn Rotation.from_axis_angle(axis: Vector, angle: F64) -> Rotation fails InvalidInput {
  claim fails == (not angle.is_finite() or not is_direction(axis))

  if not angle.is_finite() { fail :not_finite }
  about(direction_of(axis), angle)
}

// The quaternion may have any length but zero, and either sign.
pub fn Rotation.from_quaternion(q: Quaternion) -> Rotation fails InvalidInput {
  claim fails
    == ([q.w, q.x, q.y, q.z].any(part => not part.is_finite())
      or [q.w, q.x, q.y, q.z].all(part => part == 0.0))

  parts = vec4(q.x, q.y, q.z, q.w)
  if not parts.is_finite() { fail :not_finite }

  // Dividing by the largest part first keeps the squares from overflowing or vanishing.
  largest = parts.max_abs_component()
  if largest == 0.0 { fail :zero_length }
  normalized(Quat { parts: [q.x / largest, q.y / largest, q.z / largest, q.w / largest] })
}

// Takes the rows of a matrix that multiplies column vectors. It may be off by 0.001.
pub fn Rotation.from_matrix(rows: [[F64; 3]; 3]) -> Rotation fails InvalidInput {
  claim (fails :not_finite) == rows.any(row => row.any(part => not part.is_finite()))

  columns = [0, 1, 2].map(at => vec3(rows[0][at], rows[1][at], rows[2][at]))
  if not columns.all(column => column.is_finite()) { fail :not_finite }
  matrix = Mat3 { x: columns[0], y: columns[1], z: columns[2] }
  normalized(Quat.from_mat3(matrix) else fail :not_a_rotation_matrix)
}

// Returns the unit quaternion. Of its two signs, this is the one whose first part that isn't just
// rounding error is positive.
pub fn Rotation.quaternion(self) -> Quaternion {
  claim is_alike(vec4(result.x, result.y, result.z, result.w), point(self), 0.0)

  [x, y, z, w] = @unit.parts
  leading = if w.abs() > rounding {
    w
  } else if x.abs() > rounding {
    x
  } else if y.abs() > rounding {
    y
  } else {
    z
  }

  if leading > 0.0 { Quaternion { w, x, y, z } } else { Quaternion { w: -w, x: -x, y: -y, z: -z } }
}

// Returns the rows of the matrix that multiplies column vectors.
pub fn Rotation.matrix(self) -> [[F64; 3]; 3] {
  Mat3 { x, y, z } = Mat3.from_quat(@unit)
  [[x.x, y.x, z.x], [x.y, y.y, z.y], [x.z, y.z, z.z]]
}

// Returns the angle in radians, from 0 to pi.
pub fn Rotation.angle(self) -> F64 {
  // The usual arc cosine of w would lose half the digits of a small angle.
  [x, y, z, w] = @unit.parts
  2.0 * vec3(x, y, z).length().atan2(w.abs())
}

// Returns the unit axis that goes with `angle`, or none if the angle is 0.
pub fn Rotation.axis(self) -> Vector? {
  q = @quaternion()

  // If the angle is so small that its square has lost digits, once isn't enough.
  (try vec3(q.x, q.y, q.z).normalize()).normalize()
}

// Returns the rotation that does `first` and then this one, like the product of their matrices.
pub fn Rotation.times(self, first: Rotation) -> Rotation {
  claim never panics
  claim is_within(point(result), product(point(self), point(first)), 1e-13)

  proof algebra.product_is_unit(point(self), point(first))
  raw = @unit.times(first.unit)
  prove identical(as_point(raw), product(point(self), point(first)))
  prove is_small(as_point(raw)) and has_length_1(as_point(raw), 1e-13)
  prove as_point(raw).length_squared() >= 0.5
  normalized(raw)
}

pub fn Rotation.inverse(self) -> Rotation {
  claim never panics
  claim is_within(point(result), conjugate(point(self)), 1e-13)

  raw = @unit.inverse()
  prove identical(as_point(raw), conjugate(point(self)))
  prove is_small(as_point(raw)) and has_length_1(as_point(raw), 1e-13)
  normalized(raw)
}

pub fn Rotation.rotate(self, vector: Vector) -> Vector { @unit.rotate(vector) }

// Returns the angle between two rotations, with no regard to symmetry.
pub fn Rotation.angle_to(self, other: Rotation) -> F64 { @inverse().times(other).angle() }

// Whether two rotations are within a small angle of each other. The gap between two unit
// quaternions of the same sign is half that angle.
pub fn is_near(a: Rotation, b: Rotation, tolerance: F64) -> Bool {
  // Neither a copy of a rotation nor its quaternion's negative can pass for another rotation.
  claim if tolerance >= 1e-12 and is_same_turn(a.unit.parts, b.unit.parts) { result }

  claim if 1e-13 <= tolerance <= 1.0 and is_alike(point(a), point(b), 0.2 * tolerance) {
    result
  } by {
    (p, q) = (point(a), point(b))
    prove identical((p - -q).length_squared(), (p + q).length_squared())
    algebra.within_is_short(p, if is_within(p, q, 0.2 * tolerance) { q } else { -q }, tolerance)
  }

  // Nor can rotations pass for each other if they're further apart, whichever signs they have.
  claim if result and 1e-12 <= tolerance <= 1.0 {
    is_alike(point(a), point(b), 0.51 * tolerance)
  } by {
    (p, q) = (point(a), point(b))
    if (p - q).length_squared() <= tolerance * tolerance / 4.0 {
      algebra.short_is_within(p, q, tolerance)
    } else {
      prove identical((p - -q).length_squared(), (p + q).length_squared())
    }
  }

  limit = tolerance * tolerance / 4.0
  (point(a) - point(b)).length_squared() <= limit or (point(a) + point(b)).length_squared() <= limit
}

// Returns the cosine of half the angle between two rotations.
pub fn closeness(a: Rotation, b: Rotation) -> F64 {
  claim 0.0 <= result <= 4.1

  point(a).dot(point(b)).abs()
}

// Returns the unit quaternion as a point in four dimensions, with either sign.
pub fn point(rotation: Rotation) -> Point {
  claim has_length_1(result, 1e-14) and is_small(result)

  [x, y, z, w] = rotation.unit.parts
  vec4(x, y, z, w)
}

// Returns the point of a pose's equivalent. The sign of its quaternion is carried over, so points
// that were close together stay so.
pub fn turned(pose: Point, turn: Rotation) -> Point {
  claim identical(result, product(pose, point(turn)))

  [x, y, z, w] = Quat { parts: [pose.x, pose.y, pose.z, pose.w] }.times(turn.unit).parts
  vec4(x, y, z, w)
}

// Returns the x, y and z of `quaternion()`, which are the axis times the sine of half the angle.
pub fn vector_part(turn: Rotation) -> Vector {
  q = turn.quaternion()
  vec3(q.x, q.y, q.z)
}

// Undoes `turn.rotate`.
pub fn rotate_back(turn: Rotation, vector: Vector) -> Vector { turn.unit.inverse().rotate(vector) }

// Scales a vector from outside to a length of 1.
pub fn direction_of(axis: Vector) -> Vector fails InvalidInput {
  claim succeeds == is_direction(axis)

  if not axis.is_finite() { fail :not_finite }
  largest = axis.max_abs_component()
  if largest == 0.0 { fail :zero_length }
  scaled = axis.map(part => part / largest)
  scaled / scaled.length()
}

// Returns the rotation by a finite angle about an axis whose length is 1.
pub fn about(direction: Vector, angle: F64) -> Rotation {
  half = angle / 2.0
  along = direction * half.sin_full_range()
  normalized(Quat { parts: [along.x, along.y, along.z, half.cos_full_range()] })
}

// Returns the axis times the angle.
pub fn to_vector(rotation: Rotation) -> Vector {
  (rotation.axis() else return vec3(0.0, 0.0, 0.0)) * rotation.angle()
}

// Undoes `to_vector`.
pub fn from_vector(vector: Vector) -> Rotation { normalized(Quat.from_rotation_vector(vector)) }

// Draws a rotation, with each equally likely (Shoemake's method).
pub fn uniform(edit rng: random.Rng) -> Rotation {
  (share, first, second) = (rng.float(), tau * rng.float(), tau * rng.float())
  (a, b) = (share.sqrt(), (1.0 - share).sqrt())
  normalized(Quat { parts: [a * first.sin(), a * first.cos(), b * second.sin(), b * second.cos()] })
}

// Products are normalized too, so that a long chain of them doesn't drift.
fn normalized(q: Quat<F64>) -> Rotation {
  claim if is_small(as_point(q)) and has_length_1(as_point(q), 1e-13) {
    is_within(point(result), as_point(q), 8e-14)
  }

  [x, y, z, w] = q.parts
  squared = x * x + y * y + z * z + w * w
  is_in_range = x.abs() <= 2.0 and y.abs() <= 2.0 and z.abs() <= 2.0 and w.abs() <= 2.0
  if not (is_in_range and squared >= 0.5) { panic("each caller passes a length of about 1 to 2") }

  length = squared.sqrt()
  Rotation { unit: Quat { parts: [x / length, y / length, z / length, w / length] } }
}

pub spec fn is_direction(v: Vector) -> Bool {
  v.x.is_finite()
    and v.y.is_finite()
    and v.z.is_finite()
    and (v.x != 0.0 or v.y != 0.0 or v.z != 0.0)
}

spec fn as_point(q: Quat<F64>) -> Point { vec4(q.parts[0], q.parts[1], q.parts[2], q.parts[3]) }

spec fn is_unit(parts: [F64; 4]) -> Bool {
  [x, y, z, w] = parts
  (x * x + y * y + z * z + w * w - 1.0).abs() <= 1e-14
}

spec fn is_same_turn(a: [F64; 4], b: [F64; 4]) -> Bool {
  (every at in 0..4 { a[at] == b[at] }) or every at in 0..4 { a[at] == -b[at] }
}

// A claim about every product of some rotations needs to know that each of those calls returns.
pub proof fn products_return() {
  claim every a: Rotation {
    every b: Rotation { a.times(b) returns _ }
  } by {
    prove is_small(as_point(a.unit)) and is_small(as_point(b.unit))
    raw_product_is_unit(a.unit, b.unit)
    normalized_returns(a.unit.times(b.unit))
  }
}

proof fn raw_product_is_unit(a: Quat<F64>, b: Quat<F64>) {
  require is_small(as_point(a)), is_small(as_point(b)), is_unit(a.parts), is_unit(b.parts)

  claim has_length_1(as_point(a.times(b)), 1e-13)
}

proof fn normalized_returns(q: Quat<F64>) {
  require has_length_1(as_point(q), 1e-13)

  claim normalized(q) returns _

  algebra.unit_is_small(as_point(q))
}

// The algebra of quaternions, as textbooks give it, for claims to use. None of this is ever run.

import vectors { vec4 }
import ./rotation { Point }

// Hamilton's product.
pub spec fn product(a: Point, b: Point) -> Point {
  vec4(
    a.w * b.x + a.x * b.w + a.y * b.z - a.z * b.y,
    a.w * b.y - a.x * b.z + a.y * b.w + a.z * b.x,
    a.w * b.z + a.x * b.y - a.y * b.x + a.z * b.w,
    a.w * b.w - a.x * b.x - a.y * b.y - a.z * b.z,
  )
}

pub spec fn conjugate(q: Point) -> Point { vec4(-q.x, -q.y, -q.z, q.w) }

// No coordinate differs by more than `error`.
pub spec fn is_within(a: Point, b: Point, error: F64) -> Bool {
  (a.x - b.x).abs() <= error
    and (a.y - b.y).abs() <= error
    and (a.z - b.z).abs() <= error
    and (a.w - b.w).abs() <= error
}

// The same, for either of a rotation's two quaternions.
pub spec fn is_alike(a: Point, b: Point, error: F64) -> Bool {
  is_within(a, b, error) or is_within(a, -b, error)
}

pub spec fn is_small(q: Point) -> Bool {
  q.x.abs() <= 1.01 and q.y.abs() <= 1.01 and q.z.abs() <= 1.01 and q.w.abs() <= 1.01
}

pub spec fn has_length_1(q: Point, error: F64) -> Bool {
  (q.x * q.x + q.y * q.y + q.z * q.z + q.w * q.w - 1.0).abs() <= error
}

pub proof fn unit_is_small(q: Point) {
  require has_length_1(q, 1e-13)

  claim is_small(q)
}

pub proof fn product_is_unit(a: Point, b: Point) {
  require has_length_1(a, 1e-14), has_length_1(b, 1e-14)

  claim has_length_1(product(a, b), 8e-14) and is_small(product(a, b))

  unit_is_small(a)
  unit_is_small(b)
  prove has_length_1(product(a, b), 8e-14)
}

pub proof fn within_is_short(a: Point, b: Point, tolerance: F64) {
  require is_small(a), is_small(b), 1e-13 <= tolerance <= 1.0, is_within(a, b, 0.2 * tolerance)

  claim (a - b).length_squared() <= tolerance * tolerance / 4.0

  gap = a - b
  square_is_smaller(gap.x, tolerance)
  square_is_smaller(gap.y, tolerance)
  square_is_smaller(gap.z, tolerance)
  square_is_smaller(gap.w, tolerance)
}

proof fn square_is_smaller(side: F64, tolerance: F64) {
  require 1e-13 <= tolerance <= 1.0, side.abs() <= 0.2 * tolerance

  claim side * side <= 0.05 * tolerance * tolerance
}

pub proof fn short_is_within(a: Point, b: Point, tolerance: F64) {
  require is_small(a), is_small(b), 1e-12 <= tolerance <= 1.0
  require (a - b).length_squared() <= tolerance * tolerance / 4.0

  claim is_within(a, b, 0.51 * tolerance)

  gap = a - b
  side_is_short(gap.x, gap.length_squared(), tolerance)
  side_is_short(gap.y, gap.length_squared(), tolerance)
  side_is_short(gap.z, gap.length_squared(), tolerance)
  side_is_short(gap.w, gap.length_squared(), tolerance)
}

proof fn side_is_short(side: F64, squared: F64, tolerance: F64) {
  require side.abs() <= 3.0,
    1e-12 <= tolerance <= 1.0,
    0.0 <= squared <= tolerance * tolerance / 4.0
  require side * side <= 1.001 * squared + 1e-28

  claim side.abs() <= 0.51 * tolerance

  square_is_larger(side.abs(), tolerance)
}

proof fn square_is_larger(gap: F64, tolerance: F64) {
  require 0.0 <= gap <= 3.0, 1e-12 <= tolerance <= 1.0

  claim if gap > 0.51 * tolerance { gap * gap > 0.255 * tolerance * tolerance }
}

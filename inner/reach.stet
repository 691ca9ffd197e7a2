// Says whether a point is within a radius of a place, and whether a box has no such point.

import ./rotation { Point }

pub data Bounds { low: Point, high: Point }

pub fn is_close(point: Point, center: Point, radius: F64) -> Bool {
  (point - center).length_squared() <= radius * radius
}

// Whether the whole box is out of reach. The margin is far more than the rounding errors.
pub fn is_beyond(bounds: Bounds, center: Point, radius: F64) -> Bool {
  proved require is_in_range(bounds.low) and is_in_range(bounds.high) and is_in_range(center)

  claim every point: Point {
    if result and is_inside(point, bounds) { not is_close(point, center, radius) }
  }

  nearest = center.max(bounds.low).min(bounds.high)
  least = (nearest - center).length_squared() * 0.999999 - 1e-24
  prove every point: Point {
    if is_inside(point, bounds) { least <= (point - center).length_squared() }
  } by {
    square_is_no_larger(center.x, nearest.x, point.x)
    square_is_no_larger(center.y, nearest.y, point.y)
    square_is_no_larger(center.z, nearest.z, point.z)
    square_is_no_larger(center.w, nearest.w, point.w)
    sum_is_no_larger(nearest - center, point - center)
  }

  least > radius * radius
}

pub spec fn is_inside(point: Point, bounds: Bounds) -> Bool {
  Bounds { low, high } = bounds
  low.x <= point.x <= high.x
    and low.y <= point.y <= high.y
    and low.z <= point.z <= high.z
    and low.w <= point.w <= high.w
}

// This is far more than a point of length 1 needs, and only keeps rounding errors small.
pub spec fn is_in_range(point: Point) -> Bool {
  point.x.abs() <= 100.0
    and point.y.abs() <= 100.0
    and point.z.abs() <= 100.0
    and point.w.abs() <= 100.0
}

proof fn square_is_no_larger(center: F64, near: F64, far: F64) {
  require center.abs() <= 100.0, far.abs() <= 100.0, center <= near <= far or far <= near <= center

  claim (near - center) * (near - center) <= (far - center) * (far - center) * 1.0000001 + 1e-26

  prove (near - center).abs() <= (far - center).abs()
}

proof fn sum_is_no_larger(near: Point, far: Point) {
  require [near, far].all(
    gap => gap.x.abs() <= 201.0
      and gap.y.abs() <= 201.0
      and gap.z.abs() <= 201.0
      and gap.w.abs() <= 201.0
  )
  require near.x * near.x <= far.x * far.x * 1.0000001 + 1e-26
  require near.y * near.y <= far.y * far.y * 1.0000001 + 1e-26
  require near.z * near.z <= far.z * far.z * 1.0000001 + 1e-26
  require near.w * near.w <= far.w * far.w * 1.0000001 + 1e-26

  claim near.length_squared() * 0.999999 - 1e-24 <= far.length_squared()
}

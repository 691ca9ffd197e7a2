// Says whether two points are within a radius, and whether two boxes have no such pair.

import vectors { vec4 }
import ./rotation { Point }

pub data Bounds { low: Point, high: Point }

pub fn is_close(point: Point, center: Point, radius: F64) -> Bool {
  (point - center).length_squared() <= radius * radius
}

// The box that holds one point and no other.
pub fn Bounds.at(point: Point) -> Bounds { Bounds { low: point, high: point } }

// Returns the axis along which the box is longest.
pub fn Bounds.longest_side(self) -> Int {
  claim 0 <= result < 4

  (@high - @low).dominant_axis()
}

// Returns the smallest box that holds the point of each item.
pub fn bounds_of<T>(items: [T], point_of: pure fn(T) -> Point) -> Bounds {
  require items.size >= 1
  proved require every item in items { is_in_range(point_of(item)) }

  claim is_in_range(result.low) and is_in_range(result.high)
  claim every item in items { is_inside(point_of(item), result) }
  claim if every item in items { is_well_in_range(point_of(item)) } {
    is_well_in_range(result.low) and is_well_in_range(result.high)
  }

  var low = point_of(items[0]), high = low
  for at, item in items {
    invariant is_in_range(low) and is_in_range(high)
    invariant every earlier in items[..at] { is_inside(point_of(earlier), Bounds { low, high }) }

    (low, high) = (low.min(point_of(item)), high.max(point_of(item)))
  }

  Bounds { low, high }
}

// Whether the whole box is out of reach of all the centers. The margin only covers rounding errors,
// since a cluster that lies within it has to be read again for every center.
pub fn is_beyond(bounds: Bounds, centers: Bounds, radius: F64) -> Bool {
  proved require is_in_range(bounds.low) and is_in_range(bounds.high)
  proved require is_in_range(centers.low) and is_in_range(centers.high)

  claim every point: Point {
    every center: Point {
      if result and is_inside(point, bounds) and is_inside(center, centers) {
        not is_close(point, center, radius)
      }
    }
  }

  gap = (bounds.low - centers.high).max(-(bounds.high - centers.low)).max(vec4(0.0, 0.0, 0.0, 0.0))
  least = gap.length_squared() * (1.0 - 1e-14) - 1e-28
  prove every point: Point {
    every center: Point {
      if is_inside(point, bounds) and is_inside(center, centers) {
        least <= (point - center).length_squared()
      }
    }
  } by {
    gap_is_no_larger(bounds.low.x, point.x, bounds.high.x, centers.low.x, center.x, centers.high.x)
    square_is_no_larger(gap.x, point.x - center.x)
    gap_is_no_larger(bounds.low.y, point.y, bounds.high.y, centers.low.y, center.y, centers.high.y)
    square_is_no_larger(gap.y, point.y - center.y)
    gap_is_no_larger(bounds.low.z, point.z, bounds.high.z, centers.low.z, center.z, centers.high.z)
    square_is_no_larger(gap.z, point.z - center.z)
    gap_is_no_larger(bounds.low.w, point.w, bounds.high.w, centers.low.w, center.w, centers.high.w)
    square_is_no_larger(gap.w, point.w - center.w)
    sum_is_no_larger(gap, point - center)
  }

  least > radius * radius
}

// Whether the whole box is within reach of a center, as it is if its farthest corner is.
pub fn is_covered(bounds: Bounds, center: Point, radius: F64) -> Bool {
  (center - bounds.low).max(bounds.high - center).length_squared() <= radius * radius
}

pub spec fn is_inside(point: Point, bounds: Bounds) -> Bool {
  Bounds { low, high } = bounds
  low.x <= point.x <= high.x
    and low.y <= point.y <= high.y
    and low.z <= point.z <= high.z
    and low.w <= point.w <= high.w
}

// This is far more than a point of length 1 needs, and only keeps rounding errors small.
pub spec fn is_in_range(point: Point) -> Bool {
  point.x.abs() <= 100.0
    and point.y.abs() <= 100.0
    and point.z.abs() <= 100.0
    and point.w.abs() <= 100.0
}

// A point that's this small is still in range once it's been turned. That holds of a pose's point,
// whose length is 1, and of any point between some.
pub spec fn is_well_in_range(point: Point) -> Bool {
  point.x.abs() <= 20.0
    and point.y.abs() <= 20.0
    and point.z.abs() <= 20.0
    and point.w.abs() <= 20.0
}

proof fn gap_is_no_larger(low: F64, point: F64, high: F64, from: F64, center: F64, to: F64) {
  require -100.0 <= low <= point <= high <= 100.0, -100.0 <= from <= center <= to <= 100.0

  claim 0.0 <= max(max(low - to, -(high - from)), 0.0) <= (point - center).abs() <= 201.0

  // Rounding keeps the order of two differences that share an operand.
  prove point - center <= point - from
  prove point - from <= high - from
}

proof fn square_is_no_larger(near: F64, far: F64) {
  require 0.0 <= near <= far.abs() <= 201.0

  claim near * near <= far * far * (1.0 + 2e-15) + 1e-30
}

proof fn sum_is_no_larger(near: Point, far: Point) {
  require [near, far].all(
    gap => gap.x.abs() <= 201.0
      and gap.y.abs() <= 201.0
      and gap.z.abs() <= 201.0
      and gap.w.abs() <= 201.0
  )
  require near.x * near.x <= far.x * far.x * (1.0 + 2e-15) + 1e-30
  require near.y * near.y <= far.y * far.y * (1.0 + 2e-15) + 1e-30
  require near.z * near.z <= far.z * far.z * (1.0 + 2e-15) + 1e-30
  require near.w * near.w <= far.w * far.w * (1.0 + 2e-15) + 1e-30

  claim near.length_squared() * (1.0 - 1e-14) - 1e-28 <= far.length_squared()
}

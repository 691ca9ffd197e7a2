// Of turns that are equally small, the one with the largest x, then y, then z is chosen. That one
// rule takes four forms, which have to agree.
//
// - `is_before` compares two rotations, angles included. Least turns and standards use it.
// - `find_largest` picks from a list of axes whose angles are known to tie. Own turns use it.
// - A Frame (frame.stet) comes before `find_largest` if rounded generators have tilted a symmetry.
//   It narrows the list along the symmetry's own axes, so that the tilt doesn't choose.
// - `standard_hinge` is for a round object, which has a whole circle of axes and so no list. It
//   works out the one that the first two would pick.

import vectors { vec3 }
import ./rotation { Rotation, Vector, rounding }

// Whether `a` is the smaller turn. A tie goes to the larger x, then y, then z. Rounding never
// breaks a tie, or two copies of a rotation that were computed differently would rank differently.
pub fn is_before(a: Rotation, b: Rotation) -> Bool {
  (p, q) = (a.quaternion(), b.quaternion())
  leads = [b.angle() - a.angle(), p.x - q.x, p.y - q.y, p.z - q.z]
  leads.first_where(lead => lead.abs() > rounding) is some(lead) and lead > 0.0
}

// Returns the position of the vector with the largest x, then y, then z. Parts tie if they're
// within rounding of the largest, and not of each other, so near ties can't add up along the list.
pub fn find_largest(rivals: [Vector]) -> Int {
  require rivals.size >= 1

  claim 0 <= result < rivals.size

  var x = -F64.infinity(), y = -F64.infinity(), z = -F64.infinity(), best = 0
  for v in rivals {
    if v.x > x { x = v.x }
  }

  for v in rivals {
    if v.x >= x - rounding and v.y > y { y = v.y }
  }

  for at, v in rivals {
    if v.x >= x - rounding and v.y >= y - rounding and v.z > z { (best, z) = (at, v.z) }
  }

  best
}

// Of the axes that are square to a direction, returns the one with the largest x, or failing that
// the largest y. A half turn about any of them reverses the direction.
pub fn standard_hinge(direction: Vector) -> Vector {
  is_along_x = vec3(1.0, 0.0, 0.0).cross(direction).length() <= rounding
  wanted = if is_along_x { vec3(0.0, 1.0, 0.0) } else { vec3(1.0, 0.0, 0.0) }
  hinge = direction.cross(wanted.cross(direction))
  hinge / hinge.length()
}

// Finds a rotation in a list, to within a tolerance. A list that's finished can be sorted once and
// then searched by halves. One that's still growing can't, so it's searched with hints.

import vectors { vec4 }
import ./completion_rules { lists }
import ./rotation { Rotation, is_near, point }

// Tries each one, which is quick enough for a few lookups.
pub fn has_near(rotations: [Rotation], wanted: Rotation, tolerance: F64) -> Bool {
  rotations.any(listed => is_near(listed, wanted, tolerance))
}

// Puts rotations in the order that `find_in_sorted` needs.
pub fn sorted_for_lookup(rotations: [Rotation]) -> List<Rotation> { rotations.sorted_by(sort_key) }

pub fn find_in_sorted(sorted: [Rotation], wanted: Rotation, tolerance: F64) -> Rotation? {
  claim if result is some(turn) { is_near(turn, wanted, tolerance) }

  lowest = sort_key(wanted) - tolerance
  start = sorted.partition_point(turn => sort_key(turn) < lowest)
  try sorted[start..].first_where(turn => is_near(turn, wanted, tolerance))
}

// Two rotations' keys differ by less than the angle between them. The weights are unrelated
// numbers, so that a symmetry's rotations don't tie.
fn sort_key(turn: Rotation) -> F64 { point(turn).dot(vec4(0.3142, 0.4343, 0.5772, 0.6180)).abs() }

// For each cell of a fine grid, the position where a quaternion in that cell was last found.
pub type Hints = Map<[u64; 4], Int>

// Returns the position of a rotation that's near `wanted`. Many generators make each rotation many
// times, and the hints save searching the list again.
pub fn find_with_hints(
  listed: [Rotation],
  wanted: Rotation,
  tolerance: F64,
  edit hints: Hints,
) -> Int? {
  claim if result is some(at) {
    0 <= at < listed.size and is_near(listed[at], wanted, tolerance)
  } else {
    not lists(listed, wanted, tolerance)
  }

  steps = (point(wanted) * (2.0 / tolerance)).map(part => part.round())
  cell = [steps.x.bits(), steps.y.bits(), steps.z.bits(), steps.w.bits()]
  if hints.get(cell) is some(at)
      and listed.get(at) is some(hinted)
      and is_near(hinted, wanted, tolerance) {
    return at
  }

  at = try listed.find_where(turn => is_near(turn, wanted, tolerance))
  hints[cell] = at
  at
}

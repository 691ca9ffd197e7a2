// Applies the rule in ties.stet to an own turn's axes, under a symmetry that may be tilted.
//
// If x is one of the symmetry's axes, the turns about it leave several axes with the same x.
// Rounded generators tilt the symmetry, and that mustn't choose among them. Wider ties wouldn't do,
// since a fine prism's neighboring axes can be closer in x than the tilt makes those.

import math { pi }
import vectors { vec3 }
import ./rotation { Rotation, Vector, rotate_back, rounding }
import ./ties { find_largest }

// A tilt up to this is put down to rounding. Six places can tilt a 500-sided prism by 0.0003.
const max_tilt = 0.0005

// No six-place solid needs more, and a fine prism's axes would tie too often.
const max_slack = 1e-5

// `directions` are x, y and z, or the symmetry's axes that stand in for them. Parts also tie if
// moving the axis by the angle `slack` would make them equal, as a twin's are without the tilt.
pub type Frame { directions: [Vector; 3], slack: F64 }

// Takes all of a symmetry's rotations.
pub fn Frame.of(turns: [Rotation]) -> Frame {
  // Each axis has a turn of 120 degrees or more, which gives it more exactly than a small one.
  axes = turns.filter(turn => turn.angle() > pi / 2.0).filter_map(turn => turn.axis())
  var directions = [vec3(1.0, 0.0, 0.0), vec3(0.0, 1.0, 0.0), vec3(0.0, 0.0, 1.0)], tilt = 0.0
  for edit direction in directions {
    own = direction
    nearest = axes.min_by(axis => axis.cross(own).length()) else continue
    gap = nearest.cross(own).length()
    if gap > max_tilt { continue }
    direction = nearest * F64(1).copysign(nearest.dot(own))
    tilt = max(tilt, gap)
  }

  // A tilt moves a turn's axis by a few times as much, if the turn is between equivalents.
  Frame { directions, slack: min(10.0 * tilt, max_slack) }
}

// Returns the position of the turn that takes `along` back to the largest vector.
pub fn Frame.find_best_turn(self, turns: [Rotation], along: Vector) -> Int {
  require turns.size >= 1

  claim 0 <= result < turns.size

  // A part is how far `along` goes in the direction that its turn gives, so moving `along` only
  // separates two parts by as much as those directions differ.
  @find_best_with(turns.map(turn => rotate_back(turn, along)), (a, b, direction) => {
    along.length() * (turns[a].rotate(direction) - turns[b].rotate(direction)).length()
  })
}

// Returns the position of the largest of some vectors whose length is 1 or less.
pub fn Frame.find_best(self, rivals: [Vector]) -> Int {
  require rivals.size >= 1

  claim 0 <= result < rivals.size

  @find_best_with(rivals, (a, b, _) => (rivals[a] - rivals[b]).length())
}

// `leverage` is how far two rivals' parts can move apart for each radian of slack. It's at most 2.
fn Frame.find_best_with(self, rivals: [Vector], leverage: pure fn(Int, Int, Vector) -> F64) -> Int {
  require rivals.size >= 1

  claim 0 <= result < rivals.size

  if @slack <= rounding or rivals.size == 1 { return find_largest(rivals) }
  var tied = List.filled_by(rivals.size, at => at)
  for direction in @directions {
    if tied.size == 1 { break }
    top = tied.max_by(at => rivals[at].dot(direction)) else panic("the largest ties with itself")
    lowest = rivals[top].dot(direction) - rounding
    var kept = List<Int>()
    for at in tied {
      // The first test only saves working out most of the leverages.
      part = rivals[at].dot(direction)
      if part < lowest - 2.0 * @slack { continue }
      if part >= lowest - @slack * leverage(top, at, direction) { kept.push(at) }
    }

    tied = kept
  }

  // Those that are left can differ by the slack, and rounding mustn't choose among them either.
  if tied.is_empty() { panic("the largest ties with itself") }
  tied[find_largest(tied.map(at => rivals[at]))]
}

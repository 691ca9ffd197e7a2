// Finds least turns for a pyramid or a prism with many sides, without trying each of its rotations.
//
// A pose's equivalents are evenly spaced around a circle of quaternions, or two for a prism, so the
// nearest is found by rounding an angle. This is for averages, whose search needs millions of least
// turns. Those that a caller asks for come from finite.stet, where they're proved.

import math { pi }
import vectors { Vec4, vec3 }
import ./finite
import ./rotation { Point, Rotation, Vector, point, rounding, turned }

// With this many rotations or fewer, trying them all is quick enough.
const few_turns = 24

// Vector instructions find this many turns side by side.
const lanes = 8

// This is over what counts as a tie by enough to cover the errors in a lead.
const clear_lead = 4.0 * rounding

// `spins` has the cosine and sine of half the angle of each number of steps, from a half turn back
// to a half turn forward. A prism has a `flip`, which is one of the turns that reverse its axis.
// `turns` has all of its rotations, which are only tried where two nearly tie.
pub type Gear {
  turns: finite.Turns,
  axis: Vector,
  half_step: F64,
  spins: List<(F64, F64)>,
  flip: Rotation?,
}

// Takes all of a symmetry's rotations. Returns none if there are few, or they're an icosahedron's.
pub fn Gear.of(turns: [Rotation]) -> Gear? {
  if turns.size <= few_turns { return none }

  // The turns that aren't about a prism's axis are all half turns.
  axis = try (try turns.min_by(turn => (turn.angle() - pi / 2.0).abs())).axis()
  if turns.any(turn => turn.rotate(axis).cross(axis).length() > rounding) { return none }

  flip = turns.first_where(turn => turn.rotate(axis).dot(axis) < 0.0)
  sides = if flip is none { turns.size } else { turns.size / 2 }
  (half_step, most_steps) = (pi / F64(sides), sides / 2 + 1)
  spins = List.filled_by(2 * most_steps + 1, at => {
    half = half_step * F64(at - most_steps)
    (half.cos(), half.sin())
  })

  Gear { turns, axis, half_step, spins, flip }
}

// Gives `visit` each item in order, with the least turn from `from` to its pose. That's about the
// world's axes, as its axis times its angle.
pub fn Gear.visit_turns<T>(
  self,
  from: Rotation,
  items: [T],
  pose_of: pure fn(T) -> Rotation,
  visit: fn(T, Vector),
) {
  for chunk in items.chunks(lanes) {
    var poses = [from; lanes]
    for lane, item in chunk { poses[lane] = pose_of(item) }
    found = @least_turns(from, poses)
    for lane, item in chunk {
      visit(item, found[lane] else rotation.to_vector(finite.least_turn(@turns, from, poses[lane])))
    }
  }
}

// Returns the least turn to each pose. One that nearly ties with another is none, and is left to
// finite.stet, which breaks the tie.
simd fn Gear.least_turns(self, from: Rotation, poses: [Rotation; lanes]) -> [Vector?; lanes] {
  // Start with the turns to the poses as they were given, about the object's own axes.
  back = Vec4.of(-point(from).xyz(), point(from).w)
  var xs = [0.0; lanes], ys = [0.0; lanes], zs = [0.0; lanes], ws = [0.0; lanes]
  var rival_heights = [0.0; lanes]
  for lane in 0..lanes {
    (between, rival_height) = @nearer_circle(turned(back, poses[lane]))
    (xs[lane], ys[lane], zs[lane], ws[lane]) = (between.x, between.y, between.z, between.w)
    rival_heights[lane] = rival_height
  }

  // This many steps would undo each one's spin. It's NaN if the gear is exactly upside down.
  var steps = [0.0; lanes]
  for lane in 0..lanes {
    steps[lane] = (-vec3(xs[lane], ys[lane], zs[lane]).dot(@axis) / ws[lane]).atan() / @half_step
  }

  var cosines = [0.0; lanes], sines = [0.0; lanes]
  for lane in 0..lanes {
    at = (steps[lane].round_half_even() + F64(@spins.size / 2)).to_int() else continue
    (cosines[lane], sines[lane]) = @spins.get(at) else panic("no spin is over a half turn")
  }

  // A lead is about how far the least turn's w is ahead of any other's.
  var leads = [0.0; lanes]
  for lane in 0..lanes {
    (v, w, cos, sin) = (vec3(xs[lane], ys[lane], zs[lane]), ws[lane], cosines[lane], sines[lane])
    (least, least_w) = (v * cos + (@axis * w + v.cross(@axis)) * sin, w * cos - v.dot(@axis) * sin)
    steps_to_seam = 0.5 - (steps[lane] - steps[lane].round_half_even()).abs()
    spin_lead = least_w.abs() * @half_step * @half_step * steps_to_seam
    flip_lead = (least_w * least_w - rival_heights[lane]) / 2.0
    leads[lane] = if spin_lead < flip_lead { spin_lead } else { flip_lead }

    sine = least.length()
    scale = if sine == 0.0 { 0.0 } else { 2.0 * (sine / least_w).atan() / sine }
    turn = from.rotate(least) * scale
    (xs[lane], ys[lane], zs[lane]) = (turn.x, turn.y, turn.z)
  }

  var found: [Vector?; lanes] = [none; lanes]
  for lane in 0..lanes {
    if leads[lane] > clear_lead { found[lane] = vec3(xs[lane], ys[lane], zs[lane]) }
  }

  found
}

// Takes a turn between two poses. Returns one on the circle that comes nearer to no turn, and the
// other circle's height, which is the square of its largest w.
inline fn Gear.nearer_circle(self, between: Point) -> (Point, F64) {
  flip = @flip else return (between, 0.0)
  height = between.w.powi(2) + between.xyz().dot(@axis).powi(2)
  if height >= 0.5 { (between, 1.0 - height) } else { (turned(between, flip), height) }
}

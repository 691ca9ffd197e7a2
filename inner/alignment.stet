// How nearly one pose lines up with an equivalent of another, and lemmas that follow the code's
// rounding errors through that. None of this is ever run.

import ./algebra { conjugate, has_length_1, is_alike, is_small, is_within, product }
import ./rotation { Point }

// The cosine of half the angle between the rotations `from`, and `to` times `turn`.
pub spec fn alignment(from: Point, to: Point, turn: Point) -> F64 {
  from.dot(product(to, turn)).abs()
}

pub type Small = Point
  where it.x.abs() <= 1.01 and it.y.abs() <= 1.01 and it.z.abs() <= 1.01 and it.w.abs() <= 1.01

// This is what `Rotation.times` claims.
spec fn is_product(found: Point, a: Point, b: Point) -> Bool {
  is_within(found, product(a, b), 1e-13)
}

pub proof fn difference_aligns(
  from: Small,
  to: Small,
  inverse: Small,
  difference: Small,
  turn: Small,
) {
  require is_within(inverse, conjugate(to), 1e-13), is_product(difference, inverse, from)

  claim (turn.dot(difference).abs() - alignment(from, to, turn)).abs() <= 6e-12

  exact = product(conjugate(to), from)
  nudge_product(from, inverse, conjugate(to), 1e-13)
  product_is_bounded(conjugate(to), from)
  product_is_bounded(inverse, from)
  errors_add(difference, product(inverse, from), exact, 1e-13, 4.5e-13)
  nudge_dot(turn, difference, exact, 6e-13)
  factor_moves(from, to, turn)
  product_is_bounded(to, turn)
  wanted = from.dot(product(to, turn))
  sizes_are_near(turn.dot(difference), turn.dot(exact), wanted, wanted)
}

proof fn factor_moves(a: Small, b: Small, c: Small) {
  claim (c.dot(product(conjugate(b), a)) - a.dot(product(b, c))).abs() <= 1e-13
}

pub proof fn real_part_is_dot(a: Small, inverse: Small, b: Small, quotient: Small) {
  require is_within(inverse, conjugate(a), 1e-13)
  require is_product(quotient, inverse, b) or is_product(quotient, b, inverse)

  claim (quotient.w - a.dot(b)).abs() <= 6e-13
  claim (quotient.w.abs() - a.dot(b).abs()).abs() <= 6e-12

  nudge_product(b, inverse, conjugate(a), 1e-13)
  prove (product(conjugate(a), b).w - a.dot(b)).abs() <= 1e-14
  prove (product(b, conjugate(a)).w - a.dot(b)).abs() <= 1e-14
  signs_drop(quotient.w, a.dot(b))
}

pub proof fn quotient_aligns(
  from: Small,
  to: Small,
  turn: Small,
  inverse: Small,
  goal: Small,
  quotient: Small,
) {
  require is_within(inverse, conjugate(from), 1e-13), has_length_1(from, 1e-14)
  require is_product(goal, to, turn), is_product(quotient, goal, inverse)

  claim is_within(product(quotient, from), product(to, turn), 4e-12)
  claim (quotient.w.abs() - alignment(from, to, turn)).abs() <= 6e-12

  quotient_undoes(from, inverse, goal, quotient)
  product_is_bounded(quotient, from)
  product_is_bounded(to, turn)
  errors_add(product(quotient, from), goal, product(to, turn), 3e-12, 1e-13)
  real_part_is_dot(from, inverse, goal, quotient)
  nudge_dot(from, goal, product(to, turn), 1e-13)
  signs_drop(quotient.w, from.dot(product(to, turn)))
}

proof fn quotient_undoes(from: Small, inverse: Small, goal: Small, quotient: Small) {
  require is_within(inverse, conjugate(from), 1e-13), is_product(quotient, goal, inverse)
  require has_length_1(from, 1e-14)

  claim is_within(product(quotient, from), goal, 3e-12)

  exact = product(goal, conjugate(from))
  nudge_product(goal, inverse, conjugate(from), 1e-13)
  product_is_bounded(goal, conjugate(from))
  product_is_bounded(goal, inverse)
  errors_add(quotient, product(goal, inverse), exact, 1e-13, 4.5e-13)
  nudge_product(from, quotient, exact, 6e-13)
  conjugate_cancels(goal, from)
  product_is_bounded(quotient, from)
  product_is_bounded(exact, from)
}

// `quotient` goes on the right of `from` to give `goal`, once both have been turned by `turn`.
pub spec fn is_own_quotient(from: Point, goal: Point, turn: Point, quotient: Point) -> Bool {
  opaque
  is_within(product(product(from, turn), quotient), product(goal, turn), 4e-12)
    and (quotient.w - from.dot(goal)).abs() <= 4e-12
}

pub proof fn own_quotient_aligns(
  from: Small,
  goal: Small,
  turn: Small,
  start: Small,
  inverse: Small,
  end: Small,
  quotient: Small,
) {
  require has_length_1(turn, 1e-14), has_length_1(start, 1e-14)
  require is_product(start, from, turn), is_product(end, goal, turn)
  require is_within(inverse, conjugate(start), 1e-13), is_product(quotient, inverse, end)

  claim is_own_quotient(from, goal, turn, quotient)

  own_quotient_undoes(start, inverse, end, quotient)
  product_is_bounded(from, turn)
  product_is_bounded(goal, turn)
  product_is_bounded(start, quotient)
  product_is_bounded(product(from, turn), quotient)
  nudge_product(quotient, start, product(from, turn), 1e-13)
  within_is_mutual(product(start, quotient), product(product(from, turn), quotient), 4.5e-13)
  errors_add(product(product(from, turn), quotient), product(start, quotient), end, 4.7e-13, 3e-12)
  errors_add(product(product(from, turn), quotient), end, product(goal, turn), 3.5e-12, 1e-13)

  real_part_is_dot(start, inverse, end, quotient)
  nudge_dot(start, end, product(goal, turn), 1e-13)
  step_cancels(from, goal, turn, start)
  gaps_add(quotient.w, start.dot(end), start.dot(product(goal, turn)), from.dot(goal))
}

proof fn own_quotient_undoes(start: Small, inverse: Small, end: Small, quotient: Small) {
  require is_within(inverse, conjugate(start), 1e-13), is_product(quotient, inverse, end)
  require has_length_1(start, 1e-14)

  claim is_within(product(start, quotient), end, 3e-12)

  exact = product(conjugate(start), end)
  nudge_product(end, inverse, conjugate(start), 1e-13)
  product_is_bounded(conjugate(start), end)
  product_is_bounded(inverse, end)
  errors_add(quotient, product(inverse, end), exact, 1e-13, 4.5e-13)
  nudge_product(start, quotient, exact, 6e-13)
  conjugate_scales_from_the_left(end, start)
  scale_cancels(product(start, exact), end, start.length_squared())
  product_is_bounded(start, quotient)
  product_is_bounded(start, exact)
}

proof fn conjugate_scales_from_the_left(a: Small, b: Small) {
  claim is_within(product(b, product(conjugate(b), a)), a * b.length_squared(), 1e-13)

  (both, scaled) = (product(b, product(conjugate(b), a)), a * b.length_squared())
  prove (both.x - scaled.x).abs() <= 1e-13
  prove (both.y - scaled.y).abs() <= 1e-13
  prove (both.z - scaled.z).abs() <= 1e-13
  prove (both.w - scaled.w).abs() <= 1e-13
}

// An own quotient's goal is `to` times `step`.
pub proof fn goal_is_replaced(
  from: Small,
  to: Small,
  step: Small,
  goal: Small,
  turn: Small,
  quotient: Small,
) {
  require is_product(goal, to, step), is_own_quotient(from, goal, turn, quotient)

  claim is_within(product(product(from, turn), quotient), product(product(to, step), turn), 5e-12)
  claim (quotient.w.abs() - alignment(from, to, step)).abs() <= 6e-12

  product_is_bounded(from, turn)
  product_is_bounded(goal, turn)
  product_is_bounded(to, step)
  product_is_bounded(product(from, turn), quotient)
  product_is_bounded(product(to, step), turn)
  nudge_product(turn, goal, product(to, step), 1e-13)
  errors_add(
    product(product(from, turn), quotient),
    product(goal, turn),
    product(product(to, step), turn),
    4e-12,
    4.5e-13,
  )
  nudge_dot(from, goal, product(to, step), 1e-13)
  gap_grows(quotient.w, from.dot(goal), from.dot(product(to, step)))
}

// Turning `to` by `step` and then by `turn` is the same as turning it by their product, `both`.
pub proof fn to_is_replaced(
  from: Small,
  to: Small,
  step: Small,
  other: Small,
  turn: Small,
  both: Small,
) {
  require is_product(other, to, step), is_alike(both, product(step, turn), 1e-13)

  claim (alignment(from, other, turn) - alignment(from, to, both)).abs() <= 6e-12

  product_is_bounded(to, step)
  product_is_bounded(step, turn)
  nudge_product(turn, other, product(to, step), 1e-13)
  product_is_bounded(other, turn)
  product_is_bounded(product(to, step), turn)
  nudge_dot(from, product(other, turn), product(product(to, step), turn), 5e-13)
  product_is_associative(to, step, turn, from)
  nudge_turn(from, to, both, product(step, turn))
  sizes_are_near(
    from.dot(product(other, turn)),
    from.dot(product(product(to, step), turn)),
    from.dot(product(to, product(step, turn))),
    from.dot(product(to, both)),
  )
}

// Turning `from` and the equivalent of `to` by the same `step` changes nothing.
pub proof fn from_is_replaced(
  from: Small,
  to: Small,
  step: Small,
  other: Small,
  turn: Small,
  both: Small,
) {
  require is_product(other, from, step), is_alike(both, product(turn, step), 1e-13)
  require has_length_1(to, 1e-14), has_length_1(turn, 1e-14), has_length_1(step, 1e-14)

  claim (alignment(from, to, turn) - alignment(other, to, both)).abs() <= 6e-12

  product_is_bounded(turn, step)
  nudge_turn(other, to, both, product(turn, step))
  product_is_associative(to, turn, step, other)
  algebra.product_is_unit(to, turn)
  step_cancels(from, product(to, turn), step, other)
  sizes_are_near(
    from.dot(product(to, turn)),
    other.dot(product(product(to, turn), step)),
    other.dot(product(to, product(turn, step))),
    other.dot(product(to, both)),
  )
}

proof fn sizes_are_near(a: F64, b: F64, c: F64, d: F64) {
  require a.abs() <= 70.0, b.abs() <= 70.0, c.abs() <= 70.0, d.abs() <= 70.0
  require (a - b).abs() <= 2.6e-12, (b - c).abs() <= 2e-13
  require (d - c).abs() <= 2.2e-12 or (d + c).abs() <= 2.2e-12

  claim (a.abs() - d.abs()).abs() <= 6e-12

  signs_drop(a, d)
}

proof fn within_is_mutual(a: Point, b: Point, error: F64) {
  require is_under(a, 17.0), is_under(b, 17.0), 0.0 <= error <= 1e-9, is_within(a, b, error)

  claim is_within(b, a, error + 1e-14)
}

proof fn gaps_add(a: F64, b: F64, c: F64, d: F64) {
  require a.abs() <= 70.0, b.abs() <= 70.0, c.abs() <= 70.0, d.abs() <= 70.0
  require (a - b).abs() <= 6e-13, (b - c).abs() <= 6e-13, (d - c).abs() <= 2.2e-12

  claim (a - d).abs() <= 4e-12
}

proof fn gap_grows(a: F64, b: F64, c: F64) {
  require a.abs() <= 70.0, b.abs() <= 70.0, c.abs() <= 70.0
  require (a - b).abs() <= 4e-12, (b - c).abs() <= 6e-13

  claim (a.abs() - c.abs()).abs() <= 6e-12

  signs_drop(a, c)
}

proof fn signs_drop(a: F64, b: F64) {
  require a.abs() <= 70.0, b.abs() <= 70.0, (a - b).abs() <= 5.5e-12 or (a + b).abs() <= 5.5e-12

  claim (a.abs() - b.abs()).abs() <= 6e-12

  if a < 0.0 {
    prove (a + b.abs()).abs() <= 5.8e-12 by { cases b >= 0.0 }
  }
}

proof fn errors_add(a: Point, b: Point, c: Point, first: F64, second: F64) {
  require is_under(a, 17.0),
    is_under(b, 17.0),
    is_under(c, 17.0),
    0.0 <= first <= 1e-9,
    0.0 <= second <= 1e-9
  require is_within(a, b, first), is_within(b, c, second)

  claim is_within(a, c, first + second + 1e-14)
}

proof fn step_cancels(a: Small, b: Point, step: Small, other: Small) {
  require is_small(b), is_product(other, a, step), has_length_1(step, 1e-14)

  claim (a.dot(b) - other.dot(product(b, step))).abs() <= 2.2e-12

  product_is_bounded(a, step)
  product_is_bounded(b, step)
  length_cancels(a, b, step)
  nudge_first(other, product(a, step), product(b, step))
}

proof fn length_cancels(a: Point, b: Point, step: Small) {
  require is_small(a), is_small(b), has_length_1(step, 1e-14)

  claim (product(a, step).dot(product(b, step)) - a.dot(b)).abs() <= 3e-13
}

proof fn conjugate_cancels(a: Small, unit: Small) {
  require has_length_1(unit, 1e-14)

  claim is_within(product(product(a, conjugate(unit)), unit), a, 2e-13)

  conjugate_scales(a, unit)
  scale_cancels(product(product(a, conjugate(unit)), unit), a, unit.length_squared())
}

proof fn conjugate_scales(a: Small, b: Small) {
  claim is_within(product(product(a, conjugate(b)), b), a * b.length_squared(), 1e-13)

  (both, scaled) = (product(product(a, conjugate(b)), b), a * b.length_squared())
  prove (both.x - scaled.x).abs() <= 1e-13
  prove (both.y - scaled.y).abs() <= 1e-13
  prove (both.z - scaled.z).abs() <= 1e-13
  prove (both.w - scaled.w).abs() <= 1e-13
}

proof fn scale_cancels(near: Point, a: Small, scale: F64) {
  require (scale - 1.0).abs() <= 2e-14, is_within(near, a * scale, 1e-13)

  claim is_within(near, a, 2e-13)
}

proof fn product_is_associative(a: Point, b: Point, c: Point, d: Point) {
  require is_small(a), is_small(b), is_small(c), is_small(d)

  claim (d.dot(product(product(a, b), c)) - d.dot(product(a, product(b, c)))).abs() <= 2e-13
}

proof fn nudge_turn(from: Small, to: Small, turn: Small, near: Point) {
  require is_under(near, 4.1), is_alike(turn, near, 1e-13)

  spec (found, wanted) = (from.dot(product(to, turn)), from.dot(product(to, near)))
  claim (found - wanted).abs() <= 2.2e-12 or (found + wanted).abs() <= 2.2e-12

  product_is_bounded(to, turn)
  if is_within(turn, near, 1e-13) {
    nudge_product(to, turn, near, 1e-13)
    product_is_bounded(to, near)
    nudge_dot(from, product(to, turn), product(to, near), 4.5e-13)
  } else {
    nudge_product(to, turn, -near, 1e-13)
    product_is_bounded(to, -near)
    nudge_dot(from, product(to, turn), product(to, -near), 4.5e-13)
    prove (from.dot(product(to, -near)) + wanted).abs() <= 2e-13
    prove (found + wanted).abs() <= 2.2e-12
  }
}

proof fn nudge_first(a: Point, near: Point, b: Point) {
  require is_small(a), is_under(near, 4.1), is_under(b, 4.1), is_within(a, near, 1e-13)

  claim (a.dot(b) - near.dot(b)).abs() <= 1.8e-12
}

proof fn nudge_dot(a: Small, b: Point, near: Point, error: F64) {
  require is_under(b, 17.0), is_under(near, 17.0), 0.0 <= error <= 1e-9, is_within(b, near, error)

  claim (a.dot(b) - a.dot(near)).abs() <= 4.1 * error + 1e-13
}

proof fn nudge_product(a: Small, b: Point, near: Point, error: F64) {
  require is_under(b, 4.1), is_under(near, 4.1), 0.0 <= error <= 1e-9, is_within(b, near, error)

  claim is_within(product(a, b), product(a, near), 4.1 * error + 2e-14)
  claim is_within(product(b, a), product(near, a), 4.1 * error + 2e-14)

  nudge_right(a, b, near, error)
  nudge_left(a, b, near, error)
}

proof fn nudge_right(a: Small, b: Point, near: Point, error: F64) {
  require is_under(b, 4.1), is_under(near, 4.1), 0.0 <= error <= 1e-9, is_within(b, near, error)

  claim is_within(product(a, b), product(a, near), 4.1 * error + 2e-14)

  (found, wanted) = (product(a, b), product(a, near))
  prove (found.x - wanted.x).abs() <= 4.1 * error + 2e-14
  prove (found.y - wanted.y).abs() <= 4.1 * error + 2e-14
  prove (found.z - wanted.z).abs() <= 4.1 * error + 2e-14
  prove (found.w - wanted.w).abs() <= 4.1 * error + 2e-14
}

proof fn nudge_left(a: Small, b: Point, near: Point, error: F64) {
  require is_under(b, 4.1), is_under(near, 4.1), 0.0 <= error <= 1e-9, is_within(b, near, error)

  claim is_within(product(b, a), product(near, a), 4.1 * error + 2e-14)

  (found, wanted) = (product(b, a), product(near, a))
  prove (found.x - wanted.x).abs() <= 4.1 * error + 2e-14
  prove (found.y - wanted.y).abs() <= 4.1 * error + 2e-14
  prove (found.z - wanted.z).abs() <= 4.1 * error + 2e-14
  prove (found.w - wanted.w).abs() <= 4.1 * error + 2e-14
}

proof fn product_is_bounded(a: Point, b: Point) {
  require is_under(a, 4.1), is_under(b, 4.1)

  claim if is_small(a) and is_small(b) { is_under(product(a, b), 4.1) }
  claim if is_small(a) or is_small(b) { is_under(product(a, b), 17.0) }
}

spec fn is_under(q: Point, limit: F64) -> Bool {
  q.x.abs() <= limit and q.y.abs() <= limit and q.z.abs() <= limit and q.w.abs() <= limit
}

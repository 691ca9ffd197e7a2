// Completes a symmetry, by finding all the rotations that its generators make.
//
// Generators are often rounded, so there are three attempts. The first to succeed is the answer.
// 1. `by_products`: their products close to within the tolerance. If that could be chance, the
//    second attempt is preferred.
// 2. `by_nearness`: each is within the tolerance of a symmetry that's plainly the one meant.
// 3. `as_default`: the tolerance is wider than the default, and those two succeed at the default.

import math { tau }
import ./completion_rules {
  do_not_close, exact_error, is_closed, is_complete, lists_all, products_are_near,
}
import ./finite
import ./fit
import ./ideal
import ./lookup { has_near }
import ./products
import ./rotation { Rotation, rounding }

pub const default_max_size = 1000
pub const default_tolerance: F64 = 1e-5

// About 1/2,000 of a turn. At six places, the number of finer steps in a turn would be a guess. So
// they're only recognized at a tolerance under the default, which says that they have more places.
const finest_rounded_step = default_tolerance.sqrt()

// Returns the exact symmetry that the generators make to within `tolerance`, starting with the
// identity, or none if it has more than `max_size` rotations or there isn't one.
pub fn complete(generators: [Rotation], max_size: Size, tolerance: F64) -> List<Rotation>? {
  require max_size >= 1, tolerance >= rounding

  claim if result is some(turns) {
    turns.size <= max_size and is_complete(turns, generators, tolerance)
  }

  claim if result is none {
    any listed: List<Rotation> { do_not_close(listed, generators, max_size, tolerance) }
  }

  at_tolerance(generators, max_size, tolerance) else as_default(generators, max_size, tolerance)
}

// Makes the first two attempts.
fn at_tolerance(generators: [Rotation], max_size: Size, tolerance: F64) -> List<Rotation>? {
  require max_size >= 1, tolerance >= rounding

  claim if result is some(turns) {
    turns.size <= max_size and is_complete(turns, generators, tolerance)
  }

  claim if result is none {
    any listed: List<Rotation> { do_not_close(listed, generators, max_size, tolerance) }
  }

  closed = by_products(generators, max_size, tolerance)

  // The products of a rounded step can miss the identity, and go on around until they meet it by
  // chance. So unless the generators are exact, a simpler symmetry that they're near comes first.
  if closed is some(turns) {
    is_exact = generators.all(generator => has_near(turns, generator, exact_error))
    if is_exact or not could_be_chance(turns, generators, tolerance) { return turns }
  }

  by_nearness(generators, max_size, tolerance) else closed
}

// Returns the symmetry of generators whose products close to within `tolerance`.
fn by_products(generators: [Rotation], max_size: Size, tolerance: F64) -> List<Rotation>? {
  require max_size >= 1, tolerance >= rounding

  claim if result is some(turns) {
    turns.size <= max_size and is_complete(turns, generators, tolerance)
  }

  claim if result is none {
    any listed: List<Rotation> { do_not_close(listed, generators, max_size, tolerance) }
  }

  rough = products.as_multiplied(generators, max_size, tolerance)
  if rough.size > max_size { return none }
  if made_exact(rough, generators, tolerance) is some(turns) { return turns }

  // Products that close exactly are a symmetry as they are. No such case is known to get here,
  // but this keeps a slip in the geometry, which isn't proved, from refusing exact generators.
  proof products_are_near(rough, generators, tolerance)
  if closes_exactly(rough, generators, tolerance) { rough } else { none }
}

// Returns the symmetry that each generator is within `tolerance` of, unless that could be chance.
fn by_nearness(generators: [Rotation], max_size: Size, tolerance: F64) -> List<Rotation>? {
  require max_size >= 1

  claim if result is some(turns) {
    turns.size <= max_size and is_complete(turns, generators, tolerance)
  }

  // A generator's error adds up over a product, so n steps of a rounded 1/n turn miss the identity
  // by n times as much. The slack allows for that, but stays under half of a step that was given,
  // or the products would seem to close a step early. Rough copies of one rotation aren't a step.
  finest_step = max(min(tolerance.sqrt(), finest_rounded_step), 3.0 * tolerance)
  slack = min(tolerance.sqrt(), least_given_turn(generators, finest_step) / 2.0)

  // A prism has two rotations for each step.
  most = (2.0 * tau / slack).to_int_clamped(1, max_size)
  rougher = products.as_multiplied(generators, most, slack)
  if rougher.size > most { return none }

  turns = try made_exact(rougher, generators, tolerance)
  if could_be_chance(turns, generators, tolerance) { none } else { turns }
}

// Returns the symmetry that the default tolerance finds, if the caller's is wider and it fits. A
// wider one puts more near misses down to chance, but that's no reason to doubt those that are as
// near as the default asks.
fn as_default(generators: [Rotation], max_size: Size, tolerance: F64) -> List<Rotation>? {
  claim if result is some(turns) {
    turns.size <= max_size and is_complete(turns, generators, tolerance)
  }

  if tolerance <= default_tolerance { return none }

  // Rough products can outnumber the symmetry's rotations, so they get the default's room at least.
  turns = try at_tolerance(generators, max(max_size, default_max_size), default_tolerance)
  if turns.size > max_size { return none }
  products.snapped_to(turns, generators, tolerance)
}

// The rough products would put the generators' errors into every distance, so they're only used to
// recognize the symmetry. There may be fewer exact ones, since rough ones can miss each other.
fn made_exact(rough: [Rotation], generators: [Rotation], tolerance: F64) -> List<Rotation>? {
  require rough.size >= 1

  claim if result is some(turns) {
    turns.size <= rough.size and is_complete(turns, generators, tolerance)
  }

  products.snapped_to(
    fit.tilt_to_match(try ideal.exact_rotations(rough), generators),
    generators,
    tolerance,
  )
}

fn closes_exactly(turns: [Rotation], generators: [Rotation], tolerance: F64) -> Bool {
  claim result
    == (lists_all(turns, generators, tolerance) and is_closed(turns, generators, exact_error))

  generators.all(generator => has_near(turns, generator, tolerance))
    and turns.all(
      turn => generators.all(generator => has_near(turns, turn.times(generator), exact_error))
    )
}

// Most angles are within the tolerance of some fraction of a turn, as 1 radian is of 113/710. So
// being that near only shows what was meant if the symmetry has few sides, or if it was given by
// its smallest turn. That's a generator, or the turn between two of them.
fn could_be_chance(turns: [Rotation], generators: [Rotation], tolerance: F64) -> Bool {
  require turns.size >= 1

  // About one angle in a hundred is near a fraction with this many sides, which is 100 by default.
  few_sides = max((0.1 / tolerance).sqrt().round(), 6.0)
  step = finite.smallest_turn(turns)
  if (tau / step).round() <= few_sides { return false }

  least_given_turn(generators, step / 2.0) >= 1.5 * step
}

// Returns the smallest angle, from `lowest` up, of a generator or of the turn between two of them.
// It's infinite if there's none.
fn least_given_turn(generators: [Rotation], lowest: F64) -> F64 {
  given = [Rotation.identity()] + generators
  var least = F64.infinity()
  for at, later in given {
    for earlier in given[..at] {
      angle = earlier.angle_to(later)
      if angle >= lowest { least = min(least, angle) }
    }
  }

  least
}

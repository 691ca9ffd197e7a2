// Completes a symmetry, by finding all the rotations that its generators make.

import math { tau }
import vectors { vec4 }
import ./finite
import ./fit
import ./ideal
import ./rotation { Rotation, is_near, point, rounding }

// Products that are this near are exactly the same. It's well under the narrowest tolerance, or two
// rough copies of a rotation could count as different while their products counted as the same.
const exact_error = 1e-13

// About 1/2,000 of a turn. At six places, the number of finer steps in a turn would be a guess. So
// they're only recognized at a tolerance under the default, which says that they have more places.
const finest_rounded_step = F64(1e-5).sqrt()

// Returns the exact symmetry that the generators make to within `tolerance`, starting with the
// identity, or none if it has more than `max_size` rotations or there isn't one.
pub fn complete(generators: [Rotation], max_size: Size, tolerance: F64) -> List<Rotation>? {
  require max_size >= 1, tolerance >= rounding

  claim if result is some(turns) {
    turns.size <= max_size and is_complete(turns, generators, tolerance)
  }

  claim if result is none {
    any products: List<Rotation> { do_not_close(products, generators, max_size, tolerance) }
  }

  closed = by_products(generators, max_size, tolerance)

  // The products of a rounded step can miss the identity, and go on around until they meet it by
  // chance. So unless the generators are exact, a simpler symmetry that they're near comes first.
  if closed is some(turns) {
    is_exact = generators.all(generator => has_near(turns, generator, exact_error))
    if is_exact or not could_be_chance(turns, generators, tolerance) { return turns }
  }

  by_nearness(generators, max_size, tolerance) else closed
}

// Returns the symmetry of generators whose products close to within `tolerance`.
fn by_products(generators: [Rotation], max_size: Size, tolerance: F64) -> List<Rotation>? {
  require max_size >= 1, tolerance >= rounding

  claim if result is some(turns) {
    turns.size <= max_size and is_complete(turns, generators, tolerance)
  }

  claim if result is none {
    any products: List<Rotation> { do_not_close(products, generators, max_size, tolerance) }
  }

  rough = products_of(generators, max_size, tolerance)
  if rough.size > max_size { return none }
  if made_exact(rough, generators, tolerance) is some(turns) { return turns }

  // Products that close exactly are a symmetry as they are. No such case is known to get here,
  // but this keeps a slip in the geometry, which isn't proved, from refusing exact generators.
  proof products_are_near(rough, generators, tolerance)
  if closes_exactly(rough, generators, tolerance) { rough } else { none }
}

// Returns the symmetry that each generator is within `tolerance` of, unless that could be chance.
fn by_nearness(generators: [Rotation], max_size: Size, tolerance: F64) -> List<Rotation>? {
  require max_size >= 1

  claim if result is some(turns) {
    turns.size <= max_size and is_complete(turns, generators, tolerance)
  }

  // A generator's error adds up over a product, so n steps of a rounded 1/n turn miss the identity
  // by n times as much. The slack allows for that, but stays under half of a step that was given,
  // or the products would seem to close a step early. Rough copies of one rotation aren't a step.
  finest_step = max(min(tolerance.sqrt(), finest_rounded_step), 3.0 * tolerance)
  slack = min(tolerance.sqrt(), least_given_turn(generators, finest_step) / 2.0)

  // A prism has two rotations for each step.
  most = (2.0 * tau / slack).to_int_clamped(1, max_size)
  rougher = products_of(generators, most, slack)
  if rougher.size > most { return none }

  turns = try made_exact(rougher, generators, tolerance)
  if could_be_chance(turns, generators, tolerance) { none } else { turns }
}

// Returns every product of the generators, starting with the identity, but stops as soon as it has
// more than `max_size`. Inverses need no step of their own, since in a finite set each is a power.
pub fn products_of(generators: [Rotation], max_size: Size, tolerance: F64) -> List<Rotation> {
  require max_size >= 1

  claim are_products(result, generators) and has_no_repeats(result, tolerance)
  claim if tolerance >= rounding and result.size <= max_size {
    is_closed(result, generators, tolerance)
  }

  proof rotation.products_return()
  var found: List<Rotation> = [Rotation.identity()], done: Size = 0, hints = Hints()
  while done < found.size {
    // No generator leads out of the list from the rotations that are done.
    invariant if tolerance >= rounding {
      every at in 0..done { lists_products(found, found[at], generators, tolerance) }
    }

    decreases max_size - done

    for tried, generator in generators {
      invariant are_products(found, generators) and has_no_repeats(found, tolerance)

      invariant if tolerance >= rounding {
        lists_products(found, found[done], generators[..tried], tolerance)
      }

      product = found[done].times(generator)
      if find_listed(found, product, tolerance, edit hints) is not none { continue }
      found.push(product)
      if found.size > max_size { return found }
    }

    done += 1
  }

  found
}

// The rough products would put the generators' errors into every distance, so they're only used to
// recognize the symmetry. There may be fewer exact ones, since rough ones can miss each other.
fn made_exact(rough: [Rotation], generators: [Rotation], tolerance: F64) -> List<Rotation>? {
  require rough.size >= 1

  claim if result is some(turns) {
    turns.size <= rough.size and is_complete(turns, generators, tolerance)
  }

  products_among(
    fit.tilt_to_match(try ideal.exact_rotations(rough), generators),
    generators,
    tolerance,
  )
}

// Finds the generators' products, and replaces each with the one of a symmetry's rotations that's
// within `tolerance`. Returns none if one has no such rotation.
pub fn products_among(
  symmetry: [Rotation],
  generators: [Rotation],
  tolerance: F64,
) -> List<Rotation>? {
  require symmetry.size >= 1

  claim if result is some(turns) {
    turns.size <= symmetry.size and is_complete(turns, generators, tolerance)
  }

  proof rotation.products_return()
  exact = symmetry.sorted_by(sort_key)
  var found: List<Rotation> = [Rotation.identity()], done: Size = 0, hints = Hints()
  while done < found.size {
    invariant are_near_products(found, generators, tolerance) and has_no_repeats(found, tolerance)
    invariant every at in 0..done { lists_products(found, found[at], generators, tolerance) }
    decreases symmetry.size - done

    for tried, generator in generators {
      invariant are_near_products(found, generators, tolerance) and has_no_repeats(found, tolerance)
      invariant lists_products(found, found[done], generators[..tried], tolerance)

      product = found[done].times(generator)
      turn = try find_near(exact, product, tolerance)
      if find_listed(found, turn, tolerance, edit hints) is some(at) {
        if not is_near(found[at], product, tolerance) { return none }
      } else {
        if found.size == symmetry.size { return none }
        found.push(turn)
      }
    }

    done += 1
  }

  if generators.all(generator => has_near(found, generator, tolerance)) { found } else { none }
}

fn closes_exactly(turns: [Rotation], generators: [Rotation], tolerance: F64) -> Bool {
  claim result
    == (lists_all(turns, generators, tolerance) and is_closed(turns, generators, exact_error))

  generators.all(generator => has_near(turns, generator, tolerance))
    and turns.all(
      turn => generators.all(generator => has_near(turns, turn.times(generator), exact_error))
    )
}

// Most angles are within the tolerance of some fraction of a turn, as 1 radian is of 113/710. So
// being that near only shows what was meant if the symmetry has few sides, or if it was given by
// its smallest turn. That's a generator, or the turn between two of them.
fn could_be_chance(turns: [Rotation], generators: [Rotation], tolerance: F64) -> Bool {
  require turns.size >= 1

  // About one angle in a hundred is near a fraction with this many sides, which is 100 by default.
  few_sides = max((0.1 / tolerance).sqrt().round(), 6.0)
  step = finite.smallest_turn(turns)
  if (tau / step).round() <= few_sides { return false }

  least_given_turn(generators, step / 2.0) >= 1.5 * step
}

// Returns the smallest angle, from `lowest` up, of a generator or of the turn between two of them.
// It's infinite if there's none.
fn least_given_turn(generators: [Rotation], lowest: F64) -> F64 {
  given = [Rotation.identity()] + generators
  var least = F64.infinity()
  for at, later in given {
    for earlier in given[..at] {
      angle = earlier.angle_to(later)
      if angle >= lowest { least = min(least, angle) }
    }
  }

  least
}

// Two rotations' keys differ by less than the angle between them. The weights are unrelated
// numbers, so that a symmetry's rotations don't tie.
fn sort_key(turn: Rotation) -> F64 { point(turn).dot(vec4(0.3142, 0.4343, 0.5772, 0.6180)).abs() }

// Searches rotations that are sorted by `sort_key`.
fn find_near(sorted: [Rotation], wanted: Rotation, tolerance: F64) -> Rotation? {
  claim if result is some(turn) { is_near(turn, wanted, tolerance) }

  lowest = sort_key(wanted) - tolerance
  start = sorted.partition_point(turn => sort_key(turn) < lowest)
  try sorted[start..].first_where(turn => is_near(turn, wanted, tolerance))
}

// For each cell of a fine grid, the position where a quaternion in that cell was last found.
type Hints = Map<[u64; 4], Int>

// Returns the position of a rotation that's near `wanted`. Many generators make each rotation many
// times, and the hints save searching the list again.
fn find_listed(listed: [Rotation], wanted: Rotation, tolerance: F64, edit hints: Hints) -> Int? {
  claim if result is some(at) {
    0 <= at < listed.size and is_near(listed[at], wanted, tolerance)
  } else {
    not lists(listed, wanted, tolerance)
  }

  steps = (point(wanted) * (2.0 / tolerance)).map(part => part.round())
  cell = [steps.x.bits(), steps.y.bits(), steps.z.bits(), steps.w.bits()]
  if hints.get(cell) is some(at)
      and listed.get(at) is some(hinted)
      and is_near(hinted, wanted, tolerance) {
    return at
  }

  at = try listed.find_where(turn => is_near(turn, wanted, tolerance))
  hints[cell] = at
  at
}

fn has_near(rotations: [Rotation], wanted: Rotation, tolerance: F64) -> Bool {
  rotations.any(listed => is_near(listed, wanted, tolerance))
}

// The list has all that the generators make, and only that, and has each rotation once.
pub spec fn is_complete(turns: [Rotation], generators: [Rotation], tolerance: F64) -> Bool {
  lists_all(turns, generators, tolerance)
    and is_closed(turns, generators, tolerance)
    and are_near_products(turns, generators, tolerance)
    and has_no_repeats(turns, tolerance)
}

// These are different products of the generators, and either there are too many of them, or they
// only come near to closing. Exact generators of a symmetry within the limit have no such list.
pub spec fn do_not_close(
  products: [Rotation],
  generators: [Rotation],
  max_size: Int,
  tolerance: F64,
) -> Bool {
  are_products(products, generators)
    and has_no_repeats(products, tolerance)
    and (products.size > max_size
      or (is_closed(products, generators, tolerance)
        and not (lists_all(products, generators, tolerance)
          and is_closed(products, generators, exact_error))))
}

// The first is the identity, and each of the others is an earlier one times a generator.
spec fn are_products(turns: [Rotation], generators: [Rotation]) -> Bool {
  turns.size >= 1 and identical(turns[0], Rotation.identity()) and every later in 1..turns.size {
    any earlier in 0..later {
      any generator in generators { identical(turns[later], turns[earlier].times(generator)) }
    }
  }
}

// The same, to within the tolerance.
spec fn are_near_products(turns: [Rotation], generators: [Rotation], tolerance: F64) -> Bool {
  turns.size >= 1 and identical(turns[0], Rotation.identity()) and every later in 1..turns.size {
    any earlier in 0..later {
      any generator in generators {
        is_near(turns[later], turns[earlier].times(generator), tolerance)
      }
    }
  }
}

// No generator leads out of the list.
spec fn is_closed(turns: [Rotation], generators: [Rotation], tolerance: F64) -> Bool {
  every turn in turns { lists_products(turns, turn, generators, tolerance) }
}

spec fn lists_products(
  turns: [Rotation],
  turn: Rotation,
  generators: [Rotation],
  tolerance: F64,
) -> Bool {
  every generator in generators { lists(turns, turn.times(generator), tolerance) }
}

spec fn lists_all(turns: [Rotation], wanted: [Rotation], tolerance: F64) -> Bool {
  every each_one in wanted { lists(turns, each_one, tolerance) }
}

spec fn has_no_repeats(turns: [Rotation], tolerance: F64) -> Bool {
  every later in 0..turns.size {
    every earlier in 0..later { not is_near(turns[earlier], turns[later], tolerance) }
  }
}

spec fn lists(turns: [Rotation], wanted: Rotation, tolerance: F64) -> Bool {
  any turn in turns { is_near(turn, wanted, tolerance) }
}

proof fn products_are_near(turns: [Rotation], generators: [Rotation], tolerance: F64) {
  require are_products(turns, generators), tolerance >= rounding

  claim are_near_products(turns, generators, tolerance)

  prove every turn in turns { is_near(turn, turn, tolerance) }
}

// Completes a symmetry, by finding all the rotations that its generators make.

import math { tau }
import vectors { vec4 }
import ./finite
import ./fit
import ./ideal
import ./rotation { Rotation, is_near, point }

// Returns the exact symmetry that the generators make to within `tolerance`, starting with the
// identity, or none if it has more than `max_size` rotations or there isn't one.
pub fn complete(generators: [Rotation], max_size: Int, tolerance: F64) -> List<Rotation>? {
  require max_size >= 1

  claim if result is some(turns) {
    1 <= turns.size <= max_size
      and has_no_repeats(turns, tolerance)
      and every generator in generators { lists(turns, generator, tolerance) }
  }

  if close(generators, max_size, tolerance) is some(rough) {
    if made_exact(rough, generators, tolerance) is some(turns) { return turns }
  }

  // A generator's error adds up over a product, so n steps of a rounded 1/n turn miss the identity
  // by n times as much. For the finest symmetry that can be recognized, this slack is about midway
  // between that and one step.
  slack = tolerance.sqrt()
  finest = (tau / slack).to_int_clamped(1, max_size)
  turns = try made_exact(try close(generators, finest, slack), generators, tolerance)
  if could_be_chance(turns, generators, tolerance) { none } else { turns }
}

// Returns every product of the generators, starting with the identity, or none if there are more
// than `max_size`. Inverses need no step of their own, since in a finite set each is a power.
pub fn close(generators: [Rotation], max_size: Int, tolerance: F64) -> List<Rotation>? {
  require max_size >= 1

  claim if result is some(turns) {
    1 <= turns.size <= max_size and has_no_repeats(turns, tolerance)
  }

  var found: List<Rotation> = [Rotation.identity()], done = 0
  while done < found.size {
    invariant 1 <= found.size <= max_size and has_no_repeats(found, tolerance)

    for generator in generators {
      product = found[done].times(generator)
      if has_near(found, product, tolerance) { continue }
      if found.size == max_size { return none }
      found.push(product)
    }

    done += 1
  }

  found
}

// The rough products would put the generators' errors into every distance, so they're only used to
// recognize the symmetry. This finds the products again, and replaces each with an exact rotation
// that's within `tolerance`. There may be fewer, since rough ones can miss each other.
fn made_exact(rough: [Rotation], generators: [Rotation], tolerance: F64) -> List<Rotation>? {
  require rough.size >= 1

  claim if result is some(turns) {
    1 <= turns.size <= rough.size
      and has_no_repeats(turns, tolerance)
      and every generator in generators { lists(turns, generator, tolerance) }
  }

  exact = fit.tilt_to_match(try ideal.exact_rotations(rough), generators).sorted_by(sort_key)
  var found: List<Rotation> = [Rotation.identity()], done = 0
  while done < found.size {
    invariant 1 <= found.size <= rough.size and has_no_repeats(found, tolerance)

    for generator in generators {
      product = found[done].times(generator)
      turn = try find_near(exact, product, tolerance)
      if not has_near(found, turn, tolerance) {
        if found.size == rough.size { return none }
        found.push(turn)
      }
    }

    done += 1
  }

  if generators.all(generator => has_near(found, generator, tolerance)) { found } else { none }
}

// Most angles are within the tolerance of some fraction of a turn, as 1 radian is of 113/710. So
// being that near only shows what was meant if the symmetry has few sides, or if it was given by
// its smallest turn. That's a generator, or the turn between two of them.
fn could_be_chance(turns: [Rotation], generators: [Rotation], tolerance: F64) -> Bool {
  require turns.size >= 1

  // About one angle in a hundred is near a fraction with this many sides, which is 100 by default.
  few_sides = max((0.1 / tolerance).sqrt().round(), 6.0)
  step = finite.smallest_turn(turns)
  if (tau / step).round() <= few_sides { return false }

  given = [Rotation.identity()] + generators
  not given.any(a => given.any(b => (a.angle_to(b) / step).round() == 1.0))
}

// Two rotations' keys differ by less than the angle between them. The weights are unrelated
// numbers, so that a symmetry's rotations don't tie.
fn sort_key(turn: Rotation) -> F64 { point(turn).dot(vec4(0.3142, 0.4343, 0.5772, 0.6180)).abs() }

// Searches rotations that are sorted by `sort_key`.
fn find_near(sorted: [Rotation], wanted: Rotation, tolerance: F64) -> Rotation? {
  lowest = sort_key(wanted) - tolerance
  start = sorted.partition_point(turn => sort_key(turn) < lowest)
  try sorted[start..].first_where(turn => is_near(turn, wanted, tolerance))
}

fn has_near(rotations: [Rotation], wanted: Rotation, tolerance: F64) -> Bool {
  rotations.any(listed => is_near(listed, wanted, tolerance))
}

pub spec fn has_no_repeats(turns: [Rotation], tolerance: F64) -> Bool {
  every later in 0..turns.size {
    every earlier in 0..later { not is_near(turns[earlier], turns[later], tolerance) }
  }
}

pub spec fn lists(turns: [Rotation], wanted: Rotation, tolerance: F64) -> Bool {
  any turn in turns { is_near(turn, wanted, tolerance) }
}

// Completes a symmetry, by finding all the rotations that its generators make.

import ./ideal
import ./rotation { Rotation, is_near }

// Returns the exact symmetry that the generators make to within `tolerance`, starting with the
// identity, or none if it has more than `max_size` rotations or there isn't one.
pub fn complete(generators: [Rotation], max_size: Int, tolerance: F64) -> List<Rotation>? {
  require max_size >= 1

  claim if result is some(turns) {
    1 <= turns.size <= max_size
      and has_no_repeats(turns, tolerance)
      and every generator in generators { lists(turns, generator, tolerance) }
  }

  // The rough products would put the generators' errors into every distance, so they're only used
  // to recognize the symmetry.
  rough = try close(generators, max_size, tolerance)
  exact = try close(try ideal.exact_generators(rough), rough.size, tolerance)
  is_match =
    exact.size == rough.size and generators.all(generator => has_near(exact, generator, tolerance))

  if is_match { exact } else { none }
}

// Returns every product of the generators, starting with the identity, or none if there are more
// than `max_size`. Inverses need no step of their own, since in a finite set each is a power.
fn close(generators: [Rotation], max_size: Int, tolerance: F64) -> List<Rotation>? {
  require max_size >= 1

  claim if result is some(turns) {
    1 <= turns.size <= max_size and has_no_repeats(turns, tolerance)
  }

  var found: List<Rotation> = [Rotation.identity()], done = 0
  while done < found.size {
    invariant 1 <= found.size <= max_size and has_no_repeats(found, tolerance)

    for generator in generators {
      product = found[done].times(generator)
      if has_near(found, product, tolerance) { continue }
      if found.size == max_size { return none }
      found.push(product)
    }

    done += 1
  }

  found
}

fn has_near(rotations: [Rotation], wanted: Rotation, tolerance: F64) -> Bool {
  rotations.any(listed => is_near(listed, wanted, tolerance))
}

pub spec fn has_no_repeats(turns: [Rotation], tolerance: F64) -> Bool {
  every later in 0..turns.size {
    every earlier in 0..later { not is_near(turns[earlier], turns[later], tolerance) }
  }
}

pub spec fn lists(turns: [Rotation], wanted: Rotation, tolerance: F64) -> Bool {
  any turn in turns { is_near(turn, wanted, tolerance) }
}

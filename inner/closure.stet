// Completes a symmetry, by finding all the rotations that its generators make.

import ./rotation { Rotation, is_near }

// Returns every product of the generators, starting with the identity, or none if there are more
// than `max_size`. Inverses need no step of their own, since in a finite set each is a power.
pub fn close(generators: [Rotation], max_size: Int, tolerance: F64) -> List<Rotation>? {
  require max_size >= 1

  var found: List<Rotation> = [Rotation.identity()], done = 0
  while done < found.size {
    for generator in generators {
      product = found[done].times(generator)
      if has_near(found, product, tolerance) { continue }
      if found.size == max_size { return none }
      found.push(product)
    }

    done += 1
  }

  found
}

fn has_near(rotations: [Rotation], wanted: Rotation, tolerance: F64) -> Bool {
  rotations.any(listed => is_near(listed, wanted, tolerance))
}

// Lists the products of some generators, by multiplying each one that's found by each generator.

import ./completion_rules {
  are_near_products, are_products, has_no_repeats, is_closed, is_complete, lists_products,
}
import ./lookup { Hints, find_in_sorted, find_with_hints, has_near, sorted_for_lookup }
import ./rotation { Rotation, is_near, rounding }

// Returns every product of the generators, starting with the identity, but stops as soon as it has
// more than `max_size`. Inverses need no step of their own, since in a finite set each is a power.
pub fn products_of(generators: [Rotation], max_size: Size, tolerance: F64) -> List<Rotation> {
  require max_size >= 1

  claim are_products(result, generators) and has_no_repeats(result, tolerance)
  claim if tolerance >= rounding and result.size <= max_size {
    is_closed(result, generators, tolerance)
  }

  proof rotation.products_return()
  var found: List<Rotation> = [Rotation.identity()], done: Size = 0, hints = Hints()
  while done < found.size {
    // No generator leads out of the list from the rotations that are done.
    invariant if tolerance >= rounding {
      every at in 0..done { lists_products(found, found[at], generators, tolerance) }
    }

    decreases max_size - done

    for tried, generator in generators {
      invariant are_products(found, generators) and has_no_repeats(found, tolerance)

      invariant if tolerance >= rounding {
        lists_products(found, found[done], generators[..tried], tolerance)
      }

      product = found[done].times(generator)
      if find_with_hints(found, product, tolerance, edit hints) is not none { continue }
      found.push(product)
      if found.size > max_size { return found }
    }

    done += 1
  }

  found
}

// Finds the generators' products, and replaces each with the one of a symmetry's rotations that's
// within `tolerance`. Returns none if one has no such rotation.
pub fn products_among(
  symmetry: [Rotation],
  generators: [Rotation],
  tolerance: F64,
) -> List<Rotation>? {
  require symmetry.size >= 1

  claim if result is some(turns) {
    turns.size <= symmetry.size and is_complete(turns, generators, tolerance)
  }

  proof rotation.products_return()
  exact = sorted_for_lookup(symmetry)
  var found: List<Rotation> = [Rotation.identity()], done: Size = 0, hints = Hints()
  while done < found.size {
    invariant are_near_products(found, generators, tolerance) and has_no_repeats(found, tolerance)
    invariant every at in 0..done { lists_products(found, found[at], generators, tolerance) }
    decreases symmetry.size - done

    for tried, generator in generators {
      invariant are_near_products(found, generators, tolerance) and has_no_repeats(found, tolerance)
      invariant lists_products(found, found[done], generators[..tried], tolerance)

      product = found[done].times(generator)
      turn = try find_in_sorted(exact, product, tolerance)
      if find_with_hints(found, turn, tolerance, edit hints) is some(at) {
        if not is_near(found[at], product, tolerance) { return none }
      } else {
        if found.size == symmetry.size { return none }
        found.push(turn)
      }
    }

    done += 1
  }

  if generators.all(generator => has_near(found, generator, tolerance)) { found } else { none }
}

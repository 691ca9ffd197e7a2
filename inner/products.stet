// Lists the products of some generators, by multiplying each one that's found by each generator.

import ./completion_rules {
  are_near_products, are_products, has_no_repeats, is_closed, is_complete, lists_products,
}
import ./lookup { Hints, find_in_sorted, find_with_hints, has_near, sorted_for_lookup }
import ./rotation { Rotation, is_near, rounding }

// Returns every product as it comes out, with the generators' errors in it. Starts with the
// identity, and stops as soon as it has more than `max_size`.
pub fn as_multiplied(generators: [Rotation], max_size: Size, tolerance: F64) -> List<Rotation> {
  require max_size >= 1

  claim are_products(result, generators) and has_no_repeats(result, tolerance)
  claim if tolerance >= rounding and result.size <= max_size {
    is_closed(result, generators, tolerance)
  }

  var found: List<Rotation> = [Rotation.identity()]
  _ = walk(edit found, generators, max_size, tolerance, none)
  found
}

// Replaces each product with the one of a symmetry's rotations that's within `tolerance`, so that
// errors don't add up. Returns none if one has no such rotation.
pub fn snapped_to(symmetry: [Rotation], generators: [Rotation], tolerance: F64) -> List<Rotation>? {
  require symmetry.size >= 1

  claim if result is some(turns) {
    turns.size <= symmetry.size and is_complete(turns, generators, tolerance)
  }

  var found: List<Rotation> = [Rotation.identity()]
  exact = sorted_for_lookup(symmetry)
  if not walk(edit found, generators, symmetry.size, tolerance, exact) { return none }
  if generators.all(generator => has_near(found, generator, tolerance)) { found } else { none }
}

// Adds products to a list that has just the identity, and returns whether they close. It stops if
// there are more than `max_size`, or if one can't be snapped to the `exact` rotations. Inverses
// need no step of their own, since in a finite set each is a power. It's inline so that neither
// caller pays for the other's tests.
inline fn walk(
  edit found: List<Rotation>,
  generators: [Rotation],
  max_size: Size,
  tolerance: F64,
  exact: [Rotation]?,
) -> Bool {
  spec is_snapped = exact is not none

  proved require max_size >= 1 and found.size == 1 and identical(found[0], Rotation.identity())

  claim has_no_repeats(found, tolerance)
  claim if not is_snapped { are_products(found, generators) }
  claim if result and is_snapped { are_near_products(found, generators, tolerance) }
  claim if result { found.size <= max_size } else { is_snapped or found.size > max_size }
  claim if result and (is_snapped or tolerance >= rounding) {
    is_closed(found, generators, tolerance)
  }

  proof rotation.products_return()
  var done: Size = 0, hints = Hints()
  while done < found.size {
    invariant if is_snapped { are_near_products(found, generators, tolerance) }

    // No generator leads out of the list from the rotations that are done.
    invariant if is_snapped or tolerance >= rounding {
      every at in 0..done { lists_products(found, found[at], generators, tolerance) }
    }

    decreases max_size - done

    for tried, generator in generators {
      invariant has_no_repeats(found, tolerance)
      invariant if is_snapped { are_near_products(found, generators, tolerance) }
      invariant if not is_snapped { are_products(found, generators) }
      invariant if is_snapped or tolerance >= rounding {
        lists_products(found, found[done], generators[..tried], tolerance)
      }

      product = found[done].times(generator)
      turn = if exact is some(sorted) {
        find_in_sorted(sorted, product, tolerance) else return false
      } else {
        product
      }

      if find_with_hints(found, turn, tolerance, edit hints) is some(at) {
        if exact is not none and not is_near(found[at], product, tolerance) { return false }
      } else {
        found.push(turn)
        if found.size > max_size { return false }
      }
    }

    done += 1
  }

  true
}

// The terms that the claims about completing a symmetry are stated in. None of this is ever run.

import ./rotation { Rotation, is_near, rounding }

// Products that are this near are exactly the same. It's well under the narrowest tolerance, or two
// rough copies of a rotation could count as different while their products counted as the same.
pub const exact_error = 1e-13

// The list has all that the generators make, and only that, and has each rotation once.
pub spec fn is_complete(turns: [Rotation], generators: [Rotation], tolerance: F64) -> Bool {
  lists_all(turns, generators, tolerance)
    and is_closed(turns, generators, tolerance)
    and are_near_products(turns, generators, tolerance)
    and has_no_repeats(turns, tolerance)
}

// These are different products of the generators, and either there are too many of them, or they
// only come near to closing. Exact generators of a symmetry within the limit have no such list.
pub spec fn do_not_close(
  products: [Rotation],
  generators: [Rotation],
  max_size: Int,
  tolerance: F64,
) -> Bool {
  are_products(products, generators)
    and has_no_repeats(products, tolerance)
    and (products.size > max_size
      or (is_closed(products, generators, tolerance)
        and not (lists_all(products, generators, tolerance)
          and is_closed(products, generators, exact_error))))
}

// The first is the identity, and each of the others is an earlier one times a generator.
pub spec fn are_products(turns: [Rotation], generators: [Rotation]) -> Bool {
  turns.size >= 1 and identical(turns[0], Rotation.identity()) and every later in 1..turns.size {
    any earlier in 0..later {
      any generator in generators { identical(turns[later], turns[earlier].times(generator)) }
    }
  }
}

// The same, to within the tolerance.
pub spec fn are_near_products(turns: [Rotation], generators: [Rotation], tolerance: F64) -> Bool {
  turns.size >= 1 and identical(turns[0], Rotation.identity()) and every later in 1..turns.size {
    any earlier in 0..later {
      any generator in generators {
        is_near(turns[later], turns[earlier].times(generator), tolerance)
      }
    }
  }
}

// No generator leads out of the list.
pub spec fn is_closed(turns: [Rotation], generators: [Rotation], tolerance: F64) -> Bool {
  every turn in turns { lists_products(turns, turn, generators, tolerance) }
}

pub spec fn lists_products(
  turns: [Rotation],
  turn: Rotation,
  generators: [Rotation],
  tolerance: F64,
) -> Bool {
  every generator in generators { lists(turns, turn.times(generator), tolerance) }
}

pub spec fn lists_all(turns: [Rotation], wanted: [Rotation], tolerance: F64) -> Bool {
  every each_one in wanted { lists(turns, each_one, tolerance) }
}

pub spec fn has_no_repeats(turns: [Rotation], tolerance: F64) -> Bool {
  every later in 0..turns.size {
    every earlier in 0..later { not is_near(turns[earlier], turns[later], tolerance) }
  }
}

pub spec fn lists(turns: [Rotation], wanted: Rotation, tolerance: F64) -> Bool {
  any turn in turns { is_near(turn, wanted, tolerance) }
}

pub proof fn products_are_near(turns: [Rotation], generators: [Rotation], tolerance: F64) {
  require are_products(turns, generators), tolerance >= rounding

  claim are_near_products(turns, generators, tolerance)

  prove every turn in turns { is_near(turn, turn, tolerance) }
}

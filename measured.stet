// Measurements with weights or without, and the sums over them that an average needs.
//
// A search works these sums out thousands of times. So a gear, which has too many rotations to try
// for each measurement, uses its shortcut for them. The answers are the same to within rounding.

part of orientations

// A plain Rotation weighs 1, so a list of them is averaged without being copied.
trait Measured {
  pose(self) -> Rotation
  weight(self) -> F64
}

rotation.Rotation is Measured {
  fn pose(self) -> Rotation { self }
  fn weight(self) -> F64 { 1.0 }
}

// `share` is a weight over the greatest in its list, so that sums neither overflow nor lose digits.
type Weighted { orientation: Rotation, share: F64 }

Weighted is Measured {
  fn pose(self) -> Rotation { @orientation }
  fn weight(self) -> F64 { @share }
}

// Leaves out the measurements that weigh nothing.
fn with_weights(measurements: [Rotation], weights: [F64]) -> List<Weighted> {
  proved require weights.size == measurements.size

  claim result.is_empty() == not weights.any(weight => weight > 0.0)

  greatest = weights.max() else return []
  var weighted = List<Weighted>()
  for at, weight in weights {
    if weight > 0.0 {
      weighted.push(Weighted { orientation: measurements[at], share: weight / greatest })
    }
  }

  weighted
}

fn total_weight<M: Measured>(measurements: [M]) -> F64 {
  math.sum_of(measurements, measured => measured.weight())
}

// Returns the weighted sum of the least turns from `center`, each as its axis times its angle.
fn Symmetry.total_turn<M: Measured>(self, center: Rotation, measurements: [M]) -> Vector {
  var total = vec3(0.0, 0.0, 0.0)
  if @kind.gear() is some(gear) {
    gear.visit_turns(
      center,
      measurements,
      measured => measured.pose(),
      (measured, turn) => { total += turn * measured.weight() },
    )
  } else {
    for measured in measurements {
      total += rotation.to_vector(@least_turn(center, measured.pose())) * measured.weight()
    }
  }

  total
}

// Returns the weighted sum of the squared distances from `center`.
//
// A distance is the length of a least turn. A gear's shortcut only gives whole turns, but without
// one, `distance` is quicker, since it works out no axis and settles no ties.
fn Symmetry.total_square<M: Measured>(self, center: Rotation, measurements: [M]) -> F64 {
  gear = @kind.gear() else return math.sum_of(
    measurements,
    measured => @distance(center, measured.pose()).powi(2) * measured.weight(),
  )

  var total = 0.0
  gear.visit_turns(
    center,
    measurements,
    measured => measured.pose(),
    (measured, turn) => { total += turn.length_squared() * measured.weight() },
  )

  total
}

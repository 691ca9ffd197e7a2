// Averages orientations, by finding the one with the least weighted sum of squared distances.

part of orientations

// The search of scattered measurements. More of each would cost time, and seldom change the answer.
const start_count = 64
const sample_size = 256
const max_steps = 200

// Round weights would put a sample's marks exactly between two measurements, where rounding would
// choose. This moves them off. It's too small to change a pick when all weights are equal.
const mark_offset = 0.618034 / F64(2 * sample_size)

// `orientation` is a standard representative. `spread` is the weighted root mean square of its
// distances to the measurements, and a large one means that they have no clear center.
pub data Average { orientation: Rotation, spread: F64 }

// Returns the average, or none if there are no measurements.
//
// Widely scattered measurements can have several centers that are each better than anything nearby.
// Unless they show just two orientations, the result is then the best that a search finds, which
// isn't certain to be the best of all.
pub fn Symmetry.average(self, measurements: [Rotation]) -> Average? {
  claim (result is none) == measurements.is_empty()

  @average_of(measurements)
}

// Like `average`, but with a weight for each measurement. One that weighs 0 has no effect, so the
// result is none if no weight is above 0.
pub fn Symmetry.weighted_average(self, measurements: [Rotation], weights: [F64]) -> Average?
    fails InvalidWeights {
  claim succeeds == are_weights(weights, measurements.size)
  claim if succeeds { (result is none) == weights.all(weight => weight == 0.0) }

  check_weights(weights, measurements.size)
  @average_of(with_weights(measurements, weights))
}

fn Symmetry.average_of<M: Measured>(self, measurements: [M]) -> Average? {
  claim (result is none) == measurements.is_empty()

  first = (try measurements.first()).pose()
  reach = @single_center_reach()
  is_tight = measurements.all(measured => @distance(first, measured.pose()) < reach)
  start = if is_tight {
    first
  } else {
    @center_of_two(first, measurements) else @best_start(measurements)
  }

  center = @descend(start, measurements)
  Average { orientation: @standard(center), spread: @spread(center, measurements) }
}

// If all measurements are within r of one of them, the average is within 2r of that one, and so
// within 3r of each. While 3r is under half of the symmetry's smallest turn and under a right
// angle, the sum of squares is convex there, so one descent finds the true average.
fn Symmetry.single_center_reach(self) -> F64 {
  smallest_turn = if @kind is :finite(listed) { finite.smallest_turn(listed.turns) } else { pi }
  smallest_turn / 6.0
}

// Returns the true average if the measurements show `first` and just one other orientation. It's on
// a least turn from one to the other, as far along as the other's share of the weight.
fn Symmetry.center_of_two<M: Measured>(self, first: Rotation, measurements: [M]) -> Rotation? {
  second = try measurements.first_where(measured => @distance(first, measured.pose()) > rounding)
  var from = first, to = second.pose(), from_weight = 0.0, to_weight = 0.0
  for measured in measurements {
    if @distance(from, measured.pose()) <= rounding {
      from_weight += measured.weight()
    } else if @distance(to, measured.pose()) <= rounding {
      to_weight += measured.weight()
    } else {
      return none
    }
  }

  // If several turns are least, the starting end decides, so the order mustn't choose that.
  if ties.is_before(@standard(to), @standard(from)) {
    swap(edit from, edit to)
    swap(edit from_weight, edit to_weight)
  }

  whole_turn = rotation.to_vector(@least_turn(from, to))
  rotation.from_vector(whole_turn * (to_weight / (from_weight + to_weight))).times(from)
}

// Descends from starts that are spread over all orientations, and returns the best end. The starts
// are always the same, so the order of the measurements can't decide which center is found.
fn Symmetry.best_start<M: Measured>(self, measurements: [M]) -> Rotation {
  sample = @sample(measurements)
  var rng = random.new(0), best = Rotation.identity(), best_spread = F64.infinity()
  for _ in 0..start_count {
    center = @descend(rotation.uniform(edit rng), sample)
    if best_spread.is_finite() and @distance(center, best) <= rounding { continue }

    // Of centers that are equally good the first is kept, so that rounding doesn't choose.
    spread = @spread(center, measurements)
    if spread < best_spread - rounding { (best, best_spread) = (center, spread) }
  }

  best
}

// Lines the measurements up in an order that depends only on how each one looks, and picks those at
// marks that are even steps of weight apart. A heavy one is picked many times.
fn Symmetry.sample<M: Measured>(self, measurements: [M]) -> List<Weighted> {
  if measurements.size <= sample_size {
    return measurements.map(measured => Weighted {
      orientation: measured.pose(),
      share: measured.weight(),
    })
  }

  // The factors are unrelated numbers, so that regular data doesn't tie.
  var ranked = measurements.map(measured => {
    q = @standard(measured.pose()).quaternion()
    (q.w + 1.4142 * q.x + 2.7183 * q.y + 3.1416 * q.z, measured.pose(), measured.weight())
  })

  ranked.sort_by(((key, _, _)) => key)
  step = total_weight(measurements) / F64(sample_size)
  var picked = List<Weighted>(), passed = 0.0
  for (_, orientation, weight) in ranked {
    passed += weight
    while picked.size < sample_size and (F64(picked.size) + 0.5) * step + mark_offset < passed {
      picked.push(Weighted { orientation, share: 1.0 })
    }
  }

  picked
}

// Moves by the weighted mean of the least turns to the measurements until it's at rest. No step can
// raise the sum of squares. Only a center that the measurements barely favor uses up `max_steps`.
fn Symmetry.descend<M: Measured>(self, start: Rotation, measurements: [M]) -> Rotation {
  whole = total_weight(measurements)
  var center = start
  for _ in 0..max_steps {
    step = @total_turn(center, measurements) / whole
    center = rotation.from_vector(step).times(center)
    if step.length() <= rounding { break }
  }

  center
}

fn Symmetry.spread<M: Measured>(self, center: Rotation, measurements: [M]) -> F64 {
  (@total_square(center, measurements) / total_weight(measurements)).sqrt()
}

// Averages orientations, by finding the one with the least sum of squared distances to them.

part of orientations

// The search of scattered measurements. More of each would cost time, and seldom change the answer.
const start_count = 64
const sample_size = 256
const max_steps = 200

// `orientation` is a standard representative. `spread` is the root mean square of its distances to
// the measurements, and a large one means that they have no clear center.
pub data Average { orientation: Rotation, spread: F64 }

// Returns the average, or none if there are no measurements.
//
// Widely scattered measurements can have several centers that are each better than anything nearby.
// The result is then the best that a search finds, which isn't certain to be the best of all.
pub fn Symmetry.average(self, measurements: [Rotation]) -> Average? {
  claim (result is none) == measurements.is_empty()

  first = try measurements.first()
  reach = @single_center_reach()
  is_tight = measurements.all(measured => @distance(first, measured) < reach)
  start = if is_tight { first } else { @best_start(measurements) }
  center = @descend(start, measurements)
  Average { orientation: @standard(center), spread: @spread(center, measurements) }
}

// If all measurements are within r of one of them, the average is within 2r of that one, and so
// within 3r of each. While 3r is under half of the symmetry's smallest turn and under a right
// angle, the sum of squares is convex there, so one descent finds the true average.
fn Symmetry.single_center_reach(self) -> F64 {
  smallest_turn = if @kind is :finite(turns) { finite.smallest_turn(turns) } else { pi }
  smallest_turn / 6.0
}

// Descends from starts that are spread over all orientations, and returns the best end. The starts
// are always the same, so the order of the measurements can't decide which center is found.
fn Symmetry.best_start(self, measurements: [Rotation]) -> Rotation {
  sample = @sample(measurements)
  var rng = random.new(0), best = Rotation.identity(), best_spread = F64.infinity()
  for _ in 0..start_count {
    center = @descend(rotation.uniform(edit rng), sample)
    if best_spread.is_finite() and @distance(center, best) <= rounding { continue }

    // Of centers that are equally good the first is kept, so that rounding doesn't choose.
    spread = @spread(center, measurements)
    if spread < best_spread - rounding { (best, best_spread) = (center, spread) }
  }

  best
}

// Picks measurements at even steps along an order that depends only on how each one looks.
fn Symmetry.sample(self, measurements: [Rotation]) -> List<Rotation> {
  if measurements.size <= sample_size { return measurements }

  // The weights are unrelated numbers, so that regular data doesn't tie.
  var ranked = measurements.map(measured => {
    q = @standard(measured).quaternion()
    (q.w + 1.4142 * q.x + 2.7183 * q.y + 3.1416 * q.z, measured)
  })

  ranked.sort_by(((key, _)) => key)
  List.filled_by(sample_size, at => ranked[(2 * at + 1) * ranked.size / (2 * sample_size)].1)
}

// Moves by the mean of the least turns to the measurements until it's at rest. No step can raise
// the sum of squares. Only a center that the measurements barely favor uses up `max_steps`.
fn Symmetry.descend(self, start: Rotation, measurements: [Rotation]) -> Rotation {
  var center = start
  for _ in 0..max_steps {
    var total = vec3(0.0, 0.0, 0.0)
    for measured in measurements { total += rotation.to_vector(@least_turn(center, measured)) }
    step = total / F64(measurements.size)
    center = rotation.from_vector(step).times(center)
    if step.length() <= rounding { break }
  }

  center
}

fn Symmetry.spread(self, center: Rotation, measurements: [Rotation]) -> F64 {
  total = math.sum_of(measurements, measured => @distance(center, measured).powi(2))
  (total / F64(measurements.size)).sqrt()
}

// The average of readings that show only two orientations is always the true best.

import orientations { Average, Rotation, Symmetry }
import random
import ../samples { is_same, sample_of, turn, x_axis, y_axis, z_axis }
import ./helpers { any_pair }

fn gear() -> Symmetry { Symmetry.generated_by([turn(z_axis, 10.0)]) }

fn expect_about_x(found: Average?, degrees: F64, spread_degrees: F64) {
  average = found else panic("a reading has weight")
  expect is_same(average.orientation, turn(x_axis, degrees))
  expect average.spread.to_degrees().round_to(3) == spread_degrees
}

test "two gears or cones that are far apart average to their midpoint" {
  upright = Rotation.identity()
  expect_about_x(gear().average([upright, turn(x_axis, 155.0)]), 77.5, 77.5)
  expect_about_x(sample_of(:cone).symmetry.average([upright, turn(x_axis, 179.9)]), 89.95, 89.95)
}

test "weights and copies move the average of two orientations by their share" {
  (upright, over) = (Rotation.identity(), turn(x_axis, 155.0))
  copies = [10.0, 130.0, 250.0].map(degrees => over.times(turn(z_axis, degrees)))
  found = each(
    gear().weighted_average([upright, over], [1.0, 3.0]),
    gear().average([upright] + copies),
    gear().weighted_average([upright, turn(y_axis, 40.0), over], [1.0, 0.0, 3.0]),
  )

  expect_about_x(found, 116.25, 67.117)
}

// Any orientation's distances to the two add up to at least their gap. So none has a smaller spread
// than one that splits the gap in this way.
test "no orientation has a smaller spread than the average of two" (is_weighted: Bool, seed: u32) {
  var rng = random.new(seed)
  pair = any_pair(is_weighted, edit rng)
  (symmetry, share) = (pair.sample.symmetry, pair.share)
  gap = symmetry.distance(pair.a, pair.b)
  for Average { orientation, spread } in pair.averages() {
    expect (symmetry.distance(pair.a, orientation) - gap * share).abs() < 1e-11
    expect (symmetry.distance(orientation, pair.b) - gap * (1.0 - share)).abs() < 1e-11
    expect (spread - gap * (share * (1.0 - share)).sqrt()).abs() < 1e-11
    expect is_same(orientation, symmetry.standard(orientation), 1e-10)
  }
}

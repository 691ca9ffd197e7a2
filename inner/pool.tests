import random
import vectors { vec4 }
import ./entries { any_point }

test "a pool gives up the same points as a list that's searched in full" (seed: u32, size: u8) {
  var rng = random.new(seed)
  points = List.filled_by(3 * Int(size), _ => any_point(edit rng))
  var pool = Pool.new(points), left = List.filled_by(points.size, id => id)
  for radius in [0.0, 0.25, 0.25, 0.3, 0.5, 0.5, 0.0, 0.75, 0.25, 9.0, 9.0] {
    centers = List.filled_by(rng.below(6), _ => any_point(edit rng))
    var taken = List<Int>()
    pool.take_near(centers, radius, edit taken)
    expect taken.sorted()
      == left.filter(id => centers.any(center => (points[id] - center).length() <= radius))
    left.retain(id => not taken.has(id))
  }
}

test "points that are the same, or ever closer together, don't make the tree endless" {
  ratio = each(1.0, 0.5)
  var pool = Pool.new(List.filled_by(2000, at => vec4(ratio.powi(at), 0.0, 0.0, 0.0)))
  var taken = List<Int>()
  pool.take_near([vec4(0.0, 0.0, 0.0, 0.0)], 1.0, edit taken)
  expect taken.size == 2000
}

import random
import vectors { vec4 }
import ./entries { any_point }

test "a tally weighs the same points as a list that's searched in full" (seed: u32, size: u8) {
  var rng = random.new(seed)
  points = List.filled_by(1 + 6 * Int(size), _ => any_point(edit rng))
  weights = points.map(_ => F64(rng.below(1000)))
  var tally = Tally.new(points, weights), left = List.filled_by(points.size, id => id)
  for radius in [9.0, 0.0, 0.25, 0.3, 0.5, 0.0, 0.75, 1.0, 0.25, 9.0] {
    var searches = List.filled_by(rng.between(1, max_searches), at => Search {
      centers: List.filled_by(rng.below(6), _ => any_point(edit rng)),
      radius: radius + 0.25 * F64(at % 2),
    })

    totals = tally.weights_near(edit searches)
    for at, search in searches {
      near = left.filter(
        id => search.centers.any(center => (points[id] - center).length() <= search.radius)
      )
      expect totals[at] == near.sum(id => weights[id])
    }

    rng.shuffle(edit left)
    for id in left.split_off(left.size * 3 / 4) { tally.remove(id) }
  }
}

test "light points keep their weight when a heavy one is removed" {
  points = List.filled_by(100, at => vec4(F64(at) / 100.0, 0.0, 0.0, 0.0))
  var tally = Tally.new(points, List.filled_by(100, at => if at == 0 { 1e300 } else { 1.0 }))
  tally.remove(0)
  var searches = [Search { centers: [points[0]], radius: 2.0 }]
  expect tally.weights_near(edit searches)[0] == 99.0
}

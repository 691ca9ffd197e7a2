// Clusters 100,000 weighted measurements of cubes, in each shape that README.md gives a time for.
// Exits with 1 if an answer is wrong or takes too long.

import orientations { Clustering, Rotation, Symmetry }
import random
import ./inputs { scan }

const count = 100_000

// The slowest case takes about 2 s.
const time_limit = 60s

// The measurements are spread around some grains, with this much `noise` about each axis. The noise
// and the radius are in degrees. From `fewest` to `most` clusters should be found.
table Case     | grains: Size | noise: F64 | radius: F64 | min_weight: F64 | fewest: Int | most: Int {
  one_dense    | 1            | 2.0        | 3.0         | 1.0             | 10          | 200
  one_repeated | 1            | 0.0        | 0.0         | 1.0             | 1           | 1
  hundreds     | 500          | 0.5        | 3.0         | 9.0             | 400         | 600
  strays       | 100_000      | 0.0        | 2.0         | 50.0            | 0           | 0
  wide_strays  | 100_000      | 0.0        | 45.0        | 1e5             | 0           | 0
  tied_singles | 100_000      | 0.0        | 0.0         | 0.0             | 100_000     | 100_000
}

fn is_right(cube: Symmetry, case: Case, poses: [Rotation], found: Clustering) -> Bool {
  Clustering { clusters, strays } = found
  listed = clusters.flat_map(cluster => cluster.members) + strays
  reach = case.radius.to_radians() + 1e-11
  case.fewest <= clusters.size <= case.most
    and listed.sorted() == List.filled_by(count, at => at)
    and clusters.map(cluster => -cluster.members.size).is_sorted()
    and clusters.all(cluster => {
      cluster.members.all(at => cube.distance(poses[cluster.center], poses[at]) <= reach)
    })
}

fn main() -> u8 {
  cube = inputs.cube()

  // No two weights are the same, but all of them tie.
  var rng = random.new(1)
  weights = List.filled_by(count, _ => 1.0 + 1e-10 * rng.float())
  for case in Case.all {
    poses = scan(cube, count, case.grains, case.noise, edit rng)
    start = Clock.monotonic()
    found = cube.weighted_clusters(poses, weights, case.radius.to_radians(), case.min_weight)
    time = Clock.monotonic() - start
    Console.print("{case}: {found.clusters.size} clusters and {found.strays.size} strays in {time}")
    if not is_right(cube, case, poses, found) or time > time_limit { return 1 }
  }

  0
}

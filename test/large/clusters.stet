// Clusters 100,000 weighted measurements of cubes, in each shape that README.md gives a time for.
// Exits with 1 if an answer is wrong or takes too long.

import math { pi }
import orientations { Clustering, Quaternion, Rotation, Symmetry }
import random
import vectors { vec3 }

const count = 100_000

// The slowest case takes about 2 s.
const time_limit = 60s

// The measurements are spread around some grains, with this much `noise` about each axis. The noise
// and the radius are in degrees. From `fewest` to `most` clusters should be found.
table Case     | grains: Size | noise: F64 | radius: F64 | min_weight: F64 | fewest: Int | most: Int {
  one_dense    | 1            | 2.0        | 3.0         | 1.0             | 10          | 200
  one_repeated | 1            | 0.0        | 0.0         | 1.0             | 1           | 1
  hundreds     | 500          | 0.5        | 3.0         | 9.0             | 400         | 600
  strays       | 100_000      | 0.0        | 2.0         | 50.0            | 0           | 0
  wide_strays  | 100_000      | 0.0        | 45.0        | 1e5             | 0           | 0
  tied_singles | 100_000      | 0.0        | 0.0         | 0.0             | 100_000     | 100_000
}

fn measure(cube: Symmetry, case: Case, edit rng: random.Rng) -> List<Rotation> {
  turns = cube.rotations() else panic("a cube isn't round")
  grains = List.filled_by(case.grains, _ => {
    parts = Quaternion { w: rng.normal(), x: rng.normal(), y: rng.normal(), z: rng.normal() }
    Rotation.from_quaternion(parts)
  })

  List.filled_by(count, at => {
    axis = vec3(rng.normal(), rng.normal(), rng.normal())
    error = Rotation.from_axis_angle(axis, case.noise.to_radians() * axis.length())
    grains[at % grains.size].times(error).times(turns[rng.below(turns.size)])
  })
}

fn is_right(cube: Symmetry, case: Case, poses: [Rotation], found: Clustering) -> Bool {
  Clustering { clusters, strays } = found
  listed = clusters.flat_map(cluster => cluster.members) + strays
  reach = case.radius.to_radians() + 1e-11
  case.fewest <= clusters.size <= case.most
    and listed.sorted() == List.filled_by(count, at => at)
    and clusters.map(cluster => -cluster.members.size).is_sorted()
    and clusters.all(cluster => {
      cluster.members.all(at => cube.distance(poses[cluster.center], poses[at]) <= reach)
    })
}

fn main() -> u8 {
  (x_axis, z_axis) = (vec3(1.0, 0.0, 0.0), vec3(0.0, 0.0, 1.0))
  cube =
    Symmetry.generated_by([x_axis, z_axis].map(axis => Rotation.from_axis_angle(axis, pi / 2.0)))

  // No two weights are the same, but all of them tie.
  var rng = random.new(1)
  weights = List.filled_by(count, _ => 1.0 + 1e-10 * rng.float())
  for case in Case.all {
    poses = measure(cube, case, edit rng)
    start = Clock.monotonic()
    found = cube.weighted_clusters(poses, weights, case.radius.to_radians(), case.min_weight)
    time = Clock.monotonic() - start
    Console.print("{case}: {found.clusters.size} clusters and {found.strays.size} strays in {time}")
    if not is_right(cube, case, poses, found) or time > time_limit { return 1 }
  }

  0
}

// Clusters large scans of whole grains, with a radius of 3° and a minimum weight of 1. Exits with 1
// if an answer has changed or takes too long.

import math { pi }
import orientations { Clustering, Quaternion, Rotation, Symmetry }
import random
import vectors { vec3 }

// The slowest case takes about 10 s.
const time_limit = 45s

type Object = cube | lump | cone | rod

// The readings are spread around some grains, with this much `noise` about each axis, in degrees.
// `digest` is of the centers and members that weighing every reading by itself gives.
table Case   | object: Object | count: Size | grains: Size | noise: F64 | digest: u32 {
  one_cube   | :cube          | 400_000     | 1            | 2.0        | 3_415_147_514
  sharp_cube | :cube          | 1_000_000   | 1            | 0.7        | 617_900_306
  two_lumps  | :lump          | 500_000     | 2            | 1.0        | 427_458_829
  one_cone   | :cone          | 600_000     | 1            | 2.0        | 3_015_455_423
  one_rod    | :rod           | 600_000     | 1            | 3.0        | 1_193_957_021
}

fn symmetry_of(object: Object) -> Symmetry {
  (x_axis, z_axis) = (vec3(1.0, 0.0, 0.0), vec3(0.0, 0.0, 1.0))
  match object {
    :lump => Symmetry.generated_by([])
    :cone => Symmetry.round(z_axis, :different)
    :rod => Symmetry.round(z_axis, :alike)
    :cube =>
      Symmetry.generated_by([x_axis, z_axis].map(axis => Rotation.from_axis_angle(axis, pi / 2.0)))
  }
}

fn measure(symmetry: Symmetry, case: Case) -> List<Rotation> {
  var rng = random.new(1)
  turns = symmetry.rotations() else [Rotation.identity()]
  grains = List.filled_by(case.grains, _ => {
    parts = Quaternion { w: rng.normal(), x: rng.normal(), y: rng.normal(), z: rng.normal() }
    Rotation.from_quaternion(parts)
  })

  List.filled_by(case.count, at => {
    axis = vec3(rng.normal(), rng.normal(), rng.normal())
    error = Rotation.from_axis_angle(axis, case.noise.to_radians() * axis.length())
    grains[at % grains.size].times(error).times(turns[rng.below(turns.size)])
  })
}

fn digest_of(found: Clustering) -> u32 {
  var digest: u32 = 0
  for cluster in found.clusters {
    for at in [cluster.center] + cluster.members { digest = digest *% 1_000_003 +% u32(at) }
  }

  digest
}

fn is_clustered(case: Case) -> Bool {
  symmetry = symmetry_of(case.object)
  poses = measure(symmetry, case)
  start = Clock.monotonic()
  found = symmetry.clusters(poses, F64(3).to_radians(), 1.0)
  time = Clock.monotonic() - start
  digest = digest_of(found)
  Console.print("{case}: {found.clusters.size} clusters in {time}, with the digest {digest}")
  digest == case.digest and time <= time_limit
}

fn main() -> u8 {
  if Case.all.map(case => is_clustered(case)).has(false) { 1 } else { 0 }
}

// Averages or clusters large scans of whole grains, with a radius of 3° and a minimum weight of 1.
// Exits with 1 if an answer has changed or takes too long.

import math { pi, tau }
import orientations { Clustering, Rotation, Symmetry }
import random
import vectors { vec3 }
import ./inputs { scan, z_axis }

// The slowest case takes about 10 s.
const time_limit = 45s

type Object = cube | lump | cone | rod | gear(Int) | prism(Int)

// The readings are spread around some grains, with this much `noise` about each axis, in degrees.
// `digest` is of the centers and members that weighing every reading by itself gives, and is none
// for an average. `spread` is the total of the spreads that trying each of the symmetry's rotations
// gives.
table Case   | object: Object | count: Size | grains: Size | noise: F64 | digest: u32?  | spread: F64 {
  one_cube   | :cube          | 400_000     | 1            | 2.0        | 3_415_147_514 | 2.032383280210
  sharp_cube | :cube          | 1_000_000   | 1            | 0.7        | 617_900_306   | 0.210254784634
  two_lumps  | :lump          | 500_000     | 2            | 1.0        | 427_458_829   | 0.653565896352
  one_cone   | :cone          | 600_000     | 1            | 2.0        | 3_015_455_423 | 0.468492452163
  one_rod    | :rod           | 600_000     | 1            | 3.0        | 1_193_957_021 | 0.947955057464
  gears      | :gear(1000)    | 100_000     | 500          | 0.7        | 523_751_933   | 11.195661965156
  one_gear   | :gear(1000)    | 100_000     | 1            | 2.0        | none          | 0.049315933016
  coarser    | :gear(250)     | 100_000     | 200          | 0.7        | 482_669_321   | 4.584475643509
  prisms     | :prism(499)    | 30_000      | 150          | 0.7        | 358_009_525   | 3.440195664060
  one_prism  | :prism(500)    | 100_000     | 1            | 2.0        | none          | 0.049499985144
  scattered  | :gear(999)     | 40_000      | 40_000       | 0.0        | none          | 1.707853395736
}

fn symmetry_of(object: Object) -> Symmetry {
  match object {
    :lump => Symmetry.generated_by([])
    :cone => Symmetry.round(z_axis, :different)
    :rod => Symmetry.round(z_axis, :alike)
    :gear(teeth) => Symmetry.generated_by([Rotation.from_axis_angle(z_axis, tau / F64(teeth))])

    // This one leans in its own axes.
    :prism(sides) => Symmetry.generated_by([
      Rotation.from_axis_angle(vec3(1.0, 2.0, 2.0), tau / F64(sides)),
      Rotation.from_axis_angle(vec3(2.0, 1.0, -2.0), pi),
    ])
    :cube => inputs.cube()
  }
}

fn digest_of(found: Clustering) -> u32 {
  var digest: u32 = 0
  for cluster in found.clusters {
    for at in [cluster.center] + cluster.members { digest = digest *% 1_000_003 +% u32(at) }
  }

  digest
}

// Returns the digest and the spread, as a case has them.
fn answer(symmetry: Symmetry, case: Case, poses: [Rotation]) -> (u32?, F64) {
  if case.digest is none {
    return (none, symmetry.average(poses)?.spread else F64.nan())
  }

  found = symmetry.clusters(poses, F64(3).to_radians(), 1.0)
  (digest_of(found), found.clusters.sum(cluster => cluster.average.spread))
}

fn passes(case: Case) -> Bool {
  symmetry = symmetry_of(case.object)
  var rng = random.new(1)
  poses = scan(symmetry, case.count, case.grains, case.noise, edit rng)
  start = Clock.monotonic()
  (digest, spread) = answer(symmetry, case, poses)
  time = Clock.monotonic() - start
  Console.print(
    "{case}: {time}, with the digest {digest else 0} and the spread {spread.to_fixed(12)}"
  )
  digest == case.digest and spread <= case.spread + 1e-11 and time <= time_limit
}

fn main() -> u8 {
  if Case.all.map(case => passes(case)).has(false) { 1 } else { 0 }
}

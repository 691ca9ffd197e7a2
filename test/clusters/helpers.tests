// What the tests of clusters share.

import orientations { Clustering, Rotation, Symmetry }
import random
import ../samples { Sample, any_rotation, sample_of, turn, x_axis, z_axis }

// A cluster's center, members and weight, and then its average about z and its spread, in degrees.
pub type Row = (Int, List<Int>, F64, F64, F64)

pub fn about_z(degrees: [F64]) -> List<Rotation> { degrees.map(angle => turn(z_axis, angle)) }

pub fn of_cubes(poses: [Rotation], radius_degrees: F64, min_weight: F64) -> Clustering {
  sample_of(:solid(:cube)).symmetry.clusters(poses, radius_degrees.to_radians(), min_weight)
}

pub fn of_weighted_cubes(
  degrees: [F64],
  weights: [F64],
  radius_degrees: F64,
  min_weight: F64,
) -> Clustering {
  cube = sample_of(:solid(:cube)).symmetry
  cube.weighted_clusters(about_z(degrees), weights, radius_degrees.to_radians(), min_weight)
}

pub fn expect_clusters(found: Clustering, rows: [Row], strays: [Int]) {
  expect found.clusters.size == rows.size and found.strays == strays
  for at, (center, members, weight, degrees, spread) in rows {
    cluster = found.clusters[at]
    expect cluster.center == center and cluster.members == members and cluster.weight == weight
    expect cluster.average.orientation.angle_to(turn(z_axis, degrees)).to_degrees() < 0.0005
    expect cluster.average.spread.to_degrees().round_to(3) == spread
  }
}

pub data Scan { poses: List<Rotation>, weights: List<F64>, radius: F64, min_weight: F64 }

// Each cluster's center and members, and then the strays.
pub data Outline { clusters: List<(Int, List<Int>)>, strays: List<Int> }

pub fn outline_of(found: Clustering) -> Outline {
  clusters = found.clusters.map(cluster => (cluster.center, cluster.members))
  Outline { clusters, strays: found.strays }
}

// Some scans are on a grid, where distances are exactly the radius and totals tie. Others are
// around the edges of the standard regions, with radii that reach several equivalents of one pose.
pub fn any_scan(sample: Sample, count: Size, edit rng: random.Rng) -> Scan {
  centers = [any_rotation(edit rng), turn(z_axis, 45.0), turn(x_axis, 90.0), turn(x_axis, 180.0)]
  is_grid = rng.below(3) == 0
  poses = List.filled_by(count, at => if is_grid {
    sample.any_equivalent(turn(x_axis, 5.0 * F64(rng.below(40))), edit rng)
  } else {
    sample.any_near(centers[at % 4], 20.0, edit rng)
  })

  kind = rng.below(5)
  weights = List.filled_by(count, _ => match kind {
    0 => 1.0
    1 => 0.1 * F64(rng.below(4))
    2 => rng.float()
    3 => 1.0 + 4e-9 * rng.float()
    else => F64(10).powi(rng.between(-300, 300))
  })

  radius = if is_grid { (5.0 * F64(rng.below(4))).to_radians() } else { 2.0 * rng.float().powi(3) }
  Scan { poses, weights, radius, min_weight: [0.0, 0.3, 1.0, 3.0, 8.0][rng.below(5)] }
}

pub fn clusters_of(symmetry: Symmetry, scan: Scan) -> Clustering {
  symmetry.weighted_clusters(scan.poses, scan.weights, scan.radius, scan.min_weight)
}

// Compares clusters with a plain version of the steps in README.md, under "Weights and clusters",
// and checks the rules that must hold.

import orientations { Clustering, Rotation, Symmetry }
import random
import ./samples { Sample, Shape, any_rotation, sample_from, sample_of, turn, x_axis, z_axis }

data Scan { poses: List<Rotation>, weights: List<F64>, radius: F64, min_weight: F64 }

// Each cluster's center and members, and then the strays.
data Outline { clusters: List<(Int, List<Int>)>, strays: List<Int> }

fn outline_of(found: Clustering) -> Outline {
  clusters = found.clusters.map(cluster => (cluster.center, cluster.members))
  Outline { clusters, strays: found.strays }
}

fn are_equal(a: F64, b: F64) -> Bool { (a - b).abs() <= 1e-9 * max(a, b) }

// Measures every pair, and adds up every total again for each cluster.
fn plain_clusters(symmetry: Symmetry, scan: Scan) -> Outline {
  Scan { poses, weights, radius, min_weight } = scan
  is_near = poses.map(a => poses.map(b => symmetry.distance(a, b) <= radius + 1e-12))
  var clusters = List<(Int, List<Int>)>(), free = List.filled_by(poses.size, at => at)
  loop {
    candidates = free.filter(at => weights[at] > 0.0)
    totals = candidates.map(a => free.filter(b => is_near[a][b]).sum(b => weights[b]))
    greatest = totals.max() else break
    if greatest < min_weight and not are_equal(greatest, min_weight) { break }

    winner = totals.find_where(total => are_equal(total, greatest)) else panic("one is greatest")
    center = candidates[winner]
    clusters.push((center, free.filter(at => is_near[center][at])))
    free.retain(at => not is_near[center][at])
  }

  Outline { clusters, strays: free }
}

// Some scans are on a grid, where distances are exactly the radius and totals tie. Others are
// around the edges of the standard regions, with radii that reach several equivalents of one pose.
fn any_scan(sample: Sample, count: Size, edit rng: random.Rng) -> Scan {
  centers = [any_rotation(edit rng), turn(z_axis, 45.0), turn(x_axis, 90.0), turn(x_axis, 180.0)]
  is_grid = rng.below(3) == 0
  poses = List.filled_by(count, at => if is_grid {
    sample.any_equivalent(turn(x_axis, 5.0 * F64(rng.below(40))), edit rng)
  } else {
    sample.any_near(centers[at % 4], 20.0, edit rng)
  })

  kind = rng.below(5)
  weights = List.filled_by(count, _ => match kind {
    0 => 1.0
    1 => 0.1 * F64(rng.below(4))
    2 => rng.float()
    3 => 1.0 + 4e-9 * rng.float()
    else => F64(10).powi(rng.between(-300, 300))
  })

  radius = if is_grid { (5.0 * F64(rng.below(4))).to_radians() } else { 2.0 * rng.float().powi(3) }
  Scan { poses, weights, radius, min_weight: [0.0, 0.3, 1.0, 3.0, 8.0][rng.below(5)] }
}

fn clusters_of(symmetry: Symmetry, scan: Scan) -> Clustering {
  symmetry.weighted_clusters(scan.poses, scan.weights, scan.radius, scan.min_weight)
}

test "clusters match the plain version, which measures every pair" (shape: Shape, seed: u32) {
  var rng = random.new(seed)
  sample =
    sample_of(shape, if rng.below(2) == 0 { any_rotation(edit rng) } else { Rotation.identity() })
  scan = any_scan(sample, rng.below(80), edit rng)
  expect outline_of(clusters_of(sample.symmetry, scan)) == plain_clusters(sample.symmetry, scan)
}

test "clusters match the plain version for scans that fill several levels of the trees" {
  var rng = random.new(each(0..8))
  sample = sample_of(each(Shape.solid(:cube), Shape.solid(:lump), Shape.rod, Shape.cone))
  scan = any_scan(sample, 600, edit rng)
  expect outline_of(clusters_of(sample.symmetry, scan)) == plain_clusters(sample.symmetry, scan)
}

test "clusters match the plain version for a grain that's dense enough to be weighed in patches" {
  var rng = random.new(each(0..4))
  sample = sample_of(each(Shape.solid(:cube), Shape.solid(:gear), Shape.rod, Shape.cone))

  // The grain is across a cube's seam, and the radius is a little under or over its own.
  center = turn(z_axis, 45.0).times(turn(x_axis, 90.0))
  poses = List.filled_by(500, _ => sample.any_near(center, 6.0, edit rng))
  radius = F64(2.0 + 5.0 * rng.float()).to_radians()
  scan = Scan { ..any_scan(sample, poses.size, edit rng), poses, radius }
  expect outline_of(clusters_of(sample.symmetry, scan)) == plain_clusters(sample.symmetry, scan)
}

test "clusters match the plain version for a fine gear, even if it's upside down" {
  var rng = random.new(each(0..12))
  sample = sample_from([turn(z_axis, 360.0 / 200.0)])
  scan = any_scan(sample, 60, edit rng)
  expect outline_of(clusters_of(sample.symmetry, scan)) == plain_clusters(sample.symmetry, scan)
}

test "no reading is lost, is far from its center, or is left out of a heavy enough cluster" (
  shape: Shape,
  seed: u32,
) {
  var rng = random.new(seed)
  sample = sample_of(shape, any_rotation(edit rng))
  scan = any_scan(sample, rng.below(80), edit rng)
  Scan { poses, weights, radius, min_weight } = scan
  Clustering { clusters, strays } = clusters_of(sample.symmetry, scan)
  listed = clusters.flat_map(cluster => cluster.members) + strays
  expect listed.sorted() == List.filled_by(poses.size, at => at)

  for cluster in clusters {
    for member in cluster.members {
      expect sample.symmetry.distance(poses[cluster.center], poses[member]) <= radius + 1e-11
    }
  }

  for stray in strays.filter(at => weights[at] > 0.0) {
    near = strays.filter(at => sample.symmetry.distance(poses[stray], poses[at]) <= radius)
    expect near.sum(at => weights[at]) < min_weight
  }
}

test "a cluster has its members' weight and average, for any equivalents" (
  shape: Shape,
  seed: u32,
) {
  var rng = random.new(seed)
  sample = sample_of(shape, any_rotation(edit rng))
  scan = any_scan(sample, rng.below(12), edit rng)
  found = clusters_of(sample.symmetry, scan)
  others = scan.poses.map(pose => sample.any_equivalent(pose, edit rng))
  expect outline_of(clusters_of(sample.symmetry, Scan { ..scan, poses: others }))
    == outline_of(found)

  for cluster in found.clusters {
    weights = cluster.members.map(at => scan.weights[at])
    expect (cluster.weight - weights.sum()).abs() <= 1e-14 * cluster.weight
    average = sample.symmetry.weighted_average(cluster.members.map(at => others[at]), weights)
      else panic("a center has weight")

    expect sample.symmetry.distance(cluster.average.orientation, average.orientation) < 1e-10
    expect (cluster.average.spread - average.spread).abs() < 1e-12
  }
}

// Which readings become centers, in what order, and when clustering stops. The plain version here
// follows the steps in README.md, under "Weights and clusters".

import orientations { Clustering, MinWeight, Rotation, Symmetry }
import random
import ../samples { Shape, any_rotation, sample_from, sample_of, turn, x_axis, z_axis }
import ./helpers {
  Outline, Scan, about_z, any_scan, clusters_of, expect_clusters, of_cubes, of_weighted_cubes,
  outline_of,
}

fn centers_of(found: Clustering) -> List<Int> { found.clusters.map(cluster => cluster.center) }

test "a chain that's one group is two clusters" {
  poses = about_z([0.0, 4.0, 8.0, 12.0, 16.0, 20.0])
  found = of_cubes(poses, 4.0, 1.0)
  expect_clusters(found, [(1, [0, 1, 2], 3.0, 4.0, 3.266), (4, [3, 4, 5], 3.0, 16.0, 3.266)], [])
  expect sample_of(:solid(:cube)).symmetry.groups(poses, F64(4).to_radians()).size == 1
}

test "a heavy reading draws the cluster, and what's left is too light" {
  degrees = [0.0, 4.0, 8.0, 12.0, 16.0, 20.0]
  found = of_weighted_cubes(degrees, [1.0, 1.0, 1.0, 1.0, 1.0, 5.0], 4.0, 4.0)
  expect_clusters(found, [(4, [3, 4, 5], 7.0, 18.286, 2.914)], [0, 1, 2])
}

test "a reading that weighs nothing can be a member, but not a center" {
  found = of_weighted_cubes([0.0, 4.0, 8.0, 30.0], [1.0, 0.0, 1.0, 0.0], 5.0, 0.0)
  expect_clusters(found, [(0, [0, 1], 1.0, 0.0, 0.0), (2, [2], 1.0, 8.0, 0.0)], [3])
  expect_clusters(of_weighted_cubes([0.0, 1.0], [0.0, -0.0], 5.0, 0.0), [], [0, 1])
}

test "ten tenths that look the same reach a minimum of 1, at a radius of 0" {
  degrees = List.filled_by(10, at => 90.0 * F64(at))
  found = of_weighted_cubes(degrees, degrees.map(_ => 0.1), 0.0, 1.0)
  expect_clusters(found, [(0, List.filled_by(10, at => at), 1.0, 0.0, 0.0)], [])
}

test "totals within a billionth of the greatest tie, and the earliest of those is first" {
  // The first ties with the second, and the second with the third, but that doesn't chain.
  degrees = [0.0, 20.0, 40.0]
  weights = [999_999_998.0, 999_999_999.0, 1e9]
  expect centers_of(of_weighted_cubes(degrees, weights, 1.0, 0.0)) == [1, 2, 0]
}

test "a total within a billionth of the minimum reaches it" {
  expect centers_of(of_weighted_cubes([0.0], [999_999_999.0], 1.0, 1e9)) == [0]
  expect centers_of(of_weighted_cubes([0.0], [999_999_998.9], 1.0, 1e9)) == []

  // It's the greatest total that has to, and one that ties with it can be a little less.
  found = of_weighted_cubes([0.0, 20.0], [999_999_998.5, 999_999_999.2], 1.0, 1e9)
  expect centers_of(found) == [0, 1]
}

test "no total reaches an infinite minimum" {
  expect of_weighted_cubes([0.0], [F64.max_value()], 1.0, F64.infinity()).strays == [0]
}

test "light readings still count once a far heavier one is taken from beside them" {
  found = of_weighted_cubes([0.0, 4.0, 8.0, 9.0], [1.0, 1e300, 1e-300, 1e-300], 4.0, 1e-300)
  expect found.clusters.map(cluster => cluster.members) == [[0, 1], [2, 3]]
}

test "a minimum weight can't be negative or NaN" {
  expect MinWeight.of(each(-1.0, F64.nan())) is none
}

fn are_equal(a: F64, b: F64) -> Bool { (a - b).abs() <= 1e-9 * max(a, b) }

// Measures every pair, and adds up every total again for each cluster.
fn plain_clusters(symmetry: Symmetry, scan: Scan) -> Outline {
  Scan { poses, weights, radius, min_weight } = scan
  is_near = poses.map(a => poses.map(b => symmetry.distance(a, b) <= radius + 1e-12))
  var clusters = List<(Int, List<Int>)>(), free = List.filled_by(poses.size, at => at)
  loop {
    candidates = free.filter(at => weights[at] > 0.0)
    totals = candidates.map(a => free.filter(b => is_near[a][b]).sum(b => weights[b]))
    greatest = totals.max() else break
    if greatest < min_weight and not are_equal(greatest, min_weight) { break }

    winner = totals.find_where(total => are_equal(total, greatest)) else panic("one is greatest")
    center = candidates[winner]
    clusters.push((center, free.filter(at => is_near[center][at])))
    free.retain(at => not is_near[center][at])
  }

  Outline { clusters, strays: free }
}

test "clusters match the plain version, which measures every pair" (shape: Shape, seed: u32) {
  var rng = random.new(seed)
  sample =
    sample_of(shape, if rng.below(2) == 0 { any_rotation(edit rng) } else { Rotation.identity() })
  scan = any_scan(sample, rng.below(80), edit rng)
  expect outline_of(clusters_of(sample.symmetry, scan)) == plain_clusters(sample.symmetry, scan)
}

test "clusters match the plain version for scans that fill several levels of the trees" {
  var rng = random.new(each(0..8))
  sample = sample_of(each(Shape.solid(:cube), Shape.solid(:lump), Shape.rod, Shape.cone))
  scan = any_scan(sample, 600, edit rng)
  expect outline_of(clusters_of(sample.symmetry, scan)) == plain_clusters(sample.symmetry, scan)
}

test "clusters match the plain version for a grain that's dense enough to be weighed in patches" {
  var rng = random.new(each(0..4))
  sample = sample_of(each(Shape.solid(:cube), Shape.solid(:gear), Shape.rod, Shape.cone))

  // The grain is across a cube's seam, and the radius is a little under or over its own.
  center = turn(z_axis, 45.0).times(turn(x_axis, 90.0))
  poses = List.filled_by(500, _ => sample.any_near(center, 6.0, edit rng))
  radius = F64(2.0 + 5.0 * rng.float()).to_radians()
  scan = Scan { ..any_scan(sample, poses.size, edit rng), poses, radius }
  expect outline_of(clusters_of(sample.symmetry, scan)) == plain_clusters(sample.symmetry, scan)
}

test "clusters match the plain version for a fine gear, even if it's upside down" {
  var rng = random.new(each(0..12))
  sample = sample_from([turn(z_axis, 360.0 / 200.0)])
  scan = any_scan(sample, 60, edit rng)
  expect outline_of(clusters_of(sample.symmetry, scan)) == plain_clusters(sample.symmetry, scan)
}

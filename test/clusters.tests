import math { pi }
import orientations { Clustering, MinWeight, Rotation }
import vectors { vec3 }
import ./samples { Shape, all_shapes, is_same, sample_of, turn, x_axis, z_axis }

// A cluster's center, members and weight, and then its average about z and its spread, in degrees.
type Row = (Int, List<Int>, F64, F64, F64)

fn about_z(degrees: [F64]) -> List<Rotation> { degrees.map(angle => turn(z_axis, angle)) }

fn of_cubes(poses: [Rotation], radius_degrees: F64, min_weight: F64) -> Clustering {
  sample_of(:solid(:cube)).symmetry.clusters(poses, radius_degrees.to_radians(), min_weight)
}

fn of_weighted_cubes(
  degrees: [F64],
  weights: [F64],
  radius_degrees: F64,
  min_weight: F64,
) -> Clustering {
  cube = sample_of(:solid(:cube)).symmetry
  cube.weighted_clusters(about_z(degrees), weights, radius_degrees.to_radians(), min_weight)
}

fn expect_clusters(found: Clustering, rows: [Row], strays: [Int]) {
  expect found.clusters.size == rows.size and found.strays == strays
  for at, (center, members, weight, degrees, spread) in rows {
    cluster = found.clusters[at]
    expect cluster.center == center and cluster.members == members and cluster.weight == weight
    expect cluster.average.orientation.angle_to(turn(z_axis, degrees)).to_degrees() < 0.0005
    expect cluster.average.spread.to_degrees().round_to(3) == spread
  }
}

fn centers_of(found: Clustering) -> List<Int> { found.clusters.map(cluster => cluster.center) }

test "clusters reach across the seams, and a lone reading is a stray" {
  found = of_cubes(about_z([89.0, 0.0, 1.0, 30.0, 44.0, 46.0]), 2.5, 2.0)
  expect_clusters(found, [(0, [0, 1, 2], 3.0, 0.0, 0.816), (4, [4, 5], 2.0, 45.0, 1.0)], [3])
}

test "a chain that's one group is two clusters" {
  poses = about_z([0.0, 4.0, 8.0, 12.0, 16.0, 20.0])
  found = of_cubes(poses, 4.0, 1.0)
  expect_clusters(found, [(1, [0, 1, 2], 3.0, 4.0, 3.266), (4, [3, 4, 5], 3.0, 16.0, 3.266)], [])
  expect sample_of(:solid(:cube)).symmetry.groups(poses, F64(4).to_radians()).size == 1
}

test "a heavy reading draws the cluster, and what's left is too light" {
  degrees = [0.0, 4.0, 8.0, 12.0, 16.0, 20.0]
  found = of_weighted_cubes(degrees, [1.0, 1.0, 1.0, 1.0, 1.0, 5.0], 4.0, 4.0)
  expect_clusters(found, [(4, [3, 4, 5], 7.0, 18.286, 2.914)], [0, 1, 2])
}

test "a reading that weighs nothing can be a member, but not a center" {
  found = of_weighted_cubes([0.0, 4.0, 8.0, 30.0], [1.0, 0.0, 1.0, 0.0], 5.0, 0.0)
  expect_clusters(found, [(0, [0, 1], 1.0, 0.0, 0.0), (2, [2], 1.0, 8.0, 0.0)], [3])
  expect_clusters(of_weighted_cubes([0.0, 1.0], [0.0, -0.0], 5.0, 0.0), [], [0, 1])
}

test "a rod's two ends share a cluster, and a cone's don't" {
  (poses, radius) = ([1.0, 179.0, 90.0].map(angle => turn(x_axis, angle)), F64(3).to_radians())
  rods = sample_of(:rod).symmetry.clusters(poses, radius, 2.0)
  expect_clusters(rods, [(0, [0, 1], 2.0, 0.0, 1.0)], [2])
  expect_clusters(sample_of(:cone).symmetry.clusters(poses, radius, 2.0), [], [0, 1, 2])
}

test "a six-sided prism's cluster reaches across its seam" {
  prism = sample_of(:solid(:hexagon_prism)).symmetry
  found = prism.clusters(about_z([29.0, 31.0, 92.0, 0.0]), F64(2.5).to_radians(), 2.0)
  expect_clusters(found, [(1, [0, 1, 2], 3.0, -29.333, 1.247)], [3])
}

test "ten tenths that look the same reach a minimum of 1, at a radius of 0" {
  degrees = List.filled_by(10, at => 90.0 * F64(at))
  found = of_weighted_cubes(degrees, degrees.map(_ => 0.1), 0.0, 1.0)
  expect_clusters(found, [(0, List.filled_by(10, at => at), 1.0, 0.0, 0.0)], [])
}

test "one reading is a cluster, at a radius and a minimum of 0" {
  expect_clusters(of_weighted_cubes([0.0], [7.92], 0.0, 0.0), [(0, [0], 7.92, 0.0, 0.0)], [])
}

test "readings on both sides of a seam are one cluster, and an infinite radius adds the stray" {
  poses = about_z([44.0, 46.0, 135.0, 10.0])
  expect_clusters(of_cubes(poses, 3.0, 2.0), [(0, [0, 1, 2], 3.0, 45.0, 0.816)], [3])
  found = of_cubes(poses, F64.infinity(), 2.0)
  expect_clusters(found, [(0, [0, 1, 2, 3], 4.0, 36.25, 15.172)], [])
}

test "no readings make no clusters and no strays" {
  symmetry = sample_of(each(all_shapes())).symmetry
  expect_clusters(symmetry.clusters([], 0.0, 1.0), [], [])
  expect_clusters(symmetry.weighted_clusters([], [], 0.1, 0.0), [], [])
}

test "twins get a cluster of their own, and don't pull the main one" {
  twin = turn(vec3(1.0, 1.0, 1.0), 60.0)
  found = of_cubes(List.filled(10, twin) + List.filled(90, Rotation.identity()), 5.0, 1.0)
  [main, twins] = found.clusters else panic("there are two clusters")
  expect main.center == 10 and main.members == List.filled_by(90, at => 10 + at)
  expect main.weight == 90.0 and is_same(main.average.orientation, Rotation.identity())
  expect twins.center == 0 and twins.members == List.filled_by(10, at => at)
  expect twins.weight == 10.0 and found.strays == []
  expect sample_of(:solid(:cube)).symmetry.distance(twins.average.orientation, twin) < 1e-12
}

test "totals within a billionth of the greatest tie, and the earliest of those is first" {
  // The first ties with the second, and the second with the third, but that doesn't chain.
  degrees = [0.0, 20.0, 40.0]
  weights = [999_999_998.0, 999_999_999.0, 1e9]
  expect centers_of(of_weighted_cubes(degrees, weights, 1.0, 0.0)) == [1, 2, 0]
}

test "a total within a billionth of the minimum reaches it" {
  expect centers_of(of_weighted_cubes([0.0], [999_999_999.0], 1.0, 1e9)) == [0]
  expect centers_of(of_weighted_cubes([0.0], [999_999_998.9], 1.0, 1e9)) == []

  // It's the greatest total that has to, and one that ties with it can be a little less.
  found = of_weighted_cubes([0.0, 20.0], [999_999_998.5, 999_999_999.2], 1.0, 1e9)
  expect centers_of(found) == [0, 1]
}

test "no total reaches an infinite minimum" {
  expect of_weighted_cubes([0.0], [F64.max_value()], 1.0, F64.infinity()).strays == [0]
}

test "light readings still count once a far heavier one is taken from beside them" {
  found = of_weighted_cubes([0.0, 4.0, 8.0, 9.0], [1.0, 1e300, 1e-300, 1e-300], 4.0, 1e-300)
  expect found.clusters.map(cluster => cluster.members) == [[0, 1], [2, 3]]
}

test "weights whose total only just fits give a finite cluster" {
  // Added one at a time, these round up each time, and so overflow.
  unit = F64(2).powi(971)
  weights = [F64.max_value() - 2.0 * unit, 0.6 * unit, 0.6 * unit, 0.6 * unit]
  found = of_weighted_cubes([0.0, 0.0, 0.0, 0.0], weights, 1.0, 1.0)
  expect_clusters(found, [(0, [0, 1, 2, 3], F64.max_value(), 0.0, 0.0)], [])
}

test "a radius of a half turn or more clusters everything, and counts it once" {
  symmetry = sample_of(each(all_shapes())).symmetry
  poses = [0.0, 180.0, 50.0].map(angle => turn(x_axis, angle))
  radius = each(pi, 7.0, F64.infinity())
  expect symmetry.clusters(poses, radius, 3.0).clusters.map(found => found.members) == [[0, 1, 2]]
  expect symmetry.clusters(poses, radius, 3.5).strays == [0, 1, 2]
}

test "a minimum weight can't be negative or NaN" {
  expect MinWeight.of(each(-1.0, F64.nan())) is none
}

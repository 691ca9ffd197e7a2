// A cluster has all that's free within the radius of its center, with their weight and average.
// Every other reading is a stray.

import math { pi }
import orientations { Clustering, Rotation }
import random
import vectors { vec3 }
import ../samples { Shape, all_shapes, any_rotation, is_same, sample_of, turn, x_axis }
import ./helpers {
  Scan, about_z, any_scan, clusters_of, expect_clusters, of_cubes, of_weighted_cubes, outline_of,
}

test "clusters reach across the seams, and a lone reading is a stray" {
  found = of_cubes(about_z([89.0, 0.0, 1.0, 30.0, 44.0, 46.0]), 2.5, 2.0)
  expect_clusters(found, [(0, [0, 1, 2], 3.0, 0.0, 0.816), (4, [4, 5], 2.0, 45.0, 1.0)], [3])
}

test "a rod's two ends share a cluster, and a cone's don't" {
  (poses, radius) = ([1.0, 179.0, 90.0].map(angle => turn(x_axis, angle)), F64(3).to_radians())
  rods = sample_of(:rod).symmetry.clusters(poses, radius, 2.0)
  expect_clusters(rods, [(0, [0, 1], 2.0, 0.0, 1.0)], [2])
  expect_clusters(sample_of(:cone).symmetry.clusters(poses, radius, 2.0), [], [0, 1, 2])
}

test "a six-sided prism's cluster reaches across its seam" {
  prism = sample_of(:solid(:hexagon_prism)).symmetry
  found = prism.clusters(about_z([29.0, 31.0, 92.0, 0.0]), F64(2.5).to_radians(), 2.0)
  expect_clusters(found, [(1, [0, 1, 2], 3.0, -29.333, 1.247)], [3])
}

test "one reading is a cluster, at a radius and a minimum of 0" {
  expect_clusters(of_weighted_cubes([0.0], [7.92], 0.0, 0.0), [(0, [0], 7.92, 0.0, 0.0)], [])
}

test "readings on both sides of a seam are one cluster, and an infinite radius adds the stray" {
  poses = about_z([44.0, 46.0, 135.0, 10.0])
  expect_clusters(of_cubes(poses, 3.0, 2.0), [(0, [0, 1, 2], 3.0, 45.0, 0.816)], [3])
  found = of_cubes(poses, F64.infinity(), 2.0)
  expect_clusters(found, [(0, [0, 1, 2, 3], 4.0, 36.25, 15.172)], [])
}

test "no readings make no clusters and no strays" {
  symmetry = sample_of(each(all_shapes())).symmetry
  expect_clusters(symmetry.clusters([], 0.0, 1.0), [], [])
  expect_clusters(symmetry.weighted_clusters([], [], 0.1, 0.0), [], [])
}

test "twins get a cluster of their own, and don't pull the main one" {
  twin = turn(vec3(1.0, 1.0, 1.0), 60.0)
  found = of_cubes(List.filled(10, twin) + List.filled(90, Rotation.identity()), 5.0, 1.0)
  [main, twins] = found.clusters else panic("there are two clusters")
  expect main.center == 10 and main.members == List.filled_by(90, at => 10 + at)
  expect main.weight == 90.0 and is_same(main.average.orientation, Rotation.identity())
  expect twins.center == 0 and twins.members == List.filled_by(10, at => at)
  expect twins.weight == 10.0 and found.strays == []
  expect sample_of(:solid(:cube)).symmetry.distance(twins.average.orientation, twin) < 1e-12
}

test "weights whose total only just fits give a finite cluster" {
  // Added one at a time, these round up each time, and so overflow.
  unit = F64(2).powi(971)
  weights = [F64.max_value() - 2.0 * unit, 0.6 * unit, 0.6 * unit, 0.6 * unit]
  found = of_weighted_cubes([0.0, 0.0, 0.0, 0.0], weights, 1.0, 1.0)
  expect_clusters(found, [(0, [0, 1, 2, 3], F64.max_value(), 0.0, 0.0)], [])
}

test "a radius of a half turn or more clusters everything, and counts it once" {
  symmetry = sample_of(each(all_shapes())).symmetry
  poses = [0.0, 180.0, 50.0].map(angle => turn(x_axis, angle))
  radius = each(pi, 7.0, F64.infinity())
  expect symmetry.clusters(poses, radius, 3.0).clusters.map(found => found.members) == [[0, 1, 2]]
  expect symmetry.clusters(poses, radius, 3.5).strays == [0, 1, 2]
}

test "no reading is lost, is far from its center, or is left out of a heavy enough cluster" (
  shape: Shape,
  seed: u32,
) {
  var rng = random.new(seed)
  sample = sample_of(shape, any_rotation(edit rng))
  scan = any_scan(sample, rng.below(80), edit rng)
  Scan { poses, weights, radius, min_weight } = scan
  Clustering { clusters, strays } = clusters_of(sample.symmetry, scan)
  listed = clusters.flat_map(cluster => cluster.members) + strays
  expect listed.sorted() == List.filled_by(poses.size, at => at)

  for cluster in clusters {
    for member in cluster.members {
      expect sample.symmetry.distance(poses[cluster.center], poses[member]) <= radius + 1e-11
    }
  }

  for stray in strays.filter(at => weights[at] > 0.0) {
    near = strays.filter(at => sample.symmetry.distance(poses[stray], poses[at]) <= radius)
    expect near.sum(at => weights[at]) < min_weight
  }
}

test "a cluster has its members' weight and average, for any equivalents" (
  shape: Shape,
  seed: u32,
) {
  var rng = random.new(seed)
  sample = sample_of(shape, any_rotation(edit rng))
  scan = any_scan(sample, rng.below(12), edit rng)
  found = clusters_of(sample.symmetry, scan)
  others = scan.poses.map(pose => sample.any_equivalent(pose, edit rng))
  expect outline_of(clusters_of(sample.symmetry, Scan { ..scan, poses: others }))
    == outline_of(found)

  for cluster in found.clusters {
    weights = cluster.members.map(at => scan.weights[at])
    expect (cluster.weight - weights.sum()).abs() <= 1e-14 * cluster.weight
    average = sample.symmetry.weighted_average(cluster.members.map(at => others[at]), weights)
      else panic("a center has weight")

    expect sample.symmetry.distance(cluster.average.orientation, average.orientation) < 1e-10
    expect (cluster.average.spread - average.spread).abs() < 1e-12
  }
}

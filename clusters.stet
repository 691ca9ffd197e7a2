// Finds the main orientations among noisy measurements. The measurement with the most weight around
// it takes all that's there as its cluster, and that's repeated with the rest.

part of orientations

pub type MinWeight = F64 where it >= 0.0

// `center` and `members` are positions in the measurements. The members are in order, and include
// the center. `weight` and `average` are theirs.
pub data Cluster { center: Int, members: List<Int>, weight: F64, average: Average }

// Clusters are in the order that they were found. `strays` has the other positions, in order.
pub data Clustering { clusters: List<Cluster>, strays: List<Int> }

// Like `weighted_clusters`, where each measurement weighs 1.
pub fn Symmetry.clusters(
  self,
  measurements: [Rotation],
  radius: Gap,
  min_weight: MinWeight,
) -> Clustering {
  @find_clusters(measurements, measurements.map(_ => 1.0), radius, min_weight)
}

// Sorts measurements into clusters and strays.
//
// All start out free. Of the free ones that weigh more than 0, the one with the greatest free
// weight within `radius` radians is a center, or the earliest if several tie. All that's free
// within that radius becomes its cluster. This repeats until the greatest is under `min_weight`.
pub fn Symmetry.weighted_clusters(
  self,
  measurements: [Rotation],
  weights: [F64],
  radius: Gap,
  min_weight: MinWeight,
) -> Clustering fails InvalidWeights {
  claim succeeds == are_weights(weights, measurements.size)

  check_weights(weights, measurements.size)
  @find_clusters(measurements, weights, radius, min_weight)
}

fn Symmetry.find_clusters(
  self,
  measurements: [Rotation],
  weights: [F64],
  radius: Gap,
  min_weight: MinWeight,
) -> Clustering {
  proved require weights.size == measurements.size

  if measurements.is_empty() { return Clustering { clusters: [], strays: [] } }
  (points, chord) = (@points(measurements), @radius(radius))
  var free = Pool.new(points), candidates = Candidates.new(points, weights)
  var clusters = List<Cluster>(), is_free = List.filled(points.size, true)
  loop {
    center = candidates.best(min_weight, (at, tally) => @total(points[at], chord, tally)) else break
    members = @take_neighbors([points[center]], chord, edit free).sorted()
    if not members.has(center) { panic("a center is free, and within any radius of itself") }
    for member in members {
      candidates.remove(member)
      is_free[member] = false
    }

    clusters.push(@cluster_of(center, members, measurements, weights))
  }

  Clustering { clusters, strays: List.filled_by(points.size, at => at).filter(at => is_free[at]) }
}

fn Symmetry.cluster_of(
  self,
  center: Int,
  take members: List<Int>,
  measurements: [Rotation],
  weights: [F64],
) -> Cluster {
  (poses, shares) = (members.map(at => measurements[at]), members.map(at => weights[at]))
  average = @average_of(with_weights(poses, shares)) else panic("a center has weight")
  Cluster { center, members, weight: math.exact_sum(shares), average }
}

// Returns the weight of what `take_neighbors` would take for one pose.
fn Symmetry.total(self, pose: Point, radius: F64, free: Tally) -> F64 {
  proved require is_pose(pose)

  var centers: List<Point> = match @kind {
    :finite(turns) => {
      points = turns.map(turn => rotation.turned(pose, turn))
      points + points.map(point => -point)
    }
    :round(axis) => if axis.ends is :alike { [pose, -pose] } else { [pose] }
  }

  free.weight_near(edit centers, radius)
}

// Finds the main orientations among noisy measurements. The measurement with the most weight around
// it takes all that's there as its cluster, and that's repeated with the rest.

part of orientations

pub type MinWeight = F64 where it >= 0.0

// `center` and `members` are positions in the measurements. The members are in order, and include
// the center. `weight` and `average` are theirs.
pub data Cluster { center: Int, members: List<Int>, weight: F64, average: Average }

// Clusters are in the order that they were found. `strays` has the other positions, in order.
pub data Clustering { clusters: List<Cluster>, strays: List<Int> }

// Like `weighted_clusters`, where each measurement weighs 1.
pub fn Symmetry.clusters(
  self,
  measurements: [Rotation],
  radius: Gap,
  min_weight: MinWeight,
) -> Clustering {
  spec steps = Steps {
    symmetry: self,
    points: neighbors.points(@kind, measurements),
    radius: neighbors.radius(@kind, radius),
  }

  claim lists_each_once(result, measurements.size)
  claim steps.go_to_first_center(result)

  @find_clusters(measurements, measurements.map(_ => 1.0), radius, min_weight)
}

// Sorts measurements into clusters and strays.
//
// All start out free. Of the free ones that weigh more than 0, the one with the greatest free
// weight within `radius` radians is a center, or the earliest if several tie. All that's free
// within that radius becomes its cluster. This repeats until the greatest is under `min_weight`.
pub fn Symmetry.weighted_clusters(
  self,
  measurements: [Rotation],
  weights: [F64],
  radius: Gap,
  min_weight: MinWeight,
) -> Clustering fails InvalidWeights {
  spec steps = Steps {
    symmetry: self,
    points: neighbors.points(@kind, measurements),
    radius: neighbors.radius(@kind, radius),
  }

  claim succeeds == are_weights(weights, measurements.size)
  claim if succeeds { lists_each_once(result, measurements.size) }
  claim if succeeds { steps.go_to_first_center(result) }

  check_weights(weights, measurements.size)
  @find_clusters(measurements, weights, radius, min_weight)
}

fn Symmetry.find_clusters(
  self,
  measurements: [Rotation],
  weights: [F64],
  radius: Gap,
  min_weight: MinWeight,
) -> Clustering {
  spec steps = Steps {
    symmetry: self,
    points: neighbors.points(@kind, measurements),
    radius: neighbors.radius(@kind, radius),
  }

  proved require weights.size == measurements.size

  claim lists_each_once(result, measurements.size)
  claim steps.go_to_first_center(result)

  (centers, owners) = @assign(
    neighbors.points(@kind, measurements),
    weights,
    neighbors.radius(@kind, radius),
    min_weight,
  )
  (members, strays) = gather_members(owners, centers.size)
  clusters =
    List.filled_by(centers.size, at => @cluster_of(centers[at], members[at], measurements, weights))
  Clustering { clusters, strays }
}

// Returns the centers in the order found, and for each measurement, which of them took it.
fn Symmetry.assign(
  self,
  points: [Point],
  weights: [F64],
  radius: F64,
  min_weight: MinWeight,
) -> (List<Int>, List<Int?>) {
  spec steps = Steps { symmetry: self, points, radius }

  proved require weights.size == points.size and every point in points { is_well_in_range(point) }

  claim steps.is_assigned(result.0, result.1)

  var centers = List<Int>(), owners = List.filled<Int?>(points.size, none)
  if points.is_empty() { return (centers, owners) }
  var free = Pool.new(points), candidates = Candidates.new(points, weights, radius)
  loop {
    // What's been taken went to its first center, and the pool has all the rest.
    invariant identical(free.points, points) and steps.is_assigned(centers, owners)
    invariant every id: Int {
      free.has(id) == (0 <= id < owners.size and owners[id] is none)
    }

    decreases owners.count(owner => owner is none)

    center = candidates.best(min_weight, @kind) else break
    members = neighbors.take_near(@kind, [point_at(points, center)], radius, edit free)
    if not members.has(center) { panic("a center is free, and within any radius of itself") }
    for member in members { candidates.remove(member) }
    neighbors.set_labels(edit owners, members, centers.size)
    centers.push(center)
  }

  (centers, owners)
}

fn point_at(points: [Point], at: Int) -> Point {
  points.get(at) else panic("a candidate is a point")
}

// Lists the positions that each owner has, and those that have none.
fn gather_members(owners: [Int?], count: Size) -> (List<List<Int>>, List<Int>) {
  proved require every owner in owners {
    if owner is some(rank) { 0 <= rank < count }
  }

  claim result.0.size == count and are_gathered(result.0, result.1, owners)
  claim every list in result.0 {
    every member in list { 0 <= member < owners.size }
  }

  var members = List.filled(count, List<Int>()), strays = List<Int>()
  for at, owner in owners {
    invariant members.size == count and are_gathered(members, strays, owners[..at])
    invariant every list in members {
      every member in list { 0 <= member < at }
    }

    if owner is some(rank) { members[rank].push(at) } else { strays.push(at) }
  }

  (members, strays)
}

fn Symmetry.cluster_of(
  self,
  center: Int,
  members: [Int],
  measurements: [Rotation],
  weights: [F64],
) -> Cluster {
  proved require weights.size == measurements.size
  proved require every member in members { 0 <= member < weights.size }

  claim result.center == center and result.members == members

  (poses, shares) = (members.map(at => measurements[at]), members.map(at => weights[at]))
  average = @average_of(with_weights(poses, shares)) else panic("a center has weight")
  Cluster { center, members, weight: math.exact_sum(shares), average }
}

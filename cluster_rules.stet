// The terms that the claims about clusters are stated in. None of this is ever run.

part of orientations

// Each position below `count` is in exactly one cluster or is a stray, and nothing else is listed.
spec fn lists_each_once(found: Clustering, count: Int) -> Bool {
  every at: Int {
    times_listed(found.clusters.map(cluster => cluster.members), found.strays, at)
      == if 0 <= at < count { 1 } else { 0 }
  }
}

spec fn times_listed(members: [List<Int>], strays: [Int], at: Int) -> Int {
  members.sum(list => list.count(member => member == at)) + strays.count(stray => stray == at)
}

// A cluster has its center. Its members are one step from that and from no earlier center, and a
// stray is one step from no center at all.
spec fn Steps.go_to_first_center(self, found: Clustering) -> Bool {
  every rank, cluster in found.clusters {
    cluster.members.has(cluster.center)
      and (every stray in found.strays { not @joins(cluster.center, stray) })
      and every member in cluster.members {
        @joins(cluster.center, member)
          and every earlier in 0..rank { not @joins(found.clusters[earlier].center, member) }
      }
  }
}

// The same, where `owners` has the rank of each measurement's center.
spec fn Steps.is_assigned(self, centers: [Int], owners: [Int?]) -> Bool {
  owners.size == @points.size
    and (every rank, center in centers { 0 <= center < owners.size and owners[center] == rank })
    and every at, owner in owners {
      if owner is some(rank) {
        0 <= rank < centers.size
          and @joins(centers[rank], at)
          and every earlier in 0..rank { not @joins(centers[earlier], at) }
      } else {
        every center in centers { not @joins(center, at) }
      }
    }
}

spec fn are_gathered(members: [List<Int>], strays: [Int], owners: [Int?]) -> Bool {
  every at: Int {
    is_position = 0 <= at < owners.size
    times_listed(members, strays, at) == (if is_position { 1 } else { 0 })
      and strays.has(at) == (is_position and owners[at] is none)
      and every rank, list in members { list.has(at) == (is_position and owners[at] == rank) }
  }
}

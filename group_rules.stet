// The terms that the claims about groups are stated in. None of this is ever run.

part of orientations

spec fn Steps.never_cross(self, sides: [Bool]) -> Bool {
  sides.size == @points.size and every a in 0..sides.size {
    every b in 0..sides.size {
      if @joins(a, b) { sides[a] == sides[b] }
    }
  }
}

// What holds while the group of `current` is flooded, and `reached` is waiting to be added to it.
spec fn Steps.is_flooding(
  self,
  firsts: [Int?],
  unreached: Pool,
  reached: [Int],
  current: Int,
) -> Bool {
  firsts.size == @points.size
    and current < firsts.size
    and (every at in reached { 0 <= at < firsts.size and current >= 0 })
    and (every label in firsts {
      if label is some(first) { 0 <= first <= current }
    })
    and (every at in 0..firsts.size {
      unreached.has(at) or firsts[at] is not none or reached.has(at)
    })
    and (every a in 0..firsts.size {
      every b in 0..firsts.size {
        if firsts[a] is some(first) and @joins(a, b) {
          if firsts[b] is some(other) {
            other <= first
          } else {
            first == current and reached.has(b)
          }
        }
      }
    })
    and every sides: List<Bool> {
      if @never_cross(sides) {
        (every at in reached { sides[at] == sides[current] }) and every at, label in firsts {
          if label is some(first) { sides[at] == sides[first] }
        }
      }
    }
}

spec fn share_a_group(groups: [List<Int>], a: Int, b: Int) -> Bool {
  any group in groups { group.has(a) and group.has(b) }
}

// Each position below `count` is listed exactly once, nothing else is, and no group is empty.
spec fn is_partition(groups: [List<Int>], count: Int) -> Bool {
  (every group in groups { group.size > 0 }) and every at: Int {
    groups.sum(group => group.count(member => member == at)) == if 0 <= at < count { 1 } else { 0 }
  }
}

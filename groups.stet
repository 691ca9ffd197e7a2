// Groups orientations. Each group is flooded outward from its first member, from neighbor to
// neighbor.

part of orientations

pub type Gap = F64 where it >= 0.0

// Sorts measurements into groups, and returns each group as positions in `measurements`.
//
// Two are in the same group exactly when a chain of measurements joins them, with no step of more
// than `max_gap` radians. A step that's only over by rounding counts, so a gap of 0 groups those
// that look the same. Members are in order, and groups are in the order of their first members.
pub fn Symmetry.groups(self, measurements: [Rotation], max_gap: Gap) -> List<List<Int>> {
  spec steps = Steps {
    symmetry: self,
    points: neighbors.points(@kind, measurements),
    radius: neighbors.radius(@kind, max_gap),
  }

  claim is_partition(result, measurements.size)

  // Two that are close are never apart. Each has to be a step from the other, which only matters
  // where rounding decides.
  claim every a in 0..measurements.size {
    every b in 0..measurements.size {
      if steps.joins(a, b) and steps.joins(b, a) { share_a_group(result, a, b) }
    }
  }

  // However the measurements are split in two, if no step crosses the split, then no group does.
  claim every sides: List<Bool> {
    if steps.never_cross(sides) {
      every a in 0..measurements.size {
        every b in 0..measurements.size {
          if share_a_group(result, a, b) { sides[a] == sides[b] }
        }
      }
    }
  }

  gather(@first_members(neighbors.points(@kind, measurements), neighbors.radius(@kind, max_gap)))
}

// Returns, for each measurement, the position of the first one in its group.
fn Symmetry.first_members(self, points: [Point], radius: F64) -> List<Int> {
  spec steps = Steps { symmetry: self, points, radius }

  proved require every point in points { is_well_in_range(point) }

  claim result.size == points.size and every first in result { 0 <= first < points.size }
  claim every a in 0..points.size {
    every b in 0..points.size {
      if steps.joins(a, b) { result[b] <= result[a] }
    }
  }

  claim every sides: List<Bool> {
    if steps.never_cross(sides) {
      every at, first in result { sides[at] == sides[first] }
    }
  }

  var unreached = Pool.new(points)
  var firsts = List.filled<Int?>(points.size, none)
  for first in 0..points.size {
    invariant identical(unreached.points, points) and firsts.size == points.size
    invariant every at in 0..first { firsts[at] is not none }
    invariant steps.is_flooding(firsts, unreached, [], first - 1)

    if firsts[first] is not none { continue }
    var reached: List<Int> = [first], batch_size = 1
    while not reached.is_empty() {
      invariant identical(unreached.points, points) and firsts.size == points.size
      invariant every at in 0..first + 1 { firsts[at] is not none or reached.has(at) }
      invariant every member in reached { 0 <= member < firsts.size }
      invariant steps.is_flooding(firsts, unreached, reached, first)
      invariant batch_size >= 1
      decreases (firsts.count(label => label is none), reached.size)

      count = min(batch_size, reached.size)
      batch = reached.split_off(reached.size - count).filter(member => firsts[member] is none)
      neighbors.set_labels(edit firsts, batch, first)
      found =
        neighbors.take_near(@kind, batch.map(member => points[member]), radius, edit unreached)

      // One member at a time empties the pool soonest. But once members stop finding anything, ever
      // larger batches are ruled out together, however much is just beyond their reach.
      batch_size = if found.is_empty() { 2 * count } else { 1 }
      reached.extend(found)
    }
  }

  firsts.map(first => first else panic("each measurement is reached, if only from itself"))
}

// Lists the positions that have each label.
fn gather(labels: [Int]) -> List<List<Int>> {
  claim is_partition(result, labels.size)
  claim every a in 0..labels.size {
    every b in 0..labels.size { share_a_group(result, a, b) == (labels[a] == labels[b]) }
  }

  var groups = Map<Int, List<Int>>()
  for at, label in labels {
    invariant is_partition(groups.values(), at)
    invariant every earlier in 0..at {
      groups.get(labels[earlier]) is some(group) and group.has(earlier)
    }

    invariant every key, group in groups {
      every member in group { 0 <= member < at and labels[member] == key }
    }

    groups.get_or_insert(label, []).push(at)
  }

  groups.values()
}

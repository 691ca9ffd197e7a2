// A pool of points in four dimensions, from which all those near some places can be taken at once.
//
// It's a k-d tree that skips branches once they're empty. So a dense cluster is read about once,
// where listing each point's neighbors would read it once for every point in it. Places are
// searched together too, so a cluster that's just out of their reach isn't read once for each.

import ./entries { Entry, entries_of }
import ./reach { Bounds, bounds_of, is_beyond, is_close, is_in_range, is_inside, is_well_in_range }
import ./rotation { Point, rounding }

const leaf_size = 16

// An id is a position in `points`, which is the list that the pool was made from.
pub type Pool { root: Node, pub readonly points: ProofOnly<List<Point>> }
  claim is_valid(@root, @points)

// A node's bounds hold all the points that it began with.
type Node = empty | leaf(Bounds, List<Entry>) | fork(Bounds, Node, Node)

pub fn Pool.new(points: [Point]) -> Pool {
  proved require every point in points { is_well_in_range(point) }

  claim identical(result.points, points)
  claim every id: Int { result.has(id) == (0 <= id < points.size) }

  var entries = entries_of(points)
  Pool { root: build(edit entries, proof_only(points)), points: proof_only(points) }
}

// Removes the points that are within `radius` of any center, and adds their ids to `taken`, with
// neighbors mostly side by side. It's fastest when the centers are in such an order too.
pub fn Pool.take_near(edit self, centers: [Point], radius: F64, edit taken: List<Int>) {
  proved require every center in centers { is_in_range(center) }

  claim identical(@points, old @points)
  claim every id: Int {
    @has(id) == ((old self).has(id) and not is_near_any(@points[id], centers, radius))
  }

  claim every id: Int {
    taken.has(id) == ((old taken).has(id) or ((old self).has(id) and not @has(id)))
  }

  decreases centers.size

  if centers.size == 1 {
    take_from(edit @root, centers[0], radius, edit taken, @points)
  } else if centers.size > 1
      and may_reach(@root, bounds_of(centers, center => center), radius, @points) {
    // allow(deep-input): each call has half of the centers.
    @take_near(centers[..centers.size / 2], radius, edit taken)
    @take_near(centers[centers.size / 2..], radius, edit taken)
  }
}

pub spec fn is_near_any(point: Point, centers: [Point], radius: F64) -> Bool {
  any center in centers { is_close(point, center, radius) }
}

// Whether a point is still in the pool.
pub spec fn Pool.has(self, id: Int) -> Bool { 0 <= id < @points.size and holds(@root, id) }

// Reorders the entries as it goes.
fn build(edit entries: [Entry], points: ProofOnly<List<Point>>) -> Node {
  proved require are_from(entries, points)

  claim is_valid(result, points)
  claim every id: Int { holds(result, id) == has_id(old entries, id) }
  decreases entries.size

  if entries.is_empty() { return :empty }
  bounds = bounds_of(entries, entry => entry.point)
  Bounds { low, high } = bounds
  if entries.size <= leaf_size or (high - low).max_abs_component() <= rounding {
    return :leaf(bounds, copy entries)
  }

  axis = bounds.longest_side()
  split = partition(edit entries, axis, (low + high).component(axis) / 2.0)
  if split == 0 or split == entries.size { panic("the middle of a side has a point at each end") }

  // allow(deep-input): each fork halves the longest side of its box, and no side is cut below
  // `rounding`. So for points of length 1, the depth is under 170.
  left = build(edit entries[..split], points)
  :fork(bounds, left, build(edit entries[split..], points))
}

// Moves the entries that are below `middle` to the front, and returns how many there are.
fn partition(edit entries: [Entry], axis: Int, middle: F64) -> Int {
  require 0 <= axis < 4

  claim 0 <= result <= entries.size and is_permutation(entries, old entries)

  var count = 0
  for at in 0..entries.size {
    if entries[at].point.component(axis) < middle {
      entries.swap(at, count)
      count += 1
    }
  }

  count
}

// Whether any of a node's points is within `radius` of the box that holds some centers.
fn may_reach(node: Node, centers: Bounds, radius: F64, points: ProofOnly<List<Point>>) -> Bool {
  proved require is_valid(node, points) and is_in_range(centers.low) and is_in_range(centers.high)

  claim every id: Int {
    every center: Point {
      if not result and holds(node, id) and is_inside(center, centers) {
        not is_close(points[id], center, radius)
      }
    }
  }

  match node {
    :empty => false

    // allow(deep-input): this goes no deeper than `build` did.
    :fork(bounds, left, right) => not is_beyond(bounds, centers, radius)
      and (may_reach(left, centers, radius, points) or may_reach(right, centers, radius, points))
    :leaf(bounds, entries) => not is_beyond(bounds, centers, radius)
      and not entries.all(entry => is_beyond(Bounds.at(entry.point), centers, radius))
  }
}

fn take_from(
  edit node: Node,
  center: Point,
  radius: F64,
  edit taken: List<Int>,
  points: ProofOnly<List<Point>>,
) {
  proved require is_valid(node, points) and is_in_range(center)

  claim is_valid(node, points)
  claim every id: Int {
    holds(node, id) == (holds(old node, id) and not is_close(points[id], center, radius))
  }

  claim every id: Int {
    taken.has(id) == ((old taken).has(id) or (holds(old node, id) and not holds(node, id)))
  }

  match edit node {
    :empty => {}
    :fork(bounds, left, right) => {
      if is_beyond(bounds, Bounds.at(center), radius) { return }

      // allow(deep-input): this goes no deeper than `build` did.
      take_from(edit left, center, radius, edit taken, points)
      take_from(edit right, center, radius, edit taken, points)
      if left is :empty and right is :empty { node = :empty }
    }
    :leaf(bounds, entries) => {
      if is_beyond(bounds, Bounds.at(center), radius) { return }

      for at, entry in entries {
        invariant every id: Int {
          taken.has(id)
            == ((old taken).has(id)
              or (has_id(entries[..at], id) and is_close(points[id], center, radius)))
        }

        if is_close(entry.point, center, radius) { taken.push(entry.id) }
      }

      entries.retain(entry => not is_close(entry.point, center, radius))
      if entries.is_empty() { node = :empty }
    }
  }
}

spec fn holds(node: Node, id: Int) -> Bool {
  match node {
    :empty => false
    :leaf(_, entries) => has_id(entries, id)
    :fork(_, left, right) => holds(left, id) or holds(right, id)
  }
}

spec fn is_valid(node: Node, points: [Point]) -> Bool {
  match node {
    :empty => true
    :leaf(bounds, entries) => are_from(entries, points) and encloses(bounds, node, points)
    :fork(bounds, left, right) =>
      is_valid(left, points) and is_valid(right, points) and encloses(bounds, node, points)
  }
}

spec fn encloses(bounds: Bounds, node: Node, points: [Point]) -> Bool {
  is_in_range(bounds.low) and is_in_range(bounds.high) and every id: Int {
    if holds(node, id) { 0 <= id < points.size and is_inside(points[id], bounds) }
  }
}

spec fn has_id(entries: [Entry], id: Int) -> Bool {
  any entry in entries { entry.id == id }
}

spec fn are_from(entries: [Entry], points: [Point]) -> Bool {
  every entry in entries {
    0 <= entry.id < points.size
      and identical(entry.point, points[entry.id])
      and is_in_range(entry.point)
  }
}

// Adds up the weight of the points that are near some places, while points are being removed.
//
// It's a k-d tree in which each branch knows its weight, so a search only reads the points that are
// around the edge of its reach. A Pool doesn't keep weights too, since that slows `groups` down.

import vectors { vec4 }
import ./reach { Bounds, bounds_of, is_beyond, is_close, is_covered, is_in_range }
import ./rotation { Point }

// Vector instructions test a point so quickly that large leaves are faster than a deep tree.
const leaf_size = 256
const lanes = 8

// An id is a position in the list that the tally was made from, and `places` has each one's
// position along the tree's leaves.
pub type Tally { root: Node, places: List<Size> }

// The bounds hold all the points that a node began with, and the weight is of those that are left.
type Node { bounds: Bounds, weight: F64, parts: Parts }
  claim is_in_range(@bounds.low) and is_in_range(@bounds.high)

// A fork's number is how many points its left branch began with.
type Parts = leaf(List<Row>) | fork(Size, Node, Node)
type Entry { point: Point, weight: F64, id: Int }

// Points side by side, so that vector instructions can test them together. Spare lanes weigh 0.
type Row { x: Lanes, y: Lanes, z: Lanes, w: Lanes, weight: Lanes }
type Lanes = [F64; lanes]

pub fn Tally.new(points: [Point], weights: [F64]) -> Tally {
  require points.size >= 1, weights.size == points.size
  proved require every point in points { is_in_range(point) }

  var entries =
    List.filled_by(points.size, id => Entry { point: points[id], weight: weights[id], id })
  root = build(edit entries)
  var places = List.filled<Size>(points.size, 0)
  for place, entry in entries { places[entry.id] = place }
  Tally { root, places }
}

// Returns the weight of the points that are within `radius` of any center. One that's near several
// counts once. Reorders the centers as it goes.
pub fn Tally.weight_near(self, edit centers: [Point], radius: F64) -> F64 {
  proved require every center in centers { is_in_range(center) }

  weigh(@root, edit centers, radius)
}

pub fn Tally.remove(edit self, id: Int) {
  clear_weight(edit @root, @places.get(id) else panic("the id is a point's"))
}

// Leaves the entries in the order of the leaves.
fn build(edit entries: [Entry]) -> Node {
  require entries.size >= 1
  proved require every entry in entries { is_in_range(entry.point) }

  claim is_permutation(entries, old entries)
  decreases entries.size

  bounds = bounds_of(entries, entry => entry.point)
  parts = if entries.size <= leaf_size {
    Parts.leaf(entries.chunks(lanes).map(chunk => row_of(chunk)))
  } else {
    axis = (bounds.high - bounds.low).dominant_axis()
    entries.sort_by(entry => entry.point.component(axis))
    half = entries.size / 2

    // allow(deep-input): each call has half of the entries.
    Parts.fork(half, build(edit entries[..half]), build(edit entries[half..]))
  }

  Node { bounds, weight: parts.weight(), parts }
}

fn row_of(entries: [Entry]) -> Row {
  require entries.size <= lanes

  zeros = [0.0; lanes]
  var row = Row { x: zeros, y: zeros, z: zeros, w: zeros, weight: zeros }
  for lane, Entry { point, weight, .. } in entries {
    (row.x[lane], row.y[lane], row.z[lane], row.w[lane]) = (point.x, point.y, point.z, point.w)
    row.weight[lane] = weight
  }

  row
}

fn Parts.weight(self) -> F64 {
  match self {
    :leaf(rows) => rows.sum(row => row.weight.sum())
    :fork(_, left, right) => left.weight + right.weight
  }
}

fn clear_weight(edit node: Node, place: Size) {
  match edit node.parts {
    :leaf(rows) => {
      edit row = rows.get(place / lanes) else panic("each place is in a leaf")
      row.weight[place % lanes] = 0.0
    }

    // allow(deep-input): this goes no deeper than `build` did.
    :fork(half, left, right) => if place < half {
      clear_weight(edit left, place)
    } else {
      clear_weight(edit right, place - half)
    }
  }

  // Subtracting a heavy point instead would wipe out the light ones beside it.
  node.weight = node.parts.weight()
}

fn weigh(node: Node, edit centers: [Point], radius: F64) -> F64 {
  proved require every center in centers { is_in_range(center) }

  claim every center in centers { is_in_range(center) }

  if node.weight == 0.0 { return 0.0 }

  // The centers that reach this node move to the front.
  var count = 0
  for at in 0..centers.size {
    if is_beyond(node.bounds, Bounds.at(centers[at]), radius) { continue }
    if is_covered(node.bounds, centers[at], radius) { return node.weight }
    centers.swap(at, count)
    count += 1
  }

  if count == 0 { return 0.0 }
  match node.parts {
    :leaf(rows) => weigh_rows(rows, centers[..count], radius)

    // allow(deep-input): this goes no deeper than `build` did.
    :fork(_, left, right) =>
      weigh(left, edit centers[..count], radius) + weigh(right, edit centers[..count], radius)
  }
}

simd fn weigh_rows(rows: [Row], centers: [Point], radius: F64) -> F64 {
  var totals = [0.0; lanes]
  for row in rows {
    var near = [0.0; lanes]
    for center in centers {
      for lane in 0..lanes {
        point = vec4(row.x[lane], row.y[lane], row.z[lane], row.w[lane])
        near[lane] = if is_close(point, center, radius) { row.weight[lane] } else { near[lane] }
      }
    }

    for lane in 0..lanes { totals[lane] += near[lane] }
  }

  totals.sum()
}

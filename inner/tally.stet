// Adds up the weight of the points that are near some places, while points are being removed.
//
// It's a k-d tree in which each branch knows its weight, so a search only reads the points that are
// around the edge of its reach.

import vectors { vec4 }
import ./entries { Entry, entries_of }
import ./reach { Bounds, bounds_of, is_beyond, is_close, is_covered, is_in_range, is_well_in_range }
import ./rotation { Point }

// Vector instructions test a point so quickly that large leaves are faster than a deep tree.
const leaf_size = 256
const lanes = 8

// Reading a large tree takes longer than testing its points, so nearby searches are made together.
pub const max_searches = 8

// An id is a position in the list that the tally was made from, and `places` has each one's
// position along the tree's leaves.
pub type Tally { root: Node, places: List<Size> }

// The bounds hold all the points that a node began with, and the weight is of those that are left.
type Node { bounds: Bounds, weight: F64, parts: Parts }
  claim is_in_range(@bounds.low) and is_in_range(@bounds.high)

// A fork's number is how many points its left branch began with.
type Parts = leaf(List<Row>) | fork(Size, Node, Node)

// Points side by side, so that vector instructions can test them together. Spare lanes weigh 0.
type Row { x: Lanes, y: Lanes, z: Lanes, w: Lanes, weight: Lanes }
type Lanes = [F64; lanes]

pub data Search { centers: List<Point>, radius: F64 }

pub fn Tally.new(points: [Point], weights: [F64]) -> Tally {
  require points.size >= 1, weights.size == points.size
  proved require every point in points { is_well_in_range(point) }

  var entries = entries_of(points)
  root = build(edit entries, weights)
  var places = List.filled<Size>(points.size, 0)
  for place, entry in entries { places[entry.id] = place }
  Tally { root, places }
}

// Returns, for each search, the weight of the points that are within its radius of any of its
// centers. One that's near several counts once. Reorders the centers as it goes.
pub fn Tally.weights_near(self, edit searches: [Search]) -> [F64; max_searches] {
  require searches.size <= max_searches
  proved require are_in_range(searches)

  var counts = [Size(0); max_searches], totals = [0.0; max_searches]
  for at, search in searches { counts[at] = search.centers.size }
  weigh(@root, edit searches, counts, edit totals)
  totals
}

pub fn Tally.remove(edit self, id: Int) {
  clear_weight(edit @root, @places.get(id) else panic("the id is a point's"))
}

// Leaves the entries in the order of the leaves.
fn build(edit entries: [Entry], weights: [F64]) -> Node {
  require entries.size >= 1
  proved require every entry in entries { 0 <= entry.id < weights.size }

  claim is_permutation(entries, old entries)
  decreases entries.size

  bounds = bounds_of(entries, entry => entry.point)
  parts = if entries.size <= leaf_size {
    Parts.leaf(entries.chunks(lanes).map(chunk => row_of(chunk, weights)))
  } else {
    axis = bounds.longest_side()
    entries.sort_by(entry => entry.point.component(axis))
    half = entries.size / 2

    // allow(deep-input): each call has half of the entries.
    Parts.fork(half, build(edit entries[..half], weights), build(edit entries[half..], weights))
  }

  Node { bounds, weight: parts.weight(), parts }
}

fn row_of(entries: [Entry], weights: [F64]) -> Row {
  require entries.size <= lanes
  proved require every entry in entries { 0 <= entry.id < weights.size }

  zeros = [0.0; lanes]
  var row = Row { x: zeros, y: zeros, z: zeros, w: zeros, weight: zeros }
  for lane, Entry { point, id } in entries {
    (row.x[lane], row.y[lane], row.z[lane], row.w[lane]) = (point.x, point.y, point.z, point.w)
    row.weight[lane] = weights[id]
  }

  row
}

fn Parts.weight(self) -> F64 {
  match self {
    :leaf(rows) => rows.sum(row => row.weight.sum())
    :fork(_, left, right) => left.weight + right.weight
  }
}

fn clear_weight(edit node: Node, place: Size) {
  match edit node.parts {
    :leaf(rows) => {
      edit row = rows.get(place / lanes) else panic("each place is in a leaf")
      row.weight[place % lanes] = 0.0
    }

    // allow(deep-input): this goes no deeper than `build` did.
    :fork(half, left, right) => if place < half {
      clear_weight(edit left, place)
    } else {
      clear_weight(edit right, place - half)
    }
  }

  // Subtracting a heavy point instead would wipe out the light ones beside it.
  node.weight = node.parts.weight()
}

// Only the first `counts` of each search's centers can reach the node.
simd fn weigh(
  node: Node,
  edit searches: [Search],
  counts: [Size; max_searches],
  edit totals: [F64; max_searches],
) {
  require searches.size <= max_searches
  proved require are_in_range(searches)

  claim are_in_range(searches)

  if node.weight == 0.0 { return }
  var reaching = [Size(0); max_searches], is_reached = false
  for at, edit search in searches {
    if counts[at] == 0 { continue }
    if counts[at] > search.centers.size { panic("a count is of the search's centers") }
    count = gather_reaching(node.bounds, edit search.centers[..counts[at]], search.radius) else {
      totals[at] += node.weight
      continue
    }

    if count == 0 { continue }
    if node.parts is :leaf(rows) {
      totals[at] += weigh_rows(rows, search.centers[..count], search.radius)
    }

    (reaching[at], is_reached) = (count, true)
  }

  // allow(deep-input): this goes no deeper than `build` did.
  if is_reached and node.parts is :fork(_, left, right) {
    weigh(left, edit searches, reaching, edit totals)
    weigh(right, edit searches, reaching, edit totals)
  }
}

// Moves the centers that reach a box to the front, and returns how many there are, or none if one
// covers it all.
inline fn gather_reaching(bounds: Bounds, edit centers: [Point], radius: F64) -> Size? {
  proved require is_in_range(bounds.low) and is_in_range(bounds.high)
  proved require every center in centers { is_in_range(center) }

  claim every center in centers { is_in_range(center) }
  claim if result is some(count) { count <= centers.size }

  var count = 0
  for at in 0..centers.size {
    if is_beyond(bounds, Bounds.at(centers[at]), radius) { continue }
    if is_covered(bounds, centers[at], radius) { return none }
    centers.swap(at, count)
    count += 1
  }

  count
}

inline fn weigh_rows(rows: [Row], centers: [Point], radius: F64) -> F64 {
  var totals = [0.0; lanes]

  // One center is usual, and is faster without the loop over them.
  if centers is [center] {
    for row in rows {
      for lane in 0..lanes {
        totals[lane] += if is_close(row.point(lane), center, radius) {
          row.weight[lane]
        } else {
          0.0
        }
      }
    }

    return totals.sum()
  }

  for row in rows {
    var near = [0.0; lanes]
    for center in centers {
      for lane in 0..lanes {
        near[lane] = if is_close(row.point(lane), center, radius) {
          row.weight[lane]
        } else {
          near[lane]
        }
      }
    }

    for lane in 0..lanes { totals[lane] += near[lane] }
  }

  totals.sum()
}

inline fn Row.point(self, lane: Int) -> Point {
  require 0 <= lane < lanes

  vec4(@x[lane], @y[lane], @z[lane], @w[lane])
}

spec fn are_in_range(searches: [Search]) -> Bool {
  every search in searches {
    every center in search.centers { is_in_range(center) }
  }
}

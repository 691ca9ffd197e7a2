// Gathers points into nested patches of neighbors, so that one search can stand for many.

import sorted
import ./entries { Entry, entries_of }
import ./reach { bounds_of, is_well_in_range }
import ./rotation { Point, rounding }
import ./tally { max_searches }

// Each member is within `radius` of `center`. A member is a position in the list of points.
pub type Patch {
  pub readonly members: List<Int>,
  pub readonly center: Point,
  pub readonly radius: F64,
}
  claim is_well_in_range(@center)

// Patches that are side by side. `nest` has the positions of the batches that hold all of them,
// from the largest down to this one.
type Batch { patches: List<Patch>, nest: List<Int> } where patches.size <= max_searches

// `innermost` has the position of the smallest batch that each point is in, if any.
pub type Patches { batches: List<Batch>, innermost: List<Int?> }

// Points only share a batch if they're all within `widest` of its middle.
pub fn Patches.new(points: [Point], widest: F64) -> Patches {
  proved require every point in points { is_well_in_range(point) }

  var patches = Patches { batches: [], innermost: List.filled<Int?>(points.size, none) }
  var entries = entries_of(points)
  patches.add(edit entries, [], widest)
  patches
}

// Returns the positions of the batches that a point is in, from the largest to the smallest.
pub fn Patches.around(self, id: Int) -> List<Int> {
  innermost = @innermost.get(id) else panic("the id is a point's")
  @batch(innermost else return []).nest
}

pub fn Patches.in_batch(self, at: Int) -> [Patch] {
  claim result.size <= max_searches

  @batch(at).patches
}

fn Patches.batch(self, at: Int) -> read Batch {
  @batches.get(at) else panic("the position is a batch's")
}

// Splits the entries into patches, and then does the same to each of those. `outer` has the
// batches that they're in already.
fn Patches.add(edit self, edit entries: [Entry], outer: [Int], widest: F64) {
  decreases entries.size

  if entries.size <= 1 { return }
  var size = 1
  while size * max_searches < entries.size {
    decreases entries.size - size

    size *= max_searches
  }

  if size > 1 { arrange(edit entries, size) }

  var nest = copy outer
  if enclose(entries).1 <= widest {
    nest.push(@batches.size)
    patches = entries.chunks(size).map(chunk => patch_of(chunk))
    if patches.size > max_searches { panic("the size was chosen to make no more") }
    @batches.push(Batch { patches, nest })
    for entry in entries {
      edit slot = @innermost.get(entry.id) else panic("an id is a point's")
      slot = nest.last()
    }
  }

  // allow(deep-input): each call has an eighth of the entries, rounded up to a power of eight.
  for start in 0..entries.size by size {
    @add(edit entries[start..min(start + size, entries.size)], nest, widest)
  }
}

// Reorders the entries so that each run of `size` is close together.
fn arrange(edit entries: [Entry], size: Size) {
  require size >= 1

  decreases entries.size

  if entries.size <= size { return }
  half = entries.size.ceil_div(size) / 2 * size
  bounds = bounds_of(entries, entry => entry.point)
  axis = bounds.longest_side()
  sorted.select_nth(edit entries, half, (a, b) => a.point.component(axis) < b.point.component(axis))

  // allow(deep-input): each call has about half of the entries.
  arrange(edit entries[..half], size)
  arrange(edit entries[half..], size)
}

fn patch_of(entries: [Entry]) -> Patch {
  require entries.size >= 1

  (center, radius) = enclose(entries)
  Patch { members: entries.map(entry => entry.id), center, radius: radius + rounding }
}

// Returns the middle of the entries' box, and how far the farthest is from that.
fn enclose(entries: [Entry]) -> (Point, F64) {
  require entries.size >= 1

  claim is_well_in_range(result.0)

  bounds = bounds_of(entries, entry => entry.point)
  center = (bounds.low + bounds.high) / 2.0
  var farthest = 0.0
  for entry in entries {
    farthest = max(farthest, (entry.point - center).length_squared())
  }

  (center, farthest.sqrt())
}

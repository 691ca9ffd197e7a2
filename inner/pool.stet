// A pool of points in four dimensions, from which all those near a place can be taken out at once.
//
// It's a k-d tree that skips branches once they're empty. So a dense cluster is read about once,
// where listing each point's neighbors would read it once for every point in it.

import ./rotation { Point, rounding }

const leaf_size = 16

pub type Pool { entries: List<Entry>, nodes: List<Node> }

// An id is a position in the list that the pool was made from.
type Entry { point: Point, id: Int }

// The box from `low` to `high` holds all the points that the node began with.
type Node { low: Point, high: Point, content: Content }

// A leaf has the entries from `start` up to `end`, and a fork has the positions of two nodes.
type Content = empty | leaf(Span) | fork(Int, Int)
type Span { start: Int, end: Int }

pub fn Pool.new(points: [Point]) -> Pool {
  entries = List.filled_by(points.size, id => Entry { point: points[id], id })
  var pool = Pool { entries, nodes: [] }
  if not points.is_empty() { _ = pool.add_node(Span { start: 0, end: points.size }) }
  pool
}

// Removes the points that are within `radius` of `center`, and adds their ids to `taken`.
pub fn Pool.take_near(edit self, center: Point, radius: F64, edit taken: List<Int>) {
  if not @nodes.is_empty() {
    @take_from(@nodes.size - 1, center, radius * radius, edit taken)
  }
}

// Adds a node after its children, and returns its position.
fn Pool.add_node(edit self, span: Span) -> Int {
  var low = @entries[span.start].point, high = low
  for entry in @entries[span.start..span.end] {
    (low, high) = (low.min(entry.point), high.max(entry.point))
  }

  var content = Content.leaf(span)
  if span.end - span.start > leaf_size and (high - low).max_abs_component() > rounding {
    axis = (high - low).dominant_axis()
    middle = (low + high).component(axis) / 2.0
    split = span.start + partition(edit @entries[span.start..span.end], axis, middle)

    // allow(may-not-terminate): each fork halves the longest side of its box, and no side is cut
    // below `rounding`. So for points of length 1, the depth is under 170.
    left = @add_node(Span { start: span.start, end: split })
    content = :fork(left, @add_node(Span { start: split, end: span.end }))
  }

  @nodes.push(Node { low, high, content })
  @nodes.size - 1
}

// Moves the entries that are below `middle` to the front, and returns how many there are.
fn partition(edit entries: [Entry], axis: Int, middle: F64) -> Int {
  var count = 0
  for at in 0..entries.size {
    if entries[at].point.component(axis) < middle {
      entries.swap(at, count)
      count += 1
    }
  }

  count
}

fn Pool.take_from(edit self, at: Int, center: Point, radius_squared: F64, edit taken: List<Int>) {
  node = @nodes[at]
  nearest = center.max(node.low).min(node.high)
  if (nearest - center).length_squared() > radius_squared { return }

  match node.content {
    :empty => {}
    :fork(left, right) => {
      // allow(may-not-terminate): this goes no deeper than `add_node` did.
      @take_from(left, center, radius_squared, edit taken)
      @take_from(right, center, radius_squared, edit taken)
      if @nodes[left].content is :empty and @nodes[right].content is :empty {
        @nodes[at].content = :empty
      }
    }
    :leaf(Span { start, end }) => {
      var kept_end = start
      for position in start..end {
        entry = @entries[position]
        if (entry.point - center).length_squared() <= radius_squared {
          taken.push(entry.id)
        } else {
          @entries[kept_end] = entry
          kept_end += 1
        }
      }

      @nodes[at].content = if kept_end == start {
        :empty
      } else {
        :leaf(Span { start, end: kept_end })
      }
    }
  }
}

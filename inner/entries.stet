// What the three trees of points have in common. Each cuts a box of points across its longest side,
// and then does the same to each part. They're separate because each needs the cut somewhere else.
//
// - A Pool (pool.stet) gives up the points that are near a place, for groups and clusters. It cuts
//   at the middle of the side, which parts dense clusters early, and its leaves are small. Claims
//   rest on it, so it's proved to be exact. Keeping weights in it too would slow `groups` down.
// - A Tally (tally.stet) adds up the weight near a place, to choose a cluster's center. It cuts at
//   the median, so that its leaves are large and full enough for vector instructions.
// - Patches (patches.stet) hold the places that a Tally is searched from, and aren't searched
//   themselves. They're cut into as many runs as a Tally can search at once, down to single points.

import ./reach { is_well_in_range }
import ./rotation { Point }

// A tree reorders its points, so each keeps its position in the list that it came from as its id.
pub type Entry { pub readonly point: Point, pub readonly id: Int }
  claim is_well_in_range(@point)

pub fn entries_of(points: [Point]) -> List<Entry> {
  proved require every point in points { is_well_in_range(point) }

  List.filled_by(points.size, id => Entry { point: points[id], id })
}

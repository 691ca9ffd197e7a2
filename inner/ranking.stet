// Keeps a score for each position, and finds the earliest one that's high enough.
//
// It's a tournament tree. A heap would have to go through all the scores that nearly tie with the
// greatest, and there can be as many of those as there are positions.

// Node 1 is the root, and node n holds the greater of nodes 2n and 2n + 1. The second half are the
// scores, and then zeros up to a power of two.
pub type Ranking { nodes: List<F64> } where nodes.size >= 2 and nodes.size % 2 == 0

// No score may be negative or NaN.
pub fn Ranking.new(scores: [F64]) -> Ranking {
  var width = 1
  while width < scores.size { width *= 2 }
  var nodes = List.filled(2 * width, 0.0)
  for at, score in scores { nodes[width + at] = score }
  for node in reverse 1..width { nodes[node] = max(nodes[2 * node], nodes[2 * node + 1]) }
  Ranking { nodes }
}

// Returns 0 if there are no scores.
pub fn Ranking.greatest(self) -> F64 { @nodes[1] }

pub fn Ranking.score(self, at: Int) -> F64 { @nodes[@leaf(at)] }

pub fn Ranking.set(edit self, at: Int, score: F64) {
  var node = @leaf(at)
  @nodes[node] = score
  while node > 1 {
    node /= 2
    @nodes[node] = max(@nodes[2 * node], @nodes[2 * node + 1])
  }
}

// Does nothing if the score is that low already.
pub fn Ranking.lower(edit self, at: Int, score: F64) {
  if score < @score(at) { @set(at, score) }
}

// Returns the earliest position whose score is enough. The greatest score has to be, and so does
// any that's above one that is.
pub fn Ranking.earliest(self, is_enough: pure fn(F64) -> Bool) -> Int {
  width = @nodes.size / 2
  var node = 1
  while node < width {
    node = if is_enough(@nodes[2 * node]) { 2 * node } else { 2 * node + 1 }
  }

  node - width
}

fn Ranking.leaf(self, at: Int) -> Int {
  claim 1 <= result < @nodes.size

  width = @nodes.size / 2
  if not 0 <= at < width { panic("the position has a score") }
  width + at
}

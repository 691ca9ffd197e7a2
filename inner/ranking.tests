import random

test "a ranking finds the same scores as a list that's searched in full" (seed: u32, size: u8) {
  var rng = random.new(seed)
  var scores = List.filled_by(1 + Int(size), _ => F64(rng.below(50)))
  var ranking = Ranking.new(scores)
  for _ in 0..30 {
    expect ranking.greatest() == scores.max()
    least = ranking.greatest() - F64(rng.below(4))
    at = ranking.earliest(score => score >= least)
    expect at == scores.find_where(score => score >= least)
    expect ranking.score(at) == scores[at]

    changed = if rng.below(2) == 0 { at } else { rng.below(scores.size) }
    scores[changed] = F64(rng.below(50))
    ranking.set(changed, scores[changed])
  }
}

expect Ranking.new([]).greatest() == 0.0

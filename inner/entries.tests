// What the trees' tests share.

import random
import vectors { vec4 }

// Coordinates come from a few values, so that there are ties and repeated points.
pub fn any_point(edit rng: random.Rng) -> Point {
  vec4(0.0, 0.0, 0.0, 0.0).map(_ => F64(rng.between(-2, 2)) / 4.0)
}

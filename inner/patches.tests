import random
import vectors { vec4 }

test "each batch around a point has it once, within its patch's radius" (seed: u32, size: u8) {
  var rng = random.new(seed)
  points = List.filled_by(3 * Int(size), _ => {
    vec4(0.0, 0.0, 0.0, 0.0).map(_ => F64(rng.between(-4, 4)) / 4.0)
  })

  patches = Patches.new(points, [0.0, 0.5, 1.0, 9.0][rng.below(4)])
  for id, point in points {
    for at in patches.around(id) {
      [patch] =
        patches.in_batch(at).filter(patch => patch.members.has(id)) else panic("it's in one patch")

      expect (point - patch.center).length() <= patch.radius
    }
  }
}

test "only points that are close share a batch" {
  points = List.filled_by(128, at => vec4(F64(at % 2), F64(at) * 1e-4, 0.0, 0.0))
  patches = Patches.new(points, 0.1)
  members = patches.around(0).map(at => patches.in_batch(at).flat_map(patch => patch.members))
  expect members.map(ids => ids.sorted())
    == [List.filled_by(64, at => 2 * at), List.filled_by(8, at => 2 * at)]
}

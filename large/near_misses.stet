// Groups two dense clusters that are just too far apart to join, in many shapes. It would take
// minutes if every member of one cluster were compared with the whole of the other.

import orientations { Rotation, Symmetry }
import random
import vectors { vec3 }
import ./inputs { any_vector, x_axis, z_axis }

const count = 200_000
const apart = F64(5).to_radians()

// A case takes a fraction of a second.
const time_limit = 10s

// Where the outer cluster is, around the inner one.
type Outer = heap | ring | shell

// The clusters are `apart`, and the gap is short of that by `margin`. The inner one is blurred by
// `blur` times the margin.
data Case { outer: Outer, margin: F64, blur: F64 }

// Even positions are in the inner cluster. Each pose is given as any of its equivalents.
fn measure(symmetry: Symmetry, case: Case, edit rng: random.Rng) -> List<Rotation> {
  turns = symmetry.rotations() else [Rotation.identity()]
  List.filled_by(count, at => {
    any_axis = any_vector(edit rng)
    pose = if at % 2 == 0 {
      Rotation.from_axis_angle(any_axis, case.blur * case.margin * rng.float())
    } else {
      axis = match case.outer {
        :heap => x_axis
        :ring => vec3(any_axis.x, any_axis.y, 0.0)
        :shell => any_axis
      }

      Rotation.from_axis_angle(axis, apart)
    }

    pose.times(turns[rng.below(turns.size)])
  })
}

fn is_told_apart(symmetry: Symmetry, case: Case, edit rng: random.Rng) -> Bool {
  measurements = measure(symmetry, case, edit rng)
  start = Clock.monotonic()
  groups = symmetry.groups(measurements, apart - case.margin)
  time = Clock.monotonic() - start
  is_right = groups == [0, 1].map(first => List.filled_by(count / 2, at => first + 2 * at))
  if is_right and time <= time_limit { return true }
  Log.line("{case}: {groups.size} groups in {time}")
  false
}

fn main() -> u8 {
  cube = inputs.cube()
  rod = Symmetry.round(z_axis, :alike)

  // A rod's poses only have two dimensions, so its shell is a ring.
  shapes: List<(Symmetry, Outer)> = [
    (cube, :heap),
    (cube, :ring),
    (cube, :shell),
    (rod, :heap),
    (rod, :ring),
  ]

  var rng = random.new(1)
  for (symmetry, outer) in shapes {
    for margin in [2e-3, 1e-6, 1e-10] {
      for blur in [0.0, 0.9] {
        if not is_told_apart(symmetry, Case { outer, margin, blur }, edit rng) { return 1 }
      }
    }
  }

  0
}

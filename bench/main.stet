// Times each call on a large input. The argument is the number of measurements.

import math { tau }
import orientations { Limits, Rotation, Symmetry }
import random
import /large/inputs { any_rotation, any_vector, z_axis }

fn any_near(center: Rotation, edit rng: random.Rng) -> Rotation {
  axis = any_vector(edit rng)
  center.times(Rotation.from_axis_angle(axis, 0.02 * rng.normal()))
}

fn timed<E>(name: Str, work: fn() -> F64 fails E) fails E {
  start = Clock.monotonic()
  answer = work()
  Console.print("{name.pad_end(36)} {(Clock.monotonic() - start).ms()} ms, giving {answer}")
}

fn time_calls(name: Str, symmetry: Symmetry, count: Size) {
  var rng = random.new(1)
  centers = List.filled_by(20, _ => any_rotation(edit rng))
  tight = List.filled_by(count, _ => any_near(centers[0], edit rng))
  clustered = List.filled_by(count, at => any_near(centers[at % 20], edit rng))
  scattered = List.filled_by(count, _ => any_rotation(edit rng))

  timed("{name}: distances", () => math.sum_of(scattered, a => symmetry.distance(a, centers[0])))
  timed("{name}: standards", () => math.sum_of(scattered, a => symmetry.standard(a).angle()))
  for (kind, data) in [("tight", tight), ("clustered", clustered), ("scattered", scattered)] {
    timed("{name}: average, {kind}", () => symmetry.average(data)?.spread else F64.nan())
    timed("{name}: groups, {kind}", () => F64(symmetry.groups(data, 0.01).size))
  }
}

fn main() -> u8 {
  count = Size.of(Env.args().first()?.to_int() else -1) else {
    Log.line("give the number of measurements")
    return 2
  }

  time_calls("cube", inputs.cube(), count)
  time_calls("rod", Symmetry.round(z_axis, :alike), count)

  for size in [1000, 10_000, 100_000].filter(size => size <= count) {
    step = Rotation.from_axis_angle(z_axis, tau / F64(size))
    timed("complete {size} rotations", () => {
      F64(Symmetry.generated_by([step], Limits { max_size: size }).rotations()?.size else 0)
    })
  }

  0
}

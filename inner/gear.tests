import random
import ./completion
import ./rotation { about }

fn turns_of(sides: Int, is_prism: Bool, tilt: Rotation) -> List<Rotation> {
  spin = about(tilt.rotate(vec3(0.0, 0.0, 1.0)), 2.0 * pi / F64(sides))
  flip = about(tilt.rotate(vec3(1.0, 0.0, 0.0)), pi)
  completion.complete([spin, flip].first_items(if is_prism { 2 } else { 1 }), 2000, 1e-5)
    else panic("they close")
}

// Returns how many of the turns were found.
fn expect_same_turns(turns: [Rotation], from: Rotation, poses: [Rotation; lanes]) -> Int {
  found = (Gear.of(turns) else panic("it's a gear")).least_turns(from, poses)
  for lane, pose in poses {
    turn = found[lane] else continue
    expect (turn - rotation.to_vector(finite.least_turn(turns, from, pose))).length() < 1e-13
  }

  found.count(turn => turn is not none)
}

test "a gear's least turns are those that trying each rotation finds" (is_prism: Bool, seed: u32) {
  var rng = random.new(seed)
  turns =
    turns_of(rng.between(if is_prism { 13 } else { 25 }, 200), is_prism, rotation.uniform(edit rng))
  from = rotation.uniform(edit rng)
  var poses = [from; lanes]
  for edit pose in poses[1..] { pose = rotation.uniform(edit rng) }
  expect expect_same_turns(turns, from, poses) >= lanes / 2
}

test "any least turn that a gear gives at or next to a tie is the one that trying each finds" {
  var rng = random.new(1)
  (sides, tilt) = (each(25, 36, 1000), each(Rotation.identity(), rotation.uniform(edit rng)))
  turns = turns_of(sides, each(false, true), tilt)
  from = each(Rotation.identity(), rotation.uniform(edit rng))
  for excess in [0.0, 1e-14, -1e-12, 1e-11, -1e-10, 1e-9, -1e-8, 1e-7, -1e-6, 1e-3] {
    // These are midway between two steps, on edge, or upside down.
    var poses = [from; lanes]
    for lane, edit pose in poses {
      tip = about(tilt.rotate(vec3(1.0, 0.0, 0.0)), [0.0, 0.3, pi / 2.0, pi][lane / 2] + excess)
      spin = about(tilt.rotate(vec3(0.0, 0.0, 1.0)), F64(lane % 2) * pi / F64(sides) + excess)
      pose = from.times(tip).times(spin).times(turns[rng.below(turns.size)])
    }

    _ = expect_same_turns(turns, from, poses)
  }
}

test "an icosahedron isn't a gear, though it has many rotations" {
  corner = vec3(0.0, 1.0, (1.0 + F64(5).sqrt()) / 2.0)
  generators = [(corner, 5.0), (vec3(1.0, 1.0, 1.0), 3.0)].map(((axis, sides)) => {
    about(axis / axis.length(), 2.0 * pi / sides)
  })

  expect Gear.of(completion.complete(generators, 60, 1e-5) else panic("they close")) is none
}

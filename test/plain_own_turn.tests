// The rules for a least turn in the object's own axes, and a plain version that tries every pair of
// equivalents.

import math { pi }
import orientations { OwnTurn, Rotation, Symmetry, Vector }
import random
import vectors { vec3 }
import ./samples {
  Sample, Shape, Solid, all_shapes, any_rotation, any_vector, generators_of, rounded, sample_from,
  sample_of, turn, x_axis, y_axis, z_axis,
}

fn plain_own_turn(sample: Sample, from: Rotation, to: Rotation) -> OwnTurn {
  between = sample.turns.flat_map(first => {
    sample.turns.map(second => from.times(first).inverse().times(to.times(second)))
  })

  angle = between.map(each_one => each_one.angle()).min() else panic("there's the identity")
  if angle <= 1e-12 { return OwnTurn { angle, axis: none } }
  least = between.filter(each_one => each_one.angle() <= angle + 1e-12)
  var axes = least.filter_map(each_one => each_one.axis())
  if angle >= pi - 1e-12 { axes += axes.map(axis => -axis) }
  for direction in [x_axis, y_axis, z_axis] {
    largest = axes.map(axis => axis.dot(direction)).max() else panic("the largest was kept")
    axes.retain(axis => axis.dot(direction) >= largest - 1e-10)
  }

  OwnTurn { angle, axis: axes[0] }
}

// The smaller the angle, the less its axis matters, and the less exactly the poses give it.
fn expect_same(a: OwnTurn, b: OwnTurn) {
  expect (a.angle - b.angle).abs() < 1e-13
  expect (a.axis is none) == (b.axis is none)
  if a.axis is some(first) and b.axis is some(second) {
    expect (first - second).length() * a.angle < 1e-12
  }
}

// Returns the equivalents of `from` that a least turn could start from. A round object's is spun
// until the turn's axis lies along the hinge between the poses, if they have one.
fn starts_of(sample: Sample, from: Rotation, to: Rotation, axis: Vector) -> List<Rotation> {
  if sample.symmetry.rotations() is some(turns) { return turns.map(step => from.times(step)) }
  world_hinge = sample.symmetry.least_turn(from, to).axis() else panic("the poses differ")
  hinge = from.inverse().rotate(world_hinge)
  spin_axis = sample.turns[1].axis() else panic("it's a spin")
  spin = spin_axis.dot(axis.cross(hinge)).atan2(axis.dot(hinge))
  [from.times(Rotation.from_axis_angle(spin_axis, spin))]
}

fn expect_rules_hold(sample: Sample, from: Rotation, to: Rotation, edit rng: random.Rng) {
  symmetry = sample.symmetry
  found = symmetry.least_own_turn(from, to)
  expect found.angle == symmetry.distance(from, to) and 0.0 <= found.angle <= pi
  expect (found.axis is none) == (found.angle <= 1e-12)
  if found.axis is some(axis) {
    expect (axis.length() - 1.0).abs() < 1e-15
    own = Rotation.from_axis_angle(axis, found.angle)
    expect starts_of(sample, from, to, axis).any(start => {
      symmetry.distance(start, from) < 1e-13 and symmetry.distance(start.times(own), to) < 1e-12
    })
  }

  tilt = any_rotation(edit rng)
  expect_same(symmetry.least_own_turn(tilt.times(from), tilt.times(to)), found)

  other_from = sample.any_equivalent(from, edit rng)
  expect_same(symmetry.least_own_turn(other_from, sample.any_equivalent(to, edit rng)), found)
}

// Turns at which several angles, or several axes' parts, are the same.
fn tied_turns() -> List<Rotation> {
  axes = [x_axis, y_axis, z_axis, vec3(1.0, -1.0, 0.0), vec3(-1.0, 1.0, 1.0), vec3(0.0, 2.0, -1.0)]
  farthest_for_a_cube = turn(vec3(1.0, 1.0, F64(2).sqrt() - 1.0), 62.799429619838094)
  degrees = [0.0, 18.0, 30.0, 36.0, 45.0, 60.0, 90.0, 120.0, 180.0, 270.0]
  axes.flat_map(axis => degrees.map(angle => turn(axis, angle))) + [farthest_for_a_cube]
}

test "an own turn is the one that trying every pair of equivalents finds" (
  solid: Solid,
  seed: u32,
) {
  var rng = random.new(seed)
  sample = sample_of(:solid(solid), any_rotation(edit rng))
  (from, to) = (any_rotation(edit rng), any_rotation(edit rng))
  expect_same(sample.symmetry.least_own_turn(from, to), plain_own_turn(sample, from, to))
}

test "own turns that tie are chosen as the plain version does" {
  sample = sample_of(:solid(each(Solid.all)))
  var rng = random.new(1)
  for tied in tied_turns() {
    from = any_rotation(edit rng)
    to = from.times(tied)
    expect_same(sample.symmetry.least_own_turn(from, to), plain_own_turn(sample, from, to))
  }
}

test "an own turn is real, and neither a tilt nor an equivalent changes it" (
  shape: Shape,
  seed: u32,
) {
  var rng = random.new(seed)
  sample = sample_of(shape, any_rotation(edit rng))
  expect_rules_hold(sample, any_rotation(edit rng), any_rotation(edit rng), edit rng)
}

test "an own turn's rules hold at ties" {
  sample = sample_of(each(all_shapes()))
  var rng = random.new(1)
  for tied in tied_turns() {
    from = any_rotation(edit rng)
    expect_rules_hold(sample, from, from.times(tied), edit rng)
  }
}

test "an own turn's rules hold at ties that rounded generators have tilted" {
  var rng = random.new(1)
  generators = generators_of(each(Solid.all)).map(exact => rounded(exact, :worst, edit rng))
  sample = sample_from(generators)
  for tied in tied_turns() {
    from = any_rotation(edit rng)
    expect_rules_hold(sample, from, from.times(tied), edit rng)
  }
}

test "with exact generators, an x that's only just the larger wins" {
  sample = sample_of(:solid(each(Solid.hexagon_prism, Solid.gear)))
  half_step = 360.0 / F64(sample.turns.size)
  axis = turn(z_axis, half_step + each(1e-6, -1e-6)).rotate(vec3(1.0, 0.0, each(0.02, -0.02)))
  (from, to) = (Rotation.identity(), turn(axis, 20.0))
  expect_same(sample.symmetry.least_own_turn(from, to), plain_own_turn(sample, from, to))
}

test "an own turn's rules hold just short of a half turn, and just past no turn" {
  sample = sample_of(each(all_shapes()))
  var rng = random.new(1)
  for digits in 1..=10 {
    small = F64(0.1).powi(digits)
    for axis in [x_axis, -z_axis, vec3(-1.0, 1.0, 0.0), any_vector(edit rng)] {
      from = any_rotation(edit rng)
      for angle in [small, pi - small] {
        expect_rules_hold(sample, from, from.times(Rotation.from_axis_angle(axis, angle)), edit rng)
      }
    }
  }
}

test "a round object's own turn is like that of a gear with very fine teeth" (seed: u32) {
  var rng = random.new(seed)
  round_axis = any_vector(edit rng)
  (from, to) = (any_rotation(edit rng), any_rotation(edit rng))
  pin = Symmetry.round(round_axis, :different).least_own_turn(from, to)
  gear = Symmetry.generated_by([turn(round_axis, 1.0)]).least_own_turn(from, to)
  expect pin.axis is some(first)
    and gear.axis is some(second)
    and (first - second).length() * pin.angle < F64(3).to_radians()
}

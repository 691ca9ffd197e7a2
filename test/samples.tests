// Rotations for the other tests to use.

import orientations { Quaternion, Rotation, Symmetry, Vector }
import random
import vectors { vec3 }

pub const x_axis: Vector = vec3(1.0, 0.0, 0.0)
pub const y_axis: Vector = vec3(0.0, 1.0, 0.0)
pub const z_axis: Vector = vec3(0.0, 0.0, 1.0)

pub fn turn(axis: Vector, degrees: F64) -> Rotation {
  Rotation.from_axis_angle(axis, degrees.to_radians()) catch e { panic("{e}") }
}

pub fn quaternion(w: F64, x: F64, y: F64, z: F64) -> Rotation {
  Rotation.from_quaternion(Quaternion { w, x, y, z })
}

pub fn any_vector(edit rng: random.Rng) -> Vector { vec3(rng.normal(), rng.normal(), rng.normal()) }

// Every rotation is equally likely.
pub fn any_rotation(edit rng: random.Rng) -> Rotation {
  parts = Quaternion { w: rng.normal(), x: rng.normal(), y: rng.normal(), z: rng.normal() }
  Rotation.from_quaternion(parts) catch e { panic("{e}") }
}

// `worst` is as far off as a six-place quaternion can be, when all four parts round by 0.0000005.
pub type Rounding = quaternion | matrix | worst

pub fn rounded(exact: Rotation, rounding: Rounding, edit rng: random.Rng) -> Rotation {
  match rounding {
    :quaternion => {
      Quaternion { w, x, y, z } = exact.quaternion()
      quaternion(w.round_to(6), x.round_to(6), y.round_to(6), z.round_to(6))
    }
    :matrix => {
      var rows = exact.matrix()
      for edit row in rows {
        for edit element in row { element = element.round_to(6) }
      }

      Rotation.from_matrix(rows)
    }
    :worst => exact.times(Rotation.from_axis_angle(any_vector(edit rng), 2e-6))
  }
}

// Whether two rotations give the same four numbers, signs included.
pub fn is_same(a: Rotation, b: Rotation, tolerance: F64 = 1e-12) -> Bool {
  (p, q) = (a.quaternion(), b.quaternion())
  [p.w - q.w, p.x - q.x, p.y - q.y, p.z - q.z].all(gap => gap.abs() <= tolerance)
}

pub table Solid  | size: Int {
  lump           | 1
  letter_s       | 2
  brick          | 4
  propeller      | 3
  triangle_prism | 6
  hexagon_prism  | 12
  gear           | 70
  tetrahedron    | 12
  cube           | 24
  icosahedron    | 60
}

pub fn generators_of(solid: Solid) -> List<Rotation> {
  diagonal = vec3(1.0, 1.0, 1.0)
  golden_ratio = (1.0 + F64(5).sqrt()) / 2.0
  match solid {
    :lump => []
    :letter_s => [turn(z_axis, 180.0)]
    :brick => [turn(x_axis, 180.0), turn(y_axis, 180.0)]
    :propeller => [turn(z_axis, 120.0)]
    :triangle_prism => [turn(z_axis, 120.0), turn(x_axis, 180.0)]
    :hexagon_prism => [turn(z_axis, 60.0), turn(x_axis, 180.0)]
    :gear => [turn(z_axis, 72.0), turn(z_axis, 360.0 / 7.0), turn(y_axis, 180.0)]
    :tetrahedron => [turn(diagonal, 120.0), turn(z_axis, 180.0)]
    :cube => [turn(x_axis, 90.0), turn(z_axis, 90.0)]
    :icosahedron => [turn(vec3(0.0, 1.0, golden_ratio), 72.0), turn(diagonal, 120.0)]
  }
}

// The generators of the same solid, modeled at an angle to its own axes.
pub fn tilted(generators: [Rotation], tilt: Rotation) -> List<Rotation> {
  generators.map(generator => tilt.times(generator).times(tilt.inverse()))
}

// A symmetry to test, with some of the turns that leave its object looking the same.
pub data Sample { symmetry: Symmetry, turns: List<Rotation> }

pub fn sample_from(generators: [Rotation]) -> Sample {
  symmetry = Symmetry.generated_by(generators)
  Sample { symmetry, turns: symmetry.rotations() else panic("generators give a list") }
}

pub type Shape = solid(Solid) | cone | rod

pub fn all_shapes() -> List<Shape> { Solid.all.map(solid => Shape.solid(solid)) + [:cone, :rod] }

// Until it's tilted, a round shape's axis is z.
pub fn sample_of(shape: Shape, tilt: Rotation = Rotation.identity()) -> Sample {
  spins = List.filled_by(24, step => turn(z_axis, F64(step) * 15.0))
  flips = spins.map(spin => spin.times(turn(x_axis, 180.0)))
  axis = tilt.rotate(z_axis)
  match shape {
    :cone => Sample { symmetry: Symmetry.round(axis, :different), turns: tilted(spins, tilt) }
    :rod => Sample { symmetry: Symmetry.round(axis, :alike), turns: tilted(spins + flips, tilt) }
    :solid(solid) => sample_from(tilted(generators_of(solid), tilt))
  }
}

pub fn Sample.any_equivalent(self, orientation: Rotation, edit rng: random.Rng) -> Rotation {
  orientation.times(@turns[rng.below(@turns.size)])
}

// Returns an orientation that's up to `degrees` from `center`, as any of its equivalents.
pub fn Sample.any_near(self, center: Rotation, degrees: F64, edit rng: random.Rng) -> Rotation {
  error = turn(any_vector(edit rng), degrees * rng.float())
  @any_equivalent(error.times(center), edit rng)
}

// Returns the text of a call's failure, or none if it succeeds.
pub fn refusal_of<E: Shown>(call: fn() fails E) -> Text? {
  call() catch e { return "{e}" }
  none
}

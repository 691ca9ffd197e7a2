// Sorts six measurements of cubes by how they look, and then finds how to straighten a pin.

import orientations { Rotation, Symmetry, Vector }
import vectors { vec3 }

const x_axis: Vector = vec3(1.0, 0.0, 0.0)
const z_axis: Vector = vec3(0.0, 0.0, 1.0)

fn turn(axis: Vector, degrees: F64) -> Rotation {
  Rotation.from_axis_angle(axis, degrees.to_radians())
}

fn in_degrees(angle: F64) -> Text { "{angle.to_degrees().to_fixed(1)}°" }

fn describe(rotation: Rotation) -> Text {
  axis = rotation.axis() else return "no turn"
  parts = [axis.x, axis.y, axis.z].map(part => part.round_to(2).to_fixed(2))
  "{in_degrees(rotation.angle())} about ({parts.join(", ")})"
}

fn main() {
  cube = Symmetry.generated_by([turn(x_axis, 90.0), turn(z_axis, 90.0)])
  if cube.rotations() is some(rotations) { Console.print("A cube has {rotations.size} rotations.") }

  measurements = [9.0, 43.0, 100.0, 136.0, 281.0, -47.0].map(degrees => turn(z_axis, degrees))
  apart = cube.distance(measurements[0], measurements[2])
  Console.print("Cubes at 9° and 100° look {in_degrees(apart)} apart.")
  Console.print("The standard for 281° is {describe(cube.standard(measurements[4]))}.")

  for members in cube.groups(measurements, F64(5).to_radians()) {
    average = cube.average(members.map(at => measurements[at])) else panic("no group is empty")
    center = describe(average.orientation)
    Console.print(
      "Group {members} averages {center}, with a spread of {in_degrees(average.spread)}."
    )
  }

  // The pin is spun about its own axis, which doesn't show, and is nearly upside down.
  pin = Symmetry.round(z_axis, :alike)
  dropped = turn(x_axis, 160.0).times(turn(z_axis, 75.0))
  Console.print(
    "To stand the pin up, turn it {describe(pin.least_turn(dropped, Rotation.identity()))}."
  )
}

// A rotation reads back as it was made, and a bad number is refused where it comes in.

import math { pi }
import orientations { Quaternion, Rotation }
import random
import vectors { vec3 }
import ./samples { any_rotation, any_vector, is_same, refusal_of, turn, x_axis, y_axis, z_axis }

test "a quarter turn about z takes x to y, however it's written" {
  quarter = each(
    turn(z_axis, 90.0),
    turn(z_axis * -7.0, 270.0),
    Rotation.from_quaternion(Quaternion { w: -3.0, x: 0.0, y: 0.0, z: -3.0 }),
    Rotation.from_matrix([[0.0, -1.0, 0.0], [1.0, 0.0, 0.0], [0.0, 0.0, 1.0]]),
  )

  expect (quarter.rotate(x_axis) - y_axis).length() < 1e-15
  expect (quarter.angle() - pi / 2.0).abs() < 1e-15
  expect quarter.axis() is some(axis) and (axis - z_axis).length() < 1e-15
}

test "a product does its right-hand side first" (seed: u32) {
  var rng = random.new(seed)
  (a, b, vector) = (any_rotation(edit rng), any_rotation(edit rng), any_vector(edit rng))
  expect (a.times(b).rotate(vector) - a.rotate(b.rotate(vector))).length() < 1e-13
  expect a.times(a.inverse()).angle() < 1e-15
}

test "each form of a rotation reads back" (seed: u32) {
  var rng = random.new(seed)
  original = any_rotation(edit rng)
  axis = original.axis() else panic("a random rotation has an axis")
  expect is_same(Rotation.from_quaternion(original.quaternion()), original)
  expect is_same(Rotation.from_matrix(original.matrix()), original)
  expect is_same(Rotation.from_axis_angle(axis, original.angle()), original)
}

test "a half turn has one quaternion, whichever way it went" {
  axis = each(x_axis, y_axis, z_axis, vec3(0.0, -1.0, 1.0))
  expect is_same(turn(axis, 180.0), turn(axis, each(-180.0, 540.0)))
}

test "a tiny angle keeps its digits" {
  expect (Rotation.from_axis_angle(x_axis, 1e-10).angle() - 1e-10).abs() < 1e-24
  expect Rotation.identity().axis() is none
}

test "an axis has a length of 1, and is only missing when the angle is 0" {
  tiny = Rotation.from_axis_angle(vec3(1.0, 2.0, 3.0), each(1e-100, 1e-160, 1e-200, 1e-320))
  expect (tiny.axis() is none) == (tiny.angle() == 0.0)
  if tiny.axis() is some(axis) { expect (axis.length() - 1.0).abs() < 1e-15 }
}

test "huge and tiny lengths are accepted" {
  size = each(5e-324, 1e-200, 1e200, F64.max_value())
  third = turn(vec3(1.0, 1.0, 1.0), 120.0)
  expect is_same(turn(vec3(size, size, size), 120.0), third)
  expect is_same(Rotation.from_quaternion(Quaternion { w: size, x: size, y: size, z: size }), third)
  expect 0.0 <= Rotation.from_axis_angle(x_axis, size).angle() <= pi
}

test "a number that isn't finite is refused" {
  bad = each(F64.nan(), F64.infinity(), -F64.infinity())
  expect Rotation.from_axis_angle(x_axis, bad) fails :not_finite
  expect Rotation.from_axis_angle(vec3(1.0, bad, 0.0), 1.0) fails :not_finite
  expect Rotation.from_quaternion(Quaternion { w: 1.0, x: 0.0, y: 0.0, z: bad }) fails :not_finite
  expect Rotation.from_matrix([[1.0, 0.0, 0.0], [0.0, 1.0, bad], [0.0, 0.0, 1.0]]) fails :not_finite
}

test "a length of zero is refused" {
  expect Rotation.from_axis_angle(vec3(0.0, 0.0, 0.0), 1.0) fails :zero_length
  expect Rotation.from_quaternion(Quaternion { w: 0.0, x: 0.0, y: 0.0, z: 0.0 }) fails :zero_length
}

test "a matrix that mirrors, stretches or shears is refused" {
  last_row = each([0.0, 0.0, -1.0], [0.0, 0.0, 1.1], [0.1, 0.0, 1.0], [0.0; 3], [1e300; 3])
  rows = [[1.0, 0.0, 0.0], [0.0, 1.0, 0.0], last_row]
  expect Rotation.from_matrix(rows) fails :not_a_rotation_matrix
}

test "a matrix may have three places, but may not stretch by a hundredth" {
  rounded = Rotation.from_matrix([[0.866, -0.5, 0.0], [0.5, 0.866, 0.0], [0.0, 0.0, 1.0]])
  expect rounded.angle().to_degrees().round_to(1) == 30.0
  expect rounded.axis() is some(axis) and (axis - z_axis).length() < 1e-15

  stretched = [[1.0, 0.0, 0.0], [0.0, 1.0, 0.0], [0.0, 0.0, 1.01]]
  expect refusal_of(() => { _ = Rotation.from_matrix(stretched) })
    == "the matrix mirrors, stretches or shears"
}

test "a vector with a NaN is rotated to one with a NaN" {
  expect Rotation.from_axis_angle(z_axis, 1.0).rotate(vec3(F64.nan(), 0.0, 0.0)).x.is_nan()
}

test "a long chain of products doesn't drift in length" {
  var product = Rotation.identity()
  step = turn(vec3(1.0, 2.0, 3.0), 1.234)
  for _ in 0..100_000 { product = product.times(step) }
  expect (product.rotate(x_axis).length() - 1.0).abs() < 1e-14
}

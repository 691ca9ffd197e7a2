// Compares, averages and groups the orientations of an object that looks the same after certain
// turns, such as a cube, a prism, a crystal or a round pin. Angles are in radians.

pub module

import ./inner/rotation

pub type Rotation = rotation.Rotation
pub type Quaternion = rotation.Quaternion
pub type Vector = rotation.Vector
pub type InvalidInput = rotation.InvalidInput

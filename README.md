# orientations

Compares, averages and groups three-dimensional rotations of objects that have symmetry.

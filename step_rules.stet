// The term that the claims about groups and clusters share. None of this is ever run.

part of orientations

// Which measurements are one step from which, as their points show it.
spec data Steps { symmetry: Symmetry, points: List<Point>, radius: F64 }

spec fn Steps.joins(self, from: Int, to: Int) -> Bool {
  0 <= from < @points.size
    and 0 <= to < @points.size
    and neighbors.is_step(@symmetry.kind, @points[from], @points[to], @radius)
}

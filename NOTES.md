# Notes

## Open questions about the spec
None.

## Rules that must always hold
1. Replacing an orientation with an equivalent one changes no distance beyond rounding. Nor does it change a standard representative, a least turn (about the world's axes or the object's own), an average (weighted or not), a group or a cluster, except where rounding decides a borderline case.
2. The completed symmetry has every rotation that the generators make and no other, and lists each once, so a cube has exactly twenty-four.
3. Generators that don't close within the size limit are refused, and those that do are accepted. Rounded ones close as described below.
4. The least turn really makes one pose look like the other, and no smaller turn does.
5. A standard representative looks the same as the orientation that it stands for.
6. Every measurement is in exactly one group, and two that are close are never in different groups.
7. A bad number, such as a NaN or a mirror's matrix, is refused where it comes in, and never turns into any answer. The one exception is the vector that's given to `rotate`.
8. Every measurement is in exactly one cluster or is a stray, and no member is further than the radius from its center, beyond rounding.
9. No measurement with weight is left a stray if the strays within the radius of it weigh enough for a cluster.
10. The angle of a least turn in the object's own axes is the distance between the two poses.
11. That turn is a real one: the object can look like the first pose before it, and like the second after it.
12. Turning both poses together in the world changes neither its angle nor its axis, except where rounding decides a borderline case.
13. If the measurements that have weight show only two orientations, no orientation has a smaller spread than their average, beyond rounding.
14. Generators that the default tolerance accepts are never refused at a wider one, if their symmetry fits the size limit.
15. Following README.md from an empty program works at every step, with no warning that the package isn't proved.
16. Every point that clustering searches around is in range, so none stops the caller's program.

## Other rules that a user would notice
- The size limit is 1,000 rotations, and a caller can change it. It's never more than 1 / tolerance, since finer steps can't be told from errors.
- Rounded generators close if their products do, to within the tolerance. They also close if each is that near an exact symmetry which has few sides, or which was given by its smallest turn. The symmetry is then made exact.
- So some generators that don't close pass for rounded ones: about 1.5% of arbitrary angles, and nine in ten of those from 0.36° to 0.5°. A caller with exact generators can refuse those with a tolerance of 1e-12.
- A step that's too rough to count isn't refused. Past about 1,200 sides, six places can be nearer to 1/(n+1) of a turn than to 1/n, and the nearer is taken without a warning.
- Two orientations are in one group when a chain of short steps joins them, so a group can be wider than one step.
- An average has the least sum of squared distances to the measurements, with each square times its weight if there are weights. For scattered poses that show more than two orientations, it's the best that a search finds, with no sign that it may have missed.
- `rotate` doesn't check its vector. A NaN in it comes out as a NaN, and a part near 1e308 can come out infinite.
- Rounding means 1e-12. Turns whose angles are that close tie, and a step that's over `max_gap` by only a few times that still joins a group. The same goes for a cluster's radius. For cones that are nearly opposite, that grows to about 0.000003.
- A symmetry that's finer than the default limit allows has more rounding: up to about 1e-15 times its size, for a pose that's midway between two equivalents.
- Of least turns or standards that tie, the one whose quaternion has the largest x, then y, then z is chosen. So a cube at -45° about z has the standard +45°.
- A least turn in the object's own axes has an angle from 0 to a half turn, and is right-handed about an axis of length 1. It has no axis if the angle is 1e-12 or less.
- Its axis is chosen from every least turn between any equivalents of the two poses, as rule 1 needs. So the turn may start from an equivalent of the first pose, and not from the one that was given. A half turn's axis can point either way. The turn from the second pose to the first isn't a choice.
- Of those axes, the one with the largest x, then y, then z is chosen. As for other ties, it's the quaternions' parts that tie within 1e-12, so the smaller the angle, the further apart two axes can be and still tie. A round object's axis is square to its round axis, and is the same for all poses.
- Where a symmetry's axis is within 0.0005 radians of x, y or z, it stands in for that in the choice. Parts then also tie if moving the turn's axis by ten times that tilt, and at most 0.00001 radians, would make them equal. The symmetry itself stays tilted, and so does the axis that's given.
- If two equivalents are equally near under the exact symmetry, a tilt can make one nearer. Only its axes are then a choice, as rule 11 needs, so rounded generators can change the axis there.
- A quaternion is given with the sign that makes w positive, or for a half turn, the first of x, y and z that isn't zero.
- `rotations()` starts with the identity. A generator that's within the tolerance of the identity adds nothing.
- "Few sides" is the square root of 0.1 / `tolerance`, and at least 6. That's 100 by default.
- At a tolerance above the default, generators that don't close on its terms get the default's symmetry, if there is one and it fits.
- Generators can be within the tolerance of two symmetries, as 1/80 of a turn is of 12/959 at a tolerance of 0.001. One that they give exactly (to 1e-13) wins. Otherwise it's the one that has few sides or was given by its smallest turn.
- A rounded smallest turn gives the number of sides that it's nearest to. That goes up to about 2,000 sides, or 2π / √`tolerance` if that's more. Beyond that, its products have to close.
- With the default limits, a generator that's off by up to a fifth of the tolerance is accepted on the README's terms. One that's off by more than the tolerance never is, and in between it depends on the others.
- An average is given as a standard representative. If several are equally good, one is returned, and it doesn't depend on the order of the poses.
- Measurements show two orientations if each is within 1e-12 of one of the two. Copies that were rounded separately are further apart than that, and get the search.
- The search for an average takes at most 200 steps from a start, so for poses with almost no center it can stop short of the exact one.
- A group's members are in order, and groups are in the order of their first members.
- Weights are refused, with a failure that the caller can handle, if one is negative, NaN or infinite, if their exact total overflows, or if there isn't one for each measurement. A weight of -0 is 0.
- A measurement of weight 0 has no effect on an average, and with no weight above 0 there's none. Scaling all weights alike changes an average only by rounding.
- A weighted average is the true best wherever the plain average of the measurements that have weight is. There, a weight of 3 acts as three copies.
- Clusters are taken one at a time. The center is the earliest free measurement with weight that has the greatest free weight within the radius, and its cluster is all that's free within the radius, with weight or without. That stops when the greatest is under the minimum, and the rest are strays.
- A total that's within a billionth of the greatest, or of the minimum, equals it. An infinite radius reaches everything, and no total reaches an infinite minimum.
- Clusters are in the order found. Their members and the strays are in order of position.
- A `max_gap`, `radius` or `min_weight` that's negative or NaN, a `max_size` under 1, or a `tolerance` outside 1e-12 to 0.01 is the caller's mistake, and panics. `Gap.of`, `MinWeight.of`, `MaxSize.of` and `Tolerance.of` check a number from outside.

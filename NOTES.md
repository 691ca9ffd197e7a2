# Notes

## Open questions about the spec
None.

## Rules that must always hold
1. Replacing an orientation with an equivalent one changes no distance beyond rounding. Nor does it change a standard, a least turn of either kind, an average, a group or a cluster, and turning both poses together in the world changes no own turn. The exception is where rounding decides a borderline case.
2. The completed symmetry has every rotation that the generators make and no other, and lists each once, so a cube has exactly twenty-four.
3. Generators that don't close within the size limit are refused, and those that do are accepted. Rounded ones close as described below. Those that the default tolerance accepts are never refused at a wider one, if their symmetry fits the size limit.
4. A least turn, about the world's axes or the object's own, is a real one: the object can look like the first pose before it, and like the second after it. Its angle is the distance between them, and no smaller turn does that.
5. A standard representative looks the same as the orientation that it stands for.
6. If the measurements that have weight show only two orientations, no orientation has a smaller spread than their average, beyond rounding.
7. Every measurement is in exactly one group, and two that are close are never in different groups.
8. Every measurement is in exactly one cluster or is a stray. No member is further than the radius from its center, beyond rounding. No measurement with weight is left a stray if the strays within the radius of it weigh enough for a cluster.
9. Every point that clustering searches around is in range, so none stops the caller's program.
10. A bad number, such as a NaN or a mirror's matrix, is refused where it comes in, and never turns into any answer. The one exception is the vector that's given to `rotate`.
11. Following README.md from an empty program works at every step, with no warning that the package isn't proved.

## Other rules that a user would notice
### Rounding and ties
- Rounding means 1e-12. Turns whose angles are that close tie, and a step that's over `max_gap` or a cluster's radius by only a few times that is still within it. For cones that are nearly opposite, that grows to about 0.000003.
- A symmetry that's finer than the default limit allows has more rounding: up to about 1e-15 times its size, for a pose that's midway between two equivalents.
- Of least turns or standards that tie, the one whose quaternion has the largest x, then y, then z is chosen. So a cube at -45° about z has the standard +45°.

### Rotations
- A quaternion is given with the sign that makes w positive, or for a half turn, the first of x, y and z that isn't zero.
- A matrix may be off by 0.001, so three decimal places are enough for `from_matrix`.
- `rotate` can turn a part near 1e308 into an infinite one.

### Generators
- Rounded generators close if their products do, to within the tolerance. They also close if each is that near an exact symmetry which has few sides, or which was given by its smallest turn. "Few" is up to the square root of 0.1 / `tolerance`, and at least 6, so it's 100 by default.
- A rounded smallest turn gives the number of sides that it's nearest to, with no warning if it's too rough to count them. That goes up to about 2,000 sides, or 2π / √`tolerance` if that's more. Beyond that, its products have to close. So nine in ten angles from 0.36° to 0.5° pass for a step by default.
- With the default limits, a generator that's off by up to a fifth of the tolerance is accepted on README.md's terms. One that's off by more than the tolerance never is, and in between it depends on the others.
- Generators can be within the tolerance of two symmetries, as 1/80 of a turn is of 12/959 at a tolerance of 0.001. One that they give exactly (to 1e-13) wins. Otherwise it's the one that has few sides or was given by its smallest turn.
- At a tolerance above the default, generators that don't close on its terms get the default's symmetry, if there is one and it fits.
- A generator that's within the tolerance of the identity adds nothing.

### Own turns
- The axis is chosen from every least turn between any equivalents of the two poses. A half turn's axis can point either way. The turn from the second pose to the first isn't a choice.
- It's the quaternions' parts that tie within 1e-12, so the smaller the angle, the further apart two axes can be and still tie.
- A round object's axis is square to its round axis.
- Where a tilt is put down to rounding, parts also tie if moving the turn's axis by ten times that tilt, and at most 0.00001 radians, would make them equal. The symmetry itself stays tilted, and so does the axis that's given. If the tilt makes one of two equivalents nearer, only that one's axes are a choice, since the turn has to be a real one.

### Averages and weights
- An average is given as a standard representative. If several are equally good, the one that's returned doesn't depend on the order of the poses.
- Copies of two orientations that were rounded separately are more than 1e-12 apart, so they get the search.
- The search takes at most 200 steps from a start, so for poses with almost no center it can stop short of the exact one.
- A refusal of weights names a wrong count first, then the first bad weight, and then a total that overflows when it's added exactly. A weight of -0 is 0.

### Groups and clusters
- A group's members are in order, and groups are in the order of their first members. Clusters are in the order found, and their members and the strays are in order of position.
- A total that's within a billionth of the minimum weight reaches it. An infinite radius reaches everything, and no total reaches an infinite minimum.

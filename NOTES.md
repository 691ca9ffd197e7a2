# Notes

## Open questions about the spec
- **What is the size limit?** The spec gives no number. It's 1,000 rotations, and a caller can change it. It's never more than 1 / tolerance, since finer steps can't be told from errors.
- **Do rounded generators close?** A generator read from a file is never exact. They close if their products do, to within a tolerance (0.00001 radians, which a caller can change). They also close if each is that near an exact symmetry which has few sides, or which was given by its smallest turn. The symmetry is then made exact. Accepting every rounded symmetry of up to 1,000 rotations would let in most angles, including 1 radian.
- **Is it all right that some generators which don't close pass for rounded ones?** The spec says that they're refused. About 1.5% of arbitrary angles are accepted, but nine in ten of those from 0.36° to 0.5°: an exact 0.37° gives 973 rotations, though it makes 36,000. It's 10% of all angles with `max_size` 5,000 and `tolerance` 1e-4, and 25% at 1e-3. The alternative is to refuse rounded generators unless the caller asks for them, or gives the size that's expected.
- **Should a step that's too rough to count be refused?** Past about 1,200 sides, six places can be nearer to 1/(n+1) of a turn than to 1/n, and the nearer is taken without a warning. That needs a raised `max_size`, or fewer places. Refusing these would also refuse steps that are right, such as 1/1,440.
- **What is a group?** Here, two orientations are in one group when a chain of short steps joins them (single linkage). That doesn't depend on the order of the measurements, but a group can be wider than one step.
- **What is an average?** Here, it's the orientation with the least sum of squared distances to the measurements. For scattered poses it's the best that a search finds, with no sign that it may have missed. Two poses of a 36-tooth gear can give one that's 6° from their midpoint, and cones that are half up and half down stop 6° short. The spreads are almost the same. The alternative is to say whether an average is certain.
- **Should `rotate` refuse a NaN?** It doesn't check its vector, so a NaN in it comes out as a NaN, and a part near 1e308 can come out infinite. Refusing would make every call of it one that can fail.

## Rules that must always hold
1. Replacing an orientation with an equivalent one changes no distance beyond rounding. Nor does it change a standard representative, a least turn, an average or a group, except where rounding decides a borderline case.
2. The completed symmetry has every rotation that the generators make and no other, and lists each once, so a cube has exactly twenty-four.
3. Generators that don't close within the size limit are refused, and those that do are accepted. Rounded ones close as described above.
4. The least turn really makes one pose look like the other, and no smaller turn does.
5. A standard representative looks the same as the orientation that it stands for.
6. Every measurement is in exactly one group, and two that are close are never in different groups.
7. A bad number, such as a NaN or a mirror's matrix, is refused where it comes in, and never turns into a rotation or a symmetry.

## Other rules that a user would notice
- Rounding means 1e-12. Turns whose angles are that close tie, and a step that's over `max_gap` by only a few times that still joins a group. For cones that are nearly opposite, that grows to about 0.000003.
- A symmetry that's finer than the default limit allows has more rounding: up to about 1e-15 times its size, for a pose that's midway between two equivalents.
- Of least turns or standards that tie, the one whose quaternion has the largest x, then y, then z is chosen. So a cube at -45° about z has the standard +45°.
- A quaternion is given with the sign that makes w positive, or for a half turn, the first of x, y and z that isn't zero.
- `rotations()` starts with the identity. A generator that's within the tolerance of the identity adds nothing.
- "Few sides" is the square root of 0.1 / `tolerance`, and at least 6. That's 100 by default.
- Generators can be within the tolerance of two symmetries, as 1/80 of a turn is of 12/959 at a tolerance of 0.001. One that they give exactly (to 1e-13) wins. Otherwise it's the one that has few sides or was given by its smallest turn.
- A rounded smallest turn gives the number of sides that it's nearest to. That goes up to about 2,000 sides, or 2π / √`tolerance` if that's more. Beyond that, its products have to close.
- With the default limits, a generator that's off by up to a fifth of the tolerance is accepted on the README's terms. One that's off by more than the tolerance never is, and in between it depends on the others.
- An average is given as a standard representative. If several are equally good, one is returned, and it doesn't depend on the order of the poses.
- The search for an average takes at most 200 steps from a start, so for poses with almost no center it can stop short of the exact one.
- A group's members are in order, and groups are in the order of their first members.
- A `max_gap` that's negative or NaN, a `max_size` under 1, or a `tolerance` outside 1e-12 to 0.01 is the caller's mistake, and panics. `Gap.of`, `MaxSize.of` and `Tolerance.of` check a number from outside.

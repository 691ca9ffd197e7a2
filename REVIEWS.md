# Reviews

## 2027-01-09, at 9265af8 (after own turns)
**No bug found.**

### What was tried
All of it went through a built caller, and was compared with plain versions written separately in Python.
- Own turns, distances, least turns and standards for 33,000 pairs, on 14 solids, upright and tilted. Most were built from a known turn, at ties, half turns and tiny angles, between random equivalents. Cones and rods had nine axes, including tiny and huge ones, and poses at and near 90° and 180°.
- 6,000 sets of generators, exact or at six places, with a size limit of 1,000 or of just the symmetry's size. All gave the right number of rotations.
- Groups and clusters for 400 lists with ties, repeats, radii from 0 to 400°, and weights of 0 and 1e-300. Averages of several grains, shuffled and replaced by equivalents.
- Huge, tiny, mirrored, rounded and NaN input. README.md's three examples, from a new project.
- Times for 100,000 poses that were identical, on a line, on a circle, on a lattice, random, or in 500 grains.

### For the owner to decide
Each follows the written rules, or is a gap that README.md or NOTES.md names, but could hurt a user. Worst first. Quaternions are (w, x, y, z).

1. **A measured twin has two names.** For a cube, from (0.996195, 0, 0.087156, 0) to (0.83757, 0.312736, 0.363056, 0.262417) is the ticket's twin, tilted 10° about y and rounded to six places. It gives 60° about (0.577, 0.577, -0.577). So do about half of 1,000 twins at six places, at ten places, as 32-bit floats or with 0.3° of noise. That's the right axis for the numbers given, but someone who counts twins by comparing with (1, 1, 1) misses half of them. Should there be a call that tests for a named boundary, within an angle?
2. **Rounded generators can change an own turn's axis, with no warning.** Take a six-sided prism from (0, 0.866025, 0.5, 0) and (0, 1, 0, 0), and go from no turn to 20° about (6, 1, 2). That gives (0.937, -0.156, -0.312), where exact generators give (0.937, 0.156, 0.312). At six places, such changes came with about a third of the generator pairs tried for three- and six-sided prisms, nearly all for an icosahedron, and none for an upright cube. Should axes tie within the symmetry's tolerance?
3. **Clustering can take minutes.** With a radius of 3°, 400,000 cubes in one grain with 2° of noise about each axis took 64 s, against 5 s for 100,000. 100,000 readings in 500 grains took 156 s for a gear with 1,000 teeth, 15 s with 100 teeth, and 0.5 s for a cube. Is a million readings of one grain in scope?
4. **The average of scattered poses often isn't the best, and nothing says so.** Averaging the same cubes turned together in the world, and turning the answer back, found a better one in 2 of 30 lists of 20 random poses, 8 of 30 lists of 200, and 25 of 30 lists of 1,000. The spread was at most 0.6% too large, but the orientation was up to 45° away. One grain with as many strays was up to 0.7° away, and with 90% strays, 14°. Clean grains were never missed. README.md said "up to a sixth of trials".
5. **Some generators give a gear that wasn't meant, with no warning.** By default, exactly 1.3° gives 277 rotations and 0.37° gives 973, though neither closes within the limit. With `max_size: 5000`, 1/1805 of a turn about z at six places gives 1,806. Should the default be stricter?
6. **A very fine gear that's nearly upside down is slow.** One own turn, from no turn to 3e-12 radians short of a half turn about x, took 2 ms with 1,000 teeth, 0.2 s with 10,000 and 22 s with 100,000.

## 2027-01-09, at 9d3f8e6 (where the last review didn't look)
**No bug found.**

### What was tried
All of it went through built callers in another project.
- Generators at tolerances from 1e-12 to 0.01: several steps at once, pairs of steps, and two or three half turns. They were exact, rounded or 32-bit, as quaternions or matrices, upright or tilted. Every exact one gave the right size, and so did every six-place one that README.md promises.
- Averages of two to four random poses, against the midpoint or a search through their equivalents. None was missed on nine solids, from no symmetry to an icosahedron.
- Averages of 69 lists that are full of ties, such as circles, grids and opposite pairs, on 12 symmetries and on both sides of 256 poses. Shuffling, equivalents, scaled weights and a reading of weight 0 changed none.
- Groups and clusters for gears with 12 to 360 teeth, against plain versions. Weights from 5e-324 to the largest number, infinite radii and minimums, and 32 tasks that share one symmetry.
- Times for 100,000 weighted poses in eight shapes, on four solids, cones and rods. No average, grouping or clustering took over 6 s. Two circles of poses that just miss each other were grouped in 0.3 s.
- Matrices with three places, or with each number off by up to 0.001, were all accepted.
- The package from before own turns gave the same 960 answers, digit for digit, in about the same time.

Only native builds were tried.

### For the owner to decide
These are in addition to the six above. Each follows the written rules, but could hurt a user. Worst first. Quaternions are (w, x, y, z).

1. **Even the average of two readings can be degrees off, with no warning.** It should be their midpoint. For a gear with 36 teeth about z and different faces, no turn and 155° about x give (0.780, 0.624, -0.055, 0.012). That's 6.4° from 77.5° about x, with a spread of 77.548° in place of 77.5°. Such misses came in 11 of 1,500 random pairs with 20 teeth, and 95 with 100. For a cone along z, no turn and 179.9° about x give (0.707, 0.706, -0.033, 0), which is 2.6° off. At 179.99° it was up to 12° off, but at 179° only 0.04°. Should an average say whether it's certain to be the best?
2. **Raising the tolerance can lose a symmetry that the default finds.** (0.964253, 0, 0, 0.264982) is 7/82 of a turn, at six places. It gives 82 rotations by default and at 0.001, but `DoesNotClose` with README.md's own example, `Limits { max_size: 5000, tolerance: 1e-4 }`. That happened to 30 of the 3,043 fractions with up to 100 sides. At 0.01, 258 of them silently gave the wrong size: (0.995031, 0, 0, 0.099568) is 2/63 of a turn, and gives 31. README.md only warns that more angles pass. Should a wider tolerance keep what a narrower one finds?
3. **A fine gear is slow outside clustering too.** The average of 100,000 readings of a gear with 1,000 teeth took 17 s for one grain with 2° of noise, and 104 s for random poses. Cubes took 0.1 s and 2 s. README.md mentions a gear's slow averages only under clustering.
4. **A refusal can take minutes with exact generators and a large size limit.** With `Limits { max_size: 200_000, tolerance: 1e-12 }`, refusing 1 radian about z took 62 s, and the time grows with the square of the limit. A quarter turn about z with a sixth of a turn about x, which no finite symmetry has, took as long. The default tolerance caps this at about 9 s, but README.md recommends 1e-12 for exact generators.

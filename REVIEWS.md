# Reviews

## 2027-01-09, at 9265af8 (after own turns)
**No bug found.**

### What was tried
All of it went through a built caller, and was compared with plain versions written separately in Python.
- Own turns, distances, least turns and standards for 33,000 pairs, on 14 solids, upright and tilted. Most were built from a known turn, at ties, half turns and tiny angles, between random equivalents. Cones and rods had nine axes, including tiny and huge ones, and poses at and near 90° and 180°.
- 6,000 sets of generators, exact or at six places, with a size limit of 1,000 or of just the symmetry's size. All gave the right number of rotations.
- Groups and clusters for 400 lists with ties, repeats, radii from 0 to 400°, and weights of 0 and 1e-300. Averages of several grains, shuffled and replaced by equivalents.
- Huge, tiny, mirrored, rounded and NaN input. README.md's three examples, from a new project.
- Times for 100,000 poses that were identical, on a line, on a circle, on a lattice, random, or in 500 grains.

### For the owner to decide
Each follows the written rules, or is a gap that README.md or NOTES.md names, but could hurt a user. Worst first. Quaternions are (w, x, y, z).

1. **A measured twin has two names.** For a cube, from (0.996195, 0, 0.087156, 0) to (0.83757, 0.312736, 0.363056, 0.262417) is the ticket's twin, tilted 10° about y and rounded to six places. It gives 60° about (0.577, 0.577, -0.577). So do about half of 1,000 twins at six places, at ten places, as 32-bit floats or with 0.3° of noise. That's the right axis for the numbers given, but someone who counts twins by comparing with (1, 1, 1) misses half of them. Should there be a call that tests for a named boundary, within an angle?
2. **Rounded generators can change an own turn's axis, with no warning.** Take a six-sided prism from (0, 0.866025, 0.5, 0) and (0, 1, 0, 0), and go from no turn to 20° about (6, 1, 2). That gives (0.937, -0.156, -0.312), where exact generators give (0.937, 0.156, 0.312). At six places, such changes came with about a third of the generator pairs tried for three- and six-sided prisms, nearly all for an icosahedron, and none for an upright cube. Should axes tie within the symmetry's tolerance?
3. **Clustering can take minutes.** With a radius of 3°, 400,000 cubes in one grain with 2° of noise about each axis took 64 s, against 5 s for 100,000. 100,000 readings in 500 grains took 156 s for a gear with 1,000 teeth, 15 s with 100 teeth, and 0.5 s for a cube. Is a million readings of one grain in scope?
4. **The average of scattered poses often isn't the best, and nothing says so.** Averaging the same cubes turned together in the world, and turning the answer back, found a better one in 2 of 30 lists of 20 random poses, 8 of 30 lists of 200, and 25 of 30 lists of 1,000. The spread was at most 0.6% too large, but the orientation was up to 45° away. One grain with as many strays was up to 0.7° away, and with 90% strays, 14°. Clean grains were never missed. README.md said "up to a sixth of trials".
5. **Some generators give a gear that wasn't meant, with no warning.** By default, exactly 1.3° gives 277 rotations and 0.37° gives 973, though neither closes within the limit. With `max_size: 5000`, 1/1805 of a turn about z at six places gives 1,806. Should the default be stricter?
6. **A very fine gear that's nearly upside down is slow.** One own turn, from no turn to 3e-12 radians short of a half turn about x, took 2 ms with 1,000 teeth, 0.2 s with 10,000 and 22 s with 100,000.

# orientations
This Stet package compares, averages, groups and clusters the orientations of an object that looks the same after certain turns, such as a cube, a prism, a crystal or a round pin. Ordinary angles mislead for such an object. A cube at 1° and a cube at 89° are really 2° apart, and their average is 0°.

You describe the object's symmetry once, and then give it the orientations that you measured, which are called poses here. This page covers everyday use first, then [what's proved](#whats-proved-and-whats-tested), and then the [fine points](#fine-points) and [speed](#speed).

## Getting started
Create a program and add the package to it, where DIR is this folder. The first time, adding it takes a few minutes, since Stet proves the package on your machine. It uses Stet's extra/space.

```sh
stet new cubes tool empty
cd cubes
stet add DIR shapes/orientations
```
Save this as src/main.stet, build it with `stet build`, and run tmp/main. It measures how far apart two cubes are, sorts three into groups, and averages each group.

```stet
import math { pi }
import shapes/orientations { Rotation, Symmetry }
import vectors { vec3 }

fn main() {
  (x_axis, z_axis) = (vec3(1.0, 0.0, 0.0), vec3(0.0, 0.0, 1.0))
  cube = Symmetry.generated_by([
    Rotation.from_axis_angle(x_axis, pi / 2.0),
    Rotation.from_axis_angle(z_axis, pi / 2.0),
  ])

  poses = [1.0, 89.0, 40.0].map(degrees => Rotation.from_axis_angle(z_axis, degrees.to_radians()))
  Console.print(cube.distance(poses[0], poses[1]).to_degrees().to_fixed(1))  // 2.0

  for members in cube.groups(poses, F64(5).to_radians()) {
    average = cube.average(members.map(at => poses[at])) else panic("no group is empty")
    angle = average.orientation.angle().to_degrees()
    Console.print("{members} at {angle.to_fixed(1)}")  // [0, 1] at 0.0, and then [2] at 40.0
  }
}
```
demo/main.stet is a longer example. In this folder, `stet build demo/main.stet -o tmp/demo` builds it.

## Everyday use
### Rotations
Angles are in radians. An orientation is the `Rotation` that takes the object's own axes to the world's. If your data goes the other way, as crystallographers' orientation matrices usually do, call `inverse()` on it first.

Make one with `Rotation.identity()`, `from_axis_angle`, `from_quaternion` or `from_matrix`. The last three fail with `InvalidInput` for a NaN, an infinity, a length of zero, or a matrix that mirrors or stretches. A rotation has `angle()`, `axis()`, `quaternion()`, `matrix()`, `inverse()`, `rotate(vector)`, `angle_to(other)` and `times(first)`. `rotate` doesn't check its vector, so a NaN in it comes out as a NaN.

### Symmetries
A symmetry is given in the object's own axes, so `pose` and `pose.times(turn)` look the same for each of its turns. Such poses are called equivalent. You give a few of the turns, called generators, and the package finds the rest.

| Object | Symmetry | Rotations |
|-|-|-|
| No symmetry | `Symmetry.generated_by([])` | 1 |
| Pyramid or propeller with n sides | Generated by 1/n of a turn about its axis | n |
| Prism with n sides | That, and a half turn about the middle of a side | 2n |
| Cube | Generated by quarter turns about two of its axes | 24 |
| Cone, or pin with a head | `Symmetry.round(axis, :different)` | Endless |
| Plain rod | `Symmetry.round(axis, :alike)` | Endless |

`generated_by` fails with `DoesNotClose` if the generators make more than 1,000 rotations. For the usual solids, generators with six decimal places are enough. For a fine gear or rougher numbers, see [Generators and limits](#generators-and-limits).

### What a symmetry can tell you
| Call | What it returns |
|-|-|
| `rotations()` | Each of the symmetry's rotations once, or none if it's round. |
| `distance(a, b)` | The smallest angle between any equivalents of the two. |
| `least_turn(from, to)` | The smallest turn, about the world's axes, for which `turn.times(from)` looks like `to`. |
| `least_own_turn(from, to)` | The smallest turn as an `angle`, and an `axis` in the object's own axes. The axis is none if the poses look the same. |
| `standard(pose)` | The equivalent that's the smallest turn from the identity. |
| `average(poses)` | The orientation with the least sum of squared distances to them, and its `spread`, which is the root mean square of those distances. It's none for an empty list. |
| `groups(poses, max_gap)` | Lists of positions in `poses`. Two share a group when a chain of poses joins them with no step over `max_gap`, so a group can be wider than that. |
| `weighted_average(poses, weights)` | The same as `average`, with each squared distance times its pose's weight. It's none if no weight is above 0. |
| `clusters(poses, radius, min_weight)` | The main orientations as `clusters`, and the positions that fit none as `strays`. Each pose weighs 1. |
| `weighted_clusters(poses, weights, radius, min_weight)` | The same, with a weight for each pose. |

Compare poses with `distance`, and not by their standards. Look at an average's `spread` too, since the average of widely scattered poses may not be the best one. The fine points explain both.

### The least turn in the object's own axes
The boundary between two grains is named by an angle and a direction in the crystal. A cube's twin is 60° about (1, 1, 1), and `least_own_turn` says so however the pair lies in the world.

```stet
import math { pi }
import shapes/orientations { Rotation, Symmetry }
import vectors { vec3 }

fn main() {
  (x_axis, z_axis) = (vec3(1.0, 0.0, 0.0), vec3(0.0, 0.0, 1.0))
  cube =
    Symmetry.generated_by([x_axis, z_axis].map(axis => Rotation.from_axis_angle(axis, pi / 2.0)))

  grain = Rotation.from_axis_angle(vec3(0.0, 1.0, 0.0), F64(25).to_radians())
  twin = grain.times(Rotation.from_axis_angle(vec3(1.0, 1.0, 1.0), pi / 3.0))
  turn = cube.least_own_turn(grain, twin)
  if turn.axis is some(axis) {
    parts = [axis.x, axis.y, axis.z].map(part => part.to_fixed(3))

    // 60.0 about 0.577, 0.577, 0.577
    Console.print("{turn.angle.to_degrees().to_fixed(1)} about {parts.join(", ")}")
  }
}
```
The angle is the `distance`, from 0 to π, and the turn is right-handed about the axis, whose length is 1. If the angle is 1e-12 or less, there's no axis. A symmetry usually leaves a choice of axes, and the one with the largest x, then y, then z is given. So neither equivalent poses nor turning both together changes the answer, except where rounding decides a borderline case.

### Weights and clusters
A weight says how much a reading counts, such as its area or its confidence. A reading of weight 0 has no effect on an average, and scaling all weights alike doesn't change one. The weighted calls fail with `InvalidWeights` for a weight that's negative, NaN or infinite, a total that overflows, or the wrong number of weights.

```stet
import math { pi }
import shapes/orientations { Rotation, Symmetry }
import vectors { vec3 }

fn main() {
  (x_axis, z_axis) = (vec3(1.0, 0.0, 0.0), vec3(0.0, 0.0, 1.0))
  cube =
    Symmetry.generated_by([x_axis, z_axis].map(axis => Rotation.from_axis_angle(axis, pi / 2.0)))

  degrees = [9.0, 100.0, 11.0, 25.0, 40.0, 42.0]
  poses = degrees.map(angle => Rotation.from_axis_angle(z_axis, angle.to_radians()))
  areas = [2.0, 2.0, 2.0, 1.0, 3.0, 1.0]
  found = cube.weighted_clusters(poses, areas, F64(3).to_radians(), 2.0)
  for cluster in found.clusters {
    angle = cluster.average.orientation.angle().to_degrees()

    // [0, 1, 2] weigh 6, at 10.0, and then [4, 5] weigh 4, at 40.5
    Console.print("{cluster.members} weigh {cluster.weight}, at {angle.to_fixed(1)}")
  }

  Console.print("strays: {found.strays}")  // [3]
}
```
The reading with the most weight within the radius becomes a center, and all that's within the radius becomes its cluster. That repeats with the rest, until the most is under `min_weight`. What's left are strays. Totals within a billionth of each other tie, and the earliest reading wins. A reading of weight 0 can be a member, but never a center. Each cluster has its `center` and `members`, as positions in `poses`, and their total `weight` and weighted `average`.

- **Choose clusters for noisy scans,** where you want the main orientations and how much there is of each. A few readings between two grains join them into one group, each stray is a group of its own, and twins pull a plain average off. Choose groups when clear gaps separate the orientations, when a grain that bends should stay whole, or when the order of the readings mustn't break a tie.
- **Pick a radius of two or three times the noise,** which is the `spread` of one grain's readings, and under half the distance between the closest orientations that you want to tell apart. If it's too small, one grain comes back as a large cluster with smaller ones around it. If it's too large, neighbors merge, and a center can fall between them.
- **Set `min_weight` to the least that you'd call an orientation,** such as 1% of the total weight. At 0, every reading that has weight ends up in a cluster, if only by itself.

## What's proved, and what's tested
What's proved holds for every input, while what's tested holds for the inputs that were tried. The proofs cover calls that return, and they're about the quaternion inside each `Rotation`. Making that from your numbers is only tested, and so is reading an angle, an axis or a matrix from it.

### Proved
**Comparing poses**
- A distance, a least turn and a standard are the smallest that the symmetry's rotations allow.
- A least turn leads to an equivalent of its goal, and a standard is an equivalent of its pose.
- Replacing either pose with an equivalent changes no distance (proved.stet). This supposes that the symmetry's list of rotations is exact to within 1e-13, which is only tested.
- An own turn's angle is exactly the distance, and it has no axis just when that's 1e-12 or less.
- An own turn's axis is that of a least turn from an equivalent of the first pose to an equivalent of the second. That it's the one with the largest x, then y, then z is only tested.

For round objects, only the rule about an own turn's angle is proved. The other rules hold to within a margin, which is about 1e-10 radians at a right angle, but grows to 0.00002 near zero. The tests are much tighter there. How ties are broken is only tested.

**Groups and clusters**
- Every pose is in exactly one group, and no group is empty.
- Two close poses share a group, and any two in a group are joined by a chain of close poses.
- Every pose is in exactly one cluster or is a stray.
- A cluster's center is one of its members, and every member is close to it. No member is close to an earlier cluster's center, and no stray is close to any center.

Here "close" is measured by a shortcut, which compares quaternions or the directions of round axes. That it means the same as a `distance` within `max_gap` or `radius` is only tested. So are which poses become centers, and when clustering stops.

**Refusals and empty answers**
- Generators are only refused if they make more different rotations than the limit, or if their products miss closing by more than 1e-13 radians. That rounded generators are accepted is only tested.
- An axis and angle, a round axis or a quaternion is refused exactly when a number isn't finite or the length is zero. A matrix with a number that isn't finite is refused.
- Weights are refused exactly when one is negative or isn't finite, their total overflows, or their number is wrong.
- An average is none just when there are no poses, or every weight is 0. Its orientation and spread are only tested.

**Arithmetic**
- Products and inverses of rotations follow the quaternions' algebra, to within 1e-13.
- Every point that clustering searches around is in range: it's finite, and small enough for the proofs about rounding. Nothing has to check that while your program runs.
- No index is out of range, and no integer overflows. The package has 23 `panic` calls of its own, for what should never happen. That they never do isn't proved.

### Checked on every call, with a proof that the check is enough
- A completed symmetry is within the size limit, starts with the identity, and lists no rotation twice. It has every generator, and every listed rotation times a generator. It has nothing else: each of its other rotations is an earlier one times a generator. All of that is to within the tolerance, and a list that fails it is never returned. Rounded generators can be that near to several symmetries, and picking the one that was meant is only tested.
- A `Rotation` always holds a quaternion of length 1, to within rounding, and so never a NaN.

### Only tested
These are tested against known answers and plain versions, on ten solids, fine gears, cones and rods:
- Each solid has its known size, such as a cube's 24, and its list is exact to within 1e-13.
- Generators with six decimal places are accepted as the fine points describe, as quaternions, as matrices, and with the worst error that six places allow. Gears keep their size at other limits too, and a wider tolerance refuses nothing that the default accepts and that fits. Generators that don't close are refused, unless they pass for rounded ones.
- Distances, least turns and standards are right to within 1e-12 radians, and are the same for equivalent poses, even at ties.
- Own turns match a plain version that tries every pair of equivalents, even at ties. The angle about the axis is a real turn, and the axis has length 1. Turning both poses together changes neither, and nor do equivalent poses, even at ties, tiny angles and half turns.
- Own turns from six-place generators have the exact ones' axis, for prisms with up to 500 sides too.
- Groups match trying every pair with `distance`, even at the edge of `max_gap`, and their order is as NOTES.md says.
- Averages have the least spread, including for poses just inside the limit where that's promised. Equivalent poses change neither an average nor a group.
- The average of two orientations is on a least turn between them, as far along as their weights say, in any order and even at ties.
- A gear's average takes a shortcut to its least turns, which match those that trying each rotation finds.
- Weighted averages have the least weighted spread. For close poses a weight acts as that many copies. Poses of weight 0, scaled weights and equivalent poses change nothing.
- Clusters match a plain version that measures every pair with `distance` and adds up every total afresh, even with ties, at the edge of the radius, and with weights from 1e-300 to 1e300. That covers their centers and their order.
- No pose with weight is left a stray if the strays within the radius of it weigh enough for a cluster. A cluster's weight and average are its members'. Equivalent poses change no cluster.
- A matrix that mirrors, stretches or shears is refused.

slow/readme.sh adds the package to new programs and libraries, and runs the three examples above.

## Fine points
### Generators and limits
A symmetry may have 1,000 rotations, and rotations within 0.00001 radians count as one. To change either number, pass `Limits { max_size: 5000, tolerance: 1e-4 }` to `generated_by`. A symmetry can't have more than 1 / `tolerance` rotations.

Rounded generators give an exact symmetry, which is within the tolerance of each of them. With the default limits, quaternions or matrices with six decimal places are enough for:
- a tetrahedron, a cube, an icosahedron, or a pyramid or prism with up to 100 sides, from any generators
- a pyramid or prism with more sides, if one generator is 1/n of a turn, as in the table of symmetries, or two of them are that far apart

Several steps of a finer symmetry, such as 113/710 of a turn, need more places: their products have to close to within the tolerance. At six places that turn can't be told from 1 radian, which never closes.

Give a fine gear's step all the places that you have, since a small turn's errors add up. With 1,000 sides and six places, poses that really look the same can be 0.0005 radians apart, and past about 1,200 sides the count can be off by one. Raise the limits only as far as you need, since more angles then pass for a symmetry: 1.5% by default, but about 14% with a `max_size` of 5,000 and a tolerance of 1e-4.

Generators that the default tolerance accepts are accepted at any wider one, if their symmetry fits the size limit. But a wider one can find a coarser symmetry that's also near enough, with no warning: 2/63 of a turn at six places gives 63 rotations by default, and 31 at a tolerance of 0.01.

If your generators are exact, pass `Limits { tolerance: 1e-12 }`. That refuses near misses such as 1.3° and 0.37°, which the default takes for rounded steps of gears with 277 and 973 teeth.

A large size limit makes a refusal slow, since the time grows with the square of the limit. Refusing generators takes about a minute at a size limit of 200,000 and a tolerance of 1e-12.

### Standards
Close poses can have standards that are far apart. Cubes at 44° and 46° are close, but their standards are 44° and -44°. Any choice of representatives has such a seam. A cone's is at upside down, and near there its standard magnifies rounding errors.

### When an average is the true best
An average is the true best in two cases:
- Every pose is within 15° of the first for a cube, 30° for a round object, or in general a sixth of the symmetry's smallest turn.
- The poses show only two orientations, to within 1e-12 radians, however far apart those are and however often each is repeated.

Otherwise it's the best that a search from 64 starts finds, with no sign that it may have missed. On poses that are wholly random, the search can miss the best. For cubes, it did in about one trial in ten with 20 to 50 poses, and in most trials with 1,000. The spread was then up to about 2% too large, and the orientation sometimes far from the best. The same goes for a weighted average, counting only the poses that have weight, and so for a cluster's.

### An own turn's axis
- **The turn may start from an equivalent of `from`.** Cubes that are 20° apart about (-1, 2, 3) give 20° about (3, 2, 1). To turn `from` itself, use `least_turn`.
- **A measured twin is as often (1, 1, -1) as (1, 1, 1).** The twin is a borderline case, so the least noise decides, even rounding the poses to ten places. Test for both.
- **The order of the poses matters.** Swapping them reverses each axis that there is to choose from, so (3, 2, 1) becomes (3, 2, -1) for a cube.
- **A round object always has the same axis,** since it can be spun to suit. That's its own x if it's round about z.
- **A tilt of up to 0.0005 radians (0.03°) is put down to rounding.** If one of the symmetry's axes is that near to the object's x, y or z, axes tie as if it were exactly there. So six-place generators give the exact ones' axis, to within their rounding, except in a borderline case, such as a pose that is midway between two equivalents. A larger tilt is taken as meant, and can give (3, -1, 2) in place of (3, 2, 1). That names the same boundary.

### Numbers that are out of range
A `max_gap`, `radius` or `min_weight` that's negative or NaN, a `max_size` under 1, or a `tolerance` outside 1e-12 to 0.01 is the caller's mistake, and panics. Check a number from outside with `Gap.of`, `MinWeight.of`, `MaxSize.of` or `Tolerance.of`, which give none for a bad one.

## Speed
For a million cubes on one core, distances take 0.1 s and groups take 1 to 2 s, or up to about 15 s if dense clusters only just miss each other. An average takes under a second if the poses are close together, and about 30 s if they're wholly random. A symmetry of 10,000 rotations is completed in 0.1 s, and one of 100,000 in 8 s. bench/main.stet and the programs in large/ measure these.

Own turns for a million pairs of cubes take 0.6 s, or 0.9 s for twins and 1.4 s where four turns tie, which large/own_turns.stet measures. A gear that's within about 1e-9 radians of upside down, but not within rounding, is the slowest pair: up to about 1 ms with 1,000 teeth, and 13 s with 100,000.

Clustering 100,000 cubes on one core takes these times, which large/clusters.stet measures:

| Readings | Radius | Time |
|-|-|-|
| One dense cluster that's wider than the radius | 3° | 2 s |
| 500 clusters | 3° | 0.5 s |
| Only strays | 2° | 0.4 s |
| Only strays, with a radius that reaches most of them | 45° | 0.3 s |

One grain of 400,000 cubes, with 2° of noise about each axis and a radius of 3°, takes about 11 s. That still grows faster than the grain's size, to about a minute for a million, though a million with 0.7° of noise take 5 s. A million readings in 500 clusters take about 5 s.

For a gear with 1,000 teeth, clustering 100,000 readings in 500 grains takes about 6 s, since each cluster's average needs the search. Averaging 100,000 readings of one grain takes under 2 s. large/grains.stet measures those, and the large grains of cubes.

# How long the calls take
These are measurements from one machine, and not promises. [README.md](README.md) explains the calls,
and says how much memory to allow.

## Covers
bench/main.stet gave these times on four cores, for evenly spread points at separation s:

| Points | Dimensions | s | Cluster pairs | `new` | `network` | Each other answer |
|-:|-:|-:|-:|-:|-:|-:|
| 10,000 | 2 | 6 | 1.1 million | 15 ms | 2 ms | under 1 ms |
| 100,000 | 2 | 6 | 13 million | 85 ms | 20 ms | under 1 ms |
| 1,000,000 | 2 | 3 | 42 million | 0.3 s | 0.1 s | up to 2 ms |
| 100,000 | 3 | 3 | 31 million | 0.17 s | 45 ms | up to 3 ms |

A cover keeps about 30 bytes for each pair, and a network 24 more.

Two kinds of input are slower:
- `new` takes up to ten times as long if some cluster's width times s is below 1e-135 or near or
  above 1e135. One stray point is enough, such as `F64.max_value()` for a missing reading.
- `new` and `network` take time for each scale at which points close in on a spot, times the number
  of points there. A million samples of a spiral that decays all the way to 0 took 6 s and 2 s.
  Rounding such points to the precision that you care about avoids this.

bench/unusual times odd inputs, and bench/surveys a realistic mix of calls.

## Lean networks
Planning and routing use one core. bench/lean/main.stet gave these times, at stretch 2 and in two
dimensions unless a row says otherwise:

| Shape | Points | New links | `lean_network` | 1,000 routes |
|-|-:|-:|-:|-:|
| Evenly spread | 100,000 | 143,795 | 2.5 s | 4.5 s |
| 200 towns of all sizes | 100,000 | 141,844 | 2.5 s | 5.5 s |
| 10 towns | 100,000 | 143,104 | 2.5 s | 5.5 s |
| Repeats of 100 positions | 100,000 | 100,080 | 0.02 s | 2 s |
| Evenly spread, with 100,000 long existing links | 100,000 | 143,784 | 2.5 s | 13 s |
| Evenly spread, at a stretch of a million | 100,000 | 99,999 | 2.5 s | 3.5 s |
| Evenly spread in three dimensions | 20,000 | 43,623 | 2 s | 0.8 s |
| A square's outline | 100,000 | 100,000 | 0.8 s | 1.5 s |
| A ring | 100,000 | 100,000 | 2 s | 5.5 s |
| A ring at stretch 1.5 | 100,000 | 100,006 | 7 s | 1 s |
| Two parallel roads at stretch 1.2 | 100,000 | 100,032 | 3 s | 0.9 s |

These are slower for their size:

| Shape | Points | New links | `lean_network` | 1,000 routes |
|-|-:|-:|-:|-:|
| A hollow surface in three dimensions | 20,000 | 28,839 | 8 s | 0.5 s |
| A spiral that closes in on one spot | 100,000 | 199,936 | 8 s | 3.5 s |
| Four dimensions | 5,000 | 15,497 | 2.5 s | 0.2 s |
| Eight dimensions | 500 | 3,280 | 3 s | 0.02 s |
| Evenly spread, at stretch 1.1 | 100,000 | 453,279 | 9 s | 13 s |
| A ring at stretch 1.1 | 100,000 | 100,349 | 25 s | 3 s |

**These can take minutes or hours at larger sizes,** since twice the points take three to seven times
as long. Try a sample of your points first.

| Shape | Points | New links | `lean_network` | 1,000 routes |
|-|-:|-:|-:|-:|
| A hollow surface at a low stretch, here a sphere at 1.1 | 2,000 | 38,873 | 23 s | 0.2 s |
| Three dimensions at a stretch near 1, here a cube at 1.01 | 1,000 | 104,818 | 10 s | 0.2 s |
| A ring at stretch 1.5, and half of the points in a town on it | 20,000 | 28,974 | 7 s | 0.5 s |
| Many routes near the limit, as on two roads that meet at 60° | 20,000 | 19,999 | 6 s | 0.07 s |
| Many routes right at the limit, as in a grid at stretch √2 | 10,000 | 19,800 | 37 s | 0.2 s |
| Distances below 1e-305, here in a square of side 1e-310 | 1,000 | 1,411 | 6 s | 0.02 s |

The last also depends on the processor, since some are far slower with such tiny numbers. It has
taken six times as long on another machine. Scaling the points up avoids it.

## Bars and drafts
With a thousand bars, 100,000 evenly spread points take about as long as with none, whether you get
a network, a refusal or a draft.

Bars on pairs that have a route by their turn cost little, however many there are. So you can say
"no cable longer than this" by barring every longer pair: a 40 by 40 grid with its 1.3 million such
bars takes 0.05 s. But each barred pair that has no route by its turn takes a search. At stretch 1.2,
where 900,000 of that grid's have none, it takes 26 s.

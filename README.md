# allpairs
Covers every pair of points with a short list of well-separated cluster pairs, and uses it to build a
sparse network, find the closest pair, and bracket the diameter and the number of nearby pairs. It's
for many thousands of points in a few dimensions, where looking at every pair is too slow.

Add it with `stet add PATH/TO/THIS/FOLDER geometry/allpairs`.

```stet
import geometry/allpairs { Cover }

fn main() {
  points: List<[F64; 2]> = [[0.0, 0.0], [3.0, 4.0], [100.0, 0.0], [100.0, 1.0]]
  cover = Cover.new(points, 6.0)

  for at in 0..cover.pair_count() {
    pair = cover.pair(at)
    Console.print("{pair.left} and {pair.right}")  // [0] and [1], [0, 1] and [2, 3], [2] and [3]
  }

  network = cover.network()
  Console.print("{network.links.size} links, stretch {network.stretch}")  // 3 links, stretch 2

  if cover.closest_pair() is some(link) { Console.print("{link.from} and {link.to}") }  // 2 and 3

  nearby = cover.count_within(98.0)
  Console.print("{nearby.at_least} to {nearby.at_most} pairs")  // 2 to 6 pairs
}
```

A point is an array of any finite F64s, and results name it by its index. Points may repeat.
demo/main.stet is a larger example, which `stet build demo/main.stet -o tmp/demo` builds.

| Call | What it gives, at separation s |
|-|-|
| `Cover.new(points, s)` | Cluster pairs whose gap is more than s times the width of either cluster. Gaps and widths are those of bounding boxes. It fails unless s is at least 1, every number is finite and there are at most 2^31 points. |
| `pair_count()`, `pair(at)` | Each pair's two lists of points, and bounds on the distances between them. |
| `network()` | Links whose routes are at most (s + 2) / (s - 2) times the straight distance. It fails unless s is above 2. |
| `closest_pair()` | The closest two points, exactly. |
| `diameter()` | Two far-apart points, and an upper bound that's at most 1 + 2/s times their distance. |
| `count_within(radius)` | Two integers around the number of pairs at that distance or less. Only pairs within a factor of 1 + 2/s of the radius are in doubt. It fails if the radius is NaN. |
| `points()`, `separation` | What the cover was made from. |
| `separation_for_stretch(t)` | The s that gives a network of stretch t. It fails unless t is above 1. |
| `distance(a, b)` | The Euclidean distance that all of these go by. |

The brackets and the closest pair hold exactly for what `distance` returns. The factors hold for
exact lengths, so allow for rounding if you check one by adding up or dividing F64s.

## Choosing a separation
A larger separation gives tighter answers. The number of pairs grows in step with the points, but
also roughly as s to the power of the dimensions, so use the least that will do. A cover takes about
30 bytes for each pair, and a network 24 more while you keep it. A cover stores each pair's bounds,
which makes reading and counting quick, so reuse one for all of your questions.

`new`, `network` and `count_within` use several cores, and give the same answers on any number of
them. bench/main.stet gave these times on four, for evenly spread points:

| Points | Dimensions | s | Cluster pairs | `new` | `network` | Each other answer |
|-:|-:|-:|-:|-:|-:|-:|
| 10,000 | 2 | 6 | 1.1 million | 15 ms | 2 ms | under 1 ms |
| 100,000 | 2 | 6 | 13 million | 85 ms | 20 ms | under 1 ms |
| 1,000,000 | 2 | 3 | 42 million | 0.3 s | 0.1 s | up to 2 ms |
| 100,000 | 3 | 3 | 31 million | 0.17 s | 45 ms | up to 3 ms |

Pairing up is a few times slower if some cluster's width times s is below 1e-135 or near or above
1e135. bench/unusual times such inputs, and bench/surveys a realistic mix of calls.

## What's proved and what's tested
These are proved in one to four dimensions, for any points, with F64 rounding included:
- `Cover.new` keeps your points, and refuses just the input that's listed above.
- `count_within` refuses just a NaN.

These are proved in the same way of any *valid* cover: one whose tree, pairs and stored bounds are as
`Cover.is_valid` says. That `Cover.new` makes a valid one is only tested.
- Two points at different positions are in exactly one cluster pair, and two at the same position are
  in none.
- A pair's `min_distance` and `max_distance` hold for all the points that it represents, and
  `min_distance` is at least s times any distance inside either cluster.
- The closest pair is two of your points, and no two are closer.
- The diameter's far pair is two of your points, and no two are farther apart than its upper bound.
- Going through every cluster pair gives two integers that the true count of nearby pairs is between.
  `count_within` skips most pairs, and that it gives those same integers is only tested.

The proofs are about calls that return. Indexes and integer sums are checked as the code runs.

These are also only tested, mostly against brute force, on points that include ties, repeats, and the
largest and smallest floats:
- The network's links and its stretch, by finding the shortest routes. network.stet has the argument
  for the bound.
- How narrow the two brackets are, and how few the pairs.
- That clusters are also separated by their bounding boxes, and in exact arithmetic.
- That `distance` is accurate.
- That every answer, and the order of the pairs, members and links, is exactly that of the plain
  version in tests/plain.tests.
- More than four dimensions. The cluster pairs are tested in six, and the other answers in five.

test/large.stet also checks the rules on 100,000 points. test/surveys.stet checks every answer for up
to 200,000 points against recorded ones, on real threads.

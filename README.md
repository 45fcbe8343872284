# allpairs
Covers every pair of points with a short list of well-separated cluster pairs, and uses it to build a
sparse network, find the closest pair, and bracket the diameter and the number of nearby pairs. It
also plans a lean network around the links that you already have, and finds routes through it. It's
for many thousands of points in a few dimensions, where looking at every pair is too slow.

Add it with `stet add PATH/TO/THIS/FOLDER geometry/allpairs`.

```stet
import geometry/allpairs { Cover }

fn main() {
  points: List<[F64; 2]> = [[0.0, 0.0], [3.0, 4.0], [100.0, 0.0], [100.0, 1.0]]
  cover = Cover.new(points, 6.0)

  for at in 0..cover.pair_count() {
    pair = cover.pair(at)
    Console.print("{pair.left} and {pair.right}")  // [0] and [1], [0, 1] and [2, 3], [2] and [3]
  }

  network = cover.network()
  Console.print("{network.links.size} links, stretch {network.stretch}")  // 3 links, stretch 2

  if cover.closest_pair() is some(link) { Console.print("{link.from} and {link.to}") }  // 2 and 3

  nearby = cover.count_within(98.0)
  Console.print("{nearby.at_least} to {nearby.at_most} pairs")  // 2 to 6 pairs
}
```

A point is an array of any finite F64s, and results name it by its index. Points may repeat.
demo/main.stet is a larger example, which `stet build demo/main.stet -o tmp/demo` builds.

| Call | What it gives, at separation s |
|-|-|
| `Cover.new(points, s)` | Cluster pairs whose gap is more than s times the width of either cluster. Gaps and widths are those of bounding boxes. It fails unless s is at least 1, every number is finite and there are at most 2^31 points. |
| `pair_count()`, `pair(at)` | Each pair's two lists of points, and bounds on the distances between them. |
| `network()` | Links whose routes are at most (s + 2) / (s - 2) times the straight distance. It fails unless s is above 2. |
| `lean_network(t, existing)` | Your existing links, and new ones so that routes are at most t times the straight distance, with none to spare. It fails unless t is finite and above 1, and each existing link joins two of the points. |
| `lean_network_with_bars(t, existing, barred)` | The same, with no new link for any barred pair. It also fails unless each barred pair is two of the points, and still gets a route within the stretch. |
| `lean_draft(t, existing, barred)` | The new links that call would choose, and the barred pairs that they leave with no route within the stretch. It fails on the same wrong input, or if two points at one position are left with no route of length 0. |
| `route(from, to)`, on a lean network | The shortest route's points and length. It fails if either end is out of range. |
| `closest_pair()` | The closest two points, exactly. |
| `diameter()` | Two far-apart points, and an upper bound that's at most 1 + 2/s times their distance. |
| `count_within(radius)` | Two integers around the number of pairs at that distance or less. Only pairs within a factor of 1 + 2/s of the radius are in doubt. It fails if the radius is NaN. |
| `points()`, `separation` | What the cover was made from. |
| `separation_for_stretch(t)` | The s that gives a network of stretch t. It fails unless t is above 1. |
| `distance(a, b)` | The Euclidean distance that all of these go by. |

The brackets and the closest pair hold exactly for what `distance` returns. The factors hold for
exact lengths, so allow for rounding if you check one by adding up or dividing F64s. The last section
says how much is proved to be enough.

## Lean networks
`network()` takes milliseconds, but has many links: about 65,000 for 1,000 evenly spread points at
stretch 2. If you pay for each link, use `lean_network`, which keeps that promise with about 1,400.

```stet
import geometry/allpairs { Cover }

fn main() {
  sites: List<[F64; 2]> = [[0.0, 0.0], [3.0, 0.0], [3.0, 4.0], [0.0, 4.0]]

  // The separation makes no difference to a lean network, and 1 is the cheapest.
  network = Cover.new(sites, 1.0).lean_network(2.0, [(2, 0)])

  for link in network.existing_links { Console.print("have {link.from}-{link.to}") }  // 0-2
  for link in network.new_links { Console.print("lay {link.from}-{link.to}") }  // 0-1, 2-3, 1-3

  route = network.route(1, 2)
  Console.print("{route.points}, length {route.length}")  // [1, 0, 2], length 8
}
```

Every existing link stays, and one that's listed again counts once. Pairs of points are ranked by
distance, then by lower index, then by higher. Each in turn gets a new link unless the links so far
give it a route of at most the stretch times its distance. Both lists are in that order. So no new
link can be dropped, though some other choice of links may be shorter in all. Rounding may decide a
comparison that's within a millionth, and where the limit overflows, any route is good enough.

Both calls use one core. bench/lean/main.stet gave these times, at stretch 2 and in two dimensions
unless a row says otherwise:

| Shape | Points | New links | `lean_network` | 1,000 routes |
|-|-:|-:|-:|-:|
| Evenly spread | 100,000 | 143,795 | 2.5 s | 4.5 s |
| 200 towns of all sizes | 100,000 | 141,844 | 2.5 s | 5.5 s |
| 10 towns | 100,000 | 143,104 | 2.5 s | 5.5 s |
| Repeats of 100 positions | 100,000 | 100,080 | 0.02 s | 2 s |
| Evenly spread, with 100,000 long existing links | 100,000 | 143,784 | 2.5 s | 13 s |
| Evenly spread, at a stretch of a million | 100,000 | 99,999 | 2.5 s | 3.5 s |
| Evenly spread in three dimensions | 20,000 | 43,623 | 2 s | 0.8 s |
| A square's outline | 100,000 | 100,000 | 0.8 s | 1.5 s |
| A ring | 100,000 | 100,000 | 2 s | 5.5 s |
| A ring at stretch 1.5 | 100,000 | 100,006 | 7 s | 1 s |
| Two parallel roads at stretch 1.2 | 100,000 | 100,032 | 3 s | 0.9 s |

These are slower for their size:

| Shape | Points | New links | `lean_network` | 1,000 routes |
|-|-:|-:|-:|-:|
| A hollow surface in three dimensions | 20,000 | 28,839 | 8 s | 0.5 s |
| A spiral that closes in on one spot | 100,000 | 199,936 | 8 s | 3.5 s |
| Four dimensions | 5,000 | 15,497 | 2.5 s | 0.2 s |
| Eight dimensions | 500 | 3,280 | 3 s | 0.02 s |
| Evenly spread, at stretch 1.1 | 100,000 | 453,279 | 9 s | 13 s |
| A ring at stretch 1.1 | 100,000 | 100,349 | 25 s | 3 s |

**These can take minutes or hours at larger sizes,** since twice the points take three to seven times
as long. Try a sample of your points first.

| Shape | Points | New links | `lean_network` | 1,000 routes |
|-|-:|-:|-:|-:|
| A hollow surface at a low stretch, here a sphere at 1.1 | 2,000 | 38,873 | 23 s | 0.2 s |
| Three dimensions at a stretch near 1, here a cube at 1.01 | 1,000 | 104,818 | 10 s | 0.2 s |
| A ring at stretch 1.5, and half of the points in a town on it | 20,000 | 28,974 | 7 s | 0.5 s |
| Many routes near the limit, as on two roads that meet at 60° | 20,000 | 19,999 | 6 s | 0.07 s |
| Many routes right at the limit, as in a grid at stretch √2 | 10,000 | 19,800 | 37 s | 0.2 s |
| Distances below 1e-305, here in a square of side 1e-310 | 1,000 | 1,411 | 6 s | 0.02 s |

The last also depends on the processor, since some are far slower with such tiny numbers. It has
taken six times as long on another machine. Scaling the points up avoids it.

If you limit memory, allow 1,000 bytes for each link and 1 MB more, besides the cover. That's for any
points in up to three dimensions at stretch 2, and four took up to 1,500.

### Barring a pair
If there's a link that you can't lay, bar its pair of indexes, in either order.

```stet
import geometry/allpairs { BarProblem, Cover }

fn main() {
  sites: List<[F64; 2]> = [[0.0, 0.0], [3.0, 0.0], [3.0, 4.0], [0.0, 4.0]]
  cover = Cover.new(sites, 1.0)

  // There are no existing links, and a railway lies between 3 and 0.
  network = cover.lean_network_with_bars(2.5, [], [(3, 0)])
  for link in network.new_links { Console.print("lay {link.from}-{link.to}") }  // 0-1, 2-3, 1-2

  // The way round is 10, which is too long at stretch 2.
  _ = cover.lean_network_with_bars(2.0, [], [(3, 0)]) catch BarProblem.no_detour(a, b) {
    Console.print("no detour for {a}-{b}")  // 3-0
  }
}
```

A barred pair is passed over when its turn comes, and every other pair goes by the usual rule. So
barring only pairs that would have got no new link changes nothing. A bar is on those two points
alone, and not on others at their positions. An existing link between the two stays, and routes use
it. A pair that's listed again counts once.

The stretch and the existing links are checked first, and fail with a `Problem` as usual. The bars
fail with a `BarProblem`, which has the pair as you wrote it:
- `bad_pair` is the first that you listed with an index out of range, or the same point twice.
- `no_detour` is the first-ranked that the finished network would leave with no route within the
  stretch. The stretch is promised for barred pairs too, so you don't get that network. Raise the
  stretch, or give links for a way round as existing ones. A draft, below, shows where.

Expect to meet `no_detour`. Among 1,000 evenly spread points, barring one of the new links was
refused half of the time at stretch 2, 28% at 3 and 15% at 5.

With a thousand bars, 100,000 evenly spread points take about as long as with none, whether or not
they're refused. Bars on pairs that have a route by their turn cost little, however many there are.
So you can say "no cable longer than this" by barring every longer pair: a 40 by 40 grid with its
1.3 million such bars takes 0.05 s. But each barred pair that has no route by its turn takes a
search. At stretch 1.2, where 900,000 of that grid's have none, it takes 26 s. If you limit memory,
count each barred pair as a link.

### Seeing a refused draft
A refusal names one pair. To see the whole plan that was refused, ask for its draft.

```stet
import geometry/allpairs { Cover }

fn main() {
  sites: List<[F64; 2]> = [[0.0, 0.0], [3.0, 0.0], [3.0, 4.0], [0.0, 4.0]]
  draft = Cover.new(sites, 1.0).lean_draft(1.5, [], [(2, 1), (3, 0), (0, 3)])

  for link in draft.new_links { Console.print("lay {link.from}-{link.to}") }  // 0-1, 2-3, 0-2, 1-3
  for (a, b) in draft.stranded_pairs { Console.print("no detour for {a}-{b}") }  // 3-0, 2-1
}
```

`new_links` are those that the usual rule gives. `stranded_pairs` has every barred pair that those
and the existing links leave with no route within the stretch, once each, as you first wrote it. Both
lists are in ranked order, so the first pair is the refusal's.

**A draft isn't a lean network.** The pairs that it lists may have a long way round, or none at all.
Every other pair has its route within the stretch. If it lists none, its links are the lean network's.
There's no draft if the bars leave two points at one position with no route of length 0, and that
call fails with `no_detour` too.

A draft takes about as long as the refusal, which is 3 s for a thousand bars among 100,000 evenly
spread points.

## Choosing a separation
A larger separation gives tighter answers. The number of pairs grows in step with the points, but
also roughly as s to the power of the dimensions, so use the least that will do. A cover takes about
30 bytes for each pair, and a network 24 more while you keep it. A cover stores each pair's bounds,
which makes reading and counting quick, so reuse one for all of your questions.

If you limit the memory of a server's request or of `tasks.isolated`, allow 40 bytes for each pair,
24 for each link, 100 × (dimensions + 1) for each point, and 16 MB more.

`new`, `network` and `count_within` use several cores, and give the same answers on any number of
them. Inside a server's request or `tasks.isolated`, they get one. bench/main.stet gave these times
on four, for evenly spread points:

| Points | Dimensions | s | Cluster pairs | `new` | `network` | Each other answer |
|-:|-:|-:|-:|-:|-:|-:|
| 10,000 | 2 | 6 | 1.1 million | 15 ms | 2 ms | under 1 ms |
| 100,000 | 2 | 6 | 13 million | 85 ms | 20 ms | under 1 ms |
| 1,000,000 | 2 | 3 | 42 million | 0.3 s | 0.1 s | up to 2 ms |
| 100,000 | 3 | 3 | 31 million | 0.17 s | 45 ms | up to 3 ms |

Two kinds of input are slower:
- `new` takes up to ten times as long if some cluster's width times s is below 1e-135 or near or
  above 1e135. One stray point is enough, such as `F64.max_value()` for a missing reading.
- `new` and `network` take time for each scale at which points close in on a spot, times the number
  of points there. A million samples of a spiral that decays all the way to 0 took 6 s and 2 s.
  Rounding such points to the precision that you care about avoids this.

bench/unusual times odd inputs, and bench/surveys a realistic mix of calls.

## What's proved and what's tested
The proofs are of the code that you run, in one to four dimensions, with F64 rounding included. A
distance in them is what `distance` returns. If you put a claim on your own call of the package,
they are made again for your number of dimensions. slow/caller.sh, which is run by hand, does that
in six.

**Proved for any points and any separation:**
- `Cover.new` keeps your points.
- `Cover.new`, `network`, `count_within` and `separation_for_stretch` refuse just the input that's
  listed above.
- Two points at different positions are in exactly one cluster pair, and two at the same position are
  in none.
- A pair's `min_distance` and `max_distance` hold for all the points that it represents, and
  `min_distance` is at least s times any distance inside either cluster.
- The closest pair is two of your points, and no two are closer.
- The diameter's far pair is two of your points, and no two are farther apart than its upper bound.
- The true count of nearby pairs is between the two integers of `count_within`. They are the two that
  going through every cluster pair would give.
- In `network()`, each link joins two of your points, and has their distance. One link crosses each
  cluster pair, and any others have length 0. There's a route between any two points.
- The stretch that `network()` promises is 1 + 4 / (s - 2) as F64s work it out, or the next float up.
  At `separation_for_stretch(t)`, it's at most t.

**Proved if no coordinate is beyond ±1e20, and never in more than 16 dimensions.** *Widening* a
length here means multiplying it by 1 + 2/s, and adding a billionth of that and 1e-25 for rounding.
- A pair's `max_distance` is at most its widened `min_distance`.
- The diameter's upper bound is at most the far pair's widened distance.
- The count's upper integer is at most the true count at the widened radius. Its lower one is at
  least the true count at any radius that widens to no more than yours.
- Between any two points, `network()` has a route of at most its promised stretch times their
  distance, plus a millionth of that. This one also needs s to be at least 2.01, and different
  positions to be at least 1e-15 apart. The route's links are added up as F64s, in an order that the
  proof picks.

laws.stet has the rules about cluster pairs as lemmas that your own proofs can cite, for any cover.

**Proved of a lean network, with or without bars.** Its main promises aren't proved: that every two
points have a route within the stretch, and that no new link is needless. Those are only tested, and
so is that its calls end and don't panic. For the calls that return:
- A wrong stretch, existing link or barred pair is refused, in that order, and the first is named.
  The only other refusal is `no_detour`, and only if you gave bars. That it comes just when it
  should is only tested.
- A pair that you barred has no new link.
- Its `existing_links` are just the ones that you gave, and its `stretch` is the one you asked for.
- Each of its two lists is in ranked order with no link twice, and each link has its points' distance.
- `route` only refuses an end that's out of range, and names the first.
- A route goes between your two ends along the lean network's links, has no point twice, and has the
  length of those links. No other route is shorter. Lengths are added up as F64s, from the start.

**Proved of a draft,** for the calls that return. Its main promise, that it lists just the pairs that
have no route within the stretch, is only tested.
- It refuses a wrong stretch, existing link or barred pair as a lean network does. The only other
  refusal is `no_detour`, and only if you gave bars.
- A pair that you barred has no new link.
- Its links are in ranked order with none twice, and each has its points' distance.
- The pairs that it lists are in ranked order with none twice, and each is as you first wrote it.

Three things are checked on every call, which panics if one is false: a new link joins two of your
points, a pair that `no_detour` names or a draft lists is one that you barred, and `route` finds a
route.

**Panics.** `Cover.new`, `pair`, `network`, `closest_pair`, `diameter`, `count_within`,
`separation_for_stretch` and `distance` are proved never to panic, given at least one dimension and
a pair's index that's in range. Their loops are proved to end. That leaves out running out of
memory, and out of stack in `Cover.new`, whose recursion stops at a depth of 32.

`stet add` doesn't use those proofs, so it still reports about 225 unproved guards, which are checks
at run time, 6 calls of `panic` and 12 loops that may not end. About 115 of the guards, 5 of the
panics and 9 of the loops belong to lean networks, their drafts and their routes. The rest can't fail.

**Only tested,** mostly against brute force, on points that include ties, repeats, and the largest and
smallest floats:
- That `distance` is accurate.
- Which new links a lean network gets: that they give every two points a route within the stretch,
  that none is needless, and that they are exactly those of the plain version in
  tests/plain_lean.tests. test/lean_plain.stet compares 900 points of many shapes. On 100,000,
  test/lean_large.stet checks every new link, and all the routes from 20 points.
- The same with barred pairs, on up to 900 points: that the links and each `no_detour` are exactly
  the plain version's, and that bars on pairs with no new link change nothing. test/lean_bars.stet
  checks a thousand bars among 100,000 points.
- That a draft's links and pairs are exactly the plain version's, on up to 900 points.
  test/lean_drafts.stet checks what it lists on 1,000 points, and for a thousand bars on 100,000.
- The stretch of `network()`'s routes and how narrow the brackets are, outside the limits above.
- How few the pairs and the links are, and that `separation_for_stretch` isn't larger than it needs
  to be.
- That each call fits in the memory that this page says to allow. test/lean_memory.stet tries the
  shapes on which a lean network needs the most.
- How long lean networks take for rings and roads, and with most pairs barred.
- That clusters are also separated by their bounding boxes in exact arithmetic.
- That every answer, and the order of the pairs, members and links, is exactly that of the plain
  version in tests/plain.tests.
- That the answers are the same on any number of cores. The proofs take it that Stet's parallel loops
  give what plain ones would. test/cores.sh compares one core with several.
- More than four dimensions. The cluster pairs are tested in six, and the other answers in five, but
  not with bars.

test/large.stet also checks the rules on 100,000 points. test/surveys.stet checks every answer for up
to 200,000 points against recorded ones, on real threads.

# allpairs
This Stet package answers questions about the distances between many thousands of points in a few
dimensions, where looking at every pair is too slow. It joins the points with a sparse network, finds
the closest pair, and brackets the diameter and the number of pairs within a radius.

It starts by making a *cover*, which is a short list of pairs of clusters that stands for every pair
of points. You choose its *separation*: the gap between two paired clusters is more than that many
times the width of either. A larger separation gives tighter answers, and takes more pairs.

A network's *stretch* limits its detours. At stretch 2, any two points have a route of at most twice
their straight distance. There are two networks:
- **Use `network()` if links are cheap,** and you want a quick answer or a proved stretch. For 1,000
  evenly spread points at stretch 2, it has about 65,000 links.
- **Use `lean_network` if you pay for each link.** It needs about 1,400 for the same points, but is
  slower, and its stretch is only tested. It can also build on the links that you have, avoid those
  that you can't lay, and give you routes.

## Getting started
In your project, run `stet add PATH/TO/THIS/FOLDER geometry/allpairs`. Then put this in src/main.stet,
and run `stet run`.

```stet
import geometry/allpairs { Cover }

fn main() {
  points: List<[F64; 2]> = [[0.0, 0.0], [3.0, 4.0], [100.0, 0.0], [100.0, 1.0]]
  cover = Cover.new(points, allpairs.separation_for_stretch(2.0))

  network = cover.network()
  Console.print("{network.links.size} links, stretch {network.stretch}")  // 3 links, stretch 2

  if cover.closest_pair() is some(link) { Console.print("{link.from} and {link.to}") }  // 2 and 3

  nearby = cover.count_within(98.0)
  Console.print("{nearby.at_least} to {nearby.at_most} pairs")  // 2 to 6 pairs
}
```

A point is an array of finite F64s, and results name it by its index. Points may repeat.
demo/main.stet is a larger example.

Use the least separation that will do, since the number of cluster pairs grows roughly as the
separation to the power of the dimensions. `network()` needs 6 for a stretch of 2, and a lean network
only needs 1. Reuse one cover for all of your questions.

## What you can rely on
It's **proved** that a cover represents every two points at different positions exactly once, that
the closest pair is exact, and that the true count and diameter are inside their brackets. The stretch
of `network()` is proved too, up to rounding and within some limits on the input.

It's **only tested** that a lean network keeps its stretch and has no needless link, and that a draft
lists the right pairs. Times and memory are only tested too. The [fine print](#the-fine-print) has
the rest.

## The calls
Here s is the separation, and t is a stretch.

| Call | What it gives | It fails if |
|-|-|-|
| `Cover.new(points, s)` | A cover. Gaps and widths are those of bounding boxes. | s is below 1, a number isn't finite, or there are over 2^31 points. |
| `pair_count()`, `pair(at)` | Each pair's two lists of points, and bounds on the distances between them. | |
| `points()`, `separation` | What the cover was made from. | |
| `closest_pair()` | The closest two points. | |
| `diameter()` | Two far-apart points, and an upper bound of at most 1 + 2/s times their distance. | |
| `count_within(radius)` | Two integers around the number of pairs at that distance or less. Only pairs within a factor of 1 + 2/s of it are in doubt. | The radius is NaN. |
| `network()` | Links with a stretch of (s + 2) / (s - 2). | s isn't above 2. |
| `separation_for_stretch(t)` | The s at which `network()` has stretch t. | t isn't above 1. |
| `lean_network(t, existing)` | Your existing links, and new ones that give a stretch of t. | t isn't finite and above 1, or a link doesn't join two of the points. |
| `lean_network_with_bars(t, existing, barred)` | The same, with no new link for a barred pair. | The input is wrong in one of those ways, or a [bar is refused](#barring-a-pair). |
| `lean_draft(t, existing, barred)` | That call's new links, and the barred pairs that they leave with no route within the stretch. | The input is wrong in one of those ways, or the bars keep two points at one position apart. |
| `route(from, to)`, on a lean network | The shortest route's points and length. | An end is out of range. The start is checked first. |
| `distance(a, b)` | The Euclidean distance that all of these go by. | |

The brackets and the closest pair hold exactly for what `distance` returns. The factors hold for
exact lengths, so allow for rounding if you check one.

## Lean networks
```stet
import geometry/allpairs { Cover }

fn main() {
  sites: List<[F64; 2]> = [[0.0, 0.0], [3.0, 0.0], [3.0, 4.0], [0.0, 4.0]]

  // The separation makes no difference to a lean network, and 1 is the cheapest.
  network = Cover.new(sites, 1.0).lean_network(2.0, [(2, 0)])

  for link in network.existing_links { Console.print("have {link.from}-{link.to}") }  // 0-2
  for link in network.new_links { Console.print("lay {link.from}-{link.to}") }  // 0-1, 2-3, 1-3

  route = network.route(1, 2)
  Console.print("{route.points}, length {route.length}")  // [1, 0, 2], length 8
}
```

Every existing link stays, and one that's listed again, either way round, counts once. Pairs of
points are ranked by distance, then by lower index, then by higher. Each in turn gets a new link
unless the links so far give it a route within the stretch. Both lists are in that order. So no new
link can be dropped, though some other choice of links may be shorter in all. Rounding may decide a
comparison that's within a millionth, and where the limit overflows, any route is good enough.

### Barring a pair
If there's a link that you can't lay, bar its two indexes, in either order. If that's refused, ask for
the *draft* to see the whole plan.

```stet
import geometry/allpairs { BarProblem, Cover }

fn main() {
  sites: List<[F64; 2]> = [[0.0, 0.0], [3.0, 0.0], [3.0, 4.0], [0.0, 4.0]]
  cover = Cover.new(sites, 1.0)

  // A railway lies between 3 and 0. The way round is 10, which is too long at stretch 2.
  _ = cover.lean_network_with_bars(2.0, [], [(3, 0)]) catch BarProblem.no_detour(a, b) {
    Console.print("no detour for {a}-{b}")  // 3-0
  }

  draft = cover.lean_draft(2.0, [], [(3, 0)])
  for link in draft.new_links { Console.print("lay {link.from}-{link.to}") }  // 0-1, 2-3, 1-2
  for (a, b) in draft.stranded_pairs { Console.print("stranded {a}-{b}") }  // 3-0
}
```

A barred pair is passed over at its turn, and every other pair goes by the usual rule. A bar counts
once however often it's listed. It doesn't affect other points at the same positions, or an existing
link between the two.

The stretch is checked first and then the existing links, which fail with a `Problem`. The bars come
last, and fail with a `BarProblem`. A link or a pair is reported as you first wrote it.
- `bad_pair` is the first that you listed with an index out of range, or the same point twice.
- `no_detour` is the first-ranked *stranded* pair, which is one that the finished network leaves with
  no route within the stretch. Raise the stretch, or give a way round as existing links. Expect to
  meet this. Among evenly spread points, barring one new link was refused half of the time at
  stretch 2, and 15% of the time at 5.

A draft lists every stranded pair once, in ranked order. **It isn't a lean network,** since those
pairs may have a long way round, or none. Every other pair has its route within the stretch, and if it
lists none, its links are the lean network's. It only fails with `no_detour` if the bars leave two
points at one position with no route of length 0.

## Time and memory
For 100,000 evenly spread points in a plane, a cover and its `network()` take about 0.1 s, and a lean
network about 3 s. `new`, `network` and `count_within` use several cores, except in a server's request
or `tasks.isolated`, and give the same answers on any number.

**Some lean networks take minutes or hours,** so try a sample of your points first. The slow inputs
are:
- a hollow surface at a low stretch, three dimensions at a stretch near 1, or many dimensions;
- a ring that passes through a large town;
- many routes at or near their limit, as in a grid at stretch √2 or two roads that meet at 60°;
- distances below 1e-305;
- a great many barred pairs that have no route by their turn.

A cover is slower if its clusters' widths are extremely large or small, even from one stray point, or
if the points close in on a spot through many scales. [SPEED.md](SPEED.md) has times for all of these.

If you limit memory, allow this much:
- For a cover and its `network()`, allow 40 bytes for each cluster pair, 24 for each link,
  100 × (dimensions + 1) for each point, and 16 MB more.
- For a lean network, allow 1,000 bytes for each link or barred pair, and 1 MB more, besides the cover.
  That's for any points in up to three dimensions at stretch 2, and four took up to 1,500.

## The fine print
The proofs are of the code that you run, in one to four dimensions, with F64 rounding included. A
distance in them is what `distance` returns. If you put a claim on your own call of the package, they
are made again for your number of dimensions. laws.stet has lemmas about cluster pairs for your own
proofs to cite.

**Proved for any points and any separation:**
- `Cover.new` keeps your points.
- `Cover.new`, `network`, `count_within` and `separation_for_stretch` refuse just the input that's
  listed above.
- Two points at different positions are in exactly one cluster pair, and two at the same position are
  in none.
- A pair's `min_distance` and `max_distance` hold for all the points that it represents, and
  `min_distance` is at least s times any distance inside either cluster.
- The closest pair is two of your points, and no two are closer.
- The diameter's far pair is two of your points, and no two are farther apart than its upper bound.
- The true count of nearby pairs is between the two integers of `count_within`. They are the two that
  going through every cluster pair would give.
- In `network()`, each link joins two of your points, and has their distance. One link crosses each
  cluster pair, and any others have length 0. There's a route between any two points.
- The stretch that `network()` promises is 1 + 4 / (s - 2) as F64s work it out, or the next float up.
  At `separation_for_stretch(t)`, it's at most t.

**Proved if no coordinate is beyond ±1e20, and never in more than 16 dimensions.** *Widening* a
length here means multiplying it by 1 + 2/s, and adding a billionth of that and 1e-25 for rounding.
- A pair's `max_distance` is at most its widened `min_distance`.
- The diameter's upper bound is at most the far pair's widened distance.
- The count's upper integer is at most the true count at the widened radius. Its lower one is at
  least the true count at any radius that widens to no more than yours.
- Between any two points, `network()` has a route of at most its promised stretch times their
  distance, plus a millionth of that. This one also needs s to be at least 2.01, and different
  positions to be at least 1e-15 apart. The route's links are added up as F64s, in an order that the
  proof picks.

**Proved of lean networks and drafts,** for the calls that return:
- A wrong stretch, existing link or barred pair is refused, in that order, and the first is named.
  The only other refusal is `no_detour`, and only if you gave bars.
- A pair that you barred has no new link.
- Each list of links is in ranked order with none twice, and each link has its points' distance.
- A lean network's `existing_links` and `stretch` are just the ones that you gave.
- A draft's pairs are in ranked order with none twice, and each is as you first wrote it.
- `route` only refuses an end that's out of range, and names the first.
- A route goes between your two ends along the network's links, has no point twice, and has the length
  of those links. No other route is shorter. Lengths are added up as F64s, from the start.

Three things are checked on every call, which panics if one is false: a new link joins two of your
points, a pair that `no_detour` names or a draft lists is one that you barred, and `route` finds a
route.

**Panics.** `Cover.new`, `pair`, `network`, `closest_pair`, `diameter`, `count_within`,
`separation_for_stretch` and `distance` are proved never to panic, given at least one dimension and
a pair's index that's in range. Their loops are proved to end. That leaves out running out of
memory, and out of stack in `Cover.new`, whose recursion stops at a depth of 32. `stet add` doesn't
use those proofs, so it still reports about 220 unproved guards, 4 calls of `panic` and 12 loops. Only
those of lean networks, drafts and routes aren't ruled out.

**Only tested,** mostly against brute force, on points that include ties, repeats, and the largest and
smallest floats:
- That `distance` is accurate, and that clusters are also separated in exact arithmetic.
- That a lean network keeps its stretch, that no new link is needless, that `no_detour` comes just when
  it should, that a draft lists just the stranded pairs, and that those calls end and don't panic.
  They are compared with a plain version on up to 900 points, and spot-checked on 100,000.
- The stretch of `network()` and how narrow the brackets are, outside the limits above.
- How few the pairs and the links are, and that `separation_for_stretch` is no larger than it needs
  to be.
- The memory allowances, and the times for rings, roads and many bars.
- That a cover's answers, and their order, are exactly those of a plain version.
- That the answers are the same on any number of cores. The proofs take it that Stet's parallel loops
  give what plain ones would.
- More than four dimensions. The cluster pairs are tested in six, and the other answers in five,
  where bars have just one case.

To work on the package itself, start with [AGENTS.md](AGENTS.md).

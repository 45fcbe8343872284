# Reviews

## 2027-01-09, of 6a8ecbc
I found no wrong answer, and no panic. I found two bugs in what a lean network costs. The times are
from a machine where 100,000 even points at stretch 2 take 7.5 s, about twice what README.md lists.

### Bugs
**1. Points along a ring or two roads take minutes at an ordinary stretch.**
- *Input:* n points at (cos(2πi/n), sin(2πi/n)), and `lean_network(1.5, [])`. Or two straight roads,
  with the points (i, 0) and (i, n/2) for each i below n/2, and `lean_network(1.2, [])`.
- *The right answer:* a few seconds. There are barely more links than points, and 20,000 even points
  at 1.5 take under 2 s. The lean network's ticket lets such shapes be slower only where README.md
  says so. But it lists a ring among the quick shapes, and a stretch of 1.1 as five times as slow. It
  only warns of such growth for many routes right at the limit, and for distances below 1e-305.
- *What it did:* the time grew with the square of the points. At that rate, README.md's ring of
  100,000 would take half an hour. A ring was as slow at 1.4, slower at 1.2, and quick at 1.6.

| Points | Ring at 2 | Ring at 1.5 | Roads at 2 | Roads at 1.2 |
|-:|-:|-:|-:|-:|
| 10,000 | 0.3 s | 15 s | 0.1 s | 12 s |
| 20,000 | 0.8 s | 61 s | 0.3 s | 51 s |
| 40,000 | 1.7 s | 316 s | 0.7 s | 183 s |

**2. Two roads that meet at 60° need several times the memory that README.md says to allow.**
- *Input:* for each i below n, the point (i, 0) if i is even, and (0.5 × i, 0.866 × i) if it's odd.
  Call `lean_network(2.0, [])` inside `tasks.isolated`, with the cover made outside, and a limit of
  1,000 bytes for each link and 1 MB more.
- *The right answer:* its n - 1 links. README.md gives that allowance for any points in up to three
  dimensions at stretch 2. It warns that routes at the limit take more time, but not more memory.
- *What it did:* at n = 2,000, the task was stopped for memory, at its limit of 3 MB. At n = 4,000, it
  was stopped at 5 MB and again at 10 MB, and fit in 20 MB. With no limit, those took 14 s and 92 s.
  At 59° and 61°, 20,000 points fit, and took a few seconds.

### For the owner to decide
- **A few bars on planned links nearly always get the whole plan refused.** This is the open question
  in NOTES.md. Among 1,000 even points at stretch 2, barring one random new link gave `no_detour` in
  96 of 200 tries, five in 194, and ten in all 200. A railway through 100,000 points, with the
  thousand nearest pairs across it barred, was refused too. Each refusal names one pair and gives no
  network, so the user who can't lay a link is often left with no plan.
- **Some other slow inputs aren't in README.md.** For 100,000 points, a stretch of a million, which
  gives the shortest tree, took 59 s. At stretch 2, points along a 20 by 20 plan of streets, around a
  square, or in a triangular lattice each took 28 to 49 s, with the other cores busy.

### What I tried
- 53,000 cases against a plain version of my own, link for link and refusal for refusal. They had up
  to 60 points in 1, 2, 3 and 5 dimensions, with ties, repeats and clusters, stretches from 1.01 to
  1e9, existing links, and bars on links, on near neighbors and at random. All agreed.
- The promised sizes, with some twenty layouts of towns, and with a thousand bars along a railway,
  between two towns, around one point and among repeats. Each took under 15 s.
- Both networks' routes, the closest pair and both brackets against brute force, at scales from
  5e-324 to 2e307, which is outside what's proved. All held, but for lengths that overflow near
  1e308. There a route's length or the diameter's upper bound is infinite.
- The memory allowance on rings, spirals, surfaces, streets and lattices. All but bug 2's input fit.

## 2027-01-09, a second review, of e5cd999
The code is the same as above, so I looked at what that review left out, and didn't try its bugs
again. I found no wrong answer, and no panic. I found one more bug in what a lean network costs. Here,
100,000 even points at stretch 2 take 4.8 s.

### Bugs
**1. Barring most pairs takes minutes for a few thousand points or fewer, even if no bar matters.**
- *Input:* a w by w grid with a spacing of 1, and `lean_network_with_bars(2.0, [], barred)`, where
  `barred` is every pair that's more than 1 apart. That's how a user would say "no cable longer than
  this". Or draw points evenly from a square, and bar every pair that's longer than the longest link
  of their lean network, or every pair that it doesn't link.
- *The right answer:* the same network as with no bars, within seconds. A plain version in C++, which
  ranks every pair, gives it in the times below. The ticket only promises a time for a thousand bars.
  But it sets no limit on them, and README.md's slow inputs don't include many bars.
- *What it did:* the time grew with the cube of the points or faster, though the bars only grow with
  the square. The links were right where I compared them, in the last four rows. In the first three,
  I only compared their number.

| Points | What's barred | Bars | With no bars | With them | Plain version |
|-|-|-:|-:|-:|-:|
| 20 by 20 | Longer than 1 | 79,040 | 3 ms | 2 s | 0.02 s |
| 30 by 30 | Longer than 1 | 402,810 | 8 ms | 48 s | 0.1 s |
| 40 by 40 | Longer than 1 | 1,276,080 | 15 ms | 525 s | 0.4 s |
| 2,000 even | Longer than any link | 1,962,736 | 28 ms | 24 s | 1 s |
| 4,000 even | Longer than any link | 7,918,922 | 91 ms | 218 s | 3.5 s |
| 500 even | All but the links | 124,058 | 5 ms | 7 s | 0.03 s |
| 1,000 even | All but the links | 498,100 | 12 ms | 86 s | 0.15 s |

### For the owner to decide
- **A hollow surface at a stretch near 1 is far slower than README.md suggests.** It lists each as
  slow by itself, at under 20 s for 20,000 points or more. But at stretch 1.1, 1,000 random points on
  a sphere took 31 s, and 2,000 took 199 s. At stretch 1.01, 1,000 even points in a cube took 86 s.
  These networks have 20 to 100 links for each point, and for 1,000 points the plain version was only
  two to four times as quick, so I don't count this as a bug.

### What I tried
- 2,098 cases of 80 to 600 points in 1 to 4 dimensions against the plain version, link for link and
  refusal for refusal. They had ties, repeats and clusters, and up to 95% of pairs barred, or all
  those across a railway or at some sites. After a refusal, I gave its pair as an existing link and
  asked again. Three, on a sphere in four dimensions at stretch 1.05, ran out of their minute. The
  rest agreed.
- 23,688 small cases, most with bars, at scales from 5e-324 to 1.7e308 and stretches from the float
  after 1 to 1.7e308. All agreed but 30, each of which had a comparison within a millionth.
- That bars on pairs with no new link change nothing, on 2,633 square and triangular grids whose
  spacings, such as 0.1, leave ties to rounding. It always held.
- 100,000 points with towns at the corners of equilateral triangles, in rows, with missing readings,
  with near twins, and with one site barred from all others. Each took under 11 s. A thousand bars
  crowded into one spot, and existing links that form an earlier plan, hubs or a zigzag, fit in
  README.md's memory too.
- The cover's and `network()`'s memory allowances, up to 2.1 million points and 40 million pairs.
- README.md's three examples, from a project that adds the package. One set of calls gave the same
  answers in four tasks at once, in a canceled task, after stops for CPU time, and built as JavaScript
  and as WebAssembly.

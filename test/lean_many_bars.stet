// Checks that barring most pairs takes seconds.

import allpairs { Cover }
import random
import ../bench/shapes
import ../bench/surveys/loads
import ./checks { ends_of }
import ./time_limit { in_time, plan_in_time }

const time = 10s

fn main() {
  var rng = random.new(1)
  for _ in 0..2 {
    check_drawn_bars("an even spread", shapes.even<2>(1200), edit rng)
    check_drawn_bars("a cube", shapes.even<3>(1200), edit rng)
    check_drawn_bars("towns", loads.towns(1200), edit rng)
    check_drawn_bars("a grid", shapes.grid(60, 20), edit rng)
    check_drawn_bars("a ring", shapes.ring(1200), edit rng)
    check_drawn_bars("repeats", shapes.repeats(1200, shapes.even<2>(900)), edit rng)
  }

  check_grid(30, 402_810, 1740)
  check_grid(40, 1_276_080, 3120)
  check_all_but_the_links()
}

// However many pairs with no link are barred, and whichever they are, they cost little. That's so
// even if a few links are barred as well.
fn check_drawn_bars<d>(name: Str, points: [[F64; d]], edit rng: random.Rng) {
  (cover, stretch) = (Cover<d>.new(copy points, 1.0), 1.2 + 2.0 * rng.float())
  links = cover.lean_network(stretch, []).new_links
  linked = Set.of(ends_of(links))
  for share in [1.0, rng.float()] {
    shortest = links[rng.below(links.size)].distance
    barred = shapes.pairs_where(points, pair => {
      pair.distance >= shortest and not linked.has((pair.from, pair.to)) and rng.float() < share
    })

    if plan_in_time(name, time, cover, stretch, barred) != links {
      panic("the bars changed {name}")
    }
  }

  longest = links[links.size - 1].distance
  too_long = shapes.pairs_where(points, pair => pair.distance > longest)
  some_links = List.filled_by(5, _ => links[links.size / 2 + rng.below(links.size / 4)])
  barred = too_long + ends_of(some_links)
  _ = in_time(name, time, () => cover.lean_draft(stretch, [], barred))
}

fn check_grid(side: Size, bar_count: Int, link_count: Int) {
  cover = Cover<2>.new(shapes.grid(side, side), 1.0)
  barred = shapes.pairs_where(cover.points(), pair => pair.distance > 1.0)
  links = plan_in_time("a grid of side {side}", time, cover, 2.0, barred)
  if barred.size != bar_count
      or links.size != link_count
      or links.any(link => link.distance != 1.0) {
    panic("the grid has the wrong links")
  }
}

fn check_all_but_the_links() {
  cover = Cover<2>.new(shapes.even<2>(1000), 1.0)
  links = cover.lean_network(2.0, []).new_links
  linked = Set.of(ends_of(links))
  barred = shapes.pairs_where(cover.points(), pair => not linked.has((pair.from, pair.to)))
  if plan_in_time("an even spread", time, cover, 2.0, barred) != links {
    panic("the bars changed the network")
  }
}

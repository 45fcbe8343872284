// Checks that barring most pairs takes seconds.

import allpairs { Cover, Link }
import ../bench/lean/shapes
import ./limits { in_time }

fn main() {
  check_grid(30, 402_810, 1740)
  check_grid(40, 1_276_080, 3120)
  check_all_but_the_links()
}

fn check_grid(side: Size, bar_count: Int, link_count: Int) {
  cover = Cover<2>.new(shapes.grid(side, side), 1.0)
  barred = shapes.pairs_where(cover.points(), pair => pair.distance > 1.0)
  links = plan("a grid of side {side}", cover, 2.0, barred)
  if barred.size != bar_count
      or links.size != link_count
      or links.any(link => link.distance != 1.0) {
    panic("the grid has the wrong links")
  }
}

fn check_all_but_the_links() {
  cover = Cover<2>.new(shapes.even<2>(1000), 1.0)
  links = cover.lean_network(2.0, []).new_links
  linked = Set.of(links.map(link => (link.from, link.to)))
  barred = shapes.pairs_where(cover.points(), pair => not linked.has((pair.from, pair.to)))
  if plan("an even spread", cover, 2.0, barred) != links { panic("the bars changed the network") }
}

fn plan<d>(name: Str, cover: Cover<d>, stretch: F64, barred: [(Int, Int)]) -> List<Link> {
  in_time(name, 10s, () => copy cover.lean_network_with_bars(stretch, [], barred).new_links)
}

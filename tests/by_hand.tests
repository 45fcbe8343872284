// What the cases that were worked out by hand share.

import allpairs { Cover, Link }

pub fn box(separation: F64 = 6.0) -> Cover<2> {
  Cover<2>.new([[0.0, 0.0], [3.0, 0.0], [3.0, 4.0], [0.0, 4.0]], separation)
}

pub fn line_with_repeats() -> Cover<1> { Cover<1>.new([[5.0], [0.0], [5.0], [9.0], [5.0]], 6.0) }

pub fn listed(links: [Link]) -> Text {
  links.map(link => "{link.from}-{link.to} ({link.distance})").join(", ")
}

// Why `Cover.route` keeps the promised stretch. This follows the comment on `stretch_at`, where
// `share` is 2 / s, and leaves room for each rounding.

part of allpairs

proof fn stretch_is_the_formula(separation: F64) {
  spec formula = 1.0 + 4.0 / (separation - 2.0)

  require 2.0 < separation, separation.is_finite()

  claim 1.0 <= formula <= stretch_at(separation) <= next_up(formula)

  prove separation - 2.0 >= F64.epsilon()
  prove 1.0 <= formula <= 1e17
  prove formula < next_up(formula)
}

// The stretch is enough for a link and two shorter routes, with a little to spare.
spec fn is_enough(stretch: F64, share: F64) -> Bool {
  1.0 <= stretch <= 1001.0
    and 0.0 <= share <= 0.9951
    and stretch * share + (1.0 + share) + 4e-9 <= stretch
}

proof fn stretch_is_enough(separation: F64) {
  spec (stretch, share) = (stretch_at(separation), 2.0 / separation)

  require 2.01 <= separation, separation.is_finite()

  claim is_enough(stretch * 1.000001, share)

  formula = 1.0 + 4.0 / (separation - 2.0)
  stretch_is_the_formula(separation)
  prove separation - 2.0 >= 0.009
  prove 0.0 <= 4.0 / (separation - 2.0) <= 4.0 / 0.009
  prove formula <= 500.0
  prove next_up(formula) <= 1000.0
  prove 0.0 <= share <= 2.0 / 2.01
  if separation <= 1e15 { formula_is_exact(separation) } else { prove share <= 2.0 / 1e15 }
  prove formula * (1.0 - share) >= (1.0 + share) * (1.0 - 1e-10)
  geometry.product_grows(formula, stretch, 1.0 - share)
  margin_is_enough(stretch, share)
}

proof fn formula_is_exact(separation: F64) {
  spec (detour, share) = (4.0 / (separation - 2.0), 2.0 / separation)

  require 2.01 <= separation <= 1e15

  claim (1.0 + detour) * (1.0 - share) >= (1.0 + share) * (1.0 - 1e-10)
}

proof fn margin_is_enough(stretch: F64, share: F64) {
  require 1.0 <= stretch <= 1000.0,
    0.0 <= share <= 0.9951,
    stretch * (1.0 - share) >= (1.0 + share) * (1.0 - 1e-10)
  claim is_enough(stretch * 1.000001, share)
}

// A route over `part` of the whole distance is at most half a share of what the whole may take.
proof fn end_is_short(length: F64, part: F64, whole: F64, stretch: F64, share: F64) {
  require is_enough(stretch, share), 0.0 <= part <= 1e22, 1e-15 <= whole <= 1e22
  require part <= whole * (0.5 * share + 1e-14) + 1e-40, length <= stretch * part
  claim length <= (0.5 * (stretch * share) + 1e-10) * whole
}

proof fn parts_are_short(first: F64, link: F64, last: F64, whole: F64, stretch: F64, share: F64) {
  spec end = 0.5 * (stretch * share) + 1e-10

  require is_enough(stretch, share),
    1e-15 <= whole <= 1e22,
    0.0 <= first <= end * whole,
    0.0 <= last <= end * whole
  require 0.0 <= link <= whole * ((1.0 + share) * (1.0 + 1e-9)) + 1e-25

  claim 0.0 <= first + (link + last) <= stretch * whole

  middle = 1.0 + share + 2.5e-9
  geometry.addition_grows(link, middle * whole, last, end * whole)
  geometry.product_grows(2.0 * end + middle + 1e-9, stretch, whole)
}

spec fn Cover.can_keep_stretch<d>(self) -> Bool {
  opaque

  @separation >= 2.01 and is_moderate(@tree.points) and is_spread(@tree.points)
}

proof fn crossing_is_moderate<d>(
  cover: Cover<d>,
  links: [Link],
  a: Int,
  b: Int,
  crossing: Crossing,
) {
  spec gap = cover.pair(crossing.at).min_distance

  require cover.can_keep_stretch(),
    is_network(cover, links),
    cover.is_crossing(links, a, b, crossing)
  require has_point(cover, a), has_point(cover, b), cover.tree.points[a] != cover.tree.points[b]

  claim 1e-15 <= cover.between(a, b) <= 1e22
  claim 0.0 <= links[crossing.at].distance <= widened(cover.between(a, b), cover.separation)

  (at, near, far) = (crossing.at, crossing.near, crossing.far)
  crossing_is_short(cover, links, a, b, crossing)
  narrow_bounds(cover, at)
  widened_grows(gap, cover.between(a, b), cover.separation)
  between_is_symmetric(cover, near, far)
  points_are_moderate(cover.tree.points[a], cover.tree.points[b])
}

proof fn points_are_moderate<d>(p: [F64; d], q: [F64; d]) {
  require d <= 16, geometry.is_moderate(p), geometry.is_moderate(q)
  claim distance(p, q) <= 1e22

  geometry.reach_is_limited(geometry.Bounds.around(p), geometry.Bounds.around(q))
}

proof fn route_is_short<d>(cover: Cover<d>, links: [Link], a: Int, b: Int) {
  spec stretch = stretch_at(cover.separation) * 1.000001

  require cover.can_keep_stretch(),
    is_network(cover, links),
    has_point(cover, a),
    has_point(cover, b)
  decreases rank_of(cover.between(a, b))

  claim 0.0 <= cover.route(links, a, b).length(links) <= stretch * cover.between(a, b)

  (separation, whole) = (cover.separation, cover.between(a, b))
  stretch_is_enough(separation)
  if cover.tree.points[a] == cover.tree.points[b] {
    between_is_symmetric(cover, a, b)
    geometry.product_grows(whole, whole, stretch)
    return
  }

  crossing = cover.crossing(links, a, b)
  (at, near, far) = (crossing.at, crossing.near, crossing.far)
  crossing_is_short(cover, links, a, b, crossing)
  crossing_is_moderate(cover, links, a, b, crossing)
  route_is_short(cover, links, a, near)
  route_is_short(cover, links, far, b)

  (first, last) =
    (cover.route(links, a, near).length(links), cover.route(links, far, b).length(links))
  three_parts(
    first,
    links[at].distance,
    last,
    cover.between(a, near),
    cover.between(far, b),
    whole,
    stretch,
    separation,
  )
}

proof fn three_parts(
  first: F64,
  link: F64,
  last: F64,
  first_span: F64,
  last_span: F64,
  whole: F64,
  stretch: F64,
  separation: F64,
) {
  require 1.0 <= separation,
    separation.is_finite(),
    is_enough(stretch, 2.0 / separation),
    1e-15 <= whole <= 1e22
  require 0.0 <= first_span <= whole,
    first_span * separation <= whole,
    0.0 <= first <= stretch * first_span
  require 0.0 <= last_span <= whole,
    last_span * separation <= whole,
    0.0 <= last <= stretch * last_span
  require 0.0 <= link <= widened(whole, separation)
  claim 0.0 <= first + (link + last) <= stretch * whole

  is_a_share(first_span, whole, separation)
  is_a_share(last_span, whole, separation)

  // The same bound holds at both ends of the link.
  end_is_short(first, first_span, whole, stretch, 2.0 / separation)
  end_is_short(last, last_span, whole, stretch, 2.0 / separation)
  parts_are_short(first, link, last, whole, stretch, 2.0 / separation)
}

proof fn every_route_is_short<d>(cover: Cover<d>, links: [Link]) {
  spec (points, stretch) = (cover.tree.points, stretch_at(cover.separation))

  require is_network(cover, links), cover.separation >= 2.01, is_moderate(points), is_spread(points)

  claim every a, from in points {
    every b, to in points {
      any route: Route {
        route.joins(links, a, b) and route.length(links) <= stretch * 1.000001 * distance(from, to)
      }
    }
  } by {
    route_is_short(cover, links, a, b)
    prove cover.route(links, a, b).length(links) <= stretch * 1.000001 * distance(from, to)
  }
}

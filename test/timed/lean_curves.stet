// Draws sites along curves of many kinds, and checks that their lean networks are quick and right.

import allpairs { Cover }
import math { tau }
import random
import ../checks { verify_links_are_needed, verify_stretch }
import ../searches { neighbors_of, routes_from }
import ../time_limit { plan_in_time }

const point_count = 20_000

fn main() {
  var rng = random.new(1)
  for is_regular in [true, false, true, false] {
    var places = List.filled_by(point_count, at => {
      if is_regular { F64(at) / F64(point_count) } else { rng.float() }
    })

    rng.shuffle(edit places)
    check("an arc", arc(places, 0.8 + 0.2 * rng.float(), 0.0), edit rng)
    check("a ring", arc(places, 1.0, 0.0), edit rng)
    check("a warped ring", arc(places, 1.0, 0.3 * rng.float()), edit rng)
    check("two roads", roads(places, tau * rng.float(), 0.1 + rng.float()), edit rng)
  }
}

// The places are from 0 to 1.
fn arc(places: [F64], turns: F64, warp: F64) -> List<[F64; 3]> {
  places.map(place => {
    angle = tau * turns * place
    [angle.cos(), angle.sin(), warp * (2.0 * angle).sin()]
  })
}

fn roads(places: [F64], heading: F64, gap: F64) -> List<[F64; 3]> {
  places.map(place => {
    (along, across) = if place < 0.5 { (2.0 * place, 0.0) } else { (2.0 * place - 1.0, gap) }
    [along * heading.cos(), along * heading.sin(), across]
  })
}

fn check(name: Str, points: [[F64; 3]], edit rng: random.Rng) {
  (cover, stretch) = (Cover<3>.new(copy points, 1.0), 1.25 + 0.35 * rng.float())
  what = "{name} at stretch {stretch}"
  links = plan_in_time(what, 15s, cover, stretch)

  neighbors = neighbors_of(point_count, links)
  verify_links_are_needed(what, links, neighbors, stretch)
  for _ in 0..50 {
    from = rng.below(point_count)
    verify_stretch(what, points, from, routes_from(from, neighbors), stretch)
  }
}

#!/bin/sh
# Checks that a program which adds this package can prove its own claims from the laws, with nothing
# assumed about the cover. It uses six dimensions, since proved.stet stops at four. Run it from the
# package's folder.
set -eu

package=$(pwd)
work=$(mktemp -d)
trap 'rm -rf "$work"' EXIT
cd "$work"
stet new . tool empty
stet add "$package" geometry/allpairs

cat > src/main.stet <<'END'
import geometry/allpairs { Cover, distance }

fn nearby(points: [[F64; 6]]) -> Int {
  claim if succeeds { result >= allpairs.true_count(points, 1.0) }

  Cover<6>.new(points, 6.0).count_within(1.0).at_most
}

fn spacing(points: [[F64; 6]]) -> F64 {
  require points.size >= 2
  claim if succeeds { result <= distance(points[0], points[1]) }

  cover = Cover<6>.new(points, 6.0)
  (cover.closest_pair() else never).distance
}

fn first_gap(points: [[F64; 6]]) -> F64? {
  claim if succeeds and result is some(gap) {
    any a in points { any b in points { gap <= distance(a, b) } }
  }

  cover = Cover<6>.new(points, 6.0)
  if cover.pair_count() == 0 { return none }

  pair = cover.pair(0)
  if pair.left.is_empty() or pair.right.is_empty() { return none }

  proof allpairs.within_bounds(cover, 0, pair.left[0], pair.right[0])
  pair.min_distance
}

fn promised(points: [[F64; 6]], wanted: F64) -> F64 {
  claim if succeeds { result <= wanted }

  Cover<6>.new(points, allpairs.separation_for_stretch(wanted)).network().stretch
}

fn first_stop(points: [[F64; 6]], from: Int, to: Int) -> Int {
  claim if succeeds { result == from }

  Cover<6>.new(points, 1.0).lean_network(2.0, []).route(from, to).points[0]
}

fn first_to_lay(points: [[F64; 6]]) -> allpairs.Link? {
  claim if succeeds and result is some(link) { not (link.from == 0 and link.to == 1) }

  Cover<6>.new(points, 1.0).lean_network_with_bars(2.0, [(0, 1)], [(1, 0)]).new_links.first()
}

fn first_stranded(points: [[F64; 6]], barred: [(Int, Int)]) -> (Int, Int)? {
  claim if succeeds and result is some(pair) { barred.has(pair) }

  Cover<6>.new(points, 1.0).lean_draft(2.0, [], barred).stranded_pairs.first()
}

fn ask(cover: Cover<6>, radius: F64) -> Int {
  claim terminates
  claim never panics

  proof if cover.points().size >= 2 { allpairs.represented_once(cover, 0, 1) }
  _ = cover.network()
  _ = cover.closest_pair()
  _ = cover.diameter()
  cover.count_within(radius).at_most
}

// Makes each of the package's calls.
fn survey(points: [[F64; 6]], wanted: F64, radius: F64) -> Int {
  claim terminates
  claim never panics except ["deep recursion"]

  cover = Cover<6>.new(points, allpairs.separation_for_stretch(wanted))
  if cover.pair_count() > 0 { _ = cover.pair(0) }
  if points.size >= 2 { _ = distance(points[0], points[1]) }
  ask(cover, radius)
}

fn main() {
  points = [[0.0; 6], [3.0; 6]]
  Console.print("{nearby(points)} {spacing(points)} {first_gap(points) else 0.0}")
  Console.print("{ask(Cover<6>.new(points, 6.0), 1.0)} {promised(points, 1.5)}")
  Console.print("{survey(points, 1.5, 1.0)} {first_stop(points, 1, 0)}")
  Console.print("{first_to_lay(points) is none} {first_stranded(points, [(1, 0)]) is none}")
}
END

stet prove --thorough

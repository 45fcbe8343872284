// The plain way to make a cover and to answer each question from its pairs. The package has to give
// exactly these answers, in this order.

import allpairs { CountRange, Diameter, Link, distance }

pub data Bounds<d> { low: [F64; d], high: [F64; d] }

pub data Cluster<d> { members: List<Int>, bounds: Bounds<d>, halves: (Int, Int)? = none }

pub data Pair { left: Int, right: Int, gap: F64, reach: F64 }

pub data PlainCover<d> {
  points: List<[F64; d]>,
  separation: F64,
  clusters: List<Cluster<d>> = [],
  pairs: List<Pair> = [],
  repeats: List<Int> = [],
}

pub fn PlainCover.new<d>(take points: List<[F64; d]>, separation: F64) -> PlainCover<d> {
  var cover = PlainCover<d> { points, separation }
  if not cover.points.is_empty() {
    cover.pair_within(cover.add_cluster(List.filled_by(cover.points.size, index => index)))
  }

  cover
}

// Adds a cluster after all of its parts, and returns its number.
fn PlainCover.add_cluster<d>(edit self, take members: List<Int>) -> Int {
  bounds = box_of(@points, members)
  var axis = 0, halves: (Int, Int)? = none
  for other in 0..d {
    if bounds.side(other) > bounds.side(axis) { axis = other }
  }

  if bounds.side(axis) > 0.0 {
    center = bounds.center()[axis]
    cut = if bounds.low[axis] <= center < bounds.high[axis] { center } else { bounds.low[axis] }

    var middle = 0
    for slot in 0..members.size {
      if @points[members[slot]][axis] <= cut {
        members.swap(middle, slot)
        middle += 1
      }
    }

    first = @add_cluster(copy members[..middle])
    second = @add_cluster(copy members[middle..])
    members = @clusters[first].members + @clusters[second].members
    halves = (first, second)
  }

  @clusters.push(Cluster { members, bounds, halves })
  @clusters.size - 1
}

fn PlainCover.pair_within<d>(edit self, id: Int) {
  if @clusters[id].halves is some((first, second)) {
    @pair_within(first)
    @pair_between(first, second)
    @pair_within(second)
  } else if @clusters[id].members.size > 1 {
    @repeats.push(id)
  }
}

fn PlainCover.pair_between<d>(edit self, left: Int, right: Int) {
  (a, b) = (@clusters[left].bounds, @clusters[right].bounds)
  (gap, width) = (a.gap(b), max(a.width(), b.width()))
  clearance = (width + 1e-323) * (1.0 + F64(d + 8) * F64.epsilon()) * @separation

  if width == 0.0 or gap > clearance {
    @pairs.push(Pair { left, right, gap, reach: a.reach(b) })
  } else if a.width() >= b.width() {
    (first, second) = @clusters[left].halves else panic("a leaf has a width")
    @pair_between(first, right)
    @pair_between(second, right)
  } else {
    (first, second) = @clusters[right].halves else panic("a leaf has a width")
    @pair_between(left, first)
    @pair_between(left, second)
  }
}

pub fn PlainCover.links<d>(self) -> List<Link> {
  hubs = @clusters.map(cluster => {
    center = cluster.bounds.center()
    cluster.members.min_by(index => distance(@points[index], center)) else panic("it's empty")
  })

  var links = @pairs.map(pair => @link(hubs[pair.left], hubs[pair.right]))
  for leaf in @repeats {
    for index in @clusters[leaf].members {
      if index != hubs[leaf] { links.push(@link(hubs[leaf], index)) }
    }
  }

  links
}

pub fn PlainCover.closest_pair<d>(self) -> Link? {
  if @repeats.first() is some(leaf) {
    return @link(@clusters[leaf].members[0], @clusters[leaf].members[1])
  }

  @link_across(try @pairs.min_by(pair => pair.gap))
}

pub fn PlainCover.diameter<d>(self) -> Diameter? {
  if @points.size < 2 { return none }

  var far_pair = @link(0, 1), at_most = 0.0
  for pair in @pairs {
    at_most = max(at_most, pair.reach)
    link = @link_across(pair)
    if link.distance > far_pair.distance { far_pair = link }
  }

  Diameter { far_pair, at_most }
}

pub fn PlainCover.count_within<d>(self, radius: F64) -> CountRange {
  var at_least = 0, at_most = 0
  for pair in @pairs {
    represented = @clusters[pair.left].members.size * @clusters[pair.right].members.size
    if pair.reach <= radius { at_least += represented }
    if pair.gap <= radius { at_most += represented }
  }

  for leaf in @repeats {
    count = @clusters[leaf].members.size
    repeated = if radius >= 0.0 { count * (count - 1) / 2 } else { 0 }
    at_least += repeated
    at_most += repeated
  }

  CountRange { at_least, at_most }
}

fn PlainCover.link_across<d>(self, pair: Pair) -> Link {
  @link(@clusters[pair.left].members[0], @clusters[pair.right].members[0])
}

fn PlainCover.link<d>(self, a: Int, b: Int) -> Link {
  Link { from: min(a, b), to: max(a, b), distance: distance(@points[a], @points[b]) }
}

fn box_of<d>(points: [[F64; d]], members: [Int]) -> Bounds<d> {
  var low = points[members[0]], high = points[members[0]]
  for index in members {
    for axis, coordinate in points[index] {
      low[axis] = min(low[axis], coordinate)
      high[axis] = max(high[axis], coordinate)
    }
  }

  Bounds { low, high }
}

fn Bounds.side<d>(self, axis: Int) -> F64 { @high[axis] - @low[axis] }

fn Bounds.center<d>(self) -> [F64; d] { per_axis<d>(axis => @low[axis] * 0.5 + @high[axis] * 0.5) }

fn Bounds.width<d>(self) -> F64 { distance(@low, @high) }

fn Bounds.gap<d>(self, other: Bounds<d>) -> F64 {
  length<d>(axis => max(max(@low[axis] - other.high[axis], other.low[axis] - @high[axis]), 0.0))
}

fn Bounds.reach<d>(self, other: Bounds<d>) -> F64 {
  length<d>(axis => max(@high[axis] - other.low[axis], other.high[axis] - @low[axis]))
}

fn length<d>(offset_on: fn(Int) -> F64) -> F64 { distance([0.0; d], per_axis<d>(offset_on)) }

fn per_axis<d>(value_on: fn(Int) -> F64) -> [F64; d] {
  var values = [0.0; d]
  for axis in 0..d { values[axis] = value_on(axis) }
  values
}

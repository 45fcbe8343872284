// Chooses the new links of a lean network, which textbooks call the greedy spanner.
//
// There are too many pairs to rank them all. So each position waits in a queue with just its next
// partner, and skips those that its known routes rule out. That leaves a few searches for each.

import ./allpairs { Link }
import ./bars { Bars }
import ./detours { Detours }
import ./geometry { least_float }
import ./known_routes { KnownRoutes }
import ./partners { Partners }
import ./passed_over { PassedOver }
import ./positions { Positions }
import ./repeats { link_repeats }
import ./split_tree { SplitTree }
import ./turns { Turn, Turns }

// A route only depends on its ends' positions, and a pair of positions is first ranked as their
// lowest points. So all but `links` and `bars` go by positions.
pub type Planner<d> {
  stretch: F64,
  bars: read Bars,
  positions: Positions<d>,
  // The ends of each new link, in no particular order.
  pub readonly links: List<(Int, Int)>,
  detours: Detours,
  turns: Turns,
  known_routes: KnownRoutes,
  passed_over: PassedOver,
  last_decided: Link? = none,
}

// Gives every pair its turn. It only fails if points at one position are left with no route.
pub fn plan<d>(tree: SplitTree<d>, stretch: F64, existing: [Link], bars: Bars) -> Planner<d> {
  claim if succeeds { bars.allow(result.links) }

  var planner = Planner.new(tree, stretch, existing, bars)
  planner.take_turns()
  planner
}

// Links the points at each position, and leaves the pairs of positions to take their turns.
fn Planner.new<d>(tree: SplitTree<d>, stretch: F64, existing: [Link], bars: Bars) -> Planner<d> {
  links = link_repeats(tree, existing, bars)
  positions = Positions.new(tree)
  var detours = Detours.new(tree.points.size)
  for link in existing {
    (from, to) = (positions.of(link.from), positions.of(link.to))
    if from != to { detours.add(Link.between(tree.points, from, to)) }
  }

  Planner {
    stretch,
    bars,
    positions,
    links,
    detours,
    turns: Turns.new(tree.points.size),
    known_routes: KnownRoutes.new(tree.nodes.size),
    passed_over: PassedOver.new(),
  }
}

fn Planner.take_turns<d>(edit self) {
  for at in 0..@positions.all.size { @move_on(@positions.all[at], after: @positions.all[at]) }

  while @turns.next() is some(turn) and not @is_finished_by(turn.pair) {
    if not @is_settled(turn) { @decide(turn) }

    // A stand-in's turn is an extra one, and its position has already moved on.
    if not turn.is_stand_in() { @move_on(turn.position, after: turn.partner) }
  }
}

// The ranked rule: a pair gets a link if it has no route within its limit, and isn't barred.
fn Planner.decide<d>(edit self, turn: Turn) {
  @last_decided = turn.pair
  if @find_route(turn.across()) is some(length) {
    @note_route(turn.across(), length)
  } else if not @bars.has(turn.pair.from, turn.pair.to) {
    @lay_link(turn)
  } else if @stand_in_for(turn) is some(stand_in) {
    @turns.add(stand_in)
  } else {
    @pass_over(turn)
  }
}

// Once a limit overflows, any route is good enough, for that pair and all that follow.
fn Planner.is_finished_by<d>(self, pair: Link) -> Bool {
  @limit_for(pair) == F64.infinity() and @detours.join_count == @positions.all.size - 1
}

// Both of its ends may have asked for a pair, and routes have been found since they did.
fn Planner.is_settled<d>(self, turn: Turn) -> Bool {
  @last_decided == turn.pair or @partners_of(turn.position).rules_out(turn.partner)
}

fn Planner.lay_link<d>(edit self, turn: Turn) {
  @links.push((turn.pair.from, turn.pair.to))
  @detours.add(turn.across())
  @note_route(turn.across(), turn.pair.distance)
}

// Other points at a barred pair's positions may be linked instead. They wait for their own turn,
// since a pair that's equally far apart may be ranked before them.
fn Planner.stand_in_for<d>(self, turn: Turn) -> Turn? {
  (here, there) = (@positions.members(turn.position), @positions.members(turn.partner))
  (from, to) = try @bars.first_allowed(here, there)
  Turn { ..turn, pair: Link.between(@positions.tree.points, from, to) }
}

// Both ends go through their partners again from this pair, for the reason in partners.stet. The
// one whose turn it is does so anyway.
fn Planner.pass_over<d>(edit self, turn: Turn) {
  @passed_over.add(@positions, turn.pair)
  @move_on(turn.partner, after: turn.position)
}

// Gives a position its first turn after the one with that partner, in place of any that it had.
fn Planner.move_on<d>(edit self, position: Int, after: Int) {
  @turns.withdraw(position)
  var last = after
  while @partners_of(position).next_after(last) is some(partner) {
    // A pair that has its route already needn't wait, and that route may spare others a turn.
    pair = Link.between(@positions.tree.points, position, partner)
    length = @glance(pair) else {
      @turns.add(Turn { pair, position, partner })
      return
    }

    @note_route(pair, length)
    last = partner
  }
}

fn Planner.partners_of<d>(self, position: Int) -> Partners<d> {
  Partners.of(position, @positions, @known_routes, @passed_over)
}

// A route's cost is its length over the stretch. Any route will do for an overflowed limit, so
// there it costs nothing.
fn Planner.note_route<d>(edit self, pair: Link, length: F64) {
  cost = if @limit_for(pair) == F64.infinity() { 0.0 } else { length / @stretch }
  @known_routes.add(@positions, pair, cost, @detours.link_count)
}

// A barred pair is *stranded* if the finished network gives it no route within the stretch. Each
// that was passed over takes a search, so this stops at the first-ranked.
pub fn Planner.first_stranded<d>(edit self) -> (Int, Int)? {
  for at in 0..@passed_over.pairs.size {
    pair = @passed_over.pairs[at]
    if @find_route(pair) is none { return (pair.from, pair.to) }
  }

  none
}

// Returns all of the stranded pairs, in no particular order.
pub fn Planner.stranded<d>(edit self) -> List<(Int, Int)> {
  var stranded = List<(Int, Int)>()
  for at in 0..@passed_over.pairs.size {
    pair = @passed_over.pairs[at]
    if @find_route(pair) is not none { continue }

    // It had no stand-in, so every pair with a point at each of these positions is barred.
    for a in @positions.members(pair.from) {
      for b in @positions.members(pair.to) { stranded.push((a, b)) }
    }
  }

  stranded
}

// Frees the planner's memory, which a caller shouldn't hold while it builds the network.
pub fn Planner.into_links<d>(take self) -> List<(Int, Int)> { @links }

fn Planner.find_route<d>(edit self, pair: Link) -> F64? {
  @detours.find(@positions.tree.points, pair.from, pair.to, @limit_for(pair))
}

fn Planner.glance<d>(edit self, pair: Link) -> F64? {
  @detours.glance(@positions.tree.points, pair.from, pair.to, @limit_for(pair))
}

// Returns the length of the longest route that's good enough. Floats near zero are so far apart
// that rounding up to the next one could allow a route that's a third too long.
fn Planner.limit_for<d>(self, pair: Link) -> F64 {
  limit = @stretch * pair.distance
  if limit < 1e-307 and limit.ldexp(1074) > @stretch * pair.distance.ldexp(1074) {
    limit - least_float
  } else {
    limit
  }
}

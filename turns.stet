// The queue of pairs that wait for their turn, in ranked order. Each position has one turn of its
// own at a time, and there may be stand-ins besides.

import ./allpairs { Link }

// A position has asked for its pair with a partner. `pair` is those two points, unless they're
// barred and it's a *stand-in*: two other points at the same positions.
pub data Turn { pair: Link, position: Int, partner: Int }

// Returns the pair that the two positions make.
pub fn Turn.across(self) -> Link {
  Link { from: min(@position, @partner), to: max(@position, @partner), distance: @pair.distance }
}

pub fn Turn.is_stand_in(self) -> Bool { @pair != @across() }

// A turn that's withdrawn stays in the heap, so `awaited` has the partner in each position's own.
pub type Turns { heap: Heap<Turn>, awaited: List<Int?> }

pub fn Turns.new(point_count: Size) -> Turns {
  Turns { heap: Heap(), awaited: List.filled(point_count, none) }
}

// Unless it's a stand-in's, the turn replaces any that its position had.
pub fn Turns.add(edit self, turn: Turn) {
  if not turn.is_stand_in() { @awaited[turn.position] = turn.partner }
  @heap.push(turn, is_earlier)
}

pub fn Turns.withdraw(edit self, position: Int) { @awaited[position] = none }

pub fn Turns.next(edit self) -> Turn? {
  while @heap.pop(is_earlier) is some(turn) {
    if turn.is_stand_in() or @awaited[turn.position] == turn.partner { return turn }
  }

  none
}

fn is_earlier(a: Turn, b: Turn) -> Bool { a.pair.ranks_before(b.pair) }

fn own_turn(position: Int, partner: Int, distance: F64) -> Turn {
  Turn { pair: Link { from: position, to: partner, distance }, position, partner }
}

test "a position's own turn can be replaced or withdrawn, and its stand-in's still comes" {
  stand_in = Turn { pair: Link { from: 1, to: 4, distance: 3.0 }, position: 0, partner: 1 }
  var turns = Turns.new(5)
  for turn in [own_turn(0, 2, 1.0), own_turn(0, 3, 5.0), stand_in, own_turn(1, 2, 2.0)] {
    turns.add(turn)
  }

  turns.withdraw(1)
  expect turns.next() == stand_in
  expect turns.next() == own_turn(0, 3, 5.0)
  expect turns.next() is none
}

test "there are 24 turns, and no two do the same" {
  expect all_turns.size == 24 and all_turns[0] == Turn {}
  expect Set.of(all_turns.map(turn => turn.cell(Cell(1, 2, 3)))).size == 24
}

test "no turn is a mirror" {
  mirrored = each(Cell(-1, 2, 3), Cell(1, -2, 3), Cell(1, 2, -3), Cell(2, 1, 3), Cell(-1, -2, -3))
  expect all_turns.all(turn => turn.cell(Cell(1, 2, 3)) != mirrored)
}

test "directions turn as cells do" {
  direction = each(Direction.all)
  for turn in all_turns {
    expect turn.cell(origin.toward(direction)) == origin.toward(turn.direction(direction))
  }
}

test "a pose turns first, and then moves" {
  pose = Pose { turn: Turn { east: :north, north: :west }, offset: Cell(10, 20, 30) }
  expect pose.cell(Cell(3, 1, 2)) == Cell(9, 23, 32)
  expect pose.cuboid(Cuboid(origin, Cell(3, 1, 2))) == Cuboid(Cell(9, 20, 30), Cell(10, 23, 32))
}

test "a pose can be undone" {
  pose = Pose { turn: each(all_turns), offset: Cell(10, 20, 30) }
  expect pose.local_cell(pose.cell(Cell(3, 1, 2))) == Cell(3, 1, 2)
}

test "a box can be given by any two opposite corners" {
  expect Cuboid(Cell(3, 0, 5), Cell(1, 2, -5))
    == Cuboid { low: Cell(1, 0, -5), high: Cell(3, 2, 5) }
}

test "boxes that only touch don't overlap" {
  direction = each(Direction.all)
  cube = Cuboid(Cell(-1, -1, -1), Cell(1, 1, 1))
  far = origin.toward(direction, 9)
  expect cube.overlaps(Cuboid(origin.toward(direction), far))
  expect not cube.overlaps(Cuboid(origin.toward(direction, 2), far))
}

test "a step the opposite way comes back" {
  direction = each(Direction.all)
  expect origin.toward(direction).toward(direction.opposite()) == origin
}

test "a hull encloses both boxes" (a: Cuboid, b: Cuboid) {
  expect a.hull(b).encloses(a) and a.hull(b).encloses(b)
}

test "a box counts and lists its cells" {
  box = Cuboid(Cell(0, 5, -1), Cell(1, 5, 0))
  expect box.size() == Cell(2, 1, 2) and box.volume() == 4
  expect box.cells() == [Cell(0, 5, -1), Cell(0, 5, 0), Cell(1, 5, -1), Cell(1, 5, 0)]
  expect Cuboid(origin, Cell(1 << 30, 1 << 30, 1 << 30)).volume() is none
}

test "a box that's too long to measure has no volume" {
  expect Cuboid(origin, Cell(Int.max_value(), 0, 0)).volume() is none
}

test "a box at the end of the grid lists its cells" {
  last = Cell(Int.max_value(), Int.max_value(), Int.max_value())
  expect Cuboid(last, last).cells() == [last]
}

test "a small box lists each of its cells once, wherever it is" {
  starts = [Int.min_value(), -1, Int.max_value() - 1]
  low = Cell(starts[each(0..3)], starts[each(0..3)], starts[each(0..3)])
  box = Cuboid(low, low.plus(Cell(1, 1, 1)))
  cells = box.cells()
  expect box.size() == Cell(2, 2, 2) and box.volume() == 8
  expect cells.size == 8 and Set.of(cells).size == 8 and cells.all(cell => box.has(cell))
}

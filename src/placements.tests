import ./grid { Cell, origin }
import ./parts { Part }
import ./poses { Turn }
import ./samples { cube }

// One cell, with a socket to the east, and two cells beyond that kept clear.
fn door(x: Int, turn: Turn = Turn {}) -> Placement {
  part = Part { ..cube("door", [:east]), clearance: [Cuboid(Cell(1, 0, 0), Cell(2, 0, 0))] }
  place(Catalog([part]), 0, Pose { turn, offset: Cell(x, 0, 0) })
}

const about_face = Turn { east: :west, north: :south }

test "a placement has its part's boxes and sockets, turned and moved" {
  placed = door(10, about_face)
  expect placed.solid == [Cuboid(Cell(10, 0, 0), Cell(10, 0, 0))]
  expect placed.clearance == [Cuboid(Cell(8, 0, 0), Cell(9, 0, 0))]
  expect placed.sockets == [Socket { cell: Cell(10, 0, 0), facing: :west, kind: "pipe" }]
  expect placed.bounds == Cuboid(Cell(8, 0, 0), Cell(10, 0, 0))
}

test "a solid clashes with a solid or a clearance, whichever part has it" {
  x = each(-4..=4)
  expect door(0).clashes_with(door(x)) == (x.abs() <= 2)
}

test "two parts may share their clearance" { expect not door(0).clashes_with(door(3, about_face)) }

test "the bounds are as small as can be, even if they leave out the part's origin" {
  box = Cuboid(Cell(5, 5, 5), Cell(6, 7, 8))
  expect place(Catalog([Part { name: "box", solid: [box], sockets: [] }]), 0, Pose {}).bounds == box
}

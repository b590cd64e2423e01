// The ways to turn and move a part so that it stays on the grid.

import ./grid { Cell, Cuboid, Direction, origin }
import ./motions { moves_box, moves_cell, turns_direction }

// One of the 24 rotations of a cube, given by where a part's own east, north and up then point.
pub data Turn { east: Direction = :east, north: Direction = :north, up: Direction = :up }
  where is_right_handed(east, north, up)

// A left-handed set of axes would mirror the part.
fn is_right_handed(east: Direction, north: Direction, up: Direction) -> Bool {
  a = origin.toward(east)
  b = origin.toward(north)
  origin.toward(up) == Cell(a.y * b.z - a.z * b.y, a.z * b.x - a.x * b.z, a.x * b.y - a.y * b.x)
}

// The first of these leaves a part as it is.
pub const all_turns: List<Turn> = list_turns()

fn list_turns() -> List<Turn> {
  var turns = List<Turn>()
  for east in Direction.all {
    for north in Direction.all {
      for up in Direction.all {
        if is_right_handed(east, north, up) { turns.push(Turn { east, north, up }) }
      }
    }
  }

  turns
}

pub fn Turn.direction(self, local: Direction) -> Direction {
  claim turns_direction(self, local, result)

  match local {
    :east => @east
    :west => @east.opposite()
    :north => @north
    :south => @north.opposite()
    :up => @up
    :down => @up.opposite()
  }
}

pub fn Turn.cell(self, local: Cell) -> Cell {
  origin.toward(@east, local.x).toward(@north, local.y).toward(@up, local.z)
}

// A part is turned about the middle of its cell (0, 0, 0), and that cell is then put at `offset`.
pub data Pose { turn: Turn = Turn {}, offset: Cell = origin }

pub fn Pose.cell(self, local: Cell) -> Cell {
  claim moves_cell(self, local, result)

  @turn.cell(local).plus(@offset)
}

// Returns the part's own cell that this pose puts at `cell`.
internal fn Pose.local_cell(self, cell: Cell) -> Cell {
  claim every local: Cell {
    if moves_cell(self, local, cell) { local == result }
  }

  from = cell.minus(@offset)
  Cell(distance(from, @turn.east), distance(from, @turn.north), distance(from, @turn.up))
}

fn distance(cell: Cell, direction: Direction) -> Int {
  match direction {
    :east => cell.x
    :west => -cell.x
    :north => cell.y
    :south => -cell.y
    :up => cell.z
    :down => -cell.z
  }
}

pub fn Pose.cuboid(self, local: Cuboid) -> Cuboid {
  claim moves_box(self, local, result)

  Cuboid(@cell(local.low), @cell(local.high))
}

pub proof fn a_box_moves_with_its_cells(pose: Pose, box: Cuboid, cell: Cell) {
  claim pose.cuboid(box).has(pose.cell(cell)) == box.has(cell)
}

// What a pose means, in exact arithmetic. None of this runs, and it calls none of the code that
// turns and moves parts, so a slip there can't change what the claims say.

import ./grid { Cell, Cuboid, Direction }
import ./poses { Pose, Turn }

pub spec data Vector { x: Int, y: Int, z: Int }

pub spec fn vector_of(cell: Cell) -> Vector { Vector { x: cell.x, y: cell.y, z: cell.z } }

spec fn along(direction: Direction, length: Int) -> Vector {
  match direction {
    :east => Vector { x: length, y: 0, z: 0 }
    :west => Vector { x: -length, y: 0, z: 0 }
    :north => Vector { x: 0, y: length, z: 0 }
    :south => Vector { x: 0, y: -length, z: 0 }
    :up => Vector { x: 0, y: 0, z: length }
    :down => Vector { x: 0, y: 0, z: -length }
  }
}

spec fn sum(a: Vector, b: Vector) -> Vector { Vector { x: a.x + b.x, y: a.y + b.y, z: a.z + b.z } }

spec fn turned(turn: Turn, local: Vector) -> Vector {
  sum(sum(along(turn.east, local.x), along(turn.north, local.y)), along(turn.up, local.z))
}

// Returns where a part's cell is in the model.
pub spec fn moved(pose: Pose, local: Cell) -> Vector {
  sum(turned(pose.turn, vector_of(local)), vector_of(pose.offset))
}

pub spec fn moves_cell(pose: Pose, local: Cell, cell: Cell) -> Bool {
  moved(pose, local) == vector_of(cell)
}

pub spec fn turns_direction(turn: Turn, local: Direction, direction: Direction) -> Bool {
  turned(turn, along(local, 1)) == along(direction, 1)
}

pub spec fn moves_box(pose: Pose, local: Cuboid, box: Cuboid) -> Bool {
  a = moved(pose, local.low)
  b = moved(pose, local.high)
  vector_of(box.low) == Vector { x: min(a.x, b.x), y: min(a.y, b.y), z: min(a.z, b.z) }
    and vector_of(box.high) == Vector { x: max(a.x, b.x), y: max(a.y, b.y), z: max(a.z, b.z) }
}

// A pose never bends or stretches a part.
pub proof fn distances_are_kept(pose: Pose, a: Cell, b: Cell) {
  claim squared_distance(moved(pose, a), moved(pose, b))
    == squared_distance(vector_of(a), vector_of(b))

  turn_keeps_length(pose.turn, difference(vector_of(a), vector_of(b)))
  prove difference(moved(pose, a), moved(pose, b))
    == turned(pose.turn, difference(vector_of(a), vector_of(b)))
}

proof fn turn_keeps_length(turn: Turn, local: Vector) {
  claim squared_length(turned(turn, local)) == squared_length(local)
}

// Nor does it mirror one, which would change the sign of a volume.
pub proof fn handedness_is_kept(turn: Turn, a: Vector, b: Vector, c: Vector) {
  claim signed_volume(turned(turn, a), turned(turn, b), turned(turn, c)) == signed_volume(a, b, c)
}

spec fn difference(a: Vector, b: Vector) -> Vector {
  Vector { x: a.x - b.x, y: a.y - b.y, z: a.z - b.z }
}

spec fn squared_length(a: Vector) -> Int { a.x * a.x + a.y * a.y + a.z * a.z }
spec fn squared_distance(a: Vector, b: Vector) -> Int { squared_length(difference(a, b)) }

spec fn signed_volume(a: Vector, b: Vector, c: Vector) -> Int {
  a.x * (b.y * c.z - b.z * c.y) + a.y * (b.z * c.x - b.x * c.z) + a.z * (b.x * c.y - b.y * c.x)
}

// Small parts that several modules' tests share.

import ./grid { Cell, Cuboid, Direction, origin }
import ./parts { Part, Socket }

// One cell, with a required socket on each of these faces.
pub fn cube(name: Str, faces: [Direction], kind: Str = "pipe") -> Part {
  sockets = faces.map(facing => Socket { cell: origin, facing, kind })
  Part { name, solid: [Cuboid(origin, origin)], sockets }
}

// A cube three cells wide, with a required socket in the middle of each of these faces. The caps
// of two such parts' openings can share the space of a third, so they can form loops.
pub fn room(name: Str, faces: [Direction]) -> Part {
  sockets = faces.map(facing => Socket { cell: origin.toward(facing), facing, kind: "pipe" })
  Part { name, solid: [Cuboid(Cell(-1, -1, -1), Cell(1, 1, 1))], sockets }
}

pub const plug = Part { ..cube("plug", [:down]), role: :cap }

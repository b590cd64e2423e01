// Small parts that several modules' tests share.

import ./grid { Cell, Cuboid, Direction, origin }
import ./parts { Part, Socket }

// One cell, with a required socket on each of these faces.
pub fn cube(name: Str, faces: [Direction], kind: Str = "pipe") -> Part {
  sockets = faces.map(facing => Socket { cell: origin, facing, kind })
  Part { name, solid: [Cuboid(origin, origin)], sockets }
}

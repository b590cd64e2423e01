// Small parts that several modules' tests share.

import ./grid { Cell, Cuboid, Direction, origin }
import ./parts { Part, Socket }

// One cell, with a required socket on each of these faces.
pub fn cube(name: Str, faces: [Direction], kind: Str = "pipe") -> Part {
  sockets = faces.map(facing => Socket { cell: origin, facing, kind })
  Part { name, solid: [Cuboid(origin, origin)], sockets }
}

// A cube three cells wide, with a required socket in the middle of each of these faces. The caps
// of two such parts' openings can share the space of a third, so they can form loops.
pub fn room(name: Str, faces: [Direction]) -> Part {
  sockets = faces.map(facing => Socket { cell: origin.toward(facing), facing, kind: "pipe" })
  Part { name, solid: [Cuboid(Cell(-1, -1, -1), Cell(1, 1, 1))], sockets }
}

pub const plug = Part { ..cube("plug", [:down]), role: :cap }

pub const straight = cube("straight", [:east, :west])
pub const junction = room("junction", [:east, :west, :north])

// A cap that covers the cells around its own, so two can't sit on neighboring faces of one cell.
pub const dish = Part { ..plug, name: "dish", solid: [Cuboid(Cell(-1, -1, 0), Cell(1, 1, 0))] }

// A cap of one cell, whose socket is of its own name's kind.
pub fn keyed_cap(name: Str, accepts: [Text] = ["pipe"]) -> Part {
  Part { ..plug, name, sockets: [Socket { ..plug.sockets[0], kind: name, accepts }] }
}

pub fn limited(part: Part, limit: Size) -> Part { Part { ..part, limit } }

// Returns the same part under this many names.
pub fn in_colors(part: Part, count: Size) -> List<Part> {
  List.filled_by(count, at => Part { ..part, name: "{part.name} {at}" })
}

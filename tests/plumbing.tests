// The kit that the tests of edits share.

import snapkit { Cell, Cuboid, Part, Socket }
import /src/samples { plug, room }

pub const pipe = Part { ..room("pipe", [:west, :east]), stays_upright: true }
pub const elbow = Part { ..room("elbow", [:east, :north]), stays_upright: true }

pub const tee = Part {
  ..pipe,
  name: "tee",
  sockets: pipe.sockets + [Socket { ..elbow.sockets[1], accepts: ["pipe", "lid"] }],
}

pub const tank = Part {
  ..pipe,
  name: "tank",
  solid: [Cuboid(Cell(-1, -2, -1), Cell(1, 2, 1))],
  sockets: pipe.sockets[..1],
  weight: 0,
}

pub const lid = Part {
  ..plug,
  name: "lid",
  sockets: [Socket { ..plug.sockets[0], kind: "lid", accepts: ["pipe"] }],
}

pub const mast = Part { ..plug, name: "mast", solid: [Cuboid(Cell(0, 0, 0), Cell(0, 0, 4))] }
pub const flange = Part { ..plug, name: "flange", solid: [Cuboid(Cell(-2, -2, 0), Cell(2, 2, 0))] }

pub fn limited(part: Part, limit: Size) -> Part { Part { ..part, limit } }

// Returns the same part under this many names.
pub fn in_colors(part: Part, count: Size) -> List<Part> {
  List.filled_by(count, at => Part { ..part, name: "{part.name} {at}" })
}

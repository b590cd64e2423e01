// The kit that the tests of edits share.

import snapkit { Cell, Cuboid, Part, Socket }
import /src/samples { keyed_cap, plug, room }

pub const pipe = Part { ..room("pipe", [:west, :east]), stays_upright: true }
pub const elbow = Part { ..room("elbow", [:east, :north]), stays_upright: true }

pub const tee = Part {
  ..pipe,
  name: "tee",
  sockets: pipe.sockets + [Socket { ..elbow.sockets[1], accepts: ["pipe", "lid"] }],
}

pub const tank = Part {
  ..pipe,
  name: "tank",
  solid: [Cuboid(Cell(-1, -2, -1), Cell(1, 2, 1))],
  sockets: pipe.sockets[..1],
  weight: 0,
}

pub const lid = keyed_cap("lid")
pub const mast = Part { ..plug, name: "mast", solid: [Cuboid(Cell(0, 0, 0), Cell(0, 0, 4))] }
pub const flange = Part { ..plug, name: "flange", solid: [Cuboid(Cell(-2, -2, 0), Cell(2, 2, 0))] }

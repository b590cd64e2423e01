// The kit that the tests of edits share, and a bench to try them on.

import random { Rng }
import snapkit {
  Catalog, Cell, Connection, Cuboid, Growth, Model, Options, Part, Socket, SocketId, Turn,
}
import /src/samples { plug, room }

pub const pipe = Part { ..room("pipe", [:west, :east]), stays_upright: true }
pub const elbow = Part { ..room("elbow", [:east, :north]), stays_upright: true }

pub const tee = Part {
  ..pipe,
  name: "tee",
  sockets: pipe.sockets + [Socket { ..elbow.sockets[1], accepts: ["pipe", "lid"] }],
}

pub const tank = Part {
  ..pipe,
  name: "tank",
  solid: [Cuboid(Cell(-1, -2, -1), Cell(1, 2, 1))],
  sockets: pipe.sockets[..1],
  weight: 0,
}

pub const lid = Part {
  ..plug,
  name: "lid",
  sockets: [Socket { ..plug.sockets[0], kind: "lid", accepts: ["pipe"] }],
}

pub const mast = Part { ..plug, name: "mast", solid: [Cuboid(Cell(0, 0, 0), Cell(0, 0, 4))] }
pub const flange = Part { ..plug, name: "flange", solid: [Cuboid(Cell(-2, -2, 0), Cell(2, 2, 0))] }

pub fn limited(part: Part, limit: Size) -> Part { Part { ..part, limit } }

// Returns the same part under this many names.
pub fn in_colors(part: Part, count: Size) -> List<Part> {
  List.filled_by(count, at => Part { ..part, name: "{part.name} {at}" })
}

pub data Bench { growth: Growth, rng: Rng }

pub fn Bench.new(kit: [Part], seed: Int, options: Options = Options {}) -> Bench {
  var rng = random.new(seed)
  growth = Growth(Catalog(kit), kit[0].name, edit rng, options)
  Bench { growth, rng }
}

pub fn Bench.model(self) -> Model { @growth.model() }
pub fn Bench.step(edit self) -> Bool { @growth.step(edit @rng) }

// A refusal is passed on, once it's seen to have changed nothing.
pub fn Bench.attach(
  edit self,
  name: Str,
  placement: Int,
  socket: Size,
  own_socket: Int? = none,
  turn: Turn? = none,
) {
  before = @model()
  at = @growth.attach(
    SocketId { placement, socket },
    name,
    edit @rng,
    own_socket,
    turn,
  ) catch reason {
    expect @model() == before
    fail reason
  }

  expect at == before.placements.count(one => not one.is_cap)
}

pub fn Bench.remove(edit self, position: Int) -> List<Int> {
  before = @model()
  @growth.remove(position, edit @rng) catch reason {
    expect @model() == before
    fail reason
  }
}

// Changes the cap on a socket.
pub fn Bench.put(edit self, name: Str, placement: Int, socket: Size) {
  before = @model()
  @growth.change_cap(SocketId { placement, socket }, name, edit @rng) catch reason {
    expect @model() == before
    fail reason
  }
}

pub fn Bench.bill(self) -> Text {
  @model().parts_list.map(line => "{line.count} {line.name}").join(", ")
}

pub fn Bench.bodies(self) -> List<Cell> {
  @model().placements.filter(one => not one.is_cap).map(one => one.pose.offset)
}

pub fn Bench.caps(self) -> List<Cell> {
  @model().placements.filter(one => one.is_cap).map(one => one.pose.offset).sorted()
}

pub fn Bench.connects(self, a: (Int, Size), b: (Int, Size)) -> Bool {
  @model().connections.has(Connection {
    earlier: SocketId { placement: a.0, socket: a.1 },
    later: SocketId { placement: b.0, socket: b.1 },
  })
}

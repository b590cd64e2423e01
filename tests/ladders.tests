// Two rails leave a yoke side by side. A rung is one rail's cap, and is joined to the other too, so
// it can close two openings, one or none.

import snapkit { Cell, Cuboid, Direction, Part, Socket, SocketId }
import /src/samples { keyed_cap, room }
import ./bench { Bench }

// A socket in the middle of a room's face.
pub fn face(facing: Direction, accepts: [Text], is_required: Bool = true) -> Socket {
  Socket { cell: Cell(0, 0, 0).toward(facing), facing, kind: "pipe", accepts, is_required }
}

pub fn end(facing: Direction) -> Socket { face(facing, ["pipe", "plug"]) }

pub fn upright_room(name: Str, sockets: [Socket]) -> Part {
  Part { ..room(name, []), sockets, stays_upright: true }
}

// A length of rail, which has ends west and east, and then these sockets.
pub fn rail(name: Str, sides: [Socket]) -> Part {
  upright_room(name, [end(:west), end(:east)] + sides)
}

pub const yoke = Part {
  name: "yoke",
  solid: [Cuboid(Cell(1, -3, 0), Cell(1, 3, 0))],
  sockets: [-3, 3].map(y => Socket { ..end(:east), cell: Cell(1, y, 0) }),
  stays_upright: true,
}

const rung_foot = Socket { ..keyed_cap("rung").sockets[0], is_required: false }

pub const rung = Part {
  ..keyed_cap("rung"),
  solid: [Cuboid(Cell(0, 0, 0), Cell(0, 0, 2))],
  sockets: [rung_foot, Socket { ..rung_foot, cell: Cell(0, 0, 2), facing: :up }],
}

// A rung that's chosen ahead of any other cap.
pub const favored_rung = Part { ..rung, weight: 4_000_000_000 }

pub fn run_of(name: Str, count: Size) -> List<Text> { List.filled(count, "{name}") }

// Starts from the yoke, and lays the `near` parts from its socket 0, and then the `far` ones from
// its socket 1. The near rail's north side faces the far one's south side.
pub fn ladder(parts: [Part], near: [Text], far: [Text], seed: Int = 0) -> Bench {
  var bench = Bench([yoke] + parts, seed)
  for side, names in [near, far] {
    var at = SocketId { placement: 0, socket: side }
    for name in names {
      placement = bench.growth.attach(at, name, edit bench.rng, own_socket: 0)
      at = SocketId { placement, socket: 1 }
    }
  }

  bench
}

// The parts of a kit as the user describes them, and the rule for which sockets join.

import ./grid { Cell, Cuboid, Direction, origin }
import ./motions { moves_cell, turns_direction }
import ./poses { Pose }

// A place where another part may attach: the face of the solid cell `cell` that looks `facing`.
pub data Socket {
  cell: Cell,
  facing: Direction,
  kind: Text,
  accepts: List<Text>? = none,  // The kinds that may attach. If none, that's just its own kind.
  is_required: Bool = true,     // A required socket is never left open.
}

fn Socket.takes(self, kind: Str) -> Bool {
  if @accepts is some(kinds) { kinds.any(accepted => accepted == kind) } else { kind == @kind }
}

// Says whether two sockets' kinds would let them join, wherever they are.
pub fn Socket.suits(self, other: Socket) -> Bool { @takes(other.kind) and other.takes(@kind) }

// Says whether two sockets join: they face each other exactly, and each accepts the other's kind.
pub fn Socket.mates(self, other: Socket) -> Bool {
  claim result == are_mated(self, other)

  other.facing == @facing.opposite() and other.cell == @cell_ahead() and @suits(other)
}

pub fn Socket.cell_ahead(self) -> Cell { @cell.toward(@facing) }

pub fn Socket.posed(self, pose: Pose) -> Socket {
  claim moves_socket(pose, self, result)
  claim result.cell == pose.cell(@cell)
  claim every ahead: Cell {
    if pose.cell(ahead) returns posed_ahead {
      looks_at(result, posed_ahead) == looks_at(self, ahead)
    }
  }

  Socket { ..self, cell: pose.cell(@cell), facing: pose.turn.direction(@facing) }
}

pub spec fn moves_socket(pose: Pose, local: Socket, socket: Socket) -> Bool {
  moves_cell(pose, local.cell, socket.cell)
    and turns_direction(pose.turn, local.facing, socket.facing)
    and socket.kind == local.kind
    and socket.accepts == local.accepts
    and socket.is_required == local.is_required
}

pub spec fn are_mated(a: Socket, b: Socket) -> Bool {
  looks_at(a, b.cell) and looks_at(b, a.cell) and allows(a, b) and allows(b, a)
}

spec fn looks_at(socket: Socket, cell: Cell) -> Bool {
  x = cell.x - socket.cell.x
  y = cell.y - socket.cell.y
  z = cell.z - socket.cell.z
  match socket.facing {
    :east => x == 1 and y == 0 and z == 0
    :west => x == -1 and y == 0 and z == 0
    :north => x == 0 and y == 1 and z == 0
    :south => x == 0 and y == -1 and z == 0
    :up => x == 0 and y == 0 and z == 1
    :down => x == 0 and y == 0 and z == -1
  }
}

spec fn allows(socket: Socket, other: Socket) -> Bool {
  match socket.accepts {
    some(kinds) => any kind in kinds { kind == other.kind }
    none => socket.kind == other.kind
  }
}

// A body extends the model, and stays unless a removal takes it. A cap closes an opening, until a
// body takes its place or it's changed or exchanged for another.
pub table Role | is_body: Bool | is_cap: Bool {
  body         | true          | false
  cap          | false         | true
  body_or_cap  | true          | true
}

pub data Part {
  name: Text,
  solid: List<Cuboid>,
  sockets: List<Socket>,
  clearance: List<Cuboid> = [],  // Space that no other part's solid may enter.
  role: Role = :body,
  limit: Size? = none,          // The most that one model may have, counting those used as caps.
  weight: u32 = 1,              // How often it's tried first. With 0, growth never chooses it.
  stays_upright: Bool = false,  // If so, it's only turned about the vertical.
}

// Says whether one of the part's sockets is of a kind that could join this one.
internal fn Part.suits(self, socket: Socket) -> Bool { @sockets.any(own => own.suits(socket)) }

// Keeps every sum of coordinates within an Int, in any model that fits in memory.
const max_coordinate = 1_000_000_000

// What can be wrong with a part. A number is a position in its `sockets`.
pub type Flaw =
  | repeated_name
  | no_solid
  | too_large
  | socket_off_surface(Size)
  | repeated_socket(Size)
  | cap_without_socket
  | cap_needs_capping

Flaw is Shown {
  fn text(self) -> Text {
    match self {
      :repeated_name => "an earlier part has the same name"
      :no_solid => "it has no solid box"
      :too_large => "a box is more than {max_coordinate.with_commas()} cells from its origin"
      :socket_off_surface(at) => "socket {at} doesn't face out of a solid cell"
      :repeated_socket(at) => "socket {at} is on the same face as an earlier one"
      :cap_without_socket => "a cap needs a socket"
      :cap_needs_capping => "a cap can have only one required socket"
    }
  }
}

// Returns the first thing that's wrong with this part, taken by itself.
pub fn find_flaw(part: Part) -> Flaw? {
  claim if result is none { has_sockets_on_solid(part) }

  if part.solid.is_empty() { return :no_solid }
  if not part.solid.all(is_in_range) or not part.clearance.all(is_in_range) { return :too_large }

  var faces = Set<(Cell, Direction)>()
  for at, socket in part.sockets {
    if not is_solid(part, socket.cell) or is_solid(part, socket.cell_ahead()) {
      return :socket_off_surface(at)
    }

    if not faces.add((socket.cell, socket.facing)) { return :repeated_socket(at) }
  }

  if part.role.is_cap {
    if part.sockets.is_empty() { return :cap_without_socket }
    if part.sockets.count(socket => socket.is_required) > 1 { return :cap_needs_capping }
  }

  none
}

pub spec fn has_sockets_on_solid(part: Part) -> Bool {
  every socket in part.sockets {
    any box in part.solid { box.has(socket.cell) }
  }
}

fn is_solid(part: Part, cell: Cell) -> Bool { part.solid.any(box => box.has(cell)) }

fn is_in_range(box: Cuboid) -> Bool {
  far = max_coordinate
  Cuboid(Cell(-far, -far, -far), Cell(far, far, far)).encloses(box)
}

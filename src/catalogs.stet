// A checked kit of parts, and the ways that each can attach to a socket.

import random
import ./grid { Cell, Cuboid, origin }
import ./parts { Flaw, Part, Socket, are_mated, find_flaw, has_sockets_on_solid, moves_socket }
import ./poses { Pose, Turn, all_turns }
import ./sockets_by_cell { SocketsByCell }

// A part is known everywhere by its position in `parts`.
pub type Catalog {
  pub readonly parts: List<Part>,
  turns: List<List<Turn>>,
  shapes: List<Shape>,
  needs: List<List<Need>>,
  by_cell: List<SocketsByCell<Size>>,  // The positions of each part's sockets.
}
  claim @by_cell.size == @parts.size
    and every at, part in @parts { files_all(@by_cell[at], part.sockets) }
  claim every part in @parts { has_sockets_on_solid(part) }
  claim @turns.size == @parts.size and every at, part in @parts {
    every turn in @turns[at] { may_turn(part, turn) }
  }

// Parts have the same shape if they differ only in name, limit and a weight above 0, as a part's
// colors do.
pub data Shape { first_part: Size }

// Any cap of a shape will do in place of another, so they're counted as one pool, and the first
// stands in for them all. A part that may be wanted as the body is a pool by itself.
pub data Pool { stand_in: Size }

// Those of a part's required sockets that just these pools suit.
internal data Need { pools: List<Pool>, sockets: List<Socket> }

pub data InvalidPart { name: Text, flaw: Flaw }

InvalidPart is Shown {
  fn text(self) -> Text { "part \"{@name}\": {@flaw}" }
}

pub fn Catalog.new(take kit: List<Part>) -> Catalog fails InvalidPart uses nothing {
  claim if succeeds { result.parts == old kit }
  claim terminates

  var names = Set<Text>()
  for part in kit {
    if not names.add(part.name) { fail InvalidPart { name: part.name, flaw: :repeated_name } }
    if find_flaw(part) is some(flaw) { fail InvalidPart { name: part.name, flaw } }
  }

  turns = kit.map(distinct_turns)
  by_cell = kit.map(sockets_by_cell)
  var catalog = Catalog { turns, shapes: shapes_of(kit), needs: [], by_cell, parts: kit }
  pools = catalog.pools()
  catalog.needs = catalog.parts.map(part => needs_of(part, catalog.parts, pools))
  catalog
}

fn shapes_of(kit: [Part]) -> List<Shape> {
  var shapes = Map<Part, Shape>()
  List.filled_by(kit.size, at => {
    plain = Part { ..copy kit[at], name: "", limit: none, weight: min(kit[at].weight, 1) }
    shapes.get_or_insert(plain, Shape { first_part: at })
  })
}

internal fn Catalog.shape_of(self, part: Size) -> Shape { @shapes[part] }

internal fn Catalog.pool_of(self, part: Size) -> Pool {
  Pool { stand_in: if @parts[part].role == :cap { @shapes[part].first_part } else { part } }
}

// Returns the pools of the parts that can be added as caps.
internal fn Catalog.pools(self) -> List<Pool> {
  @caps().filter(part => @pool_of(part).stand_in == part).map(stand_in => Pool { stand_in })
}

fn sockets_by_cell(part: Part) -> SocketsByCell<Size> {
  claim files_all(result, part.sockets)

  var by_cell = SocketsByCell<Size>()
  by_cell.file(part.sockets, at => at)
  by_cell
}

spec fn files_all(by_cell: SocketsByCell<Size>, sockets: [Socket]) -> Bool {
  every at, socket in sockets { by_cell.has(socket.cell, at) }
}

// Returns the positions of a part's sockets that are on one of its own cells.
internal fn Catalog.sockets_on(self, part: Size, cell: Cell) -> [Size] {
  require part < @parts.size

  claim every at, socket in @parts[part].sockets { socket.cell != cell or result.has(at) }

  @by_cell[part].on(cell)
}

fn needs_of(part: Part, kit: [Part], pools: [Pool]) -> List<Need> {
  part.sockets
    .filter(socket => socket.is_required)
    .group_by(socket => pools.filter(pool => kit[pool.stand_in].suits(socket)))
    .map((suited, sockets) => Need { pools: suited, sockets })
}

// Returns a part's required sockets, grouped by the caps that suit them.
internal fn Catalog.needs_of(self, part: Size) -> [Need] { @needs[part] }

// Returns the position of the part that has this name.
pub fn Catalog.find(self, name: Str) -> Size? { @parts.find_where(part => part.name == name) }

// Returns the positions of the parts that can be added as caps.
pub fn Catalog.caps(self) -> List<Size> {
  claim every at: Size {
    result.has(at) == (@parts.get(at) is some(part) and part.role != :body and part.weight > 0)
  }

  var found = List<Size>()
  for at, part in @parts {
    if part.role.is_cap and part.weight > 0 { found.push(at) }
  }

  found
}

// Returns the positions of the wanted parts in a random order, where each one's chance of coming
// next is in proportion to its weight.
pub fn Catalog.draw(self, edit rng: random.Rng, is_wanted: pure fn(Part) -> Bool) -> List<Size> {
  claim every at in result {
    @parts.get(at) is some(part) and part.weight > 0 and is_wanted(part)
  }

  // Each part arrives after an exponential wait, at a rate of its weight.
  var arrivals = List<(F64, Size)>()
  for at, part in @parts {
    if part.weight > 0 and is_wanted(part) {
      arrivals.push((-(1.0 - rng.float()).ln() / F64(part.weight), at))
    }
  }

  arrivals.sort_by(((wait, _)) => wait)
  arrivals.map(((_, at)) => at)
}

// Returns each different way to pose a part so that one of its sockets joins `target`.
pub fn Catalog.poses_at(self, part: Size, target: Socket) -> List<Pose> {
  require part < @parts.size

  claim every pose in result {
    any socket in @parts[part].sockets { brings_to(pose, socket, target) }
  }

  claim every pose in result { may_turn(@parts[part], pose.turn) }

  var found = List<Pose>()
  for socket in @parts[part].sockets {
    if not socket.suits(target) { continue }
    for turn in @turns[part] {
      if facing_pose(socket, turn, target) is some(pose) { found.push(pose) }
    }
  }

  found
}

// The same, but only by the part's socket `own` and in this `turn`, where those are given.
pub fn Catalog.poses_as_asked(
  self,
  part: Size,
  target: Socket,
  own: Int?,
  turn: Turn?,
) -> List<Pose> {
  require part < @parts.size

  claim every pose in result {
    any at, socket in @parts[part].sockets {
      (own is none or own == at) and brings_to(pose, socket, target)
    }
  }

  claim every pose in result {
    may_turn(@parts[part], pose.turn) and (turn is none or turn == pose.turn)
  }

  if own is none and turn is none { return @poses_at(part, target) }

  // A turn that looks like another still numbers the sockets differently, so none is left out.
  turns = all_turns.filter(one => not tips(@parts[part], one) and (turn is none or turn == one))
  var found = List<Pose>()
  for at, socket in @parts[part].sockets {
    if (own is not none and own != at) or not socket.suits(target) { continue }
    for one in turns {
      if facing_pose(socket, one, target) is some(pose) { found.push(pose) }
    }
  }

  found
}

// Returns the pose in which a part's socket faces `target`, if it can in this turn.
fn facing_pose(socket: Socket, turn: Turn, target: Socket) -> Pose? {
  claim if result is some(pose) { pose.turn == turn }
  claim if result is some(pose) and socket.suits(target) { brings_to(pose, socket, target) }

  if turn.direction(socket.facing) != target.facing.opposite() { return none }
  Pose { turn, offset: target.cell_ahead().minus(turn.cell(socket.cell)) }
}

// Says that a pose puts a part's socket where it joins `target`.
pub spec fn brings_to(pose: Pose, local: Socket, target: Socket) -> Bool {
  every socket: Socket {
    if moves_socket(pose, local, socket) { are_mated(socket, target) }
  }
}

pub spec fn may_turn(part: Part, turn: Turn) -> Bool { not part.stays_upright or turn.up == :up }

fn tips(part: Part, turn: Turn) -> Bool { part.stays_upright and turn.up != :up }

// A symmetric part looks the same after several turns, and a search need only try one of those.
fn distinct_turns(part: Part) -> List<Turn> {
  claim every turn in result { may_turn(part, turn) }

  var turns = List<Turn>(), seen = Set<Outline>()
  for turn in all_turns {
    if tips(part, turn) { continue }
    if seen.add(outline(part, turn)) { turns.push(turn) }
  }

  turns
}

// A turned part, in a standard place and with its lists in a standard order.
data Outline { solid: List<Cuboid>, clearance: List<Cuboid>, sockets: List<Socket> }

fn outline(part: Part, turn: Turn) -> Outline {
  corners = part.solid.map(box => Pose { turn }.cuboid(box).low)
  corner = corners.min() else panic("a checked part has a solid box")
  pose = Pose { turn, offset: origin.minus(corner) }
  sockets = part.sockets.map(socket => socket.posed(pose))
  Outline {
    solid: part.solid.map(box => pose.cuboid(box)).sorted(),
    clearance: part.clearance.map(box => pose.cuboid(box)).sorted(),
    sockets: sockets.sorted_by(socket => (socket.cell, Int(socket.facing))),
  }
}

// The spec's rules, worked out cell by cell from a kit and a list of poses. This uses the package's
// types, and none of its functions.

import snapkit { Cell, Connection, Cuboid, Direction, Model, Part, Placement, Pose, SocketId, Turn }

pub type Point = (Int, Int, Int)

pub data Port { inside: Point, outside: Point, kind: Text, accepts: List<Text>, is_required: Bool }
pub data Piece { part: Int, solid: Set<Point>, clear: Set<Point>, ports: List<Port> }

fn vector(direction: Direction) -> Point {
  match direction {
    :east => (1, 0, 0)
    :west => (-1, 0, 0)
    :north => (0, 1, 0)
    :south => (0, -1, 0)
    :up => (0, 0, 1)
    :down => (0, 0, -1)
  }
}

fn moved(pose: Pose, x: Int, y: Int, z: Int) -> Point {
  (a, b, c) = (vector(pose.turn.east), vector(pose.turn.north), vector(pose.turn.up))
  (
    pose.offset.x + a.0 * x + b.0 * y + c.0 * z,
    pose.offset.y + a.1 * x + b.1 * y + c.1 * z,
    pose.offset.z + a.2 * x + b.2 * y + c.2 * z,
  )
}

pub fn points(boxes: [Cuboid], pose: Pose) -> Set<Point> {
  var found = Set<Point>()
  for box in boxes {
    for x in box.low.x..=box.high.x {
      for y in box.low.y..=box.high.y {
        for z in box.low.z..=box.high.z { found.add(moved(pose, x, y, z)) }
      }
    }
  }

  found
}

pub fn piece(kit: [Part], part: Int, pose: Pose) -> Piece {
  ports = kit[part].sockets.map(socket => {
    Cell { x, y, z } = socket.cell
    out = vector(socket.facing)
    Port {
      inside: moved(pose, x, y, z),
      outside: moved(pose, x + out.0, y + out.1, z + out.2),
      kind: socket.kind,
      accepts: socket.accepts else [socket.kind],
      is_required: socket.is_required,
    }
  })

  Piece {
    part,
    solid: points(kit[part].solid, pose),
    clear: points(kit[part].clearance, pose),
    ports,
  }
}

pub fn collide(a: Piece, b: Piece) -> Bool {
  a.solid.has_any(b.solid) or a.solid.has_any(b.clear) or b.solid.has_any(a.clear)
}

pub fn snap(a: Port, b: Port) -> Bool {
  a.outside == b.inside
    and b.outside == a.inside
    and a.accepts.has(b.kind)
    and b.accepts.has(a.kind)
}

pub fn is_joined(port: Port, pieces: [Piece]) -> Bool {
  pieces.any(other => other.ports.any(mate => snap(port, mate)))
}

pub fn openings(pieces: [Piece]) -> List<Port> {
  pieces.flat_map(one => one.ports.filter(port => port.is_required and not is_joined(port, pieces)))
}

pub fn turns() -> List<Turn> {
  var found = List<Turn>()
  for east in Direction.all {
    for north in Direction.all {
      (a, b) = (vector(east), vector(north))
      normal = (a.1 * b.2 - a.2 * b.1, a.2 * b.0 - a.0 * b.2, a.0 * b.1 - a.1 * b.0)
      top = Direction.all.first_where(direction => vector(direction) == normal) else continue
      found.push(Turn { east, north, up: top })
    }
  }

  found
}

// Returns every way for a body, or else a cap, to join a port.
fn attachments(kit: [Part], port: Port, as_cap: Bool) -> List<Piece> {
  var found = List<Piece>()
  for at, part in kit {
    if part.weight == 0 or part.role == (if as_cap { :body } else { :cap }) { continue }
    for candidate in ways_to_join(kit, at, port) { found.push_unique(candidate) }
  }

  found
}

// Returns every way for a part to join a port, by its port `own` and in the turn `asked`, if given.
pub fn ways_to_join(
  kit: [Part],
  part: Int,
  port: Port,
  own: Int? = none,
  asked: Turn? = none,
) -> List<Piece> {
  var found = List<Piece>()
  for turn in turns() {
    if (kit[part].stays_upright and turn.up != :up) or (asked else turn) != turn { continue }
    for at, local in piece(kit, part, Pose { turn }).ports {
      (from, to) = (local.inside, port.outside)
      offset = Cell { x: to.0 - from.0, y: to.1 - from.1, z: to.2 - from.2 }
      candidate = piece(kit, part, Pose { turn, offset })
      if (own else at) == at and snap(port, candidate.ports[at]) { found.push(candidate) }
    }
  }

  found
}

pub fn has_place(kit: [Part], pieces: [Piece], new: Piece) -> Bool {
  if pieces.any(other => collide(new, other)) { return false }
  limit = kit[new.part].limit else return true
  pieces.count(other => other.part == new.part) < limit
}

// Says whether a piece can be added, and all the openings then capped.
pub fn can_finish(kit: [Part], pieces: [Piece], new: Piece) -> Bool {
  has_place(kit, pieces, new) and can_close(kit, pieces + [new], avoiding: [])
}

pub fn can_close(kit: [Part], pieces: [Piece], avoiding: [Piece]) -> Bool {
  open = openings(pieces)
  port = open.first() else return true
  attachments(kit, port, as_cap: true).any(cap => {
    is_own_cap(cap, port, others: open[1..])
      and has_place(kit, pieces, cap)
      and not avoiding.any(other => collide(cap, other))
      and can_close(kit, pieces + [cap], avoiding)
  })
}

// A new cap attaches by its required port, if it has one, and serves just one opening.
pub fn is_own_cap(cap: Piece, port: Port, others: [Port]) -> Bool {
  cap.ports.all(own => not own.is_required or snap(own, port))
    and not others.any(other => is_joined(other, [cap]))
}

// Says whether any body could be added, once the caps in its way are taken off and any of the
// others are exchanged.
pub fn can_grow(kit: [Part], bodies: [Piece], caps: [Piece]) -> Bool {
  ports = bodies.flat_map(body => body.ports.filter(port => not is_joined(port, bodies)))
  ports.any(
    port => attachments(kit, port, as_cap: false).any(new => can_admit(kit, bodies, caps, new))
  )
}

pub fn can_admit(kit: [Part], bodies: [Piece], caps: [Piece], new: Piece) -> Bool {
  has_place(kit, bodies, new)
    and can_exchange(kit, bodies + [new], caps.filter(cap => not collide(cap, new)), gone: [])
}

// Tries keeping and exchanging each of the caps. No exchange has to be found that's part of a chain
// or that makes room, so a cap that's gone keeps its space, and isn't in stock as a replacement.
pub fn can_exchange(kit: [Part], pieces: [Piece], caps: [Piece], gone: [Piece]) -> Bool {
  cap = caps.first()
    else return pieces.all(
      one => pieces.count(other => other.part == one.part) <= (kit[one.part].limit else pieces.size)
    ) and can_close(kit, pieces, avoiding: gone)

  if can_exchange(kit, pieces + [cap], caps[1..], gone) { return true }
  kit[cap.part].limit is not none and can_replace(kit, pieces, cap, caps[1..], gone)
}

// Tries each way to close what the `former` cap did, and then goes on to the other caps.
fn can_replace(kit: [Part], pieces: [Piece], former: Piece, caps: [Piece], gone: [Piece]) -> Bool {
  open = openings(pieces + caps)
  port = open.first_where(one => is_joined(one, [former]))
    else return can_exchange(kit, pieces, caps, gone + [former])

  attachments(kit, port, as_cap: true).any(cap => {
    cap.part != former.part
      and is_own_cap(cap, port, others: open.filter(other => other != port))
      and has_place(kit, pieces + caps + gone, cap)
      and can_replace(kit, pieces + [cap], former, caps, gone)
  })
}

// Says whether a cap closes nothing among the `others`, or one opening that another part could
// take.
pub fn can_give_way(kit: [Part], cap: Piece, others: [Piece]) -> Bool {
  closed = openings(others).filter(port => is_joined(port, [cap]))
  [port] = closed else return closed.is_empty()
  attachments(kit, port, as_cap: true).any(new => {
    new.part != cap.part and is_own_cap(new, port, others: []) and has_place(kit, others, new)
  })
}

fn touches(one: Piece, others: [Piece]) -> Bool { one.ports.any(port => is_joined(port, others)) }

// Returns the positions of the bodies that stay when one is removed, in their new order.
pub fn survivors(bodies: [Piece], removed: Int) -> List<Int> {
  var listed: List<Int> = [0]
  loop {
    next = List.filled_by(bodies.size, at => at).find_where(at => {
      at != removed and not listed.has(at) and touches(bodies[at], listed.map(one => bodies[one]))
    }) else return listed

    listed.push(next)
  }
}

pub fn cap_stays(cap: Piece, bodies: [Piece]) -> Bool {
  touches(cap, bodies)
    and not cap.ports.any(port => port.is_required and not is_joined(port, bodies))
}

// Says whether a cap that closes no opening has gone, though the bodies could have been finished
// with it on, by exchanging others or not. The caps `before` are those that no body is in the way
// of.
pub fn takes_needless_cap(kit: [Part], bodies: [Piece], before: [Piece], after: [Piece]) -> Bool {
  open = openings(bodies)
  working = before.filter(cap => open.any(port => is_joined(port, [cap])))
  idle = before.filter(cap => not working.has(cap))
  kept = idle.filter(cap => after.has(cap))
  idle.any(cap => not kept.has(cap) and can_exchange(kit, bodies + kept + [cap], working, gone: []))
}

pub fn pieces_of(kit: [Part], model: Model) -> List<Piece> {
  model.placements.map(one => piece(kit, one.part, one.pose))
}

// The `attached` bodies were put on by hand, so they need no weight.
pub fn expect_finished(kit: [Part], model: Model, attached: [Placement] = []) {
  pieces = pieces_of(kit, model)
  expect openings(pieces).is_empty()

  var joints = Set<Connection>()
  for at, one in pieces {
    placement = model.placements[at]
    part = kit[one.part]
    expect points(placement.solid, Pose {}) == one.solid and placement.name == part.name
    expect points(placement.clearance, Pose {}) == one.clear
    expect if at == 0 {
      not placement.is_cap
    } else {
      part.role != (if placement.is_cap { :body } else { :cap })
    }

    expect not part.stays_upright or placement.pose.turn.up == :up
    expect at == 0 or part.weight > 0 or attached.has(placement)
    expect at == 0 or one.ports.any(port => is_joined(port, pieces[..at]))

    for before, other in pieces[..at] {
      expect not collide(one, other)
      for i, a in other.ports {
        for j, b in one.ports {
          earlier = SocketId { placement: before, socket: i }
          if snap(a, b) {
            joints.add(Connection { earlier, later: SocketId { placement: at, socket: j } })
          }
        }
      }
    }
  }

  expect Set.of(model.connections) == joints and model.connections.size == joints.size

  var lines = List<(Text, Int)>()
  for at, part in kit {
    count = pieces.count(one => one.part == at)
    if part.limit is some(limit) { expect count <= limit }
    if count > 0 { lines.push((part.name, count)) }
  }

  expect model.parts_list.map(line => (line.name, line.count)) == lines
}

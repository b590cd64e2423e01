// Grows models from random kits, and has the inspector judge them.

import random { Rng }
import snapkit {
  Catalog, Cell, Connection, Cuboid, Direction, Growth, Model, Options, Order, Part, Placement,
  Pose, Role, Socket, SocketId,
}
import /src/samples { plug, room }
import ./inspector {
  Piece, can_finish, can_grow, collide, is_joined, openings, piece, points, snap,
}

fn random_cell(edit rng: Rng, reach: Int) -> Cell {
  Cell(rng.between(-reach, reach), rng.between(-reach, reach), rng.between(-reach, reach))
}

fn random_socket(edit rng: Rng, solid: [Cuboid], facing: Direction) -> Socket {
  var cell = rng.choice(solid[0].cells()) else panic("a box has a cell")
  while solid.any(box => box.has(cell.toward(facing))) { cell = cell.toward(facing) }
  Socket {
    cell,
    facing,
    kind: if rng.chance(0.85) { "a" } else { "b" },
    accepts: if rng.chance(0.7) { ["a", "b"] } else { none },
    is_required: rng.chance(0.6),
  }
}

fn random_part(edit rng: Rng, name: Str, role: Role, max_sockets: Int) -> Part {
  reach = rng.below(2)
  solid =
    List.filled_by(rng.between(1, 2), _ => Cuboid(Cell(0, 0, 0), random_cell(edit rng, reach)))
  faces = rng.sample(Direction.all, rng.between(1, max_sockets))
  var sockets = faces.map(facing => random_socket(edit rng, solid, facing))
  if role != :body {
    for edit spare in sockets[1..] { spare.is_required = false }
  }

  clear = Cuboid(random_cell(edit rng, 1), random_cell(edit rng, 2))
  Part {
    name,
    solid,
    sockets,
    role,
    clearance: if rng.chance(0.3) { [clear] } else { [] },
    limit: if rng.chance(0.5) { rng.below(8) } else { none },
    weight: u32(rng.below(9)),
    stays_upright: rng.chance(0.2),
  }
}

pub fn random_kit(edit rng: Rng, cap_sockets: Int) -> List<Part> {
  roles: List<Role> = [:body, :body, :body, :body_or_cap, :cap, :cap]
  List.filled_by(
    roles.size,
    at => random_part(
      edit rng,
      "part {at}",
      roles[at],
      if roles[at] == :body { 4 } else { cap_sockets },
    ),
  )
}

pub fn pieces_of(kit: [Part], model: Model) -> List<Piece> {
  model.placements.map(one => piece(kit, one.part, one.pose))
}

// The `attached` bodies were put on by hand, so they need no weight.
pub fn expect_finished(kit: [Part], model: Model, attached: [Placement] = []) {
  pieces = pieces_of(kit, model)
  expect openings(pieces).is_empty()

  var joints = Set<Connection>()
  for at, one in pieces {
    placement = model.placements[at]
    part = kit[one.part]
    expect points(placement.solid, Pose {}) == one.solid and placement.name == part.name
    expect points(placement.clearance, Pose {}) == one.clear
    expect if at == 0 {
      not placement.is_cap
    } else {
      part.role != (if placement.is_cap { :body } else { :cap })
    }

    expect not part.stays_upright or placement.pose.turn.up == :up
    expect at == 0 or part.weight > 0 or attached.has(placement)
    expect at == 0 or one.ports.any(port => is_joined(port, pieces[..at]))

    for before, other in pieces[..at] {
      expect not collide(one, other)
      for i, a in other.ports {
        for j, b in one.ports {
          earlier = SocketId { placement: before, socket: i }
          if snap(a, b) {
            joints.add(Connection { earlier, later: SocketId { placement: at, socket: j } })
          }
        }
      }
    }
  }

  expect Set.of(model.connections) == joints and model.connections.size == joints.size

  var lines = List<(Text, Int)>()
  for at, part in kit {
    count = pieces.count(one => one.part == at)
    if part.limit is some(limit) { expect count <= limit }
    if count > 0 { lines.push((part.name, count)) }
  }

  expect model.parts_list.map(line => (line.name, line.count)) == lines
}

test "a model is finished after every step" {
  var steps = 0, with_loops = 0
  for seed in 0..300 {
    var rng = random.new(seed)
    kit = random_kit(edit rng, cap_sockets: 3)
    options = Options { order: Order.all[seed % 3] }
    catalog = Catalog(kit)
    var growth = Growth(catalog, "part 0", edit rng, options) catch reason {
      expect reason == if kit[0].limit == 0 { :over_quota } else { :uncappable }
      continue
    }

    expect_finished(kit, growth.model())
    for _ in 0..25 {
      if not growth.step(edit rng) { break }
      expect_finished(kit, growth.model())
      steps += 1
    }

    model = growth.model()
    if model.connections.size >= model.placements.size { with_loops += 1 }
  }

  expect steps > 3000 and with_loops > 30
}

test "a model starts, and goes on growing, just when trying everything says that it can" {
  var ended_early = 0
  for seed in 0..100 {
    var rng = random.new(seed)
    var kit = random_kit(edit rng, cap_sockets: 1)
    for edit part in kit { part.limit = rng.between(1, 3) }
    can_start = can_finish(kit, [], piece(kit, 0, Pose {}))
    catalog = Catalog(kit)
    var growth = Growth(catalog, "part 0", edit rng) catch reason {
      expect reason == :uncappable and not can_start
      continue
    }

    expect can_start
    while growth.step(edit rng) {}
    model = growth.model()
    pieces = pieces_of(kit, model)
    bodies = model.placements.count(one => not one.is_cap)
    expect_finished(kit, model)
    expect not can_grow(kit, pieces[..bodies], pieces[bodies..])
    if bodies < kit[..4].sum(part => part.limit else 0) { ended_early += 1 }
  }

  expect ended_early > 30
}

test "growth only ends when it must, with spare sockets on caps, large parts and any order" (
  seed: Int,
  order: Order,
) {
  var rng = random.new(seed)
  var kit = random_kit(edit rng, cap_sockets: 3)
  for edit part in kit {
    part.limit = rng.between(1, 3)
    if rng.chance(0.3) {
      part.clearance.push(Cuboid(Cell(20, 20, 20), Cell(20, 20, 20)))
    }
  }

  can_start = can_finish(kit, [], piece(kit, 0, Pose {}))
  catalog = Catalog(kit)
  options = Options { order, max_dead_ends: 1_000_000 }
  var growth = Growth(catalog, "part 0", edit rng, options) catch reason {
    expect reason == :uncappable and not can_start
    return
  }

  while growth.step(edit rng) {}
  model = growth.model()
  pieces = pieces_of(kit, model)
  bodies = model.placements.count(one => not one.is_cap)
  expect_finished(kit, model)
  expect can_start and not can_grow(kit, pieces[..bodies], pieces[bodies..])
}

// The seed is generated, so `stet test --for` keeps finding new kits.
test "a step adds one body or changes nothing, from any part and with any options" (
  seed: Int,
  order: Order,
) {
  var rng = random.new(seed)
  kit = random_kit(edit rng, cap_sockets: 3)
  first = rng.below(kit.size)
  options = Options { order, max_dead_ends: rng.below(3) }
  catalog = Catalog(kit)
  var growth = Growth(catalog, kit[first].name, edit rng, options) catch reason {
    expect reason != :unknown_part and (reason == :over_quota) == (kit[first].limit == 0)
    return
  }

  var before = growth.model()
  expect before.placements[0].part == first
  for bodies in 1..=12 {
    has_grown = growth.step(edit rng)
    model = growth.model()
    if not has_grown {
      expect model == before
      return
    }

    expect model.placements[..bodies] == before.placements[..bodies]
    expect model.placements.count(one => not one.is_cap) == bodies + 1
    expect_finished(kit, model)
    before = model
  }
}

// A body's socket takes the bodies' own kind, and some of the caps'.
pub fn scarce_kit(edit rng: Rng) -> List<Part> {
  kinds: List<Text> = ["x", "y", "z"]
  var kit = random_kit(edit rng, cap_sockets: 2)
  for at, edit part in kit {
    part.limit = rng.between(1, 3)
    part.weight = u32(rng.between(1, 9))
    if rng.chance(0.7) { part.clearance.clear() }
    for edit socket in part.sockets {
      socket.kind = if at < 3 { "a" } else { kinds[at - 3] }
      socket.accepts = ["a"] + if at < 3 { rng.sample(kinds, rng.between(1, 2)) } else { [] }
      if at < 3 { socket.is_required = true }
    }
  }

  kit
}

// The same, with shapes that keep any two openings' caps apart.
pub fn roomy_kit(edit rng: Rng) -> List<Part> {
  var kit = scarce_kit(edit rng)
  for at, edit part in kit {
    if at >= 3 { part.sockets.truncate(1) }
    part.solid = if at < 3 { room("", []).solid } else { plug.solid }
    part.clearance.clear()
    for edit socket in part.sockets {
      socket.cell = Cell(0, 0, 0).toward(socket.facing, Int(at < 3))
    }
  }

  kit[3].role = :cap
  kit
}

fn in_two_colors(part: Part) -> List<Part> {
  rest = part.limit.map(limit => limit - 1)
  [Part { ..part, limit: rest }, Part { ..part, name: "red {part.name}", limit: 1 }]
}

// Returns how many steps exchanged a cap.
fn expect_fair_exchanges(seed: Int, is_roomy: Bool, has_colors: Bool = false) -> Int {
  var rng = random.new(seed)
  var kit = if is_roomy { roomy_kit(edit rng) } else { scarce_kit(edit rng) }
  if has_colors { kit = kit[..1] + kit[1..].flat_map(in_two_colors) }
  catalog = Catalog(kit)
  options = Options {
    order: Order.all[rng.below(3)],
    max_dead_ends: if is_roomy { 0 } else { 1_000_000 },
  }

  var growth = Growth(catalog, "part 0", edit rng, options) catch _ {
    expect not can_finish(kit, [], piece(kit, 0, Pose {}))
    return 0
  }

  var before = growth.model(), bodies = 1, exchanges = 0
  while growth.step(edit rng) {
    model = growth.model()
    expect_finished(kit, model)
    (earlier, later) = (pieces_of(kit, before), pieces_of(kit, model))
    unmoved = earlier.filter(one => not collide(one, later[bodies]))
    if not unmoved.all(one => later.has(one)) {
      expect not can_finish(kit, unmoved, later[bodies])
      exchanges += 1
    }

    before = model
    bodies += 1
  }

  pieces = pieces_of(kit, before)
  expect growth.model() == before and not can_grow(kit, pieces[..bodies], pieces[bodies..])
  exchanges
}

test "caps are exchanged whenever that admits a body, and only where it would be refused" {
  is_roomy = each(false, true)
  var exchanges = 0
  for seed in 0..100 { exchanges += expect_fair_exchanges(seed, is_roomy) }
  expect exchanges >= 10
}

test "exchanges are as fair on generated kits" (seed: Int, is_roomy: Bool) {
  _ = expect_fair_exchanges(seed, is_roomy)
}

test "and on kits whose stock is split into colors" {
  _ = expect_fair_exchanges(each(0..30), each(false, true), has_colors: true)
}

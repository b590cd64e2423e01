// Makes random kits for the inspector to judge models from.

import random { Rng }
import snapkit { Cell, Cuboid, Direction, Part, Role, Socket }
import /src/samples { cube, plug, room }

fn random_cell(edit rng: Rng, reach: Int) -> Cell {
  Cell(rng.between(-reach, reach), rng.between(-reach, reach), rng.between(-reach, reach))
}

fn random_socket(edit rng: Rng, solid: [Cuboid], facing: Direction) -> Socket {
  var cell = rng.choice(solid[0].cells()) else panic("a box has a cell")
  while solid.any(box => box.has(cell.toward(facing))) { cell = cell.toward(facing) }
  Socket {
    cell,
    facing,
    kind: if rng.chance(0.85) { "a" } else { "b" },
    accepts: if rng.chance(0.7) { ["a", "b"] } else { none },
    is_required: rng.chance(0.6),
  }
}

fn random_part(edit rng: Rng, name: Str, role: Role, max_sockets: Int) -> Part {
  reach = rng.below(2)
  solid =
    List.filled_by(rng.between(1, 2), _ => Cuboid(Cell(0, 0, 0), random_cell(edit rng, reach)))
  faces = rng.sample(Direction.all, rng.between(1, max_sockets))
  var sockets = faces.map(facing => random_socket(edit rng, solid, facing))
  if role != :body {
    for edit spare in sockets[1..] { spare.is_required = false }
  }

  clear = Cuboid(random_cell(edit rng, 1), random_cell(edit rng, 2))
  Part {
    name,
    solid,
    sockets,
    role,
    clearance: if rng.chance(0.3) { [clear] } else { [] },
    limit: if rng.chance(0.5) { rng.below(8) } else { none },
    weight: u32(rng.below(9)),
    stays_upright: rng.chance(0.2),
  }
}

pub fn random_kit(edit rng: Rng, cap_sockets: Int) -> List<Part> {
  roles: List<Role> = [:body, :body, :body, :body_or_cap, :cap, :cap]
  List.filled_by(
    roles.size,
    at => random_part(
      edit rng,
      "part {at}",
      roles[at],
      if roles[at] == :body { 4 } else { cap_sockets },
    ),
  )
}

// A body's socket takes the bodies' own kind, and some of the caps'.
pub fn scarce_kit(edit rng: Rng) -> List<Part> {
  kinds: List<Text> = ["x", "y", "z"]
  var kit = random_kit(edit rng, cap_sockets: 2)
  for at, edit part in kit {
    part.limit = rng.between(1, 3)
    part.weight = u32(rng.between(1, 9))
    if rng.chance(0.7) { part.clearance.clear() }
    for edit socket in part.sockets {
      socket.kind = if at < 3 { "a" } else { kinds[at - 3] }
      socket.accepts = ["a"] + if at < 3 { rng.sample(kinds, rng.between(1, 2)) } else { [] }
      if at < 3 { socket.is_required = true }
    }
  }

  kit
}

// The same, with shapes that keep any two openings' caps apart.
pub fn roomy_kit(edit rng: Rng) -> List<Part> {
  var kit = scarce_kit(edit rng)
  for at, edit part in kit {
    if at >= 3 { part.sockets.truncate(1) }
    part.solid = if at < 3 { room("", []).solid } else { plug.solid }
    part.clearance.clear()
    for edit socket in part.sockets {
      socket.cell = Cell(0, 0, 0).toward(socket.facing, Int(at < 3))
    }
  }

  kit[3].role = :cap
  kit
}

// One-cell parts in a plane, which make many loops, and caps that are joined to several bodies.
pub fn flat_kit(edit rng: Rng) -> List<Part> {
  roles: List<Role> = [:body, :body, :body, :body_or_cap, :cap, :cap]
  List.filled_by(roles.size, at => {
    faces = rng.sample(Direction.all[..4], rng.between(2, 4))
    var part = Part { ..cube("part {at}", faces), role: roles[at], stays_upright: true }
    part.limit = if at < 3 { rng.between(2, 6) } else { rng.below(3) }
    for index, edit socket in part.sockets {
      socket.is_required = (at < 3 or index == 0) and rng.chance(0.3)
    }

    part
  })
}

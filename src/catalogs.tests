import ./grid { Cell, Direction }
import ./samples { cube, plug }

const target = Socket { cell: Cell(5, 6, 7), facing: :north, kind: "pipe" }

fn pose_count(part: Part) -> Int { Catalog([part]).poses_at(0, target).size }

test "a refusal names the part and its flaw" {
  pipe = cube("pipe", [:up])
  expect Catalog([pipe, pipe]) fails InvalidPart { name: "pipe", flaw: :repeated_name }

  refusal = InvalidPart { name: "odd", flaw: :repeated_socket(1) }
  expect Catalog([pipe, cube("odd", [:up, :up])]) fails InvalidPart {
    name: "odd",
    flaw: :repeated_socket(1),
  }

  expect "{refusal}" == "part \"odd\": socket 1 is on the same face as an earlier one"
}

test "a part is found by its whole name" {
  catalog = Catalog([cube("pipes", []), cube("Pipe", []), cube("pipe", [])])
  expect catalog.find("pipe") == 2 and catalog.find(each("", "pip", "pipe ")) is none
}

test "poses that look the same are offered once" {
  expect pose_count(cube("straight", [:up, :down])) == 1
  expect pose_count(cube("elbow", [:up, :east])) == 4
  expect pose_count(cube("tee", [:up, :down, :east])) == 6
}

test "a clearance or a socket's rules can break a symmetry" {
  var pipe = cube("straight", [:up, :down])
  expect pose_count(Part { ..pipe, clearance: [Cuboid(origin, Cell(1, 0, 0))] }) == 4
  pipe.sockets[0].is_required = false
  expect pose_count(pipe) == 2
}

test "any one box, kind or list of accepted kinds can break a symmetry" {
  pipe = cube("straight", [:up, :down])
  side = Cuboid(origin, Cell(1, 0, 0))
  expect pose_count(Part { ..pipe, solid: pipe.solid + [side] }) == 4
  expect pose_count(Part { ..pipe, clearance: pipe.solid + [side] }) == 4

  var valve = cube("valve", [:up, :down])
  for edit socket in valve.sockets { socket.accepts = ["pipe"] }
  expect pose_count(valve) == 1
  valve.sockets[0].accepts = ["pipe", "hose"]
  expect pose_count(valve) == 2

  var gauge = cube("gauge", [:up, :east, :west])
  for edit socket in gauge.sockets[1..] { socket = Socket { ..socket, kind: "dial", accepts: [] } }
  expect pose_count(gauge) == 2
  gauge.sockets[2].kind = "lamp"
  expect pose_count(gauge) == 4
}

test "a part that has no symmetry is offered in all 24 turns" {
  catalog = Catalog([Part { ..cube("crank", [:down]), solid: [Cuboid(origin, Cell(1, 2, 3))] }])
  poses = Direction.all.flat_map(facing => catalog.poses_at(0, Socket { ..target, facing }))
  expect poses.size == 24 and Set.of(poses.map(pose => pose.turn)).size == 24
}

test "an upright part is only turned about the vertical" {
  expect pose_count(Part { ..cube("elbow", [:up, :east]), stays_upright: true }) == 1
  expect pose_count(Part { ..cube("straight", [:up, :down]), stays_upright: true }) == 0
}

expect pose_count(cube("cable", [:up, :down], "wire")) == 0

test "every pose joins the target" {
  socket = Socket { cell: Cell(4, 1, 2), facing: :east, kind: "pipe" }
  slab = Part { name: "slab", solid: [Cuboid(Cell(1, 1, 1), Cell(4, 2, 3))], sockets: [socket] }
  found = Catalog([slab]).poses_at(0, target)
  expect found.size == 4 and found.all(pose => socket.posed(pose).mates(target))
}

test "a symmetric part can be posed by any socket, and in any turn, that's asked for" {
  cross = cube("cross", Direction.all)
  (own, turn) = (each(0..6), each(all_turns))
  catalog = Catalog([cross])
  by_socket = catalog.poses_as_asked(0, target, own, none)
  expect by_socket.size == 4 and by_socket.all(pose => cross.sockets[own].posed(pose).mates(target))
  expect catalog.poses_as_asked(0, target, none, turn) == [Pose { turn, offset: Cell(5, 7, 7) }]
  expect catalog.poses_as_asked(0, target, own, turn) == by_socket.filter(pose => pose.turn == turn)
}

test "there's no pose by a socket that's missing or doesn't suit, or in a turn that tips a part" {
  var pipe = Part { ..cube("pipe", [:south, :north]), stays_upright: true }
  pipe.sockets[1].kind = "wire"
  catalog = Catalog([pipe])
  expect catalog.poses_as_asked(0, target, 0, none).size == 1
  expect catalog.poses_as_asked(0, target, each(-1, 1, 2), none).is_empty()
  expect catalog.poses_as_asked(0, target, none, Turn { east: :west, up: :down }).is_empty()
}

test "parts are drawn in proportion to their weights" {
  weights: [u32; 4] = [1, 0, 3, 50]
  catalog = Catalog(weights.map(weight => Part { ..cube("{weight}", []), weight }))
  var rng = random.new(1)
  draws = List.filled_by(4000, _ => catalog.draw(edit rng, part => part.name != "50"))
  expect draws.all(order => order.sorted() == [0, 2])
  expect 2900 < draws.count(order => order[0] == 2) < 3100
}

test "caps share a pool just if any one will do in place of another" {
  red = Part { ..plug, name: "red" }
  alike = [Part { ..red, limit: 0 }, Part { ..red, weight: 9 }]
  unlike = [
    Part { ..red, weight: 0 },
    Part { ..red, role: :body_or_cap },
    Part { ..red, stays_upright: true },
    Part { ..red, solid: [Cuboid(origin, Cell(0, 0, 1))] },
    Part { ..red, clearance: [Cuboid(origin, Cell(0, 0, 1))] },
    Part { ..red, sockets: [Socket { ..red.sockets[0], accepts: ["wire"] }] },
    Part { ..red, sockets: [Socket { ..red.sockets[0], is_required: false }] },
  ]

  expect Catalog([plug, each(alike)]).pools() == [Pool { stand_in: 0 }]
  expect Catalog([each(unlike), plug]).pool_of(1) == Pool { stand_in: 1 }
}

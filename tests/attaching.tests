// Parts that are put on by hand.

import snapkit { AttachError, Cell, Cuboid, Options, Part, Pose, Socket, Turn }
import /src/samples { cube, dish, limited, plug, room }
import ./bench { Bench }
import ./plumbing { elbow, lid, pipe, tank, tee }

test "a part of weight 0 can be attached, though growth never chooses it" {
  var bench = Bench([pipe, tank, plug], each(0..200))
  bench.attach("tank", 0, 1)
  expect bench.model().placements[1].pose == Pose { offset: Cell(3, 0, 0) }
  for _ in 0..20 { expect bench.step() }
  expect bench.bill() == "21 pipe, 1 tank, 1 plug"
}

test "the model shows the socket and the turn that were asked for" {
  var bench = Bench([pipe, tee, plug], each(0..200))
  bench.attach("pipe", 0, 1, own_socket: 1)
  expect bench.model().placements[1].pose.turn.east == :west and bench.connects((0, 1), (1, 1))
  expect bench.attach("tee", 0, 0, own_socket: 2, turn: Turn {}) fails AttachError.no_pose

  turn = Turn { east: :south, north: :east }
  bench.attach("tee", 0, 0, turn: turn)
  expect bench.model().placements[2].pose.turn == turn and bench.connects((0, 0), (2, 2))
  expect bench.bodies()[1..] == [Cell(3, 0, 0), Cell(-3, 0, 0)] and bench.caps().size == 3
}

test "each refusal gives the first reason that applies" {
  var bench = Bench([limited(elbow, 3), pipe, tank, plug], each(0..200))
  for at in 0..2 { bench.attach("elbow", at, 0, own_socket: 1) }
  expect bench.attach("pipe", 3, 0) fails AttachError.no_such_socket
  expect bench.attach("pipe", 0, 0) fails AttachError.already_joined
  expect bench.attach("pump", 2, 0) fails AttachError.unknown_part
  expect bench.attach("plug", 2, 0) fails AttachError.only_a_cap
  expect bench.attach("pipe", 2, 0, own_socket: 2) fails AttachError.no_pose
  expect bench.attach("tank", 2, 0) fails AttachError.blocked
  expect bench.attach("elbow", 2, 0) fails AttachError.over_quota
  expect bench.attach("pipe", 2, 0) fails AttachError.uncappable

  expect bench.attach("pump", -1, 0) fails AttachError.no_such_socket
  expect bench.attach("pump", 2, 2) fails AttachError.no_such_socket
  expect bench.attach("pump", 0, 0) fails AttachError.already_joined
  expect bench.attach("plug", 2, 0, own_socket: 2) fails AttachError.only_a_cap
  expect bench.attach("elbow", 2, 0, turn: Turn {
    north: :south,
    up: :down,
  }) fails AttachError.no_pose
}

test "a clearance counts as a clash, and a clash comes before a limit" {
  wide = Part {
    ..pipe,
    name: "wide",
    clearance: [Cuboid(Cell(-2, 1, 0), Cell(-2, 1, 0))],
    limit: 0,
  }

  var bench = Bench([pipe, wide, plug], each(0..20))
  expect bench.attach("wide", 0, 1, own_socket: 0) fails AttachError.blocked
  expect bench.attach("wide", 0, 1) fails AttachError.over_quota
}

// A stub, and a corner whose three openings can't all be capped, which takes a dead end to find
// out.
fn corner_kit(stub_clearance: [Cuboid] = []) -> List<Part> {
  var stub = Part { ..cube("stub", [:east]), clearance: stub_clearance }
  stub.sockets[0].is_required = false
  var corner = cube("corner", [:east, :north, :up, :west])
  corner.solid = [Cuboid(Cell(-3, 0, 0), Cell(0, 0, 0))]
  corner.sockets[3].cell = Cell(-3, 0, 0)
  [stub, corner, dish, limited(plug, 1)]
}

fn Bench.refusal_of_corner(edit self, turn: Turn? = none) -> AttachError? {
  @attach("corner", 0, 0, own_socket: 3, turn: turn) catch reason { return reason }
  none
}

const hasty = Options { max_dead_ends: 0 }

test "an attach whose search gives up says so, before and after a removal" {
  (options, due) = each((hasty, AttachError.gave_up), (Options {}, AttachError.uncappable))
  var bench = Bench(corner_kit(), each(0..200), options)
  expect bench.refusal_of_corner() == due
  bench.attach("stub", 0, 0)
  expect bench.remove(1) == [1]
  expect bench.refusal_of_corner() == due
}

test "an attach says that it gave up if any pose did, though another is uncappable" {
  (options, due) = each((hasty, AttachError.gave_up), (Options {}, AttachError.uncappable))
  var bench = Bench(corner_kit([Cuboid(Cell(4, 1, 0), Cell(4, 1, 0))]), each(0..200), options)
  expect bench.refusal_of_corner(Turn {}) == AttachError.uncappable
  expect bench.refusal_of_corner() == due
}

test "each reason for not attaching has its own words" {
  expect Set.of(AttachError.all.map(reason => "{reason}")).size == 9
  expect "{AttachError.only_a_cap}" == "the part can only be a cap"
}

test "the poses that remain are equally likely" {
  var counts = [0; 3]
  for seed in 0..600 {
    var bench = Bench([pipe, tee, plug], seed)
    bench.attach("tee", 0, 1)
    counts[bench.model().connections[0].later.socket] += 1
  }

  expect counts.all(count => 160 < count < 240)
}

test "scarce caps are exchanged to admit an attached part" {
  fork = Part { ..room("fork", [:west, :east, :north]), stays_upright: true }
  var bench = Bench([tee, fork, limited(plug, 3), lid], each(0..50))
  bench.attach("fork", 0, 1)
  expect bench.bill() == "1 tee, 1 fork, 3 plug, 1 lid"
}

test "a part that's in use as a cap is only over its limit if it can't be exchanged" {
  // The one valve caps the drum's west socket. On the east one, it would leave its own open.
  inlet = Socket { ..plug.sockets[0], facing: :up, kind: "flange", is_required: false }
  valve = Part {
    ..limited(plug, 1),
    name: "valve",
    sockets: plug.sockets + [inlet],
    role: :body_or_cap,
    weight: 1_000_000,
  }

  var drum = Part { ..pipe, name: "drum" }
  drum.sockets[1] = Socket { ..drum.sockets[1], kind: "flange", is_required: false }
  plugs = each(0..3)
  var bench = Bench([drum, valve, limited(plug, plugs)], each(0..10))
  expect bench.bill() == "1 drum, 1 valve"
  match plugs {
    0 => {
      expect bench.attach("valve", 0, 1) fails AttachError.over_quota
    }
    1 => {
      expect bench.attach("valve", 0, 1) fails AttachError.uncappable
    }
    else => {
      bench.attach("valve", 0, 1)
      expect bench.bill() == "1 drum, 1 valve, 2 plug"
    }
  }
}

test "one color of a part gives way to another, so that it can be the body" {
  var drum = Part { ..pipe, name: "drum" }
  drum.sockets[1].is_required = false
  colors = ["red", "blue"].map(name => Part { ..limited(plug, 1), name, role: :body_or_cap })
  var bench = Bench([drum] + colors, each(0..200))
  bench.put("red", 0, 0)
  bench.attach("red", 0, 1)
  expect bench.model().placements.map(one => (one.name, one.is_cap))
    == [("drum", false), ("red", false), ("blue", true)]
}

test "growth goes on from an attached part, even after a step has returned false" {
  var adapter = Part { ..pipe, name: "adapter", weight: 0 }
  adapter.sockets[0].kind = "flange"
  base = Part { ..tank, sockets: [Socket { ..adapter.sockets[0], is_required: false }] }
  var bench = Bench([base, adapter, pipe, plug], each(0..20))
  expect not bench.step()
  bench.attach("adapter", 0, 0)
  expect bench.step() and bench.bill() == "1 tank, 1 adapter, 1 pipe, 1 plug"
}

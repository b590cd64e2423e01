// Bodies that are taken off by hand.

import snapkit { AttachError, Cell, Cuboid, Options, Part, RemoveError, Socket, Turn }
import /src/samples { cube, dish, limited, plug, room }
import ./bench { Bench }
import ./plumbing { elbow, lid, pipe, tank, tee }

test "a body at the end of a run goes alone, and the others keep their order" {
  var bench = Bench([pipe, tank, plug], each(0..200))
  bench.attach("tank", 0, 1)
  for _ in 0..20 { expect bench.step() }
  pipes = bench.model().placements.filter(one => one.name == "pipe")
  expect bench.remove(1) == [1] and bench.model().placements[..21] == pipes
  expect bench.bill() == "21 pipe, 2 plug" and bench.caps().has(Cell(2, 0, 0))
}

test "a ring keeps its other bodies linked, until it's cut a second time" {
  var bench = Bench([elbow, plug], each(0..200))
  for at in 0..3 { bench.attach("elbow", at, 0, own_socket: 1) }
  expect bench.bodies()[1..] == [Cell(3, 0, 0), Cell(3, 3, 0), Cell(0, 3, 0)]
  expect bench.model().connections.size == 4 and bench.bill() == "4 elbow"

  expect bench.remove(1) == [1]
  expect bench.bodies() == [Cell(0, 0, 0), Cell(0, 3, 0), Cell(3, 3, 0)]
  expect bench.caps() == [Cell(2, 0, 0), Cell(3, 1, 0)]
  expect bench.remove(1) == [1, 2] and bench.bill() == "1 elbow, 2 plug"
}

test "neither the first part nor a cap can be removed" {
  var bench = Bench([limited(elbow, 3), pipe, tank, plug], each(0..200))
  for at in 0..2 { bench.attach("elbow", at, 0, own_socket: 1) }
  expect bench.remove(0) fails RemoveError.first_part
  for position in [3, -1, 99] { expect bench.remove(position) fails RemoveError.no_such_body }
}

test "a removal is refused if there's no cap for the opening that it leaves" {
  var bench = Bench([pipe, tee, tank, limited(plug, 2)], each(0..200))
  expect bench.attach("tee", 0, 1) fails AttachError.uncappable
  bench.attach("tank", 0, 0)
  bench.attach("tee", 0, 1)
  expect bench.remove(1) fails RemoveError.uncappable
  expect bench.remove(2) == [2] and bench.bill() == "1 pipe, 1 tank, 1 plug"
}

test "a scarce cap is exchanged to close the opening that a removal leaves" {
  var exchanges = 0
  for seed in 0..200 {
    var bench = Bench([pipe, tee, tank, limited(plug, 2), lid], seed)
    bench.attach("tank", 0, 0)
    bench.attach("tee", 0, 1, own_socket: 0)
    if bench.bill().ends_with("2 plug") { exchanges += 1 }
    expect bench.remove(1) == [1] and bench.bill() == "1 pipe, 1 tee, 2 plug, 1 lid"
  }

  expect exchanges > 50
}

test "a removal that bares two openings exchanges a distant cap" {
  var hub = Part { ..room("hub", [:east, :north, :west]), stays_upright: true }
  hub.sockets[2].accepts = ["pipe", "lid"]
  drum = Part { ..room("drum", [:west]), stays_upright: true }
  var bench = Bench([hub, elbow, drum, Part { ..plug, limit: 2, weight: 9 }, lid], each(0..200))
  for at in 0..3 { bench.attach("elbow", at, 0, own_socket: 1) }
  bench.attach("drum", 0, 2, own_socket: 0)
  expect bench.remove(4) == [4]
  expect bench.remove(2) == [2] and bench.bill() == "1 hub, 2 elbow, 2 plug, 1 lid"
}

test "growth uses what a removal freed, even at sockets where nothing fitted" {
  var moved = 0
  for seed in 0..200 {
    var bench = Bench([limited(tee, 1), limited(pipe, 1), plug], seed)
    expect bench.step() and not bench.step()
    before = bench.bodies()
    expect bench.remove(1) == [1]
    expect bench.step() and not bench.step()
    if bench.bodies() != before { moved += 1 }
  }

  expect 0 < moved < 200
}

test "the order of growth still holds after a removal" {
  (order, x) = each((snapkit.Order.oldest_first, -3), (snapkit.Order.newest_first, 6))
  var bench = Bench([pipe, plug], each(0..10), Options { order })
  for at in 0..2 { bench.attach("pipe", at, 1, own_socket: 0) }
  expect bench.remove(2) == [2] and bench.step() and bench.bodies()[2] == Cell(x, 0, 0)
}

test "a removal whose search gives up says so" {
  // The clamp closes all three of the corner's sockets. Two of the plugs then become bodies.
  var corner = cube("corner", [:east, :north, :up, :west, :south])
  for edit socket in corner.sockets[3..] { socket.is_required = false }
  jaws = corner.sockets[..3].map(socket => Socket {
    ..socket,
    cell: socket.cell_ahead(),
    facing: socket.facing.opposite(),
  })

  clamp = Part { name: "clamp", solid: jaws.map(jaw => Cuboid(jaw.cell, jaw.cell)), sockets: jaws }
  plugs = Part { ..limited(plug, 3), role: :body_or_cap, weight: 1_000_000 }
  max_dead_ends = each(0, 1000)
  var bench = Bench([corner, clamp, dish, plugs], 0, Options { max_dead_ends })
  bench.attach("clamp", 0, 0, turn: Turn {})
  for socket in 3..5 { bench.attach("plug", 0, socket) }
  if max_dead_ends == 0 {
    expect bench.remove(1) fails RemoveError.gave_up
  } else {
    expect bench.remove(1) fails RemoveError.uncappable
  }
}

test "each reason for not removing has its own words" {
  expect Set.of(RemoveError.all.map(reason => "{reason}")).size == 4
  expect "{RemoveError.first_part}" == "the first part can't be removed"
}

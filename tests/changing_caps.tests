// Caps that are chosen by hand.

import snapkit { AttachError, Cell, ChangeCapError, Cuboid, Options, Order, Part, Socket }
import /src/samples { limited, plug, room }
import ./bench { Bench }
import ./plumbing { flange, lid, mast, pipe, tank, tee }

test "each socket gets the cap that was named" {
  var bench = Bench([pipe, plug, mast], each(0..200))
  bench.put("plug", 0, 0)
  bench.put("mast", 0, 1)
  model = bench.model()
  expect model.placements.map(one => one.name) == ["pipe", "plug", "mast"]
  expect model.placements[1].pose.offset == Cell(-2, 0, 0)
  expect model.placements[2].solid == [Cuboid(Cell(2, 0, 0), Cell(6, 0, 0))]
  expect model.connections.size == 2
}

test "the old cap returns to stock, and no other is exchanged to help" {
  var bench = Bench([pipe, plug, limited(mast, 1)], each(0..200))
  bench.put("plug", 0, 1)
  bench.put("mast", 0, 0)
  bench.put("mast", 0, 0)
  expect bench.put("mast", 0, 1) fails ChangeCapError.over_quota
  bench.put("plug", 0, 0)
  bench.put("mast", 0, 1)
  expect bench.bill() == "1 pipe, 1 plug, 1 mast"
}

test "each refusal of a change gives the first reason that applies" {
  var bench = Bench([pipe, plug, lid, Part { ..mast, weight: 0 }], each(0..200))
  bench.attach("pipe", 0, 1, own_socket: 0)
  expect bench.put("plug", 2, 0) fails ChangeCapError.no_such_socket
  expect bench.put("plug", 0, 2) fails ChangeCapError.no_such_socket
  expect bench.put("plug", 0, 1) fails ChangeCapError.no_cap
  expect bench.put("pump", 0, 0) fails ChangeCapError.unknown_part
  expect bench.put("pipe", 0, 0) fails ChangeCapError.not_a_cap
  expect bench.put("mast", 0, 0) fails ChangeCapError.not_a_cap
  expect bench.put("lid", 0, 0) fails ChangeCapError.no_pose

  expect bench.put("pump", -1, 0) fails ChangeCapError.no_such_socket
  expect bench.put("pump", 0, 1) fails ChangeCapError.no_cap
}

test "another cap isn't moved to make room, and a clash comes before a limit" {
  var bench = Bench([tee, plug, limited(flange, 2)], each(0..200))
  bench.put("plug", 0, 2)
  for socket in 0..2 { bench.put("flange", 0, socket) }
  expect bench.put("flange", 0, 2) fails ChangeCapError.blocked
  expect bench.bill() == "1 tee, 1 plug, 2 flange"
}

test "a cap that a body blocks fits once that body is removed" {
  var bench = Bench([tee, tank, plug, flange], each(0..200))
  bench.attach("tank", 0, 1)
  bench.put("plug", 0, 0)
  expect bench.put("flange", 0, 2) fails ChangeCapError.blocked
  expect bench.remove(1) == [1]
  bench.put("plug", 0, 1)
  bench.put("flange", 0, 2)
  expect bench.bill() == "1 tee, 2 plug, 1 flange"
}

test "a cap that was chosen is exchanged like any other" {
  var bench = Bench([tee, limited(plug, 3), lid], each(0..200))
  bench.put("plug", 0, 2)
  expect bench.bill() == "1 tee, 3 plug"
  bench.attach("tee", 0, 0, own_socket: 2)
  expect bench.bill() == "2 tee, 3 plug, 1 lid"
  at = bench.model().placements.find_where(one => one.name == "lid") else panic("it's on the bill")
  expect bench.connects((0, 2), (at, 0))
}

// A fork on 0.0 needs the plug from 0.2, but the flange on 0.1 is in the way of a lid there.
fn crowded_hub(seed: Int, order: Order = :at_random) -> Bench {
  var hub = Part { ..tee, name: "hub", weight: 0 }
  hub.sockets[1].kind = "drain"
  drains =
    [flange, mast].map(cap => Part { ..cap, sockets: [Socket { ..cap.sockets[0], kind: "drain" }] })
  kit = [
    hub,
    room("fork", [:west, :east, :north]),
    limited(plug, 2),
    Part { ..lid, solid: flange.solid },
  ]
  var bench = Bench(kit + drains, seed, Options { order })
  bench.put("plug", 0, 2)
  bench.put("flange", 0, 1)
  bench
}

test "a change that makes room for a scarce cap's replacement lets that cap be exchanged" {
  var bench = crowded_hub(each(0..20))
  expect bench.attach("fork", 0, 0) fails AttachError.uncappable
  bench.put("mast", 0, 1)
  bench.attach("fork", 0, 0)
  expect bench.bill() == "1 hub, 1 fork, 2 plug, 1 lid, 1 mast"
}

test "growth uses what a change freed, even after a step has returned false" {
  var bench = crowded_hub(each(0..20), each(Order.all))
  expect not bench.step()
  bench.put("mast", 0, 1)
  expect bench.step() and bench.bill() == "1 hub, 1 fork, 2 plug, 1 lid, 1 mast"
}

test "each reason for not changing a cap has its own words" {
  expect Set.of(ChangeCapError.all.map(reason => "{reason}")).size == 8
  expect "{ChangeCapError.no_cap}" == "no cap is joined to the socket"
}

test "the poses that fit are equally likely, and a clearance rules one out" {
  // A vane keeps a cell clear behind it and to one side. To the north, that has a plug in it.
  vane = Part { ..plug, name: "vane", clearance: [Cuboid(Cell(2, 0, -2), Cell(2, 0, -2))] }
  var bench = Bench([tee, plug, vane], 0), counts = Map<Cell, Int>()
  for socket in 0..3 { bench.put("plug", 0, socket) }
  for _ in 0..600 {
    bench.put("vane", 0, 1)
    counts.increment(bench.model().placements[3].clearance[0].low)
  }

  expect counts.keys().sorted() == [Cell(0, -2, 0), Cell(0, 0, -2), Cell(0, 0, 2)]
  expect counts.all((_, count) => 160 < count < 240)
}

// A strap has its required socket under one end, and a spare one under the other.
const strap = Part {
  ..plug,
  name: "strap",
  solid: [Cuboid(Cell(0, 0, 0), Cell(3, 0, 0))],
  sockets: plug.sockets + [Socket { ..plug.sockets[0], cell: Cell(3, 0, 0), is_required: false }],
}

// Two tees in a row. A strap is on 0.2, and its spare socket is joined to 1.2.
fn strapped(seed: Int, is_second_required: Bool = true) -> Bench {
  var second = Part { ..tee, name: "second" }
  second.sockets[2].is_required = is_second_required
  var bench = Bench([tee, second, plug, strap, limited(mast, 0)], seed)
  for socket in 0..3 { bench.put("plug", 0, socket) }
  while not bench.model().placements[3].bounds.has(Cell(3, 2, 0)) { bench.put("strap", 0, 2) }
  bench.attach("second", 0, 1, own_socket: 0)
  bench.put("plug", 1, 1)
  expect bench.bill() == "1 tee, 1 second, 2 plug, 1 strap"
  bench
}

test "a cap that closes two openings only gives way to one that closes both" {
  var bench = strapped(each(0..20))
  at = each(0, 1)
  expect bench.put("plug", at, 2) fails ChangeCapError.leaves_opening
  expect bench.put("mast", at, 2) fails ChangeCapError.over_quota
  bench.put("strap", at, 2)
  expect bench.connects((at, 2), (4, 0)) and bench.connects((1 - at, 2), (4, 1))
}

test "a change may leave a socket open only if it isn't required" {
  var bench = strapped(each(0..20), is_second_required: false)
  expect bench.put("plug", 1, 2) fails ChangeCapError.leaves_opening
  bench.put("strap", 1, 2)
  expect bench.connects((1, 2), (4, 0)) and bench.connects((0, 2), (4, 1))
  bench.put("plug", 0, 2)
  expect bench.bill() == "1 tee, 1 second, 3 plug"
  expect bench.put("plug", 1, 2) fails ChangeCapError.no_cap
}

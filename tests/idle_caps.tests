// Caps that close no opening, and bodies that could use them.

import snapkit { Cell, Cuboid, Direction, Part, Socket }
import /src/samples { plug }
import ./plumbing { Bench, limited }

fn face(facing: Direction, accepts: [Text], is_required: Bool = true) -> Socket {
  Socket { cell: Cell(0, 0, 0).toward(facing), facing, kind: "pipe", accepts, is_required }
}

fn end(facing: Direction) -> Socket { face(facing, ["pipe", "plug"]) }

fn fitting(name: Str, sockets: [Socket]) -> Part {
  Part { name, solid: [Cuboid(Cell(-1, -1, -1), Cell(1, 1, 1))], sockets, stays_upright: true }
}

fn cap(name: Str) -> Part {
  Part { ..plug, name, sockets: [Socket { ..plug.sockets[0], kind: name, accepts: ["pipe"] }] }
}

const yoke = Part {
  name: "yoke",
  solid: [Cuboid(Cell(1, -3, 0), Cell(1, 3, 0))],
  sockets: [-3, 3].map(y => Socket { ..end(:east), cell: Cell(1, y, 0) }),
  stays_upright: true,
}

const north_rail = fitting("n", [end(:west), end(:east), face(:north, ["rung"])])
const south_rail = fitting("s", [end(:west), end(:east), face(:south, ["rung"], false)])
const rung_foot = Socket { ..cap("rung").sockets[0], is_required: false }

const rung = Part {
  ..cap("rung"),
  solid: [Cuboid(Cell(0, 0, 0), Cell(0, 0, 2))],
  sockets: [rung_foot, Socket { ..rung_foot, cell: Cell(0, 0, 2), facing: :up }],
}

// Builds a ladder, and removes the rail that needed its rungs. The last body is then at `rungs`.
fn half_ladder(parts: [Part], rungs: Size, seed: Int) -> Bench {
  var bench = Bench([yoke, north_rail, south_rail] + parts, seed)
  for side, name in ["n", "s"] {
    bench.attach(name, 0, side, own_socket: 0)
    for at in 1..rungs { bench.attach(name, side * rungs + at, 1, own_socket: 0) }
  }

  _ = bench.remove(1)
  bench
}

test "a part that needs one of two idle rungs leaves the other" {
  x = fitting("x", [
    end(:west),
    face(:east, ["red", "blue"]),
    face(:down, ["red", "rung"]),
    face(:up, ["rung"]),
  ])

  colors = each(["red", "blue"], ["blue", "red"])
  parts = [x, limited(rung, 2), cap("plug")] + colors.map(name => limited(cap(name), 1))
  var bench = half_ladder(parts, 2, each(0..200))
  rungs = bench.model().placements.filter(one => one.name == "rung")
  bench.attach("x", 2, 1, own_socket: 0)
  expect rungs.size == 2 and rungs.count(one => bench.model().placements.has(one)) == 1
  expect bench.bill() == "1 yoke, 2 s, 1 x, 2 rung, 1 plug, 1 {colors[0]}, 1 {colors[1]}"
}

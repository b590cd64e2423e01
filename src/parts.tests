import ./grid { origin }

const plug = Socket { cell: origin, facing: :east, kind: "pipe" }
const jack = Socket { cell: Cell(1, 0, 0), facing: :west, kind: "pipe" }
const cube = Part { name: "cube", solid: [Cuboid(origin, origin)], sockets: [plug] }

test "sockets join only when they face each other exactly" {
  expect plug.mates(jack) and jack.mates(plug)
  expect not plug.mates(Socket { ..jack, facing: each(Direction.east, :north, :up) })
  expect not plug.mates(Socket { ..jack, cell: each(origin, Cell(2, 0, 0), Cell(1, 1, 0)) })
}

test "each socket has to accept the other" {
  stud = Socket { ..plug, kind: "stud", accepts: ["hole"] }
  expect stud.mates(Socket { ..jack, kind: "hole", accepts: ["peg", "stud"] })
  expect not stud.mates(Socket { ..jack, kind: "hole" })
  expect not stud.mates(Socket { ..jack, kind: "stud" })
  expect not plug.mates(Socket { ..jack, accepts: [] })
}

test "a part needs a solid of a size that can be counted" {
  expect find_flaw(Part { ..cube, solid: [] }) == :no_solid
  expect find_flaw(Part { ..cube, solid: [Cuboid(origin, Cell(0, -1_000_000_000, 0))] }) is none

  huge = Cuboid(origin, Cell(0, 0, each(1_000_000_001, Int.min_value())))
  expect find_flaw(Part { ..cube, solid: [huge] }) == :too_large
  expect find_flaw(Part { ..cube, clearance: [huge] }) == :too_large
}

test "each socket needs a face of its own on the surface" {
  afloat = Socket { ..plug, cell: Cell(each(1, Int.max_value()), 0, 0) }
  expect find_flaw(Part { ..cube, sockets: [plug, afloat] }) == :socket_off_surface(1)
  expect find_flaw(Part { ..cube, solid: [Cuboid(origin, jack.cell)] }) == :socket_off_surface(0)
  expect find_flaw(Part { ..cube, sockets: [plug, plug] }) == :repeated_socket(1)
}

test "a cap has to attach, and to leave nothing more to close" {
  cap = Part { ..cube, role: each(Role.cap, :body_or_cap) }
  top = Socket { ..plug, facing: :up }
  expect find_flaw(Part { ..cap, sockets: [] }) == :cap_without_socket
  expect find_flaw(Part { ..cap, sockets: [plug, top] }) == :cap_needs_capping
  expect find_flaw(Part { ..cap, sockets: [plug, Socket { ..top, is_required: false }] }) is none
}

test "each flaw has its own words" {
  expect "{Flaw.repeated_name}" == "an earlier part has the same name"
  expect "{Flaw.no_solid}" == "it has no solid box"
  expect "{Flaw.too_large}" == "a box is more than 1,000,000,000 cells from its origin"
  expect "{Flaw.socket_off_surface(2)}" == "socket 2 doesn't face out of a solid cell"
  expect "{Flaw.repeated_socket(3)}" == "socket 3 is on the same face as an earlier one"
  expect "{Flaw.cap_without_socket}" == "a cap needs a socket"
  expect "{Flaw.cap_needs_capping}" == "a cap can have only one required socket"
}

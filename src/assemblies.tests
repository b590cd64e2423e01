import ./grid { Cell, Cuboid, origin }
import ./parts { Part, Socket }
import ./placements { place }
import ./poses { Pose }
import ./samples { cube, plug, room }

fn assembly_of(kit: [Part]) -> Assembly { Assembly(Catalog(kit), 100) }

fn Assembly.put(edit self, name: Str, x: Int, y: Int = 0) {
  var rng = random.new(0)
  part = @site.catalog.find(name) else panic("not in the kit")
  _ = @add(place(@site.catalog, part, Pose { offset: Cell(x, y, 0) }), edit rng)
}

fn Assembly.count(self, name: Str) -> Int { @site.placed.count((_, one) => one.name == name) }

const straight = cube("straight", [:east, :west])

test "a body takes the place of a cap, and that cap's quota is free again" {
  var assembly = assembly_of([straight, Part { ..plug, limit: 2 }])
  for x in 0..5 { assembly.put("straight", x) }
  expect assembly.count("straight") == 5 and assembly.count("plug") == 2
}

test "a socket is open while it has a cap, and not once it has a body" {
  var assembly = assembly_of([straight, plug])
  east = SocketId { placement: 0, socket: 0 }
  assembly.put("straight", 0)
  expect assembly.open_socket(east) == straight.sockets[0]
  assembly.put("straight", 1)
  expect assembly.open_socket(east) is none
}

test "a body is refused if it's over its quota, or its caps would be over theirs" {
  tee = cube("tee", [:east, :west, :up])
  var assembly = assembly_of([Part { ..straight, limit: 1 }, tee, Part { ..plug, limit: 2 }])
  assembly.put("straight", 0)
  expect assembly.put("straight", 1) fails Refusal.over_quota
  expect assembly.put("tee", 1) fails Refusal.uncappable
}

test "a body may not overlap another, or stand where a cap is needed" {
  var assembly = assembly_of([straight, cube("block", []), cube("vent", [:south]), plug])
  assembly.put("straight", 0)
  expect assembly.put("block", 0) fails Refusal.blocked
  expect assembly.put("block", 1) fails Refusal.uncappable
  expect assembly.put("vent", 0, 1) fails Refusal.uncappable
  expect assembly.put("straight", 2) fails Refusal.uncappable
}

test "a cap that's in the way is exchanged for one that isn't" {
  mast = Part { ..plug, name: "mast", solid: [Cuboid(origin, Cell(0, 0, 5))], weight: 1_000_000 }
  var assembly = assembly_of([cube("base", [:east]), cube("block", []), mast, plug])
  assembly.put("base", 0)
  expect assembly.count("mast") == 1
  assembly.put("block", 3)
  expect assembly.count("mast") == 0 and assembly.count("plug") == 1
}

test "sockets that meet need no caps" {
  var assembly = assembly_of([room("hall", [:east, :west]), plug])
  assembly.put("hall", 0)
  assembly.put("hall", 6)
  expect assembly.count("plug") == 4
  assembly.put("hall", 3)
  expect assembly.count("plug") == 2
}

test "an opening that meets a cap's spare socket needs no cap of its own" {
  spare = Socket { ..straight.sockets[0], is_required: false }
  bulkhead = Part { ..plug, sockets: [straight.sockets[1], spare], limit: 1 }
  var assembly = assembly_of([cube("left", [:east]), cube("right", [:west]), bulkhead])
  assembly.put("left", 0)
  assembly.put("right", 2)
  expect assembly.count("right") == 1 and assembly.count("plug") == 1
}

test "a socket that isn't required gets no cap, and may be covered" {
  stud = Socket { cell: origin, facing: :east, kind: "pipe", is_required: false }
  var assembly = assembly_of([Part { ..cube("brick", []), sockets: [stud] }, plug])
  for x in 0..2 { assembly.put("brick", x) }
  expect assembly.count("brick") == 2 and assembly.count("plug") == 0
}

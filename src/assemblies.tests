import ./grid { Cell, Cuboid, Direction, origin }
import ./parts { Part, Socket }
import ./placements { place }
import ./poses { Pose, Turn }
import ./samples { cube, plug, room, straight }

fn assembly_of(kit: [Part], max_dead_ends: Size = 100) -> Assembly {
  var rng = random.new(0)
  Assembly(Catalog(kit), max_dead_ends, edit rng)
}

fn Assembly.put(edit self, name: Str, x: Int, y: Int = 0) {
  var rng = random.new(0)
  part = @site.catalog.find(name) else panic("not in the kit")
  _ = @add(part, Pose { offset: Cell(x, y, 0) }, edit rng)
}

fn Assembly.count(self, name: Str) -> Int { @site.placed.count((_, one) => one.name == name) }

test "a body takes the place of a cap, and that cap's quota is free again" {
  var assembly = assembly_of([straight, Part { ..plug, limit: 2 }])
  for x in 0..5 { assembly.put("straight", x) }
  expect assembly.count("straight") == 5 and assembly.count("plug") == 2
}

test "a socket is open while it has a cap, and not once it has a body" {
  var assembly = assembly_of([straight, plug])
  east = SiteSocket { owner: 0, socket: 0 }
  assembly.put("straight", 0)
  expect assembly.open_socket(east) == straight.sockets[0]
  assembly.put("straight", 1)
  expect assembly.open_socket(east) is none
}

test "a body is refused if it's over its quota, or its caps would be over theirs" {
  knot = cube("knot", [:east, :west, :up])
  var assembly = assembly_of([Part { ..straight, limit: 1 }, knot, Part { ..plug, limit: 2 }])
  assembly.put("straight", 0)
  expect assembly.put("straight", 1) fails Refusal.used_up
  expect assembly.put("knot", 1) fails Refusal.uncappable
}

test "a body may not overlap another, or stand where a cap is needed" {
  var assembly = assembly_of([straight, cube("block", []), cube("vent", [:south]), plug])
  assembly.put("straight", 0)
  expect assembly.put("block", 0) fails Refusal.blocked
  expect assembly.put("block", 1) fails Refusal.uncappable
  expect assembly.put("vent", 0, 1) fails Refusal.uncappable
  expect assembly.put("straight", 2) fails Refusal.uncappable
}

test "a cap that's in the way is exchanged for one that isn't" {
  mast = Part { ..plug, name: "mast", solid: [Cuboid(origin, Cell(0, 0, 5))], weight: 1_000_000 }
  var assembly = assembly_of([cube("base", [:east]), cube("block", []), mast, plug])
  assembly.put("base", 0)
  expect assembly.count("mast") == 1
  assembly.put("block", 3)
  expect assembly.count("mast") == 0 and assembly.count("plug") == 1
}

test "sockets that meet need no caps" {
  var assembly = assembly_of([room("hall", [:east, :west]), plug])
  assembly.put("hall", 0)
  assembly.put("hall", 6)
  expect assembly.count("plug") == 4
  assembly.put("hall", 3)
  expect assembly.count("plug") == 2
}

test "an opening that meets a cap's spare socket needs no cap of its own" {
  spare = Socket { ..straight.sockets[0], is_required: false }
  bulkhead = Part { ..plug, sockets: [straight.sockets[1], spare], limit: 1 }
  var assembly = assembly_of([cube("left", [:east]), cube("right", [:west]), bulkhead])
  assembly.put("left", 0)
  assembly.put("right", 2)
  expect assembly.count("right") == 1 and assembly.count("plug") == 1
}

test "a socket that isn't required gets no cap, and may be covered" {
  stud = Socket { cell: origin, facing: :east, kind: "pipe", is_required: false }
  var assembly = assembly_of([Part { ..cube("brick", []), sockets: [stud] }, plug])
  for x in 0..2 { assembly.put("brick", x) }
  expect assembly.count("brick") == 2 and assembly.count("plug") == 0
}

// A bridge is two cells long. It's put on a left pier, and its spare socket then closes a right
// one.
const bridge = Part {
  ..plug,
  name: "bridge",
  solid: [Cuboid(origin, Cell(1, 0, 0))],
  sockets: [
    Socket { cell: origin, facing: :west, kind: "bridge", accepts: ["pier", "quay"] },
    Socket {
      cell: Cell(1, 0, 0),
      facing: :east,
      kind: "bridge",
      accepts: ["pier"],
      is_required: false,
    },
  ],
  weight: 1_000_000,
}

fn landing(name: Str, facing: Direction, kind: Str, accepts: [Text]) -> Part {
  Part { ..cube(name, []), sockets: [Socket { cell: origin, facing, kind, accepts }] }
}

// Builds this many bridges, which is all that there are. A quay can take nothing else.
fn bridged(bridges: Size, gates: Size, span: Part = bridge, unfinished: Int? = none) -> Assembly {
  right = landing("right", :west, "pier", ["bridge", "gate"])
  quay = landing("quay", :east, "quay", ["bridge"])
  kit = [
    landing("left", :east, "pier", ["bridge", "gate"]),
    right,
    quay,
    Part { ..quay, name: "ferry", sockets: right.sockets + quay.sockets },
    Part {
      ..quay,
      name: "twin",
      sockets: quay.sockets + [Socket { ..quay.sockets[0], facing: :west }],
    },
    landing("jetty", :south, "jetty", ["bridge", "gate"]),
    Part { ..span, limit: bridges },
    Part { ..landing("gate", :down, "gate", ["pier", "jetty"]), role: :cap, limit: gates },
  ]

  var assembly = assembly_of(kit, 0)
  for y in 0..bridges {
    assembly.put("left", 0, 3 * y)
    if y != unfinished { assembly.put("right", span.solid[0].high.x + 2, 3 * y) }
  }

  assembly
}

test "a cap that closes two openings is exchanged just if each can have a cap of its own" {
  gates = each(0..8)
  var assembly = bridged(3, gates)
  for quay in 0..gates / 2 { assembly.put("quay", 9, quay) }
  before = assembly.site.placed
  expect assembly.count("gate") == gates / 2 * 2
  expect assembly.put("quay", 9, 9) fails Refusal.uncappable
  expect assembly.site.placed == before
}

test "a cap whose two openings face the same cell is never offered" {
  spare = Socket { ..bridge.sockets[1], cell: origin }
  var assembly =
    bridged(1, 9, Part { ..bridge, solid: plug.solid, sockets: [bridge.sockets[0], spare] })
  expect assembly.put("quay", 9) fails Refusal.uncappable
  expect assembly.offers.trades().is_empty()
}

test "a cap that closes one opening is exchanged where those that close two can't be" {
  var assembly = bridged(4, 1, unfinished: each(0..4))
  assembly.put("quay", 9)
  expect assembly.count("gate") == 1 and assembly.count("bridge") == 4
}

test "a cap whose spare socket the new body meets is only exchanged if that opening gets a cap too" {
  var short = bridged(1, 1, unfinished: 0), enough = bridged(1, 2, unfinished: 0)
  expect short.put("ferry", 3) fails Refusal.uncappable
  enough.put("ferry", 3)
  expect enough.count("gate") == 2 and enough.count("bridge") == 1
}

test "a cap that's exchanged for its part gives up its room too" {
  var assembly = bridged(1, 1, unfinished: 0)

  // This quay faces the bridge's side, so the bridge is in the way of its own new place.
  var rng = random.new(0)
  turn = Turn { east: :north, north: :west }
  _ = assembly.add(2, Pose { turn, offset: Cell(2, -1, 0) }, edit rng)
  expect assembly.count("gate") == 1 and assembly.count("bridge") == 1
}

test "a cap can be exchanged once the cap that was in its replacement's way has gone" {
  // The left pier's gate would be three cells long, and would end in the stub's flag.
  gate = Part { ..landing("gate", :west, "gate", ["pier"]), role: :cap }
  flag = Part { ..landing("flag", :west, "stub", ["stub"]), role: :cap, weight: 1_000_000 }
  kit = [
    landing("left", :east, "pier", ["bridge", "gate"]),
    landing("quay", :east, "quay", ["bridge"]),
    landing("stub", :north, "stub", ["stub"]),
    cube("block", []),
    Part { ..bridge, limit: 1 },
    Part { ..gate, solid: [Cuboid(origin, Cell(2, 0, 0))] },
    Part { ..flag, solid: [Cuboid(origin, Cell(3, 0, 0))] },
    Part { ..flag, name: "pin", weight: 1 },
  ]

  var assembly = assembly_of(kit)
  assembly.put("left", 0)
  assembly.put("stub", 3, -2)
  expect assembly.put("quay", 9) fails Refusal.uncappable
  assembly.put("block", 3, 2)
  assembly.put("quay", 9)
  expect assembly.count("gate") == 1 and assembly.count("pin") == 1
}

// A twin needs two bridges. Each takes two gates, but the one with the jetty at its side takes
// three.
fn with_jetty(at: Int, gates: Size, max_dead_ends: Size) -> Assembly {
  side = Socket { ..bridge.sockets[1], facing: :north, accepts: ["jetty"] }
  sockets = [bridge.sockets[0], Socket { ..bridge.sockets[1], cell: Cell(2, 0, 0) }, side]
  span = Part { ..bridge, solid: [Cuboid(origin, Cell(2, 0, 0))], sockets, stays_upright: true }
  var assembly = bridged(3, gates, span)
  assembly.max_dead_ends = max_dead_ends
  assembly.put("jetty", 2, 3 * at + 1)
  assembly
}

test "a cap that closes several openings is put back if that leaves too few replacements" {
  var assembly = with_jetty(each(0..3), gates: 4, max_dead_ends: 9)
  assembly.put("twin", 9)
  expect assembly.count("gate") == 4 and assembly.count("bridge") == 3
}

test "a search for exchanges that gives up isn't reported as impossible" {
  at = each(0..3)
  var hasty = with_jetty(at, gates: 3, max_dead_ends: 0)
  var patient = with_jetty(at, gates: 3, max_dead_ends: 9)
  expect hasty.put("twin", 9) fails Refusal.gave_up
  expect patient.put("twin", 9) fails Refusal.uncappable
}

test "a socket that's been bared gets a cap, by an exchange if that's the only way" {
  gates = each(0, 1)
  var site = bridged(1, gates, unfinished: 0).site, rng = random.new(0)
  quay = place(site.catalog, 2, Pose { offset: Cell(9, 0, 0) })
  _ = site.add(quay)
  if gates == 0 {
    expect closing(site, quay.sockets, edit rng, 0) fails NoCaps.impossible
  } else {
    assembly = closing(site, quay.sockets, edit rng, 0)
    expect assembly.count("gate") == 1 and assembly.site.mates_of(quay.sockets[0]).size == 1
  }
}

// Each of these bridges is idle, since the pier that it's on isn't required. There are no others.
fn idling(bridges: Size, gates: Size) -> Assembly {
  var kit = copy bridged(0, gates).site.catalog.parts
  kit[0].sockets[0].is_required = false
  kit[6].limit = bridges
  var site = Site(Catalog(kit)), rng = random.new(0)
  for y in 0..bridges {
    _ = site.add(place(site.catalog, 0, Pose { offset: Cell(0, 3 * y, 0) }))
    _ = site.add(place(site.catalog, 6, Pose { offset: Cell(1, 3 * y, 0) }, is_cap: true))
  }

  closing(site, [], edit rng, 0)
}

fn Assembly.idle_count(self) -> Int { @site.placed.count((_, one) => one.pose.offset.x == 1) }

test "idle caps are taken when they're wanted, and no more of them than that" {
  var assembly = idling(3, gates: each(0, 9))
  assembly.put("twin", 9)
  expect assembly.idle_count() == 1
  expect assembly.put("twin", 9, 9) fails Refusal.uncappable
  expect assembly.idle_count() == 1
  assembly.put("quay", 9, 9)
  expect assembly.idle_count() == 0 and assembly.count("gate") == 0
}

test "an idle cap that comes to close an opening needs a replacement again" {
  gates = each(0, 1)
  var assembly = idling(1, gates)
  expect assembly.put("twin", 9) fails Refusal.uncappable
  assembly.put("right", 3)
  if gates == 0 {
    expect assembly.put("quay", 9) fails Refusal.uncappable
  } else {
    assembly.put("quay", 9)
  }

  expect assembly.count("gate") == gates
}

// A strip of studs of two kinds, with perhaps a clearance, and three caps of small stocks.
fn strip_kit(edit rng: random.Rng) -> List<Part> {
  kinds: List<Text> = ["a", "b", "c"]
  strips = List.filled_by(2, at => {
    row = Cuboid(origin, Cell(rng.between(2, 12), 0, 0))
    takes = List.filled_by(2, _ => rng.sample(kinds, rng.between(1, 3)))
    sockets = row.cells().map(cell => {
      Socket { cell, facing: :up, kind: "stud", accepts: takes[Int(rng.chance(0.1))] }
    })

    spot = Cell(rng.below(12), rng.below(2), rng.between(2, 3))
    Part { name: "strip {at}", solid: [row], sockets, clearance: [Cuboid(spot, spot)] }
  })

  strips + kinds.map(kind => Part {
    ..landing(kind, :down, kind, ["stud"]),
    solid: [Cuboid(origin, Cell(0, 0, rng.below(3)))],
    role: :cap,
    limit: if rng.chance(0.8) { rng.below(20) } else { none },
  })
}

test "a pose is only refused early if the full search refuses it too" (seed: Int) {
  var rng = random.new(seed)
  var assembly = assembly_of(strip_kit(edit rng))
  for _ in 0..20 {
    (part, pose) = (rng.below(2), Pose { offset: Cell(rng.below(9), rng.below(4), rng.below(4)) })
    var site = copy assembly.site, offers = OfferIndex(edit rng)
    lifted = site.displaced_by(Sketch(site.catalog, part, pose)) else continue
    draft = Draft { body: place(site.catalog, part, pose), lifted }
    _ = assembly.add(part, pose, edit rng) catch _ {
      expect settle(edit site, edit offers, draft, edit rng, 100) fails NoCaps.impossible
      continue
    }
  }
}

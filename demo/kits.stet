// Three kits to start from. Each begins with the part that a model grows from.

import snapkit { Cell, Cuboid, Direction, Part, Socket }

const middle = Cell(0, 0, 0)

// Takes the first and last cell along each axis.
fn box(x: (Int, Int), y: (Int, Int), z: (Int, Int)) -> Cuboid {
  Cuboid(Cell(x.0, y.0, z.0), Cell(x.1, y.1, z.1))
}

// Returns a part with an arm in each of these directions, and a socket at the end of each.
fn junction(name: Str, kind: Str, reach: Int, arms: [Direction]) -> Part {
  Part {
    name,
    solid: arms.map(arm => Cuboid(middle, middle.toward(arm, reach))),
    sockets: arms.map(facing => Socket { cell: middle.toward(facing, reach), facing, kind }),
  }
}

// Returns a cap whose socket is on the west face of its cell (0, 0, 0).
fn cap(name: Str, kind: Str, fits: Str, solid: [Cuboid]) -> Part {
  socket = Socket { cell: middle, facing: :west, kind, accepts: [fits] }
  Part { name, solid, sockets: [socket], role: :cap }
}

// Every length is a multiple of five, so doors often meet. A docking port keeps a lane clear.
pub fn station() -> List<Part> {
  var hub = Part { ..junction("hub", "door", 2, Direction.all), weight: 2 }
  hub.solid.push(box((-1, 1), (-1, 1), (-1, 1)))

  mount = Socket {
    cell: Cell(4, 1, 0),
    facing: :north,
    kind: "mount",
    accepts: ["boom"],
    is_required: false,
  }

  habitat = Part {
    name: "habitat",
    solid: [box((0, 9), (0, 0), (0, 0)), box((1, 8), (-1, 1), (-1, 1))],
    sockets: [
      Socket { cell: middle, facing: :west, kind: "door" },
      Socket { cell: Cell(9, 0, 0), facing: :east, kind: "door" },
      mount,
      Socket { ..mount, cell: Cell(4, -1, 0), facing: :south },
    ],
    weight: 5,
  }

  wing = Part {
    name: "solar wing",
    solid: [box((0, 1), (0, 0), (0, 0)), box((2, 11), (-2, 2), (0, 0))],
    sockets: [Socket { cell: middle, facing: :west, kind: "boom", accepts: ["mount"] }],
    clearance: [box((2, 11), (-2, 2), (1, 12))],
    stays_upright: true,
  }

  dock = cap("docking port", "door", "door", [
    box((0, 2), (0, 0), (0, 0)),
    box((1, 1), (-1, 1), (-1, 1)),
  ])
  [
    hub,
    habitat,
    wing,
    Part { ..junction("tunnel", "door", 2, [:east, :west]), weight: 2 },
    Part { ..dock, clearance: [box((3, 40), (-2, 2), (-2, 2))], limit: 4 },
    cap("hatch", "door", "door", [Cuboid(middle, middle)]),
  ]
}

// The boiler's clearance is the ground, which keeps every pipe above it.
pub fn pipes() -> List<Part> {
  var boiler = Part { ..junction("boiler", "pipe", 4, [:east, :west, :north, :south]), limit: 1 }
  boiler.solid.extend([box((-3, 3), (-2, 2), (-1, 6)), box((-2, 2), (-3, 3), (-1, 6))])
  boiler.clearance = [box((-1_000_000, 1_000_000), (-1_000_000, 1_000_000), (-1_000_000, -2))]

  var valve = Part { ..junction("valve", "pipe", 1, [:east, :west]), limit: 6, weight: 2 }
  valve.solid.extend([box((0, 0), (0, 0), (1, 1)), box((-1, 1), (-1, 1), (2, 2))])
  valve.clearance = [box((-2, 2), (-2, 2), (2, 5))]
  [
    boiler,
    Part { ..junction("pipe", "pipe", 4, [:east, :west]), weight: 6 },
    Part { ..junction("elbow", "pipe", 1, [:east, :up]), weight: 4 },
    Part { ..junction("tee", "pipe", 1, [:east, :west, :up]), weight: 3 },
    valve,
    cap("plug", "pipe", "pipe", [Cuboid(middle, middle)]),
  ]
}

// Legs, heads and tails are caps, so a creature has them however young it is.
pub fn creature() -> List<Part> {
  (trunks() + necks() + extremities()).map(part => Part { ..part, stays_upright: true })
}

// A neck has a different kind at each end, so it can't be put on backward.
const nape = Socket { cell: middle, facing: :west, kind: "nape", accepts: ["throat"] }

fn throat(cell: Cell) -> Socket {
  Socket { cell, facing: :east, kind: "throat", accepts: ["nape"] }
}

fn trunks() -> List<Part> {
  solid: List<Cuboid> = [box((-2, 2), (-1, 1), (-1, 1)), box((-1, 1), (-2, 2), (-1, 2))]
  front = Socket { cell: Cell(2, 0, 0), facing: :east, kind: "spine" }
  sockets: List<Socket> = [
    Socket { cell: Cell(-2, 0, 0), facing: :west, kind: "spine" },
    Socket { cell: Cell(0, 2, 0), facing: :north, kind: "hip", accepts: ["limb"] },
    Socket { cell: Cell(0, -2, 0), facing: :south, kind: "hip", accepts: ["limb"] },
  ]

  [
    Part { name: "chest", solid, sockets: sockets + [throat(Cell(2, 0, 1))], limit: 1 },
    Part { name: "belly", solid, sockets: sockets + [front], limit: 4 },
  ]
}

fn necks() -> List<Part> {
  neck = Part {
    name: "neck",
    solid: [box((0, 1), (0, 0), (0, 0)), box((1, 1), (0, 0), (0, 2))],
    sockets: [nape, throat(Cell(1, 0, 2))],
    weight: 2,
  }

  fork = Part {
    name: "forked neck",
    solid: [
      box((0, 0), (-3, 3), (0, 0)),
      box((0, 0), (3, 3), (0, 2)),
      box((0, 0), (-3, -3), (0, 2)),
    ],
    sockets: [nape, throat(Cell(0, 3, 2)), throat(Cell(0, -3, 2))],
    limit: 2,
  }

  [neck, fork]
}

fn extremities() -> List<Part> {
  (skull, snout) = (box((0, 2), (-1, 1), (0, 2)), box((3, 4), (-1, 1), (0, 0)))
  (left_ear, right_ear) = (box((0, 0), (1, 1), (3, 3)), box((0, 0), (-1, -1), (3, 3)))
  (thigh, shin) = (box((0, 1), (0, 0), (0, 0)), box((2, 2), (0, 0), (-4, 0)))
  foot = box((2, 3), (-1, 1), (-5, -5))
  (strut, vane) = (box((0, 0), (0, 0), (0, 3)), box((0, 4), (-2, 2), (4, 4)))
  tip = box((5, 8), (-1, 1), (4, 4))
  [
    cap("head", "nape", "throat", [skull, snout, left_ear, right_ear]),
    cap("leg", "limb", "hip", [thigh, shin, foot]),
    Part { ..cap("wing", "limb", "hip", [strut, vane, tip]), limit: 2 },
    cap("tail", "spine", "spine", [box((0, 3), (0, 0), (0, 0)), box((3, 3), (0, 0), (0, 4))]),
  ]
}

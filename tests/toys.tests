// Toy bricks, which have a socket for every cell.

import snapkit { Cell, Cuboid, Part, Socket }

const stud = Socket { cell: Cell(0, 0, 0), facing: :up, kind: "stud", accepts: ["tube"] }
const tube = Socket { cell: Cell(0, 0, 0), facing: :down, kind: "tube", accepts: ["stud"] }

pub const tile = Part {
  name: "tile",
  solid: [Cuboid(tube.cell, tube.cell)],
  sockets: [tube],
  role: :cap,
  stays_upright: true,
}

// A cap that's two cells high.
pub const cone = Part { ..tile, name: "cone", solid: [Cuboid(tube.cell, Cell(0, 0, 1))] }

pub fn plate(length: Int, width: Int, height: Int = 1) -> Part {
  cells = Cuboid(Cell(0, 0, 0), Cell(length - 1, width - 1, 0)).cells()
  studs = cells.map(cell => Socket { ..stud, cell: cell.toward(:up, height - 1) })
  Part {
    name: "{length}x{width}",
    solid: [Cuboid(Cell(0, 0, 0), Cell(length - 1, width - 1, height - 1))],
    sockets: studs + cells.map(cell => Socket { ..tube, cell, is_required: false }),
    stays_upright: true,
  }
}

pub fn brick(length: Int, width: Int) -> Part { plate(length, width, 3) }

pub fn base(side: Int) -> Part {
  slab = plate(side, side)
  Part { ..slab, name: "base", sockets: slab.sockets[..side * side], limit: 1 }
}

// Keeps everything from this height up clear.
pub fn with_ceiling(part: Part, height: Int) -> Part {
  Part { ..part, clearance: [Cuboid(Cell(-999, -999, height), Cell(999, 999, 999))] }
}

// A layer of cells from (1, 1, 0), each with a required socket on top that takes a plug.
pub fn slab(length: Int, width: Int) -> Part {
  box = Cuboid(Cell(1, 1, 0), Cell(length, width, 0))
  sockets = box.cells().map(cell => Socket { cell, facing: :up, kind: "pipe" })
  Part { name: "slab", solid: [box], sockets }
}

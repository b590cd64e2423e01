// Cells, directions and boxes on a right-handed grid, where x is east, y is north and z is up.

pub data Cell { x: Int, y: Int, z: Int }

pub Cell is Ordered

pub fn Cell.new(x: Int, y: Int, z: Int) -> Cell { Cell { x, y, z } }

pub const origin = Cell(0, 0, 0)

pub fn Cell.plus(self, other: Cell) -> Cell { Cell(@x + other.x, @y + other.y, @z + other.z) }
pub fn Cell.minus(self, other: Cell) -> Cell { Cell(@x - other.x, @y - other.y, @z - other.z) }

pub fn Cell.toward(self, direction: Direction, distance: Int = 1) -> Cell {
  match direction {
    :east => Cell(@x + distance, @y, @z)
    :west => Cell(@x - distance, @y, @z)
    :north => Cell(@x, @y + distance, @z)
    :south => Cell(@x, @y - distance, @z)
    :up => Cell(@x, @y, @z + distance)
    :down => Cell(@x, @y, @z - distance)
  }
}

fn lowest(a: Cell, b: Cell) -> Cell { Cell(min(a.x, b.x), min(a.y, b.y), min(a.z, b.z)) }
fn highest(a: Cell, b: Cell) -> Cell { Cell(max(a.x, b.x), max(a.y, b.y), max(a.z, b.z)) }

pub type Direction = east | west | north | south | up | down

pub fn Direction.opposite(self) -> Direction {
  match self {
    :east => :west
    :west => :east
    :north => :south
    :south => :north
    :up => :down
    :down => :up
  }
}

// A box of whole cells. It includes both corners, so it's never empty.
pub data Cuboid { low: Cell, high: Cell }
  where low.x <= high.x and low.y <= high.y and low.z <= high.z

pub Cuboid is Ordered

// Returns the box that has these two cells at opposite corners.
pub fn Cuboid.new(a: Cell, b: Cell) -> Cuboid { Cuboid { low: lowest(a, b), high: highest(a, b) } }

pub fn Cuboid.has(self, cell: Cell) -> Bool {
  @low.x <= cell.x <= @high.x and @low.y <= cell.y <= @high.y and @low.z <= cell.z <= @high.z
}

pub fn Cuboid.encloses(self, other: Cuboid) -> Bool { @has(other.low) and @has(other.high) }

pub fn Cuboid.overlaps(self, other: Cuboid) -> Bool {
  @low.x <= other.high.x
    and other.low.x <= @high.x
    and @low.y <= other.high.y
    and other.low.y <= @high.y
    and @low.z <= other.high.z
    and other.low.z <= @high.z
}

pub proof fn overlapping_is_sharing_a_cell(a: Cuboid, b: Cuboid) {
  claim a.overlaps(b) == any cell: Cell { a.has(cell) and b.has(cell) }

  spec corner = highest(a.low, b.low)
  prove if a.overlaps(b) { a.has(corner) and b.has(corner) }
}

// Returns the smallest box that encloses both.
pub fn Cuboid.hull(self, other: Cuboid) -> Cuboid {
  Cuboid { low: lowest(@low, other.low), high: highest(@high, other.high) }
}

// Returns the smallest box that encloses this one and all of those.
internal fn Cuboid.widened(self, boxes: [Cuboid]) -> Cuboid {
  claim result.encloses(self) and every box in boxes { result.encloses(box) }

  var bounds = self
  for box in boxes { bounds = bounds.hull(box) }
  bounds
}

// Returns the cells that are in both boxes, if there are any.
pub fn Cuboid.intersection(self, other: Cuboid) -> Cuboid? {
  if not @overlaps(other) { return none }
  Cuboid { low: highest(@low, other.low), high: lowest(@high, other.high) }
}

// Returns the number of cells along each axis.
pub fn Cuboid.size(self) -> Cell { @high.minus(@low).plus(Cell(1, 1, 1)) }

// Returns the number of cells, or none if that's too many for an Int.
pub fn Cuboid.volume(self) -> Int? {
  spec count = (@high.x - @low.x + 1) * (@high.y - @low.y + 1) * (@high.z - @low.z + 1)
  claim if result is some(volume) { volume == count } else { count > Int.max_value() }
  claim never panics

  area = try (try length(@low.x, @high.x)).checked_mul(try length(@low.y, @high.y))
  area.checked_mul(try length(@low.z, @high.z))
}

fn length(first: Int, last: Int) -> Int? { (try last.checked_sub(first)).checked_add(1) }

pub fn Cuboid.cells(self) -> List<Cell> {
  claim every cell: Cell { result.has(cell) == @has(cell) }

  var cells = List<Cell>()
  for x in @low.x..=@high.x {
    for y in @low.y..=@high.y {
      for z in @low.z..=@high.z {
        invariant every cell: Cell { cells.has(cell) == (@has(cell) and cell < Cell(x, y, z)) }

        cells.push(Cell(x, y, z))
      }
    }
  }

  cells
}

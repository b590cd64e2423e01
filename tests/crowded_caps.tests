// Kits whose larger caps would cover the openings next to their own.

import random
import snapkit { Catalog, Cell, Cuboid, Direction, Part, Socket, grow }

fn slab(name: Str, length: Int, width: Int, facing: Direction) -> Part {
  box = Cuboid(Cell(1, 1, 0), Cell(length, width, 0))
  is_required = facing == :up
  sockets = box.cells().map(cell => Socket { cell, facing, kind: "pipe", is_required })
  Part { name, solid: [box], sockets }
}

fn tile(length: Int, width: Int) -> Part {
  Part { ..slab("{length}x{width}", length, width, :down), role: :cap }
}

test "a baseplate can be tiled, though its larger tiles only fit at the edge" {
  kit = [slab("plate", 16, 16, :up), tile(1, 1), tile(2, 4), tile(4, 4), tile(6, 6)]
  var rng = random.new(1)
  expect grow(Catalog(kit), "plate", 0, edit rng).placements.size == 1 + 16 * 16
}

// Kits whose caps compete for a small stock, and never for space.

import random
import snapkit { Catalog, Cell, Cuboid, Model, Options, Part, Socket, StartError, grow }
import /src/samples { plug }

fn tile(name: Str, limit: Size? = none, weight: u32 = 1) -> Part {
  socket = Socket { ..plug.sockets[0], kind: name, accepts: ["stud"] }
  Part { ..plug, name, sockets: [socket], limit, weight }
}

fn plate(length: Int, width: Int, accepts: fn(Cell) -> List<Text>) -> Part {
  slab = Cuboid(Cell(1, 1, 0), Cell(length, width, 0))
  sockets =
    slab.cells().map(cell => Socket { cell, facing: :up, kind: "stud", accepts: accepts(cell) })
  Part { name: "plate", solid: [slab], sockets }
}

fn grown(kit: [Part], steps: Size, max_dead_ends: Size, seed: Int = 1) -> Model {
  var rng = random.new(seed)
  grow(Catalog(kit), kit[0].name, steps, edit rng, Options { max_dead_ends })
}

fn baseplate() -> Part {
  plate(48, 48, cell => if cell.x <= 24 { ["grey", "red"] } else { ["grey"] })
}

test "a baseplate's greys are left for the studs that take nothing else" {
  kit = [baseplate(), tile("grey", 1152, weight: each(9, 1)), tile("red")]
  expect grown(kit, 0, each(0, 1000)).parts_list.map(line => line.count) == [1, 1152, 1152]
}

test "a baseplate that's one grey short is uncappable" {
  kit = [baseplate(), tile("grey", 1151, weight: each(9, 1)), tile("red")]
  expect grown(kit, 0, each(0, 1000)) fails StartError.uncappable
}

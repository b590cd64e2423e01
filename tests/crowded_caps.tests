// Kits whose larger caps would cover the openings next to their own.

import random { Rng }
import snapkit { Catalog, Cell, Cuboid, Options, Part, Socket, StartError, grow }
import /src/samples { plug }
import ./bench { grown }
import ./toys { base, slab, tile }

// A cap that can go on a slab by any of its cells.
fn panel(length: Int, width: Int) -> Part {
  shape = slab(length, width)
  sockets = shape.sockets.map(socket => Socket { ..socket, facing: :down, is_required: false })
  Part { ..shape, name: "{length}x{width}", sockets, role: :cap }
}

test "a slab can be covered, though its larger panels only fit at the edge" {
  kit = [slab(16, 16), panel(1, 1), panel(2, 4), panel(4, 4), panel(6, 6)]
  expect grown(kit, 0, 1).placements.size == 1 + 16 * 16
}

test "a new cap isn't shared, even by openings that it would cover exactly" {
  expect grown([slab(3, 3), panel(3, 3)], 0, 1) fails StartError.uncappable
}

fn random_box(edit rng: Rng) -> Cuboid {
  corners = List.filled_by(2, _ => Cell(rng.between(-3, 3), rng.between(-3, 3), rng.below(4)))
  Cuboid(corners[0], corners[1])
}

// Any dead end here would recur at each stud, and so exhaust any limit on a large enough slab.
test "a small cap that fits everywhere makes a search needless, whatever larger ones there are" (
  seed: Int,
) {
  var rng = random.new(seed)
  spacing = rng.between(1, 3)
  var studded = slab(rng.between(1, 4) * spacing, rng.between(1, 4) * spacing)
  studded.sockets.retain(stud => stud.cell.x % spacing == 0 and stud.cell.y % spacing == 0)
  post = Part { ..plug, solid: [Cuboid(Cell(0, 0, 0), Cell(0, 0, rng.below(3)))] }
  larger = List.filled_by(3, at => Part {
    ..post,
    name: "cap {at}",
    solid: post.solid + List.filled_by(rng.below(3), _ => random_box(edit rng)),
    clearance: List.filled_by(rng.below(2), _ => random_box(edit rng)),
    limit: if rng.chance(0.5) { rng.below(4) } else { none },
    weight: 9,
  })

  catalog = Catalog([studded, post] + larger)
  model = grow(catalog, "slab", 0, edit rng, Options { max_dead_ends: 0 })
  expect model.placements.size == 1 + studded.sockets.size
}

test "bars that have to alternate like a checkerboard are usually fitted, scarce or not" {
  set_time_limit(120s)
  var studded = base(23)
  studded.sockets.retain(stud => stud.cell.x % 2 == 0 and stud.cell.y % 2 == 0)
  bar = Part { ..tile, name: "bar", solid: [Cuboid(Cell(-1, 0, 0), Cell(1, 0, 0))] }
  limit: Size? = if each(false, true) { 144 } else { none }
  catalog = Catalog([studded, Part { ..bar, limit }])
  var started = 0
  for seed in 0..200 {
    var rng = random.new(seed)
    model = grow(catalog, "base", 0, edit rng) catch _ { continue }
    expect model.placements.size == 1 + 144
    started += 1
  }

  expect started >= 160
}

// Plates that have thousands of poses and of sockets, and that seldom fit. These would take minutes
// if each pose were worked out in full.

import snapkit { AttachError, Cell, Cuboid, Part, Turn }
import /src/samples { limited, plug }
import ./bench { Bench }
import ./toys { base, brick, cone, plate, tile, with_ceiling }

test "a box of bricks with just enough tiles is built to the end" {
  bricks = [limited(brick(2, 4), 200), limited(brick(2, 2), 200)]
  plates = [limited(plate(6, 12), 20), limited(plate(16, 16), 4)]
  var bench = Bench([base(32)] + bricks + plates + [limited(tile, 1024)], 0)
  while bench.step() {}
  expect bench.bill().ends_with(", 1024 tile")
}

test "a plate doesn't fit under a ceiling that leaves no room for its tiles" {
  var bench = Bench([with_ceiling(base(16), 2), plate(16, 16), tile], 0)
  expect not bench.step() and bench.bill() == "1 base, 256 tile"
}

test "a plate doesn't fit if it has more studs than there are tiles" {
  var bench = Bench([base(12), plate(16, 16), limited(tile, 200)], 0)
  expect not bench.step() and bench.bill() == "1 base, 144 tile"
}

test "a large plate is attached in the only pose that there are enough tiles for" {
  var bench = Bench([base(48), plate(48, 48), limited(tile, 2304)], 0)
  bench.attach("48x48", 0, 0)
  expect bench.model().placements[1].solid == [Cuboid(Cell(0, 0, 1), Cell(47, 47, 1))]
  expect bench.bill() == "1 base, 1 48x48, 2304 tile"
}

// The ways that a plate can be short of room or of stock for its caps.
type Want = room_for_tiles | room_for_cones | tiles | tiles_and_cones | tiles_where_cones_wont_fit

// Returns a kit that's short by one cell or one cap, unless it has that `extra`. Where caps are
// limited, the plate then has to cover the whole base.
fn tight_kit(want: Want, extra: Size) -> List<Part> {
  (floor, slab) = (base(14), limited(plate(18, 18), 1))
  count = 18 * 18 - 1 + extra
  match want {
    :room_for_tiles => [with_ceiling(floor, 2 + extra), slab, tile]
    :room_for_cones => [with_ceiling(floor, 3 + extra), slab, cone]
    :tiles => [floor, slab, limited(tile, count), plug]
    :tiles_and_cones => [floor, slab, limited(tile, count - 100), limited(cone, 100)]
    :tiles_where_cones_wont_fit => [with_ceiling(floor, 3), slab, limited(tile, count), cone]
  }
}

test "whatever a plate is short of, it's soon refused, and it fits once there's just enough" {
  extra = each(0, 1)
  var bench = Bench(tight_kit(each(Want.all), extra), 0)
  var by_hand = copy bench
  expect bench.step() == (extra == 1)
  if extra == 1 {
    by_hand.attach("18x18", 0, 0)
  } else {
    expect by_hand.attach("18x18", 0, 0) fails AttachError.uncappable
  }
}

test "two vast plates are joined without comparing each socket with each" {
  var bench = Bench([base(160), plate(160, 160), tile], 0)
  bench.attach("160x160", 0, 0, own_socket: 160 * 160, turn: Turn {})
  expect bench.bill() == "1 base, 1 160x160, 25600 tile"
}

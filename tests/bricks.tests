// Plates that have thousands of poses and of sockets, and that seldom fit. These would take minutes
// if each pose were worked out in full.

import snapkit { Cell, Cuboid }
import ./plumbing { Bench, limited }
import ./toys { base, brick, plate, tile, with_ceiling }

test "a box of bricks with just enough tiles is built to the end" {
  bricks = [limited(brick(2, 4), 200), limited(brick(2, 2), 200)]
  plates = [limited(plate(6, 12), 20), limited(plate(16, 16), 4)]
  var bench = Bench([base(32)] + bricks + plates + [limited(tile, 1024)], 0)
  while bench.step() {}
  expect bench.bill().ends_with(", 1024 tile")
}

test "a plate doesn't fit under a ceiling that leaves no room for its tiles" {
  var bench = Bench([with_ceiling(base(16), 2), plate(16, 16), tile], 0)
  expect not bench.step() and bench.bill() == "1 base, 256 tile"
}

test "a plate doesn't fit if it has more studs than there are tiles" {
  var bench = Bench([base(12), plate(16, 16), limited(tile, 200)], 0)
  expect not bench.step() and bench.bill() == "1 base, 144 tile"
}

test "a large plate is attached in the only pose that there are enough tiles for" {
  var bench = Bench([base(48), plate(48, 48), limited(tile, 2304)], 0)
  bench.attach("48x48", 0, 0)
  expect bench.model().placements[1].solid == [Cuboid(Cell(0, 0, 1), Cell(47, 47, 1))]
  expect bench.bill() == "1 base, 1 48x48, 2304 tile"
}

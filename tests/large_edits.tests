// Edits of large models, which would take minutes if each one looked at everything.

import snapkit { AttachError, Cell, Cuboid, SocketId }
import /src/samples { keyed_cap, limited, plug, room }
import ./bench { Bench }
import ./ladders { face, favored_rung, ladder, rail, run_of }
import ./plumbing { lid, mast, pipe, tank, tee }

test "half of a run of 20,000 pipes can be cut off and laid again" {
  var bench = Bench([pipe, plug], 0)
  bench.lay("pipe", 0, 20_000)
  expect bench.remove(10_000) == List.filled_by(10_001, at => 10_000 + at)
  expect bench.bill() == "10000 pipe, 2 plug"
  expect bench.caps() == [Cell(-2, 0, 0), Cell(29_999, 0, 0)]
  bench.lay("pipe", 9999, 10_000)
  expect bench.bill() == "20000 pipe, 2 plug"
}

test "the cap at the end of a run of 20,000 pipes can be changed 20,000 times" {
  var bench = Bench([pipe, plug, mast], 0)
  bench.lay("pipe", 0, 20_000)
  end = SocketId { placement: 20_000, socket: 1 }
  for _ in 0..10_000 {
    for name in ["plug", "mast"] { bench.growth.change_cap(end, name, edit bench.rng) }
  }

  placements = bench.model().placements
  expect placements.size == 20_003
  expect placements[20_002].solid == [Cuboid(Cell(60_002, 0, 0), Cell(60_006, 0, 0))]
}

test "thousands of scarce caps don't slow edits that exchange one, or that are refused" {
  var bench =
    Bench([pipe, tee, tank, room("riser", [:west, :east, :up]), limited(plug, 5000), lid], 0)
  bench.attach("tank", 0, 0)
  bench.attach("tee", 0, 1, own_socket: 0)
  bench.lay("tee", 2, 10_000)

  // Once the plugs run out, each riser takes one from a tee. The removal takes the last.
  bench.lay("riser", 10_002, 4998)
  expect bench.remove(1) == [1] and bench.bill().ends_with("5000 plug, 10001 lid")
  for _ in 0..5000 {
    expect bench.lay("riser", 14_999, 1) fails AttachError.uncappable
  }
}

test "a removal can leave an opening on every body that stays" {
  // A rung goes with the near rail, since that's where its required socket is.
  var footed = favored_rung
  footed.sockets[0].is_required = true
  near = rail("near", [face(:north, ["rung", "plug"])])
  far = rail("far", [face(:south, ["rung", "plug"])])
  parts = [near, far, footed, keyed_cap("plug")]
  var bench = ladder(parts, run_of("near", 50_000), run_of("far", 50_000))
  expect bench.bill() == "1 yoke, 50000 near, 50000 far, 50000 rung, 2 plug"
  expect bench.remove(1).size == 50_000
  expect bench.bill() == "1 yoke, 50000 far, 50000 rung, 2 plug"
}

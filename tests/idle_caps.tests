// Caps that close no opening, and bodies that could use them.

import random { Rng }
import snapkit { Cell, Cuboid, Direction, Part, Socket }
import /src/samples { keyed_cap, limited }
import ./bench { Bench }
import ./inspector { can_admit, collide, pieces_of, takes_needless_cap, ways_to_join }
import ./ladders { end, face, favored_rung, ladder, rail, run_of, rung, upright_room, yoke }

const needy_rail = rail("n", [face(:north, ["rung"])])
const easy_rail = rail("s", [face(:south, ["rung"], is_required: false)])

// Builds a ladder, and removes the rail that needed its rungs. The last body is then at `rungs`.
fn half_ladder(parts: [Part], rungs: Size, seed: Int) -> Bench {
  var bench = ladder([needy_rail, easy_rail] + parts, run_of("n", rungs), run_of("s", rungs), seed)
  _ = bench.remove(1)
  bench
}

test "a part that needs one of two idle rungs leaves the other" {
  x = upright_room("x", [
    end(:west),
    face(:east, ["red", "blue"]),
    face(:down, ["red", "rung"]),
    face(:up, ["rung"]),
  ])

  colors = each(["red", "blue"], ["blue", "red"])
  parts = [x, limited(rung, 2), keyed_cap("plug")] + colors.map(name => limited(keyed_cap(name), 1))
  var bench = half_ladder(parts, 2, each(0..200))
  rungs = bench.model().placements.filter(one => one.name == "rung")
  bench.attach("x", 2, 1, own_socket: 0)
  expect rungs.size == 2 and rungs.count(one => bench.model().placements.has(one)) == 1
  expect bench.bill() == "1 yoke, 2 s, 1 x, 2 rung, 1 plug, 1 {colors[0]}, 1 {colors[1]}"
}

test "a cap that closes an opening is exchanged before an idle one is taken" {
  x = upright_room("x", [end(:west), face(:up, ["rung", "red"])])
  y = rail("y", [face(:up, ["red", "blue"])])
  caps = [limited(rung, 1), keyed_cap("plug"), limited(keyed_cap("red"), 1), keyed_cap("blue")]
  var bench = half_ladder([x, y] + caps, 1, each(0..200))
  bench.attach("y", 1, 1, own_socket: 0)
  bench.put("red", 2, 2)
  bench.attach("x", 2, 1, own_socket: 0)
  expect bench.model().placements.first_where(one => one.name == "rung")?.bounds
    == Cuboid(Cell(3, -1, 0), Cell(3, 1, 0))
  expect bench.bill() == "1 yoke, 1 s, 1 x, 1 y, 1 rung, 1 plug, 1 red, 1 blue"
}

// A ladder whose rungs close two openings, one or none, with a random part to put on its end.
fn random_ladder(edit rng: Rng) -> (List<Part>, Bench) {
  kinds: List<Text> = ["rung", "red", "blue", "awning"]
  sides: List<Direction> = [:north, :south, :up, :down]
  x = rail("x", rng.sample(sides, rng.between(1, 4)).map(facing => {
    accepts = rng.sample(kinds, rng.between(1, 2))
    face(facing, if rng.chance(0.5) { accepts + ["rung"] } else { accepts })
  }))

  // Two awnings on neighboring faces are in each other's way.
  awning = Part { ..keyed_cap("awning"), solid: [Cuboid(Cell(-2, -2, 0), Cell(2, 2, 0))] }
  var caps = [keyed_cap("red"), keyed_cap("blue"), awning].map(part => limited(part, rng.below(3)))
    + [limited(favored_rung, 4), keyed_cap("plug")]

  rng.shuffle(edit caps)
  rails = [("n", Direction.north), ("t", Direction.south)].map(((name, facing)) => {
    rail(name, [face(facing, ["rung"] + rng.sample(kinds[1..3], 1))])
  })

  parts = [x, easy_rail] + rails + caps
  seed = rng.below(1000)
  far: List<Text> = List.filled_by(4, _ => if rng.chance(0.3) { "t" } else { "s" })
  var bench = ladder(parts, run_of("n", 4), far, seed)
  _ = bench.remove(rng.between(1, 3))
  ([yoke] + parts, bench)
}

// Returns how many caps were taken off or exchanged.
fn judge_ladder(seed: Int) -> Int {
  var rng = random.new(seed)
  (kit, start) = random_ladder(edit rng)
  var bench = start, taken = 0
  for _ in 0..2 {
    var bodies = pieces_of(kit, bench.model())
    caps = bodies.split_off(bench.bodies().size)
    last = bodies.size - 1
    new = ways_to_join(kit, 1, bodies[last].ports[1], own: 0)[0]
    bench.attach("x", last, 1, own_socket: 0) catch _ {
      expect not can_admit(kit, bodies, caps, new)
      break
    }

    unmoved = caps.filter(one => not collide(one, new))
    after = pieces_of(kit, bench.model())
    expect not takes_needless_cap(kit, bodies + [new], unmoved, after)
    taken += unmoved.count(one => not after.has(one))
  }

  taken
}

test "an idle cap is only taken if the part can't be capped without it, whatever is exchanged" {
  set_time_limit(120s)
  expect List.filled_by(200, judge_ladder).sum() > 100
}

test "no idle cap is taken needlessly from a generated ladder" (seed: Int) {
  _ = judge_ladder(seed)
}

test "a part can take a thousand idle rungs, and leaves those that it can do without" {
  // Each of its sockets could take a rung or a red.
  reds = each(0, 400)
  sockets = List.filled_by(1000, x => Socket { ..face(:up, ["rung", "red"]), cell: Cell(x, 0, 1) })
  rack = Part {
    ..upright_room("rack", [end(:west)] + sockets),
    solid: [Cuboid(Cell(-1, -1, -1), Cell(999, 1, 1))],
  }

  var bench = half_ladder(
    [rack, limited(rung, 1100), keyed_cap("plug"), limited(keyed_cap("red"), reds)],
    1100,
    0,
  )
  bench.attach("rack", 1100, 1, own_socket: 0)
  idle = bench.model().placements.count(one => one.name == "rung" and one.pose.offset.z == 0)
  expect idle == 100 + reds
}

// A ladder with two idle rungs beyond those that close both rails. Freeing one of those takes two
// plugs. The last body is at `2 * rungs + 2`.
fn broken_ladder(x: Part, rungs: Size, plugs: Size) -> Bench {
  near = rail("near", [face(:north, ["rung", "plug"])])
  far = rail("far", [face(:south, ["rung", "plug"])])
  parts = [
    easy_rail,
    x,
    near,
    far,
    limited(favored_rung, rungs + 2),
    limited(keyed_cap("plug"), plugs),
  ]
  var bench = ladder(parts, run_of("near", rungs + 2), run_of("far", rungs) + run_of("s", 2))
  _ = bench.remove(rungs + 1)
  bench
}

test "an idle rung is soon taken where hundreds of others can't quite be exchanged" {
  x = upright_room("x", [end(:west), face(:up, ["rung"]), face(:down, ["rung"])])
  var bench = broken_ladder(x, 300, plugs: 4)
  bench.lay("x", 602, 1)
  expect bench.bill() == "1 yoke, 2 s, 1 x, 300 near, 300 far, 302 rung, 3 plug"
}

test "an idle rung is soon spared where thousands of others can be exchanged" {
  x = rail("x", [face(:up, ["rung"])])
  var bench = broken_ladder(x, 5000, plugs: 9999)
  bench.lay("x", 10_002, 500)
  expect bench.bill() == "1 yoke, 2 s, 500 x, 5000 near, 5000 far, 5002 rung, 1002 plug"
}

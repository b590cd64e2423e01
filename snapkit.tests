import ./src/samples { cube, dish, junction, plug, room, straight }
import ./tests/bench { bill, grown }

fn bodies(model: Model) -> List<Placement> { model.placements.filter(one => not one.is_cap) }

test "each step adds one body, and both ends stay capped" {
  steps = each(0, 1, 30)
  model = grown([straight, Part { ..plug, limit: 2 }], steps)
  expect bill(model) == "{steps + 1} straight, 2 plug" and model.connections.size == steps + 2
  expect model.placements[0].pose == Pose {}
}

test "growth ends when the bodies or the caps run out" {
  expect bill(grown([Part { ..straight, limit: 4 }, plug], 99)) == "4 straight, 2 plug"
  expect bill(grown([junction, Part { ..plug, limit: 4 }], 99)) == "2 junction, 4 plug"
}

test "a part with one socket ends a branch for good only if it's a body" {
  start = Part { ..straight, weight: 0 }
  expect bodies(grown([start, plug], 99)).size == 1
  expect bodies(grown([start, Part { ..plug, role: :body_or_cap, limit: 2 }], 99)).size == 3
}

test "a model that can't start says why" {
  var rng = random.new(0)
  expect grow(Catalog([]), "hub", 1, edit rng) fails StartError.unknown_part
  expect grown([Part { ..straight, limit: 0 }, plug], 1) fails StartError.over_quota
  expect grown([straight], 1) fails StartError.uncappable
  expect grown([straight, Part { ..plug, limit: 1 }], 1) fails StartError.uncappable
}

test "each reason for not starting has its own words" {
  expect "{StartError.unknown_part}" == "the first part isn't in the catalog"
  expect "{StartError.over_quota}" == "the first part has a limit of 0"
  expect "{StartError.uncappable}" == "the first part's required sockets can't all be capped"
  expect "{StartError.gave_up}" == "the search for the first part's caps reached max_dead_ends"
}

expect Options {} == Options { order: :at_random, max_dead_ends: 1000 }

test "a search that gives up isn't reported as impossible" {
  expect grown([cube("elbow", [:east, :up]), dish], 1) fails StartError.uncappable

  kit = [cube("corner", [:east, :north, :up]), dish, Part { ..plug, limit: 1 }]
  expect grown(kit, 1, options: Options { max_dead_ends: 0 }) fails StartError.gave_up
  expect grown(kit, 1) fails StartError.uncappable
}

test "four bends close into a ring that needs no caps" {
  // With a different kind at each end, an upright bend can only turn one way.
  var bend = Part { ..room("bend", [:east, :north]), stays_upright: true }
  bend.sockets[0] = Socket { ..bend.sockets[0], kind: "spigot", accepts: ["bell", "pipe"] }
  bend.sockets[1] = Socket { ..bend.sockets[1], kind: "bell", accepts: ["spigot", "pipe"] }
  stop = Part { ..plug, sockets: [Socket { ..plug.sockets[0], accepts: ["spigot", "bell"] }] }
  model = grown([bend, stop], 99, each(0..5))
  expect bill(model) == "4 bend" and model.connections.size == 4
}

fn positions(order: Order) -> List<Int> {
  bodies(grown([straight, plug], 4, options: Options { order })).map(one => one.pose.offset.x)
}

test "the order decides which end grows" {
  expect positions(:oldest_first) == [0, 1, -1, 2, -2]
  expect positions(:newest_first) == [0, -1, -2, -3, -4]
}

test "a socket is tried again once a cap has been freed" {
  // The hub takes both plugs. A fork needs a second one, which only a stopper can free.
  var hub = Part { ..room("hub", [:east, :west]), weight: 0 }, any_plug = Part { ..plug, limit: 2 }
  hub.sockets[1].kind = "drain"
  hub.sockets[1].accepts = ["drain", "plug"]
  hub.sockets[0].accepts = ["pipe", "plug"]
  any_plug.sockets[0].kind = "plug"
  any_plug.sockets[0].accepts = ["drain", "pipe"]
  fork = Part {
    ..junction,
    sockets: junction.sockets.map(socket => Socket { ..socket, accepts: ["pipe", "plug"] }),
  }

  kit = [hub, fork, cube("stopper", [:up], "drain"), any_plug]
  model = grown(kit, 99, options: Options { order: each(Order.all) })
  expect bill(model) == "1 hub, 1 junction, 1 stopper, 2 plug"
}

test "the order decides which socket is tried again first" {
  // A junction needs a plug more than it frees, so both pipes wait until the drain has a stopper.
  var hub = Part { ..room("hub", [:down, :east, :west]), weight: 0 }
  hub.sockets[0] = Socket { ..hub.sockets[0], kind: "drain", accepts: ["drain", "pipe"] }
  inlet = Socket { ..plug.sockets[0], accepts: ["drain", "pipe"] }
  kit = [
    hub,
    junction,
    cube("stopper", [:up], "drain"),
    Part { ..plug, sockets: [inlet], limit: 3 },
  ]
  fork = grown(kit, 2, options: Options { order: :newest_first }).placements[2]
  expect fork.name == "junction" and fork.pose.offset == Cell(-3, 0, 0)
}

test "a seed decides the model, and a longer growth keeps a shorter one's bodies" {
  kit = [junction, straight, plug]
  expect grown(kit, 30, 1) == grown(kit, 30, 1) and grown(kit, 30, 1) != grown(kit, 30, 2)
  expect bodies(grown(kit, 30, 1))[..11] == bodies(grown(kit, 10, 1))
}

test "taking the steps by hand gives grow's model, even if they're watched" {
  kit = [junction, straight, plug]
  options = Options { order: each(Order.all) }
  var rng = random.new(5)
  var growth = Growth(Catalog(kit), "junction", edit rng, options)
  for steps in 1..=12 {
    expect growth.step(edit rng) and growth.model() == grown(kit, steps, 5, options)
  }
}

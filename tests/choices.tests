// The choices that growth makes among several that would all give a finished model. The inspector
// accepts any of those, so these tests count how often each is made.

import random
import snapkit { Catalog, Cell, Cuboid, Direction, Model, Options, Part, Pose, Socket, Turn, grow }
import /src/samples { cube, dish, keyed_cap, plug, room, straight }
import ./bench { Bench, grown }
import ./toys { plate, tile }

const runs = 600
const base = Part { ..cube("base", [:up]), weight: 0 }

// Returns one model for each of many seeds.
fn models(kit: [Part], steps: Size, options: Options = Options {}) -> List<Model> {
  catalog = Catalog(kit)
  var found = List<Model>()
  for seed in 0..runs {
    var rng = random.new(seed)
    found.push(grow(catalog, kit[0].name, steps, edit rng, options))
  }

  found
}

// Says whether a count is within four standard deviations of this share of the runs.
fn is_about(count: Int, share: F64) -> Bool {
  mean = F64(runs) * share
  (F64(count) - mean).abs() <= 4.0 * (mean * (1.0 - share)).sqrt()
}

fn expect_even(choices: [Direction], among: [Direction]) {
  for wanted in among {
    expect is_about(choices.count(choice => choice == wanted), 1.0 / F64(among.size))
  }
}

test "a model starts from the part that's named, whatever its place, role and weight" {
  kit = [straight, base, plug, cube("elbow", [:east, :up])]
  part = each(0..4)
  var rng = random.new(0)
  first = grow(Catalog(kit), kit[part].name, each(0, 3), edit rng).placements[0]
  expect first.part == part and first.name == kit[part].name
  expect first.pose == Pose {} and not first.is_cap
}

test "bodies are chosen in proportion to their weights, however many poses they have" {
  elbow = Part { ..cube("elbow", [:east, :up]), weight: 3 }
  kit = [base, elbow, Part { ..straight, weight: 6 }, cube("stopper", [:up]), plug]
  names = models(kit, 1).map(model => model.placements[1].name)
  expect is_about(names.count(name => name == "straight"), 0.6)
  expect is_about(names.count(name => name == "elbow"), 0.3)
  expect is_about(names.count(name => name == "stopper"), 0.1)
}

test "the share of a body that doesn't fit goes to the others by their weights" {
  misfit = Part { ..cube("cable", [:up], "wire"), weight: 50 }
  kit = [base, misfit, cube("stopper", [:up]), Part { ..straight, weight: 4 }, plug]
  expect is_about(models(kit, 1).count(model => model.placements[1].name == "straight"), 0.8)
}

test "caps are chosen in proportion to their weights" {
  kit = [base, plug, Part { ..plug, name: "lamp", weight: 4 }]
  expect is_about(models(kit, 0).count(model => model.placements[1].name == "lamp"), 0.8)
}

test "a scarce cap is chosen by its weight, as long as that leaves enough for the others" {
  var pipe = straight
  pipe.sockets[0].accepts = ["pipe", "lamp"]
  limit = each(1, 2)
  kit = [pipe, Part { ..plug, limit, weight: 4 }, keyed_cap("lamp")]
  lamps = models(kit, 0).count(model => model.placements[1].name == "lamp")
  expect is_about(lamps, if limit == 1 { 1.0 } else { 0.2 })
}

test "a body is as likely to take one pose as another" {
  elbows = models([base, cube("elbow", [:east, :up]), plug], 1).map(model => model.placements[1])
  outlets = elbows.flat_map(elbow => elbow.sockets.map(socket => socket.facing))
  expect_even(outlets, among: [:east, :west, :north, :south])
}

test "a cap is as likely to take one pose as another" {
  lever = Part { ..plug, solid: [Cuboid(Cell(0, 0, 0), Cell(1, 0, 0))] }
  handles = models([base, lever], 0).map(model => model.placements[1].pose.turn.east)
  expect_even(handles, among: [:east, :west, :north, :south])
}

test "by default, each open socket is as likely to grow next as another" {
  hub = Part { ..cube("hub", Direction.all), weight: 0 }
  stoppers = models([hub, cube("stopper", [:up]), plug], 2).map(model => model.placements[1..3])
  expect_even(stoppers.map(pair => pair[0].sockets[0].facing), among: Direction.all)
  expect_even(stoppers.map(pair => pair[1].sockets[0].facing), among: Direction.all)
}

// Two dishes can't sit on neighboring faces of one cell, and there's only one plug. So three faces
// around a corner can't be capped, which takes a dead end to find out.
const tight_caps: List<Part> = [Part { ..dish, weight: 1_000_000 }, Part { ..plug, limit: 1 }]
const no_dead_ends = Options { max_dead_ends: 0 }

test "a pose whose search for caps gives up is passed over, and the part's other poses aren't" {
  // A manifold leaves such a corner open unless its main pipe lies level.
  manifold = cube("manifold", [:east, :west, :north, :down])
  for model in models([base, manifold] + tight_caps, 1, no_dead_ends) {
    expect model.placements[1].name == "manifold"
    expect model.placements[1].pose.turn.east is not (:up | :down)
  }
}

test "a part whose every search gives up is passed over, and the other parts aren't" {
  hub = Part { ..cube("hub", Direction.all), weight: 1_000_000 }
  for model in models([base, hub, straight] + tight_caps, 1, no_dead_ends) {
    expect model.placements[1].name == "straight"
  }
}

fn port_cap(name: Str) -> Part { keyed_cap(name, ["port"]) }

test "each step may back out of just as many dead ends as it's allowed" {
  // The drain's hood leaves the vent room for nothing but the only adapter, which the gauge needs.
  // So the hood has to be taken back.
  var header = cube("header", [:down, :east, :west, :up])
  header.sockets[1] = Socket { ..header.sockets[1], kind: "port", accepts: ["hood", "bung"] }
  header.sockets[2] = Socket { ..header.sockets[2], kind: "port", accepts: ["adapter", "mast"] }
  header.sockets[3] = Socket { ..header.sockets[3], kind: "port", accepts: ["adapter"] }
  beyond_the_vent = Cuboid(Cell(0, 0, -3), Cell(0, 0, -3))
  hood = Part { ..port_cap("hood"), clearance: [beyond_the_vent], weight: 1_000_000 }
  mast = Part { ..port_cap("mast"), solid: [Cuboid(Cell(0, 0, 0), Cell(0, 0, 1))] }
  kit = [base, header, hood, mast, Part { ..port_cap("adapter"), limit: 1 }, port_cap("bung"), plug]
  expect models(kit, 1, no_dead_ends).all(model => model.placements[1].name == "plug")
  expect models(kit, 1, Options { max_dead_ends: 1 })
    .all(model => model.placements[1].name == "header")
}

test "colors are chosen by their weights, however many of them are scarce" {
  colors =
    List.filled_by(9, at => Part { ..plug, name: "{at}", limit: at % 3, weight: u32(at + 1) })
  bodies = [Part { ..straight, name: "red", weight: 3 }, Part { ..straight, name: "blue" }]
  found = models([base] + bodies + colors, 1)
  expect is_about(found.count(model => model.placements[1].name == "red"), 0.75)
  expect is_about(found.count(model => model.placements[2].name == "8"), 9.0 / 33.0)
}

test "scarce red tiles are scattered over a baseplate" {
  catalog = Catalog([toys.base(48), tile, Part { ..tile, name: "red", limit: 100 }])
  var rng = random.new(each(0..200))
  reds = grow(catalog, "base", 0, edit rng).placements.filter(one => one.name == "red")
  for band in 0..4 {
    expect reds.count(one => one.pose.offset.x / 12 == band) >= 5
  }
}

test "each of a hub's doors is as likely as another to get its one dock" {
  kit = [room("hub", Direction.all), plug, Part { ..plug, name: "dock", limit: 1 }]
  docks = models(kit, 0).flat_map(model => model.placements.filter(one => one.name == "dock"))
  for door in kit[0].sockets {
    expect 60 <= docks.count(dock => dock.pose.offset == door.cell_ahead()) <= 140
  }
}

const foot = Socket { cell: Cell(0, 0, 0), facing: :down, kind: "foot", is_required: false }
const foothold = Socket { ..foot, facing: :up }
const six_by_one = plate(6, 1)

// Six studs that each take a tile or a red, and then a foot under the first.
const strip = Part {
  ..six_by_one,
  name: "strip",
  sockets: six_by_one.sockets[..6].map(stud => Socket { ..stud, accepts: ["tube", "red"] })
    + [foot],
  limit: 1,
}

// `build` takes the caps and a seed, and returns a model that has a strip.
fn expect_reds_scattered(build: fn([Part], Int) -> Model) {
  (limit, weight) = each((2, 1), (4, 9))
  red = Part { ..keyed_cap("red", ["stud"]), limit, weight: u32(weight) }
  var counts = [0; 6]
  for seed in 0..runs {
    placements = build([red, tile, dish, plug], seed).placements
    placed = placements.first_where(one => one.name == "strip") else panic("there's no strip")
    for x in 0..6 {
      above = placed.pose.cell(Cell(x, 0, 1))
      counts[x] += placements.count(one => one.name == "red" and one.pose.offset == above)
    }
  }

  expect counts.sum() > runs / 2
  for count in counts { expect is_about(count, F64(counts.sum()) / F64(6 * runs)) }
}

test "a first part's studs are equally likely to have a scarce cap" {
  expect_reds_scattered((caps, seed) => grown([strip] + caps, 0, seed))
}

test "studs are equally likely to have a scarce cap, though listed between crowded openings" {
  ends = cube("ends", [:west, :north]).sockets.map(end => Socket { ..end, cell: Cell(-9, 0, 0) })
  crowded = Part {
    ..strip,
    solid: strip.solid + [Cuboid(Cell(0, 0, 0), Cell(-9, 0, 0))],
    sockets: ends[..1] + strip.sockets + ends[1..],
  }

  expect_reds_scattered((caps, seed) => grown([crowded] + caps, 0, seed))
}

test "the studs of a body that a step adds are equally likely to have a scarce cap" {
  post = Part { ..cube("post", []), sockets: [foothold], weight: 0 }
  expect_reds_scattered((caps, seed) => grown([post, strip] + caps, 1, seed))
}

test "studs that a removal bares are equally likely to have a scarce cap" {
  cover = Part { ..six_by_one, name: "cover", sockets: six_by_one.sockets[6..] }
  expect_reds_scattered((caps, seed) => {
    var bench = Bench([strip, cover] + caps, seed)
    bench.attach("cover", 0, 0, own_socket: 0, turn: Turn {})
    _ = bench.remove(1)
    bench.model()
  })
}

test "studs are equally likely to lose a scarce cap in an exchange" {
  holder = Socket { ..strip.sockets[0], facing: :down, accepts: ["red"] }
  lamp = Part { ..cube("lamp", []), sockets: [foothold, holder] }
  expect_reds_scattered((caps, seed) => {
    var bench = Bench([strip, lamp] + caps, seed)
    bench.attach("lamp", 0, 6)
    bench.model()
  })
}

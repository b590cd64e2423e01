// Kits in which a body needs caps that are in use elsewhere.

import random
import snapkit { Catalog, Cell, Cuboid, Direction, Growth, Model, Part, Placement, Socket }
import /src/samples { dish, in_colors, keyed_cap, limited, room }
import ./bench { bill, body_count, grown }

// An upright room. A main takes another main or a bung, and a drain takes a bung or a cover.
fn manhole(name: Str, mains: [Direction], drains: [Direction] = []) -> Part {
  var part = Part { ..room(name, mains + drains), stays_upright: true }
  for edit socket in part.sockets {
    is_main = mains.has(socket.facing)
    socket.kind = if is_main { "main" } else { "drain" }
    socket.accepts = if is_main { ["main", "bung"] } else { ["bung", "cover"] }
  }

  part
}

const wye = manhole("wye", [:east, :west, :north], [:down])
const sewer = manhole("sewer", [:east, :west], [:down])
const cross = Part { ..manhole("cross", [:east, :west, :north, :south]), limit: 1 }
const cistern = Part { ..manhole("cistern", [:east], [:up, :down]), weight: 0 }

const cover = Part {
  ..keyed_cap("cover", ["drain"]),
  solid: [Cuboid(Cell(0, 0, 0), Cell(0, 0, 1))],
}

fn bungs(limit: Size) -> Part { limited(keyed_cap("bung", ["main", "drain"]), limit) }

fn count(model: Model, name: Str) -> Int { model.placements.count(one => one.name == name) }

// The caps that were in the first model and aren't in the second.
fn lifted(before: Model, after: Model) -> List<Placement> {
  before.placements.filter(one => not after.placements.has(one))
}

fn expect_no_step(kit: [Part]) {
  for seed in 0..200 {
    var rng = random.new(seed)
    var growth = Growth(Catalog(kit), kit[0].name, edit rng)
    before = growth.model()
    expect not growth.step(edit rng) and growth.model() == before
  }
}

test "ten bungs are enough for eight wyes" {
  expect count(grown([Part { ..wye, limit: 8 }, bungs(10), cover], 99, each(0..200)), "wye") == 8
}

test "several caps are exchanged in one step" {
  model = grown([cistern, cross, bungs(3), cover], 99, each(0..200))
  expect bill(model) == "1 cistern, 1 cross, 3 bung, 2 cover"
}

test "no cap is exchanged if one of the replacements has no room" {
  below = Cuboid(Cell(0, 0, -3), Cell(0, 0, -3))
  expect_no_step([Part { ..cistern, clearance: [below] }, cross, bungs(3), cover])
}

test "no cap is exchanged if the replacements would run out" {
  expect_no_step([cistern, cross, bungs(3), Part { ..cover, limit: 1 }])
}

test "no more caps are exchanged than the body needs, and none if the stock is enough" {
  limit = each(4, 5)
  kit = [cistern, cross, bungs(limit), cover]
  for seed in 0..200 {
    (before, after) = (grown(kit, 0, seed), grown(kit, 1, seed))
    expect count(after, "cross") == 1

    // The cross takes the place of one bung, and needs three.
    expect lifted(before, after).size == 1 + max(count(before, "bung") + 2 - limit, 0)
  }
}

test "a body that's in use as a cap is freed too" {
  valve = Part { ..bungs(2), role: :body_or_cap }
  main_only = Socket { ..cistern.sockets[0], accepts: ["bung"], is_required: false }
  start = Part { ..cistern, sockets: [main_only] + cistern.sockets[1..] }
  var rng = random.new(each(0..50))
  var growth = Growth(Catalog([start, valve, cover]), "cistern", edit rng)
  expect growth.step(edit rng) and growth.step(edit rng) and not growth.step(edit rng)
  expect growth.model().placements.count(one => one.name == "bung" and not one.is_cap) == 2
}

test "a large model goes on growing when its bungs are all on mains" {
  model = grown([wye, sewer, bungs(2000), cover], 20_000, 1)
  expect count(model, "wye") + count(model, "sewer") == 20_001 and count(model, "bung") <= 2000
}

test "a large model goes on growing when its scarce bungs and its covers come in 16 colors" {
  colors = in_colors(bungs(125), 16)
  model = grown([wye, sewer] + colors + in_colors(cover, 16), 20_000, 1)
  expect count(model, "wye") + count(model, "sewer") == 20_001
  expect colors.all(bung => count(model, bung.name) <= 125)
}

// Splits a part's stock unevenly among many colors, some of which may have none.
fn in_random_colors(part: Part, edit rng: random.Rng) -> List<Part> {
  var colors = in_colors(Part { ..part, limit: part.limit.map(_ => 0) }, rng.between(20, 60))
  for edit color in colors { color.weight = u32(rng.between(1, 9)) }
  for _ in 0..(part.limit else 0) {
    edit color = colors[rng.below(colors.size)]
    color.limit = color.limit.map(limit => limit + 1)
  }

  colors
}

test "however a scarce stock is split into colors and listed, all of it is soon put to use" {
  seed = each(0..4)
  var rng = random.new(seed)
  covers = if seed % 2 == 0 { cover } else { Part { ..cover, limit: 1501 } }
  var caps = in_random_colors(bungs(600), edit rng) + in_random_colors(covers, edit rng)
  rng.shuffle(edit caps)
  model = grown([wye] + caps, 1500, seed)

  // Growth only ends early when a wye can't have the one bung more that it needs.
  bungs_used = model.placements.filter(one => one.name.starts_with("bung"))
  expect count(model, "wye") == 1501
    or (bungs_used.size == 600 and bungs_used.all(one => one.sockets[0].facing != :up))
}

const hall = manhole("hall", [:east, :west])
const wide_cover = Part { ..cover, solid: dish.solid }

test "thousands of bungs whose covers have no room don't slow a large model" {
  ground = Cuboid(Cell(-99_999, -99_999, -9), Cell(99_999, 99_999, -3))
  base = Part { ..wye, name: "base", clearance: [ground], weight: 0 }
  model = grown([base, wye, sewer, hall, bungs(2000), cover], 20_000, 1)
  expect body_count(model) == 20_001 and count(model, "cover") == 0
}

test "thousands of bungs that could be exchanged don't slow a model whose covers are one too few" {
  crosses = Part { ..cross, limit: none, weight: 5 }
  caps = [Part { ..bungs(2000), weight: 99 }, Part { ..cover, limit: 301 }]
  model = grown([hall, crosses, Part { ..sewer, limit: 1500 }] + caps, 20_000, 1)
  expect body_count(model) == 20_001
}

// A row of drains, with one main at its west end.
fn gutter(drains: [Int]) -> Part {
  main = Socket { ..wye.sockets[1], cell: Cell(0, 0, 0) }
  sockets = drains.map(x => Socket { ..wye.sockets[3], cell: Cell(x, 0, 0) })
  Part {
    name: "gutter",
    solid: [Cuboid(Cell(0, 0, 0), Cell(999, 0, 0))],
    sockets: [main] + sockets,
    weight: 0,
  }
}

test "caps are found whose replacements fit together, among many that don't" {
  // Covers on drains two apart would overlap, and a drain beside another has no room for one.
  close = List.filled_by(40, at => 100 + at)
  staggered = List.filled_by(each(2, 3, 40), at => 200 + 2 * at)
  drains = each(close + staggered, staggered + close)
  kit = [
    gutter(drains),
    cross,
    Part { ..bungs(41 + staggered.size), weight: 1_000_000 },
    wide_cover,
  ]
  model = grown(kit, 1, 1)
  expect count(model, "cross") == Int(staggered.size > 2)
  expect count(model, "cover") == 2 * count(model, "cross")
}

test "a limit that's never approached doesn't change the model" {
  seed = each(0..5)
  expect grown([wye, sewer, cross, bungs(9999), cover], 300, seed)
    == grown([wye, sewer, cross, Part { ..bungs(0), limit: none }, cover], 300, seed)
}

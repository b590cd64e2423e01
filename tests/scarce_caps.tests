// Kits whose caps compete for a small stock, and never for space.

import random
import snapkit { Cell, Options, Part, Socket, StartError }
import /src/samples { keyed_cap, plug }
import ./bench { grown }
import ./toys { slab }

const no_dead_ends = Options { max_dead_ends: 0 }

fn color(name: Str, limit: Size? = none, weight: u32 = 1) -> Part {
  Part { ..keyed_cap(name, ["stud"]), limit, weight }
}

// A slab whose studs each take their own list of colors.
fn mosaic(length: Int, width: Int, accepts: fn(Cell) -> List<Text>) -> Part {
  shape = slab(length, width)
  sockets = shape.sockets.map(stud => Socket { ..stud, kind: "stud", accepts: accepts(stud.cell) })
  Part { ..shape, sockets }
}

fn baseplate() -> Part {
  mosaic(48, 48, cell => if cell.x <= 24 { ["grey", "red"] } else { ["grey"] })
}

test "a baseplate's greys are left for the studs that take nothing else" {
  kit = [baseplate(), color("grey", 1152, weight: each(9, 1)), color("red")]
  options = Options { max_dead_ends: each(0, 1000) }
  expect grown(kit, 0, 1, options).parts_list.map(line => line.count) == [1, 1152, 1152]
}

test "a baseplate that's one grey short is uncappable" {
  kit = [baseplate(), color("grey", 1151, weight: each(9, 1)), color("red")]
  options = Options { max_dead_ends: each(0, 1000) }
  expect grown(kit, 0, 1, options) fails StartError.uncappable
}

// By Hall's theorem there are enough tiles unless some colors, together, have fewer than there are
// studs that take nothing else.
fn has_enough(tiles: [Part], studs: [Socket]) -> Bool {
  var groups: List<List<Part>> = [[]]
  for one in tiles { groups = groups + groups.map(group => group + [one]) }
  groups.all(group => {
    confined = studs.count(stud => (stud.accepts else []).all(kind => {
      group.any(one => one.name == kind)
    }))

    confined <= group.sum(one => one.limit else studs.size)
  })
}

test "a first or a later part is capped just if the stock allows, with no dead end" (seed: Int) {
  var rng = random.new(seed)
  colors: List<Text> = ["grey", "red", "blue", "green", "black"]
  var studded =
    mosaic(rng.between(1, 8), rng.between(1, 8), _ => { rng.sample(colors, rng.between(1, 3)) })

  // The stock is close to what one way of capping the plate uses.
  studs = studded.sockets
  used = studs.map(stud => (stud.accepts else [])[0])
  tiles = colors.map(name => {
    limit = max(used.count(kind => kind == name) + rng.between(-1, 1), 0)
    color(name, if rng.chance(0.9) { limit } else { none }, u32(rng.between(1, 9)))
  })

  foot = Socket { cell: Cell(1, 1, 0), facing: :down, kind: "foot", is_required: false }
  studded.sockets.push(foot)
  post = Part { ..plug, name: "post", sockets: [Socket { ..foot, cell: Cell(0, 0, 0) }], weight: 0 }
  later = grown([post, studded] + tiles, 1, seed, no_dead_ends)
  if has_enough(tiles, studs) {
    expect grown([studded] + tiles, 0, seed, no_dead_ends).placements.size == 1 + studs.size
    expect later.placements.size == 2 + studs.size
  } else {
    expect grown([studded] + tiles, 0, seed, no_dead_ends) fails StartError.uncappable
    expect later.placements.size == 1
  }
}

test "a later plate can have a thousand greys from the first one" {
  foot = Socket { cell: Cell(1, 1, 0), facing: :down, kind: "foot", is_required: false }
  var first = Part { ..mosaic(48, 24, _ => ["grey", "red"]), name: "first", weight: 0 }
  var second = mosaic(48, 24, _ => ["grey"])
  first.sockets.push(foot)
  second.sockets.push(foot)
  kit = [first, second, color("grey", 1200, weight: 9), color("red")]
  expect grown(kit, 1, 1, no_dead_ends).parts_list.map(line => line.count) == [1, 1, 1200, 1104]
}

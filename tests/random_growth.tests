// Grows models from random kits, and has the inspector judge them.

import random
import snapkit { Catalog, Cell, Cuboid, Growth, Options, Order, Part, Pose }
import ./bench { body_count }
import ./inspector { can_finish, can_grow, collide, expect_finished, piece, pieces_of }
import ./random_kits { random_kit, roomy_kit, scarce_kit }

test "a model is finished after every step" {
  var steps = 0, with_loops = 0
  for seed in 0..300 {
    var rng = random.new(seed)
    kit = random_kit(edit rng, cap_sockets: 3)
    options = Options { order: Order.all[seed % 3] }
    catalog = Catalog(kit)
    var growth = Growth(catalog, "part 0", edit rng, options) catch reason {
      expect reason == if kit[0].limit == 0 { :over_quota } else { :uncappable }
      continue
    }

    expect_finished(kit, growth.model())
    for _ in 0..25 {
      if not growth.step(edit rng) { break }
      expect_finished(kit, growth.model())
      steps += 1
    }

    model = growth.model()
    if model.connections.size >= model.placements.size { with_loops += 1 }
  }

  expect steps > 3000 and with_loops > 30
}

test "a model starts, and goes on growing, just when trying everything says that it can" {
  var ended_early = 0
  for seed in 0..100 {
    var rng = random.new(seed)
    var kit = random_kit(edit rng, cap_sockets: 1)
    for edit part in kit { part.limit = rng.between(1, 3) }
    can_start = can_finish(kit, [], piece(kit, 0, Pose {}))
    catalog = Catalog(kit)
    var growth = Growth(catalog, "part 0", edit rng) catch reason {
      expect reason == :uncappable and not can_start
      continue
    }

    expect can_start
    while growth.step(edit rng) {}
    model = growth.model()
    pieces = pieces_of(kit, model)
    bodies = body_count(model)
    expect_finished(kit, model)
    expect not can_grow(kit, pieces[..bodies], pieces[bodies..])
    if bodies < kit[..4].sum(part => part.limit else 0) { ended_early += 1 }
  }

  expect ended_early > 30
}

test "growth only ends when it must, with spare sockets on caps, large parts and any order" (
  seed: Int,
  order: Order,
) {
  var rng = random.new(seed)
  var kit = random_kit(edit rng, cap_sockets: 3)
  for edit part in kit {
    part.limit = rng.between(1, 3)
    if rng.chance(0.3) {
      part.clearance.push(Cuboid(Cell(20, 20, 20), Cell(20, 20, 20)))
    }
  }

  can_start = can_finish(kit, [], piece(kit, 0, Pose {}))
  catalog = Catalog(kit)
  options = Options { order, max_dead_ends: 1_000_000 }
  var growth = Growth(catalog, "part 0", edit rng, options) catch reason {
    expect reason == :uncappable and not can_start
    return
  }

  while growth.step(edit rng) {}
  model = growth.model()
  pieces = pieces_of(kit, model)
  bodies = body_count(model)
  expect_finished(kit, model)
  expect can_start and not can_grow(kit, pieces[..bodies], pieces[bodies..])
}

// The seed is generated, so `stet test --for` keeps finding new kits.
test "a step adds one body or changes nothing, from any part and with any options" (
  seed: Int,
  order: Order,
) {
  var rng = random.new(seed)
  kit = random_kit(edit rng, cap_sockets: 3)
  first = rng.below(kit.size)
  options = Options { order, max_dead_ends: rng.below(3) }
  catalog = Catalog(kit)
  var growth = Growth(catalog, kit[first].name, edit rng, options) catch reason {
    expect reason != :unknown_part and (reason == :over_quota) == (kit[first].limit == 0)
    return
  }

  var before = growth.model()
  expect before.placements[0].part == first
  for bodies in 1..=12 {
    has_grown = growth.step(edit rng)
    model = growth.model()
    if not has_grown {
      expect model == before
      return
    }

    expect model.placements[..bodies] == before.placements[..bodies]
    expect body_count(model) == bodies + 1
    expect_finished(kit, model)
    before = model
  }
}

fn in_two_colors(part: Part) -> List<Part> {
  rest = part.limit.map(limit => limit - 1)
  [Part { ..part, limit: rest }, Part { ..part, name: "red {part.name}", limit: 1 }]
}

// Returns how many steps exchanged a cap.
fn expect_fair_exchanges(seed: Int, is_roomy: Bool, has_colors: Bool = false) -> Int {
  var rng = random.new(seed)
  var kit = if is_roomy { roomy_kit(edit rng) } else { scarce_kit(edit rng) }
  if has_colors { kit = kit[..1] + kit[1..].flat_map(in_two_colors) }
  catalog = Catalog(kit)
  options = Options {
    order: Order.all[rng.below(3)],
    max_dead_ends: if is_roomy { 0 } else { 1_000_000 },
  }

  var growth = Growth(catalog, "part 0", edit rng, options) catch _ {
    expect not can_finish(kit, [], piece(kit, 0, Pose {}))
    return 0
  }

  var before = growth.model(), bodies = 1, exchanges = 0
  while growth.step(edit rng) {
    model = growth.model()
    expect_finished(kit, model)
    (earlier, later) = (pieces_of(kit, before), pieces_of(kit, model))
    unmoved = earlier.filter(one => not collide(one, later[bodies]))
    if not unmoved.all(one => later.has(one)) {
      expect not can_finish(kit, unmoved, later[bodies])
      exchanges += 1
    }

    before = model
    bodies += 1
  }

  pieces = pieces_of(kit, before)
  expect growth.model() == before and not can_grow(kit, pieces[..bodies], pieces[bodies..])
  exchanges
}

test "caps are exchanged whenever that admits a body, and only where it would be refused" {
  is_roomy = each(false, true)
  var exchanges = 0
  for seed in 0..100 { exchanges += expect_fair_exchanges(seed, is_roomy) }
  expect exchanges >= 10
}

test "a generated kit's caps are exchanged just when a body needs that" (
  seed: Int,
  is_roomy: Bool,
) {
  _ = expect_fair_exchanges(seed, is_roomy)
}

test "caps whose stock is split into colors are exchanged just when a body needs that" {
  _ = expect_fair_exchanges(each(0..30), each(false, true), has_colors: true)
}

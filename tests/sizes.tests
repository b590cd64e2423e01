// Large models and large parts, which would take minutes if each step looked at everything.

import snapkit { Cell, Cuboid, Part, Role, Socket }
import /src/samples { cube, in_colors, junction, plug, room }
import ./bench { body_count, grown }
import ./toys { slab }

const far = 1_000_000_000

fn expect_every_step(kit: [Part], steps: Size) {
  expect body_count(grown(kit, steps, 1)) == steps + 1
}

test "a vast part costs nothing once it's used up" {
  ground = Cuboid(Cell(-far, -far, -far), Cell(far, far, -2))
  base = Part { ..room("base", [:up]), clearance: [ground], limit: 1 }

  // Trying these too at each step would take this test well past its time limit.
  spares = List.filled_by(9, at => Part { ..base, name: "spare {at}", limit: 0 })
  model = grown([base, junction, plug] + spares, 20_000, 1)
  expect body_count(model) == 20_001 and model.placements[1..].all(one => one.bounds.low.z >= -1)
}

test "many parts can each keep the sky above them clear" {
  sky = Cuboid(Cell(0, 0, 2), Cell(0, 0, far))
  expect_every_step([Part { ..junction, clearance: [sky], stays_upright: true }, plug], 20_000)
}

test "growth goes on when the caps are all in use" {
  model = grown([junction, room("hall", [:east, :west]), Part { ..plug, limit: 200 }], 20_000, 1)
  expect body_count(model) == 20_001 and model.parts_list[2].count <= 200
}

test "a slab's thousand studs can share out two kinds of cap exactly" {
  kit = [slab(40, 25), Part { ..plug, limit: 900 }, Part { ..plug, name: "lamp", limit: 100 }]
  model = grown(kit, 0, 1)
  expect body_count(model) == 1 and model.parts_list.map(line => line.count) == [1, 900, 100]
}

test "a vast cap that seldom has room doesn't slow a large model" {
  view = Cuboid(Cell(-far, -far, 1), Cell(far, far, far))
  expect_every_step([junction, plug, Part { ..plug, name: "dish", clearance: [view] }], 20_000)
}

test "a vast part that never has room costs little, whatever its role and whichever box is vast" {
  everywhere = Cuboid(Cell(-far, -far, -far), Cell(far, far, far))
  behind = Cuboid(Cell(-far, -far, -far), Cell(far, far, -2))
  vast = Part {
    ..each(Part { ..plug, clearance: [everywhere] }, Part { ..plug, solid: plug.solid + [behind] }),
    name: "vast",
    role: each(Role.all),
    weight: 1000,
  }

  expect_every_step([junction, plug, vast], 20_000)
}

test "many parts can each keep two lanes clear" {
  set_time_limit(120s)
  (above, beside) = (Cuboid(Cell(0, 0, 2), Cell(0, 0, far)), Cuboid(Cell(0, 2, 0), Cell(0, far, 0)))
  dock = Part { ..room("dock", [:east, :west]), clearance: [above, beside] }
  expect_every_step([junction, dock, plug], 50_000)
}

test "the empty space between a part's boxes costs nothing, whichever boxes they are" {
  reach = each(1000, far)
  corners = [Cell(reach, reach, reach), Cell(-reach, -reach, -reach)].map(at => Cuboid(at, at))
  sparse = each(
    Part { ..junction, clearance: corners },
    Part { ..junction, solid: junction.solid + corners },
  )
  expect_every_step([sparse, plug], 10_000)
}

test "large round parts aren't compared box by box with each of their neighbors" {
  columns = Cuboid(Cell(-10, -10, 0), Cell(10, 10, 0)).cells().filter_map(at => {
    height = (try Size.of(100 - at.x * at.x - at.y * at.y)).isqrt()
    some(Cuboid(at.toward(:down, height), at.toward(:up, height)))
  })

  doors = junction.sockets.map(door => Socket { ..door, cell: door.cell.toward(door.facing, 9) })
  ball = Part { name: "ball", solid: columns, sockets: doors }
  expect_every_step([ball, Part { ..ball, name: "tank", sockets: doors[..1], role: :cap }], 1500)
}

test "a kit can have its junction and its plug in a hundred colors each" {
  model = grown(in_colors(junction, 100) + in_colors(plug, 100), 10_000)
  expect body_count(model) == 10_001 and model.parts_list.size == 200
}

test "colors cost little, whatever keeps a body from fitting" {
  mast = Part { ..plug, solid: [Cuboid(Cell(0, 0, 0), Cell(0, 0, 3))] }
  (body, cap) = each(
    (junction, mast),                              // Its caps have no room.
    (cube("knot", [:east, :west, :north]), plug),  // They're in each other's way.
    (junction, Part { ..plug, limit: 2 }),         // They've run out.
  )

  hall = room("hall", [:east, :west])
  expect_every_step(in_colors(body, 100) + in_colors(hall, 100) + in_colors(cap, 100), 2000)
}

test "a kit's hundreds of parts needn't be colors of one another" {
  set_time_limit(60s)

  // Boxes within a part's own solid make it a shape of its own, and change nothing else.
  shapes = [junction, plug].flat_map(part => List.filled_by(100, at => Part {
    ..part,
    name: "{part.name} {at}",
    solid: part.solid + List.filled(at / 10, plug.solid[0]),
    clearance: List.filled(at % 10, plug.solid[0]),
  }))

  expect_every_step(shapes, 5000)
}

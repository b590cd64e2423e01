import ./grid { Cell }
import ./samples { cube }

const target = Socket { cell: Cell(5, 6, 7), facing: :north, kind: "pipe" }

fn pose_count(part: Part) -> Int { Catalog([part]).poses_at(0, target).size }

test "a refusal names the part and its flaw" {
  pipe = cube("pipe", [:up])
  expect Catalog([pipe, pipe]) fails InvalidPart { name: "pipe", flaw: :repeated_name }

  refusal = InvalidPart { name: "odd", flaw: :repeated_socket(1) }
  expect Catalog([pipe, cube("odd", [:up, :up])]) fails InvalidPart {
    name: "odd",
    flaw: :repeated_socket(1),
  }

  expect "{refusal}" == "part \"odd\": socket 1 is on the same face as an earlier one"
}

test "poses that look the same are offered once" {
  expect pose_count(cube("straight", [:up, :down])) == 1
  expect pose_count(cube("elbow", [:up, :east])) == 4
  expect pose_count(cube("tee", [:up, :down, :east])) == 6
}

test "a clearance or a socket's rules can break a symmetry" {
  var pipe = cube("straight", [:up, :down])
  expect pose_count(Part { ..pipe, clearance: [Cuboid(origin, Cell(1, 0, 0))] }) == 4
  pipe.sockets[0].is_required = false
  expect pose_count(pipe) == 2
}

test "an upright part is only turned about the vertical" {
  expect pose_count(Part { ..cube("elbow", [:up, :east]), stays_upright: true }) == 1
  expect pose_count(Part { ..cube("straight", [:up, :down]), stays_upright: true }) == 0
}

expect pose_count(cube("cable", [:up, :down], "wire")) == 0

test "every pose joins the target" {
  socket = Socket { cell: Cell(4, 1, 2), facing: :east, kind: "pipe" }
  slab = Part { name: "slab", solid: [Cuboid(Cell(1, 1, 1), Cell(4, 2, 3))], sockets: [socket] }
  found = Catalog([slab]).poses_at(0, target)
  expect found.size == 4 and found.all(pose => socket.posed(pose).mates(target))
}

test "parts are drawn in proportion to their weights" {
  weights: [u32; 4] = [1, 0, 3, 50]
  catalog = Catalog(weights.map(weight => Part { ..cube("{weight}", []), weight }))
  var rng = random.new(1)
  draws = List.filled_by(4000, _ => catalog.draw(edit rng, part => part.name != "50"))
  expect draws.all(order => order.sorted() == [0, 2])
  expect 2900 < draws.count(order => order[0] == 2) < 3100
}

import random
import ./assemblies { Assembly }
import ./grid { Cell }
import ./poses { Pose }
import ./samples { cube, plug }
import ./grid

fn joint(a: Int, a_socket: Size, b: Int, b_socket: Size) -> Connection {
  Connection {
    earlier: SocketId { placement: a, socket: a_socket },
    later: SocketId { placement: b, socket: b_socket },
  }
}

test "a model lists its bodies and then its caps, with each joint and each used part once" {
  catalog = Catalog([plug, cube("unused", []), cube("straight", [:east, :west])])
  var rng = random.new(0)
  var assembly = Assembly(catalog, 0, edit rng)
  for x in 0..2 {
    _ = assembly.add(2, Pose { offset: Cell(x, 0, 0) }, edit rng)
  }

  model = model_of(assembly.site)
  expect model.placements.map(one => (one.is_cap, one.pose.offset.x))
    == [(false, 0), (false, 1), (true, -1), (true, 2)]
  expect model.connections == [joint(0, 0, 1, 1), joint(0, 1, 2, 0), joint(1, 0, 3, 0)]
  expect model.parts_list == [
    PartCount { part: 0, name: "plug", count: 2 },
    PartCount { part: 2, name: "straight", count: 2 },
  ]
  expect model.socket(model.connections[0].later)?.facing == :west
}

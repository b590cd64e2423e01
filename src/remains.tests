import ./catalogs { Catalog }
import ./grid { Cell }
import ./parts { Part }
import ./placements { place }
import ./poses { Pose }
import ./samples { cube }
import ./grid

const east = Socket { cell: Cell(0, 0, 0), facing: :east, kind: "pipe" }
const west = Socket { ..east, facing: :west }

fn spare(socket: Socket) -> Socket { Socket { ..socket, is_required: false } }

// A brick needs no caps. A bulkhead has to be joined to the west, and a tie to either side.
const kit: List<Part> = [
  Part {
    ..cube("brick", []),
    sockets: cube("", [:east, :west, :north, :south]).sockets.map(spare),
  },
  Part { ..cube("drain", []), sockets: [west, spare(Socket { ..east, facing: :south })] },
  Part { ..cube("bulkhead", []), sockets: [west, spare(east)], role: :cap },
  Part { ..cube("tie", []), sockets: [spare(west), spare(east)], role: :cap },
]

fn Site.put(edit self, name: Str, cells: [(Int, Int)]) {
  part = @catalog.find(name) else panic("not in the kit")
  for (x, y) in cells {
    _ = @add(place(@catalog, part, Pose { offset: Cell(x, y, 0) }, kit[part].role.is_cap))
  }
}

fn Remains.cells(self) -> List<(Int, Int)> {
  @site.in_order().map(one => (one.pose.offset.x, one.pose.offset.y))
}

test "a body goes with those that it cuts off, and a loop keeps the rest in a new order" {
  var site = Site(Catalog(kit))
  site.put("brick", [(0, 0), (1, 0), (1, 1), (2, 0), (1, 2), (0, 1), (-1, 0), (3, 0)])
  remains = remains_of(site, 1)
  expect remains.gone == [1, 3, 7] and remains.bared.is_empty()
  expect remains.cells() == [(0, 0), (0, 1), (1, 1), (1, 2), (-1, 0)]
}

// A U of bricks, with a cap between its tips. The west tip is body 3, and the east is a drain.
fn spanned_by(cap: Str) -> Site {
  var site = Site(Catalog(kit))
  site.put("brick", [(1, 0), (0, 0), (2, 0), (0, 1)])
  site.put("drain", [(2, 1)])
  site.put(cap, [(1, 1)])
  site
}

test "a cap keeps no body linked" {
  remains = remains_of(spanned_by(each("bulkhead", "tie")), 2)
  expect remains.gone == [2, 4] and remains.cells() == [(1, 0), (0, 0), (0, 1), (1, 1)]
}

test "a cap goes if its required socket is left open, which bares what else it closed" {
  remains = remains_of(spanned_by("bulkhead"), 3)
  expect not remains.cells().has((1, 1))
    and remains.bared == [Socket { ..west, cell: Cell(2, 1, 0) }]
}

test "a cap that has no required socket stays for as long as it's joined to a body" {
  remains = remains_of(spanned_by("tie"), 3)
  expect remains.cells().has((1, 1)) and remains.bared.is_empty()
  expect remains_of(remains.site, 3).cells() == [(1, 0), (0, 0), (2, 0)]
}

import ./grid { Cell, origin }
import ./placements { place }
import ./poses { Pose }
import ./samples { cube }

fn empty_site() -> Site {
  Site(Catalog([Part { ..cube("pipe", [:east, :west]), limit: 3 }]))
}

fn Site.pipe_at(self, x: Int) -> Placement {
  place(@catalog, 0, Pose { offset: Cell(x, 0, 0) }, is_cap: true)
}

test "a part holds its space and its share of the quota until it's removed" {
  var site = empty_site()
  first = site.add(site.pipe_at(0))
  second = site.add(site.pipe_at(1))
  expect site.stock == [1] and site.clashing(site.pipe_at(0)) == [first]

  site.remove(first)
  expect site.stock == [2] and site.clashing(site.pipe_at(0)).is_empty()
  expect site.clashing(site.pipe_at(1)) == [second]
}

test "a body displaces the caps in its way, unless a body is there too" {
  var site = empty_site()
  cap = site.add(site.pipe_at(0))
  _ = site.add(place(site.catalog, 0, Pose { offset: Cell(1, 0, 0) }))
  displaced = [0, 1, 2].map(x => {
    site.displaced_by(Sketch(site.catalog, 0, Pose { offset: Cell(x, 0, 0) }))
  })

  expect displaced[0] == [cap] and displaced[1] is none and displaced[2]?.size == 0
  expect site.stock_after([cap], none) == [2] and site.stock_after([], 0) == [0]
}

test "a socket finds the one that it faces" {
  var site = empty_site()
  id = site.add(site.pipe_at(4))
  expect site.mates_of(site.pipe_at(3).sockets[0]) == [SiteSocket { owner: id, socket: 1 }]
  expect site.mates_of(site.pipe_at(3).sockets[1]).is_empty()
  expect site.mates_of(site.pipe_at(2).sockets[0]).is_empty()
}

test "a large part is found once, however many of its boxes are met" {
  arms = [Cell(-99, 0, 0), Cell(0, 99, 0)].map(end => Cuboid(origin, end))
  elbow = Part { ..cube("elbow", [:east]), solid: arms, clearance: arms }
  var site = Site(Catalog([cube("pipe", [:east, :west]), elbow]))
  large = place(site.catalog, 1, Pose {}, is_cap: true)
  id = site.add(large)
  expect site.clashing(large) == [id] and site.clashing(site.pipe_at(0)) == [id]
  expect site.mates_of(site.pipe_at(1).sockets[1]) == [SiteSocket { owner: id, socket: 0 }]

  site.remove(id)
  expect site.clashing(large).is_empty()
}

// A list holds at most 2^48 items.
test "no model is large enough to use up a part that has no limit" {
  expect quota(cube("pipe", [])) > 1 << 48
}

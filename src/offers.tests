import ./catalogs { Catalog }
import ./grid { Cell, origin }
import ./parts { Part }
import ./placements { place }
import ./poses { Pose }
import ./samples { cube, dish, plug }

const fuse = Part { ..cube("fuse", [:down], "wire"), role: :cap }

// A row of posts, each with a plug on top. A dish needs the cells on both sides of its own.
const kit: List<Part> = [
  cube("post", [:up]),
  Part { ..plug, limit: 9 },
  dish,
  cube("block", []),
  fuse,
]

const plug_for_dish = Trade.swap(Pool { stand_in: 1 }, Pool { stand_in: 2 })

fn empty_index() -> OfferIndex {
  var rng = random.new(0)
  OfferIndex(edit rng)
}

// Returns the plug's id.
fn add_post(edit site: Site, x: Int) -> Int {
  _ = site.add(place(site.catalog, 0, Pose { offset: Cell(x, 0, 0) }))
  site.add(place(site.catalog, 1, Pose { offset: Cell(x, 0, 1) }, is_cap: true))
}

fn block_at(site: Site, offset: Cell) -> Placement { place(site.catalog, 3, Pose { offset }) }

// Returns the plugs that could be dishes, if a block were put at `cell`.
fn OfferIndex.offered(edit self, site: Site, cell: Cell = Cell(0, 9, 0)) -> List<Int> {
  body = block_at(site, cell)
  draft = Draft { lifted: site.clashing(body), body }
  @catch_up(site)
  @lift(draft.lifted)
  @find(site, draft, plug_for_dish, _ => false).map(offer => offer.id).sorted()
}

test "only a cap that has a limit is listed, and only for other caps that suit its opening" {
  var site = Site(Catalog(kit)), index = empty_index()
  _ = site.add(place(site.catalog, 2, Pose { offset: Cell(9, 9, 9) }, is_cap: true))
  _ = add_post(edit site, 0)
  index.catch_up(site)
  expect index.trades() == [plug_for_dish]
}

test "a cap isn't offered if it's gone, or the new body is in its way or its replacement's" {
  var site = Site(Catalog(kit)), index = empty_index()
  (west, east) = (add_post(edit site, 0), add_post(edit site, 5))
  expect index.offered(site, Cell(0, 0, 1)) == [east]
  expect index.offered(site, Cell(4, 0, 1)) == [west]
  expect index.offered(site) == [west, east]
  site.remove(west)
  expect index.offered(site) == [east]
}

test "a cap isn't looked at again once a body is in its replacement's way" {
  var site = Site(Catalog(kit)), index = empty_index()
  _ = add_post(edit site, 0)
  _ = site.add(block_at(site, origin.toward(:up).toward(:east)))
  expect index.offered(site).is_empty() and index.trades().is_empty()
}

test "a cap whose replacement has a cap in its way waits until that one is lifted" {
  var site = Site(Catalog(kit)), index = empty_index()
  (west, east) = (add_post(edit site, 0), add_post(edit site, 1))
  expect index.offered(site).is_empty() and index.trades().is_empty()

  // The block lifts the east plug, but stands in its place.
  expect index.offered(site, Cell(1, 0, 1)).is_empty()
  expect index.offered(site).is_empty() and index.trades().is_empty()

  site.remove(east)
  index.lift([east])
  expect index.offered(site) == [west]
}

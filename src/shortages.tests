import random
import ./assemblies { Assembly }
import ./catalogs { Catalog }
import ./grid { Cell, Cuboid, origin }
import ./parts { Part, Socket }
import ./poses { Pose }
import ./samples { cube, keyed_cap, plug }

const post = cube("post", [:up])

// Starts from the kit's first part at the origin, and asks about its second at `offset`.
fn is_refused(kit: [Part], offset: Cell) -> Bool {
  var rng = random.new(0)
  var assembly = Assembly(Catalog(kit), 0, edit rng), index = OfferIndex(edit rng)
  _ = assembly.add(0, Pose {}, edit rng)
  site = assembly.site
  body = Sketch(site.catalog, 1, Pose { offset })
  lifted = site.displaced_by(body) else panic("the first part is in the way")
  is_hopeless(site, body, lifted, edit index)
}

test "an opening is walled in by a body's solid or clearance, but not by a mate or a cap" {
  roofed = Part { ..post, clearance: [Cuboid(Cell(5, 0, 1), Cell(5, 0, 1))] }
  kit = [roofed, cube("pipe", [:up, :down]), plug]
  expect is_refused(kit, Cell(0, 0, -1)) and is_refused(kit, Cell(5, 0, 0))
  expect not is_refused(kit, Cell(0, 0, 1)) and not is_refused(kit, Cell(0, 0, 2))
}

test "a cap in the body's way counts as in stock, and one that doesn't suit doesn't" {
  fuse = Part { ..cube("fuse", [:down], "wire"), role: :cap }
  kit = [post, cube("pipe", [:up, :down]), Part { ..plug, limit: 1 }, fuse]
  expect not is_refused(kit, Cell(0, 0, 1)) and is_refused(kit, Cell(9, 0, 0))
}

test "a cap counts as in stock if it could be exchanged for one that the body can't use" {
  var start = post
  start.sockets[0].accepts = ["pipe", "cowl"]
  cowl = Part { ..keyed_cap("cowl"), solid: [Cuboid(origin, Cell(0, 0, 1))], limit: each(0, 1) }
  kit = [start, Part { ..post, name: "next" }, Part { ..plug, limit: 1, weight: 1_000_000 }, cowl]
  expect is_refused(kit, Cell(9, 0, 0)) == (cowl.limit == 0)
}

test "a part that has many openings is seen to have no room for a cap that's taller than one cell" {
  row = Cuboid(origin, Cell(max_untried, 0, 0))
  sockets = row.cells().map(cell => Socket { ..post.sockets[0], cell })
  roofed = Part { ..cube("roof", []), clearance: [Cuboid(Cell(5, 0, 2), Cell(5, 0, 2))] }
  mast = Part { ..plug, name: "mast", solid: [Cuboid(origin, Cell(0, 0, 1))] }
  limit = each(0, 1)
  var kit = [roofed, Part { name: "strip", solid: [row], sockets }, mast, Part { ..plug, limit }]
  expect is_refused(kit, Cell(1, 0, 0)) == (limit == 0) and not is_refused(kit, Cell(6, 0, 0))

  // The part's own boxes count too.
  kit[1].clearance = roofed.clearance
  expect is_refused(kit, Cell(6, 0, 0)) == (limit == 0)
}

import random
import ./catalogs { Catalog }
import ./grid { Cell }
import ./parts { Part }
import ./poses { Pose }
import ./samples { cube, keyed_cap, limited, plug }

// Each pier takes a plug, and needs none.
fn piers_with_plugs(count: Size, others: [Part]) -> Site {
  var pier = cube("pier", [:up])
  pier.sockets[0].is_required = false
  var site = Site(Catalog([pier, limited(plug, count)] + others))
  for x in 0..count {
    _ = site.add(place(site.catalog, 0, Pose { offset: Cell(3 * x, 0, 0) }))
    _ = site.add(place(site.catalog, 1, Pose { offset: Cell(3 * x, 0, 1) }, is_cap: true))
  }

  site
}

// Puts the kit's third part at `offset`. Returns how many caps are offered, and the ids picked.
fn proposal(site: Site, offset: Cell, takes_idle: Bool = true) -> (Int, List<Int>) {
  var rng = random.new(0)
  var index = OfferIndex(edit rng)
  index.catch_up(site)
  draft = Draft { body: place(site.catalog, 2, Pose { offset }) }
  offers = offers_for(site, draft, Scope { takes_idle }, edit index)
  (offers.size, pick(site, draft, offers, 0))
}

test "a proposal leaves on an offered idle cap that its choices leave stock for" {
  var elbow = cube("elbow", [:up, :down])
  elbow.sockets[1].accepts = ["pipe", "red"]
  site = piers_with_plugs(5, [elbow, keyed_cap("red")])
  (offered, picked) = proposal(site, Cell(0, 9, 0))
  expect offered == 2 and picked.size == 1
  expect proposal(site, Cell(0, 9, 0), takes_idle: false) fails NoCaps.impossible
}

test "a proposal takes the idle cap whose room it wants, and not another" {
  // The spout faces the cell that a plug is in, and its other socket could take a red.
  var spout = cube("spout", [:south, :north])
  spout.sockets[0].kind = "spout"
  spout.sockets[0].accepts = ["red"]
  spout.sockets[1].accepts = ["pipe", "red"]
  site = piers_with_plugs(2, [spout, keyed_cap("red", ["pipe", "spout"])])
  x = each(0, 3)
  (offered, picked) = proposal(site, Cell(x, 1, 1))
  expect offered == 2 and picked.map(id => site.placed[id].pose.offset) == [Cell(x, 0, 1)]
}

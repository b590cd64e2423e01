// The parts that have been placed so far. A site never has a clash or exceeds a quota, though it
// may have sockets that still need closing.

part site_terms

import ./box_index { BoxIndex }
import ./catalogs { Catalog }
import ./grid { Cell, Cuboid }
import ./parts { Part, Socket, are_mated }
import ./placements {
  Placement, Sketch, are_all_apart, are_apart, closes, is_on_one, rests_on, uses_of,
}

// One socket on a site. `owner` is its placement's id, and `socket` its position in that one's
// `sockets`.
pub data SiteSocket { owner: Int, socket: Size }

pub SiteSocket is Ordered

pub type Site {
  pub readonly catalog: Catalog,
  pub readonly placed: Map<Int, Placement>,  // Later placements have higher ids.
  pub readonly stock: List<Int>,             // How many more of each part the quotas allow.
  index: BoxIndex,
  pub readonly next_id: Int,

  // The placements that aren't caps, in the order that they were added, and their ids.
  pub readonly bodies: ProofOnly<List<Placement>> = proof_only([]),
  pub readonly body_ids: List<Int> = [],
}
  claim lists_bodies(@placed, @body_ids, @bodies)
  claim every id, one in @placed {
    every other_id, other in @placed { id == other_id or are_apart(one, other) }
  }
  claim every id, one in @placed { id < @next_id and one.part < @stock.size }
  claim every id, one in @placed {
    @index.covers(id, one.solid) and @index.covers(id, one.clearance)
  }
  claim every _, one in @placed { one.is_from(@catalog) }
  claim @stock.size == @catalog.parts.size
  claim every part in 0..@stock.size { @stock[part] >= 0 }
  claim every part in 0..@stock.size {
    @stock[part] + uses_of(part, @placed.values()) == quota(@catalog.parts[part])
  }

spec fn lists_bodies(placed: Map<Int, Placement>, ids: [Int], bodies: [Placement]) -> Bool {
  ids.size == bodies.size
    and (every at, id in ids { placed.get(id) == bodies[at] and not bodies[at].is_cap })
    and (every id, one in placed { one.is_cap or ids.has(id) })
    and every at in 0..ids.size {
      every before in 0..at { ids[before] < ids[at] }
    }
}

// No list is this long, so a part that has no limit never runs out.
pub const unlimited: Size = 1 << 56

pub fn quota(part: Part) -> Int { part.limit else unlimited }

const max_volume_per_box = 16 * 16 * 16

// Returns a few boxes that cover a part. Its bounds could be mostly empty, and take in many
// parts that it doesn't touch, while its own boxes could be hundreds. So close ones are merged.
fn areas_of(solid: [Cuboid], clearance: [Cuboid]) -> List<Cuboid> {
  claim covers(result, solid) and covers(result, clearance)

  boxes = solid + clearance
  var areas = List<Cuboid>(), area = boxes[0], count = 0
  for at, box in boxes {
    invariant covers(areas + [area], boxes[..at])

    count += 1
    wider = area.hull(box)
    if wider == area or (wider.volume() is some(volume) and volume <= count * max_volume_per_box) {
      area = wider
    } else {
      areas.push(area)
      area = box
      count = 1
    }
  }

  areas + [area]
}

spec fn covers(areas: [Cuboid], boxes: [Cuboid]) -> Bool {
  every box in boxes {
    any area in areas { area.encloses(box) }
  }
}

proof fn clashes_are_near(site: Site, placement: Placement, areas: [Cuboid]) {
  require covers(areas, placement.solid), covers(areas, placement.clearance)
  claim every id, other in site.placed {
    are_apart(placement, other) or site.index.reaches(id, areas)
  }
}

pub fn Site.new(take catalog: Catalog) -> Site {
  claim result.placed.is_empty() and identical(result.catalog, old catalog)
  claim result.bodies.size == 0

  Site { stock: catalog.parts.map(quota), catalog, placed: Map(), index: BoxIndex(), next_id: 0 }
}

// Returns the new placement's id.
pub fn Site.add(edit self, take placement: Placement) -> Int {
  proved require placement.is_from(@catalog)
  proved require placement.part < @stock.size and @stock[placement.part] > 0
  proved require every _, other in @placed { are_apart(placement, other) }

  claim not (old @placed).has(result) and @placed.get(result) == old placement
  claim every id: Int { id == result or @placed.get(id) == (old @placed).get(id) }
  claim @stock == (old @stock).with_item_at(old placement.part, old @stock[placement.part] - 1)
  claim @bodies == if old placement.is_cap { old @bodies } else { old @bodies + [old placement] }
  claim identical(@catalog, old @catalog)

  id = @next_id
  @next_id += 1
  @stock[placement.part] -= 1
  areas = areas_of(placement.solid, placement.clearance)
  for area in areas { @index.add(id, area) }

  // Each box is inside one of the areas, and the index now has them all.
  prove every area in areas { @index.holds(id, area) }
  if not placement.is_cap {
    @bodies = proof_only(@bodies + [placement])
    @body_ids.push(id)
  }

  @placed[id] = placement
  id
}

// Removes a cap. To lose a body, a new site is made with `keeping`.
pub fn Site.remove(edit self, id: Int) {
  require @placed.has(id)
  proved require if @placed.get(id) is some(one) { one.is_cap }

  spec part = old @placed[id].part
  claim not @placed.has(id)
  claim every other: Int {
    other == id or @placed.get(other) == (old @placed).get(other)
  }

  claim @stock == (old @stock).with_item_at(part, (old @stock)[part] + 1)
  claim @bodies == old @bodies
  claim identical(@catalog, old @catalog)

  @stock[@placed[id].part] += 1
  for area in areas_of(@placed[id].solid, @placed[id].clearance) { @index.remove(id, area) }
  @placed.swap_remove(id)
}

// Returns a new site that has just the bodies and the caps with these ids, in this order.
pub fn Site.keeping(self, bodies: [Int], caps: [Int]) -> Site {
  proved require bodies.all_distinct(id => id) and caps.all_distinct(id => id)
  proved require every id in bodies { @placed.get(id) is some(one) and not one.is_cap }
  proved require every id in caps { @placed.get(id) is some(one) and one.is_cap }

  claim @names(bodies, result.bodies) and identical(result.catalog, @catalog)
  claim has_just(result, self, bodies + caps)

  ids = bodies + caps
  prove every id in bodies { not caps.has(id) }
  prove ids.all_distinct(id => id)
  var site = Site(@catalog)
  for at, id in ids {
    invariant @names(bodies[..min(at, bodies.size)], site.bodies)
      and identical(site.catalog, @catalog)
    invariant has_just(site, self, ids[..at])
    invariant every part in 0..site.stock.size {
      site.stock[part] + ids[..at].count(one => @is_of(one, part)) == quota(@catalog.parts[part])
    }

    proof some_use_no_more(self, ids[..at + 1], @placed[id].part)
    _ = site.add(@placed[id])
  }

  site
}

// Says that a site has the placements that have these ids in another, and no more.
pub spec fn has_just(site: Site, other: Site, ids: [Int]) -> Bool {
  (every _, one in site.placed {
    any id in ids { other.placed.get(id) == one }
  })
    and every id in ids {
      any _, one in site.placed { other.placed.get(id) == one }
    }
}

// Says that these are the placements that have these ids.
pub spec fn Site.names(self, ids: [Int], placements: [Placement]) -> Bool {
  ids.size == placements.size and every at, id in ids { @placed.get(id) == placements[at] }
}

spec fn Site.is_of(self, id: Int, part: Int) -> Bool {
  @placed.get(id) is some(one) and one.part == part
}

proof fn some_use_no_more(site: Site, ids: [Int], part: Int) {
  require ids.all_distinct(id => id)
  claim ids.count(id => site.is_of(id, part)) <= uses_of(part, site.placed.values())

  some_ids = ids.filter(id => site.is_of(id, part))
  all_ids = site.placed.keys().filter(id => site.is_of(id, part))
  pigeonhole(some_ids, id => id, all_ids)
}

// Returns the bodies in the order that they were added, and then the caps.
pub fn Site.in_order(self) -> List<Placement> {
  claim is_permutation(result, @placed.values())
  claim are_all_apart(result)
  claim has_bodies_then_caps(result, @bodies)

  var entries = @placed.entry_list()
  entries.sort_by(entry => (entry.value.is_cap, entry.key))

  // The bodies' keys come first, in order. They're those of `body_ids`, which is in order too.
  prove every entry in entries { @placed.get(entry.key) == entry.value }
  prove every id in @body_ids {
    any entry in entries { entry.key == id }
  }

  spec count = entries.find_where(entry => entry.value.is_cap) else entries.size
  prove every at, entry in entries { entry.value.is_cap == (at >= count) }
  spec keys = entries[..count].map(entry => entry.key)
  prove every id in keys { @body_ids.has(id) }
  proof same_members_sorted(keys, @body_ids, (a, b) => a < b)
  entries.map(entry => entry.value)
}

pub spec fn has_bodies_then_caps(placements: [Placement], bodies: [Placement]) -> Bool {
  bodies.size <= placements.size and every at, placement in placements {
    if at < bodies.size {
      placement == bodies[at] and not placement.is_cap
    } else {
      placement.is_cap
    }
  }
}

// Returns how many of each part would be left if these caps were lifted, and a body of this part
// were added. The body's own may be at -1.
pub fn Site.stock_after(self, lifted: [Int], added: Size?) -> List<Int> {
  claim result.size == @stock.size
  claim every part in 0..result.size {
    result[part] == @stock[part] + refund(self, lifted, part) - Int(added == part)
  }

  var stock = copy @stock
  for at, id in lifted {
    invariant every part in 0..stock.size {
      stock[part] == @stock[part] + refund(self, lifted[..at], part)
    }

    stock[@placed[id].part] += 1
  }

  if added is some(part) { stock[part] -= 1 }
  stock
}

// Returns the ids of the placements that are in the way of this one.
pub fn Site.clashing(self, placement: Placement) -> List<Int> {
  claim every id, other in @placed { result.has(id) or are_apart(placement, other) }
  claim result.all_distinct(id => id) and every id in result { @placed.has(id) }

  @index.overlapping_any(areas_of(placement.solid, placement.clearance))
    .filter(id => @is_in_the_way(id, placement))
}

// Says whether one of the placements that would stay is in the way of this one.
pub fn Site.blocks(self, placement: Placement, stays: pure fn(Int) -> Bool) -> Bool {
  claim result == any id, other in @placed { not are_apart(placement, other) and stays(id) }

  areas = areas_of(placement.solid, placement.clearance)
  proof clashes_are_near(self, placement, areas)
  areas.any(area => @index.has_any(area, id => stays(id) and @is_in_the_way(id, placement)))
}

fn Site.is_in_the_way(self, id: Int, placement: Placement) -> Bool {
  claim result == (@placed.get(id) is some(other) and not are_apart(placement, other))

  placement.clashes_with(@placed[id])
}

// Returns the ids of the caps that a new body would displace, or none if a body is in its way.
pub fn Site.displaced_by(self, sketch: Sketch) -> List<Int>? {
  claim (result is none)
    == any _, other in @placed { not other.is_cap and not sketch.is_apart_from(other) }
  claim if result is some(ids) {
    are_cap_ids(self, ids)
      and every id, other in @placed { ids.has(id) or sketch.is_apart_from(other) }
  }

  areas = areas_of(sketch.solid, sketch.clearance)
  prove every id, other in @placed { sketch.is_apart_from(other) or @index.reaches(id, areas) }
  is_blocked = areas.any(area => @index.has_any(area, id => @is_body_in_the_way(id, sketch)))
  if is_blocked { return none }
  @index.overlapping_any(areas).filter(id => sketch.clashes_with(@placed[id]))
}

fn Site.is_body_in_the_way(self, id: Int, sketch: Sketch) -> Bool {
  claim result
    == (@placed.get(id) is some(other) and not other.is_cap and not sketch.is_apart_from(other))

  other = @placed[id]
  not other.is_cap and sketch.clashes_with(other)
}

// Says whether one of the placements that would stay takes up a cell.
pub fn Site.takes_up(self, cell: Cell, stays: pure fn(Int) -> Bool) -> Bool {
  @index.has_any(Cuboid(cell, cell), id => stays(id) and @placed[id].takes_up(cell))
}

// Returns the placed sockets that would join this one.
pub fn Site.mates_of(self, socket: Socket) -> List<SiteSocket> {
  claim every id: SiteSocket {
    result.has(id) == (@socket(id) is some(other) and are_mated(socket, other))
  }

  claim result.all_distinct(id => id)

  ahead = socket.cell_ahead()
  near = @index.overlapping(Cuboid(ahead, ahead))
  prove every id, other in @placed {
    every own in other.sockets {
      if own.cell == ahead { near.has(id) }
    }
  }

  Set.of(near.flat_map(id => @mates_on(id, socket))).keys()
}

fn Site.mates_on(self, owner: Int, socket: Socket) -> List<SiteSocket> {
  claim every id: SiteSocket {
    result.has(id)
      == (id.owner == owner and @socket(id) is some(other) and are_mated(socket, other))
  }

  @placed[owner].mates_of(socket, @catalog).map(at => SiteSocket { owner, socket: at })
}

pub fn Site.socket(self, id: SiteSocket) -> read Socket? {
  (try @placed.get(id.owner)).sockets.get(id.socket)
}

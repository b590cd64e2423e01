// Works out what's left of a site when one of its bodies is taken out.

part remains_terms

import ./models { are_allowed }
import ./parts { Socket }
import ./placements { Placement, are_linked, closes, is_attached, is_closed_by_one }
import ./sites {
  Site, SiteSocket, has_allowed_caps, has_caps_on_bodies, has_just, is_closed_but_for, is_joined,
}
import ./sockets_by_cell { SocketsByCell }

pub data Remains {
  site: Site,
  bared: List<Socket>,  // The required sockets that are now open.
  gone: List<Int>,      // The former positions of the bodies that went, in rising order.
}

// Takes out the body at this position, the bodies that it cuts off, and the caps that they held.
pub fn remains_of(site: Site, position: Size) -> Remains {
  proved require 0 < position < site.bodies.size

  claim is_removal(site.bodies, position, result.gone, result.site.bodies)
  claim is_closed_but_for(result.site, result.bared) and has_caps_on_bodies(result.site)
  claim if has_allowed_caps(site) { has_allowed_caps(result.site) }
  claim if are_allowed(site.bodies, site.catalog) { are_allowed(result.site.bodies, site.catalog) }
  claim identical(result.site.catalog, site.catalog)

  joints = Joints(site)
  bodies = linked_bodies(joints, without: site.body_ids[position])
  var kept = Set.of(bodies)
  gone = positions_outside(site.body_ids, kept)
  caps = joints.caps_held_by(kept)
  kept.extend(caps)
  bared = joints.left_open(bodies, kept)
  rest = site.keeping(bodies, caps)
  proof takes_what_is_cut_off(site, position, bodies, gone, rest.bodies)
  proof stays_allowed(site, bodies, rest.bodies)
  proof stays_closed(site, bodies, caps, kept.keys(), bared, rest)
  Remains { site: rest, bared, gone }
}

fn positions_outside(ids: [Int], kept: Set<Int>) -> List<Int> {
  claim every at: Int {
    result.has(at) == (ids.get(at) is some(id) and not kept.has(id))
  }

  claim is_rising(result)

  var positions = List<Int>()
  for at, id in ids {
    if not kept.has(id) { positions.push(at) }
  }

  positions
}

// Returns the ids of the bodies that are still linked to the first. After that one, each is the
// earliest that's joined to one already listed.
fn linked_bodies(joints: Joints, without: Int) -> List<Int> {
  proved require joints.site.body_ids.size > 0 and joints.site.body_ids[0] != without

  claim is_chain(joints.site, result) and result.size > 0 and not result.has(without)
  claim is_whole(joints.site, result, without)

  site = joints.site
  var listed = List<Int>(), unlisted = Set.of(site.body_ids), reached = Heap<Int>()
  unlisted.swap_remove(without)
  reached.push(site.body_ids[0], is_earlier)
  while pop_earliest(edit reached) is some(id) {
    decreases (unlisted.size, reached.size)
    invariant is_chain(site, listed) and not listed.has(without)
    invariant every one: Int {
      unlisted.has(one) == (site.body_ids.has(one) and one != without and not listed.has(one))
    }

    invariant every one in unlisted { reached.items().has(one) == comes_next(site, listed, one) }

    if not unlisted.swap_remove(id) { continue }
    prove every one in unlisted { reached.items().has(one) == comes_next(site, listed, one) }
    proof listing_one_more(site, listed, id)
    listed.push(id)
    push_all(edit reached, joints.neighbors(site.placed[id]).filter(other => unlisted.has(other)))
  }

  listed
}

fn push_all(edit heap: Heap<Int>, ids: [Int]) {
  claim every id: Int {
    heap.items().has(id) == ((old heap).items().has(id) or ids.has(id))
  }

  for id in ids { heap.push(id, is_earlier) }
}

fn pop_earliest(edit heap: Heap<Int>) -> Int? {
  claim every id: Int {
    (old heap).items().has(id) == (heap.items().has(id) or result == id)
  }

  claim result is none or heap.size < old heap.size

  heap.pop(is_earlier)
}

fn is_earlier(id: Int, other: Int) -> Bool { id < other }

// A site's sockets, by their cells. A removal asks about them all, so this is quicker than
// `Site.mates_of`.
type Joints { site: read Site, by_cell: SocketsByCell<SiteSocket> }
  claim every id, placement in @site.placed { are_filed(@by_cell, id, placement.sockets) }

fn Joints.new(site: Site) -> Joints {
  claim identical(result.site, site)

  var by_cell = SocketsByCell<SiteSocket>()
  for owner, placement in site.placed {
    invariant every done, one in site.placed {
      _rest.has(done) or are_filed(by_cell, done, one.sockets)
    }

    by_cell.file(placement.sockets, socket => SiteSocket { owner, socket })
  }

  Joints { site, by_cell }
}

// Returns the ids of the placements that are joined to a socket.
fn Joints.at(self, socket: Socket) -> List<Int> {
  claim every id: Int {
    result.has(id) == (@site.placed.get(id) is some(one) and closes(one, socket))
  }

  @by_cell.on(socket.cell_ahead()).filter_map(id => {
    if @site.socket(id) is some(other) and socket.mates(other) { some(id.owner) } else { none }
  })
}

fn Joints.neighbors(self, placement: Placement) -> List<Int> {
  claim every id: Int { result.has(id) == touches(@site, placement, id) }

  placement.sockets.flat_map(socket => @at(socket))
}

// Says whether a socket is joined to a placement that has one of these ids.
fn Joints.closes(self, socket: Socket, ids: Set<Int>) -> Bool {
  claim result == is_met(@site, socket, ids.keys())

  @at(socket).any(id => ids.has(id))
}

// Says whether a cap is joined to one of these bodies, by its required socket if it has one.
fn Joints.holds(self, cap: Placement, bodies: Set<Int>) -> Bool {
  claim result == is_held(@site, cap, bodies.keys())

  cap.sockets.any(socket => @closes(socket, bodies))
    and cap.sockets.all(socket => not socket.is_required or @closes(socket, bodies))
}

// Returns the caps' ids, in their old order.
fn Joints.caps_held_by(self, bodies: Set<Int>) -> List<Int> {
  claim are_held_caps(@site, result, bodies.keys()) and result.all_distinct(id => id)

  @site.placed.keys()
    .filter(id => @site.placed[id].is_cap and @holds(@site.placed[id], bodies))
    .sorted()
}

// Returns the bodies' required sockets that nothing that's kept is joined to.
fn Joints.left_open(self, bodies: [Int], kept: Set<Int>) -> List<Socket> {
  claim are_left_open(@site, result, bodies, kept.keys())

  bodies.flat_map(id => {
    @site.placed[id].sockets.filter(socket => socket.is_required and not @closes(socket, kept))
  })
}

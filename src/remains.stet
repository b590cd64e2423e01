// Works out what's left of a site when one of its bodies is taken out.

import ./grid { Cell }
import ./parts { Socket }
import ./placements { Placement }
import ./sites { Site, SocketId }

pub data Remains {
  site: Site,
  bared: List<Socket>,  // The required sockets that are now open.
  gone: List<Int>,      // The former positions of the bodies that went, in rising order.
}

// Takes out the body at this position, the bodies that it cuts off, and the caps that they held.
pub fn remains_of(site: Site, position: Size) -> Remains {
  joints = Joints(site)
  bodies = linked_bodies(joints, without: site.body_ids[position])
  var kept = Set.of(bodies)
  caps = site.placed.keys()
    .filter(id => site.placed[id].is_cap and joints.holds(site.placed[id], kept))
    .sorted()
  kept.extend(caps)

  bared = bodies.flat_map(id => {
    site.placed[id].sockets.filter(socket => socket.is_required and not joints.closes(socket, kept))
  })

  var gone = List<Int>()
  for at, id in site.body_ids {
    if not kept.has(id) { gone.push(at) }
  }

  Remains { site: site.keeping(bodies, caps), bared, gone }
}

// Returns the ids of the bodies that are still linked to the first. After that one, each is the
// earliest that's joined to one already listed.
fn linked_bodies(joints: Joints, without: Int) -> List<Int> {
  site = joints.site
  var listed = List<Int>(), unlisted = Set.of(site.body_ids), reached = Heap<Int>()
  unlisted.swap_remove(without)
  reached.push(site.body_ids[0], is_earlier)
  while reached.pop(is_earlier) is some(id) {
    if not unlisted.swap_remove(id) { continue }
    listed.push(id)
    for other in joints.neighbors(site.placed[id]) {
      if unlisted.has(other) { reached.push(other, is_earlier) }
    }
  }

  listed
}

fn is_earlier(id: Int, other: Int) -> Bool { id < other }

// A site's sockets, by their cells. `Site.mates_of` looks through all of a neighbor's sockets, so
// asking it about everything on a large baseplate would take quadratic time.
type Joints { site: read Site, by_cell: Map<Cell, List<SocketId>> }

fn Joints.new(site: Site) -> Joints {
  var by_cell = Map<Cell, List<SocketId>>()
  for id, placement in site.placed {
    for at, socket in placement.sockets {
      by_cell.get_or_insert(socket.cell, []).push(SocketId { placement: id, socket: at })
    }
  }

  Joints { site, by_cell }
}

// Returns the ids of the placements that are joined to a socket.
fn Joints.at(self, socket: Socket) -> List<Int> {
  ahead = @by_cell.get(socket.cell_ahead()) else return []
  ahead.filter_map(id => {
    if @site.socket(id) is some(other) and socket.mates(other) { some(id.placement) } else { none }
  })
}

fn Joints.neighbors(self, placement: Placement) -> List<Int> {
  placement.sockets.flat_map(socket => @at(socket))
}

// Says whether a socket is joined to a placement that has one of these ids.
fn Joints.closes(self, socket: Socket, ids: Set<Int>) -> Bool { @at(socket).any(id => ids.has(id)) }

// Says whether a cap is joined to one of these bodies, by its required socket if it has one.
fn Joints.holds(self, cap: Placement, bodies: Set<Int>) -> Bool {
  cap.sockets.any(socket => @closes(socket, bodies))
    and cap.sockets.all(socket => not socket.is_required or @closes(socket, bodies))
}

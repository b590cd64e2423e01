// What the user gets back: placements, connections and a parts list.

part model_terms, model_proofs

import ./catalogs { Catalog }
import ./parts { Socket, are_mated }
import ./placements {
  Placement, are_all_apart, are_linked, closes, is_attached, is_closed_by_one, uses_of,
}
import ./sites {
  Site, has_allowed_caps, has_bodies_then_caps, has_caps_on_bodies, is_closed, is_closed_in,
}
import ./sockets_by_cell { SocketsByCell }

// One socket of a model. `placement` is a position in the model's `placements`, and `socket` is a
// position in that placement's `sockets`.
pub data SocketId { placement: Int, socket: Size }

pub SocketId is Ordered

// Two sockets that are joined. `earlier` is on the placement that comes first in the model.
pub data Connection { earlier: SocketId, later: SocketId }

pub data PartCount { part: Size, name: Text, count: Int }

pub data Model {
  placements: List<Placement>,  // The bodies, each joined to an earlier one, and then the caps.
  connections: List<Connection>,
  parts_list: List<PartCount>,  // The parts that were used, in the catalog's order.
}

pub fn Model.socket(self, id: SocketId) -> read Socket? { socket_at(@placements, id) }

fn socket_at(placements: [Placement], id: SocketId) -> read Socket? {
  (try placements.get(id.placement)).sockets.get(id.socket)
}

pub fn model_of(site: Site) -> Model {
  claim result.is_made_from(site.catalog) and result.has_bodies(site.bodies)
  claim is_permutation(result.placements, site.placed.values())
  claim are_all_apart(result.placements)
  claim result.joins_just_what_meets() and result.lists_each_joint_once()
  claim if is_closed(site) { result.is_closed() }
  claim if are_linked(site.bodies) and has_caps_on_bodies(site) { result.is_in_one_piece() }
  claim result.is_within_limits(site.catalog)
  claim result.lists_its_parts(site.catalog)
  claim if has_allowed_caps(site) and are_allowed(site.bodies, site.catalog) {
    are_allowed(result.placements, site.catalog)
  }

  placements = site.in_order()
  connections = connect(placements)
  parts_list = count_parts(site.catalog, placements)
  model = Model { placements, connections, parts_list }
  proof stays_closed(site, model)
  proof stays_in_one_piece(site, model)
  model
}

// Joints aren't stored as a model grows, since they follow from where its sockets are.
fn connect(placements: [Placement]) -> List<Connection> {
  claim every pair: Connection {
    result.has(pair) == (pair.earlier < pair.later and meet(placements, pair.earlier, pair.later))
  }

  claim has_no_repeats(result)

  var connections = List<Connection>(), by_cell = SocketsByCell<SocketId>()
  for owner, placement in placements {
    invariant are_filed(by_cell, placements, owner)
    invariant are_listed(connections, placements, SocketId { placement: owner, socket: 0 })
    invariant has_no_repeats(connections)

    by_cell.file(placement.sockets, socket => SocketId { placement: owner, socket })
    prove are_filed(by_cell, placements, owner + 1)
    for at, socket in placement.sockets {
      invariant are_listed(connections, placements, SocketId { placement: owner, socket: at })
      invariant has_no_repeats(connections)

      later = SocketId { placement: owner, socket: at }
      mates = by_cell.on(socket.cell_ahead())
        .filter(id => id < later and placements[id.placement].sockets[id.socket].mates(socket))
      connections.append(mates.map(earlier => Connection { earlier, later }))
    }
  }

  connections
}

// Says that the sockets of the first `count` placements are filed.
spec fn are_filed(by_cell: SocketsByCell<SocketId>, placements: [Placement], count: Int) -> Bool {
  every id: SocketId {
    if id.placement < count and socket_at(placements, id) is some(socket) {
      by_cell.has(socket.cell, id)
    } else {
      true
    }
  }
}

spec fn are_listed(connections: [Connection], placements: [Placement], end: SocketId) -> Bool {
  every pair: Connection {
    connections.has(pair)
      == (pair.earlier < pair.later < end and meet(placements, pair.earlier, pair.later))
  }
}

fn count_parts(catalog: Catalog, placements: [Placement]) -> List<PartCount> {
  claim is_parts_list(result, placements, catalog)

  var lines = List.filled_by(catalog.parts.size, part => PartCount {
    part,
    name: catalog.parts[part].name,
    count: 0,
  })

  for at, placement in placements {
    invariant every part, line in lines {
      line.part == part
        and line.name == catalog.parts[part].name
        and line.count == uses_of(part, placements[..at])
    }

    invariant every done in placements[..at] {
      done.part < lines.size and lines[done.part].count > 0
    }

    lines[placement.part].count += 1
  }

  lines.filter(line => line.count > 0)
}

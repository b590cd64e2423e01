// What the user gets back: placements, connections and a parts list.

import ./cap_search { are_all_apart }
import ./catalogs { Catalog }
import ./grid { Cell }
import ./parts { Socket, are_mated }
import ./placements { Placement }
import ./plans {
  are_linked, closes, has_caps_on_bodies, is_attached, is_closed, is_closed_by_one, is_closed_in,
}
import ./sites { Site, SocketId, has_bodies_then_caps, uses_of }

// Two sockets that are joined. `earlier` is on the placement that comes first in the model.
pub data Connection { earlier: SocketId, later: SocketId }

pub data PartCount { part: Size, name: Text, count: Int }

pub data Model {
  placements: List<Placement>,  // The bodies in the order that they grew, and then the caps.
  connections: List<Connection>,
  parts_list: List<PartCount>,  // The parts that were used, in the catalog's order.
}

pub fn Model.socket(self, id: SocketId) -> read Socket? { socket_at(@placements, id) }

fn socket_at(placements: [Placement], id: SocketId) -> read Socket? {
  (try placements.get(id.placement)).sockets.get(id.socket)
}

pub spec fn Model.is_made_from(self, catalog: Catalog) -> Bool {
  every placement in @placements { placement.is_from(catalog) }
}

// Says that the model has these bodies, in this order, and after them only caps.
pub spec fn Model.has_bodies(self, bodies: [Placement]) -> Bool {
  has_bodies_then_caps(@placements, bodies)
}

pub spec fn Model.joins(self, a: SocketId, b: SocketId) -> Bool {
  @connections.has(Connection { earlier: a, later: b })
    or @connections.has(Connection { earlier: b, later: a })
}

pub spec fn Model.joins_just_what_meets(self) -> Bool {
  every a: SocketId {
    every b: SocketId { @joins(a, b) == meet(@placements, a, b) }
  }
}

pub spec fn Model.lists_each_joint_once(self) -> Bool {
  (every pair in @connections { pair.earlier < pair.later }) and has_no_repeats(@connections)
}

spec fn has_no_repeats<T: Exact>(items: [T]) -> Bool { items.all_distinct(item => item) }

pub spec fn Model.is_closed(self) -> Bool {
  every id: SocketId {
    if @socket(id) is some(socket) and socket.is_required {
      any other: SocketId { @joins(id, other) }
    } else {
      true
    }
  }
}

// Says that there's a first placement, and that each of the others is connected to an earlier one.
pub spec fn Model.is_in_one_piece(self) -> Bool {
  @placements.size > 0 and every at in 1..@placements.size { @links_back(at) }
}

spec fn Model.links_back(self, at: Int) -> Bool {
  any pair in @connections {
    0 <= pair.earlier.placement < at and pair.later.placement == at
  }
}

// However a model's placements are split into two groups, some connection runs between them.
pub proof fn cannot_fall_apart(model: Model, group: [Int], inside: Int, outside: Int) {
  require model.is_in_one_piece()
  require 0 <= inside < model.placements.size and group.has(inside)
  require 0 <= outside < model.placements.size and not group.has(outside)
  claim leaves(model.connections, group)

  leads_to_the_first(model, group, inside)
  leads_to_the_first(model, group, outside)
}

spec fn leaves(connections: [Connection], group: [Int]) -> Bool {
  any pair in connections {
    group.has(pair.earlier.placement) != group.has(pair.later.placement)
  }
}

proof fn leads_to_the_first(model: Model, group: [Int], at: Int) {
  require model.is_in_one_piece(), 0 <= at < model.placements.size
  claim group.has(at) == group.has(0) or leaves(model.connections, group)
  decreases at

  if at == 0 { return }
  prove model.links_back(at)
  link = model.connections.first_where(
    pair => 0 <= pair.earlier.placement < at and pair.later.placement == at
  ) else return
  leads_to_the_first(model, group, link.earlier.placement)
}

pub spec fn Model.is_within_limits(self, catalog: Catalog) -> Bool {
  every at, part in catalog.parts {
    if part.limit is some(limit) { uses_of(at, @placements) <= limit } else { true }
  }
}

pub spec fn Model.lists_its_parts(self, catalog: Catalog) -> Bool {
  is_parts_list(@parts_list, @placements, catalog)
}

// Says that there's one line for each part that's used, in the catalog's order, and no other.
spec fn is_parts_list(lines: [PartCount], placements: [Placement], catalog: Catalog) -> Bool {
  (every line in lines {
    catalog.parts.get(line.part) is some(part)
      and line.name == part.name
      and line.count > 0
      and line.count == uses_of(line.part, placements)
  })
    and (every at in 0..lines.size {
      every before in 0..at { lines[before].part < lines[at].part }
    })
    and every placement in placements {
      any line in lines { line.part == placement.part }
    }
}

spec fn meet(placements: [Placement], a: SocketId, b: SocketId) -> Bool {
  socket_at(placements, a) is some(one)
    and socket_at(placements, b) is some(other)
    and are_mated(one, other)
}

pub fn model_of(site: Site) -> Model {
  claim result.is_made_from(site.catalog) and result.has_bodies(site.bodies)
  claim are_all_apart(result.placements)
  claim result.joins_just_what_meets() and result.lists_each_joint_once()
  claim if is_closed(site) { result.is_closed() }
  claim if are_linked(site.bodies) and has_caps_on_bodies(site) { result.is_in_one_piece() }
  claim result.is_within_limits(site.catalog)
  claim result.lists_its_parts(site.catalog)

  placements = site.in_order()
  connections = connect(placements)
  parts_list = count_parts(site.catalog, placements)
  model = Model { placements, connections, parts_list }
  proof stays_closed(site, model)
  proof stays_in_one_piece(site, model)
  model
}

proof fn stays_in_one_piece(site: Site, model: Model) {
  require is_permutation(model.placements, site.placed.values()), model.has_bodies(site.bodies)
  require model.joins_just_what_meets(), model.lists_each_joint_once()
  claim if are_linked(site.bodies) and has_caps_on_bodies(site) { model.is_in_one_piece() }

  if not (are_linked(site.bodies) and has_caps_on_bodies(site)) { return }
  prove every placement in model.placements {
    not placement.is_cap or is_attached(placement, site.bodies)
  }

  prove every at in 1..model.placements.size { model.links_back(at) } by {
    prove model.placements[..min(at, site.bodies.size)] == site.bodies[..min(at, site.bodies.size)]
    names_its_link(model, at, min(at, site.bodies.size))
  }
}

proof fn names_its_link(model: Model, at: Int, end: Int) {
  require model.joins_just_what_meets(), model.lists_each_joint_once()
  require 0 <= end <= at < model.placements.size
    and is_attached(model.placements[at], model.placements[..end])
  claim model.links_back(at)

  sockets = model.placements[at].sockets
  own = sockets.find_where(socket => is_closed_by_one(socket, model.placements[..end])) else return
  owner =
    model.placements[..end].find_where(placement => closes(placement, sockets[own])) else return
  mate =
    model.placements[owner].sockets.find_where(other => are_mated(sockets[own], other)) else return
  prove model.joins(
    SocketId { placement: owner, socket: mate },
    SocketId { placement: at, socket: own },
  )
}

proof fn stays_closed(site: Site, model: Model) {
  require is_permutation(model.placements, site.placed.values()), model.joins_just_what_meets()
  claim if is_closed(site) { model.is_closed() }

  if not is_closed(site) { return }
  prove every placement in model.placements { is_closed_in(site, placement) }
  prove every id: SocketId {
    if model.socket(id) is some(socket) and socket.is_required {
      any other: SocketId { model.joins(id, other) }
    }
  } by {
    names_its_mate(model, id)
  }
}

proof fn names_its_mate(model: Model, id: SocketId) {
  require model.joins_just_what_meets()
  require model.socket(id) is some(open)
    and any placement in model.placements { closes(placement, open) }
  claim any other: SocketId { model.joins(id, other) }

  socket = model.socket(id) else return
  owner = model.placements.find_where(placement => closes(placement, socket)) else return
  at = model.placements[owner].sockets.find_where(own => are_mated(socket, own)) else return
  prove model.joins(id, SocketId { placement: owner, socket: at })
}

// Joints aren't stored as a model grows, since they follow from where its sockets are.
fn connect(placements: [Placement]) -> List<Connection> {
  claim every pair: Connection {
    result.has(pair) == (pair.earlier < pair.later and meet(placements, pair.earlier, pair.later))
  }

  claim has_no_repeats(result)

  var connections = List<Connection>(), passed = Map<Cell, List<SocketId>>()
  for owner, placement in placements {
    invariant are_filed(passed, placements, SocketId { placement: owner, socket: 0 })
    invariant are_listed(connections, placements, SocketId { placement: owner, socket: 0 })
    invariant has_no_repeats(connections) and every _, ids in passed { has_no_repeats(ids) }

    for at, socket in placement.sockets {
      invariant are_filed(passed, placements, SocketId { placement: owner, socket: at })
      invariant are_listed(connections, placements, SocketId { placement: owner, socket: at })
      invariant has_no_repeats(connections) and every _, ids in passed { has_no_repeats(ids) }

      later = SocketId { placement: owner, socket: at }
      if passed.get(socket.cell_ahead()) is some(ahead) {
        mates = ahead.filter(id => placements[id.placement].sockets[id.socket].mates(socket))
        connections.append(mates.map(earlier => Connection { earlier, later }))
      }

      passed.get_or_insert(socket.cell, []).push(later)
    }
  }

  connections
}

spec fn are_filed(
  by_cell: Map<Cell, List<SocketId>>,
  placements: [Placement],
  end: SocketId,
) -> Bool {
  (every _, ids in by_cell {
    every id in ids { id < end }
  })
    and every id: SocketId {
      if id < end and socket_at(placements, id) is some(socket) {
        by_cell.get(socket.cell) is some(ids) and ids.has(id)
      } else {
        true
      }
    }
}

spec fn are_listed(connections: [Connection], placements: [Placement], end: SocketId) -> Bool {
  every pair: Connection {
    connections.has(pair)
      == (pair.earlier < pair.later < end and meet(placements, pair.earlier, pair.later))
  }
}

fn count_parts(catalog: Catalog, placements: [Placement]) -> List<PartCount> {
  claim is_parts_list(result, placements, catalog)

  var lines = List.filled_by(catalog.parts.size, part => PartCount {
    part,
    name: catalog.parts[part].name,
    count: 0,
  })

  for at, placement in placements {
    invariant every part, line in lines {
      line.part == part
        and line.name == catalog.parts[part].name
        and line.count == uses_of(part, placements[..at])
    }

    invariant every done in placements[..at] {
      done.part < lines.size and lines[done.part].count > 0
    }

    lines[placement.part].count += 1
  }

  lines.filter(line => line.count > 0)
}

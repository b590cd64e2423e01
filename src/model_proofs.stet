// Lemmas that carry what's known of a site over to its model. None of this runs.

part of models

proof fn stays_in_one_piece(site: Site, model: Model) {
  require is_permutation(model.placements, site.placed.values()), model.has_bodies(site.bodies)
  require model.joins_just_what_meets(), model.lists_each_joint_once()
  claim if are_linked(site.bodies) and has_caps_on_bodies(site) { model.is_in_one_piece() }

  if not (are_linked(site.bodies) and has_caps_on_bodies(site)) { return }

  prove every at in 1..model.placements.size { model.links_back(at) } by {
    names_its_link(model, at, min(at, site.bodies.size))
  }
}

proof fn names_its_link(model: Model, at: Int, end: Int) {
  require model.joins_just_what_meets(), model.lists_each_joint_once()
  require 0 <= end <= at < model.placements.size
    and is_attached(model.placements[at], model.placements[..end])
  claim model.links_back(at)

  sockets = model.placements[at].sockets
  own = sockets.find_where(socket => is_closed_by_one(socket, model.placements[..end])) else return
  owner =
    model.placements[..end].find_where(placement => closes(placement, sockets[own])) else return
  mate =
    model.placements[owner].sockets.find_where(other => are_mated(sockets[own], other)) else return
  prove model.joins(
    SocketId { placement: owner, socket: mate },
    SocketId { placement: at, socket: own },
  )
}

proof fn stays_closed(site: Site, model: Model) {
  require is_permutation(model.placements, site.placed.values()), model.joins_just_what_meets()
  claim if is_closed(site) { model.is_closed() }

  if not is_closed(site) { return }
  prove every placement in model.placements { is_closed_in(site, placement) }
  prove every id: SocketId {
    if model.socket(id) is some(socket) and socket.is_required {
      any other: SocketId { model.joins(id, other) }
    }
  } by {
    names_its_mate(model, id)
  }
}

proof fn names_its_mate(model: Model, id: SocketId) {
  require model.joins_just_what_meets()
  require model.socket(id) is some(open)
    and any placement in model.placements { closes(placement, open) }
  claim any other: SocketId { model.joins(id, other) }

  socket = model.socket(id) else return
  owner = model.placements.find_where(placement => closes(placement, socket)) else return
  at = model.placements[owner].sockets.find_where(own => are_mated(socket, own)) else return
  prove model.joins(id, SocketId { placement: owner, socket: at })
}

// However a model's placements are split into two groups, some connection runs between them.
pub proof fn cannot_fall_apart(model: Model, group: [Int], inside: Int, outside: Int) {
  require model.is_in_one_piece()
  require 0 <= inside < model.placements.size and group.has(inside)
  require 0 <= outside < model.placements.size and not group.has(outside)
  claim leaves(model.connections, group)

  // Both have a way to the first placement, and it's in the group of only one of them.
  leads_to_the_first(model, group, inside)
  leads_to_the_first(model, group, outside)
}

spec fn leaves(connections: [Connection], group: [Int]) -> Bool {
  any pair in connections {
    group.has(pair.earlier.placement) != group.has(pair.later.placement)
  }
}

proof fn leads_to_the_first(model: Model, group: [Int], at: Int) {
  require model.is_in_one_piece(), 0 <= at < model.placements.size
  claim group.has(at) == group.has(0) or leaves(model.connections, group)
  decreases at

  if at == 0 { return }
  link = model.connections.first_where(
    pair => 0 <= pair.earlier.placement < at and pair.later.placement == at
  ) else return
  leads_to_the_first(model, group, link.earlier.placement)
}

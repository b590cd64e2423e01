// The terms and lemmas that the claims about a removal use. None of this runs.

part of remains

// Says that the bodies at the positions `gone` were taken out, and that they're just the one at
// `position` and those that it cut off.
pub spec fn is_removal(
  before: [Placement],
  position: Int,
  gone: [Int],
  after: [Placement],
) -> Bool {
  gone.has(position)
    and is_rising(gone)
    and (every at, body in before { gone.has(at) or after.has(body) })
    and (every body in after {
      any at, former in before { former == body and not gone.has(at) }
    })
    and after.first() == before.first()
    and are_linked(after)
    and every at in gone {
      before.get(at) is some(body) and (at == position or not is_attached(body, after))
    }
}

spec fn is_rising(numbers: [Int]) -> Bool {
  every at in 1..numbers.size { numbers[at - 1] < numbers[at] }
}

spec fn are_filed(by_cell: SocketsByCell<SiteSocket>, owner: Int, sockets: [Socket]) -> Bool {
  every at, socket in sockets {
    any id: SiteSocket {
      id.owner == owner and id.socket == at and by_cell.has(socket.cell, id)
    }
  }
}

spec fn touches(site: Site, placement: Placement, id: Int) -> Bool {
  site.placed.get(id) is some(other) and any socket in placement.sockets { closes(other, socket) }
}

// Says that a body could be listed after these.
spec fn comes_next(site: Site, listed: [Int], id: Int) -> Bool {
  if listed.size == 0 {
    site.body_ids.first() == id
  } else {
    any earlier in listed {
      site.placed.get(earlier) is some(body) and touches(site, body, id)
    }
  }
}

spec fn is_chain(site: Site, ids: [Int]) -> Bool {
  ids.all_distinct(id => id)
    and every at, id in ids { site.body_ids.has(id) and comes_next(site, ids[..at], id) }
}

// Says that no body but `without` could be added to a chain.
spec fn is_whole(site: Site, ids: [Int], without: Int) -> Bool {
  every id in site.body_ids {
    id == without or ids.has(id) or not comes_next(site, ids, id)
  }
}

spec fn is_met(site: Site, socket: Socket, ids: [Int]) -> Bool {
  any id in ids { site.placed.get(id) is some(one) and closes(one, socket) }
}

spec fn is_held(site: Site, cap: Placement, bodies: [Int]) -> Bool {
  (any socket in cap.sockets { is_met(site, socket, bodies) })
    and every socket in cap.sockets { not socket.is_required or is_met(site, socket, bodies) }
}

spec fn are_held_caps(site: Site, caps: [Int], bodies: [Int]) -> Bool {
  every id: Int {
    caps.has(id) == (site.placed.get(id) is some(cap) and cap.is_cap and is_held(site, cap, bodies))
  }
}

spec fn are_left_open(site: Site, bared: [Socket], bodies: [Int], kept: [Int]) -> Bool {
  every socket: Socket {
    bared.has(socket)
      == (socket.is_required and not is_met(site, socket, kept) and any id in bodies {
        site.placed.get(id) is some(body) and body.sockets.has(socket)
      })
  }
}

proof fn listing_one_more(site: Site, listed: [Int], id: Int) {
  claim every other: Int {
    comes_next(site, listed + [id], other)
      == ((listed.size > 0 and comes_next(site, listed, other))
        or (site.placed.get(id) is some(body) and touches(site, body, other)))
  }
}

proof fn takes_what_is_cut_off(
  site: Site,
  position: Int,
  ids: [Int],
  gone: [Int],
  after: [Placement],
) {
  require 0 <= position < site.body_ids.size, site.names(ids, after), ids.size > 0
  require is_chain(site, ids),
    is_whole(site, ids, site.body_ids[position]),
    not ids.has(site.body_ids[position])
  require is_rising(gone),
    every at: Int {
      gone.has(at) == (site.body_ids.get(at) is some(id) and not ids.has(id))
    }

  claim is_removal(site.bodies, position, gone, after)

  prove every at in 1..after.size { is_attached(after[at], after[..at]) } by {
    coming_next_is_attaching(site, ids[..at], after[..at], ids[at], after[at])
  }

  prove every at, body in site.bodies {
    comes_next(site, ids, site.body_ids[at]) == is_attached(body, after)
  } by {
    coming_next_is_attaching(site, ids, after, site.body_ids[at], body)
  }

  prove every at in gone {
    0 <= at < site.bodies.size and not ids.has(site.body_ids[at])
  }

  prove every index, id in ids {
    site.body_ids.find(id) is some(at) and site.bodies[at] == after[index] and not gone.has(at)
  }
}

proof fn coming_next_is_attaching(
  site: Site,
  ids: [Int],
  bodies: [Placement],
  id: Int,
  body: Placement,
) {
  require site.names(ids, bodies), ids.size > 0, site.placed.get(id) == body
  claim comes_next(site, ids, id) == is_attached(body, bodies)
}

proof fn stays_allowed(site: Site, ids: [Int], after: [Placement]) {
  require site.names(ids, after), is_chain(site, ids)
  claim if are_allowed(site.bodies, site.catalog) { are_allowed(after, site.catalog) }
}

proof fn stays_closed(
  site: Site,
  bodies: [Int],
  caps: [Int],
  kept: [Int],
  bared: [Socket],
  rest: Site,
) {
  require site.names(bodies, rest.bodies), has_just(rest, site, bodies + caps)
  require are_held_caps(site, caps, bodies), are_left_open(site, bared, bodies, kept)
  require every id in kept { bodies.has(id) or caps.has(id) }
  claim is_closed_but_for(rest, bared) and has_caps_on_bodies(rest)

  prove every socket: Socket {
    if is_met(site, socket, bodies) { is_closed_by_one(socket, rest.bodies) }
  }

  prove every socket: Socket {
    if is_met(site, socket, kept) { is_joined(rest, socket) }
  }
}

// The terms that the claims about a draft use. None of this runs.

part of plans

pub spec fn can_plan(site: Site, draft: Draft) -> Bool {
  is_closed_but_for(site, draft.bared)
    and has_caps_on_bodies(site)
    and draft.has_space(site)
    and draft.has_body_from(site.catalog)
}

pub spec fn Draft.has_body_from(self, catalog: Catalog) -> Bool {
  if @body is some(body) { body.is_from(catalog) } else { true }
}

// Says that these sockets are on the site's bodies, and that every other required one is joined.
pub spec fn is_closed_but_for(site: Site, bared: [Socket]) -> Bool {
  (every socket in bared { is_on_one(socket, site.bodies) }) and every _, placement in site.placed {
    every socket in placement.sockets {
      not socket.is_required or is_joined(site, socket) or bared.has(socket)
    }
  }
}

// Says that only caps are lifted, and that the body then has room.
pub spec fn Draft.has_space(self, site: Site) -> Bool {
  are_cap_ids(site, @lifted) and if @body is some(body) { @is_clear(site, body) } else { true }
}

// Says that the body is within its quota too.
pub spec fn Draft.fits(self, site: Site) -> Bool {
  @has_space(site)
    and if @body is some(body) {
      body.part < site.stock.size and @stock_of(site, body.part) >= 0
    } else {
      true
    }
}

pub spec fn are_cap_ids(site: Site, ids: [Int]) -> Bool {
  every id in ids { site.placed.get(id) is some(cap) and cap.is_cap }
}

// Says that a placement is apart from everything that would stay on the site.
pub spec fn Draft.is_clear(self, site: Site, placement: Placement) -> Bool {
  every id, other in site.placed { @lifted.has(id) or are_apart(placement, other) }
}

pub spec fn Draft.is_off_body(self, cap: Placement) -> Bool {
  if @body is some(body) { are_apart(cap, body) } else { true }
}

// Says that a socket would be joined, to the body or to something that stays.
pub spec fn Draft.meets(self, site: Site, socket: Socket) -> Bool {
  (@body is some(body) and closes(body, socket))
    or any id, other in site.placed { not @lifted.has(id) and closes(other, socket) }
}

// Says that a socket belongs to the body or to something that stays.
pub spec fn Draft.keeps(self, site: Site, socket: Socket) -> Bool {
  (@body is some(body) and body.sockets.has(socket))
    or any id, other in site.placed { not @lifted.has(id) and other.sockets.has(socket) }
}

pub spec fn closes(placement: Placement, socket: Socket) -> Bool {
  any own in placement.sockets { are_mated(socket, own) }
}

// Says that a cap closes a socket, by its required socket if it has one.
pub spec fn is_seal_of(cap: Placement, socket: Socket) -> Bool {
  closes(cap, socket) and every own in cap.sockets {
    if own.is_required { are_mated(own, socket) }
  }
}

pub spec fn is_joined(site: Site, socket: Socket) -> Bool {
  any _, other in site.placed { closes(other, socket) }
}

pub spec fn is_closed_in(site: Site, placement: Placement) -> Bool {
  every socket in placement.sockets { not socket.is_required or is_joined(site, socket) }
}

// Says that every required socket on the site is joined.
pub spec fn is_closed(site: Site) -> Bool {
  every _, placement in site.placed { is_closed_in(site, placement) }
}

// Says that a placement is joined to one of these.
pub spec fn is_attached(placement: Placement, others: [Placement]) -> Bool {
  any socket in placement.sockets { is_closed_by_one(socket, others) }
}

// Says that there's a first placement, and that each of the others is joined to an earlier one.
pub spec fn are_linked(placements: [Placement]) -> Bool {
  placements.size > 0
    and every at in 1..placements.size { is_attached(placements[at], placements[..at]) }
}

pub spec fn is_closed_by_one(socket: Socket, placements: [Placement]) -> Bool {
  any placement in placements { closes(placement, socket) }
}

pub spec fn is_on_one(socket: Socket, placements: [Placement]) -> Bool {
  any placement in placements { placement.sockets.has(socket) }
}

// Says that a body is attached if its pose brings one of its sockets to one of the others'.
pub proof fn attaches_in(
  catalog: Catalog,
  part: Int,
  pose: Pose,
  target: Socket,
  others: [Placement],
) {
  require is_on_one(target, others)
  require catalog.parts.get(part) is some(design)
    and any local in design.sockets { brings_to(pose, local, target) }

  claim every body: Placement {
    if body.is_body_in(catalog, part, pose) { is_attached(body, others) }
  }
}

// Says that a cap is attached to a body, and needs no other cap. So lifting one strands no other.
pub spec fn rests_on(cap: Placement, bodies: [Placement]) -> Bool {
  is_attached(cap, bodies)
    and every socket in cap.sockets { not socket.is_required or is_closed_by_one(socket, bodies) }
}

pub spec fn has_caps_on_bodies(site: Site) -> Bool {
  every _, one in site.placed { not one.is_cap or rests_on(one, site.bodies) }
}

pub spec fn has_allowed_caps(site: Site) -> Bool {
  every _, one in site.placed { not one.is_cap or one.is_allowed_by(site.catalog) }
}

// The bodies that the site would have.
pub spec fn Draft.bodies(self, site: Site) -> [Placement] {
  if @body is some(body) { site.bodies + [body] } else { site.bodies }
}

pub spec fn Draft.stock_of(self, site: Site, part: Int) -> Int {
  (site.stock.get(part) else 0)
    + refund(site, @lifted, part)
    - (if @body is some(body) and part == body.part { 1 } else { 0 })
}

// How many of a part go back into stock when these placements are lifted.
pub spec fn refund(site: Site, lifted: [Int], part: Int) -> Int {
  lifted.count(id => site.placed.get(id) is some(cap) and cap.part == part)
}

pub spec fn are_caps_from(catalog: Catalog, caps: [Placement]) -> Bool {
  every cap in caps {
    cap.is_cap and cap.is_from(catalog) and cap.is_allowed_by(catalog)
  }
}

pub spec fn Draft.has_room_for(self, site: Site, caps: [Placement]) -> Bool {
  are_all_apart(caps) and every cap in caps { @is_off_body(cap) and @is_clear(site, cap) }
}

pub spec fn Draft.has_stock_for(self, site: Site, caps: [Placement]) -> Bool {
  every at, cap in caps {
    cap.part < site.stock.size and uses_of(cap.part, caps[..at]) < @stock_of(site, cap.part)
  }
}

// Says that the caps close every opening, and bring none of their own.
pub spec fn Draft.is_closed_by(self, site: Site, caps: [Placement]) -> Bool {
  (every cap in caps { @is_seated(site, cap) }) and every socket: Socket {
    if @is_opening(site, socket) {
      any cap in caps { closes(cap, socket) }
    }
  }
}

spec fn Draft.is_opening(self, site: Site, socket: Socket) -> Bool {
  socket.is_required and @keeps(site, socket) and not @meets(site, socket)
}

// Says that a cap's own required socket would be joined.
spec fn Draft.is_seated(self, site: Site, cap: Placement) -> Bool {
  every socket in cap.sockets {
    if socket.is_required { @meets(site, socket) }
  }
}

spec fn Draft.can_cap(self, site: Site, opening: Socket, cap: Placement) -> Bool {
  closes(cap, opening) and @is_seated(site, cap) and @is_off_body(cap) and @is_clear(site, cap)
}

// The terms that the claims about a draft use. None of this runs.

part of drafts

pub spec fn is_valid_draft(site: Site, draft: Draft) -> Bool {
  is_closed_but_for(site, draft.bared)
    and has_caps_on_bodies(site)
    and draft.has_space(site)
    and draft.has_body_from(site.catalog)
}

pub spec fn Draft.has_body_from(self, catalog: Catalog) -> Bool {
  if @body is some(body) { body.is_from(catalog) } else { true }
}

// Says that only caps are lifted, and that the body then has room.
pub spec fn Draft.has_space(self, site: Site) -> Bool {
  are_cap_ids(site, @lifted) and if @body is some(body) { @is_clear(site, body) } else { true }
}

// Says that the body is within its quota too.
pub spec fn Draft.fits(self, site: Site) -> Bool {
  @has_space(site)
    and if @body is some(body) {
      body.part < site.stock.size and @stock_of(site, body.part) >= 0
    } else {
      true
    }
}

// Says that a placement is apart from everything that would stay on the site.
pub spec fn Draft.is_clear(self, site: Site, placement: Placement) -> Bool {
  every id, other in site.placed { @lifted.has(id) or are_apart(placement, other) }
}

pub spec fn Draft.is_off_body(self, cap: Placement) -> Bool {
  if @body is some(body) { are_apart(cap, body) } else { true }
}

// Says that a socket would be joined, to the body or to something that stays.
pub spec fn Draft.meets(self, site: Site, socket: Socket) -> Bool {
  (@body is some(body) and closes(body, socket))
    or any id, other in site.placed { not @lifted.has(id) and closes(other, socket) }
}

// Says that a socket belongs to the body or to something that stays.
pub spec fn Draft.keeps(self, site: Site, socket: Socket) -> Bool {
  (@body is some(body) and body.sockets.has(socket))
    or any id, other in site.placed { not @lifted.has(id) and other.sockets.has(socket) }
}

// The bodies that the site would have.
pub spec fn Draft.bodies(self, site: Site) -> [Placement] {
  if @body is some(body) { site.bodies + [body] } else { site.bodies }
}

pub spec fn Draft.stock_of(self, site: Site, part: Int) -> Int {
  (site.stock.get(part) else 0)
    + refund(site, @lifted, part)
    - (if @body is some(body) and part == body.part { 1 } else { 0 })
}

pub spec fn Draft.has_room_for(self, site: Site, caps: [Placement]) -> Bool {
  are_all_apart(caps) and every cap in caps { @is_off_body(cap) and @is_clear(site, cap) }
}

pub spec fn Draft.has_stock_for(self, site: Site, caps: [Placement]) -> Bool {
  every at, cap in caps {
    cap.part < site.stock.size and uses_of(cap.part, caps[..at]) < @stock_of(site, cap.part)
  }
}

// Says that the caps close every opening, and bring none of their own.
pub spec fn Draft.is_closed_by(self, site: Site, caps: [Placement]) -> Bool {
  (every cap in caps { @is_seated(site, cap) }) and every socket: Socket {
    if @is_opening(site, socket) {
      any cap in caps { closes(cap, socket) }
    }
  }
}

spec fn Draft.is_opening(self, site: Site, socket: Socket) -> Bool {
  socket.is_required and @keeps(site, socket) and not @meets(site, socket)
}

// Says that a cap's own required socket would be joined.
spec fn Draft.is_seated(self, site: Site, cap: Placement) -> Bool {
  every socket in cap.sockets {
    if socket.is_required { @meets(site, socket) }
  }
}

spec fn Draft.can_cap(self, site: Site, opening: Socket, cap: Placement) -> Bool {
  closes(cap, opening) and @is_seated(site, cap) and @is_off_body(cap) and @is_clear(site, cap)
}

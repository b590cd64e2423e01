// The terms that the claims about a model use. None of this runs.

part of models

pub spec fn Model.is_made_from(self, catalog: Catalog) -> Bool {
  every placement in @placements { placement.is_from(catalog) }
}

// The first part is the caller's choice, whatever its role and weight.
pub spec fn are_allowed(placements: [Placement], catalog: Catalog) -> Bool {
  every at in 1..placements.size { placements[at].is_allowed_by(catalog) }
}

// Says that the model has these bodies, in this order, and after them only caps.
pub spec fn Model.has_bodies(self, bodies: [Placement]) -> Bool {
  has_bodies_then_caps(@placements, bodies)
}

pub spec fn Model.joins(self, a: SocketId, b: SocketId) -> Bool {
  @connections.has(Connection { earlier: a, later: b })
    or @connections.has(Connection { earlier: b, later: a })
}

pub spec fn Model.joins_just_what_meets(self) -> Bool {
  every a: SocketId {
    every b: SocketId { @joins(a, b) == meet(@placements, a, b) }
  }
}

pub spec fn Model.lists_each_joint_once(self) -> Bool {
  (every pair in @connections { pair.earlier < pair.later }) and has_no_repeats(@connections)
}

spec fn has_no_repeats<T: Exact>(items: [T]) -> Bool { items.all_distinct(item => item) }

pub spec fn Model.is_closed(self) -> Bool {
  every id: SocketId {
    if @socket(id) is some(socket) and socket.is_required {
      any other: SocketId { @joins(id, other) }
    } else {
      true
    }
  }
}

// Says that there's a first placement, and that each of the others is connected to an earlier one.
pub spec fn Model.is_in_one_piece(self) -> Bool {
  @placements.size > 0 and every at in 1..@placements.size { @links_back(at) }
}

spec fn Model.links_back(self, at: Int) -> Bool {
  any pair in @connections {
    0 <= pair.earlier.placement < at and pair.later.placement == at
  }
}

pub spec fn Model.is_within_limits(self, catalog: Catalog) -> Bool {
  every at, part in catalog.parts {
    if part.limit is some(limit) { uses_of(at, @placements) <= limit } else { true }
  }
}

pub spec fn Model.lists_its_parts(self, catalog: Catalog) -> Bool {
  is_parts_list(@parts_list, @placements, catalog)
}

// Says that there's one line for each part that's used, in the catalog's order, and no other.
spec fn is_parts_list(lines: [PartCount], placements: [Placement], catalog: Catalog) -> Bool {
  (every line in lines {
    catalog.parts.get(line.part) is some(part)
      and line.name == part.name
      and line.count > 0
      and line.count == uses_of(line.part, placements)
  })
    and (every at in 0..lines.size {
      every before in 0..at { lines[before].part < lines[at].part }
    })
    and every placement in placements {
      any line in lines { line.part == placement.part }
    }
}

spec fn meet(placements: [Placement], a: SocketId, b: SocketId) -> Bool {
  socket_at(placements, a) is some(one)
    and socket_at(placements, b) is some(other)
    and are_mated(one, other)
}

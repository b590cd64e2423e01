// The terms and lemmas that the claims about placements use. None of this runs.

part of placements

// Says that this is one of the catalog's parts, with every box and socket moved by its pose.
pub spec fn Placement.is_from(self, catalog: Catalog) -> Bool {
  opaque

  catalog.parts.get(@part) is some(design)
    and @name == design.name
    and moves_boxes(@pose, design.solid, @solid)
    and moves_boxes(@pose, design.clearance, @clearance)
    and @sockets.size == design.sockets.size
    and every at, socket in @sockets { moves_socket(@pose, design.sockets[at], socket) }
}

spec fn moves_boxes(pose: Pose, locals: [Cuboid], boxes: [Cuboid]) -> Bool {
  boxes.size == locals.size and every at, box in boxes { moves_box(pose, locals[at], box) }
}

// Says that the part's role, weight and `stays_upright` let it be added to a model in this way. A
// body needs no weight, since it can be attached by hand.
pub spec fn Placement.is_allowed_by(self, catalog: Catalog) -> Bool {
  catalog.parts.get(@part) is some(design)
    and design.role != (if @is_cap { :body } else { :cap })
    and (design.weight > 0 or not @is_cap)
    and may_turn(design, @pose.turn)
}

pub spec fn Placement.is_body_in(self, catalog: Catalog, part: Int, pose: Pose) -> Bool {
  @part == part
    and @pose == pose
    and not @is_cap
    and @is_from(catalog)
    and catalog.parts.get(part) is some(design)
    and @name == design.name
}

// Says that growth may choose this part.
pub spec fn Placement.has_weight(self, catalog: Catalog) -> Bool {
  catalog.parts.get(@part) is some(design) and design.weight > 0
}

pub spec fn are_caps_from(catalog: Catalog, caps: [Placement]) -> Bool {
  every cap in caps {
    cap.is_cap and cap.is_from(catalog) and cap.is_allowed_by(catalog)
  }
}

pub spec fn uses_of(part: Int, placements: [Placement]) -> Int {
  placements.count(placement => placement.part == part)
}

pub spec fn are_apart(a: Placement, b: Placement) -> Bool { keeps_off(a, b) and keeps_off(b, a) }

spec fn keeps_off(a: Placement, b: Placement) -> Bool {
  every box in a.solid {
    (every other in b.solid { not box.overlaps(other) })
      and every other in b.clearance { not box.overlaps(other) }
  }
}

pub spec fn Sketch.is_apart_from(self, other: Placement) -> Bool {
  are_disjoint(@solid, other.solid)
    and are_disjoint(@solid, other.clearance)
    and are_disjoint(@clearance, other.solid)
}

spec fn are_disjoint(boxes: [Cuboid], others: [Cuboid]) -> Bool {
  every box in boxes {
    every other in others { not box.overlaps(other) }
  }
}

pub spec fn are_all_apart(placements: [Placement]) -> Bool {
  every i in 0..placements.size {
    every j in 0..i { are_apart(placements[i], placements[j]) }
  }
}

pub spec fn closes(placement: Placement, socket: Socket) -> Bool {
  any own in placement.sockets { are_mated(socket, own) }
}

// Says that a cap closes a socket, by its required socket if it has one.
pub spec fn is_seal_of(cap: Placement, socket: Socket) -> Bool {
  closes(cap, socket) and every own in cap.sockets {
    if own.is_required { are_mated(own, socket) }
  }
}

pub spec fn is_closed_by_one(socket: Socket, placements: [Placement]) -> Bool {
  any placement in placements { closes(placement, socket) }
}

pub spec fn is_on_one(socket: Socket, placements: [Placement]) -> Bool {
  any placement in placements { placement.sockets.has(socket) }
}

// Says that a placement is joined to one of these.
pub spec fn is_attached(placement: Placement, others: [Placement]) -> Bool {
  any socket in placement.sockets { is_closed_by_one(socket, others) }
}

// Says that there's a first placement, and that each of the others is joined to an earlier one.
pub spec fn are_linked(placements: [Placement]) -> Bool {
  placements.size > 0
    and every at in 1..placements.size { is_attached(placements[at], placements[..at]) }
}

// Says that a cap is attached to a body, and needs no other cap. So lifting one strands no other.
pub spec fn rests_on(cap: Placement, bodies: [Placement]) -> Bool {
  is_attached(cap, bodies)
    and every socket in cap.sockets { not socket.is_required or is_closed_by_one(socket, bodies) }
}

pub proof fn joins_by_that_socket(catalog: Catalog, placement: Placement, target: Socket) {
  require placement.is_from(catalog)
  claim every at, local in catalog.parts[placement.part].sockets {
    if brings_to(placement.pose, local, target) {
      at < placement.sockets.size and are_mated(placement.sockets[at], target)
    }
  }
}

// Says that a body is attached if its pose brings one of its sockets to one of the others'.
pub proof fn attaches_in(
  catalog: Catalog,
  part: Int,
  pose: Pose,
  target: Socket,
  others: [Placement],
) {
  require is_on_one(target, others)
  require catalog.parts.get(part) is some(design)
    and any local in design.sockets { brings_to(pose, local, target) }

  claim every body: Placement {
    if body.is_body_in(catalog, part, pose) { is_attached(body, others) }
  }
}

// A part at its place in a model, and the rule for which parts can stand together.

import ./catalogs { Catalog, brings_to, may_turn }
import ./grid { Cell, Cuboid }
import ./motions { moves_box }
import ./parts { Part, Socket, are_mated, moves_socket }
import ./poses { Pose }

// The boxes and sockets are the part's own, in the same order, in the model's coordinates.
pub type Placement {
  pub readonly part: Size,  // Its position in the catalog.
  pub readonly name: Text,
  pub readonly pose: Pose,
  pub readonly is_cap: Bool,  // Further growth may replace a cap, and nothing else.
  pub readonly solid: List<Cuboid>,
  pub readonly clearance: List<Cuboid>,
  pub readonly sockets: List<Socket>,
  pub readonly bounds: Cuboid,
}
  claim every box in @solid { @bounds.encloses(box) }
  claim every box in @clearance { @bounds.encloses(box) }
  claim every socket in @sockets {
    any box in @solid { box.has(socket.cell) }
  }

pub Placement is Equal

pub fn place(catalog: Catalog, part: Size, pose: Pose, is_cap: Bool = false) -> Placement {
  require part < catalog.parts.size

  claim result.part == part and result.pose == pose and result.is_cap == is_cap
  claim result.is_from(catalog) and result.name == catalog.parts[part].name
  claim result.solid == catalog.parts[part].solid.map(box => pose.cuboid(box))
  claim result.clearance == catalog.parts[part].clearance.map(box => pose.cuboid(box))
  claim result.sockets == catalog.parts[part].sockets.map(socket => socket.posed(pose))

  design = catalog.parts[part]
  sockets = design.sockets.map(socket => socket.posed(pose))
  Placement { ..place_boxes(catalog, part, pose), name: design.name, is_cap, sockets }
}

// The same with no name and no sockets, which is enough to find what a body would clash with.
pub fn place_boxes(catalog: Catalog, part: Size, pose: Pose) -> Placement {
  require part < catalog.parts.size

  claim result.part == part and result.pose == pose
  claim result.solid == catalog.parts[part].solid.map(box => pose.cuboid(box))
  claim result.clearance == catalog.parts[part].clearance.map(box => pose.cuboid(box))

  design = catalog.parts[part]
  solid = design.solid.map(box => pose.cuboid(box))
  clearance = design.clearance.map(box => pose.cuboid(box))
  bounds = widened(widened(solid[0], solid), clearance)
  Placement { part, name: "", pose, is_cap: false, solid, clearance, sockets: [], bounds }
}

// Returns the position of the socket that would join this one, without looking at them all.
internal fn Placement.mates_of(self, socket: Socket, catalog: Catalog) -> List<Size> {
  proved require @is_from(catalog)

  claim every at: Size {
    result.has(at) == (at < @sockets.size and are_mated(socket, @sockets[at]))
  }

  catalog.sockets_on(@part, @pose.local_cell(socket.cell_ahead()))
    .filter(at => socket.mates(@sockets[at]))
}

// Says that this is one of the catalog's parts, with every box and socket moved by its pose.
pub spec fn Placement.is_from(self, catalog: Catalog) -> Bool {
  opaque

  catalog.parts.get(@part) is some(design)
    and @name == design.name
    and moves_boxes(@pose, design.solid, @solid)
    and moves_boxes(@pose, design.clearance, @clearance)
    and @sockets.size == design.sockets.size
    and every at, socket in @sockets { moves_socket(@pose, design.sockets[at], socket) }
}

// Says that the part's role, weight and `stays_upright` let it be added to a model in this way. A
// body needs no weight, since it can be attached by hand.
pub spec fn Placement.is_allowed_by(self, catalog: Catalog) -> Bool {
  catalog.parts.get(@part) is some(design)
    and design.role != (if @is_cap { :body } else { :cap })
    and (design.weight > 0 or not @is_cap)
    and may_turn(design, @pose.turn)
}

pub spec fn Placement.is_body_in(self, catalog: Catalog, part: Int, pose: Pose) -> Bool {
  @part == part
    and @pose == pose
    and not @is_cap
    and @is_from(catalog)
    and catalog.parts.get(part) is some(design)
    and @name == design.name
}

// Says that growth may choose this part.
pub spec fn Placement.has_weight(self, catalog: Catalog) -> Bool {
  catalog.parts.get(@part) is some(design) and design.weight > 0
}

pub proof fn joins_by_that_socket(catalog: Catalog, placement: Placement, target: Socket) {
  require placement.is_from(catalog)
  claim every at, local in catalog.parts[placement.part].sockets {
    if brings_to(placement.pose, local, target) {
      at < placement.sockets.size and are_mated(placement.sockets[at], target)
    }
  }
}

spec fn moves_boxes(pose: Pose, locals: [Cuboid], boxes: [Cuboid]) -> Bool {
  boxes.size == locals.size and every at, box in boxes { moves_box(pose, locals[at], box) }
}

fn widened(start: Cuboid, boxes: [Cuboid]) -> Cuboid {
  claim result.encloses(start) and every box in boxes { result.encloses(box) }

  var bounds = start
  for box in boxes { bounds = bounds.hull(box) }
  bounds
}

pub fn Placement.clashes_with(self, other: Placement) -> Bool {
  claim result == not are_apart(self, other)

  @bounds.overlaps(other.bounds)
    and (any_overlap(@solid, other.solid)
      or any_overlap(@solid, other.clearance)
      or any_overlap(@clearance, other.solid))
}

// Says whether a cell is in the solid or the clearance.
internal fn Placement.takes_up(self, cell: Cell) -> Bool {
  @solid.any(box => box.has(cell)) or @clearance.any(box => box.has(cell))
}

fn any_overlap(boxes: [Cuboid], others: [Cuboid]) -> Bool {
  boxes.any(box => others.any(other => box.overlaps(other)))
}

pub spec fn are_apart(a: Placement, b: Placement) -> Bool { keeps_off(a, b) and keeps_off(b, a) }

spec fn keeps_off(a: Placement, b: Placement) -> Bool {
  every box in a.solid {
    (every other in b.solid { not box.overlaps(other) })
      and every other in b.clearance { not box.overlaps(other) }
  }
}

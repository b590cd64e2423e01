// A part at its place in a model, and the rule for which parts can stand together.

part placement_terms

import ./catalogs { Catalog, brings_to, may_turn }
import ./grid { Cell, Cuboid }
import ./motions { moves_box }
import ./parts { Socket, are_mated, moves_socket }
import ./poses { Pose }

// The boxes and sockets are the part's own, in the same order, in the model's coordinates.
pub type Placement {
  pub readonly part: Size,  // Its position in the catalog.
  pub readonly name: Text,
  pub readonly pose: Pose,
  pub readonly is_cap: Bool,  // Any later step or edit may replace a cap or take it off.
  pub readonly solid: List<Cuboid>,
  pub readonly clearance: List<Cuboid>,
  pub readonly sockets: List<Socket>,
  pub readonly bounds: Cuboid,
}
  claim every box in @solid { @bounds.encloses(box) }
  claim every box in @clearance { @bounds.encloses(box) }
  claim every socket in @sockets {
    any box in @solid { box.has(socket.cell) }
  }

pub Placement is Equal

pub fn place(catalog: Catalog, part: Size, pose: Pose, is_cap: Bool = false) -> Placement {
  require part < catalog.parts.size

  claim result.part == part and result.pose == pose and result.is_cap == is_cap
  claim result.is_from(catalog) and result.name == catalog.parts[part].name
  claim result.solid == catalog.parts[part].solid.map(box => pose.cuboid(box))
  claim result.clearance == catalog.parts[part].clearance.map(box => pose.cuboid(box))
  claim result.sockets == catalog.parts[part].sockets.map(socket => socket.posed(pose))

  design = catalog.parts[part]
  sockets = design.sockets.map(socket => socket.posed(pose))
  Sketch { solid, clearance, bounds, .. } = Sketch(catalog, part, pose)
  Placement { part, name: design.name, pose, is_cap, solid, clearance, sockets, bounds }
}

// Returns each way for a part to be a new cap on this opening, whether or not it has room.
pub fn caps_at(catalog: Catalog, part: Size, opening: Socket) -> List<Placement> {
  claim every cap in result {
    cap.part == part
      and cap.name == catalog.parts[part].name
      and cap.is_cap
      and cap.is_from(catalog)
      and may_turn(catalog.parts[part], cap.pose.turn)
  }

  claim every cap in result { is_seal_of(cap, opening) }

  catalog.poses_at(part, opening)
    .map(pose => place(catalog, part, pose, is_cap: true))
    .filter(cap => seals(cap, opening))
}

// A cap with several sockets could attach by a spare one, and leave its required one open.
pub fn seals(cap: Placement, opening: Socket) -> Bool {
  claim result == is_seal_of(cap, opening)

  cap.sockets.any(own => opening.mates(own))
    and cap.sockets.all(own => not own.is_required or own.mates(opening))
}

// Returns the positions of the placement's sockets that join this one, without looking at them all.
internal fn Placement.mates_of(self, socket: Socket, catalog: Catalog) -> List<Size> {
  proved require @is_from(catalog)

  claim every at: Size {
    result.has(at) == (at < @sockets.size and are_mated(socket, @sockets[at]))
  }

  catalog.sockets_on(@part, @pose.local_cell(socket.cell_ahead()))
    .filter(at => socket.mates(@sockets[at]))
}

pub fn Placement.clashes_with(self, other: Placement) -> Bool {
  claim result == not are_apart(self, other)

  @bounds.overlaps(other.bounds) and boxes_clash(@solid, @clearance, other)
}

fn boxes_clash(solid: [Cuboid], clearance: [Cuboid], other: Placement) -> Bool {
  any_overlap(solid, other.solid)
    or any_overlap(solid, other.clearance)
    or any_overlap(clearance, other.solid)
}

fn any_overlap(boxes: [Cuboid], others: [Cuboid]) -> Bool {
  boxes.any(box => others.any(other => box.overlaps(other)))
}

// Says whether a cell is in the solid or the clearance.
internal fn Placement.takes_up(self, cell: Cell) -> Bool {
  @solid.any(box => box.has(cell)) or @clearance.any(box => box.has(cell))
}

// A part with just its boxes posed. That's enough to find what it would clash with, and far cheaper
// than a placement if it has thousands of sockets.
pub type Sketch {
  pub readonly part: Size,
  pub readonly pose: Pose,
  pub readonly solid: List<Cuboid>,
  pub readonly clearance: List<Cuboid>,
  bounds: Cuboid,
}
  claim every box in @solid { @bounds.encloses(box) }
  claim every box in @clearance { @bounds.encloses(box) }

pub fn Sketch.new(catalog: Catalog, part: Size, pose: Pose) -> Sketch {
  require part < catalog.parts.size

  claim result.part == part and result.pose == pose
  claim result.solid == catalog.parts[part].solid.map(box => pose.cuboid(box))
  claim result.clearance == catalog.parts[part].clearance.map(box => pose.cuboid(box))

  design = catalog.parts[part]
  solid = design.solid.map(box => pose.cuboid(box))
  clearance = design.clearance.map(box => pose.cuboid(box))
  Sketch { part, pose, bounds: solid[0].widened(solid).widened(clearance), solid, clearance }
}

pub fn Sketch.clashes_with(self, other: Placement) -> Bool {
  claim result == not @is_apart_from(other)

  @bounds.overlaps(other.bounds) and boxes_clash(@solid, @clearance, other)
}

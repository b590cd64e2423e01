// Edits a station as it grows: puts its one lab in a chosen place, prunes a branch, and chooses
// which door has a docking port.

import random
import snapkit { Catalog, Growth, Model, Part, SocketId }
import ../kits

fn bill(model: Model) -> Text {
  model.parts_list.map(line => "{line.count} x {line.name}").join(", ")
}

// A model lists its caps after its bodies, so the door is a connection's earlier end.
fn docking_doors(model: Model) -> List<SocketId> {
  model.connections
    .filter(pair => model.placements[pair.later.placement].name == "docking port")
    .map(pair => pair.earlier)
}

// Returns a line for each thing that happened.
fn build_station(seed: Int) -> List<Text> {
  // With a weight of 0, the only lab is the one that's attached by hand.
  var kit = kits.station(), rng = random.new(seed), lines = List<Text>()
  kit.push(Part { ..kit[1], name: "lab", weight: 0 })
  var growth = Growth(Catalog(kit), "hub", edit rng)

  (east_door, west_door) =
    (SocketId { placement: 0, socket: 0 }, SocketId { placement: 0, socket: 1 })
  growth.attach(east_door, "lab", edit rng, own_socket: 0)
  tunnel = growth.attach(west_door, "tunnel", edit rng)
  for _ in 0..30 { _ = growth.step(edit rng) }
  lines.push("Grown: {bill(growth.model())}")

  _ = growth.attach(east_door, "lab", edit rng) catch reason {
    lines.push("No second lab: {reason}")
  }

  gone = growth.remove(tunnel, edit rng)
  lines.push("Removed the west branch, which was bodies {gone}")
  lines.push("Left: {bill(growth.model())}")

  // There are only four docking ports, so those that landed elsewhere come off first.
  for door in docking_doors(growth.model()) { growth.change_cap(door, "hatch", edit rng) }
  growth.change_cap(west_door, "docking port", edit rng) catch reason {
    return lines + ["No docking port on the west door: {reason}"]
  }

  lines + ["With a docking port on just the west door: {bill(growth.model())}"]
}

fn main() {
  for line in build_station(1) { Console.print(line) }
}

test "the station keeps its one lab, whatever the seed" {
  lines = build_station(each(0..20))
  expect lines[0].ends_with(", 1 x lab") and lines[3].ends_with(", 1 x lab")
  expect lines[1] == "No second lab: the socket is already joined to a body"
}

test "the west door gets the only docking port, unless another branch is in its lane" {
  expect build_station(1)[4].contains(", 1 x docking port, ")
  expect build_station(11)[4].ends_with("the part would clash with a body or another cap")
}

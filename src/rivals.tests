import random
import ./catalogs { Catalog }
import ./grid { Cell, origin }
import ./parts { Part }
import ./placements { place }
import ./poses { Pose, all_turns }
import ./samples { plug }

test "an opening is found just if one of its caps is in the way, among few or many" {
  count = each(5, max_unindexed, max_unindexed + 1)
  var rng = random.new(1)
  catalog =
    Catalog([plug, Part { ..plug, name: "mast", clearance: [Cuboid(origin, Cell(0, 1, 20))] }])
  options = List.filled_by(count, at => List.filled_by(at % 3, part => {
    offset = Cell(rng.below(30), rng.below(30), rng.below(3))
    place(catalog, part, Pose { turn: all_turns[rng.below(24)], offset }, is_cap: true)
  }))

  rivals = Rivals(options)
  for cap in options.flat_map(caps => caps) {
    for opening, caps in options {
      clashes = caps.any(other => cap.clashes_with(other))
      expect rivals.any(cap, at => at == opening and clashes) == clashes
    }
  }
}

import random
import ./catalogs { Catalog }
import ./grid { Cell }
import ./placements { place }
import ./poses { Pose }
import ./samples { cube }

// A cap of one cell on a line. Two clash just if they have the same x.
data Spot { part: Size, x: Int }

fn choose(spots: [List<Spot>], stock: [Int], max_dead_ends: Size) -> List<Spot> {
  catalog = Catalog([cube("a", []), cube("b", []), cube("c", [])])
  options = spots.map(row => row.map(spot => place(catalog, spot.part, Pose {
    offset: Cell(spot.x, 0, 0),
  })))

  choose_caps(options, stock, max_dead_ends)
    .map(cap => Spot { part: cap.part, x: cap.pose.offset.x })
}

// Tries every combination, in order of preference.
fn first_that_works(spots: [List<Spot>], stock: [Int]) -> List<Spot>? {
  var combinations: List<List<Spot>> = [[]]
  for row in spots {
    combinations = combinations.flat_map(start => row.map(spot => start + [spot]))
  }

  combinations.first_where(picks => picks.all(pick => {
    picks.count(other => other.x == pick.x) == 1
      and picks.count(other => other.part == pick.part) <= stock[pick.part]
  }))
}

test "the search finds the most wanted caps that work, whenever any do" {
  var rng = random.new(1), solved = 0
  for _ in 0..1000 {
    stock = List.filled_by(3, _ => rng.below(4))
    spots = List.filled_by(rng.below(7), _ => {
      List.filled_by(rng.between(1, 3), _ => Spot { part: rng.below(3), x: rng.below(7) })
    })

    if first_that_works(spots, stock) is some(expected) {
      expect choose(spots, stock, 1000) == expected
      solved += 1
    } else {
      expect choose(spots, stock, 1000) fails NoCaps.impossible
    }
  }

  expect 300 < solved < 700
}

expect choose([[Spot { part: 0, x: 0 }], []], [9, 9, 9], 0) fails NoCaps.impossible

fn either_part(x: Int) -> List<Spot> { [Spot { part: 0, x }, Spot { part: 1, x }] }

test "a shortage of caps is seen without a search" {
  spots = List.filled_by(40, either_part) + [[Spot { part: 2, x: 40 }]]
  expect choose(spots, [20, 19, 99], 0) fails NoCaps.impossible
}

test "scarce caps are left for the openings that can take nothing else" {
  spots = List.filled_by(40, x => if x < 20 { either_part(x) } else { [Spot { part: 0, x }] })
  expect choose(spots, [20, 20, 0], 0).all(spot => (spot.part == 1) == (spot.x < 20))
}

test "two openings that need the same space are seen without a search" {
  spots = List.filled_by(40, either_part) + [either_part(39)]
  expect choose(spots, [99, 99, 0], 0) fails NoCaps.impossible
}

test "a search that's cut short says so" {
  // The last three openings have two spaces between them.
  spots = List.filled_by(40, either_part) + List.filled(3, either_part(40) + either_part(41))
  expect choose(spots, [99, 99, 0], 100) fails NoCaps.gave_up
}

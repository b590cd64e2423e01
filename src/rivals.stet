// Finds the openings whose caps could be in a cap's way. A removal can leave an opening on every
// body in a model, which is too many to compare each with each.

import ./box_index { BoxIndex }
import ./grid { Cuboid }
import ./placements { Placement, are_apart }

// Up to this many openings, it's quicker to look at them all than to index them.
const max_unindexed = 256

pub type Rivals { count: Size, index: BoxIndex? }

// Says that an opening is known to be able to take this cap.
pub spec fn Rivals.lists(self, opening: Int, cap: Placement) -> Bool {
  0 <= opening < @count
    and if @index is some(index) { index.covers(opening, [cap.bounds]) } else { true }
}

// `options` has the caps that each opening could take.
pub fn Rivals.new(options: [List<Placement>]) -> Rivals {
  claim every at, caps in options {
    every cap in caps { result.lists(at, cap) }
  }

  if options.size <= max_unindexed { return Rivals { count: options.size, index: none } }
  var index = BoxIndex()
  for at, caps in options {
    if reach_of(caps) is some(reach) { index.add(at, reach) }
  }

  Rivals { count: options.size, index }
}

// Returns a box that has room for any of an opening's caps, unless it has none.
pub fn reach_of(caps: [Placement]) -> Cuboid? {
  claim every cap in caps { result is some(reach) and reach.encloses(cap.bounds) }

  (try caps.first()).bounds.widened(caps.map(cap => cap.bounds))
}

// Says whether any opening is wanted. One whose caps are all clear of `cap` may not be asked.
pub fn Rivals.any(self, cap: Placement, is_wanted: pure fn(Int) -> Bool) -> Bool {
  claim if result {
    any at: Int { is_wanted(at) }
  }

  claim every at: Int {
    every other: Placement {
      if @lists(at, other) and not are_apart(cap, other) and not result { not is_wanted(at) }
    }
  }

  if @index is some(index) { return index.has_any(cap.bounds, is_wanted) }
  for at in 0..@count {
    if is_wanted(at) { return true }
  }

  false
}

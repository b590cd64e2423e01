// Chooses one cap for each of several openings, when the caps compete for space and for quotas.

part cap_search_proofs

import random
import ./allotments { allot }
import ./placements { Placement, are_all_apart, are_apart, uses_of }
import ./rivals { Rivals, reach_of }

pub type NoCaps = impossible | gave_up

// `options` has the caps that each opening could take by itself, most wanted first. `stock` says
// how many of each part are left. Sharing out space is NP-hard, which is why the search has a
// limit.
pub fn choose_caps(options: [List<Placement>], stock: [Int], max_dead_ends: Size) -> List<Placement>
    fails NoCaps {
  claim if succeeds { result.size == options.size and are_among(result, options) }
  claim if succeeds { are_all_apart(result) and are_in_stock(result, stock) }
  claim if fails :gave_up { compete_for_space(options) }

  search(without_blockers(options), stock, max_dead_ends)
}

// The same, but an opening is no likelier to get a scarce cap for being listed earlier.
pub fn draw_caps(
  options: [List<Placement>],
  stock: [Int],
  max_dead_ends: Size,
  edit rng: random.Rng,
) -> List<Placement> fails NoCaps {
  claim if succeeds { serves(result, options) }
  claim if succeeds { are_all_apart(result) and are_in_stock(result, stock) }
  claim if fails :gave_up { compete_for_space(options) }

  if options.all(caps => caps.all(cap => stock[cap.part] >= options.size)) {
    return choose_caps(options, stock, max_dead_ends)
  }

  possible = without_blockers(options)
  order = draw_order(possible, edit rng)
  in_turn = order.map(at => possible[at])
  proof keeps_options(options, order, in_turn)
  chosen = search(in_turn, stock, max_dead_ends)
  caps = sorted_as(chosen, order)
  proof serves_in_any_order(chosen, caps, in_turn, options)
  proof fit_in_any_order(chosen, caps, stock)
  caps
}

// Returns the caps in the rising order of their openings.
fn sorted_as(caps: [Placement], openings: [Int]) -> List<Placement> {
  claim is_permutation(result, caps)

  var pairs = List.filled_by(caps.size, at => (openings[at], caps[at]))
  prove pairs.map(((_, cap)) => cap) == caps
  pairs.sort_by(((opening, _)) => opening)
  pairs.map(((_, cap)) => cap)
}

// Returns the openings' positions in the order that they're to choose. Those that compete for space
// keep their places, since a search that jumps about among them meets far more dead ends.
fn draw_order(options: [List<Placement>], edit rng: random.Rng) -> List<Int> {
  claim is_permutation(result, range_list(0, options.size))

  rivals = Rivals(options)
  reach = options.map(reach_of)
  var order = List.filled_by(options.size, at => at), free = List<Int>()
  for at, caps in options {
    competes = caps.any(cap => rivals.any(cap, other => {
      other != at
        and reach[other] is some(bounds)
        and bounds.overlaps(cap.bounds)
        and not has_room(cap, options[other])
    }))

    if competes { continue }
    free.push(at)
    order.swap(at, free[rng.below(free.size)])
  }

  order
}

// Says that each opening has one of its caps, and that there are no others.
pub spec fn serves(caps: [Placement], options: [List<Placement>]) -> Bool {
  (every listed in options {
    any cap in caps { listed.has(cap) }
  })
    and every cap in caps {
      any listed in options { listed.has(cap) }
    }
}

// Leaves out each cap that clashes with all of another opening's. The search would spend a dead end
// on every one, and a plate of studs can have thousands.
fn without_blockers(options: [List<Placement>]) -> List<List<Placement>> {
  claim result.size == options.size
  claim every at, caps in result {
    every cap in caps { options[at].has(cap) }
  }

  // No way to cap all of the openings is lost.
  claim every caps: List<Placement> {
    if caps.size == options.size and are_among(caps, options) and are_all_apart(caps) {
      are_among(caps, result)
    }
  }

  rivals = Rivals(options)
  List.filled_by(
    options.size,
    at => options[at].filter(cap => not is_blocker(cap, at, options, rivals)),
  )
}

fn is_blocker(cap: Placement, opening: Int, options: [List<Placement>], rivals: Rivals) -> Bool {
  claim if result {
    any at, others in options {
      at != opening and every other in others { not are_apart(cap, other) }
    }
  }

  rivals.any(cap, at => {
    at != opening
      and options.get(at) is some(others)
      and others.all(other => cap.clashes_with(other))
  })
}

fn search(options: [List<Placement>], stock: [Int], max_dead_ends: Size) -> List<Placement>
    fails NoCaps {
  claim if succeeds { result.size == options.size and are_among(result, options) }
  claim if succeeds { are_all_apart(result) and are_in_stock(result, stock) }
  claim if fails :gave_up { compete_for_space(options) }

  // This keeps a part for each opening that's still to come, so that no choice leaves one short.
  var shares = allot(options.map(caps => caps.map(cap => cap.part)), stock) else fail :impossible
  rivals = Rivals(options)
  var chosen = List<Placement>(), tried = List.filled(options.size, 0), dead_ends = 0
  while chosen.size < options.size {
    decreases (
      max_dead_ends - dead_ends,
      options.size - chosen.size,
      if chosen.size < options.size { options[chosen.size].size - tried[chosen.size] } else { 0 },
    )

    // The caps chosen so far always work together, even after backtracking.
    invariant are_among(chosen, options) and are_all_apart(chosen)
    invariant shares.stock == stock
      and shares.choices.size == options.size
      and tried.size == options.size
    invariant every count in tried { count >= 0 }
    invariant every opening, cap in chosen { shares.given[opening] == cap.part }

    // Unless there's a contest for space, an opening has yet to try the part that's kept for it.
    invariant compete_for_space(options)
      or every opening in chosen.size + 1..options.size { tried[opening] == 0 }
    invariant compete_for_space(options)
      or chosen.size >= options.size
      or every index in 0..tried[chosen.size] {
        shares.choices[chosen.size].get(index) != shares.given[chosen.size]
      }

    at = chosen.size
    if options[at].get(tried[at]) is some(cap) {
      tried[at] += 1
      prove compete_for_space(options) or every other in chosen { are_apart(cap, other) }
      is_blocked =
        rivals.any(cap, before => chosen.get(before) is some(other) and cap.clashes_with(other))
      if not is_blocked and shares.give(at, cap.part) { chosen.push(cap) }
      continue
    }

    // Go back to the first choice that left no hope, since changing a later one can't help.
    depths = List.filled_by(at, depth => depth)
    hopeful = depths.partition_point(depth => is_hopeful(options, stock, chosen[..depth]))
    if hopeful == 0 { fail :impossible }
    if dead_ends == max_dead_ends { fail :gave_up }
    dead_ends += 1
    chosen.truncate(hopeful - 1)
    tried[hopeful..].fill(0)
  }

  proof shares.is_within_stock()
  prove every at, cap in chosen {
    uses_of(cap.part, chosen[..at]) == shares.given[..at].count(one => one == cap.part)
  }

  chosen
}

// Says that a cap that one opening could take is in the way of a cap that another could take.
pub spec fn compete_for_space(options: [List<Placement>]) -> Bool {
  any at in 0..options.size {
    any before in 0..at {
      any cap in options[at] {
        any other in options[before] { not are_apart(cap, other) }
      }
    }
  }
}

pub spec fn are_among(caps: [Placement], options: [List<Placement>]) -> Bool {
  every at, cap in caps { at < options.size and options[at].has(cap) }
}

// Each is still in stock when the ones before it have been taken.
pub spec fn are_in_stock(caps: [Placement], stock: [Int]) -> Bool {
  every at, cap in caps {
    cap.part < stock.size and uses_of(cap.part, caps[..at]) < stock[cap.part]
  }
}

pub fn has_room(cap: Placement, chosen: [Placement]) -> Bool {
  not chosen.any(other => cap.clashes_with(other))
}

// Says whether the remaining openings could be capped if their caps never clashed with each other.
fn is_hopeful(options: [List<Placement>], stock: [Int], chosen: [Placement]) -> Bool {
  var left = copy stock
  for cap in chosen { left[cap.part] -= 1 }
  choices = options[chosen.size..].map(caps => {
    caps.filter_map(cap => if has_room(cap, chosen) { some(cap.part) } else { none })
  })

  allot(choices, left) is not none
}

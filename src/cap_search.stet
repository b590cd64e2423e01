// Chooses one cap for each of several openings, when the caps compete for space and for quotas.

import graph
import ./placements { Placement, are_apart }
import ./sites { uses_of }

pub type NoCaps = impossible | gave_up

// `options` has the caps that each opening could take by itself, most wanted first. `stock` says
// how many of each part are left. The problem is NP-hard, which is why the search has a limit.
pub fn choose_caps(options: [List<Placement>], stock: [Int], max_dead_ends: Size) -> List<Placement>
    fails NoCaps {
  claim if succeeds { result.size == options.size and are_among(result, options) }
  claim if succeeds { are_all_apart(result) and are_in_stock(result, stock) }
  claim if fails :gave_up { compete_for_space(options) }

  search(without_blockers(options), stock, max_dead_ends)
}

// Leaves out each cap that clashes with all of another opening's. The search would spend a dead end
// on every one, and a plate of studs can have thousands.
fn without_blockers(options: [List<Placement>]) -> List<List<Placement>> {
  claim result.size == options.size
  claim every at, caps in result {
    every cap in caps { options[at].has(cap) }
  }

  // No way to cap all of the openings is lost.
  claim every caps: List<Placement> {
    if caps.size == options.size and are_among(caps, options) and are_all_apart(caps) {
      are_among(caps, result)
    }
  }

  List.filled_by(options.size, at => options[at].filter(cap => not is_blocker(cap, at, options)))
}

fn is_blocker(cap: Placement, opening: Int, options: [List<Placement>]) -> Bool {
  for at, others in options {
    if at != opening and others.all(other => cap.clashes_with(other)) { return true }
  }

  false
}

fn search(options: [List<Placement>], stock: [Int], max_dead_ends: Size) -> List<Placement>
    fails NoCaps {
  claim if succeeds { result.size == options.size and are_among(result, options) }
  claim if succeeds { are_all_apart(result) and are_in_stock(result, stock) }
  claim if fails :gave_up { compete_for_space(options) }

  var chosen = List<Placement>(), tried = List.filled(options.size, 0), dead_ends = 0
  while chosen.size < options.size {
    decreases (
      max_dead_ends - dead_ends,
      options.size - chosen.size,
      if chosen.size < options.size { options[chosen.size].size - tried[chosen.size] } else { 0 },
    )

    // The caps chosen so far always work together, even after backtracking.
    invariant are_among(chosen, options) and are_all_apart(chosen) and are_in_stock(chosen, stock)

    at = chosen.size
    if options[at].get(tried[at]) is some(cap) {
      tried[at] += 1
      if has_room(cap, chosen) and stock_left(cap.part, stock, chosen) > 0 { chosen.push(cap) }
      continue
    }

    // Go back to the first choice that left no hope, since changing a later one can't help.
    depths = List.filled_by(at, depth => depth)
    hopeful = depths.partition_point(depth => is_hopeful(options, stock, chosen[..depth]))
    if hopeful == 0 { fail :impossible }
    if dead_ends == max_dead_ends { fail :gave_up }
    dead_ends += 1
    chosen.truncate(hopeful - 1)
    tried[hopeful..].fill(0)
  }

  chosen
}

// Says that a cap that one opening could take is in the way of a cap that another could take.
pub spec fn compete_for_space(options: [List<Placement>]) -> Bool {
  any at, caps in options {
    any others in options[..at] {
      any cap in caps {
        any other in others { not are_apart(cap, other) }
      }
    }
  }
}

pub spec fn are_among(caps: [Placement], options: [List<Placement>]) -> Bool {
  every at, cap in caps { at < options.size and options[at].has(cap) }
}

pub spec fn are_all_apart(placements: [Placement]) -> Bool {
  every i in 0..placements.size {
    every j in 0..i { are_apart(placements[i], placements[j]) }
  }
}

// Each is still in stock when the ones before it have been taken.
pub spec fn are_in_stock(caps: [Placement], stock: [Int]) -> Bool {
  every at, cap in caps {
    cap.part < stock.size and uses_of(cap.part, caps[..at]) < stock[cap.part]
  }
}

fn has_room(cap: Placement, chosen: [Placement]) -> Bool {
  not chosen.any(other => cap.clashes_with(other))
}

fn stock_left(part: Size, stock: [Int], chosen: [Placement]) -> Int {
  stock[part] - chosen.count(cap => cap.part == part)
}

// Says whether the remaining openings could be capped if their caps never clashed with each other.
// That's a flow of one cap to each opening, from the parts that it still has room for.
fn is_hopeful(options: [List<Placement>], stock: [Int], chosen: [Placement]) -> Bool {
  remaining = options[chosen.size..]

  // The nodes are the parts, the openings, the source and the sink, in that order.
  source = stock.size + remaining.size
  sink = source + 1
  var edges = Map<(Int, Int), u32>()
  for at, caps in remaining {
    opening = stock.size + at
    edges[(opening, sink)] = 1
    for cap in caps {
      if not has_room(cap, chosen) { continue }
      edges[(cap.part, opening)] = 1
      edges[(source, cap.part)] = u32(min(stock_left(cap.part, stock, chosen), remaining.size))
    }
  }

  network = graph.Network.from_edges(sink + 1, edges.keys()) else panic("every node is counted")
  network.max_flow(source, sink, edges.values()).total == remaining.size
}

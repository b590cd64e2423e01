// Why caps that were chosen in another order still do. None of this runs.

part of cap_search

// Says that each list of `narrower` is within its own list of `options`.
spec fn narrows(narrower: [List<Placement>], options: [List<Placement>]) -> Bool {
  (every listed in options {
    any caps in narrower { is_within(caps, listed) }
  })
    and every caps in narrower {
      any listed in options { is_within(caps, listed) }
    }
}

spec fn is_within(caps: [Placement], others: [Placement]) -> Bool {
  every cap in caps { others.has(cap) }
}

proof fn keeps_options(options: [List<Placement>], order: [Int], in_turn: [List<Placement>]) {
  require is_permutation(order, range_list(0, options.size)) and in_turn.size == order.size
  require every turn, at in order {
    0 <= at < options.size and is_within(in_turn[turn], options[at])
  }

  claim narrows(in_turn, options)
  claim if compete_for_space(in_turn) { compete_for_space(options) }

  prove order.all_distinct(at => at)
}

proof fn serves_in_any_order(
  chosen: [Placement],
  caps: [Placement],
  in_turn: [List<Placement>],
  options: [List<Placement>],
) {
  require is_permutation(caps, chosen) and narrows(in_turn, options)
  require chosen.size == in_turn.size and are_among(chosen, in_turn)

  claim serves(caps, options)
}

proof fn fit_in_any_order(chosen: [Placement], caps: [Placement], stock: [Int]) {
  require is_permutation(caps, chosen) and are_all_apart(chosen) and are_in_stock(chosen, stock)

  claim are_all_apart(caps) and are_in_stock(caps, stock)

  prove every cap in caps { uses_of(cap.part, caps) <= stock[cap.part] } by {
    stays_in_stock(chosen, stock, cap.part)
  }
}

proof fn stays_in_stock(caps: [Placement], stock: [Int], part: Int) {
  require are_in_stock(caps, stock)
  claim uses_of(part, caps) == 0 or (0 <= part < stock.size and uses_of(part, caps) <= stock[part])

  if caps.size > 0 { stays_in_stock(caps[..caps.size - 1], stock, part) }
}

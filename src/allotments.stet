// Shares out a stock of parts, so that each opening has one that it can take. Space plays no part
// in this, which makes it a bipartite matching, and there's no need to backtrack.

pub type Allotment {
  pub readonly choices: List<List<Size>>,  // The parts that each opening can take.
  pub readonly given: List<Size>,          // The one that it has for now.
  pub readonly stock: ProofOnly<List<Int>>,
  spare: List<Int>,
}
  claim @given.size == @choices.size and are_taken(@given, @choices)
  claim are_shared_out(@stock, @given, @spare)

pub spec fn are_taken(given: [Size], choices: [List<Size>]) -> Bool {
  given.size <= choices.size and every at, part in given { choices[at].has(part) }
}

spec fn are_shared_out(stock: [Int], given: [Size], spare: [Int]) -> Bool {
  spare.size == stock.size
    and (every part in given { part < stock.size })
    and every part in 0..stock.size {
      spare[part] + given.count(one => one == part) == stock[part] and spare[part] >= 0
    }
}

// Returns none if the stock isn't enough, however it's shared out.
pub fn allot(take choices: List<List<Size>>, stock: [Int]) -> Allotment? {
  require every count in stock { count >= 0 }

  claim if result is some(made) { made.choices == old choices and made.stock == stock }

  var given = List<Size>(), spare = copy stock
  for at, parts in choices {
    invariant given.size == at and are_taken(given, choices) and are_shared_out(stock, given, spare)

    for part in parts {
      if not free(part, 0, choices, edit given, edit spare) { continue }
      spare[part] -= 1
      given.push(part)
      break
    }

    if given.size == at { return none }
  }

  Allotment { choices, given, stock: proof_only(stock), spare }
}

// Says that the openings up to each one have no more of its part than there are.
pub proof fn Allotment.is_within_stock(self) {
  claim every at, part in @given {
    part < @stock.size and @given[..at].count(one => one == part) < @stock[part]
  }
}

// Gives an opening this part, if the later ones can do without it. Earlier ones keep what they
// have.
pub fn Allotment.give(edit self, opening: Size, part: Size) -> Bool {
  proved require opening < @choices.size and @choices[opening].has(part)

  claim @choices == old @choices and @stock == old @stock
  claim @given[..opening] == (old @given)[..opening]
  claim if result { @given[opening] == part } else { @given == old @given }
  claim result or (old @given)[opening] != part

  @spare[@given[opening]] += 1
  is_free = free(part, opening + 1, @choices, edit @given, edit @spare)
  if is_free { @given[opening] = part }
  @spare[@given[opening]] -= 1
  is_free
}

// An opening would change to `part`, and so free the part that the move at `cause` is waiting for.
data Move { opening: Size, part: Size, cause: Size }

// Makes one of a part spare if it can, by giving other parts to the openings from `first` on.
fn free(
  part: Size,
  first: Size,
  choices: [List<Size>],
  edit given: List<Size>,
  edit spare: List<Int>,
) -> Bool {
  proved require are_taken(given, choices) and every count in spare { count >= 0 }

  claim if result {
    spare[part] > 0
  } else {
    given == old given and spare == old spare and (old spare)[part] <= 0
  }

  claim part < spare.size
  claim are_reshared(old given, old spare, given, spare) and are_taken(given, choices)
  claim every at, one in given { at >= first or one == (old given)[at] }

  if spare[part] > 0 { return true }
  moves = find_moves(part, first, choices, given, spare) else return false
  var at = moves.size - 1
  while at > 0 {
    decreases at
    invariant 0 <= at < moves.size and spare[moves[at].part] > 0
    invariant every later in 1..=at {
      given[moves[later].opening] == (old given)[moves[later].opening]
    }

    invariant are_reshared(old given, old spare, given, spare) and are_taken(given, choices)
    invariant every opening, one in given { opening >= first or one == (old given)[opening] }

    move = moves[at]
    spare[given[move.opening]] += 1
    spare[move.part] -= 1
    given[move.opening] = move.part
    at = move.cause
  }

  true
}

// Searches breadth first. The first move only stands for the wish for `part`, and the last is to a
// spare one.
fn find_moves(
  part: Size,
  first: Size,
  choices: [List<Size>],
  given: [Size],
  spare: [Int],
) -> List<Move>? {
  proved require given.size <= choices.size

  claim if result is some(moves) {
    are_moves(moves, part, first, choices, given, spare.size)
      and (moves.size > 1 and spare[moves[moves.size - 1].part] > 0)
  }

  var moves: List<Move> = [Move { opening: 0, part, cause: 0 }], cause = 0
  var is_seen = List.filled(spare.size, false)
  is_seen[part] = true
  while cause < moves.size {
    decreases spare.size - cause
    invariant are_moves(moves, part, first, choices, given, spare.size)
      and is_seen.size == spare.size
    invariant every move in moves { is_seen[move.part] }
    invariant moves.size + is_seen.count(one => not one) == spare.size

    wanted = moves[cause].part
    for opening in first..given.size {
      invariant are_moves(moves, part, first, choices, given, spare.size)
        and is_seen.size == spare.size
      invariant moves.size + is_seen.count(one => not one) == spare.size
      invariant cause < moves.size and moves[cause].part == wanted

      if given[opening] != wanted { continue }
      for other in choices[opening] {
        invariant every move in moves { is_seen[move.part] }
        invariant moves.size + is_seen.count(one => not one) == spare.size

        if is_seen[other] { continue }
        is_seen[other] = true
        moves.push(Move { opening, part: other, cause })
        if spare[other] > 0 { return moves }
      }
    }

    cause += 1
  }

  none
}

spec fn are_moves(
  moves: [Move],
  part: Int,
  first: Int,
  choices: [List<Size>],
  given: [Size],
  part_count: Int,
) -> Bool {
  moves.size > 0
    and moves[0].part == part
    and (every at, move in moves {
      move.part < part_count and every before in 0..at { moves[before].part != move.part }
    })
    and every at in 1..moves.size {
      first <= moves[at].opening < min(given.size, choices.size)
        and choices[moves[at].opening].has(moves[at].part)
        and moves[at].cause < at
        and given[moves[at].opening] == moves[moves[at].cause].part
    }
}

spec fn are_reshared(given: [Size], spare: [Int], now_given: [Size], now_spare: [Int]) -> Bool {
  now_given.size == given.size
    and now_spare.size == spare.size
    and (every at, part in now_given { part == given[at] or part < spare.size })
    and every part in 0..spare.size {
      now_spare[part] + now_given.count(one => one == part)
          == spare[part] + given.count(one => one == part)
        and now_spare[part] >= 0
    }
}

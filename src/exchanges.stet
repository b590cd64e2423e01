// Works out which caps to exchange, so that a draft can have the scarce parts that they're using.
// This only says what to lift. The new caps are then found and checked like any others.

import ./cap_search { NoCaps, has_room }
import ./drafts { Draft, is_valid_draft }
import ./exchange_search { Limits, find_exchanges }
import ./offers { OfferIndex, closes_several, is_idle }
import ./pooled_stocks { PooledStock }
import ./proposals { Scope, pool_at, stand_in_at, wishes_for }
import ./sites { Site, are_cap_ids }

// Takes a draft that was refused, and returns one that also lifts the caps to exchange.
pub fn with_exchanges(
  site: Site,
  draft: Draft,
  edit index: OfferIndex,
  max_dead_ends: Size,
) -> Draft fails NoCaps {
  proved require is_valid_draft(site, draft)

  claim if succeeds {
    result.body == draft.body and result.bared == draft.bared and result.has_space(site)
  }

  // Unless some cap could run short, the draft was refused for space.
  if not could_run_short(site, draft) { fail :impossible }
  index.catch_up(site)
  limits = Limits { scope: Scope { takes_idle: true }, max_dead_ends }
  ids = find_exchanges(site, draft, [], limits, edit index)
  draft.lifting(sparing_idle(site, draft, ids, edit index, max_dead_ends))
}

fn could_run_short(site: Site, draft: Draft) -> Bool {
  most_openings = draft.body_sockets().size
    + draft.bared.size
    + draft.lifted.sum(id => site.placed[id].sockets.size)
  stock = PooledStock(site.catalog, site.stock)
  site.catalog.pools().any(pool => stock.of(pool) <= most_openings)
}

// Takes the ids of caps whose exchange would do, and returns others if those take fewer idle caps.
// A proposal has already left on each that its own choices allow. This asks of the rest whether
// other choices would, and takes one if that search fails or gives up.
fn sparing_idle(
  site: Site,
  draft: Draft,
  take ids: List<Int>,
  edit index: OfferIndex,
  max_dead_ends: Size,
) -> List<Int> {
  proved require is_valid_draft(site, draft) and are_cap_ids(site, ids)

  claim are_cap_ids(site, result)

  // This tries to put `count` of them back at once, since there may be thousands.
  limits = Limits { scope: Scope { takes_idle: false }, max_dead_ends }.with_few_offers()
  var doubtful = ids.filter(id => is_idle(site, id)), needed = List<Int>(), count = 1
  while not doubtful.is_empty() {
    decreases (doubtful.size, count)
    invariant are_cap_ids(site, doubtful) and are_cap_ids(site, needed) and are_cap_ids(site, ids)

    rest = copy doubtful[min(count, doubtful.size)..]
    ids = find_exchanges(site, draft, copy needed + rest, limits, edit index) catch _ {
      if count > 1 {
        count /= 2
      } else {
        (alike, others) = as_needed_as(doubtful[0], site, draft, among: rest)
        needed.append([doubtful[0]] + alike)
        doubtful = others
      }

      continue
    }

    count = 2 * min(count, doubtful.size)
    doubtful = rest
  }

  ids
}

// Takes an idle cap that's needed, and splits the others into those that must be too, and the rest.
// Unless its room was wanted, its pool is short, and no other of that pool could stay either.
fn as_needed_as(needed: Int, site: Site, draft: Draft, among: [Int]) -> (List<Int>, List<Int>) {
  proved require is_valid_draft(site, draft) and are_cap_ids(site, among)

  claim are_cap_ids(site, result.0) and are_cap_ids(site, result.1) and result.1.size <= among.size

  cap = stand_in_at(site, needed)
  wishes = wishes_for(site, draft, draft.openings(site), id => not site.placed[id].is_cap)
  is_short = wishes.all(caps => has_room(cap, caps))
  var alike = List<Int>(), rest = List<Int>()
  for id in among {
    is_alike = pool_at(site, id) == pool_at(site, needed) and not closes_several(site, draft, id)
    if is_short and is_alike { alike.push(id) } else { rest.push(id) }
  }

  (alike, rest)
}

// Says whether one exchange would bring the body's own part back, whatever becomes of its openings.
pub fn can_free_body(site: Site, draft: Draft, edit index: OfferIndex) -> Bool {
  index.catch_up(site)
  index.lift(draft.lifted)
  stock = draft.pooled_stock(site)
  for trade in index.trades() {
    if stock.of(trade.freed()) >= 0 or not trade.is_in_stock(stock) { continue }
    offers = index.find(site, draft, trade, offer => not closes_several(site, draft, offer.id))
    if offers.any(offer => not closes_several(site, draft, offer.id)) { return true }
  }

  false
}

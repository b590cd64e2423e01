// Proposes caps to exchange for a draft, taking each to close just one opening. It first gathers
// offers from the index, and then picks among them. Colors make no difference to either, so each
// cap that's tried is its pool's stand-in.

import ./cap_search { NoCaps, choose_caps, has_room }
import ./catalogs { Pool }
import ./drafts { Draft, is_valid_draft }
import ./offers { Offer, OfferIndex, Trade, are_of_caps, closes_several }
import ./parts { Socket }
import ./placements { Placement, caps_at, place }
import ./pooled_stocks { PooledStock }
import ./sites { Site, are_cap_ids }

// Which offers to look at.
pub data Scope {
  takes_idle: Bool,
  is_brief: Bool = false,  // If so, just a few of the caps that close several openings are seen.
}

// Returns offers of the pools that the draft may be short of, for pools that are in stock.
pub fn offers_for(site: Site, draft: Draft, scope: Scope, edit index: OfferIndex) -> List<Offer> {
  proved require is_valid_draft(site, draft)

  claim are_of_caps(site, result)

  index.lift(draft.lifted)
  trades = index.trades().filter(trade => scope.takes_idle or trade is :swap(_, _))
  if trades.is_empty() { return [] }

  // Each opening calls for one exchange at most, and so does a body that's over its quota.
  stock = draft.pooled_stock(site)
  openings = draft.openings(site)
  most_needed = openings.size + Int(stock.is_overdrawn())
  useful =
    trades.filter(trade => stock.of(trade.freed()) < most_needed and trade.is_in_stock(stock))
  if useful.is_empty() { return [] }

  // A scarce cap may be exchanged, so it's not certain to be in the way.
  wishes = wishes_for(site, draft, openings, id => {
    not site.placed[id].is_cap or stock.of(pool_at(site, id)) >= most_needed
  })

  if wishes.any(caps => caps.is_empty()) { return [] }
  wished = wishes.flat_map(caps => caps)
  wanted = useful.filter(trade => {
    stock.of(trade.freed()) < 0 or wished.any(cap => cap.part == trade.freed().stand_in)
  })

  Survey { site, draft, most_needed, is_brief: scope.is_brief }.gather(wanted, wished, edit index)
}

// Returns the caps that each opening could take if all were in stock, the most plentiful first.
// They keep clear of each placement that `stays`, unless the draft lifts it.
pub fn wishes_for(
  site: Site,
  draft: Draft,
  openings: [Socket],
  stays: pure fn(Int) -> Bool,
) -> List<List<Placement>> {
  stock = draft.pooled_stock(site)
  pools = site.catalog.pools().sorted_by(pool => -stock.of(pool))
  openings.map(opening => {
    pools.flat_map(pool => caps_at(site.catalog, pool.stand_in, opening)).filter(cap => {
      not draft.body_clashes_with(cap)
        and not site.blocks(cap, id => stays(id) and not draft.lifted.has(id))
    })
  })
}

// A model may have thousands of offers. But once a trade has `most_needed` that are in the way of
// nothing, it's ample, and no other offer could do better than those.
type Survey { site: read Site, draft: read Draft, most_needed: Int, is_brief: Bool }

// Returns enough offers to decide by, with the safest last. A safe one keeps clear of the
// `contested` caps, which are those that may be chosen.
fn Survey.gather(
  self,
  take trades: List<Trade>,
  take contested: List<Placement>,
  edit index: OfferIndex,
) -> List<Offer> {
  claim are_of_caps(@site, result)

  var doubtful = List<Offer>()
  loop {
    decreases trades.size

    var taken = copy contested, safe = List<Offer>(), ample = List<Trade>()
    for trade in trades {
      (seen, clear) = @look_through(trade, edit taken, edit index)
      if clear.size == @most_needed {
        ample.push(trade)
        safe.append(clear)
      } else {
        contested.append(seen.flat_map(offer => offer.replacements))
        doubtful.append(seen)
      }
    }

    // What has just become doubtful may be in the way of what seemed safe.
    if ample.size == trades.size { return doubtful + safe }
    trades = ample
  }
}

// Looks at a trade's offers until it's ample. Returns those that it saw, and those that are clear
// of what's `taken`.
fn Survey.look_through(
  self,
  trade: Trade,
  edit taken: List<Placement>,
  edit index: OfferIndex,
) -> (List<Offer>, List<Offer>) {
  claim are_of_caps(@site, result.0) and are_of_caps(@site, result.1)

  var clear = List<Offer>(), shared = 0
  seen = index.find(@site, @draft, trade, offer => {
    invariant are_of_caps(@site, clear)

    if closes_several(@site, @draft, offer.id) {
      shared += 1
      return @is_brief and shared >= @most_needed
    }

    if reserve_room(offer, edit taken) is some(narrowed) { clear.push(narrowed) }
    clear.size == @most_needed
  })

  (seen, clear)
}

// Narrows an offer to its first replacement that's clear of what's `taken`, and takes that room.
fn reserve_room(offer: Offer, edit taken: List<Placement>) -> Offer? {
  claim if result is some(narrowed) { narrowed.id == offer.id }

  if offer.trade is :take_idle(_) { return offer }
  cap = try offer.replacements.first_where(one => has_room(one, taken))
  taken.push(cap)
  Offer { id: offer.id, trade: offer.trade, replacements: [cap] }
}

// Returns the ids of offered caps that leave enough for the draft if they're exchanged.
pub fn pick(site: Site, draft: Draft, offers: [Offer], max_dead_ends: Size) -> List<Int>
    fails NoCaps {
  proved require is_valid_draft(site, draft) and are_of_caps(site, offers)

  claim if succeeds { are_cap_ids(site, result) }

  // Every offered cap goes back into stock, and those that still have a place then stay.
  offered = OfferedCaps(site, offers)
  stock = draft.lifting(offered.ids()).pooled_stock(site)
  if stock.is_overdrawn() { fail :impossible }
  chosen = offered.choose(site, draft, stock, max_dead_ends)
  offered.replaced_in(chosen) + offered.idle_crowded_out(site, chosen, stock)
}

// The offered caps, by their ids.
type OfferedCaps {
  // The choices for each one's opening, of which it's the first.
  working: Map<Int, List<Placement>>,
  idle: List<Int>,
}

fn OfferedCaps.new(site: Site, offers: [Offer]) -> OfferedCaps {
  proved require are_of_caps(site, offers)

  claim are_cap_ids(site, result.working.keys()) and are_cap_ids(site, result.idle)

  var working = Map<Int, List<Placement>>(), idle = List<Int>()
  for offer in offers {
    match offer.trade {
      :swap(_, _) => {
        working.get_or_insert(offer.id, [stand_in_at(site, offer.id)]).extend(offer.replacements)
      }
      :take_idle(_) => idle.push(offer.id)
    }
  }

  OfferedCaps { working, idle }
}

fn OfferedCaps.ids(self) -> List<Int> { @working.keys() + @idle }

// Returns a cap for each working one's opening, and then for each of the draft's.
fn OfferedCaps.choose(
  self,
  site: Site,
  draft: Draft,
  stock: PooledStock,
  max_dead_ends: Size,
) -> List<Placement> fails NoCaps {
  proved require is_valid_draft(site, draft)

  // Settling the old caps first keeps the most of them. But if the new ones are crowded, they'd be
  // searched again for each set of old ones. So then they go first, and may take an old one's room.
  (options, openings) = (@working.values(), draft.openings(site))
  among_old = wishes_for(site, draft, openings, _ => true)
  choose_caps(options + among_old, stock.of_stand_ins, 0) catch _ {
    wishes = wishes_for(site, draft, openings, id => not @working.has(id) and not @idle.has(id))
    caps = choose_caps(wishes + options, stock.of_stand_ins, max_dead_ends)
    caps[wishes.size..] + caps[..wishes.size]
  }
}

fn OfferedCaps.replaced_in(self, chosen: [Placement]) -> List<Int> {
  claim every id in result { @working.has(id) }

  var replaced = List<Int>()
  for at, id in @working.keys() {
    if chosen[at] != @working[id][0] { replaced.push(id) }
  }

  replaced
}

// Returns the idle caps that the `chosen` ones leave no room or no stock for. The others stay,
// which takes no search, and so can't give up. Other choices might spare even these, and finding
// out is left to `sparing_idle`, whose searches are slow and can give up.
fn OfferedCaps.idle_crowded_out(
  self,
  site: Site,
  take chosen: List<Placement>,
  stock: PooledStock,
) -> List<Int> {
  claim every id in result { @idle.has(id) }

  var crowded_out = List<Int>()
  for id in @idle {
    cap = stand_in_at(site, id)
    is_in_stock = chosen.count(one => one.part == cap.part) < stock.of(pool_at(site, id))
    if is_in_stock and has_room(cap, chosen) { chosen.push(cap) } else { crowded_out.push(id) }
  }

  crowded_out
}

pub fn pool_at(site: Site, id: Int) -> Pool { site.catalog.pool_of(site.placed[id].part) }

// Returns the cap that has this id, as its pool's stand-in.
pub fn stand_in_at(site: Site, id: Int) -> Placement {
  place(site.catalog, pool_at(site, id).stand_in, site.placed[id].pose, is_cap: true)
}

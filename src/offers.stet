// Finds the caps that could give way to another part, without looking at them all for each body.
//
// A cap is listed for each other part that suits its opening. If that part turns out to have no
// room, the cap is left out until something in the way is lifted, which a body never is. A removal
// makes a new site, with a new index.
//
// A removal can also leave a cap idle, which means that it closes no opening. That one needs no
// replacement, so it's only listed for other parts once a later body meets one of its sockets.
//
// Trades are between pools, since exchanging one color for another gains nothing.

import random
import ./catalogs { Pool }
import ./drafts { Draft, caps_at }
import ./parts { Socket }
import ./placements { Placement }
import ./pooled_stocks { PooledStock }
import ./sites { Site }

// Gets one part back by putting another in its place, or none if it's idle.
pub data Trade { freed: Pool, used: Pool? }

pub fn Trade.is_in_stock(self, stock: PooledStock) -> Bool {
  if @used is some(pool) { stock.of(pool) > 0 } else { true }
}

// The cap with this id could be exchanged for any one of these. An idle cap has none.
pub data Offer { id: Int, replacements: List<Placement> }

pub spec fn are_of_caps(site: Site, offers: [Offer]) -> Bool {
  every offer in offers { site.placed.get(offer.id) is some(cap) and cap.is_cap }
}

// This only saves time, and is no part of the model.
pub type OfferIndex {
  listed: Map<Trade, Set<Int>> = Map(),
  waiting: Map<Int, Set<(Trade, Int)>> = Map(),  // By the id of a cap that's in their way.
  idle: Set<Int> = Set(),
  next_id: Int = 0,  // The first placement that hasn't been listed.
  rng: random.Rng,
}

pub fn OfferIndex.new(edit rng: random.Rng) -> OfferIndex {
  OfferIndex { rng: random.new(rng.next()) }
}

// Lists the caps that have a limit, and were placed since the last call. The last listed are the
// first to be exchanged, so they're shuffled, or a part would keep its scarce caps on its first
// sockets.
pub fn OfferIndex.catch_up(edit self, site: Site) {
  var ids = List.filled_by(site.next_id - @next_id, at => @next_id + at)
  @rng.shuffle(edit ids)
  for id in ids {
    one = site.placed.get(id) else continue
    if one.is_cap {
      if site.catalog.parts[one.part].limit is not none { @list_cap(site, id) }
    } else if not @idle.is_empty() {
      for mate in one.sockets.flat_map(socket => site.mates_of(socket)) {
        if @idle.swap_remove(mate.owner) { @list_cap(site, mate.owner) }
      }
    }
  }

  @next_id = site.next_id
}

fn OfferIndex.list_cap(edit self, site: Site, id: Int) {
  freed = site.catalog.pool_of(site.placed[id].part)
  opening = openings_under(site, site.placed[id]).first() else {
    @idle.add(id)
    @list(Trade { freed, used: none }, id)
    return
  }

  for used in site.catalog.pools() {
    suits = site.catalog.parts[used.stand_in].suits(opening)
    if suits and used != freed { @list(Trade { freed, used }, id) }
  }
}

// Lists again whatever these caps were in the way of.
pub fn OfferIndex.lift(edit self, ids: [Int]) {
  for blocker in ids {
    waiters = @waiting.swap_remove(blocker) else continue
    for (trade, id) in waiters { @list(trade, id) }
  }
}

fn OfferIndex.list(edit self, trade: Trade, id: Int) { @listed.get_or_insert(trade, Set()).add(id) }

// Returns the trades that some cap may be able to make.
pub fn OfferIndex.trades(self) -> List<Trade> {
  @listed.filter_map((trade, ids) => if ids.is_empty() { none } else { some(trade) })
}

// Returns the most that exchanges could add to the `stock` of these pools, taken together, once the
// `lifted` caps are off.
pub fn OfferIndex.most_freed(
  edit self,
  site: Site,
  lifted: [Int],
  stock: PooledStock,
  pools: [Pool],
) -> Int {
  @catch_up(site)
  @lift(lifted)
  @trades().filter(trade => pools.has(trade.freed)).sum(trade => {
    ids = @listed[trade]
    offered = ids.size - lifted.count(id => ids.has(id))
    used = trade.used else return offered
    if pools.has(used) { 0 } else { min(offered, stock.of(used)) }
  })
}

// Returns the offers for a trade that have room beside the draft, up to the one that `is_last`.
pub fn OfferIndex.find(
  edit self,
  site: Site,
  draft: Draft,
  trade: Trade,
  is_last: fn(Offer) -> Bool,
) -> List<Offer> {
  claim are_of_caps(site, result)

  edit ids = @listed.get(trade) else return []
  var offers = List<Offer>()

  // Taking an id out moves the last one, which has been looked at.
  for at in reverse 0..ids.size {
    id = ids.key_at(at)
    if draft.lifted.has(id) { continue }
    if trade.used is none and is_idle(site, id) {
      offers.push(Offer { id, replacements: [] })
      if is_last(offers[offers.size - 1]) { break }
      continue
    }

    caps = possible_replacements(site, id, trade.used)
    roomy =
      caps.filter(cap => not site.blocks(cap, other => other != id and not draft.lifted.has(other)))
    if roomy.is_empty() {
      ids.swap_remove(id)
      for blocker in caps.flat_map(cap => site.clashing(cap)) {
        @waiting.get_or_insert(blocker, Set()).add((trade, id))
      }

      continue
    }

    offer = Offer { id, replacements: roomy.filter(cap => not draft.body_clashes_with(cap)) }
    if offer.replacements.is_empty() { continue }
    offers.push(offer)
    if is_last(offer) { break }
  }

  offers
}

// Returns the ways that a part could take a cap's place if only the bodies were in its way. Any
// other openings that the cap closes have to be left room for caps of their own.
fn possible_replacements(site: Site, id: Int, used: Pool?) -> List<Placement> {
  claim result.is_empty() or (site.placed.get(id) is some(one) and one.is_cap)

  pool = used else return []
  cap = site.placed.get(id) else return []
  if not cap.is_cap { return [] }
  openings = openings_under(site, cap)
  others = openings[1..].map(opening => {
    site.catalog.pools().flat_map(other => clear_of_bodies(site, other, opening))
  })

  clear_of_bodies(site, pool, openings[0])
    .filter(new => others.all(caps => caps.any(other => not new.clashes_with(other))))
}

pub fn clear_of_bodies(site: Site, pool: Pool, opening: Socket) -> List<Placement> {
  caps_at(site.catalog, pool.stand_in, opening)
    .filter(cap => not site.blocks(cap, id => not site.placed[id].is_cap))
}

pub fn is_idle(site: Site, id: Int) -> Bool {
  site.placed.get(id) is some(cap) and cap.is_cap and openings_under(site, cap).is_empty()
}

// Says whether a cap would close more than one opening, by its spare sockets.
pub fn closes_several(site: Site, draft: Draft, id: Int) -> Bool {
  cap = site.placed[id]
  openings_under(site, cap).size > 1
    or draft.body_sockets()
      .any(socket => socket.is_required and cap.sockets.any(own => own.mates(socket)))
}

// Returns the required sockets that a cap closes, in the order of their bodies.
fn openings_under(site: Site, cap: Placement) -> List<Socket> {
  ids = cap.sockets.flat_map(socket => site.mates_of(socket)).sorted()
  ids.map(id => site.placed[id.owner].sockets[id.socket]).filter(socket => socket.is_required)
}

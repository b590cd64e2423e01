// Finds the caps that could go back into stock, without looking at them all for each body.
//
// A cap is listed for each other pool that suits its opening, since exchanging one color for
// another gains nothing. If that pool's cap turns out to have no room, the cap is left out until
// something in the way is lifted, which a body never is. A removal makes a new site, with a new
// index.

import random
import ./catalogs { Pool }
import ./drafts { Draft }
import ./parts { Socket }
import ./placements { Placement, caps_at }
import ./pooled_stocks { PooledStock }
import ./sites { Site }

// A way to get a cap of one pool back into stock. A swap puts a cap of the second pool in its
// place. An idle cap is just taken off.
pub type Trade = swap(Pool, Pool) | take_idle(Pool)

pub fn Trade.freed(self) -> Pool {
  match self {
    :swap(pool, _) | :take_idle(pool) => pool
  }
}

pub fn Trade.is_in_stock(self, stock: PooledStock) -> Bool {
  match self {
    :swap(_, used) => stock.of(used) > 0
    :take_idle(_) => true
  }
}

// The cap with this id could make this trade. A swap could use any one of the `replacements`.
pub data Offer { id: Int, trade: Trade, replacements: List<Placement> = [] }

pub spec fn are_of_caps(site: Site, offers: [Offer]) -> Bool {
  every offer in offers { site.placed.get(offer.id) is some(cap) and cap.is_cap }
}

// This is no part of the model, though its order decides which caps are exchanged first.
pub type OfferIndex {
  listed: Map<Trade, Set<Int>> = Map(),
  waiting: Map<Int, Set<(Trade, Int)>> = Map(),  // By the id of a cap that's in their way.
  watched: Set<Int> = Set(),  // Idle caps, to list again if a body meets one of their sockets.
  next_id: Int = 0,  // The first placement that hasn't been listed.
  rng: random.Rng,
}

pub fn OfferIndex.new(edit rng: random.Rng) -> OfferIndex {
  OfferIndex { rng: random.new(rng.next()) }
}

// Lists the caps that have a limit, and were placed since the last call. The last listed are the
// first to be exchanged, so they're shuffled, or a part would keep its scarce caps on its first
// sockets.
pub fn OfferIndex.catch_up(edit self, site: Site) {
  var ids = List.filled_by(site.next_id - @next_id, at => @next_id + at)
  @rng.shuffle(edit ids)
  for id in ids {
    one = site.placed.get(id) else continue
    if one.is_cap {
      if site.catalog.parts[one.part].limit is not none { @list_cap(site, id) }
    } else if not @watched.is_empty() {
      for mate in one.sockets.flat_map(socket => site.mates_of(socket)) {
        if @watched.swap_remove(mate.owner) { @list_cap(site, mate.owner) }
      }
    }
  }

  @next_id = site.next_id
}

fn OfferIndex.list_cap(edit self, site: Site, id: Int) {
  freed = site.catalog.pool_of(site.placed[id].part)
  opening = openings_under(site, site.placed[id]).first() else {
    @watched.add(id)
    @list(:take_idle(freed), id)
    return
  }

  for used in site.catalog.pools() {
    suits = site.catalog.parts[used.stand_in].suits(opening)
    if suits and used != freed { @list(:swap(freed, used), id) }
  }
}

// Lists again whatever these caps were in the way of.
pub fn OfferIndex.lift(edit self, ids: [Int]) {
  for blocker in ids {
    waiters = @waiting.swap_remove(blocker) else continue
    for (trade, id) in waiters { @list(trade, id) }
  }
}

fn OfferIndex.list(edit self, trade: Trade, id: Int) { @listed.get_or_insert(trade, Set()).add(id) }

// Returns the trades that some cap may be able to make.
pub fn OfferIndex.trades(self) -> List<Trade> {
  @listed.filter_map((trade, ids) => if ids.is_empty() { none } else { some(trade) })
}

// Returns the most that exchanges could add to the `stock` of these pools, taken together, once the
// `lifted` caps are off.
pub fn OfferIndex.most_freed(
  edit self,
  site: Site,
  lifted: [Int],
  stock: PooledStock,
  pools: [Pool],
) -> Int {
  @catch_up(site)
  @lift(lifted)
  @trades().filter(trade => pools.has(trade.freed())).sum(trade => {
    ids = @listed[trade]
    offered = ids.size - lifted.count(id => ids.has(id))
    :swap(_, used) = trade else return offered
    if pools.has(used) { 0 } else { min(offered, stock.of(used)) }
  })
}

// Returns the offers for a trade that have room beside the draft, up to the one that `is_last`.
pub fn OfferIndex.find(
  edit self,
  site: Site,
  draft: Draft,
  trade: Trade,
  is_last: fn(Offer) -> Bool,
) -> List<Offer> {
  claim are_of_caps(site, result)

  edit ids = @listed.get(trade) else return []
  var offers = List<Offer>()

  // Taking an id out moves the last one, which has been looked at.
  for at in reverse 0..ids.size {
    id = ids.key_at(at)
    if draft.lifted.has(id) { continue }
    var offer = Offer { id, trade }
    match trade {
      :take_idle(_) => {
        if not is_idle(site, id) {
          ids.swap_remove(id)
          continue
        }
      }
      :swap(_, used) => {
        caps = possible_replacements(site, id, used)
        roomy =
          caps.filter(cap => not site.blocks(cap, one => one != id and not draft.lifted.has(one)))
        if roomy.is_empty() {
          ids.swap_remove(id)
          for blocker in caps.flat_map(cap => site.clashing(cap)) {
            @waiting.get_or_insert(blocker, Set()).add((trade, id))
          }
        }

        offer.replacements = roomy.filter(cap => not draft.body_clashes_with(cap))
        if offer.replacements.is_empty() { continue }
      }
    }

    offers.push(offer)
    if is_last(offer) { break }
  }

  offers
}

// Returns the ways that a pool could take a cap's place if only the bodies were in its way. Any
// other openings that the cap closes have to be left room for caps of their own.
fn possible_replacements(site: Site, id: Int, used: Pool) -> List<Placement> {
  claim result.is_empty() or (site.placed.get(id) is some(one) and one.is_cap)

  cap = site.placed.get(id) else return []
  if not cap.is_cap { return [] }
  openings = openings_under(site, cap)
  others = openings[1..].map(opening => {
    site.catalog.pools().flat_map(other => clear_of_bodies(site, other, opening))
  })

  clear_of_bodies(site, used, openings[0])
    .filter(new => others.all(caps => caps.any(other => not new.clashes_with(other))))
}

pub fn clear_of_bodies(site: Site, pool: Pool, opening: Socket) -> List<Placement> {
  caps_at(site.catalog, pool.stand_in, opening)
    .filter(cap => not site.blocks(cap, id => not site.placed[id].is_cap))
}

// An idle cap is one that closes no opening, as a removal can leave.
pub fn is_idle(site: Site, id: Int) -> Bool {
  site.placed.get(id) is some(cap) and cap.is_cap and openings_under(site, cap).is_empty()
}

// Says whether a cap would close more than one opening, by its spare sockets.
pub fn closes_several(site: Site, draft: Draft, id: Int) -> Bool {
  cap = site.placed[id]
  openings_under(site, cap).size > 1
    or draft.body_sockets()
      .any(socket => socket.is_required and cap.sockets.any(own => own.mates(socket)))
}

// Returns the required sockets that a cap closes, in the order of their bodies.
fn openings_under(site: Site, cap: Placement) -> List<Socket> {
  ids = cap.sockets.flat_map(socket => site.mates_of(socket)).sorted()
  ids.map(id => site.placed[id.owner].sockets[id.socket]).filter(socket => socket.is_required)
}

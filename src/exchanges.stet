// Works out which caps to exchange, so that a draft can have the scarce parts that they're using.
// This only proposes what to lift. The new caps are then found and checked like any others.
// So it needn't tell colors apart, and each cap that it tries is its pool's stand-in.

import ./cap_search { choose_caps, has_room }
import ./drafts { Draft, caps_at, is_valid_draft }
import ./offers { Offer, OfferIndex, Trade, are_of_caps, closes_several, is_idle }
import ./parts { Socket }
import ./placements { Placement, place }
import ./sites { Site, are_cap_ids }

// How often each search may backtrack, whether one has given up at that, and its work so far.
pub data Patience { max_dead_ends: Size, has_run_out: Bool = false, offers_seen: Int = 0 }

// Takes a draft that was refused, and returns one that also lifts the caps to exchange.
pub fn with_exchanges(
  site: Site,
  take draft: Draft,
  edit index: OfferIndex,
  edit patience: Patience,
) -> Draft? {
  proved require is_valid_draft(site, draft)

  claim if result is some(wider) { widens(site, wider, old draft) }
  claim if site.placed.is_empty() { result is none and patience == old patience }

  // Unless some cap could run short, the draft was refused for space.
  sockets = draft.body_sockets().size
    + draft.bared.size
    + draft.lifted.sum(id => site.placed[id].sockets.size)
  stock = Draft {}.pooled_stock(site)
  if site.catalog.pools().all(pool => stock.of(pool) > sockets) { return none }
  index.catch_up(site)
  wider = try search_briefly_first(site, Trial { draft }, edit index, edit patience)
  sparing_idle(site, draft, wider, edit index, patience.max_dead_ends)
}

// Takes a `wider` draft that would do, and returns one that needs each idle cap that it lifts.
fn sparing_idle(
  site: Site,
  draft: Draft,
  take wider: Draft,
  edit index: OfferIndex,
  max_dead_ends: Size,
) -> Draft {
  proved require is_valid_draft(site, draft) and widens(site, wider, draft)

  claim widens(site, result, draft)

  // This tries to put `count` of them back at once, since there may be thousands.
  var doubtful = wider.lifted.filter(id => is_idle(site, id) and not draft.lifted.has(id))
  var needed = List<Int>(), count = 1
  while not doubtful.is_empty() {
    decreases (doubtful.size, count)
    invariant are_cap_ids(site, doubtful) and are_cap_ids(site, needed)

    rest = copy doubtful[min(count, doubtful.size)..]
    taken = copy needed + rest
    trial = Trial {
      draft: (copy draft).lifting(taken),
      has_lifted: not taken.is_empty(),
      takes_idle: false,
    }

    var patience = Patience { max_dead_ends }
    if search_briefly_first(site, trial, edit index, edit patience) is some(narrower) {
      wider = narrower
      count = 2 * min(count, doubtful.size)
      doubtful = rest
    } else if count > 1 {
      count /= 2
    } else {
      // Unless its room was wanted, its part is short, and no other of that part could stay either.
      cap = as_pooled(site, doubtful[0])
      wishes = wishes_for(site, draft, draft.openings(site), id => not site.placed[id].is_cap)
      is_short = wishes.all(caps => has_room(cap, caps))
      needed.push(doubtful[0])
      doubtful.clear()
      for id in rest {
        is_alike = as_pooled(site, id).part == cap.part and not closes_several(site, draft, id)
        if is_short and is_alike { needed.push(id) } else { doubtful.push(id) }
      }
    }
  }

  wider
}

// Where there are idle caps, a body may take several searches. So each first looks at just a few of
// the caps that close several openings, of which there may be thousands.
fn search_briefly_first(
  site: Site,
  trial: Trial,
  edit index: OfferIndex,
  edit patience: Patience,
) -> Draft? {
  proved require is_valid_draft(site, trial.draft)

  claim if result is some(wider) { widens(site, wider, trial.draft) }
  claim if site.placed.is_empty() and not trial.has_lifted {
    result is none and patience == old patience
  }

  if index.trades().any(trade => trade is :take_idle(_)) {
    var brief = Patience { max_dead_ends: patience.max_dead_ends }
    if search(site, Trial { ..trial, is_brief: true }, edit index, edit brief) is some(wider) {
      return wider
    }
  }

  search(site, trial, edit index, edit patience)
}

// A proposal takes each cap to close just one opening. So where it exchanges one that closes
// several, that cap is either lifted or kept, and the rest are proposed again.
fn search(site: Site, first: Trial, edit index: OfferIndex, edit patience: Patience) -> Draft? {
  proved require is_valid_draft(site, first.draft)

  claim if result is some(wider) { widens(site, wider, first.draft) }
  claim if site.placed.is_empty() and not first.has_lifted {
    result is none and patience == old patience
  }

  var untried: List<Trial> = [first]
  for round in 0..=patience.max_dead_ends {
    invariant if site.placed.is_empty() and not first.has_lifted {
      patience == old patience
        and untried.size == Int(round == 0)
        and every one in untried { not one.has_lifted }
    }

    var trial = try untried.pop()
    var ids = trial.propose(site, edit index, edit patience) else continue
    for _ in 0..=site.placed.size {
      invariant every one in untried { widens(site, one.draft, first.draft) }

      invariant widens(site, trial.draft, first.draft)
      invariant are_cap_ids(site, ids)

      shared = ids.first_where(id => closes_several(site, trial.draft, id))
        else return trial.draft.lifting(ids)
      keeping = Trial { ..trial, kept: trial.kept + [shared] }
      trial = Trial { ..trial, draft: trial.draft.lifting([shared]), has_lifted: true }
      if trial.propose(site, edit index, edit patience) is some(rest) {
        untried.push(keeping)
        ids = rest
      } else {
        // Sparing an idle cap isn't worth the minutes that hundreds of these can take to fail.
        is_optional = trial.is_brief or not trial.takes_idle
        if is_optional and patience.offers_seen > patience.max_dead_ends { return none }
        trial = keeping
        ids = trial.propose(site, edit index, edit patience) else break
      }
    }
  }

  if not untried.is_empty() { patience.has_run_out = true }
  none
}

spec fn widens(site: Site, wider: Draft, draft: Draft) -> Bool {
  wider.body == draft.body and wider.bared == draft.bared and wider.has_space(site)
}

// Says whether one exchange would bring the body's own part back, whatever becomes of its openings.
pub fn can_free_body(site: Site, draft: Draft, edit index: OfferIndex) -> Bool {
  index.catch_up(site)
  index.lift(draft.lifted)
  stock = draft.pooled_stock(site)
  for trade in index.trades() {
    if stock.of(trade.freed()) >= 0 or not trade.is_in_stock(stock) { continue }
    offers = index.find(site, draft, trade, offer => not closes_several(site, draft, offer.id))
    if offers.any(offer => not closes_several(site, draft, offer.id)) { return true }
  }

  false
}

// What has been decided about the caps that close several openings.
data Trial {
  draft: Draft,
  has_lifted: Bool = false,
  kept: List<Int> = [],
  takes_idle: Bool = true,
  is_brief: Bool = false,
}

// Returns the ids of the other caps to exchange.
fn Trial.propose(self, site: Site, edit index: OfferIndex, edit patience: Patience) -> List<Int>? {
  proved require is_valid_draft(site, @draft)

  claim if result is some(ids) { are_cap_ids(site, ids) }
  claim if site.placed.is_empty() and not @has_lifted {
    result is none and patience == old patience
  }

  offers = offers_for(site, self, edit index).filter(offer => not @kept.has(offer.id))
  if offers.is_empty() and not @has_lifted { return none }
  patience.offers_seen += offers.size
  pick(site, @draft, offers, edit patience)
}

// Returns offers of the parts that the draft may be short of, for parts that are in stock.
fn offers_for(site: Site, trial: Trial, edit index: OfferIndex) -> List<Offer> {
  proved require is_valid_draft(site, trial.draft)

  claim are_of_caps(site, result)

  draft = trial.draft
  index.lift(draft.lifted)
  trades = index.trades().filter(trade => trial.takes_idle or trade is :swap(_, _))
  if trades.is_empty() { return [] }

  // Each opening calls for one exchange at most, and so does a body that's over its quota.
  stock = draft.pooled_stock(site)
  openings = draft.openings(site)
  most_needed = openings.size + Int(stock.is_overdrawn())
  useful =
    trades.filter(trade => stock.of(trade.freed()) < most_needed and trade.is_in_stock(stock))
  if useful.is_empty() { return [] }

  // A scarce cap may be exchanged, so it's not certain to be in the way.
  wishes = wishes_for(site, draft, openings, id => {
    not site.placed[id].is_cap
      or stock.of(site.catalog.pool_of(site.placed[id].part)) >= most_needed
  })

  if wishes.any(caps => caps.is_empty()) { return [] }
  wanted = useful.filter(trade => {
    stock.of(trade.freed()) < 0
      or wishes.any(caps => caps.any(cap => cap.part == trade.freed().stand_in))
  })

  gather(
    site,
    draft,
    edit index,
    wanted,
    wishes.flat_map(caps => caps),
    most_needed,
    trial.is_brief,
  )
}

// Returns the caps that each opening could take if all were in stock, the most plentiful first.
// They keep clear of each placement that `stays`, unless the draft lifts it.
fn wishes_for(
  site: Site,
  draft: Draft,
  openings: [Socket],
  stays: pure fn(Int) -> Bool,
) -> List<List<Placement>> {
  stock = draft.pooled_stock(site)
  pools = site.catalog.pools().sorted_by(pool => -stock.of(pool))
  openings.map(opening => {
    pools.flat_map(pool => caps_at(site.catalog, pool.stand_in, opening)).filter(cap => {
      not draft.body_clashes_with(cap)
        and not site.blocks(cap, id => stays(id) and not draft.lifted.has(id))
    })
  })
}

// Returns enough offers to decide by, with the safest last. A model may have thousands, but once a
// trade has `most_needed` that are in the way of nothing, no other could do better than those.
fn gather(
  site: Site,
  draft: Draft,
  edit index: OfferIndex,
  take trades: List<Trade>,
  take contested: List<Placement>,
  most_needed: Int,
  is_brief: Bool,
) -> List<Offer> {
  claim are_of_caps(site, result)

  var doubtful = List<Offer>()
  loop {
    decreases trades.size
    invariant are_of_caps(site, doubtful)

    var taken = copy contested, safe = List<Offer>(), ample = List<Trade>()
    for at, trade in trades {
      invariant are_of_caps(site, doubtful) and are_of_caps(site, safe) and ample.size <= at

      var found = List<Offer>(), shared = 0
      offers = index.find(site, draft, trade, offer => {
        invariant are_of_caps(site, found)

        if closes_several(site, draft, offer.id) {
          shared += 1
          return is_brief and shared >= most_needed
        }

        if trade is :take_idle(_) { found.push(offer) }
        clear =
          offer.replacements.first_where(cap => not taken.any(other => cap.clashes_with(other)))
        if clear is some(cap) {
          taken.push(cap)
          found.push(Offer { ..offer, replacements: [cap] })
        }

        found.size == most_needed
      })

      if found.size == most_needed {
        ample.push(trade)
        safe.append(found)
      } else {
        contested.append(offers.flat_map(offer => offer.replacements))
        doubtful.append(offers)
      }
    }

    // What has just become doubtful may be in the way of what seemed safe.
    if ample.size == trades.size { return doubtful + safe }
    trades = ample
  }
}

// Returns the ids of offered caps that leave enough for the draft if they're exchanged.
fn pick(site: Site, draft: Draft, offers: [Offer], edit patience: Patience) -> List<Int>? {
  proved require is_valid_draft(site, draft) and are_of_caps(site, offers)

  claim if result is some(exchanged) { are_cap_ids(site, exchanged) }

  // Each offered cap goes back into stock, and is then the first choice for its own opening.
  var choices = Map<Int, List<Placement>>(), idle = List<Int>()
  for offer in offers {
    invariant are_cap_ids(site, choices.keys()) and are_cap_ids(site, idle)

    match offer.trade {
      :swap(_, _) => {
        choices.get_or_insert(offer.id, [as_pooled(site, offer.id)]).extend(offer.replacements)
      }
      :take_idle(_) => idle.push(offer.id)
    }
  }

  stock = draft.lifting(choices.keys() + idle).pooled_stock(site)
  if stock.is_overdrawn() { return none }
  openings = draft.openings(site)
  (ids, options) = (choices.keys(), choices.values())

  // Settling the old caps first keeps the most of them. But if the new ones are crowded, they'd be
  // searched again for each set of old ones. So then they go first, and may take an old one's room.
  var chosen = choose_caps(
    options + wishes_for(site, draft, openings, _ => true),
    stock.of_stand_ins,
    0,
  ) catch _ {
    wishes = wishes_for(site, draft, openings, id => not choices.has(id) and not idle.has(id))
    caps = choose_caps(wishes + options, stock.of_stand_ins, patience.max_dead_ends) catch reason {
      if reason == :gave_up { patience.has_run_out = true }
      return none
    }

    caps[wishes.size..] + caps[..wishes.size]
  }

  var exchanged = List<Int>()
  for at, id in ids {
    invariant are_cap_ids(site, exchanged)

    if chosen[at] != as_pooled(site, id) { exchanged.push(id) }
  }

  for id in idle {
    invariant are_cap_ids(site, exchanged)

    cap = as_pooled(site, id)
    can_stay = has_room(cap, chosen)
      and chosen.count(one => one.part == cap.part) < stock.of_stand_ins[cap.part]
    if can_stay { chosen.push(cap) } else { exchanged.push(id) }
  }

  exchanged
}

fn as_pooled(site: Site, id: Int) -> Placement {
  cap = site.placed[id]
  place(site.catalog, site.catalog.pool_of(cap.part).stand_in, cap.pose, is_cap: true)
}

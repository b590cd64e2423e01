// Works out which caps to exchange, so that a draft can have the scarce parts that they're using.
// This only proposes what to lift. The new caps are then found and checked like any others.

import ./cap_search { has_room }
import ./drafts { Draft, is_valid_draft }
import ./offers { OfferIndex, closes_several, is_idle }
import ./proposals { Scope, offers_for, pick, stand_in_at, wishes_for }
import ./sites { Site, are_cap_ids }

// How often each search may backtrack, whether one has given up at that, and its work so far.
pub data Patience { max_dead_ends: Size, has_run_out: Bool = false, offers_seen: Int = 0 }

// Takes a draft that was refused, and returns one that also lifts the caps to exchange.
pub fn with_exchanges(
  site: Site,
  take draft: Draft,
  edit index: OfferIndex,
  edit patience: Patience,
) -> Draft? {
  proved require is_valid_draft(site, draft)

  claim if result is some(wider) { widens(site, wider, old draft) }
  claim if site.placed.is_empty() { result is none and patience == old patience }

  // Unless some cap could run short, the draft was refused for space.
  sockets = draft.body_sockets().size
    + draft.bared.size
    + draft.lifted.sum(id => site.placed[id].sockets.size)
  stock = Draft {}.pooled_stock(site)
  if site.catalog.pools().all(pool => stock.of(pool) > sockets) { return none }
  index.catch_up(site)
  wider = try search_briefly_first(site, Trial { draft }, edit index, edit patience)
  sparing_idle(site, draft, wider, edit index, patience.max_dead_ends)
}

// Takes a `wider` draft that would do, and returns one that needs each idle cap that it lifts.
fn sparing_idle(
  site: Site,
  draft: Draft,
  take wider: Draft,
  edit index: OfferIndex,
  max_dead_ends: Size,
) -> Draft {
  proved require is_valid_draft(site, draft) and widens(site, wider, draft)

  claim widens(site, result, draft)

  // This tries to put `count` of them back at once, since there may be thousands.
  var doubtful = wider.lifted.filter(id => is_idle(site, id) and not draft.lifted.has(id))
  var needed = List<Int>(), count = 1
  while not doubtful.is_empty() {
    decreases (doubtful.size, count)
    invariant are_cap_ids(site, doubtful) and are_cap_ids(site, needed)

    rest = copy doubtful[min(count, doubtful.size)..]
    taken = copy needed + rest
    trial = Trial {
      draft: (copy draft).lifting(taken),
      has_lifted: not taken.is_empty(),
      takes_idle: false,
    }

    var patience = Patience { max_dead_ends }
    if search_briefly_first(site, trial, edit index, edit patience) is some(narrower) {
      wider = narrower
      count = 2 * min(count, doubtful.size)
      doubtful = rest
    } else if count > 1 {
      count /= 2
    } else {
      // Unless its room was wanted, its part is short, and no other of that part could stay either.
      cap = stand_in_at(site, doubtful[0])
      wishes = wishes_for(site, draft, draft.openings(site), id => not site.placed[id].is_cap)
      is_short = wishes.all(caps => has_room(cap, caps))
      needed.push(doubtful[0])
      doubtful.clear()
      for id in rest {
        is_alike = stand_in_at(site, id).part == cap.part and not closes_several(site, draft, id)
        if is_short and is_alike { needed.push(id) } else { doubtful.push(id) }
      }
    }
  }

  wider
}

// Where there are idle caps, a body may take several searches. So each first looks at just a few of
// the caps that close several openings, of which there may be thousands.
fn search_briefly_first(
  site: Site,
  trial: Trial,
  edit index: OfferIndex,
  edit patience: Patience,
) -> Draft? {
  proved require is_valid_draft(site, trial.draft)

  claim if result is some(wider) { widens(site, wider, trial.draft) }
  claim if site.placed.is_empty() and not trial.has_lifted {
    result is none and patience == old patience
  }

  if index.trades().any(trade => trade is :take_idle(_)) {
    var brief = Patience { max_dead_ends: patience.max_dead_ends }
    if search(site, Trial { ..trial, is_brief: true }, edit index, edit brief) is some(wider) {
      return wider
    }
  }

  search(site, trial, edit index, edit patience)
}

// A proposal takes each cap to close just one opening. So where it exchanges one that closes
// several, that cap is either lifted or kept, and the rest are proposed again.
fn search(site: Site, first: Trial, edit index: OfferIndex, edit patience: Patience) -> Draft? {
  proved require is_valid_draft(site, first.draft)

  claim if result is some(wider) { widens(site, wider, first.draft) }
  claim if site.placed.is_empty() and not first.has_lifted {
    result is none and patience == old patience
  }

  var untried: List<Trial> = [first]
  for round in 0..=patience.max_dead_ends {
    invariant if site.placed.is_empty() and not first.has_lifted {
      patience == old patience
        and untried.size == Int(round == 0)
        and every one in untried { not one.has_lifted }
    }

    var trial = try untried.pop()
    var ids = trial.propose(site, edit index, edit patience) else continue
    for _ in 0..=site.placed.size {
      invariant every one in untried { widens(site, one.draft, first.draft) }

      invariant widens(site, trial.draft, first.draft)
      invariant are_cap_ids(site, ids)

      shared = ids.first_where(id => closes_several(site, trial.draft, id))
        else return trial.draft.lifting(ids)
      keeping = Trial { ..trial, kept: trial.kept + [shared] }
      trial = Trial { ..trial, draft: trial.draft.lifting([shared]), has_lifted: true }
      if trial.propose(site, edit index, edit patience) is some(rest) {
        untried.push(keeping)
        ids = rest
      } else {
        // Sparing an idle cap isn't worth the minutes that hundreds of these can take to fail.
        is_optional = trial.is_brief or not trial.takes_idle
        if is_optional and patience.offers_seen > patience.max_dead_ends { return none }
        trial = keeping
        ids = trial.propose(site, edit index, edit patience) else break
      }
    }
  }

  if not untried.is_empty() { patience.has_run_out = true }
  none
}

spec fn widens(site: Site, wider: Draft, draft: Draft) -> Bool {
  wider.body == draft.body and wider.bared == draft.bared and wider.has_space(site)
}

// Says whether one exchange would bring the body's own part back, whatever becomes of its openings.
pub fn can_free_body(site: Site, draft: Draft, edit index: OfferIndex) -> Bool {
  index.catch_up(site)
  index.lift(draft.lifted)
  stock = draft.pooled_stock(site)
  for trade in index.trades() {
    if stock.of(trade.freed()) >= 0 or not trade.is_in_stock(stock) { continue }
    offers = index.find(site, draft, trade, offer => not closes_several(site, draft, offer.id))
    if offers.any(offer => not closes_several(site, draft, offer.id)) { return true }
  }

  false
}

// What has been decided about the caps that close several openings.
data Trial {
  draft: Draft,
  has_lifted: Bool = false,
  kept: List<Int> = [],
  takes_idle: Bool = true,
  is_brief: Bool = false,
}

// Returns the ids of the other caps to exchange.
fn Trial.propose(self, site: Site, edit index: OfferIndex, edit patience: Patience) -> List<Int>? {
  proved require is_valid_draft(site, @draft)

  claim if result is some(ids) { are_cap_ids(site, ids) }
  claim if site.placed.is_empty() and not @has_lifted {
    result is none and patience == old patience
  }

  scope = Scope { takes_idle: @takes_idle, is_brief: @is_brief }
  offers = offers_for(site, @draft, scope, edit index).filter(offer => not @kept.has(offer.id))
  if offers.is_empty() and not @has_lifted { return none }
  patience.offers_seen += offers.size
  pick(site, @draft, offers, patience.max_dead_ends) catch reason {
    if reason == :gave_up { patience.has_run_out = true }
    return none
  }
}

// Searches for caps to exchange, where some of those on offer close several openings. A proposal
// takes each cap to close just one. So where it exchanges one that closes several, that cap is
// either lifted or kept, and the rest are proposed again.

import ./cap_search { NoCaps }
import ./drafts { Draft, is_valid_draft }
import ./offers { OfferIndex, closes_several }
import ./proposals { Scope, offers_for, pick }
import ./sites { Site, are_cap_ids }

pub data Limits {
  scope: Scope,
  max_dead_ends: Size,  // How often this search, and each proposal, may backtrack.
  // Once it has seen more, it stops at the next cap that can't be lifted.
  max_offers: Size? = none,
}

// Hundreds of caps that close several openings can take minutes to fail, which is too long for a
// search that has something to fall back on. The caller gives only one limit, so this follows that.
pub fn Limits.with_few_offers(self) -> Limits { Limits { ..self, max_offers: @max_dead_ends } }

// Takes a draft that was refused, and returns the ids of more caps to lift, beginning with
// `lifted`.
pub fn find_exchanges(
  site: Site,
  draft: Draft,
  lifted: [Int],
  limits: Limits,
  edit index: OfferIndex,
) -> List<Int> fails NoCaps {
  proved require is_valid_draft(site, draft) and are_cap_ids(site, lifted)

  claim if succeeds { are_cap_ids(site, result) }

  if not index.trades().any(trade => trade is :take_idle(_)) {
    return search(site, draft, lifted, limits, edit index)
  }

  // Where there are idle caps, a body may take several searches. So each first looks at just a few
  // of the caps that close several openings, of which there may be thousands.
  brief = Limits { ..limits.with_few_offers(), scope: Scope { ..limits.scope, is_brief: true } }
  search(site, draft, lifted, brief, edit index) catch _ {
    search(site, draft, lifted, limits, edit index)
  }
}

// The ids of the caps that have been decided on.
data Trial { lifted: List<Int>, kept: List<Int> = [] }

fn search(
  site: Site,
  draft: Draft,
  lifted: [Int],
  limits: Limits,
  edit index: OfferIndex,
) -> List<Int> fails NoCaps {
  proved require is_valid_draft(site, draft) and are_cap_ids(site, lifted)

  claim if succeeds { are_cap_ids(site, result) }

  var untried: List<Trial> = [Trial { lifted }], offers_seen = 0, verdict = NoCaps.impossible
  for _ in 0..=limits.max_dead_ends {
    invariant every one in untried { are_cap_ids(site, one.lifted) }

    var trial = untried.pop() else break
    var keeping: Trial? = none  // The trial that keeps the cap that this one has just lifted.

    // No cap is lifted twice, or kept twice.
    for _ in 0..=2 * site.placed.size {
      invariant if keeping is some(one) { are_cap_ids(site, one.lifted) }

      ids = trial.propose(site, draft, limits, edit index, edit offers_seen) catch reason {
        if reason == :gave_up { verdict = reason }
        trial = keeping.take() else break
        if limits.max_offers is some(most) and offers_seen > most { fail :gave_up }
        continue
      }

      if keeping.take() is some(other) { untried.push(other) }
      shared = ids.first_where(id => closes_several(site, draft, id)) else return trial.lifted + ids
      keeping = Trial { ..trial, kept: trial.kept + [shared] }
      trial.lifted.push(shared)
    }
  }

  fail if untried.is_empty() { verdict } else { NoCaps.gave_up }
}

// Returns the ids of the other caps to exchange.
fn Trial.propose(
  self,
  site: Site,
  draft: Draft,
  limits: Limits,
  edit index: OfferIndex,
  edit offers_seen: Int,
) -> List<Int> fails NoCaps {
  proved require is_valid_draft(site, draft) and are_cap_ids(site, @lifted)

  claim if succeeds { are_cap_ids(site, result) }

  wider = draft.lifting(@lifted)
  offers =
    offers_for(site, wider, limits.scope, edit index).filter(offer => not @kept.has(offer.id))

  // With nothing more to lift, this is the draft that was refused.
  if offers.is_empty() and @lifted.is_empty() { fail :impossible }
  offers_seen += offers.size
  pick(site, wider, offers, limits.max_dead_ends)
}

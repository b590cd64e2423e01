// Sees that a body can't be capped, from its boxes and as few of its sockets as it takes. A plate
// has thousands of poses, and it's too slow to place every socket and cap for each of them.
//
// This only refuses what a full search would. A body that passes may still be refused.

import ./catalogs { Need }
import ./offers { OfferIndex, clear_of_bodies }
import ./placements { Sketch }
import ./pooled_stocks { PooledStock }
import ./sites { Site }

// Up to this many sockets, trying their caps for room here would cost more than it saves.
const max_untried = 8

// Says that one of the body's openings has no room for a cap, or that they outnumber the caps to be
// had. `lifted` has the ids of the caps that it displaces.
pub fn is_hopeless(site: Site, body: Sketch, lifted: [Int], edit index: OfferIndex) -> Bool {
  site.catalog.needs_of(body.part).any(need => falls_short(site, body, lifted, need, edit index))
}

fn falls_short(
  site: Site,
  body: Sketch,
  lifted: [Int],
  need: Need,
  edit index: OfferIndex,
) -> Bool {
  stock = PooledStock(site.catalog, site.stock_after(lifted, body.part))
  ample = need.pools.filter(pool => stock.of(pool) >= need.sockets.size)
  scarce = need.pools.filter(pool => stock.of(pool) < need.sockets.size)
  var supply = scarce.sum(pool => stock.of(pool)), may_exchange = not scarce.is_empty()
  for socket in need.sockets {
    ahead = body.pose.cell(socket.cell_ahead())
    if site.takes_up(ahead, id => not lifted.has(id)) {
      if site.mates_of(socket.posed(body.pose)).any(mate => not lifted.has(mate.owner)) { continue }

      // Any cap would fill that cell.
      if site.takes_up(ahead, id => not site.placed[id].is_cap) { return true }
    }

    has_ample = ample.any(pool => {
      need.sockets.size <= max_untried
        or clear_of_bodies(site, pool, socket.posed(body.pose))
          .any(cap => not body.clashes_with(cap))
    })

    if has_ample { continue }
    if supply == 0 and may_exchange {
      supply = index.most_freed(site, lifted, stock, scarce)
      may_exchange = false
    }

    if supply == 0 { return true }
    supply -= 1
  }

  false
}

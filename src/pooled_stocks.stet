// A stock that's counted by pool, for work that needn't tell a cap's colors apart.

import ./catalogs { Catalog, Pool }
import ./sites { unlimited }

// Each pool's count is at the position of its stand-in, and every other part has none. So this can
// be given to a search whose caps are all stand-ins.
pub type PooledStock { pub readonly of_stand_ins: List<Int> }

// `stock` has a count for each part.
pub fn PooledStock.new(catalog: Catalog, stock: [Int]) -> PooledStock {
  var counts = List.filled(stock.size, 0)
  for part, count in stock {
    at = catalog.pool_of(part).stand_in
    counts[at] = min(counts[at] + count, unlimited)
  }

  PooledStock { of_stand_ins: counts }
}

pub fn PooledStock.of(self, pool: Pool) -> Int { @of_stand_ins[pool.stand_in] }

// Says that a pool is below 0, as a body's is if it's over its quota.
pub fn PooledStock.is_overdrawn(self) -> Bool { @of_stand_ins.any(count => count < 0) }

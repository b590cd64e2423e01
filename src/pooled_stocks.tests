import ./parts { Part }
import ./samples { dish, plug, straight }

const kit: List<Part> = [straight, plug, dish, Part { ..plug, name: "red" }]

test "a cap's colors are counted together, and other shapes apart" {
  catalog = Catalog(kit)
  stock = PooledStock(catalog, [0, 2, 5, 1])
  expect catalog.pools().map(pool => stock.of(pool)) == [3, 5] and not stock.is_overdrawn()
  expect PooledStock(catalog, [-1, 2, 5, 1]).is_overdrawn()
}

test "a pool has no limit if any of its colors has none" {
  catalog = Catalog(kit)
  stock = PooledStock(catalog, [0, each(1, unlimited), 0, unlimited])
  expect stock.of(catalog.pool_of(3)) == unlimited
}

// Finds the boxes that overlap a given one without looking at them all.
//
// Each box is filed once, in the bucket that has its low corner, in a layer whose buckets are at
// least as wide as the box. So a box costs the same whatever its volume.

import ./grid { Cell, Cuboid }

const narrowest_bucket = 4
const layer_ratio = 4

// Up to this width buckets are cubes, which keeps the layers few. Beyond it they take the shape of
// their boxes, or all the long thin ones would share a bucket.
const widest_cube = 16

data Widths { x: Int, y: Int, z: Int } where x >= 1 and y >= 1 and z >= 1
data Entry { id: Int, box: Cuboid }

type Layer {
  widths: Widths,
  span: Cuboid,  // Encloses the keys of the buckets.
  buckets: Map<Cell, List<Entry>> = Map(),
}

pub type BoxIndex { layers: List<Layer> }

pub fn BoxIndex.new() -> BoxIndex { BoxIndex { layers: [] } }

pub spec fn BoxIndex.holds(self, id: Int, box: Cuboid) -> Bool {
  any layer in @layers { layer.holds(id, box) }
}

// Says that each of these boxes is inside one that has this id.
pub spec fn BoxIndex.covers(self, id: Int, boxes: [Cuboid]) -> Bool {
  every inner in boxes {
    any box: Cuboid { @holds(id, box) and box.encloses(inner) }
  }
}

// Says that a box with this id overlaps one of the areas.
pub spec fn BoxIndex.reaches(self, id: Int, areas: [Cuboid]) -> Bool {
  any area in areas {
    any box: Cuboid { @holds(id, box) and box.overlaps(area) }
  }
}

spec fn Layer.holds(self, id: Int, box: Cuboid) -> Bool {
  key = bucket_of(box.low, @widths)
  fits(box, @widths)
    and @span.has(key)
    and @buckets.get(key) is some(entries)
    and any entry in entries { entry.id == id and entry.box == box }
}

spec fn fits(box: Cuboid, widths: Widths) -> Bool {
  box.high.x - box.low.x < widths.x
    and box.high.y - box.low.y < widths.y
    and box.high.z - box.low.z < widths.z
}

pub fn BoxIndex.add(edit self, id: Int, box: Cuboid) {
  claim @holds(id, box)
  claim every other: Int {
    every its_box: Cuboid {
      if (old self).holds(other, its_box) { @holds(other, its_box) }
    }
  }

  widths = widths_for(box)
  key = bucket_of(box.low, widths)
  at = @layers.find_where(layer => layer.widths == widths) else @layers.size
  if at == @layers.size { @layers.push(Layer { widths, span: Cuboid(key, key) }) }
  @layers[at].span = @layers[at].span.hull(Cuboid(key, key))
  @layers[at].buckets.get_or_insert(key, []).push(Entry { id, box })
}

pub fn BoxIndex.remove(edit self, id: Int, box: Cuboid) {
  claim every other: Int {
    every its_box: Cuboid {
      if other != id and (old self).holds(other, its_box) { @holds(other, its_box) }
    }
  }

  widths = widths_for(box)
  at = @layers.find_where(layer => layer.widths == widths) else return
  edit entries = @layers[at].buckets.get(bucket_of(box.low, widths)) else return
  entries.retain(entry => entry.id != id)
}

// Returns the ids of the boxes that overlap `area`.
pub fn BoxIndex.overlapping(self, area: Cuboid) -> List<Int> {
  claim every id: Int {
    every box: Cuboid {
      if @holds(id, box) and box.overlaps(area) { result.has(id) }
    }
  }

  @layers.flat_map(layer => layer.overlapping(area))
}

// The same for several areas. Each id is listed once.
pub fn BoxIndex.overlapping_any(self, areas: [Cuboid]) -> List<Int> {
  claim every id: Int {
    if @reaches(id, areas) { result.has(id) }
  }

  claim result.all_distinct(id => id)

  Set.of(areas.flat_map(area => @overlapping(area))).keys()
}

fn Layer.overlapping(self, area: Cuboid) -> List<Int> {
  claim every id: Int {
    every box: Cuboid {
      if @holds(id, box) and box.overlaps(area) { result.has(id) }
    }
  }

  near = @keys_near(area) else return []

  // A huge area can cover far more buckets than are in use.
  keys = if near.volume() is some(count) and count <= @buckets.size {
    near.cells()
  } else {
    @buckets.keys().filter(key => near.has(key))
  }

  var ids = List<Int>()
  for at, key in keys {
    invariant every done in keys[..at] {
      if @buckets.get(done) is some(filed) { lists_all(ids, filed, area) }
    }

    entries = @buckets.get(key) else continue
    spec earlier = ids
    for seen, entry in entries {
      invariant lists_all(ids, entries[..seen], area)
      invariant every id in earlier { ids.has(id) }

      if entry.box.overlaps(area) { ids.push(entry.id) }
    }
  }

  ids
}

spec fn lists_all(ids: [Int], entries: [Entry], area: Cuboid) -> Bool {
  every entry in entries {
    if entry.box.overlaps(area) { ids.has(entry.id) }
  }
}

// Says whether a wanted box overlaps `area`. It stops at the first, however many there are.
pub fn BoxIndex.has_any(self, area: Cuboid, is_wanted: pure fn(Int) -> Bool) -> Bool {
  claim every id: Int {
    every box: Cuboid {
      if @holds(id, box) and box.overlaps(area) and not result { not is_wanted(id) }
    }
  }

  claim if result {
    any id: Int { is_wanted(id) }
  }

  @layers.any(layer => layer.has_any(area, is_wanted))
}

fn Layer.has_any(self, area: Cuboid, is_wanted: pure fn(Int) -> Bool) -> Bool {
  claim every id: Int {
    every box: Cuboid {
      if @holds(id, box) and box.overlaps(area) and not result { not is_wanted(id) }
    }
  }

  claim if result {
    any id: Int { is_wanted(id) }
  }

  near = @keys_near(area) else return false

  // The newest buckets are where the model is growing, so a large area soon meets one. Trying only
  // as many as the area has keys keeps a small one cheap.
  untried = if near.volume() is some(count) { max(@buckets.size - count, 0) } else { 0 }
  for at in reverse untried..@buckets.size {
    if near.has(@buckets.key_at(at)) and has_match(@buckets.value_at(at), area, is_wanted) {
      return true
    }
  }

  untried > 0
    and near.cells()
      .any(key => @buckets.get(key) is some(entries) and has_match(entries, area, is_wanted))
}

fn has_match(entries: [Entry], area: Cuboid, is_wanted: pure fn(Int) -> Bool) -> Bool {
  entries.any(entry => entry.box.overlaps(area) and is_wanted(entry.id))
}

fn Layer.keys_near(self, area: Cuboid) -> Cuboid? {
  claim every id: Int {
    every box: Cuboid {
      if @holds(id, box) and box.overlaps(area) {
        result is some(keys) and keys.has(bucket_of(box.low, @widths))
      }
    }
  }

  lowest_corner = area.low.minus(Cell(@widths.x - 1, @widths.y - 1, @widths.z - 1))
  in_reach = Cuboid(bucket_of(lowest_corner, @widths), bucket_of(area.high, @widths))

  // A box that reaches the area has its low corner between `lowest_corner` and `area.high`.
  prove every box: Cuboid {
    if fits(box, @widths) and box.overlaps(area) { in_reach.has(bucket_of(box.low, @widths)) }
  } by {
    buckets_keep_order(lowest_corner, box.low, @widths)

    // And the same from above.
    buckets_keep_order(box.low, area.high, @widths)
  }

  in_reach.intersection(@span)
}

fn widths_for(box: Cuboid) -> Widths {
  claim fits(box, result)

  size = box.size()
  least = min(max(size.x, max(size.y, size.z)), widest_cube)
  Widths {
    x: width_for(max(size.x, least)),
    y: width_for(max(size.y, least)),
    z: width_for(max(size.z, least)),
  }
}

fn width_for(length: Int) -> Int {
  claim result >= length

  var width = narrowest_bucket
  while width < length { width *= layer_ratio }
  width
}

fn bucket_of(cell: Cell, widths: Widths) -> Cell {
  Cell(cell.x.floor_div(widths.x), cell.y.floor_div(widths.y), cell.z.floor_div(widths.z))
}

proof fn buckets_keep_order(a: Cell, b: Cell, widths: Widths) {
  claim if a.x <= b.x { bucket_of(a, widths).x <= bucket_of(b, widths).x }
  claim if a.y <= b.y { bucket_of(a, widths).y <= bucket_of(b, widths).y }
  claim if a.z <= b.z { bucket_of(a, widths).z <= bucket_of(b, widths).z }
}

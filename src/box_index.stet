// Finds the boxes that overlap a given one without looking at them all.
//
// Each box is filed once, in the bucket that has its low corner, in a layer whose buckets are at
// least as wide as the box. So a box costs the same whatever its volume.

import ./grid { Cell, Cuboid }

const narrowest_bucket = 4
const layer_ratio = 4

type Width = Int where it >= 1
data Entry { id: Int, box: Cuboid }
type Layer { width: Width, buckets: Map<Cell, List<Entry>> = Map() }

pub type BoxIndex { layers: List<Layer> }

pub fn BoxIndex.new() -> BoxIndex { BoxIndex { layers: [] } }

pub spec fn BoxIndex.holds(self, id: Int, box: Cuboid) -> Bool {
  any layer in @layers { layer.holds(id, box) }
}

spec fn Layer.holds(self, id: Int, box: Cuboid) -> Bool {
  fits(box, @width)
    and @buckets.get(bucket_of(box.low, @width)) is some(entries)
    and any entry in entries { entry.id == id and entry.box == box }
}

spec fn fits(box: Cuboid, width: Int) -> Bool {
  box.high.x - box.low.x < width
    and box.high.y - box.low.y < width
    and box.high.z - box.low.z < width
}

pub fn BoxIndex.add(edit self, id: Int, box: Cuboid) {
  claim @holds(id, box)
  claim every other: Int {
    every its_box: Cuboid {
      if (old self).holds(other, its_box) { @holds(other, its_box) }
    }
  }

  width = width_for(box)
  at = @layers.find_where(layer => layer.width == width) else @layers.size
  if at == @layers.size { @layers.push(Layer { width }) }
  @layers[at].buckets.get_or_insert(bucket_of(box.low, width), []).push(Entry { id, box })
}

pub fn BoxIndex.remove(edit self, id: Int, box: Cuboid) {
  claim every other: Int {
    every its_box: Cuboid {
      if other != id and (old self).holds(other, its_box) { @holds(other, its_box) }
    }
  }

  width = width_for(box)
  at = @layers.find_where(layer => layer.width == width) else return
  edit entries = @layers[at].buckets.get(bucket_of(box.low, width)) else return
  entries.retain(entry => entry.id != id)
}

// Returns the ids of the boxes that overlap `area`.
pub fn BoxIndex.overlapping(self, area: Cuboid) -> List<Int> {
  claim every id: Int {
    every box: Cuboid {
      if @holds(id, box) and box.overlaps(area) { result.has(id) }
    }
  }

  @layers.flat_map(layer => layer.overlapping(area))
}

fn Layer.overlapping(self, area: Cuboid) -> List<Int> {
  claim every id: Int {
    every box: Cuboid {
      if @holds(id, box) and box.overlaps(area) { result.has(id) }
    }
  }

  var ids = List<Int>()
  keys = @keys_near(area)
  for at, key in keys {
    invariant every done in keys[..at] {
      if @buckets.get(done) is some(filed) { lists_all(ids, filed, area) }
    }

    entries = @buckets.get(key) else continue
    spec earlier = ids
    for seen, entry in entries {
      invariant lists_all(ids, entries[..seen], area)
      invariant every id in earlier { ids.has(id) }

      if entry.box.overlaps(area) { ids.push(entry.id) }
    }
  }

  ids
}

spec fn lists_all(ids: [Int], entries: [Entry], area: Cuboid) -> Bool {
  every entry in entries {
    if entry.box.overlaps(area) { ids.has(entry.id) }
  }
}

fn Layer.keys_near(self, area: Cuboid) -> List<Cell> {
  claim every box: Cuboid {
    if fits(box, @width) and box.overlaps(area) and @buckets.has(bucket_of(box.low, @width)) {
      result.has(bucket_of(box.low, @width))
    }
  }

  reach = Cell(@width - 1, @width - 1, @width - 1)
  keys = Cuboid(bucket_of(area.low.minus(reach), @width), bucket_of(area.high, @width))
  prove every box: Cuboid {
    if fits(box, @width) and box.overlaps(area) { keys.has(bucket_of(box.low, @width)) }
  } by {
    buckets_keep_order(area.low.minus(reach), box.low, @width)
    buckets_keep_order(box.low, area.high, @width)
  }

  // A huge area covers far more buckets than are in use.
  if keys.volume() is some(count) and count <= @buckets.size {
    keys.cells()
  } else {
    @buckets.keys().filter(key => keys.has(key))
  }
}

fn width_for(box: Cuboid) -> Width {
  claim fits(box, result)

  size = box.size()
  longest = max(size.x, max(size.y, size.z))
  var width = narrowest_bucket
  while width < longest { width *= layer_ratio }
  width
}

fn bucket_of(cell: Cell, width: Width) -> Cell {
  Cell(cell.x.floor_div(width), cell.y.floor_div(width), cell.z.floor_div(width))
}

proof fn buckets_keep_order(a: Cell, b: Cell, width: Width) {
  claim if a.x <= b.x { bucket_of(a, width).x <= bucket_of(b, width).x }
  claim if a.y <= b.y { bucket_of(a, width).y <= bucket_of(b, width).y }
  claim if a.z <= b.z { bucket_of(a, width).z <= bucket_of(b, width).z }
}

import random

fn random_length(edit rng: random.Rng) -> Int {
  reach = [1, 4, 4, 4, 17, 1_000_000_000][rng.below(6)]
  rng.between(-reach, reach)
}

fn random_box(edit rng: random.Rng) -> Cuboid {
  corner = Cell(rng.between(-20, 20), rng.between(-20, 20), rng.between(-20, 20))
  span = Cell(random_length(edit rng), random_length(edit rng), random_length(edit rng))
  Cuboid(corner, corner.plus(span))
}

test "the index finds just what a scan of every box does" {
  var rng = random.new(each(0..5)), index = BoxIndex(), boxes = List<Entry>()
  for id in 0..400 {
    box = random_box(edit rng)
    expected = boxes.filter(entry => entry.box.overlaps(box)).map(entry => entry.id)
    expect index.overlapping(box).sorted() == expected

    index.add(id, box)
    boxes.push(Entry { id, box })
    if rng.chance(0.3) {
      gone = boxes.remove(rng.below(boxes.size))
      index.remove(gone.id, gone.box)
    }
  }
}

test "a request names a kit, a number of steps and a seed" {
  expect parse(["pipes", "5", "-1"])
    == Request { kit: kits.pipes(), steps: 5, seed: -1, wants_picture: false }
  expect parse(["station", "5", "1", "svg"])?.wants_picture == true
  expect parse(["station", "5", "1", "png"]) is none and parse(["station", "-5", "1"]) is none
  expect parse(["castle", "5", "1"]) is none and parse([]) is none
}

test "every part of each kit gets used" {
  kit = each(kits.station(), kits.pipes(), kits.creature())
  var rng = random.new(1)
  expect grow(Catalog(kit), kit[0].name, 40, edit rng).parts_list.size == kit.size
}

test "a picture has just the faces that look toward the viewer" {
  bar = snapkit.Cuboid(snapkit.Cell(0, 0, 0), snapkit.Cell(1, 0, 0))
  var rng = random.new(1)
  model = grow(Catalog([Part { name: "bar", solid: [bar], sockets: [] }]), "bar", 0, edit rng)
  expect picture.draw(model).text().count("<path") == 5
}

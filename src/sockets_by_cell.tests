import ./grid { origin }
import ./samples { cube, room }

test "a cell's sockets are found in the order that they were filed" {
  var by_cell = SocketsByCell<Int>()
  by_cell.file(cube("elbow", [:east, :up]).sockets, at => 10 + at)
  by_cell.file(room("hall", [:east, :west]).sockets, at => 20 + at)
  by_cell.file(cube("post", [:up]).sockets, at => at)
  expect by_cell.on(origin) == [10, 11, 0] and by_cell.on(Cell(-1, 0, 0)) == [21]
  expect by_cell.on(Cell(0, 0, 1)).is_empty()
}

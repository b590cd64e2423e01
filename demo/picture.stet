// Draws a model as isometric cubes, seen from above and from the northeast.

import markup
import snapkit { Cell, Direction, Model }

// The hue and saturation of each part, by its position in the kit.
const colors = [(38, 90), (210, 12), (218, 75), (165, 45), (4, 80), (275, 45), (195, 80), (95, 55)]

table Side | facing: Direction | lightness: Int | outline: Str {
  top      | :up               | 72             | "l7 -4 -7 -4 -7 4z"
  left     | :east             | 57             | "l-7 -4 0 8 7 4z"
  right    | :north            | 42             | "l7 -4 0 8 -7 4z"
}

fn across(cell: Cell) -> Int { 7 * (cell.y - cell.x) }
fn down(cell: Cell) -> Int { 4 * (cell.x + cell.y) - 8 * cell.z }

pub fn draw(model: Model) -> Html {
  var parts = Map<Cell, Size>()
  for placement in model.placements {
    for cell in placement.solid.flat_map(box => box.cells()) { parts[cell] = placement.part }
  }

  // Nearer cubes are painted over farther ones.
  cells = parts.keys().sorted_by(cell => cell.x + cell.y + cell.z)
  var faces = List<Html>()
  for cell in cells {
    (hue, saturation) = colors[parts[cell] % colors.size]
    for side in Side.all {
      if parts.has(cell.toward(side.facing)) { continue }
      color = "hsl({hue},{saturation}%,{side.lightness}%)"
      path = "M{across(cell)} {down(cell)}{side.outline}"
      faces.push("<path d='{path}' fill='{color}' stroke='{color}' stroke-width='0.4'/>\n")
    }
  }

  (x, width) = extent(cells.map(across))
  (y, height) = extent(cells.map(down))
  "<svg xmlns='http://www.w3.org/2000/svg' viewBox='{x} {y} {width} {height}'>\n{faces}</svg>"
}

// Returns the start and length of a span that covers these positions, with a margin.
fn extent(positions: [Int]) -> (Int, Int) {
  margin = 20
  sorted = positions.sorted()
  (sorted[0] - margin, sorted[sorted.size - 1] - sorted[0] + 2 * margin)
}

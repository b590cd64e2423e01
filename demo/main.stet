// Grows a model from one of three kits, and prints its parts list or a picture of it.

import random
import snapkit { Catalog, Part, grow }
import ./kits
import ./picture

data Request { kit: List<Part>, steps: Size, seed: Int, wants_picture: Bool }

fn parse(args: [Text]) -> Request? {
  [name, steps, seed, ..] = args else return none
  kit = match name {
    "station" => kits.station()
    "pipes" => kits.pipes()
    "creature" => kits.creature()
    else => return none
  }

  wants_picture = args[3..] is ["svg"]
  if args.size > 3 and not wants_picture { return none }
  Request { kit, steps: try Size.of(try steps.to_int()), seed: try seed.to_int(), wants_picture }
}

fn main() -> u8 {
  request = parse(Env.args().map(arg => "{arg}")) else {
    Log.line("usage: demo station|pipes|creature STEPS SEED [svg]")
    return 2
  }

  var rng = random.new(request.seed)
  model = grow(Catalog(request.kit), request.kit[0].name, request.steps, edit rng)
  if request.wants_picture {
    Console.print(picture.draw(model).text())
  } else {
    for line in model.parts_list { Console.print("{line.count} x {line.name}") }
    Console.print("{model.placements.size} parts, {model.connections.size} connections")
  }

  0
}

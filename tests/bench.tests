// Short ways to grow a model from a kit's first part, to edit it and to read it.

import random { Rng }
import snapkit { Catalog, Cell, Connection, Growth, Model, Options, Part, SocketId, Turn, grow }

pub fn grown(kit: [Part], steps: Size, seed: Int = 0, options: Options = Options {}) -> Model {
  var rng = random.new(seed)
  grow(Catalog(kit), kit[0].name, steps, edit rng, options)
}

pub fn bill(model: Model) -> Text {
  model.parts_list.map(line => "{line.count} {line.name}").join(", ")
}

pub fn body_count(model: Model) -> Int { model.placements.count(one => not one.is_cap) }

pub data Bench { growth: Growth, rng: Rng }

pub fn Bench.new(kit: [Part], seed: Int, options: Options = Options {}) -> Bench {
  var rng = random.new(seed)
  growth = Growth(Catalog(kit), kit[0].name, edit rng, options)
  Bench { growth, rng }
}

pub fn Bench.model(self) -> Model { @growth.model() }
pub fn Bench.step(edit self) -> Bool { @growth.step(edit @rng) }

// A refusal is passed on, once it's seen to have changed nothing.
pub fn Bench.attach(
  edit self,
  name: Str,
  placement: Int,
  socket: Size,
  own_socket: Int? = none,
  turn: Turn? = none,
) {
  before = @model()
  at = @growth.attach(
    SocketId { placement, socket },
    name,
    edit @rng,
    own_socket,
    turn,
  ) catch reason {
    expect @model() == before
    fail reason
  }

  expect at == body_count(before)
}

// Attaches parts in a line, each by its socket 0 to socket 1 of the last body, which is at position
// `last`. This copies no model, so it suits long lines.
pub fn Bench.lay(edit self, name: Str, last: Int, count: Size) {
  for placement in last..last + count {
    @growth.attach(SocketId { placement, socket: 1 }, name, edit @rng, own_socket: 0)
  }
}

pub fn Bench.remove(edit self, position: Int) -> List<Int> {
  before = @model()
  @growth.remove(position, edit @rng) catch reason {
    expect @model() == before
    fail reason
  }
}

// Changes the cap on a socket.
pub fn Bench.put(edit self, name: Str, placement: Int, socket: Size) {
  before = @model()
  @growth.change_cap(SocketId { placement, socket }, name, edit @rng) catch reason {
    expect @model() == before
    fail reason
  }
}

pub fn Bench.bill(self) -> Text { bill(@model()) }

pub fn Bench.bodies(self) -> List<Cell> {
  @model().placements.filter(one => not one.is_cap).map(one => one.pose.offset)
}

pub fn Bench.caps(self) -> List<Cell> {
  @model().placements.filter(one => one.is_cap).map(one => one.pose.offset).sorted()
}

pub fn Bench.connects(self, a: (Int, Size), b: (Int, Size)) -> Bool {
  @model().connections.has(Connection {
    earlier: SocketId { placement: a.0, socket: a.1 },
    later: SocketId { placement: b.0, socket: b.1 },
  })
}

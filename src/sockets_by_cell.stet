// Finds the sockets that are on a cell without looking at them all.

import ./grid { Cell }
import ./parts { Socket }

// A part, a site and a model each have their own kind of `Id` for a socket.
pub type SocketsByCell<Id: Plain + Equal> { ids: Map<Cell, List<Id>> }
  claim every _, filed in @ids { filed.all_distinct(id => id) }

pub fn SocketsByCell.new() -> SocketsByCell<Id> { SocketsByCell { ids: Map() } }

pub spec fn SocketsByCell.has(self, cell: Cell, id: Id) -> Bool {
  @ids.get(cell) is some(filed) and filed.has(id)
}

// `id_of` takes a position in `sockets`.
pub fn SocketsByCell.file(edit self, sockets: [Socket], id_of: pure fn(Size) -> Id) {
  claim every at, socket in sockets { @has(socket.cell, id_of(at)) }
  claim every cell: Cell {
    every id: Id {
      if (old self).has(cell, id) { @has(cell, id) }
    }
  }

  for at, socket in sockets { @ids.get_or_insert(socket.cell, []).push_unique(id_of(at)) }
}

// Returns the ids in the order that they were filed.
pub fn SocketsByCell.on(self, cell: Cell) -> [Id] {
  claim every id: Id { result.has(id) == @has(cell, id) }
  claim result.all_distinct(id => id)

  filed = @ids.get(cell) else return []
  filed
}

// The sockets that are waiting for their turn to be extended.

import random
import ./sites { SiteSocket }

// Which socket is extended next. The oldest first makes a compact model, and the newest first makes
// long runs.
pub type Order = at_random | oldest_first | newest_first

pub type Frontier {
  pub readonly order: Order,
  waiting: Deque<SiteSocket>,
  set_aside: List<SiteSocket>,
  has_changed: Bool,
}

pub spec fn Frontier.has(self, id: SiteSocket) -> Bool {
  @waiting.items().has(id) or @set_aside.has(id)
}

// How many more sockets would be tried if nothing fitted at any of them.
pub spec fn Frontier.turns_left(self) -> Int {
  @waiting.size + @retries() * (@waiting.size + @set_aside.size)
}

// How many more turns a socket would get if it were set aside now.
pub spec fn Frontier.retries(self) -> Int {
  if @has_changed { 1 } else { 0 }
}

pub fn Frontier.new(order: Order) -> Frontier {
  claim every id: SiteSocket { not result.has(id) }

  Frontier { order, waiting: Deque(), set_aside: [], has_changed: false }
}

// Adds the sockets of the body that has this id.
pub fn Frontier.add(edit self, owner: Int, socket_count: Size) {
  claim every id: SiteSocket {
    @has(id) == ((old self).has(id) or (id.owner == owner and id.socket < socket_count))
  }

  for socket in 0..socket_count { @waiting.push_back(SiteSocket { owner, socket }) }
  @has_changed = true
}

// Makes the sockets that were set aside due another turn, as adding a body does.
pub fn Frontier.note_change(edit self) {
  claim every id: SiteSocket { @has(id) == (old self).has(id) }

  @has_changed = true
}

// Keeps a socket where nothing fits for now. A change elsewhere may free a cap, or its space, so
// the socket gets another turn once no others are waiting.
pub fn Frontier.try_later(edit self, id: SiteSocket) {
  claim every other: SiteSocket { @has(other) == (other == id or (old self).has(other)) }
  claim @turns_left() == (old self).turns_left() + (old self).retries()

  @set_aside.push(id)
}

// Returns none once every socket has been tried since the model last changed.
pub fn Frontier.next(edit self, edit rng: random.Rng) -> SiteSocket? {
  claim every id: SiteSocket { (old self).has(id) == (@has(id) or result == id) }
  claim result is none or @turns_left() + @retries() < (old self).turns_left()

  if @waiting.is_empty() and @has_changed {
    @waiting = Deque.of(@set_aside.sorted())
    @set_aside.clear()
    @has_changed = false
  }

  prove every id: SiteSocket { @has(id) == (old self).has(id) }
  match @order {
    :oldest_first => @waiting.pop_front()
    :newest_first => @waiting.pop_back()
    :at_random => {
      last = try @waiting.pop_back()
      at = rng.below(@waiting.size + 1)
      if at == @waiting.size { last } else { replace(edit @waiting[at], last) }
    }
  }
}

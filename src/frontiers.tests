fn socket(owner: Int, socket: Size) -> SiteSocket { SiteSocket { owner, socket } }

// Takes sockets until there are none, as when nothing fits anywhere.
fn Frontier.refuse_all(edit self) -> List<SiteSocket> {
  var rng = random.new(0), tried = List<SiteSocket>()
  while @next(edit rng) is some(id) {
    tried.push(id)
    @try_later(id)
  }

  tried
}

test "a socket that was refused waits for all the others, and for the model to grow" {
  var frontier = Frontier(each(Order.all))
  frontier.add(0, 2)
  refused = [socket(0, 0), socket(0, 1)]
  expect Set.of(frontier.refuse_all()) == Set.of(refused)
  expect frontier.refuse_all().is_empty()

  frontier.add(1, 2)
  tried = frontier.refuse_all()
  expect tried[..2].sorted() == [socket(1, 0), socket(1, 1)]
    and Set.of(tried[2..]).has_all(Set.of(refused))
  expect frontier.refuse_all().is_empty()
}

type SocketCount = Int where 0 <= it <= 3

// Each outcome is the number of sockets on the body that a turn adds, or none if nothing fits.
test "each turn goes to the oldest or the newest of the sockets that are due one" (
  order: Order,
  outcomes: List<SocketCount?>,
) {
  var rng = random.new(0), frontier = Frontier(order)
  frontier.add(0, 3)
  var due = List.filled_by(3, at => socket(0, at)), refused = List<SiteSocket>()
  for turn, outcome in outcomes {
    id = frontier.next(edit rng) else break
    if due.is_empty() { swap(edit due, edit refused) }
    expect match order {
      :at_random => due.has(id)
      :oldest_first => id == due.min()
      :newest_first => id == due.max()
    }

    due.retain(other => other != id)
    if outcome is some(count) {
      frontier.add(turn + 1, count)
      due.append(List.filled_by(count, at => socket(turn + 1, at)))
    } else {
      frontier.try_later(id)
      refused.push(id)
    }
  }
}

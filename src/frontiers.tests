fn socket(placement: Int, socket: Size) -> SocketId { SocketId { placement, socket } }

// Takes sockets until there are none, as when nothing fits anywhere.
fn Frontier.refuse_all(edit self) -> List<SocketId> {
  var rng = random.new(0), tried = List<SocketId>()
  while @next(edit rng) is some(id) {
    tried.push(id)
    @try_later(id)
  }

  tried
}

test "a socket that was refused waits for all the others, and for the model to grow" {
  var frontier = Frontier(each(Order.all))
  frontier.add(0, 2)
  refused = [socket(0, 0), socket(0, 1)]
  expect Set.of(frontier.refuse_all()) == Set.of(refused)
  expect frontier.refuse_all().is_empty()

  frontier.add(1, 2)
  tried = frontier.refuse_all()
  expect tried[..2].sorted() == [socket(1, 0), socket(1, 1)]
    and Set.of(tried[2..]).has_all(Set.of(refused))
  expect frontier.refuse_all().is_empty()
}

// Mixes steps and edits on random kits, and has the inspector judge each answer.

import random { Rng }
import snapkit { AttachError, ChangeCapError, Options, Order, Part, Placement, RemoveError, Turn }
import ./bench { Bench }
import ./inspector {
  Piece, Port, can_admit, can_close, can_exchange, can_give_way, can_grow, cap_stays, collide,
  expect_finished, has_place, is_joined, is_own_cap, openings, pieces_of, survivors,
  takes_needless_cap, turns, ways_to_join,
}
import ./random_kits { flat_kit, random_kit, roomy_kit, scarce_kit }

data Session { kit: List<Part>, bench: Bench, attached: List<Placement> = [] }

// Returns the bodies and the caps.
fn Session.pieces(self) -> (List<Piece>, List<Piece>) {
  var bodies = pieces_of(@kit, @bench.model())
  caps = bodies.split_off(@bench.bodies().size)
  (bodies, caps)
}

// These caps may only have gone if the model couldn't be finished with them on. Says whether any
// did.
fn Session.has_exchanged(self, due_to_stay: [Piece]) -> Bool {
  (bodies, caps) = @pieces()
  if due_to_stay.all(cap => caps.has(cap)) { return false }
  newest = bodies.size - 1
  expect not (has_place(@kit, bodies[..newest] + due_to_stay, bodies[newest])
    and can_close(@kit, bodies + due_to_stay, avoiding: []))
  expect due_to_stay.all(cap => caps.has(cap) or @kit[cap.part].limit is not none)
  expect not takes_needless_cap(@kit, bodies, due_to_stay, caps)
  true
}

// This and the next three make one call, judge it, and name its outcome.
fn Session.step(edit self) -> Text {
  before = @bench.model()
  (bodies, caps) = @pieces()
  if not @bench.step() {
    expect @bench.model() == before and not can_grow(@kit, bodies, caps)
    return "step false"
  }

  grown = @pieces().0
  expect grown.size == bodies.size + 1 and grown[..bodies.size] == bodies
  unmoved = caps.filter(cap => not collide(cap, grown[bodies.size]))
  if @has_exchanged(unmoved) { "step exchanged" } else { "step" }
}

fn Session.attach(edit self, edit rng: Rng) -> Text {
  before = @bench.model()
  (bodies, caps) = @pieces()
  (at, part) = (rng.below(bodies.size), rng.below(5))
  socket = rng.below(bodies[at].ports.size)
  own: Int? = if rng.chance(0.3) { rng.below(4) } else { none }
  turn: Turn? = if rng.chance(0.2) { turns()[rng.below(24)] } else { none }
  port = bodies[at].ports[socket]
  ways = ways_to_join(@kit, part, port, own, turn)
  @bench.attach(@kit[part].name, at, socket, own, turn) catch reason {
    expect reason
      == if is_joined(port, bodies) {
        AttachError.already_joined
      } else if @kit[part].role == :cap {
        AttachError.only_a_cap
      } else {
        refusal_of(@kit, bodies, caps, ways)
      }

    return "attach {reason.name}"
  }

  (model, grown) = (@bench.model(), @pieces().0)
  expect model.placements[..bodies.size] == before.placements[..bodies.size]
  expect grown.size == bodies.size + 1 and ways.has(grown[bodies.size])
  @attached.push(model.placements[bodies.size])
  unmoved = caps.filter(cap => not collide(cap, grown[bodies.size]))
  if @has_exchanged(unmoved) { "attach exchanged" } else { "attach" }
}

fn refusal_of(kit: [Part], bodies: [Piece], caps: [Piece], ways: [Piece]) -> AttachError {
  expect not ways.any(new => can_admit(kit, bodies, caps, new))
  if ways.is_empty() { return :no_pose }
  clear = ways.filter(new => not bodies.any(body => collide(body, new)))
  if clear.is_empty() { return :blocked }
  is_in_stock = clear.any(new => {
    unmoved = caps.filter(cap => not collide(cap, new))
    has_place(kit, bodies + unmoved, new) or unmoved.any(cap => {
      cap.part == new.part
        and can_give_way(kit, cap, bodies + [new] + unmoved.filter(other => other != cap))
    })
  })

  if is_in_stock { :uncappable } else { :over_quota }
}

fn Session.remove(edit self, edit rng: Rng) -> Text {
  before = @bench.model()
  (bodies, caps) = @pieces()
  at = rng.below(bodies.size)
  order = survivors(bodies, at)
  left = order.map(one => bodies[one])
  held = caps.filter(cap => cap_stays(cap, left))
  gone = @bench.remove(at) catch reason {
    expect reason == if at == 0 { RemoveError.first_part } else { RemoveError.uncappable }
    expect at == 0 or not can_exchange(@kit, left, held, gone: [])
    return "remove {reason.name}"
  }

  expect gone.has(at)
    and gone == List.filled_by(bodies.size, one => one).filter(one => not order.has(one))
  expect @bench.model().placements.filter(one => not one.is_cap)
    == order.map(one => before.placements[one])
  if @has_exchanged(held) { return "remove exchanged" }
  expect @pieces().1.size == held.size + openings(left + held).size
  if order.is_sorted() { "remove" } else { "remove reordered" }
}

fn Session.change_cap(edit self, edit rng: Rng) -> Text {
  before = @bench.model()
  (bodies, caps) = @pieces()
  (at, socket) = busy_socket(bodies, caps, edit rng)
  part = rng.between(2, 5)
  port = bodies[at].ports[socket]
  former = caps.find_where(cap => is_joined(port, [cap])) else {
    expect @bench.put(@kit[part].name, at, socket) fails ChangeCapError.no_cap
    return "change no_cap"
  }

  rest = bodies + caps[..former] + caps[former + 1..]
  fitting = caps_that_fit(@kit, part, port, rest) catch due {
    @bench.put(@kit[part].name, at, socket) catch reason {
      expect reason == due
      return "change {reason.name}"
    }

    panic("a change was accepted, though {due}")
  }

  @bench.put(@kit[part].name, at, socket)
  model = @bench.model()
  unmoved = before.placements.filter(one => one != before.placements[bodies.size + former])
  expect model.placements.size == rest.size + 1 and model.placements[..rest.size] == unmoved
  expect fitting.has(@pieces().1[caps.size - 1])
  if openings(rest).size > 1 { "change closing several" } else { "change" }
}

// Draws a few sockets, and returns the one whose cap is joined to the most, since those are rare.
fn busy_socket(bodies: [Piece], caps: [Piece], edit rng: Rng) -> (Int, Int) {
  drawn = List.filled_by(rng.between(1, 6), _ => {
    at = rng.below(bodies.size)
    (at, rng.below(bodies[at].ports.size))
  })

  drawn.max_by(((at, socket)) => {
    cap = caps.first_where(one => is_joined(bodies[at].ports[socket], [one])) else return 0
    cap.ports.count(port => is_joined(port, bodies))
  }) else panic("at least one is drawn")
}

// Returns the ways for a part to cap a port and finish the model, or else the reason for refusing.
fn caps_that_fit(kit: [Part], part: Int, port: Port, rest: [Piece]) -> List<Piece>
    fails ChangeCapError {
  if kit[part].role == :body or kit[part].weight == 0 { fail :not_a_cap }
  var ways = ways_to_join(kit, part, port).filter(new => is_own_cap(new, port, others: []))
  if ways.is_empty() { fail :no_pose }
  ways.retain(new => not rest.any(other => collide(new, other)))
  if ways.is_empty() { fail :blocked }
  if not has_place(kit, rest, ways[0]) { fail :over_quota }
  ways.retain(new => openings(rest + [new]).is_empty())
  if ways.is_empty() { fail :leaves_opening }
  ways
}

// Returns each call's outcome. After each step, attach or removal, it tries `changes` changes of
// cap.
fn judge_session(seed: Int, changes: Size = 0) -> List<Text> {
  var rng = random.new(seed)
  (kit, max_dead_ends) = match rng.below(4) {
    0 => (
      random_kit(edit rng, cap_sockets: 3).map(part => Part { ..part, limit: rng.between(1, 3) }),
      1_000_000,
    )
    1 => (scarce_kit(edit rng), 1_000_000)
    2 => (flat_kit(edit rng), 1_000_000)
    else => (roomy_kit(edit rng), 0)
  }

  options = Options { order: Order.all[rng.below(3)], max_dead_ends }
  bench = Bench(kit, seed, options) catch _ { return [] }
  var session = Session { kit, bench }, outcomes = List<Text>()
  for _ in 0..30 {
    outcomes.push(match rng.below(10) {
      0..=3 => session.step()
      4..=7 => session.attach(edit rng)
      else => session.remove(edit rng)
    })

    expect_finished(kit, session.bench.model(), session.attached)
    for _ in 0..changes {
      outcomes.push(session.change_cap(edit rng))
      expect_finished(kit, session.bench.model(), session.attached)
    }
  }

  outcomes
}

test "steps and edits mix freely, and each is accepted or refused as trying everything says" {
  set_time_limit(120s)
  var outcomes = Set<Text>()
  for seed in 0..100 { outcomes.extend(judge_session(seed)) }
  expect outcomes.keys().sorted() == [
    "attach",
    "attach already_joined",
    "attach blocked",
    "attach exchanged",
    "attach no_pose",
    "attach only_a_cap",
    "attach over_quota",
    "attach uncappable",
    "remove",
    "remove exchanged",
    "remove first_part",
    "remove reordered",
    "remove uncappable",
    "step",
    "step exchanged",
    "step false",
  ]
}

test "the inspector agrees with each step, attach and removal on a generated kit" (seed: Int) {
  set_time_limit(120s)
  _ = judge_session(seed)
}

test "changes of cap mix with the rest, and each is accepted or refused as trying everything says" {
  set_time_limit(120s)
  var outcomes = Set<Text>()
  for seed in 0..100 { outcomes.extend(judge_session(seed, changes: 2)) }
  expect outcomes.keys().filter(outcome => outcome.starts_with("change")).sorted() == [
    "change",
    "change blocked",
    "change closing several",
    "change leaves_opening",
    "change no_cap",
    "change no_pose",
    "change not_a_cap",
    "change over_quota",
  ]
}

test "the inspector agrees with each change of cap on a generated kit" (seed: Int) {
  set_time_limit(120s)
  _ = judge_session(seed, changes: 2)
}

# snapkit
Grows branching models, such as space stations, pipe runs and toy-block creatures, from a small kit
of solid parts. You give it parts made of grid boxes, sockets that say what may attach, limits on
each part's count, and random numbers. It returns placements, connections and a parts list.

A part is only accepted together with a cap for each opening that it leaves, so you can stop at any
step and have a finished model. Between steps you can attach parts, remove them and change caps by hand.

## Start
Add it with `stet add PATH/TO/THIS/FOLDER local/snapkit`.

```stet
import random
import local/snapkit { Catalog, Cell, Cuboid, Part, Socket, grow }

fn main() {
  middle = Cell(0, 0, 0)
  tee = Part {
    name: "tee",
    solid: [Cuboid(Cell(-1, 0, 0), Cell(1, 0, 0)), Cuboid(middle, Cell(0, 0, 1))],
    sockets: [
      Socket { cell: Cell(-1, 0, 0), facing: :west, kind: "pipe" },
      Socket { cell: Cell(1, 0, 0), facing: :east, kind: "pipe" },
      Socket { cell: Cell(0, 0, 1), facing: :up, kind: "pipe" },
    ],
  }

  plug = Part {
    name: "plug",
    solid: [Cuboid(middle, middle)],
    sockets: [Socket { cell: middle, facing: :down, kind: "pipe" }],
    role: :cap,
    limit: 6,
  }

  // Start from a tee, and add up to 100 more. The plugs run out long before that.
  var rng = random.new(7)
  model = grow(Catalog([tee, plug]), "tee", 100, edit rng)
  for line in model.parts_list { Console.print("{line.count} x {line.name}") }
  for placement in model.placements { Console.print("{placement.name}: {placement.pose}") }
}
```

To stop on a condition of your own, or to watch the model grow, take the steps yourself:

```stet
var growth = snapkit.Growth(Catalog([tee, plug]), "tee", edit rng)
while growth.step(edit rng) {  // This is false once nothing more fits.
  if growth.model().connections.size >= 7 { break }
}
```

The demo has three kits to copy from, in demo/kits.stet. It takes a kit, a number of steps and a seed.

    stet build demo/main.stet -o tmp/demo
    tmp/demo pipes 70 1
    tmp/demo station 45 1 svg > tmp/station.svg
    tmp/demo creature 14 2 svg > tmp/creature.svg

## Describing a kit
On the grid, x is east, y is north and z is up. A `Cuboid` includes both of its corner cells.
`Catalog(parts)` checks the kit, and fails with the name of a part and what's wrong with it.

| A `Part`'s | Says | Default |
|-|-|-|
| `name`, `solid`, `sockets` | What it's called, the boxes that it fills, and where others attach | |
| `clearance` | Boxes that no other part's solid may enter | none |
| `role` | A `:body` extends the model. A `:cap` closes an opening until a later step replaces it. `:body_or_cap` does either | `:body` |
| `limit` | The most that a model may have, caps included | no limit |
| `weight` | How likely it is to be tried first. With 0, growth never chooses it | 1 |
| `stays_upright` | That it only turns about the vertical, and not in all 24 ways | false |

| A `Socket`'s | Says | Default |
|-|-|-|
| `cell`, `facing` | Which outside face of which solid cell it's on | |
| `kind` | Its type, as any word that you like | |
| `accepts` | The kinds that may attach. Two sockets have to accept each other | its own kind |
| `is_required` | That it must never be left open | true |

- **For loops,** make parts larger than their caps, in multiples of one length. Two openings that face
  the same cell can't both be capped, so a kit of one-cell parts and required sockets never closes one.
- **For a floor or walls,** give the first part a huge clearance and a limit of 1, as the demo's
  boiler has. A box takes the same memory whatever its size. Don't repeat that clearance on every
  part, since a step takes time for each clearance that the new part's overlaps.
- **For close sockets,** include a cap that's small enough to leave its neighbors free. Growth never
  chooses one cap for two openings.
- **For another shape,** pass `Options { order: :oldest_first }` last, which grows a compact model, or
  `:newest_first`, which grows long runs.

## Editing by hand
Three edits mix freely with a `Growth`'s steps. A body is named by its position in the current model's
`placements`, and a socket by a `SocketId`, as a connection does. `stet run demo/edits/main.stet` shows
all three.

```stet
at = SocketId { placement: 0, socket: 1 }
growth.change_cap(at, "plug", edit rng)
position = growth.attach(at, "tee", edit rng, own_socket: 2)
gone = growth.remove(position, edit rng) catch reason {
  Console.print("it has to stay: {reason}")
  return
}
```

`attach` adds a part as the last body, under a step's rules, and returns its position. Its weight may
be 0. You may give `own_socket`, which is the part's socket that joins, its `turn`, or both, and the
model then shows exactly those. The poses that remain are tried in a random order.

`remove` takes a body off, with every body that's then no longer linked to the first through joined
bodies, and returns their former positions in rising order.
- The others keep their poses, but **their positions may change**. After the first, each is the earliest
  in the old order that's joined to one already listed.
- A cap goes if it's left joined to no body, or with its required socket open. Others stay, unless an
  exchange is needed. Each opening that's left gets a new cap.
- Growth can use the freed sockets, space and stock, even after a step has returned false.

`change_cap` returns the cap that's joined to a socket to stock, and puts the part that you name there
as a cap, in a pose drawn at random from those that fit. It may be the same part.
- No other cap is moved, exchanged or added to help. So if the old cap also closes another opening, by
  a second socket, the new one has to close that too.
- The new cap is listed last, and the other caps keep their order.
- A later step or edit may replace or exchange it like any other, so **choose caps last** if they're to
  stay.
- Growth can use the freed space and stock, even after a step has returned false.

A refused edit leaves the model as it was. It fails with the first of these that applies, which you can
match or print.

| `AttachError` | Means |
|-|-|
| `no_such_socket` | No body has that socket |
| `already_joined` | It's already joined to a body |
| `unknown_part` | No part has that name |
| `only_a_cap` | The part can only be a cap |
| `no_pose` | No pose joins it as asked, as when the part lacks that socket or the turn would tip it |
| `blocked` | Every such pose clashes with a body, counting clearances |
| `over_quota` | Every pose that doesn't would put the part over its limit |
| `gave_up` | The search for some pose's caps reached `max_dead_ends` |
| `uncappable` | The openings can't be capped |

A `RemoveError` is `no_such_body`, `first_part`, `uncappable` or `gave_up`.

| `ChangeCapError` | Means |
|-|-|
| `no_such_socket` | No body has that socket |
| `no_cap` | No cap is joined to it |
| `unknown_part` | No part has that name |
| `not_a_cap` | The part can only be a body, or its weight is 0 |
| `no_pose` | No pose joins it to that socket as a cap |
| `blocked` | Every such pose clashes with a body or another cap, counting clearances |
| `over_quota` | The part would be over its limit |
| `leaves_opening` | The old cap closes another opening, which every pose that has room would leave open |

An attach or a change of cap costs about what a step does. A removal rebuilds the model, which takes
about 0.7 seconds for 100,000 tees, and needs memory for a second copy.

## When caps are scarce
Where a part's openings take the same caps, and those can't be in each other's way, each opening is as
likely as another to get a scarce one, or to lose it in an exchange. Weights still guide the choice.
Openings whose caps do compete for space choose in the order that they're listed.

If a body or a removal would be refused for want of a cap that's in use elsewhere, that cap is
exchanged for another part that's in stock and has room. One step, attach or removal may exchange any
number of caps, and one that's refused anyway changes none. A cap that closes several openings is
exchanged only if each can have its own new cap. There are two limits:
- A chain of exchanges, where the replacement would itself have to be freed from a third opening, might
  not be found.
- A cap might not be exchanged just to make room for another cap. So a replacement has to fit while the
  other caps stand, apart from those in the body's way.

A cap that closes no opening, as a removal can leave, is only taken if no exchange would do instead.

## Reading a model
- `placements` has the bodies in the order that they were added, or that a removal left them in, and
  then the caps. Each has its `name`, its `part` (a position in the kit) and its `pose`, and its
  `solid`, `clearance` and `sockets` in the model's coordinates.
- `connections` has each joined pair of sockets once. `model.socket(connection.earlier)` looks one up.
- `parts_list` has a count for each part that was used.

## Speed
The demo's station takes about 5 seconds and 370 MB for 100,000 steps. `growth.model()` copies the
whole model, so don't call it at every step of a large one.

- **Colors cost little.** Those are parts that differ only in name, limit and weight. 10,000 steps take
  under a second with a tee and a plug in 100 colors each, and 20,000 take about a second with 2,000
  scarce caps in 16 colors. The colors of a scarce `:body_or_cap` cost more: 10 seconds for 32.
- **Each other shape adds its own time,** since every body is tried at a socket where none fits. With
  100 shapes of body and 100 of cap, 10,000 steps take about 20 seconds.
- **A plate that doesn't fit is soon refused,** if it lacks the room or the stock for its caps. A box of
  424 bricks and plates with just enough tiles takes about a second to its last step. Attaching a 48 by
  48 plate, in the one pose of 2,304 that can be capped, takes half a second.
- **These are still slow,** and REVIEWS.md has their inputs: exchanges among hundreds of caps that each
  close several openings, thousands of bodies that wait their turn for a few caps, a part of thousands
  of boxes that has a clearance, and a long staircase whose clearances reach the sky.

A part's caps are found by a search. If no cap that one opening could take is in the way of a cap that
another could take, it never gives up, however scarce they are. A plate of 20,000 studs that share out
scarce tiles takes a second or two, though the sharing can take time with the square of the openings.
If caps compete for space, it can be slow, and can reach `Options.max_dead_ends` with only a
dozen sockets, even though the caps could be fitted. Choosing among old caps that each close several
openings can cost dead ends too, if their replacements are scarce.

## What's proved, and what's tested
These are proved of every model that `grow` or `Growth.model` returns, for any kit and random numbers,
and after any mix of steps and edits. The claim is `is_finished`, in snapkit.stet.
- Each placement has the name, boxes and sockets of its part in your kit, turned and moved by its pose.
  A pose never bends, stretches or mirrors a part.
- After the first part, a `:cap` is never a body, a `:body` is never a cap, and no cap has a weight of
  0. A part that `stays_upright` is upright.
- No part overlaps another, or stands in another's clearance.
- Two sockets are connected exactly when they face each other and accept each other's kinds. Each such
  pair is listed once.
- Every required socket is connected.
- The model is in one piece: it has a first part, and each other is connected to an earlier one.
- No part is used more often than its limit.
- The parts list has one line for each part that's used, in the kit's order, with its name and count.

These are proved of how a model grows:
- It begins with a body that has the name you gave, unturned and at the origin.
- A `step` that returns true adds just one body, after the others, and leaves those as they were. One
  that returns false leaves the model as it was.
- A step never adds a body of weight 0, and `grow` adds at most `steps` bodies.
- An `attach` that succeeds adds just one body, after the others, and leaves those as they were. It's
  the part that you named, joined to the socket that you named, by the socket and in the turn you gave.
- A `remove` that succeeds takes just the body that you named and those that it cuts off, and returns
  their former positions in rising order. The other bodies keep their poses, and the first is still
  first.
- A `change_cap` that succeeds replaces the cap on the socket that you named with the part that you
  named. Every body and every other cap keeps its pose, and nothing else is added.
- A refused edit leaves the model as it was. `no_such_socket`, `already_joined`, `unknown_part`,
  `only_a_cap`, `no_such_body`, `first_part`, `no_cap` and `not_a_cap` are each given exactly when
  they're the first reason that applies.
- A start fails with `unknown_part` exactly when no part has that name, and with `over_quota` exactly
  when that part's limit is 0.
- The search for new caps never gives up unless caps for two different openings could be in each
  other's way. That isn't proved of a whole call: listing the possible caps is only tested, and choosing
  which old caps to exchange can give up too.
- Checking a kit, starting, stepping, editing and reading the model all come to an end. Nothing says
  how soon, and one call that looks for exchanges can take over a minute (see REVIEWS.md).

A step, an attach or a removal may also change caps anywhere in the model. Which ones stay isn't proved.

The compiler checks that these calls read no clock, file or other source of random numbers.

The proofs don't say that a model starts, that a step finds room or that an edit is accepted. Those,
and which of the possible models you get, are only tested:
- Unless a search reaches `max_dead_ends`, a model starts if each opening can have a cap of its own, and
  grows until no body fits, even by exchanging caps within the two limits above. Caps that aren't in a
  body's way only change if it would otherwise be refused. Random kits are judged by a separate
  cell-by-cell inspector, which also tries every way to add a part and to exchange caps.
- Where caps don't compete for space, a part is capped whenever the stock allows, and exchanges are
  found for caps that close one opening, even with a `max_dead_ends` of 0.
- A pose that's refused early, for want of room or of stock, is one that the full search refuses.
- A cap that closes no opening is only taken if the inspector can't finish the model with it on.
- The inspector also judges random mixes of steps and edits: that an edit is accepted when it can be,
  the other reasons for a refusal, the bodies' order after a removal, which caps stay after an attach
  or a removal, the caps' order after a change, and that growth uses what was freed. An edit's
  `gave_up` is tested by examples.
- Orders are respected, and a seed decides the model.
- Bodies and caps are chosen by their weights, and poses and sockets evenly, as counted over many seeds.
  So is which of a part's openings have its scarce caps.
- A pose that reaches `max_dead_ends` is passed over, and the rest are still tried.
- A kit is refused just if it's faulty, and with the right reason. `uncappable` and `gave_up` are told
  apart.
- These calls don't panic. Arithmetic and indexes are checked as they run.

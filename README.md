# snapkit
This package grows branching models, such as space stations, pipe runs and toy-block creatures, from a
small kit of solid parts. You give it parts made of grid boxes, sockets that say what may attach, limits
on each part's count, and random numbers. It returns placements, connections and a parts list.

A *body* is a part that extends the model, and each *step* adds one. A required socket that no body is
joined to is an *opening*, and a *cap* is a part that closes one. A body is only accepted together with
a cap for each opening that it leaves, so you can stop at any step and have a finished model. Between
steps you can attach parts, remove them and change caps by hand.

## Growing a model
Add the package to your project with `stet add PATH/TO/THIS/FOLDER local/snapkit`. Then describe your
parts. All of the examples use these two, from a file named plumbing.stet beside your main.stet.

```stet
import local/snapkit { Cell, Cuboid, Part, Socket }

const middle = Cell(0, 0, 0)

pub const tee = Part {
  name: "tee",
  solid: [Cuboid(Cell(-1, 0, 0), Cell(1, 0, 0)), Cuboid(middle, Cell(0, 0, 1))],
  sockets: [
    Socket { cell: Cell(-1, 0, 0), facing: :west, kind: "pipe" },
    Socket { cell: Cell(1, 0, 0), facing: :east, kind: "pipe" },
    Socket { cell: Cell(0, 0, 1), facing: :up, kind: "pipe" },
  ],
}

pub const plug = Part {
  name: "plug",
  solid: [Cuboid(middle, middle)],
  sockets: [Socket { cell: middle, facing: :down, kind: "pipe" }],
  role: :cap,
  limit: 6,
}
```

`grow` starts from the part that you name, and takes up to a given number of steps.

```stet
import random
import local/snapkit { Catalog, grow }
import ./plumbing { plug, tee }

fn main() {
  var rng = random.new(7)
  model = grow(Catalog([tee, plug]), "tee", 100, edit rng)
  for line in model.parts_list { Console.print("{line.count} x {line.name}") }
  for placement in model.placements {
    at = placement.pose.offset
    Console.print("{placement.name} at ({at.x}, {at.y}, {at.z})")
  }
}
```

It prints the lines below. Growth ended after three steps, since a fifth tee would need a seventh plug.

```text
4 x tee
6 x plug
tee at (0, 0, 0)
tee at (0, 0, 3)
tee at (-3, 0, 3)
tee at (-3, 0, 0)
plug at (-2, 0, 0)
plug at (2, 0, 0)
plug at (0, 0, 5)
plug at (-3, 0, 5)
plug at (-3, 0, -2)
plug at (-5, 0, 0)
```

To stop on a condition of your own, or to watch the model grow, make a `Growth` and take the steps
yourself. A step returns false once nothing more fits.

```stet
import random
import local/snapkit { Catalog, Growth }
import ./plumbing { plug, tee }

fn main() {
  var rng = random.new(7)
  var growth = Growth(Catalog([tee, plug]), "tee", edit rng)
  while growth.step(edit rng) {
    joints = growth.model().connections.size
    Console.print("{joints} connections")
    if joints >= 7 { break }
  }
}
```

```text
5 connections
7 connections
```

The demo has three larger kits to copy from, in demo/kits.stet. It takes a kit, a number of steps and a
seed, and can draw the model. Run these commands in this package's folder.

    stet build demo/main.stet -o tmp/demo
    tmp/demo pipes 70 1
    tmp/demo station 45 1 svg > tmp/station.svg
    tmp/demo creature 14 2 svg > tmp/creature.svg

## Reading a model
- `placements` has the bodies in the order that they were added, or that a removal left them in, and
  then the caps. Each has its `name`, its `part` (a position in the kit) and its `pose`, and its
  `solid`, `clearance` and `sockets` in the model's coordinates.
- `connections` has each joined pair of sockets once. `model.socket(connection.earlier)` looks one up.
- `parts_list` has a count for each part that was used.

## Describing a kit
On the grid, x is east, y is north and z is up. A `Cuboid` includes both of its corner cells.
`Catalog(parts)` checks the kit. If a part is faulty, it fails with that part's name and what's wrong.

| A `Part`'s | Says | Default |
|-|-|-|
| `name`, `solid`, `sockets` | What it's called, the boxes that it fills, and where others attach | |
| `clearance` | Boxes that no other part's solid may enter, though its clearance may | none |
| `role` | A `:body` extends the model. A `:cap` closes an opening until a later step replaces it. `:body_or_cap` does either | `:body` |
| `limit` | The most that a model may have, caps included | no limit |
| `weight` | How likely it is to be tried first. With 0, growth never chooses it | 1 |
| `stays_upright` | That it only turns about the vertical, and not in all 24 ways | false |

| A `Socket`'s | Says | Default |
|-|-|-|
| `cell`, `facing` | Which outside face of which solid cell it's on | |
| `kind` | Its type, as any word that you like | |
| `accepts` | The kinds that may attach. Two sockets have to accept each other | its own kind |
| `is_required` | That it must never be left open | true |

- To get loops, make parts larger than their caps, in multiples of one length. Two openings that face
  the same cell can't both be capped, so a kit of one-cell parts and required sockets never closes one.
- To get a floor or walls, give the first part a huge clearance and a limit of 1, as the demo's boiler
  has. A box takes the same memory whatever its size. Don't repeat that clearance on every part, since
  a step takes time for each clearance that the new part's overlaps.
- Where sockets are close together, include a cap that's small enough to leave its neighbors free.
  Growth never chooses one cap for two openings.

`grow` and `Growth` both take `Options` as a last argument.
- `order` says which open socket grows next. The default is `:at_random`, while `:oldest_first` grows a
  compact model, and `:newest_first` grows long runs.
- `max_dead_ends` says how often a search for caps may backtrack, and is 1,000 by default. A pose whose
  search gives up is passed over. If that happens to the first part, the call fails with `gave_up`.

## Editing by hand
Three edits mix freely with a `Growth`'s steps. You name a body by its position in the current model's
`placements`, and a socket by a `SocketId`, as a connection does. This example uses all three, and
`stet run demo/edits/main.stet` shows them on a space station.

```stet
import random
import local/snapkit { Catalog, Growth, Part, SocketId }
import ./plumbing { plug, tee }

fn main() {
  var rng = random.new(7)
  lamp = Part { ..plug, name: "lamp", limit: 1 }
  var growth = Growth(Catalog([tee, plug, lamp]), "tee", edit rng)
  east = SocketId { placement: 0, socket: 1 }

  position = growth.attach(east, "tee", edit rng, own_socket: 2)
  Console.print("attached body {position}")
  _ = growth.attach(east, "tee", edit rng) catch reason { Console.print("refused: {reason}") }

  gone = growth.remove(position, edit rng)
  Console.print("removed bodies {gone}")

  // The one lamp may have landed on any socket, so plugs go on first.
  for socket in 0..3 { growth.change_cap(SocketId { placement: 0, socket }, "plug", edit rng) }
  growth.change_cap(east, "lamp", edit rng)
  for line in growth.model().parts_list { Console.print("{line.count} x {line.name}") }
}
```

```text
attached body 1
refused: the socket is already joined to a body
removed bodies [1]
1 x tee
2 x plug
1 x lamp
```

`attach` adds a part as the last body, under a step's rules, and returns its position. Its weight may
be 0. You may give `own_socket`, which is the part's socket that joins, its `turn`, or both, and the
model then shows exactly those. The poses that remain are tried in a random order.

`remove` takes a body off, with every body that's then no longer linked to the first through joined
bodies, and returns their former positions in rising order.
- The others keep their poses, but **their positions may change**. After the first, each is the earliest
  in the old order that's joined to one already listed.
- A cap goes if it's left joined to no body, or with its required socket open. Others stay, unless an
  exchange is needed. Each opening that's left gets a new cap.
- Growth can use the freed sockets, space and stock, even after a step has returned false.

`change_cap` returns the cap that's joined to a socket to stock, and puts the part that you name there
as a cap, in a pose drawn at random from those that fit. It may be the same part.
- No other cap is moved, exchanged or added to help. So if the old cap also closes another opening, by
  a second socket, the new one has to close that too.
- The new cap is listed last, and the other caps keep their order.
- A later step or edit may replace or exchange it like any other, so **choose caps last** if they're to
  stay.
- Growth can use the freed space and stock, even after a step has returned false.

A refused edit leaves the model as it was. It fails with the first of these that applies, which you can
match or print.

| `AttachError` | Means |
|-|-|
| `no_such_socket` | No body has that socket |
| `already_joined` | It's already joined to a body |
| `unknown_part` | No part has that name |
| `only_a_cap` | The part can only be a cap |
| `no_pose` | No pose joins it as asked, as when the part lacks that socket or the turn would tip it |
| `blocked` | Every such pose clashes with a body, counting clearances |
| `over_quota` | Every pose that doesn't would put the part over its limit |
| `gave_up` | The search for some pose's caps reached `max_dead_ends` |
| `uncappable` | The openings can't be capped |

| `RemoveError` | Means |
|-|-|
| `no_such_body` | There's no body at that position |
| `first_part` | The first part can't be removed |
| `gave_up` | The search for caps reached `max_dead_ends` |
| `uncappable` | The openings that it would leave can't be capped |

| `ChangeCapError` | Means |
|-|-|
| `no_such_socket` | No body has that socket |
| `no_cap` | No cap is joined to it |
| `unknown_part` | No part has that name |
| `not_a_cap` | The part can only be a body, or its weight is 0 |
| `no_pose` | No pose joins it to that socket as a cap |
| `blocked` | Every such pose clashes with a body or another cap, counting clearances |
| `over_quota` | The part would be over its limit |
| `leaves_opening` | The old cap closes another opening, which every pose that has room would leave open |

## What's proved, and what's tested
These are proved of every model that `grow` or `Growth.model` returns, for any kit and random numbers,
and after any mix of steps and edits. The claim is `is_finished`, in snapkit.stet.
- Each placement has the name, boxes and sockets of its part in your kit, turned and moved by its pose.
  A pose never bends, stretches or mirrors a part.
- After the first part, a `:cap` is never a body, a `:body` is never a cap, and no cap has a weight of
  0. A part that `stays_upright` is upright.
- No part overlaps another, or stands in another's clearance.
- Two sockets are connected exactly when they face each other and accept each other's kinds. Each such
  pair is listed once.
- Every required socket is connected.
- The model is in one piece: it has a first part, and each other is connected to an earlier one.
- No part is used more often than its limit.
- The parts list has one line for each part that's used, in the kit's order, with its name and count.

These are proved of how a model grows:
- It begins with a body that has the name you gave, unturned and at the origin.
- A `step` that returns true adds just one body, after the others, and leaves those as they were. One
  that returns false leaves the model as it was.
- A step never adds a body of weight 0, and `grow` adds at most `steps` bodies.
- An `attach` that succeeds adds just one body, after the others, and leaves those as they were. It's
  the part that you named, joined to the socket that you named, by the socket and in the turn you gave.
- A `remove` that succeeds takes just the body that you named and those that it cuts off, and returns
  their former positions in rising order. The other bodies keep their poses, and the first is still
  first.
- A `change_cap` that succeeds replaces the cap on the socket that you named with the part that you
  named. Every body and every other cap keeps its pose, and nothing else is added.
- A refused edit leaves the model as it was. `no_such_socket`, `already_joined`, `unknown_part`,
  `only_a_cap`, `no_such_body`, `first_part`, `no_cap` and `not_a_cap` are each given exactly when
  they're the first reason that applies.
- A start fails with `unknown_part` exactly when no part has that name, and with `over_quota` exactly
  when that part's limit is 0.
- The search for new caps never gives up unless caps for two different openings could be in each
  other's way. That isn't proved of a whole call: listing the possible caps is only tested, and choosing
  which old caps to exchange can give up too.
- Checking a kit, starting, stepping, editing and reading the model all come to an end. Nothing says
  how soon, and one call that looks for exchanges can take over a minute, as "Speed" says below.

A step, an attach or a removal may also change caps anywhere in the model. Which ones stay isn't proved.

The compiler checks that these calls read no clock, file or other source of random numbers.

The proofs don't say that a model starts, that a step finds room or that an edit is accepted. Those,
and which of the possible models you get, are only tested:
- Unless a search reaches `max_dead_ends`, a model starts if each opening can have a cap of its own, and
  grows until no body fits, even by exchanging caps within the two limits given below. Caps that aren't in a
  body's way only change if it would otherwise be refused. Random kits are judged by a separate
  cell-by-cell inspector, which also tries every way to add a part and to exchange caps.
- Where caps don't compete for space, a part is capped whenever the stock allows, and exchanges are
  found for caps that close one opening, even with a `max_dead_ends` of 0.
- A pose that's refused early, for want of room or of stock, is one that the full search refuses.
- A cap that closes no opening is only taken if the inspector can't finish the model with it on, as
  long as the search to spare it doesn't give up.
- The inspector also judges random mixes of steps and edits: that an edit is accepted when it can be,
  the other reasons for a refusal, the bodies' order after a removal, which caps stay after an attach
  or a removal, the caps' order after a change, and that growth uses what was freed. An edit's
  `gave_up` is tested by examples.
- Orders are respected, and a seed decides the model.
- Bodies and caps are chosen by their weights, and poses and sockets evenly, as counted over many seeds.
  The same counts show that like openings have the same chance of a scarce cap.
- A pose that reaches `max_dead_ends` is passed over, and the rest are still tried.
- A kit is refused just if it's faulty, and with the right reason. `uncappable` and `gave_up` are told
  apart.
- These calls don't panic. Arithmetic and indexes are checked as they run.

## Speed
These times are from one fast machine, and another may take several times as long.

- The demo's station takes about 3 seconds and 370 MB for 100,000 steps.
- `growth.model()` copies the whole model, so don't call it at every step of a large one.
- An attach or a change of cap costs about what a step does. A removal rebuilds the model, which takes
  about 0.7 seconds for 100,000 tees, and needs memory for a second copy.
- *Colors*, which are parts that differ only in name, limit and weight, cost little. With 2,000 scarce
  caps in 16 colors, 20,000 steps take under a second.
- A plate that lacks the room or the stock for its caps is soon refused. A box of 424 bricks and plates
  with just enough tiles takes under a second to its last step.

These are still slow:
- A removal that exchanges 50,000 caps takes about 100 seconds, or 30 to 50 on that machine.
- An attach that's refused after trying to exchange 200 caps that each close two openings takes 30 seconds.
- Among 20,000 such caps, 100 attaches that each exchange one take 40 seconds.
- Attaching a plate of 20,000 studs that needs all of another plate's tiles takes 5 seconds.
- Growing 4,096 posts that wait their turn for one cap takes 8 seconds with `:oldest_first`.
- With a scarce `:body_or_cap` in 32 colors, 20,000 steps take 4 seconds.
- With 100 different shapes of body and 100 of cap, 10,000 steps take 3 seconds.
- With a part of 7,000 boxes that also has a clearance, 1,000 steps take 2 minutes.
- With a floor as every part's clearance, 8,000 steps take 5 seconds.
- A staircase whose clearances reach the sky takes 13 seconds for 100,000 steps.

## The fine points of caps
You only need this section if your caps have small limits, or can get in each other's way.

A part's caps are found by a search. If no cap that one opening could take is in the way of a cap that
another could take, it never gives up, however scarce they are, though sharing them out can take time
with the square of the openings. If caps do compete for space, it can be slow, and can reach
`max_dead_ends` with only a dozen sockets, even though the caps could be fitted.

Where a part's openings take the same caps, and those can't be in each other's way, each opening is as
likely as another to get a scarce one, or to lose it in an exchange. Weights still guide the choice.
Openings whose caps do compete for space choose in the order that they're listed.

If a body in some pose, or a removal, would be refused for want of a cap that's in use elsewhere, that
cap is *exchanged* for another part that's in stock and has room. One step, attach or removal may
exchange any number of caps, and one that's refused anyway changes none. A cap that closes several
openings is exchanged only if each can have its own new cap, and choosing among such caps can reach
`max_dead_ends` if their replacements are scarce. Exchanges have two limits:
- A chain of exchanges, where the replacement would itself have to be freed from a third opening, might
  not be found.
- A cap might not be exchanged just to make room for another cap. So a replacement has to fit while the
  other caps stand, apart from those in the body's way.

A removal can leave a cap *idle*, which means that it closes no opening. An idle cap is only taken for
use elsewhere if no exchange would do instead, and nothing then replaces it. That's judged for each pose
by itself, and a cap that closes an opening is exchanged first. But the search for a way to spare an
idle cap may give up, where caps compete for space or among caps that close several openings, and the
idle cap is then taken.

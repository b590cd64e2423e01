# Reviews

## 2027-01-08, of 6db7140
Five bugs, all in the exchange of scarce caps. Four are slowness, and one takes off a cap that should
stay. I saw no panic, no unfinished model and no fault in `change_cap`.

I tried these, through callers built with `stet build`:
- About 19,000 sessions of steps and edits, judged by the inspector, on new flat kits whose scarce caps
  have up to four sockets. It agreed with every answer.
- About 11,000 random kits with larger limits, for panics and slow calls.
- Extreme positions, empty and odd names, a cap as the first part, and how evenly poses are drawn.
- Changes of cap on 2,000 and 100,000 bodies, with vast clearances. They cost about the same.
- The README's first example from another project, both demos, and the gaps that the documents name.

### Parts
Bugs 2 to 5 use these. Weights are 1, there's no limit, and sockets are required, unless it says
otherwise. Times are for seed 0.
- A *room* is an upright body that fills (-1, -1, -1) to (1, 1, 1). Its sockets are of kind "pipe", in
  the middle of its faces. Socket 0 faces west and 1 east, and both accept "pipe" and "plug".
- `n` is a room with a north socket too, and `s` with a south one. Those accept "rung" and "plug".
- A `yoke` fills (1, -3, 0) to (1, 3, 0). Each end has a socket like a room's east one, y = -3 first.
- A cap is one cell, with a socket facing down, of its own name's kind, that accepts "pipe".
- A `rung` is a cap from (0, 0, 0) to (0, 0, 2), with a second socket on top that isn't required.
- A *ladder of N* starts from the yoke. Attach a line of N `n` at socket 0.0, and then N `s` at 0.1,
  each by its own socket 0. Give the rung a weight of 4,000,000,000, and there are N rungs, each joined
  to both rails, and 2 plugs.

### Bugs, worst first
1. **Scarce caps in several colors make growth take minutes.** Take case 8 of the ticket on small stocks
   (`git show 176b9bb:TICKET.md`): tee, pipe, 2,000 bungs and covers, for 20,000 steps, from seed 1. List
   the bung under K names, each with a limit of 2,000 / K, and the cover under K names. The shapes and
   the stock are the same, and no cap closes two openings, so it should still take seconds.

   | K | 1 | 2 | 4 | 8 | 16 |
   |-|-|-|-|-|-|
   | 2,000 bungs in all | 0.9 s | 2.1 s | 6.6 s | 30 s | **227 s** |
   | 2,000,000 | 0.7 s | 0.8 s | 0.9 s | 1.4 s | 1.6 s |

2. **One refused attach can take over a minute on 400 bodies.** Build a ladder of 200, with a limit of
   200 rungs and 5 plugs. At socket 400.1 attach, by its socket 0, a room with further sockets up and
   down that accept only "rung". Freeing two rungs takes 4 plugs and 3 are left, so it should be refused
   at once. It said `uncappable` after **88 s**. With 6 plugs it's accepted in 0.01 s.
   - Ladders of 50 and 100 took 1.5 s and 11 s, so twice the size takes eight times as long.
   - A `step` on the ladder of 100, with the other bodies at their limits, took 40 s to return false.
   - README.md says that such caps "can cost dead ends", but `max_dead_ends` doesn't bound the wait. At
     0, with a ladder of 2,000, 3 plugs and only the up socket, one refusal took 103 s.

3. **An accepted attach takes longer the larger the model.** Build a ladder of 20,000, with a limit of
   20,000 rungs and none on plugs. From the last body, attach a line of 100 rooms whose up socket accepts
   only "rung". Each exchanges one rung for two plugs, and any rung will do, so the model's size shouldn't
   matter. The 100 took **55 s**, against 13 s on a ladder of 4,000 and 3 s on one of 1,000. Without the
   `s` rail, they take 0.04 s on 20,000.

4. **A removal that exchanges many caps takes time with the square of the model.** Give the rung's top
   socket the kind "tip". Let the south socket of `s` accept "tip" and "grey", and give it an up socket
   that accepts "grey" and "red". The north socket of `n` accepts only "rung". Grey has a limit of N and a
   weight of 4,000,000,000. Build a ladder of N, and remove body 1. The ticket on edits allows time in
   proportion to the model, and README.md gives 0.7 s for 100,000 bodies. The answer was right, but took
   0.2 s for N = 2,500, 1.9 s for 10,000 and **52 s** for 50,000. README.md warns of a square only for
   one part's openings.

5. **A cap that closes no opening is taken off though it isn't needed.** Make neither of the rung's
   sockets required, nor the south socket of `s`. That socket and the north one of `n` accept only
   "rung". The caps are, in this order, rung (limit 2, weight 1), plug, red (limit 1) and blue (limit 1).
   Build a ladder of 2 and remove body 1, which leaves two rungs that close no opening. At socket 2.1
   attach, by its socket 0, a room whose other sockets are east (accepts just "red" and "blue"), down
   ("red" and "rung") and up ("rung").

   Blue, red and one rung will cap it. By NOTES.md, such a cap stays until an edit "would be refused for
   want of it", so one old rung should stay. **Both went**, for every seed from 0 to 199. For 52 seeds,
   such as 4, the second wasn't even used, and the model has one rung. With blue listed before red in the
   kit, one stays for every seed.

### For the owner to decide
These behave as README.md or NOTES.md says, but could hurt a user. Counts are for seeds 0 to 199.
- **An attach can't always be undone.** Attach a pipe in the place of a rung that closes two openings.
  If one of them takes no other cap, removing the pipe is `uncappable`, though the rung would fit again.
- **A cap that closes two openings can't be changed for a plug,** even where plugs are unlimited. That's
  `leaves_opening`, the open question in NOTES.md. At the end with its spare socket, even the same part
  is refused, as `no_pose`, if its two sockets are of different kinds.
- **A chosen cap can't be kept.** A docking port put on the demo hub's west door was gone within ten
  steps for 147 seeds.
- **Whether an attach is accepted can depend on caps that were drawn by chance.** Where a neighbor had
  drawn a mast and a plug would have left room, an attach was `uncappable` for 97 seeds, with no limit
  on any part. Another, which needed a chain of two exchanges, was for 52. The reason doesn't say which
  cap to change.
- **A small part can fail to start.** One with 14 sockets, three of whose caps compete for space, gave
  `gave_up` for 109 seeds and started for the rest.
- **Two slow cases that README.md names.** A floor on every tee took 18 s for 8,000 steps. Attaching a
  plate of 20,164 studs that needs all of another plate's tiles took 23 s.

## 2027-01-08, of 55a8850
This one looked away from the exchange of caps. It found five bugs, all of them minutes of work where
seconds would do, and none needs an exchange. I saw no wrong answer and no panic.

I tried these, through callers built with `stet build`:
- About 3,100 random kits in three dimensions, each with 25 steps and edits, and then grown to the end.
  Once a step had returned false, none of 540,000 attaches was accepted. Earlier refusals never changed
  an attach's answer, and nor did moving the parts' boxes to the edge of the allowed range.
- The demo's three kits, for 100,000 steps in each order, and the removal of each body from 600 of their
  models. All 48,000 removals were accepted. The station takes 5 to 7 s here, and not README.md's 3, but
  it took as long before the last three tickets.
- Toy bricks, parts with thousands of boxes, kits of hundreds of parts, and odd arguments to the demo.

### Parts
Weights are 1, there's no limit, and sockets are required, unless it says otherwise. Times are for
seed 0 and the default options, and each model starts from the first part named.
- A *base of N* is an upright body with a limit of 1, that fills (0, 0, 0) to (N - 1, N - 1, 0). Each cell
  has a socket facing up, of kind "stud", that accepts "tube". They're listed by x and then by y.
- A *plate* is the same with no limit, and then a socket facing down from each cell, of kind "tube", that
  accepts "stud" and isn't required. A *brick* is a plate that's three cells high.
- A `tile` is an upright cap of one cell, with a socket facing down, of kind "tube", that accepts "stud".
- A `plug` is a cap of one cell, with a socket facing down, of kind "pipe".

### Bugs, worst first
1. **A plate that can't be capped holds up one step for minutes, even on a model of one body.** Take a
   base of 16, a plate of 16 and a tile. Give the base a ceiling: a clearance from (-999, -999, 2) to
   (999, 999, 999). No tile has room on top of a plate, so the first step should return false within
   seconds. It took **83 s**. On a base of 32, I stopped it after **300 s**.
   - Running out of tiles does the same. With no ceiling, a base of 12 and 200 tiles, it took 57 s.
   - So does an ordinary box of bricks: a base of 32, 200 bricks of 2 by 4, 200 of 2 by 2, 20 plates of
     6 by 12, 4 of 16 by 16, and 1,024 tiles. Its 405 steps took 12 s, and the one that returned false took
     **59 s**. With no limit on tiles, all of the growth takes 0.08 s.
   - An attach that's accepted can be as slow. With a base of 48, a plate of 48 and 2,304 tiles, attaching
     the plate at socket 0.0 took **57 s**. With `own_socket: 2304`, it takes 0.08 s.

2. **Growth takes time with the square of the model, or worse, when a few caps are used over and over.**
   Take a base of 64 whose studs aren't required, and these parts.
   - A `post` is an upright body that fills (0, 0, 0) to (0, 0, 2). It has a tile's socket, and one on top
     of kind "top" that accepts "lamp" and "knob".
   - A `lamp` is an upright body of one cell, and a `knob` is a cap of one cell with a limit of 1. Each has
     a socket facing down, of its own name's kind, that accepts "top".

   Growth ends with 4,096 posts and 4,096 lamps, whatever the order, and `:newest_first` gets there in
   0.14 s. The other orders should take seconds too, as they take 0.2 s with no limit on knobs. But
   `:oldest_first` took **92 s**, and the default order 14 s. On a base of 96 the default took **112 s**,
   and `:oldest_first` took 66 s even with 10 knobs.

3. **A kit of many parts takes time with its bodies times its caps, though nothing has a limit.** A tee
   is a body that fills (-1, -1, -1) to (1, 1, 1), with "pipe" sockets in the middle of its east, west and
   north faces. List it under K names, and the plug under K names, as for colors, and take 10,000 steps.
   The shapes are the same, so it should still take seconds.

   | K | 1 | 50 | 100 | 200 |
   |-|-|-|-|-|
   | Time | 0.26 s | 20 s | **82 s** | stopped after **300 s** |

4. **One small clearance makes a part that's given cell by cell 180 times as slow.** A ball has a box for
   each of the 7,153 cells within 12 of its origin, listed by x, y and z, as an export of voxels would
   give. It has "pipe" sockets at its east, west and north tips. With a plug, 1,000 steps take 1.4 s. Add
   a clearance from (0, 0, 13) to (0, 0, 36), and they took **256 s**. The same shape and clearance take
   1.8 s if the ball is given as columns. With that box as a solid mast, 200 steps took 20 s.

5. **A staircase that keeps the sky clear takes time with the square of its length.** The only part is an
   upright body that fills (0, 0, 0) to (2, 2, 2), with a clearance from (0, 0, 3) to (2, 2, 1,000,000,000).
   A "foot" socket faces west from (0, 1, 0), and a "tread" east from (2, 1, 2). Each accepts just the
   other, and neither is required. README.md warns only of clearances that overlap, and none do here. Yet
   25,000 steps took 2.4 s, 100,000 took **46 s** and 200,000 took **210 s**. If the clearance ends at
   z = 10, 100,000 take 0.4 s.

### For the owner to decide
- **Scarce caps go to the sockets that are listed first.** On a base of 48, with unlimited grey tiles and
  100 red ones of the same weight, every red was in the first six rows, for each seed from 0 to 199. A
  six-door hub's one docking port went to door 0 for 93 of those seeds, and to doors 3, 4 and 5 together
  for 25. No rule forbids this, but README.md doesn't mention it, and a user would expect them scattered.
- **A regular pattern of caps can fail to start.** Take a slab with 24 by 24 studs that are two cells
  apart, whose only cap is an upright bar of three cells, with its socket in the middle. Bars that
  alternate like a checkerboard would fit, but each of 20 seeds gave `gave_up`. With 12 by 12 studs, 5 did.
  README.md allows this, where caps compete for space.

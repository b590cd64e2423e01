# Reviews

## 2027-01-08, of 6db7140
Five bugs, all in the exchange of scarce caps. Four are slowness, and one takes off a cap that should
stay. I saw no panic, no unfinished model and no fault in `change_cap`.

I tried these, through callers built with `stet build`:
- About 19,000 sessions of steps and edits, judged by the inspector, on new flat kits whose scarce caps
  have up to four sockets. It agreed with every answer.
- About 11,000 random kits with larger limits, for panics and slow calls.
- Extreme positions, empty and odd names, a cap as the first part, and how evenly poses are drawn.
- Changes of cap on 2,000 and 100,000 bodies, with vast clearances. They cost about the same.
- The README's first example from another project, both demos, and the gaps that the documents name.

### Parts
Bugs 2 to 5 use these. Weights are 1, there's no limit, and sockets are required, unless it says
otherwise. Times are for seed 0.
- A *room* is an upright body that fills (-1, -1, -1) to (1, 1, 1). Its sockets are of kind "pipe", in
  the middle of its faces. Socket 0 faces west and 1 east, and both accept "pipe" and "plug".
- `n` is a room with a north socket too, and `s` with a south one. Those accept "rung" and "plug".
- A `yoke` fills (1, -3, 0) to (1, 3, 0). Each end has a socket like a room's east one, y = -3 first.
- A cap is one cell, with a socket facing down, of its own name's kind, that accepts "pipe".
- A `rung` is a cap from (0, 0, 0) to (0, 0, 2), with a second socket on top that isn't required.
- A *ladder of N* starts from the yoke. Attach a line of N `n` at socket 0.0, and then N `s` at 0.1,
  each by its own socket 0. Give the rung a weight of 4,000,000,000, and there are N rungs, each joined
  to both rails, and 2 plugs.

### Bugs, worst first
1. **Scarce caps in several colors make growth take minutes.** Take case 8 of the ticket on small stocks
   (`git show 176b9bb:TICKET.md`): tee, pipe, 2,000 bungs and covers, for 20,000 steps, from seed 1. List
   the bung under K names, each with a limit of 2,000 / K, and the cover under K names. The shapes and
   the stock are the same, and no cap closes two openings, so it should still take seconds.

   | K | 1 | 2 | 4 | 8 | 16 |
   |-|-|-|-|-|-|
   | 2,000 bungs in all | 0.9 s | 2.1 s | 6.6 s | 30 s | **227 s** |
   | 2,000,000 | 0.7 s | 0.8 s | 0.9 s | 1.4 s | 1.6 s |

2. **One refused attach can take over a minute on 400 bodies.** Build a ladder of 200, with a limit of
   200 rungs and 5 plugs. At socket 400.1 attach, by its socket 0, a room with further sockets up and
   down that accept only "rung". Freeing two rungs takes 4 plugs and 3 are left, so it should be refused
   at once. It said `uncappable` after **88 s**. With 6 plugs it's accepted in 0.01 s.
   - Ladders of 50 and 100 took 1.5 s and 11 s, so twice the size takes eight times as long.
   - A `step` on the ladder of 100, with the other bodies at their limits, took 40 s to return false.
   - README.md says that such caps "can cost dead ends", but `max_dead_ends` doesn't bound the wait. At
     0, with a ladder of 2,000, 3 plugs and only the up socket, one refusal took 103 s.

3. **An accepted attach takes longer the larger the model.** Build a ladder of 20,000, with a limit of
   20,000 rungs and none on plugs. From the last body, attach a line of 100 rooms whose up socket accepts
   only "rung". Each exchanges one rung for two plugs, and any rung will do, so the model's size shouldn't
   matter. The 100 took **55 s**, against 13 s on a ladder of 4,000 and 3 s on one of 1,000. Without the
   `s` rail, they take 0.04 s on 20,000.

4. **A removal that exchanges many caps takes time with the square of the model.** Give the rung's top
   socket the kind "tip". Let the south socket of `s` accept "tip" and "grey", and give it an up socket
   that accepts "grey" and "red". The north socket of `n` accepts only "rung". Grey has a limit of N and a
   weight of 4,000,000,000. Build a ladder of N, and remove body 1. The ticket on edits allows time in
   proportion to the model, and README.md gives 0.7 s for 100,000 bodies. The answer was right, but took
   0.2 s for N = 2,500, 1.9 s for 10,000 and **52 s** for 50,000. README.md warns of a square only for
   one part's openings.

5. **A cap that closes no opening is taken off though it isn't needed.** Make neither of the rung's
   sockets required, nor the south socket of `s`. That socket and the north one of `n` accept only
   "rung". The caps are, in this order, rung (limit 2, weight 1), plug, red (limit 1) and blue (limit 1).
   Build a ladder of 2 and remove body 1, which leaves two rungs that close no opening. At socket 2.1
   attach, by its socket 0, a room whose other sockets are east (accepts just "red" and "blue"), down
   ("red" and "rung") and up ("rung").

   Blue, red and one rung will cap it. By NOTES.md, such a cap stays until an edit "would be refused for
   want of it", so one old rung should stay. **Both went**, for every seed from 0 to 199. For 52 seeds,
   such as 4, the second wasn't even used, and the model has one rung. With blue listed before red in the
   kit, one stays for every seed.

### For the owner to decide
These behave as README.md or NOTES.md says, but could hurt a user. Counts are for seeds 0 to 199.
- **An attach can't always be undone.** Attach a pipe in the place of a rung that closes two openings.
  If one of them takes no other cap, removing the pipe is `uncappable`, though the rung would fit again.
- **A cap that closes two openings can't be changed for a plug,** even where plugs are unlimited. That's
  `leaves_opening`, the open question in NOTES.md. At the end with its spare socket, even the same part
  is refused, as `no_pose`, if its two sockets are of different kinds.
- **A chosen cap can't be kept.** A docking port put on the demo hub's west door was gone within ten
  steps for 147 seeds.
- **Whether an attach is accepted can depend on caps that were drawn by chance.** Where a neighbor had
  drawn a mast and a plug would have left room, an attach was `uncappable` for 97 seeds, with no limit
  on any part. Another, which needed a chain of two exchanges, was for 52. The reason doesn't say which
  cap to change.
- **A small part can fail to start.** One with 14 sockets, three of whose caps compete for space, gave
  `gave_up` for 109 seeds and started for the rest.
- **Two slow cases that README.md names.** A floor on every tee took 18 s for 8,000 steps. Attaching a
  plate of 20,164 studs that needs all of another plate's tiles took 23 s.

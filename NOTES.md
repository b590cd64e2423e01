# Notes

## Open questions
- **Does a limit on a part's count include a minimum?** Here it's only a maximum. A minimum can't
  hold for a model that may be stopped at any step.
- **How far may reserved caps be rearranged to admit a part?** Here the caps that are in the part's
  own way are chosen again, and all others keep their space and their share of the quotas. So a part
  can be refused that would fit if other openings changed their caps. If a kit's only universal cap
  goes by chance to a socket that had another choice, growth can end for want of it.
- **May two clearances overlap?** Here they may, as two doors can share a landing.
- **Can an opening be capped by a chain of parts,** such as an adapter and then a plug? Here a cap is
  one part.
- **May one cap close several openings?** Here a new cap closes just one, so a 3x3 brick whose only cap
  is a 3x3 tile is `uncappable`. A cap that's already in place does close a later opening that meets
  one of its spare sockets.
- **Must a part be accepted whenever it could be capped?** The spec only says "only if". Here the search
  has a limit, and a part whose caps are both scarce and crowded can reach it.

## Rules that must always hold
1. No part overlaps another, or stands in another's clearance.
2. Joined sockets accept each other and face each other exactly, and any two that do are joined.
3. Whenever I stop, every socket that must be closed is closed.
4. No part is used more often than its limit, caps included, and the parts list says what was used.
5. A placed part is my part, turned and moved, and never mirrored or bent.
6. The model is in one piece.
7. The same kit and the same random numbers give the same model.

## Other rules
- The first part is a body whatever its role. It's unturned, its cell (0, 0, 0) is at the origin, and
  it isn't counted as a step.
- A body never moves or goes away. A cap may be replaced at any later step.
- A part's poses at a socket are tried in a random order, and those that look the same count as one.
  So having more poses doesn't make a part likelier to be tried.
- A socket that isn't required gets no cap, and another part may cover it.
- A clearance keeps out caps and attached parts too, so one that covers a socket blocks that socket.
- A part's own boxes may overlap each other. They must lie within 1,000,000,000 cells of its origin
  along each axis, so that coordinates can't overflow.
- A cap may have spare sockets that aren't required. They join what they meet, but nothing grows from
  them. If it has a required socket, it attaches by that one.
- If the search for one body's caps passes `Options.max_dead_ends` (1,000 unless changed), that pose
  is passed over. For the first part, the call fails with `gave_up`.
- A socket where nothing fits is tried again once no others are waiting, if the model has grown since.
  `Options.order` holds among those sockets too.
- A method of a cell, a box, a pose or a socket panics if a coordinate or a length that it works out is
  beyond an Int, as `Socket.mates` does when facing off the end of the grid. `Cuboid.volume` returns none.

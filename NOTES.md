# Notes

## Open questions
- **Is an idle cap "needed" if another pose or part could do without it?** (An idle cap closes no
  opening.) Here each pose is judged by itself, as it is for exchanges. Looking further would skew the
  choice of bodies and poses.
- **Should a cap that closes an opening be exchanged to spare an idle one?** Here it is, since the
  edit would then not be refused for want of the idle one.

## Rules that must always hold
1. No part overlaps another, or stands in another's clearance.
2. Joined sockets accept each other and face each other exactly, and any two that do are joined.
3. After any mix of steps and edits, every socket that must be closed is closed.
4. No part is used more often than its limit, caps included, and the parts list says what was used.
5. A placed part is my part, turned and moved, and never mirrored or bent.
6. The model is in one piece.
7. The same kit, the same calls and the same random numbers give the same model.
8. A step that returns false, or an edit that's refused, leaves the model as it was, caps included.
9. Scarce caps that can't be in each other's way never cause `gave_up`, except in choosing among old
   caps that each close several openings.
10. No step or edit moves a body. Only a removal takes any away, and it takes just the one that I named
    and those that it cuts off.
11. Growth never chooses a part of weight 0, as a body or a cap, though I may attach one.
12. Changing a cap leaves every body, and every other cap, where it was.
13. Speed never costs a part that fits. Growth goes on until no body fits, within README.md's limits,
    and a refused edit gives the first reason that applies.
14. A cap that closes no opening is never taken for use elsewhere unless it's needed.

## Other rules
- The first part is a body whatever its role. It's unturned, its cell (0, 0, 0) is at the origin, and
  it isn't counted as a step.
- A limit is only a maximum.
- Two clearances may overlap.
- A cap is one part, never an adapter and then a plug.
- A new cap closes just one opening, so a 3x3 brick whose only cap is a 3x3 tile is `uncappable`. A cap
  that's already in place does close a later opening that meets one of its spare sockets. If I change that
  cap, the new one has to close every opening that it did, or the change is refused with `leaves_opening`.
- The caps in a new body's way are chosen again.
- A body isn't refused for want of a cap that's in use elsewhere, if that cap's opening could take
  another part that's in stock and has room. That goes for a `:body_or_cap` that's wanted as the body too.
- Any number of caps may be exchanged in one step, but only if the body, in that pose, would otherwise
  be refused. A replacement obeys every rule for a new cap. A cap that has no limit is never exchanged.
- A cap that closes several openings may be exchanged if each can have its own new cap, and that search
  may give up. A socket that isn't required gets none, even if the old cap was joined to it.
- A cap that closes no opening stays until a step, an attach or a removal would be refused for want of
  it, even with other caps exchanged. It's then taken off, and nothing replaces it. The search for a way
  to spare it may give up, where caps compete for space or among caps that close several openings.
- A `:cap` is never exchanged for one that differs only in name, limit and weight.
- A `:body_or_cap` isn't over its limit for an attach if a cap of that part, closing at most one opening,
  could be exchanged. If the pose still fails, the reason is that the openings can't be capped.
- A scarce cap whose part the body could use may be exchanged even if only its room was wanted.
- A part's poses at a socket are tried in a random order, and those that look the same count as one.
  So having more poses doesn't make a part likelier to be tried.
- A socket that isn't required gets no cap, and another part may cover it. But if a cap is joined to
  one, I may change that cap there.
- A clearance keeps out caps and attached parts too, so one that covers a socket blocks that socket.
- A part's own boxes may overlap each other. They must lie within 1,000,000,000 cells of its origin
  along each axis, so that coordinates can't overflow.
- A cap may have spare sockets that aren't required. They join what they meet, but nothing grows from
  them. If it has a required socket, it attaches by that one. So in a change of cap that one joins the
  socket that I name, even if the old cap was joined there by a spare one.
- Where caps compete for space, a search for one body's caps may pass `Options.max_dead_ends` (1,000
  unless changed), even though they could be fitted. The search for exchanges then has as many again.
  If that fails too, the pose is passed over. For the first part, the call fails with `gave_up`.
  An edit that's refused says `gave_up` if either search did.
- A socket where nothing fits is tried again once no others are waiting, if the model has grown or a
  cap has been changed since. `Options.order` holds among those sockets too.
- After a removal every open socket is due a turn, and `Options.order` takes a body's age from its new
  position.
- An edit that's refused may still use up random numbers.
- A method of a cell, a box, a pose or a socket panics if a coordinate or a length that it works out is
  beyond an Int, as `Socket.mates` does when facing off the end of the grid. `Cuboid.volume` returns none.

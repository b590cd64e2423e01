# Notes

## Rules that must always hold
1. No part overlaps another, or stands in another's clearance.
2. Joined sockets accept each other and face each other exactly, and any two that do are joined.
3. After any mix of steps and edits, every socket that must be closed is closed.
4. No part is used more often than its limit, caps included, and the parts list says what was used.
5. A placed part is my part, turned and moved, and never mirrored or bent.
6. The model is in one piece.
7. The same kit, the same calls and the same random numbers give the same model.
8. A step that returns false, or an edit that's refused, leaves the model as it was, caps included.
9. Scarce caps that can't be in each other's way never cause `gave_up`, except in choosing among old
   caps that each close several openings.
10. No step or edit moves a body, and a change of cap moves no other cap. Only a removal takes bodies
    away, and it takes just the one that I named and those that it cuts off.
11. Growth never chooses a part of weight 0, as a body or a cap, though I may attach one.
12. Growth goes on until no body fits, within README.md's limits, and a refused edit gives the first
    reason that applies.
13. An idle cap, which closes no opening, is only taken for use elsewhere if the body in that pose, or
    the removal, would otherwise be refused, even with other caps exchanged. But the search for a way
    to spare it may give up, where caps compete for space or among caps that close several openings,
    and it's then taken.

## Other rules
- The first part is a body whatever its role, and it isn't counted as a step.
- A part's own boxes may overlap each other. They must lie within 1,000,000,000 cells of its origin
  along each axis, so that coordinates can't overflow.
- A clearance that covers a socket blocks that socket, for caps and attached parts alike.
- A socket that isn't required gets no cap, even when a cap that was joined to it is exchanged, and
  another part may cover it. But if a cap is joined to one, I may change that cap there.
- A new cap is one part, never an adapter and then a plug, and it closes just one opening. So a 3x3
  brick whose only cap is a 3x3 tile is `uncappable`.
- A cap may have spare sockets that aren't required. They join what they meet, and so may close a later
  opening, but nothing grows from them. If the cap has a required socket, it attaches by that one. So in
  a change of cap that one joins the socket that I name, even if the old cap was joined there by a spare.
- The caps in a new body's way are chosen again.
- An exchange only frees a cap that has a limit, and its replacement obeys every rule for a new cap. A
  `:cap` is never exchanged for one that differs only in name, limit and weight, though a `:body_or_cap`
  may be. A scarce cap whose part the body could use may be exchanged even if only its room was wanted.
- A `:body_or_cap` that's wanted as the body can be freed by an exchange too. So it isn't over its limit
  for an attach if a cap of that part, closing at most one opening, could be exchanged. If the pose still
  fails, the reason is `uncappable`.
- A part's poses at a socket are tried in a random order, and those that look the same count as one.
  So having more poses doesn't make a part likelier to be tried.
- If the search for a body's caps reaches `Options.max_dead_ends`, the search for exchanges has as many
  again. An edit that's refused says `gave_up` if either search did.
- A socket where nothing fits is tried again once no others are waiting, if the model has grown or a
  cap has been changed since. After a removal every open socket is due a turn. `Options.order` holds
  among all of those, and takes a body's age from its current position.
- An edit that's refused may still use up random numbers.
- A method of a cell, a box, a pose or a socket panics if a coordinate or a length that it works out is
  beyond an Int, as `Socket.mates` does when facing off the end of the grid. `Cuboid.volume` returns none.

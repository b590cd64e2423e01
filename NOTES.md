# Notes

## Open questions
- **Does a limit on a part's count include a minimum?** Here it's only a maximum. A minimum can't
  hold for a model that may be stopped at any step.
- **How far may reserved caps be rearranged to admit a part?** Here the caps that are in the part's
  own way are chosen again, and all others keep their space and their share of the quotas. So a part
  can be refused that would fit if other openings changed their caps.
- **May two clearances overlap?** Here they may, as two doors can share a landing.
- **Can an opening be capped by a chain of parts,** such as an adapter and then a plug? Here a cap is
  one part.

## Rules that must always hold
1. No part overlaps another, or stands in another's clearance.
2. Joined sockets accept each other and face each other exactly, and any two that do are joined.
3. Whenever I stop, every socket that must be closed is closed.
4. No part is used more often than its limit, caps included, and the parts list says what was used.
5. A placed part is my part, turned and moved, and never mirrored or bent.
6. The model is in one piece.
7. The same kit and the same random numbers give the same model.

# Notes

## Open questions about the spec
- **What happens when "as close as it can" and "moves smoothly" disagree?** A target can cross
  a place where the closest pose is suddenly a very different one. Smoothness wins: the limb
  takes several frames to get there, and the shortfall says how far behind it is.
- **What about targets of equal rank?** Neither wins. They share the shortfall.

## Rules that must always hold
1. A bone never stretches or shrinks.
2. No joint bends past its limit, however absurd the target.
3. A target never gives way to a lower-ranked one: a pinned foot stays put.
4. A hand gets to a target that it can reach, and otherwise comes as close as it can.
5. A target that moves smoothly gives a limb that moves smoothly. No elbow flips between frames.
6. The shortfall that I'm told is the real gap between the limb and its target.
7. Bad input is refused with a reason, and never takes the animation tool down.

# Notes

A *span* is the skeleton's longest chain of bones. Numbers in meters are for the sample human, and
hold but for the few clips that SURVEYS.md counts.

## Rules that must always hold
1. A bone never stretches or shrinks, at any weight.
2. No joint bends past its limit, however absurd the target, and at any weight. A limit is a hard
   stop: a joint that's keyed out through one limit and in at the other goes the long way back, at the
   speed limit.
3. A target never gives way to a lower-ranked one: a pinned foot stays put through the whole clip,
   whatever a lower rank does, and however it fades.
   - Feet that stay put with no lower rank stay within 1 mm with it, even while the placement moves.
   - So do feet under straight legs as the placement eases down, however far the root can shift.
   - A target on any joint that moves at up to 8 mm a frame loses at most 2 cm to a lower rank.
   - 120 frames after the placement stops, a reaching hand is at most 5 mm farther from its target
     than in the closest pose. After a deep sink the feet win, even if the hand then ends short.
4. In a frame that's posed alone, a hand gets to a target that it can reach, and otherwise comes as
   close as it can, but for the few misses that README.md counts. So it does in a clip, as far as rule 5
   lets it.
5. A target that moves smoothly gives a body that moves smoothly, and no knee or elbow snaps. Where
   closeness and smoothness disagree in a clip, smoothness wins. The last millimeter of a reach
   isn't worth a jolt.
6. The shortfall is the real gap between the limb and its target as it was given, even at a weight
   of 0.
7. Bad input is refused with a reason, and never takes the animation tool down.
8. Drag the sample human's hand from its side to a place in front, or back into reach, at up to 2 mm
   a frame, with its feet pinned. At the scenes' speed limit, a higher one or none, with locks or without:
   - No joint moves over 15 mm in a frame.
   - While the target moves, the hand is at most 2 cm farther from it than in the closest pose.
     Far along the floor, it may lag by up to 10 cm while the body shifts calmly.
   - Once it has been still for 120 frames, the hand is within 1 mm of it. At full stretch, the hand
     may be 5 mm farther than in the closest pose.
9. A limb takes hold and lets go without a jump. A weight that changes smoothly gives a body that
   moves smoothly, at any speed limit or none, even as a share leaves or reaches 0 or 1, and where
   fades overlap.
   - A fading limb may stray from the place that it asks for as far as that needs, but it moves with
     its weight, and doesn't just catch up afterward.
   - A fade is as good as a drag along the same line. At up to 2 mm a frame, rule 8 holds for it.
   - Once a share is 1, the limb holds as any target does. Once it's 0, the limb plays its keyed
     animation again, and settles. That's exactly as if the target were left out, so it may be listed or
     dropped at 0 in any frame.
10. No target bends a locked joint, whatever its rank or weight. It plays its keyed animation in all
    three angles, as far as rules 2 and 5 and the speed limit let it.
11. A joint that's bent as it's locked is eased to its keyed angles, and never turns back. That's over
    within 400 frames, unless the speed limit or rule 5 needs longer. Meanwhile:
    - A pinned foot stays within 1 mm, unless the locked angles on the way leave no pose that keeps
      both feet.
    - Any other target that was met, and stays in reach, is kept within 2 cm.
12. A keyed turn that's within the joint's limits, and really turns no faster than the speed limit, is
    played on time, locked or not. Its three angles change as fast as that takes. Elsewhere no angle
    changes faster than the speed limit, even a locked joint's.

## Other rules

### Input
- Limits have to be within a full turn of 0, which catches most that were given in degrees. Offsets,
  travel and a placement have to be within 1e150 of 0, since lengths get squared.
- A quaternion may have any finite length but 0.
- A keyed pose that's past the limits is brought within them, and isn't refused.
- Both of a target's weights are checked, even if it has no rotation, and a target at 0 is checked like
  any other.
- Targets and locks may be listed in any order in each frame, but for targets that share a joint and a
  rank. A lock that's listed twice counts once. A refusal names its place in the list, counted from 0.
- The same calls always give the same poses.

### Ranks and pins
- Targets of equal rank share the shortfall. Within a rank, positions come first and rotations second,
  and both come before any lower rank.
- While a target moves, or the placement does under it, lower ranks defer to it. If the joints that
  move it are near their limits, they ease off them, and the root retreats toward its keyed shift. A
  lower rank gives up reach for that, or all but lets go, even of a target that it had met. It gives
  up nothing while it could stay on its target as they ease off. But if the moving target has under 60%
  of a span to itself, as a head or an elbow has, the body eases off its limits even then.
- Deferring sets in over the target's first 2% of a span, at any speed over 0.001% of a span a frame.
  It fades out over 20 still frames, and then the lower rank goes back. No rank defers to a target while
  its share is changing, or because a locked joint turns above it.
- A pin is a target that stays where it is in the world, whatever its rank. It falls behind if the tool
  carries the character off faster than the speed limit lets it keep up.
- As the placement moves under a pin, the root takes that up by shifting. If it would run out of
  travel within 12 frames, and too fast for the speed limit to let the pin's limb take over, that limb
  starts to bend beforehand.

### How a followed body moves
- In a frame, no joint moves over 1.2% of a span, or six times as far as the targets or the keyed pose
  do, if that's more. A turn counts as 8% of a span for each radian. What the placement does, a locked
  joint's keyed animation, and the turning of joints that move no target come on top of that. A target
  counts as moving as far as that animation carries its joint.
- In a frame in which the placement moves, the body may go twice as far, if a pin needs that. A
  Follower's first frame has no placement before it, so it doesn't count as moving.
- After a target or a weight jumps, or a target is added or taken away, the body may go on moving quickly
  for a second or two, or five after an absurd jump. A target that a Follower's start is short of counts
  as having jumped, even if a lock was the reason.
- A straight limb whose target sets off at full speed falls a few millimeters behind while it
  starts to bend.
- A Follower keeps angles out of the last 15% of their range where it can, so a human's knees bend
  by about 20 degrees during a reach. That fades out as the targets get back to where the keyed pose
  meets them, and a fading limb does it by its share. `solve` doesn't do it.
- A Follower plays the keyed animation without delay, but eases its own corrections out, so a limb
  may go on settling for a second or so after its target stops. A lower speed limit eases more slowly.
- A joint that moves no target takes its keyed angles, within the speed limit. If its target has just
  faded out, it plays the keyed animation while the rest of the gap is eased out. That takes 30 frames,
  or up to 90 if the gap is over 12% of a span, and less if the weight jumped.
- Stiffness only counts among the joints that move a target, and up to 400,000 times the loosest's.
- A Follower takes a keyed angle a full turn from where it's given, if that's within the limits and
  nearer to the last frame's. So 179 degrees and then -179 is a turn of 2, where the limits allow 181.
- A joint's angles only outrun the speed limit if no target has it over 0.2 radians from its keys. As a
  limb swings past pointing straight backward, they may then jump by a full turn, if the joint can twist
  and its limits allow every rotation on the way.

### Trapped limbs
- If a followed limb is trapped, and another pose would halve its shortfall (by at least 1% of a span)
  or gain 10% of a span, it lets go and glides there. Its shortfall may grow on the way. Higher ranks keep
  their targets, and so does any limb that ends up where it is. Once every target is still, a calm glide
  is made for as little as 0.3% of a span, or 0.07% if that halves the shortfall. So the body may shift
  its stance after a drag has ended.
- That glide is as calm as any other motion, unless the limb has to swing over a fifth of a span
  away to get around. Then only the speed limit holds it back, but if it sets off during a fade, it
  takes at least 48 frames, and lets go of its rotation too. A wrist that unwinds does so calmly, and
  faces away from its target's rotation on the way.
- It ends at once if the targets of its rank are added to, taken away or given another rank, or if a
  joint that it would turn is locked.

### Fades
- A share between 0 and 1 is fading. The free pose is the one that the body would have with only the
  shares of 1, and the same locks. A fading rotation asks for its share of the shorter turn from there,
  and if that changes sides, the joint turns over to it calmly.
- Ranks decide among what's asked for. As a target fades out, a lower rank that it held back gains
  its reach by degrees.
- In a clip, the free pose is the one that a Follower would have. It jumps when a share leaves or
  reaches 1, and the start of each other fade's line then glides there, at up to 0.5% of a span a frame,
  plus the fade's own speed if it's falling. So it does from wherever a limb is as its share leaves 0.
- While a joint fades from one target to another, the one that it leaves gives in by degrees, whatever
  its rank. So the other is met as soon as the first is at 0 and it's at 1. Only a share that's
  falling gives in.
- A frame with a fade takes at most about three times as long as with a full-weight target in the same
  place.

### Locks
- A locked joint may have a target. One that's out of reach because of a lock just falls short.
- Joints that are off their keyed angles as they're locked are eased there together, on top of their
  keyed animation. That turns them by up to 0.025 radians a frame, and by itself moves no joint over 0.7%
  of a span. A joint that's unlocked goes back to work as calmly.
- The easing slows down or waits for a rank that's met: one whose positions are all within 1.5% of a span
  of their targets, and can be reached once the locks have closed. Rotations aren't waited for. If it
  would lead such a limb into a corner, the body first shifts calmly to a better pose, and the ranks
  below the lowest that's met let go until the locks have closed.
- A Follower doesn't know what locks its start had. If the first frame's locked joints are all within
  0.15 radians of their keyed angles, they take them without easing.

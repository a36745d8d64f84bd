# Notes

## Open questions about the spec
- **May a lock's easing take over 400 frames where calmness or the speed limit needs that?** Waiting for
  a held target never makes it, and on the sample human at the scenes' limit nothing else does. But a
  far lower speed limit would, and so would a long chain that has most of a circle to turn. Rule 5 and
  the speed limit are taken to win there.
- **Is a keyed turn "within the joint's limits" if it goes out through one limit and comes back in from
  the other,** as a hinge of half a turn each way does from 179 degrees to -179? It's taken not to be,
  since limits are hard stops. So the joint goes the long way back, at the speed limit.

## Rules that must always hold
1. A bone never stretches or shrinks, at any weight.
2. No joint bends past its limit, however absurd the target, and at any weight.
3. A target never gives way to a lower-ranked one: a pinned foot stays put through the whole clip,
   whatever a lower rank does, and however it fades. On the sample human, but for the few clips that
   README.md counts:
   - Feet that stay put with no lower rank stay within 1 mm with it, even while the placement moves.
   - So do feet under straight legs as the placement eases down, however far the root can shift.
   - A target on any joint that moves at up to 8 mm a frame loses at most 2 cm to a lower rank.
   - 120 frames after the placement stops, a reaching hand is at most 5 mm farther from its target
     than in the closest pose. After a deep sink the feet win, even if the hand then ends short.
4. In a frame that's posed alone, a hand gets to a target that it can reach, and otherwise comes as
   close as it can. So it does in a clip, as far as rule 5 lets it.
5. A target that moves smoothly gives a body that moves smoothly, and no knee or elbow snaps. Where
   closeness and smoothness disagree in a clip, smoothness wins. The last millimeter of a reach
   isn't worth a jolt.
6. The shortfall that I'm told is the real gap between the limb and its target as it was given,
   even at a weight of 0.
7. Bad input is refused with a reason, and never takes the animation tool down.
8. Drag the sample human's hand from its side to a place in front, or back into reach, at up to 2 mm
   a frame, with its feet pinned. At the scenes' speed limit, a higher one or none, and with locks but
   for the few drags that README.md counts:
   - No joint moves over 15 mm in a frame.
   - While the target moves, the hand is at most 2 cm farther from it than in the closest pose.
     Far along the floor, it may lag by up to 10 cm while the body shifts calmly.
   - Once it has been still for 120 frames, the hand is within 1 mm of it. At full stretch, the hand
     may be 5 mm farther than in the closest pose.
9. A limb takes hold and lets go without a jump. A weight that changes smoothly gives a body that
   moves smoothly, at any speed limit or none, even as a share leaves or reaches 0 or 1, and where
   fades overlap. But for the few fades that README.md counts:
   - A fading limb may stray from the place that it asks for as far as that needs, but it moves with
     its weight, and doesn't just catch up afterward.
   - A fade is as good as a drag along the same line. At up to 2 mm a frame, rule 8 holds for it.
   - Once a share is 1, the limb holds as any target does. Once it's 0, the limb plays its keyed
     animation again, and settles.
10. A share of 0 gives exactly the poses that leaving it out gives, so a target may be listed or
    dropped at 0 in any frame.
11. No target bends a locked joint, whatever its rank or weight. It plays its keyed animation in all
    three angles, as far as rules 2 and 5 and the speed limit let it.
12. With no locks, the poses and the speed are what they'd be if the library had no locks.
13. A joint that's bent as it's locked is eased to its keyed angles. That never turns back, and it's
    over within 400 frames. Meanwhile, but for the few clips that README.md counts:
    - A pinned foot stays within 1 mm, unless the locked angles on the way leave no pose that keeps
      both feet.
    - Any other held target that stays in reach is kept within 2 cm.
14. A keyed turn that's within the joint's limits, and really turns no faster than the speed limit, is
    played on time, locked or not. Its three angles change as fast as that takes. Elsewhere no angle
    changes faster than the speed limit, even a locked joint's.

## Other rules
- A lock is on the joint's own angles. The joint is still carried by its parent and may have a target,
  and a locked root still shifts. A target that's out of reach because of a lock just falls short.
- Locks may be listed in any order, and twice is the same as once. One for a joint that the skeleton
  doesn't have is refused, with its place in the list, counted from 0.
- The free pose of a fade has the same locks.
- In a clip, joints that are off their keyed angles as they're locked are eased there together, on top
  of their keyed animation. That turns them by up to 0.025 radians a frame, and by itself moves no joint
  over 0.7% of the longest chain of bones. A joint that's unlocked goes back to work as calmly.
- The easing slows down or waits for a held target. That's a position whose whole rank is within 1.5% of
  that chain of its targets, and can be met once the locks have closed. Rotations aren't waited for.
- If the easing would lead a held limb into a corner, the body first shifts calmly to a better pose.
  Ranks below the lowest that's held let go until the locks have closed.
- A Follower doesn't know what locks its start had. If the first frame's locked joints are all within
  0.15 radians of their keyed angles, they take them without easing. A target that the start is short
  of counts as having jumped, even if a lock was the reason.
- No rank defers to a target because a locked joint turns above it, or a swaying back would cost a
  hand much of its reach.
- A position's share is its target's weight, and a rotation's is that times the second weight. A share
  between 0 and 1 is fading. The free pose is the one that the body would have with only the shares
  of 1. A fading position asks for its share of the straight line from its joint's place in the free
  pose to the target, and a fading rotation for its share of the shorter turn.
- Ranks decide among what's asked for. As a target fades out, a lower rank that it held back gains
  its reach by degrees. No rank defers to a target while its share is changing.
- A weight that's under 0, over 1 or not a number is refused, even the second weight of a target with
  no rotation. A target at 0 is checked like any other.
- In a clip, the free pose is the one that a Follower would have. It jumps when a share leaves or
  reaches 1, and the start of each other fade's line then glides there, at up to 0.5% of the longest
  chain of bones a frame, plus the fade's own speed if it's falling. So it does from wherever a limb
  is as its share leaves 0.
- While a joint fades from one target to another, the one that it leaves gives in by degrees, whatever
  its rank. So the other is met as soon as the first is at 0 and it's at 1. Only a share that's
  falling gives in.
- When a fading rotation's shorter turn changes sides, the joint turns over to it calmly.
- A weight that jumps is like a target that jumps.
- A frame with a fade takes at most about three times as long as with a full-weight target in the same
  place.
- Targets of equal rank share the shortfall.
- Targets may be listed in any order in each frame, but for those that share a joint and a rank.
- A pinned foot falls behind if the tool carries the character off faster than the speed limit lets
  it keep up.
- Within a rank, positions come first and rotations second. Both come before any lower rank.
- While a target moves, or the placement does under it, lower ranks defer to it. If the joints that
  move it are near their limits, they ease off them, and the root retreats toward its keyed shift. A
  lower rank gives up reach for that, or all but lets go, even of a target that it had met. It gives
  up nothing while it could stay on its target as they ease off.
- If the moving target has under 60% of the longest chain of bones to itself, as a head or an elbow
  has, the body eases off its limits even while the lower rank stays on its own target.
- Deferring sets in over the target's first 2% of the longest chain of bones, at any speed over 0.001%
  of that chain a frame. It fades out over 20 still frames, and then the lower rank goes back.
- Limits are hard stops, and no joint turns without end. A character that goes around and around is
  turned by its placement.
- It's the C++ wrapper that refuses a bad twist axis. The C interface needn't.
- `solve` may miss a pose that exists, as seldom as README.md says.
- Stiffness only counts among the joints that move a target, and up to 400,000 times the loosest's.
- A keyed pose that's past the limits is brought within them, and isn't refused.
- A Follower takes a keyed angle a full turn from where it's given, if that's within the limits and
  nearer to the last frame's. So 179 degrees and then -179 is a turn of 2, where the limits allow 181.
- A joint's angles only outrun the speed limit in a frame in which its keyed ones do, and only if no
  target has it over 0.2 radians from its keys. As a limb swings past pointing straight backward, they
  may then jump by a full turn, if the joint can twist and its limits allow every rotation on the way.
- A joint that moves no target takes its keyed angles. A Follower's speed limit applies to it too.
  If its target has just faded out, it plays the keyed animation while the rest of the gap is eased
  out. That takes 30 frames, or up to 90 if the gap is over 12% of the longest chain of bones, and
  less if the weight jumped.
- In one of a Follower's frames, no joint moves over 1.2% of the longest chain of bones, or six times
  as far as the targets or the keyed pose do, if that's more. After a jump, or when a target is added
  or taken away, the body may go on moving quickly for a second or two, or five after an absurd jump.
  What the placement does, a locked joint's keyed animation, and the turning of joints that move no
  target, come on top of that. A target counts as moving as far as that animation carries its joint.
- A turn counts as a move there, at 8% of that chain for each radian. So while the targets are slow,
  no joint turns over 0.15 radians in a frame.
- A straight limb whose target sets off at full speed falls a few millimeters behind while it
  starts to bend.
- A pin is a target that stays where it is in the world, whatever its rank. In a frame in which the
  placement moves, the body may move and turn twice as far as those bounds say, if a pin needs that.
  A Follower's first frame has no placement before it, so it doesn't count as moving.
- As the placement moves under a pin, the root takes that up by shifting. If it would run out of
  travel within 12 frames, and too fast for the speed limit to let the pin's limb take over, that limb
  starts to bend beforehand.
- A Follower keeps angles out of the last 15% of their range where it can, so a human's knees bend
  by about 20 degrees during a reach. That fades out as the targets get back to where the keyed pose
  meets them, and a fading limb does it by its share. `solve` doesn't do it.
- A Follower plays the keyed animation without delay, but eases its own corrections out, so a limb
  may go on settling for a second or so after its target stops. A lower speed limit eases more slowly.
- If a followed limb is trapped, and another pose would halve its shortfall (by at least 1% of the
  longest chain of bones) or gain 10% of that chain, it lets go and glides there. Its shortfall may
  grow on the way. Higher ranks keep their targets, and so does any limb that ends up where it is.
- That glide ends at once if the targets of its rank are added to, taken away or given another rank,
  or if a joint that it would turn is locked.
- That glide is as calm as any other motion, unless the limb has to swing over a fifth of that chain
  away to get around. Then only the speed limit holds it back, but if it sets off during a fade, it
  takes at least 48 frames, and lets go of its rotation too. A wrist that unwinds does so calmly, and
  faces away from its target's rotation on the way.
- Once every target is still, the body makes such a calm glide for as little as 0.3% of that chain,
  or 0.07% if that halves the shortfall. So it may shift its stance after a drag has ended.
- Limits have to be within a full turn of 0, which catches most that were given in degrees. Offsets,
  travel and a placement have to be within 1e150 of 0, since lengths get squared.
- A quaternion may have any finite length but 0.
- The same calls always give the same poses.
- Nothing keeps a character balanced, or keeps its limbs out of its body or the scenery.

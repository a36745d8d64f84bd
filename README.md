# Hand and foot posing

This library bends an animated character's limbs toward targets, which is known as inverse kinematics.
When an animator drags a hand to a door handle, the spine, shoulder and elbow follow while both feet
stay planted. Bones never stretch, joints stay within their limits, and when targets compete, the one
with the higher rank wins.

It's written in Stet, for an animation tool in C++ to call. The tool gives it a skeleton once, and then
a keyed pose and targets for each frame. It gets back each joint's rotation, and how far each limb fell
short. Keyframes, undo and drawing stay with the tool.

## Try it

These commands build the library and a demo that stands in for the tool, and run it.

    stet build --lib c posing.stet -o dist/c
    c++ -std=c++17 -O2 -Iinclude -Idist/c hosts/cpp/demo.cpp dist/c/libposing.a -pthread -o dist/demo
    dist/demo dist/scenes.svg

The demo plays four scenes on a sample human: a reach, a crouch, a ladder climb, and a hand that takes a
handle and lets go. It prints the shortfalls, and draws the scenes in dist/scenes.svg. To ship the
library, use `stet release` in place of `stet build`, which also proves and tests it.

## Pose a clip

1. Make a `Skeleton` from a list of joints, with parents before their children.
2. Fill in a `Request` with the first frame's keyed pose and targets, and call the skeleton's `solve`.
3. Make a `Follower` from that pose and a speed limit, and call its `next` for each frame in order.

`solve` poses a frame that stands alone, and requests that are much alike may get very different poses
from it. A Follower poses each frame from the one before, so that the body moves smoothly. After a cut, a
scrub or an undo, make a new Follower from the pose that's on screen.

This program poses an arm. Compile it as the demo is compiled.

```cpp
#include <cstdio>

#include "posing.hpp"

int main() {
  // Each joint has a parent, the bone that leads to it, and its least and greatest angles.
  posing::Skeleton arm({
      {{}, {0, 1.4, 0}, {{-2, -1.5, -2}, {2, 1.5, 2}}},  // The shoulder.
      {0, {0, -0.3, 0}, {{-2.6, 0, 0}, {0, 0, 0}}},      // The elbow is a hinge.
      {1, {0, -0.25, 0}},                                // The hand.
  });

  // The keyed pose, and a target for joint 2 with a rank of 1.
  posing::Request request{arm.rest_pose(), {{2, {0, 1.2, 0.3}, 1}}};

  // In one frame, an angle may change by 0.15 radians, and the root may shift by 0.04.
  posing::Follower follower(arm, arm.solve(request).pose, {0.15, 0.04});
  for (int frame = 0; frame <= 60; frame++) {
    request.targets[0].position.z = 0.3 + 0.005 * frame;
    posing::Solution solution = follower.next(request);  // Draw with solution.rotations.
    if (frame % 30 == 0) std::printf("short by %.3f\n", solution.shortfalls[0].distance);
  }

  // The hand lets go over a second, and the arm goes back to its keyed pose.
  for (int frame = 1; frame <= 60; frame++) {
    request.targets[0].weight = 1 - frame / 60.0;
    posing::Solution solution = follower.next(request);
    if (frame % 30 == 0) std::printf("short by %.3f\n", solution.shortfalls[0].distance);
  }

  // The elbow is locked at its keyed bend, which is too straight for the first target.
  posing::Request splinted{arm.rest_pose(), {{2, {0, 1.2, 0.3}, 1}}};
  splinted.pose.angles[1].x = -1;
  splinted.locks = {1};
  std::printf("short by %.3f\n", arm.solve(splinted).shortfalls[0].distance);
}
```

It prints three shortfalls as the target moves out of reach, two as the hand lets go, and one with the
elbow locked.

```text
short by 0.000
short by 0.000
short by 0.082
short by 0.347
short by 0.687
short by 0.123
```

## What you can ask for

- **A joint has three angles,** in radians, about the axes of its own frame. The one on
  `twist_axis` twists the limb, and the other two swing it, as one rotation vector. If the tool keeps
  quaternions, `Skeleton::pose_from_rotations` converts them. A joint with a greater `stiffness`
  takes less of a bend. Limits are hard stops, even at a full turn, so turn a character that goes
  around and around by its `placement`.
- **The speed limit** is on each angle, with one exception. As a limb swings past 180 degrees, its
  angles change far faster than it turns. If it's keyed to do that, and really turns no faster than
  the limit, it's played on time.
- **The root can shift** within the skeleton's `travel`, which is nothing unless you give one. The
  request's `placement` puts the whole character in the world. Any unit of length will do.
- **A target** is a position in the world for any joint, with a `rotation` if you like, as for a foot
  that's flat on the floor. The greater `rank` wins. To pin a foot, give it the greatest.
- **To take hold or let go,** change a target's `weight` smoothly between 0 and 1. The joint goes
  that share of the straight way to the target, from where it would be with only the targets at 1. At
  0 it's as if the target weren't listed, but its shortfall is still the gap to the target as given.
  A rotation's share is `weight` times `rotation_weight`, so lower just the second to let a pinned
  foot roll. Both are 1 unless you give them, in the C struct too, where they're optional.
- **To leave a joint alone,** name it in the request's `locks`. It plays its keyed animation, within
  its limits and a Follower's speed limit, and the other joints do what they can. Its parent still
  carries it, and a locked root still shifts. Locks may change in any frame. If a target had the joint
  bent, a Follower eases it to its keyed angles: in 0.7 s for the back in a low reach, and 2 s for the
  knees in a crouch. To keep limbs on their targets, that may wait, for up to 400 frames in all,
  and lower ranks may let go meanwhile. A very low speed limit or a long chain of bones can make it take
  longer still. For a lock that holds at once, `solve` that frame and make a new Follower.
- **Bad input** throws `posing::Error`, which says what was wrong.

NOTES.md has the finer rules.

## Watch out for these

- **In a new Follower's first frame,** a lock that has changed can jolt the body, and a locked joint can
  lag behind fast keys. So first repeat the request of the frame that's on screen.
- **A pin that's switched on at once** can jog another of its rank, so fade it in.
- **A pin needs exactly the same position in every frame.** With so much as a rounding error it counts
  as moving, and can slip as the placement moves.
- **A head can get trapped,** as a limb can, even with no lower rank. It then leaves its target while
  the body finds a way around.
- **A limb that swings past 180 degrees can spin if a target draws it off its keys.** With a speed
  limit of 0.15 and the hand drawn in by 4 cm, a joint really turned over 0.15 radians in one frame in 65
  of 204 drawn swings, over 0.26 in 13, and by up to 0.72. With no speed limit, it turned over 0.15 in
  79 of 96, by up to 2.95. In 33 of all 300, the hand was also over 2 cm off its target, by up to 1 m.
- **Nothing keeps a character balanced,** or keeps its limbs out of its body or the scenery.

## How well it does

A Follower can't see where a target will go next, so now and then a limb gets cornered. Four surveys
count how often that happens, in over 9,000 drawn clips of the sample human with its feet pinned.
SURVEYS.md has all their numbers.

- **Slow drags** were all calm, and the hand always arrived. It lagged by over 2 cm only far along the
  floor, where about one drag in five did, by up to 9 cm.
- **Ranks** nearly always held. A lower rank never moved a pinned foot by 1 mm, and cost a higher-ranked
  hand or other joint over 2 cm in 4 of the 1,100 clips that had one, by up to 83 cm.
- **Fades** never moved a pinned foot by 1 mm. They were smooth and on time if they were slow or in easy
  reach, though they lagged along the floor as drags do. Some quick ones toward far targets were jerky or
  late.
- **Locks** let a foot slip in 10 of 1,800 clips, by up to 11 mm, and only where leg joints were locked.
  A lock that was set in mid-clip knocked a hand off its target in 4 of 600, by up to 20 cm, and by up to
  46 cm in the tests.

Keyed swings past 180 degrees were played to within 1 mm in all 300 that were drawn, so long as no target
drew the arm off its keys.

## How fast it is

On the sample human, a followed frame takes about 0.3 ms. While a target is out of reach it takes
about 1 ms, with 5 to 40 ms now and then to look for a better pose. `solve` takes about 2 ms, or
15 ms with a target out of reach. With two hands or a rotation out of reach, a followed frame can
take 5 to 15 ms. While a lock is eased in over held targets, a frame takes up to about twice as long,
with 50 ms or so now and then to plan a way. Joints that move no target cost little, but the time
grows with the cube of the longest chain that does.

A frame with a fade takes up to about 2.5 times as long as at full weight, since a second body is
posed to find the free pose. It can take more where the fade leads through poses that are slower in
themselves. Letting go of a rail while the other hand strains takes 4 times as long as holding it,
but under twice as long as holding on along the way.

## What's proved

Stet's prover has shown that each of these always holds, with the exceptions that it names. They're about
the library's Stet code, and not its C++ wrapper. The claims are in posing.stet and rig/skeleton.stet, and
rules.stet defines their terms. A *span* is the skeleton's longest chain of bones.

- **No call panics,** and `solve` and `next` always end. Running out of memory or stack would still
  end the tool's process.
- **What's accepted.** A skeleton is accepted just when it has a joint, each joint but the first has
  an earlier parent, its limits and travel go from low to high, its numbers are in the ranges that
  NOTES.md gives, and each stiffness is finite and above 0. A request is refused only for the wrong
  number of angles, a target or a lock for a joint that doesn't exist, a number that isn't finite, a
  quaternion of zeros, a weight outside 0 to 1, or a placement beyond 1e150, and it always is for
  those. No target is too far. A refused request leaves a Follower as it was.
- **Limits.** Every angle in a solution is within the limits that the skeleton was given, and the
  root is within its travel, whatever the targets and their weights.
- **A solution is true to its pose.** The rotations are worked out from its angles. `world` is those
  rotations and the skeleton's bones, chained from the placement. Each shortfall is the gap between
  its target, as it was given, and that joint in `world`.
- **Bones keep their lengths** in `world`. The square of a length is off by at most a millionth,
  which is 0.002 mm on a forearm in meters. That's for a bone of up to 100 units that starts within
  100,000 of the origin. Other sizes are only tested.
- **Weights of 0 and 1.** A target whose weight is 0 is left out of the search, and so is a rotation
  whose second weight is 0. A position or a rotation whose share is 1 is asked for just as it was
  given, whatever else fades. No weight changes a target's joint or rank.
- **No target bends a locked joint.**
  - From `solve`, it has its keyed angles, brought within its limits.
  - From `next`, each of its angles is between its last and its keyed value, and the frame's targets
    have no say in where. The last frame's may have slowed its easing.
  - From a Follower's second frame on, a locked joint that was on its keys stays on them, so long as
    they're within its limits, the speed limit and half a turn of the last.
  - With no locks in a frame or the one before it, locks change nothing that `next` sets out from.
- **Ranks, within a frame.** In what `solve` and `next` return, each target's joint is within 0.01%
  of a span (0.1 mm on a human) of where the search puts it when it's given no lower-ranked targets,
  and the same locks. So are the axes of a target that has a rotation, to 0.0001. The proof stops at
  these:
  - `next` is compared with a search from the same last frame, and not with a whole other clip. So
    it isn't proved that a pinned foot or a held hand stays on its target. SURVEYS.md says how
    often one doesn't.
  - For a fading target, it only covers getting to the place that the target asks for. A lower rank
    can move that place: through the free pose, or by fading in on the same joint while this one's
    share is falling.
  - While a Follower leads a trapped limb to a better pose, it only covers the ranks above that
    limb's. If the limb has to swing around, they're compared with a search that has no leash
    either.
  - From when the body starts to shift for a lock until that lock has closed, it only covers the ranks
    above those that let go. If none does, it leaves out the lowest.
  - It leaves out a joint that's so many spans away that the number overflows.
- **The speed limit.** A Follower starts from the pose that it was given, brought within the limits.
  In each frame from the first, no angle and no part of the root's shift changes by more than the
  limit. The one exception is a joint whose keyed angles do so in that frame, while its keys really
  turn by no more than the limit. How far such a joint really turns is only tested, and there's a
  warning about it above.
- **Slow targets give a slow body,** even with no speed limit. Say that a Follower started with its
  targets met, and has had the same ones since. If they and the keyed pose move at most 0.2% of a
  span in a frame (2.4 mm on a human), no joint moves over 1.2% (14.5 mm) or turns over 0.15 radians.
  At higher speeds, up to 10,000 spans a frame, both bounds grow in proportion.
  - Speeds are in the character's own frame, so a pinned foot counts as moving if the placement does.
  - In a frame whose placement differs from the last one's, both bounds are twice that. That the body
    only goes so fast where a pin needs it is only tested.
  - Turns count too. To be that slow, a target's rotation may turn by 0.002 radians a frame, and a
    keyed joint that moves a target by 0.025.
  - Locks may be set and taken off from the second frame on, so long as the locked joints' keys are
    still. Their easing is within the bounds.
  - It's only tested once a clip has had a jump, a fade, a locked joint whose keys move, or a lock in
    its first frame. A lock that changes in that first frame can jolt the body.
  - It says nothing while a trapped limb swings around. When a limb does that is only tested.
  - While a joint that moves no target is being turned to its keyed angles, it only covers the
    joints on the way from the root to a target.

## What's checked as it runs

Three of those hold because of a check on every call, and it's proved that nothing gets around it.
- To keep the ranks, the search turns down any step that would draw a higher rank's joint from its place.
- To keep the body slow, it also turns down any step that would move a joint too far, and a lock's
  easing is cut back until it fits.
- To keep the bones' lengths, each rotation is checked to have a length of 1, and is scaled back if it
  hasn't. The prover can't follow a sine.

## What's only tested

A search that never moved would keep the rules on ranks and speed, so the first two of these matter.

- Targets in reach are met, and others are approached as closely as a grid search manages. The
  search is a local one with restarts, so it can miss the very best pose. On the sample human,
  `solve` ended over 1 cm from the best known for 1 or 2 in 100 random targets, most of which were
  out of reach. It can also miss a pose that exists. A review gave it 3,000 sets of four targets with
  rotations, each built from a known pose, and it missed 18, by 3.5 cm and 11 degrees in the worst
  that were looked at.
- A dragged hand keeps up, and pinned feet and higher ranks hold over a whole clip, as far as SURVEYS.md
  says.
- The rotations are the right ones for their angles, a scaled quaternion is the same rotation, and
  the arithmetic of rotations and distances is right. The claims share that arithmetic with the
  code, so the C++ tests work it all out again with their own.
- A target in the world is turned into the right goal in the character's frame. The proof of a slow
  body measures a target's speed by that goal.
- A Follower plays the keyed animation on time, even past 180 degrees, and settles back to it whatever
  the stiffnesses.
- No elbow flips, and motion is smooth well within the speed limit. So it is while a lower rank gives
  way and goes back.
- A fading share asks for the right place, and fades are smooth and on time, as far as SURVEYS.md says.
  A share of 0 gives the very same poses as leaving it out.
- A joint that's being eased gets to its keyed angles within 400 frames, at the scenes' speed limit or
  none, and targets that were met are kept meanwhile, as far as SURVEYS.md says. One that the speed
  limit left behind catches up. Locked joints take their keys in a Follower's first frame if all are
  within 0.15 radians of them, and are otherwise eased there. A fade's free pose has the same locks.
  The order of the locks doesn't matter, and a refusal names the right one.
- A trapped limb finds its way out. Of 500 wild drags, 7 ended over 1 cm farther off than `solve`
  does, by up to 11 cm. All 7 ended far across the body, over a meter to the other side.
- The C++ wrapper in include/posing.hpp passes everything on unchanged. It refuses a twist axis that's
  none of the three, which would end the process if it were passed to the C interface directly.

## How it works

Each rank in turn gets as close as it can by Newton's method, within the limits, while the ranks
above it are held in place. What freedom is left goes to the keyed pose. A Follower also keeps
knees and other joints a little off their limits, and leashes every joint to where it last was, so
that a slow target gives a slow body. While a higher rank moves, lower ones give up some reach to
leave its joints room. Weights are turned into plain targets before any of that, and a lock closes a
joint's limits in on one set of angles.

Start reading at posing.stet, and then solver/search.stet. AGENTS.md says where the rest is, and how to
run the tests.

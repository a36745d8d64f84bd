# Reviews

## 2027-01-07: other joints, other rigs and keyed animation

Looked where the review below didn't, with a release build from C++. About 2,500 drawn clips had
targets for the head, chest, pelvis, elbows and knees; hands that outrank the feet; ranks that swap;
targets that come and go; tremor and single-precision input; a placement thousands of kilometers
out; low speed limits; and a new Follower in the middle of a drag or a fade. Also tried keyed walks
and flips, a target on every joint, a quadruped, and tails of up to 80 joints. As a host, tried
20,000 short-lived threads, 64 KB stacks, other floating-point modes and a clip of 40,000 frames,
with no crash or leak.

The cases below use the sample human, standing, with its usual travel and its feet pinned flat at
rank 2. Frame 0 is posed alone, and the clip follows at the scenes' speed limit unless it says
otherwise. Every motion has the scenes' easing.

### Bugs
All three have since been fixed. The commits tell of each.
1. **A lower-ranked hand keeps its target while a ducking head loses its own by 34 cm.** There are no
   locks or fades.
   - Input: the head's target has rank 1, and goes from (0, 1.64, 0) to (0.01, 1.17, 0.04) over frames
     60 to 180, at under 6 mm a frame. The right hand's is still, at (-0.16, 1.12, 0.52), with rank 0.
     The clip ends at frame 420.
   - Right answer: the head stays within 2 cm of its target, since the higher rank wins (SPEC.md, and
     rule 3 of NOTES.md). With no target for the hand, it's within 0.1 mm throughout. And `solve` meets
     both targets in every frame.
   - What happened: the head was 338 mm off in frame 192, with the hand on its own target, and over
     2 cm off for 94 frames. It was 314 mm with no speed limit, and 330 mm if the duck takes 400 frames.
     The hand cost the head over 2 cm in 14 of 200 ducks with the hand in easy reach, half of them with
     no speed limit. README.md counts none. With the chest's target in place of the head's, none did.
2. **A keyed turn from quaternions throws the body about as it swings past 180 degrees,** unless it
   has no lean at all.
   - Input: give the pelvis limits of 2 pi each way on every axis, and have no targets or pins. In each
     frame, get the keyed pose from `pose_from_rotations`. The pelvis's rotation is Rx(a) times
     Rz(0.05), which is a lean of 3 degrees, and a goes from 0 to 200 degrees over frames 10 to 130, as
     in a handstand. The other joints have their standing rotations. The clip ends at frame 220.
   - Right answer: the keyed animation, on time (README.md, and NOTES.md on a joint that moves no
     target). It's within the limits, and turns by at most 0.044 radians a frame, where the speed limit
     is 0.15. It's played exactly with no lean, or with no speed limit.
   - What happened: a joint was 1.85 m from its keyed place in frame 121, and the body was over 2 cm
     off for 37 frames. A joint moved 195 mm in a frame, where the keys move 42 mm at most.
   - An arm that's raised overhead does it too. Take README.md's arm, with those limits on the shoulder
     and the elbow keyed to (-0.5, 0, 0). Turn the shoulder about the axis (-1, 0.02, 0) over the same
     frames. The arm was 100 mm off its keys on the way to 180 degrees, and 1.03 m on the way to 200.
     With no speed limit and a target on the hand's own keyed place, the turn to 200 spun the upper arm
     by 0.57 radians in a frame.
3. **Pinned feet go through the floor as the placement sinks, if the root is free to shift.**
   - Input: there are no targets but the feet. The placement goes from the origin to (0, -0.25, 0) over
     frames 10 to 40.
   - Right answer: the feet stay within 1 mm (rule 3). The speed limit doesn't force them off, since
     they do stay, at that limit, when the root can't shift.
   - What happened: in frame 24 the feet were 5.7 and 5.4 mm off, with the left one below its pin. If
     the placement sinks by 0.35 over frames 10 to 34, it's 9.8 mm, and over 1 mm for 3 frames. Of 500
     clips from `clips::any_sinking`, a foot slipped in 38 with the usual travel, by up to 12 mm, and in
     none with no travel, which is how the survey plays them.

### For the owner to decide
The owner has since decided that these stay, and README.md warns of them.
- **Planting one foot can move the other,** since equal ranks share a shortfall. With the right hand at
  (-0.11, 0.57, 0.27) and rank 0, pin just the left foot, and add the right one's pin from frame 61.
  The left foot is up to 15 mm off, for 2 frames. It slipped in 12 of 40 such clips.
- **A ducking head can get trapped with no lower rank at all.** Take bug 1's head to
  (-0.02, 1.2, -0.01), with no target for the hand. It's up to 111 mm off, and over 2 cm for 64 frames.
- **A pin has to be still to the last bit.** Play bug 3's clip with no travel, and add 1e-9 to the pins'
  z in every other frame, as a tool's rounding might. A foot slips 2.5 mm, even with no speed limit.

## 2027-01-07: fades and locks

Read the library and its claims, and tried a release build from C++: about 1,400 drawn clips with locks
set, taken off or keyed to move, under one hand or two; a walk with fading feet; two targets for one
joint; weights next to 0 and 1; reordered targets and locks; centimeters; 2,000 locked requests built
from known poses, all of which were met; and 400 random skeletons with changing locks and weights.

The cases below use the sample human, standing, with its usual travel and its feet pinned flat at
rank 2. Frame 0 is posed alone, and the clip follows at the scenes' speed limit unless it says
otherwise. The back is the pelvis, the waist and the chest. The handle is at (-0.2, 1.05, 0.6).

### Bugs
Both have since been fixed. The commits tell of each.
1. **A lower rank takes a hand off its rail when the back is locked in the middle of a clip.**
   - Input: the left hand's target is still, at (0.28, 1.3, -0.08), with rank 1. The right hand's is
     still, at (0.66, 0.09, 1.15), with rank 0. The back is locked from frame 31 to the end, at 400.
   - Right answer: the left hand stays on its target, since the higher rank wins (SPEC.md, and rule 3
     of NOTES.md, which allows 2 cm). With no target for the right hand, it does stay. And `solve` meets
     it and both feet with the back locked at any of the angles that the back goes through.
   - What happened: the left hand was up to 204 mm off, and over 2 cm off for 93 frames. With no speed
     limit it was 193 mm. With the targets at (0.35, 1.44, 0.08) and (0.64, 0.62, 0.46), it was 84 mm.
     It lost over 2 cm in 14 of 200 clips with the left hand in `clips::left_near` and the right in
     `drags::anywhere`, and in none of 100 with the right in `drags::easy`. README.md counts none.
2. **A target whose weight is steady gives way to a lower-ranked one that fades in on the same joint.**
   - Input: the right hand has the handle with rank 1, at a weight of 0.5 throughout. It also has a
     target at (-0.5, 1.4, 0.2) with rank 0, whose weight rises from 0 to 0.8 over frames 30 to 60, with
     the scenes' easing, and stays there.
   - Right answer: the hand stays halfway to the handle, as it does in every frame from `solve`, and in
     the clip without the second target. Rule 3 holds however a lower rank fades. The owner let a target
     that's *fading out* give in, and this one's weight never changes. Nor does the free pose.
   - What happened: the hand was drawn 119 mm from there, and then drifted back. It was over 2 cm off
     for 52 frames. If the second weight rises to 0.95, it's 216 mm, or 87 mm if that takes 300 frames.
     It's the same with no speed limit.

### For the owner to decide
The owner has since decided these. The first two stay, and README.md warns of them. NOTES.md has the
rules for the others.
- **Changing a lock in a Follower's first frame jolts the body.** A tool makes a new Follower after
  each scrub or undo, so this can happen anywhere in a clip. The right hand's target is still, and
  there's no speed limit. Made one frame later, neither change moves a joint over 13 mm in a frame.
  - With the hand at (-0.2, 0.9, 0.55), lock the back from frame 1. A joint moves 104 mm in that frame,
    or 85 mm at the scenes' limit.
  - With the hand at (-0.35, 1.15, 1.1), lock the back in frame 0 only. A joint moves 357 mm in frame 1,
    or 189 mm at the scenes' limit.
- **A locked joint falls behind keys that are fast in a Follower's first frame,** even with no speed
  limit, and though no target ever bent it. Lock the left elbow throughout, and key its y angle to fall
  by 0.2 radians in each of frames 1 to 8. It's up to 0.175 off its keys, for 19 frames. If the key steps
  to -1.5 in frame 1, it's off for 60. If either starts a frame later, it's never off.
- **A lock on a bent joint can take over three seconds to hold.** The back takes 200 frames in bug 1.
- **A pinned foot can slip for a lower rank while leg joints are locked.** With the right hand at
  (0.7, 1.95, 0.72), lock both hips from frame 31. A foot is up to 6 mm off, and over 1 mm for 65 frames.
  With no target for the hand, it stays put. That happened in 14 of 100 such clips, and in none of 200
  with both knees locked, or one knee and its ankle.

## 2027-01-06: an independent review

Read the library and its claims, and tried it from C++: slow drags with one and two hands, with and
without rotations; a knob; keyed turns from quaternions; a placement that moves over pinned feet;
targets held still for 700 frames; 3,000 requests built from known poses; stiffnesses from 1e-6 to
1e12; reordered targets; 40 ranks; and 10,000 idle joints.

Five bugs were found and fixed. The commits tell of each.
1. A wrist that unwound unleashed the whole body, which moved up to a meter in a frame.
2. Bones could twist by 50 degrees in a frame of a slow drag.
3. A keyed turn from quaternions spun a whole turn backward at 180 degrees.
4. One very stiff joint kept the whole body from settling to its keyed pose.
5. Targets that were listed in another order were taken for new ones.

### For the owner to decide
The owner has since decided these, and NOTES.md has the rules.
- **A pinned foot can lose to a lower rank's earlier pull.** Plant the sample human's feet, and take
  its right hand from its side to (0.748, 1.86, 0.763) in 1.5 s. From 2 s to 2.5 s, move the placement
  to (-0.086, -0.203, 0.033) and turn it 0.7 radians about y, with the scenes' easing and speed
  limit. The left foot was up to 54 mm off, for 25 frames. With no target for the hand, it stayed put.
- **A joint can't turn without end.** NOTES.md asks about both of these.
- **The author's two questions stand.** The tests still show a moving hand trapped by a lower rank's
  pull, and 38 of 200 floor drags still lag, by up to 9 cm.
- **A limb that swings around has no leash.** With no speed limit, it gets around in 12 frames.
- **`solve` can miss a pose that exists.** It missed 18 of 3,000 sets of four targets with rotations,
  by 3.5 cm and 11 degrees in the worst that were looked at. Half the sets had many joints on their
  limits. More restarts would cost time on every target that's out of reach.
- **A bad twist axis still ends the process if it's passed to the C interface directly.** C++ callers
  are safe through posing.hpp. Others can call through `posing_TRY`.

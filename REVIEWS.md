# Reviews

## 2027-01-06: an independent review

Read the library and its claims, and tried it from C++: slow drags with one and two hands, with and
without rotations; a knob; keyed turns from quaternions; a placement that moves over pinned feet;
targets held still for 700 frames; 3,000 requests built from known poses; stiffnesses from 1e-6 to
1e12; reordered targets; 40 ranks; and 10,000 idle joints.

Five bugs were found and fixed. The commits tell of each.
1. A wrist that unwound unleashed the whole body, which moved up to a meter in a frame.
2. Bones could twist by 50 degrees in a frame of a slow drag.
3. A keyed turn from quaternions spun a whole turn backward at 180 degrees.
4. One very stiff joint kept the whole body from settling to its keyed pose.
5. Targets that were listed in another order were taken for new ones.

### For the owner to decide
The owner has since decided these, and NOTES.md has the rules.
- **A pinned foot can lose to a lower rank's earlier pull.** Plant the sample human's feet, and take
  its right hand from its side to (0.748, 1.86, 0.763) in 1.5 s. From 2 s to 2.5 s, move the placement
  to (-0.086, -0.203, 0.033) and turn it 0.7 radians about y, with the scenes' easing and speed
  limit. The left foot was up to 54 mm off, for 25 frames. With no target for the hand, it stayed put.
- **A joint can't turn without end.** NOTES.md asks about both of these.
- **The author's two questions stand.** The tests still show a moving hand trapped by a lower rank's
  pull, and 38 of 200 floor drags still lag, by up to 9 cm.
- **A limb that swings around has no leash.** With no speed limit, it gets around in 12 frames.
- **`solve` can miss a pose that exists.** It missed 18 of 3,000 sets of four targets with rotations,
  by 3.5 cm and 11 degrees in the worst that were looked at. Half the sets had many joints on their
  limits. More restarts would cost time on every target that's out of reach.
- **A bad twist axis still ends the process if it's passed to the C interface directly.** C++ callers
  are safe through posing.hpp. Others can call through `posing_TRY`.

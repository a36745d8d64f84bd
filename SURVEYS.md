# Surveys

Nobody can see a target's future, so a few clips miss the numbers in NOTES.md. This page counts them.
Each survey plays drawn clips, which are the same in every run, and fails if its numbers get worse. The
scripts in slow/ take several minutes each, so run them by hand after a change to the solver.

## How slow drags do

`slow/drag_survey.sh` drags the sample human's hand from its side at 2 mm a frame or less, with the feet
pinned, at three speed limits. Of its 1,200 drags, none moves a joint over 15 mm in a frame. After
120 still frames, every one is within 1 mm of its target, or at full stretch, within 5 mm of the
closest pose's shortfall. But on the way, some lag over 2 cm behind the closest pose:

| Where the drag goes | Lagged, of 200 | Worst lag |
|-|-|-|
| Low, up to 0.7 m in front | 0 | |
| High | 0 | |
| Far, at least 0.35 m up, and back into reach | 0 | |
| Anywhere in front | 3 | 7 cm |
| Anywhere in front, and back to the side | 2 | 2.5 cm |
| Under 0.35 m up, and 0.7 to 1.4 m in front | 38 | 9 cm |

Every one that lagged went under 0.25 m up and over 0.75 m in front. There the closest pose has the
hips to the left, to the right or in a deep squat, and which it is changes along the way. The body
takes a second or two to shift over calmly, and may do so after the target has stopped. The survey
fails if any of those numbers gets worse.

## How ranks do over a clip

`slow/clip_survey.sh` plays the sample human with its feet pinned, with and without a lowest-ranked
target for the right hand.
In none does a foot that stays put without that target slip 1 mm with it. The table counts
those in which it costs a higher-ranked joint over 2 cm, and those in which the right hand is
over 5 mm farther off than in the closest pose after 120 still frames. The survey fails if any of
that gets worse.

| The clip | Clips | Cost the higher rank | Ended short |
|-|-|-|-|
| The placement moves during a pull in front | 300 | | 1, by 26 mm |
| The same, with a pull anywhere around | 300 | | 1, by 96 mm |
| It sinks 15 to 25 cm during a pull that's high and far | 200 | | 4, by up to 10 cm |
| It moves during a pull in front, and the root can't shift | 100 | | 0 |
| The left hand slides forward on a rail, after a pull across it | 200 | 0 | 0 |
| It slides on any rail in easy reach, after a pull anywhere | 200 | 2, by up to 83 cm | 6, by up to 81 cm |
| It moves within reach during a wild pull | 100 | 0 | 7, by up to 58 cm |
| It goes out of reach during a wild pull | 100 | 1, by 61 cm | 10, by up to 18 cm |
| The head ducks 20 to 60 cm, over a hand in easy reach | 200 | 0 | 0 |
| The same, over a hand anywhere in front | 100 | 0 | 3, by up to 73 mm |
| The pelvis, chest, neck, or a shoulder, elbow or knee moves, over a hand in easy reach | 200 | 1, by 13 cm | 0 |

The placement moves up to 0.15 m each way, 0.25 m down and 0.7 radians around, in half a second. The
left hand moves at up to 8 mm a frame, and the other joints at up to 9. Where the left hand loses,
its arm has been wound into a corner, and it lets go and swings around. On the rails, the right hand
was on its own target until then, and so never gave way. A right hand that ends short is either
still gliding to a better pose, or has found no way there that keeps the higher ranks, as when the
legs are wedged against the ankles' limits.

The survey also sinks, slides and turns the placement over straight legs, with no other target. It
plays 1,000 such clips with a root that can't shift, 1,000 with the usual travel, and 1,000 with a
drawn one. The feet stay within 1 mm in all of them. The quickest are played with no speed limit,
since the scenes' limit would force the feet behind.

`test/clips.sh` plays a few clips of most of these kinds, and `test/ranks.sh` a few in which a foot
steps, a hand is pinned or the right hand swings around. The higher ranks hold in all of them.

## How fades do

`slow/fade_survey.sh` plays 100 fades of each of these kinds on the sample human, with the feet
pinned, at three speed limits. In none does a foot, or a held hand that outranks the fades, slip 1 mm.
A slow fade goes in and out at 2 mm a frame. The others take 30 to 120 frames. The survey fails if
any of these numbers gets worse.

| The fade | Too fast | Late | Ended off |
|-|-|-|-|
| Slow: low, high, far or anywhere in front, or crouched (five kinds) | 0 | 0 | 0 |
| Slow, far along the floor | 0 | 18, by up to 9 cm | 0 |
| One hand in easy reach, with or without a rotation or a crouch | 0 | 0 | 0 |
| The same, anywhere in front | 11, up to 12 cm | 1, by 5 cm | 0 |
| Both hands in easy reach, overlapping, and in half the crouch too | 0 | 0 | 0 |
| The same, anywhere in front | 0 | 26, by up to 97 cm | 1, by 42 cm |
| A hand on a rail, while a lower-ranked one strains | 2, up to 33 mm | 0 | 1, by 15 mm |
| A pull anywhere in front, under a hand that holds a rail | 5, up to 12 cm | 3, by up to 4 cm | 0 |
| A pull anywhere in front, while the placement moves | 0 | 5, by up to 12 cm | 1, by 33 cm |

- *Too fast* gives a joint's longest move in a frame. It counts if that's over 15 mm, and for a fade
  that isn't slow, also over three times the speeds of the fades and the placement, added up.
- *Late* is over 2 cm behind the closest pose as a weight reaches 1, or at any time in a slow fade.
- *Ended off* is after 120 still frames. A held target is then over 1 mm off, or 5 mm behind the
  closest pose if it's out of reach. Or all has faded out, and a joint is over 3 cm from where it
  would have been with no fade, as when the hips have settled to the other side after a sink.

Most of "anywhere in front" is out of reach. A body that leans out after a quick target moves much
faster than the hand does, and a limb can get trapped and have to swing around, as in a drag. The
floor's lag is a drag's too: along the same 120 lines, 22 fades and 22 drags lagged.

`test/fades.sh` plays a few of most of these kinds, along with a foot that lifts or rolls, and a hand
that goes from one handle to another.

## How locks do

`slow/lock_survey.sh` plays 100 clips of each of these kinds on the sample human, with the feet
pinned and the right hand's target anywhere in front, at the scenes' speed limit or none. The survey
fails if any of these numbers gets worse.

| The clip | What's locked | A foot slipped | Too fast | Ended short | Longest easing |
|-|-|-|-|-|-|
| A slow drag | The back | 0 | 0 | 0 | |
| | Knees, or more of one leg | 0 | 1, at 46 mm | 0 | |
| | Part of the arm | 0 | 0 | 4, by up to 22 mm | |
| | A quarter of all joints | 0 | 0 | 2, by up to 18 cm | |
| Locks go on and come off | The back | 0 | 0 | 0 | 190 frames |
| | Knees, or more of one leg | 0 | 1, at 44 mm | 4, by up to 26 mm | 138 |
| | Part of the arm | 0 | 4, up to 13 cm | 1, by 12 mm | 149 |
| | A quarter of all joints | 5, by up to 6 mm | 2, up to 27 cm | 1, by 5 mm | 301 |
| Locked joints are keyed to move | The back | 0 | | 1, by 12 mm | |
| | Knees, or more of one leg | 1, by 2 mm | | 0 | |
| | Part of the arm | 0 | | 0 | |
| | A quarter of all joints | 1, by 4 mm | | 1, by 7 mm | |

- *Too fast* is a joint that moves over 15 mm in a frame. In those that were looked at, a trapped
  limb was swinging around.
- *Ended short* is behind the closest pose after at least 120 still frames, by 1 mm, or by 5 mm if
  the target is out of reach.
- A foot slips over 1 mm only where leg joints are locked. In the easings that were looked at, their
  angles on the way left no pose that keeps both feet.

The survey also sets locks in mid-clip over still targets, and looks at every frame of the easing.
That never turns back, and is over within 400 frames. The table counts the clips in which a foot slips
over 1 mm, and those in which the higher-ranked hand is over 2 cm off a target that stays in reach.

| What's locked | The hands | Clips | A foot slipped | The hand was lost |
|-|-|-|-|-|
| The back | The left on a rail, and the right anywhere in front | 200 | 0 | 1, by 10 cm |
| The back | The right, low | 200 | 0 | 0 |
| Both hips | The right, anywhere in front | 100 | 0 | 0 |
| A quarter of all joints | The left on a rail, and the right anywhere in front | 100 | 3, by up to 11 mm | 3, by up to 20 cm |

A rail is still lost where a pull far across the body has already wound that arm behind the back. It
then has to let go and swing around. The 40 rails in `test/locks.sh` have 3 of those, by up to 46 cm.

`test/locks.sh` plays a few with the back or the legs locked, along with locks that flicker, and one
that's set during a fade.

## How keyed turns do

`test/turns.sh` keys an arm by quaternions to swing 190 to 260 degrees, in 300 drawn ways. Every joint
is within 1 mm of its keyed place in every frame, whether the shoulder is locked or not. A target on
the hand's keyed place is kept within 1 mm, and no joint then really turns over 0.15 radians in a frame.

A target that draws the arm off its keys has it pass 180 degrees at another time than they do, where
the speed limit or the joint's limits can hold it back. With the hand drawn in by 4 cm, it was over 2 cm
off in 33 of the 300, by up to 1 m. A joint can also really turn much faster than its keys do, which
is at most 0.14 radians a frame. The test fails if any of these numbers gets worse.

| The speed limit | Swings | With a turn over 0.15 radians in a frame | Over 0.26 | Turns over 0.15 in all | Largest turn |
|-|-|-|-|-|-|
| The scenes', 0.15 | 204 | 65 | 13 | 334 | 0.72 |
| None | 96 | 79 | 70 | 695 | 2.95 |

Three angles that each keep to the scenes' limit turn a joint by 0.26 at most, so anything over that is
a joint whose keyed angles outran the limit.

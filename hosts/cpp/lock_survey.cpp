// Counts how many clips with locks miss the numbers in NOTES.md. SURVEYS.md has the results, and this
// fails if they get any worse.
#include "drawn_locks.hpp"

using namespace locks;

int main() {
  constexpr int count = 100;
  // Each worst miss is rounded up.
  const struct {
    const char *name;
    std::function<Locked(std::mt19937 &)> any_clip;
    Misses slip{}, jump{}, last_gap{};
    int closing = 0;
  } kinds[] = {
      {"a drag, back", any_locked_drag(any_back)},
      {"a drag, legs", any_locked_drag(any_legs), {}, {1, 0.046}},
      {"a drag, arm", any_locked_drag(any_arm), {}, {}, {4, 0.023}},
      {"a drag, any joints", any_locked_drag(any_joints), {}, {}, {2, 0.18}},
      {"switched, back", any_switch(any_back), {}, {}, {}, 190},
      {"switched, legs", any_switch(any_legs), {}, {1, 0.045}, {4, 0.026}, 138},
      {"switched, arm", any_switch(any_arm), {}, {4, 0.14}, {1, 0.013}, 149},
      {"switched, any joints", any_switch(any_joints), {5, 0.007}, {2, 0.28}, {1, 0.006}, 301},
      {"keyed, back", any_keyed(any_back), {}, {}, {1, 0.013}},
      {"keyed, legs", any_keyed(any_legs), {1, 0.003}},
      {"keyed, arm", any_keyed(any_arm)},
      {"keyed, any joints", any_keyed(any_joints), {1, 0.004}, {}, {1, 0.008}},
  };

  unsigned seed = 400;
  bool is_as_reported = true;
  for (const auto &kind : kinds) {
    Tally tally;
    for (Faults faults : measure_drawn(count, kind.any_clip, faults_in, seed++)) tally.add(faults);
    const auto &[slip, jump, lag, last_gap, closing] = tally;
    std::printf("%s: of %d, %d slip a foot (worst %.1f mm), %d jump (%.1f), %d end short (%.1f), closing in %d frames\n",
                kind.name, count, slip.count, slip.worst * 1000, jump.count, jump.worst * 1000, last_gap.count,
                last_gap.worst * 1000, closing);
    is_as_reported &= slip.is_within(kind.slip) && jump.is_within(kind.jump) && last_gap.is_within(kind.last_gap) &&
                      closing <= kind.closing;
  }

  const struct {
    const char *name;
    int count;
    std::function<Clip(std::mt19937 &)> any_clip;
    Misses feet{}, hand{};
  } late[] = {
      {"late, back, over a rail", 200, any_late_lock(just(back), places::anywhere, places::left_near), {}, {1, 0.098}},
      {"late, back, a low hand", 200, any_late_lock(just(back), places::low_reach)},
      {"late, hips", 100, any_late_lock(just(hips), places::anywhere)},
      {"late, any joints, over a rail", 100, any_late_lock(any_joints, places::anywhere, places::left_near), {3, 0.011}, {3, 0.197}},
  };
  for (const auto &kind : late) {
    Misses feet, hand;
    for (Knock knock : measure_drawn(kind.count, kind.any_clip, knock_in, seed++)) {
      feet.add(knock.foot, max_foot_slip);
      hand.add(knock.hand, max_loss);
    }
    std::printf("%s: of %d, %d slip a foot (worst %.1f mm), and %d knock a hand off (%.1f)\n", kind.name, kind.count,
                feet.count, feet.worst * 1000, hand.count, hand.worst * 1000);
    is_as_reported &= feet.is_within(kind.feet) && hand.is_within(kind.hand);
  }
  CHECK(is_as_reported);
}

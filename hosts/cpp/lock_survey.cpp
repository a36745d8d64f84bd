// Counts how many clips with locks miss the numbers in NOTES.md. README.md has the results, and this
// fails if they get any worse.
#include "drawn_locks.hpp"

using namespace locks;

int main() {
  constexpr int count = 100;
  // Each worst miss is rounded up.
  const struct {
    const char *name;
    std::function<Locked(std::mt19937 &)> any_clip;
    Misses slip{}, jump{}, last_gap{};
    int closing = 0;
  } kinds[] = {
      {"a drag, back", any_locked_drag(any_back)},
      {"a drag, legs", any_locked_drag(any_legs), {}, {1, 0.046}},
      {"a drag, arm", any_locked_drag(any_arm), {}, {}, {4, 0.023}},
      {"a drag, any joints", any_locked_drag(any_joints), {}, {}, {2, 0.18}},
      {"switched, back", any_switch(any_back), {}, {}, {}, 190},
      {"switched, legs", any_switch(any_legs), {2, 0.011}, {1, 0.045}, {4, 0.026}, 138},
      {"switched, arm", any_switch(any_arm), {}, {4, 0.14}, {1, 0.013}, 149},
      {"switched, any joints", any_switch(any_joints), {8, 0.012}, {2, 0.28}, {1, 0.006}, 210},
      {"keyed, back", any_keyed(any_back), {}, {}, {1, 0.013}},
      {"keyed, legs", any_keyed(any_legs), {1, 0.003}},
      {"keyed, arm", any_keyed(any_arm)},
      {"keyed, any joints", any_keyed(any_joints), {1, 0.004}, {}, {1, 0.008}},
  };

  unsigned seed = 400;
  bool is_as_reported = true;
  for (const auto &kind : kinds) {
    Misses slip, jump, last_gap;
    int closing = 0;
    for (Faults faults : faults_in_all(count, kind.any_clip, seed++)) {
      slip.add(faults.slip, 0);
      jump.add(faults.jump, 0);
      last_gap.add(faults.last_gap, 0);
      closing = std::max(closing, faults.closing);
    }
    std::printf("%s: of %d, %d slip a foot (worst %.1f mm), %d jump (%.1f), %d end short (%.1f), closing in %d frames\n",
                kind.name, count, slip.count, slip.worst * 1000, jump.count, jump.worst * 1000, last_gap.count,
                last_gap.worst * 1000, closing);
    is_as_reported &= slip.is_within(kind.slip) && jump.is_within(kind.jump) && last_gap.is_within(kind.last_gap) &&
                      closing <= kind.closing;
  }
  CHECK(is_as_reported);
}

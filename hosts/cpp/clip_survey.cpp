// Counts how many clips of each kind miss the numbers in NOTES.md. SURVEYS.md has the results, and
// this fails if they get any worse.
#include "ranks.hpp"

using namespace ranks;

namespace {

Clip any_carrying_with_no_travel(std::mt19937 &random) {
  Clip clip = any_carrying(places::anywhere)(random);
  clip.travel = {};
  return clip;
}

}  // namespace

int main() {
  // Each worst miss is rounded up.
  const struct {
    const char *name;
    int count;
    std::function<Clip(std::mt19937 &)> any_clip;
    Misses feet, higher, last_gap;
  } kinds[] = {
      {"carried, pulled in front", 300, any_carrying(places::anywhere), {}, {}, {1, 0.026}},
      {"carried, pulled all around", 300, any_carrying(places::all_around), {}, {}, {1, 0.096}},
      {"carried deep, pulled high and far", 200, any_carrying(places::high_and_far, 0.15), {}, {}, {4, 0.104}},
      {"carried with no travel", 100, any_carrying_with_no_travel, {}, {}, {}},
      {"a rail, pulled across", 200, any_sliding(places::across, places::by_left_hip, places::left_front), {}, {}, {}},
      {"any rail, pulled all around", 200, any_sliding(places::all_around, places::left_near, places::left_easy), {}, {2, 0.84}, {6, 0.82}},
      {"wild, in reach", 100, any_wild(places::left_easy, 240), {}, {}, {7, 0.59}},
      {"wild, out of reach", 100, any_wild(places::left_far, 360), {}, {1, 0.62}, {10, 0.19}},
      {"a duck, over a hand in easy reach", 200, any_duck(places::easy), {}, {}, {}},
      {"a duck, over a hand anywhere in front", 100, any_duck(places::anywhere), {}, {}, {3, 0.073}},
      {"another joint, over a hand in easy reach", 200, any_other_joint, {}, {1, 0.134}, {}},
  };

  unsigned seed = 200;
  bool is_as_reported = true;
  for (const auto &kind : kinds) {
    Misses feet, higher, last_gap;
    for (Cost cost : measure_drawn(kind.count, kind.any_clip, cost_in, seed++)) {
      feet.add(cost.foot_slip, max_foot_slip);
      higher.add(cost.loss, max_loss);
      last_gap.add(cost.last_gap, max_last_gap);
    }
    std::printf("%s: of %d, %d slip a foot (worst %.1f mm), %d cost a higher rank (%.1f), and %d end short (%.1f)\n",
                kind.name, kind.count, feet.count, feet.worst * 1000, higher.count, higher.worst * 1000,
                last_gap.count, last_gap.worst * 1000);
    is_as_reported &= feet.is_within(kind.feet) && higher.is_within(kind.higher) && last_gap.is_within(kind.last_gap);
  }

  auto slip_in = [](const Clip &clip) { return foot_slip(play(clip)); };
  const struct {
    const char *name;
    Clip (*any_clip)(std::mt19937 &);
    Misses feet{};
  } sinks[] = {
      {"no travel", any_sinking},
      {"the usual travel", any_sinking_with_travel},
      {"any travel", any_sinking_with_any_travel},
  };
  for (const auto &kind : sinks) {
    Misses feet;
    for (double slip : measure_drawn(1000, kind.any_clip, slip_in, 208)) feet.add(slip, max_foot_slip);
    std::printf("sunk with %s: of 1000, %d slip a foot (worst %.1f mm)\n", kind.name, feet.count, feet.worst * 1000);
    is_as_reported &= feet.is_within(kind.feet);
  }
  CHECK(is_as_reported);
}

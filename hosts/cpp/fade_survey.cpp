// Counts how many fades of each kind miss the numbers in NOTES.md. SURVEYS.md has the results, and
// this fails if they get any worse.
#include "drawn_fades.hpp"

using namespace fades;

int main() {
  constexpr int count = 100;
  // Each worst miss is rounded up.
  const struct {
    const char *name;
    std::function<Drawn(std::mt19937 &)> any_fade;
    Misses jumps{}, lags{}, last_gaps{};
  } kinds[] = {
      {"slow, low", any_slow(places::low)},
      {"slow, high", any_slow(places::high)},
      {"slow, far", any_slow(places::far)},
      {"slow, anywhere in front", any_slow(places::anywhere)},
      {"slow, anywhere in front, crouched", any_slow(places::anywhere, {crouch})},
      {"slow, far along the floor", any_slow(places::far_floor), {}, {18, 0.09}},
      {"one hand, in easy reach", any_hand(places::easy)},
      {"one hand, anywhere in front", any_hand(places::anywhere), {11, 0.12}, {1, 0.047}},
      {"overlapping, in easy reach", any_overlap(places::easy)},
      {"overlapping, anywhere in front", any_overlap(places::anywhere), {}, {26, 0.98}, {1, 0.43}},
      {"a rail over a strain", any_rail_over_a_strain, {2, 0.033}, {}, {1, 0.015}},
      {"a pull under a rail", any_pull_under_a_rail, {5, 0.12}, {3, 0.04}},
      {"carried", any_carried, {}, {5, 0.124}, {1, 0.335}},
  };

  unsigned seed = 300;
  bool is_as_reported = true;
  for (const auto &kind : kinds) {
    Tally tally;
    for (Faults faults : measure_drawn(count, kind.any_fade, faults_in, seed++)) tally.add(faults);
    const auto &[slips, jumps, lags, last_gaps, closing] = tally;
    std::printf("%s: of %d, %d slip (worst %.1f mm), %d jump (%.1f), %d lag (%.1f), and %d end off (%.1f)\n", kind.name,
                count, slips.count, slips.worst * 1000, jumps.count, jumps.worst * 1000, lags.count, lags.worst * 1000,
                last_gaps.count, last_gaps.worst * 1000);
    std::fflush(stdout);
    is_as_reported &= slips.count == 0 && jumps.is_within(kind.jumps) && lags.is_within(kind.lags) &&
                      last_gaps.is_within(kind.last_gaps);
  }
  CHECK(is_as_reported);
}

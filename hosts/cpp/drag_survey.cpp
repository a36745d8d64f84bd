// Counts how many slow drags of each kind miss the numbers in NOTES.md. SURVEYS.md has the results,
// and this fails if they get any worse.
#include "drags.hpp"

using namespace drags;
using namespace places;

int main() {
  constexpr int count = 200;
  constexpr Range at_side{right_side, right_side};
  // SURVEYS.md rounds each worst lag, so these leave room for that.
  const struct {
    const char *name;
    std::vector<Range> regions;
    int most_lags = 0;
    double worst_lag = max_lag;
  } kinds[] = {
      {"low", {low}},
      {"high", {high}},
      {"far, and back", {far, easy}},
      {"anywhere in front, and back to the side", {anywhere, at_side}, 2, 0.026},
      {"anywhere in front", {anywhere}, 3, 0.075},
      {"far along the floor", {far_floor}, 38, 0.095},
  };

  unsigned seed = 100;
  bool is_as_reported = true;
  for (const auto &[name, regions, most_lags, reported_lag] : kinds) {
    int lurches = 0, lags = 0, stops_short = 0;
    double longest_move = 0, worst_lag = 0;
    std::vector<Drag> drags = random_drags(count, regions, seed++);
    std::vector<Outcome> outcomes = play_all(drags);
    for (int index = 0; index < count; index++) {
      const Outcome &outcome = outcomes[index];
      if (!outcome.is_good()) describe(drags[index], outcome);
      lurches += !outcome.is_calm();
      lags += !outcome.keeps_up();
      stops_short += !outcome.arrives();
      longest_move = std::max(longest_move, outcome.longest_move);
      worst_lag = std::max(worst_lag, outcome.lag);
    }
    std::printf("%s: of %d, %d lurch (longest move %.1f mm), %d lag (worst %.0f mm), and %d stop short\n",
                name, count, lurches, longest_move * 1000, lags, worst_lag * 1000, stops_short);
    is_as_reported &= lurches == 0 && stops_short == 0 && lags <= most_lags && worst_lag <= reported_lag;
  }
  CHECK(is_as_reported);
}

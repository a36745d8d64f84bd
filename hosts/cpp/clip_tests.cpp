// Tests that pins and higher ranks hold over whole clips.
#include "clips.hpp"

using namespace clips;

namespace {

void straight_legs_bend_in_time_as_the_placement_sinks() {
  for (auto [frames, max_head_move] : {std::pair{20, 0.085}, {40, 0.040}}) {
    std::vector<Solution> solutions = play(sinking({{0, -0.3, 0}, 0, frames}));
    CHECK(foot_slip(solutions) <= max_foot_slip);
    CHECK(longest_move(solutions, human::head) <= max_head_move);
  }
}

void feet_stay_put_however_the_placement_sinks() {
  auto slip_in = [](const Clip &clip) { return foot_slip(play(clip)); };
  for (double slip : map_in_threads(draw(100, any_sinking), slip_in)) CHECK(slip <= max_foot_slip);
}

}  // namespace

int main() {
  straight_legs_bend_in_time_as_the_placement_sinks();
  feet_stay_put_however_the_placement_sinks();
}

// Tests that pins and higher ranks hold over whole clips.
#include "clips.hpp"

using namespace clips;

namespace {

void straight_legs_bend_in_time_as_the_placement_sinks() {
  for (auto [frames, max_head_move] : {std::pair{20, 0.085}, {40, 0.040}}) {
    std::vector<Solution> solutions = play(sinking({{0, -0.3, 0}, 0, frames}));
    CHECK(foot_slip(solutions) <= max_foot_slip);
    CHECK(longest_move(solutions, human::head) <= max_head_move);
  }
}

void feet_stay_put_however_the_placement_sinks() {
  auto slip_in = [](const Clip &clip) { return foot_slip(play(clip)); };
  for (double slip : map_in_threads(draw(100, any_sinking), slip_in)) CHECK(slip <= max_foot_slip);
}

// After the Follower's first frame, the placement sinks at 2 mm a frame, which comes on top of each bound.
void the_body_only_hurries_where_a_pin_needs_it() {
  auto request_at = [](int frame) {
    double depth = 0.002 * std::max(frame - 1, 0);
    return Request{human::standing(), scenes::planted_feet(), {no_turn, {0, -depth, 0}}};
  };
  std::vector<Solution> shifting = play({150, request_at, no_limit});
  std::vector<Solution> fixed = play({150, request_at, no_limit, {}});
  std::vector<Solution> once_bent(fixed.begin() + 4, fixed.end());
  CHECK(foot_slip(shifting) <= max_foot_slip && foot_slip(fixed) <= max_foot_slip);
  for (int joint = 0; joint <= human::right_toe; joint++) {
    CHECK(longest_move(shifting, joint) <= drags::max_move + 0.002);
    CHECK(longest_move(fixed, joint) <= 2 * drags::max_move + 0.002);
    CHECK(longest_move(once_bent, joint) <= drags::max_move + 0.002);
  }
}

}  // namespace

int main() {
  straight_legs_bend_in_time_as_the_placement_sinks();
  feet_stay_put_however_the_placement_sinks();
  the_body_only_hurries_where_a_pin_needs_it();
}

// Tests that pins and higher ranks hold over whole clips.
#include "ranks.hpp"

using namespace ranks;

namespace {

void straight_legs_bend_in_time_as_the_placement_sinks() {
  for (auto [frames, max_head_move] : {std::pair{20, 0.085}, {40, 0.040}}) {
    std::vector<Solution> solutions = play(sinking({{0, -0.3, 0}, 0, frames}));
    CHECK(foot_slip(solutions) <= max_foot_slip);
    CHECK(longest_move(solutions, human::head) <= max_head_move);
  }
}

void feet_stay_put_however_the_placement_sinks() {
  auto slip_in = [](const Clip &clip) { return foot_slip(play(clip)); };
  for (auto any_clip : {any_sinking, any_sinking_with_travel, any_sinking_with_any_travel}) {
    for (double slip : measure_drawn(100, any_clip, slip_in)) CHECK(slip <= max_foot_slip);
  }
}

void feet_stay_put_as_a_root_that_can_shift_runs_out_of_travel() {
  for (SpeedLimit limit : {scenes::speed_limit, no_limit}) {
    for (Move move : {Move{{0, -0.35, 0}, 0, 24}, {{0, -0.25, 0}, 0, 30}}) {
      Clip clip = with_travel(sinking(move, limit));
      clip.frames = 100;
      std::vector<Solution> solutions = play(clip);
      CHECK(foot_slip(solutions) <= max_foot_slip);
      for (int joint = 0; joint <= human::right_toe; joint++) CHECK(longest_move(solutions, joint) <= 0.110);
    }
  }
}

// After the Follower's first frame, the placement sinks at 2 mm a frame, which comes on top of each bound.
void the_body_only_hurries_where_a_pin_needs_it() {
  auto request_at = [](int frame) {
    double depth = 0.002 * std::max(frame - 1, 0);
    return Request{human::standing(), scenes::planted_feet(), {no_turn, {0, -depth, 0}}};
  };
  std::vector<Solution> shifting = play({150, request_at, no_limit});
  std::vector<Solution> fixed = play({150, request_at, no_limit, {}});
  std::vector<Solution> once_bent(fixed.begin() + 4, fixed.end());
  CHECK(foot_slip(shifting) <= max_foot_slip && foot_slip(fixed) <= max_foot_slip);
  for (int joint = 0; joint <= human::right_toe; joint++) {
    CHECK(longest_move(shifting, joint) <= max_move + 0.002);
    CHECK(longest_move(fixed, joint) <= 2 * max_move + 0.002);
    CHECK(longest_move(once_bent, joint) <= max_move + 0.002);
  }
}

void a_reaching_hand_pulls_no_foot_off_its_pin_as_the_placement_moves() {
  const std::pair<Clip, double> cases[] = {
      {carrying({0.748, 1.86, 0.763}, {{-0.086, -0.203, 0.033}, 0.7}), 0.189},
      {carrying({0.2, 1.53, 1.31}, {{-0.1, -0.24, -0.05}, -0.3}), 0.141},
      {carrying({0.63, 1.66, 1.44}, {{0.14, -0.22, 0.12}}), 0.274},
      {carrying({0.63, 1.66, 1.44}, {{0.14, -0.22, 0.12}}, no_limit), 0.274},
  };
  for (const auto &[clip, last_shortfall] : cases) {
    std::vector<Solution> solutions = play(clip);
    CHECK(foot_slip(solutions) <= max_foot_slip);
    CHECK(solutions.back().shortfalls[2].distance <= last_shortfall);
  }
}

void a_lower_ranked_hand_does_not_corner_one_on_a_rail() {
  const Line rail{{0.4, 1, 0}, {0.4, 1.2, 0.6}};
  const std::pair<Line, double> cases[] = {
      {{{0.16, 1.36, -0.21}, {0.62, 1.63, 1.28}}, 0.202},
      {{{-0.73, 0.38, -0.79}, {1.02, 2, 0.68}}, 0.289},
  };
  for (const auto &[pull, last_shortfall] : cases) {
    std::vector<Solution> solutions = play(sliding(pull, rail, 120));
    CHECK(foot_slip(solutions) <= max_foot_slip && worst_shortfall(solutions, 2) <= max_loss);
    CHECK(solutions.back().shortfalls[2].distance <= 0.001);
    CHECK(solutions.back().shortfalls[3].distance <= last_shortfall);
  }
}

void a_lower_ranked_hand_does_not_corner_a_head_that_ducks() {
  for (SpeedLimit limit : {scenes::speed_limit, no_limit}) {
    std::vector<Solution> solutions =
        play(ducking(human::head, {{0, 1.64, 0}, {0.01, 1.17, 0.04}}, {-0.16, 1.12, 0.52}, 120, limit));
    CHECK(foot_slip(solutions) <= max_foot_slip && worst_shortfall(solutions, 2) <= 0.02);
    for (Shortfall last : solutions.back().shortfalls) CHECK(last.distance <= 0.001);
    for (int joint = 0; joint <= human::right_toe; joint++) CHECK(longest_move(solutions, joint) <= 0.036);
  }
}

void check_ranks_hold(const std::vector<Clip> &drawn) {
  for (Cost cost : map_in_threads(drawn, cost_in)) {
    CHECK(cost.foot_slip <= max_foot_slip);
    CHECK(cost.loss <= max_loss);
    CHECK(cost.last_gap <= max_last_gap);
  }
}

void feet_stay_put_whatever_the_pull_and_the_placement() {
  check_ranks_hold(draw(40, any_carrying(places::high_and_far, 0.15)));
  check_ranks_hold(draw(16, any_carrying(places::all_around)));
}

void a_sliding_hand_keeps_its_rail_whatever_pulls_across_it() {
  check_ranks_hold(draw(24, any_sliding(places::across, places::by_left_hip, places::left_front)));
}

void the_higher_rank_wins_on_any_joint() {
  check_ranks_hold(draw(24, any_duck(places::easy)));
  check_ranks_hold(draw(12, any_other_joint));
}

void a_lower_rank_in_easy_reach_gives_up_nothing() {
  auto worst_in = [](const Clip &clip) { return worst_shortfall(play(clip), 2); };
  for (double worst : measure_drawn(16, any_carrying(places::easy), worst_in)) CHECK(worst <= 0.001);
}

// With no speed limit to hide it, from when the higher rank sets off.
void check_giving_way_is_smooth(std::vector<Clip> drawn, double max_degrees, int max_shudders) {
  for (Clip &clip : drawn) clip.limit = no_limit;
  for (const std::vector<Solution> &solutions : map_in_threads(drawn, play)) {
    CHECK(longest_hinge_turn(solutions, 121) <= max_degrees * human::degree);
    CHECK(shudders(solutions, 121) <= max_shudders);
  }
}

void a_lower_rank_gives_way_and_goes_back_smoothly() {
  check_giving_way_is_smooth(draw(30, any_carrying(places::high_and_far, 0.15), 11), 12, 2);
  check_giving_way_is_smooth(draw(50, any_carrying(places::all_around), 11), 12, 2);

  // Here a hand may be really trapped, and swing around.
  check_giving_way_is_smooth(draw(25, any_sliding(places::all_around, places::left_near, places::left_easy), 11), 20, 4);
}

}  // namespace

int main() {
  straight_legs_bend_in_time_as_the_placement_sinks();
  feet_stay_put_however_the_placement_sinks();
  feet_stay_put_as_a_root_that_can_shift_runs_out_of_travel();
  the_body_only_hurries_where_a_pin_needs_it();
  a_reaching_hand_pulls_no_foot_off_its_pin_as_the_placement_moves();
  a_lower_ranked_hand_does_not_corner_one_on_a_rail();
  a_lower_ranked_hand_does_not_corner_a_head_that_ducks();
  feet_stay_put_whatever_the_pull_and_the_placement();
  a_sliding_hand_keeps_its_rail_whatever_pulls_across_it();
  the_higher_rank_wins_on_any_joint();
  a_lower_rank_in_easy_reach_gives_up_nothing();
  a_lower_rank_gives_way_and_goes_back_smoothly();
}

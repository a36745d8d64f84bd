// Tests targets that have weights, in frames that are posed alone and in clips.
#include "drawn_fades.hpp"

using namespace fades;
using places::handle;

namespace {

const Target hand_on_handle{human::right_hand, handle};

Request taking_handle(double weight, bool is_crouched) {
  Request request = standing_with({weighted(hand_on_handle, weight)});
  if (is_crouched) request.targets.push_back(crouch);
  return request;
}

void a_hand_goes_its_share_of_the_way_from_the_free_pose() {
  const struct {
    double weight;
    bool is_crouched;
    Vec3 hand;
    double shortfall;
  } cases[] = {
      {0, false, {-0.286, 0.898, 0.070}, 0.558}, {0.25, false, {-0.264, 0.936, 0.202}, 0.419}, {1, false, handle, 0},
      {0, true, {-0.286, 0.555, -0.075}, 0.841}, {0.5, true, {-0.243, 0.803, 0.263}, 0.421},
  };
  for (const auto &[weight, is_crouched, hand, shortfall] : cases) {
    Solution solution = posed_alone(taking_handle(weight, is_crouched));
    CHECK(distance(solution.world[human::right_hand].at, hand) <= 0.002);
    CHECK(std::abs(solution.shortfalls[2].distance - shortfall) <= 0.002);
  }
  CHECK(is_same(posed_alone(taking_handle(0, false)).pose, posed_alone(standing_with({})).pose));
  CHECK(is_same(posed_alone(taking_handle(0, true)).pose, posed_alone(standing_with({crouch})).pose));
}

void a_foot_keeps_its_place_and_turns_by_both_weights() {
  const double cases[][3] = {{1, 0.5, 0.2}, {0.5, 0.5, 0.3}, {0.5, 1, 0.2}};
  for (auto [weight, rotation_weight, angle] : cases) {
    Request request = standing_with({});
    request.targets[1].rotation = from_rotation_vector({0, 0.4, 0});
    request.targets[1] = weighted(request.targets[1], weight, rotation_weight);
    Shortfall shortfall = posed_alone(request).shortfalls[1];
    CHECK(shortfall.distance <= 0.002 && std::abs(shortfall.angle - angle) <= 0.005);
  }
}

void a_bad_weight_is_refused_and_leaves_no_trace() {
  std::vector<Target> bad{weighted({99, handle}, 0)};
  for (double weight : {-0.1, 1.5, double(INFINITY), double(NAN)}) {
    bad.push_back(weighted(hand_on_handle, weight));
    bad.push_back(weighted(hand_on_handle, 1, weight));
  }

  const Skeleton skeleton(human::joints(), human::travel);
  Follower pestered(skeleton, human::standing(), scenes::speed_limit);
  Follower left_alone(skeleton, human::standing(), scenes::speed_limit);
  for (int frame = 0; frame <= 60; frame++) {
    for (const Target &target : bad) {
      for (Refusal refusal : {refusal_of([&] { skeleton.solve(standing_with({target})); }),
                              refusal_of([&] { pestered.next(standing_with({target})); })}) {
        CHECK(refusal.reason.rfind("target 2 ", 0) == 0);
      }
    }
    Request request = taking_handle(ramp(frame, 5, 25) - ramp(frame, 30, 50), false);
    CHECK(is_same(pestered.next(request).pose, left_alone.next(request).pose));
  }
}

// Checks the pinned feet, and each target that a fade brings to 1.
std::vector<Solution> checked_play(const Clip &clip, double max_move) {
  std::vector<Solution> solutions = play(clip);
  CHECK(longest_move(solutions) <= max_move);
  for (std::size_t index = 0; index < solutions[0].shortfalls.size(); index++) {
    std::optional<int> last_fading;
    for (int frame = 0; frame <= clip.frames; frame++) {
      double shortfall = solutions[frame].shortfalls[index].distance;
      if (clip.request_at(frame).targets[index].weight < 1) {
        last_fading = frame;
      } else if (index < 2 || last_fading) {
        CHECK(shortfall <= (index < 2 || frame > *last_fading + 10 ? 0.001 : 0.005));
      }
    }
  }
  return solutions;
}

void a_hand_takes_a_handle_and_lets_go(SpeedLimit limit, bool is_crouched) {
  auto request_at = [=](int frame) { return taking_handle(ramp(frame, 30, 90) - ramp(frame, 150, 210), is_crouched); };
  const std::vector<Solution> solutions = checked_play({330, request_at, limit}, is_crouched ? 0.04 : 0.03);

  Vec3 halfway = posed_alone(taking_handle(0.5, is_crouched)).world[human::right_hand].at;
  for (int frame : {60, 180}) CHECK(distance(solutions[frame].world[human::right_hand].at, halfway) <= 0.03);
  if (is_crouched) CHECK(worst_shortfall(solutions, 3) <= 0.001);

  auto listing_over = [&](double least_weight) {
    auto shortened = [=](int frame) {
      Request request = request_at(frame);
      if (request.targets[2].weight <= least_weight) request.targets.erase(request.targets.begin() + 2);
      return request;
    };
    return play({330, shortened, limit});
  };
  CHECK(gap_between(solutions.back(), listing_over(1).back()) <= 0.03);
  const std::vector<Solution> only_while_held = listing_over(0);
  for (int frame = 0; frame <= 330; frame++) CHECK(is_same(solutions[frame].pose, only_while_held[frame].pose));
}

// The weight hardly changes by then, so nothing else should.
void an_arm_does_not_twitch_as_its_weight_reaches_zero(SpeedLimit limit) {
  Fade hand{hand_on_handle, less(full, eased(10, 70))};
  const std::vector<Solution> solutions = play(fading({hand, {crouch}}, 130, limit));
  CHECK(longest_move({solutions.begin() + 68, solutions.end()}) <= 0.004);
  for (int joint = human::right_collar; joint <= human::right_hand; joint++) {
    CHECK(distance(solutions.back().pose.angles[joint], human::standing().angles[joint]) == 0);
  }
}

void a_weight_that_jumps_is_followed_at_once() {
  for (auto [from, to] : {std::pair{0.0, 0.5}, {0.5, 0.0}, {0.3, 0.9}, {1.0, 0.2}, {0.2, 1.0}, {1.0, 0.0}}) {
    auto request_at = [from = from, to = to](int frame) { return taking_handle(frame < 60 ? from : to, false); };
    Solution soon_after = play({62, request_at, no_limit}).back();
    CHECK(std::abs(soon_after.shortfalls[2].distance - (1 - to) * 0.558) <= 0.02);
  }
}

void a_slow_fade_to_the_floor_is_calm(SpeedLimit limit) {
  Fade hand{{human::right_hand, {-0.15, 0.1, 0.45}, 1}, less(steady(0, 450), steady(510, 960))};
  checked_play(fading({hand}, 1080, limit), 0.015);
}

void a_straining_hand_gains_by_degrees_as_the_other_lets_go(SpeedLimit limit) {
  Fade rail{{human::left_hand, {0.4, 1, -0.1}, 1}, less(full, eased(60, 180))};
  Fade strain{{human::right_hand, {-0.35, 1.15, 1.4}, 0}};
  const std::vector<Solution> solutions = checked_play(fading({rail, strain}, 300, limit), 0.03);
  auto short_in = [&](int frame) { return solutions[frame].shortfalls[3].distance; };
  CHECK(worst_shortfall({solutions.begin(), solutions.begin() + 61}, 2) <= 0.001);
  CHECK(std::abs(short_in(60) - 0.187) <= 0.001 && short_in(100) <= 0.13 && short_in(300) <= 0.09);
  for (int frame = 61; frame <= 300; frame++) CHECK(short_in(frame) <= short_in(frame - 1) + 0.001);
}

void a_straining_hand_loses_only_what_it_must_as_the_other_takes_hold(SpeedLimit limit) {
  Fade rail{{human::left_hand, {0.4, 1, -0.1}, 1}, eased(10, 130)};
  Fade strain{{human::right_hand, {-0.35, 1.15, 1.4}, 0}};
  CHECK(worst_shortfall(checked_play(fading({rail, strain}, 160, limit), 0.03), 3) <= 0.187 + 0.02);
}

void one_hand_takes_hold_as_the_other_lets_go(SpeedLimit limit) {
  Fade right{{human::right_hand, {-0.15, 1.3, 0.55}, 1}, eased(30, 90)};
  Fade left{{human::left_hand, {0.15, 1.3, 0.55}, 1}, less(full, eased(60, 120))};
  const std::vector<Solution> solutions = checked_play(fading({right, left}, 240, limit), 0.035);
  CHECK(worst_shortfall({solutions.begin(), solutions.begin() + 61}, 3) <= 0.001);
}

// The hand's free place jumps by 37 cm each time that the crouch's share leaves or reaches 1.
void a_hand_fades_while_the_crouch_does(SpeedLimit limit) {
  Fade hand{hand_on_handle, less(eased(30, 90), eased(150, 210))};
  checked_play(fading({hand, {crouch, less(eased(10, 60), eased(180, 240))}}, 300, limit), 0.03);

  // Here both set out in the Follower's first frame.
  checked_play(fading({{hand_on_handle, eased(0, 60)}, {crouch, less(full, eased(0, 60))}}, 90, limit), 0.03);

  Weight slow = less(steady(0, 450), steady(500, 950));
  checked_play(fading({{hand_on_handle, slow}, {crouch, less(steady(50, 300), steady(700, 950))}}, 1000, limit), 0.015);
}

void a_hand_is_free_as_its_weight_reaches_zero_soon_after_the_crouch_is_full(SpeedLimit limit) {
  Clip clip = fading({{hand_on_handle, less(full, eased(30, 90))}, {crouch, eased(10, 55)}}, 90, limit);
  Vec3 free = posed_alone(clip.request_at(90)).world[human::right_hand].at;
  CHECK(distance(checked_play(clip, 0.03).back().world[human::right_hand].at, free) <= 0.03);
}

void a_hand_that_strayed_comes_to_what_it_asks_for(SpeedLimit limit) {
  Clip clip = fading({{hand_on_handle, [](int) { return 0.3; }}, {crouch, eased(10, 60)}}, 180, limit);
  Vec3 asked = posed_alone(clip.request_at(180)).world[human::right_hand].at;
  CHECK(distance(checked_play(clip, 0.03).back().world[human::right_hand].at, asked) <= 0.01);
}

void a_hand_goes_from_one_handle_to_another(SpeedLimit limit) {
  for (int rank : {-1, 0, 1}) {
    for (int delay : {-20, 0, 20}) {
      Fade from{{human::right_hand, {-0.4, 1.3, 0.4}, rank}, less(full, eased(30 + delay, 90 + delay))};
      const std::vector<Solution> solutions = play(fading({{hand_on_handle, eased(30, 90)}, from}, 130, limit));
      CHECK(longest_move(solutions) <= 0.03 && foot_slip(solutions) <= max_foot_slip);

      // Until the first has faded out, it asks for a share of the way back, and may outrank the handle.
      int met_from = rank < 0 ? 90 : std::max(90, 90 + delay);
      CHECK(worst_shortfall({solutions.begin() + met_from, solutions.end()}, 2) <= 0.001);
    }
  }
}

void a_hand_at_a_steady_weight_stays_as_a_lower_rank_fades_in(SpeedLimit limit) {
  for (double last_weight : {0.95, 0.8}) {
    Fade held{{human::right_hand, handle, 1}, [](int) { return 0.5; }};
    Fade lower{{human::right_hand, {-0.5, 1.4, 0.2}, 0}, [=](int frame) { return last_weight * ramp(frame, 30, 60); }};
    const std::vector<Solution> solutions = play(fading({held, lower}, 200, limit));
    CHECK(foot_slip(solutions) <= max_foot_slip);
    for (const Solution &solution : solutions) {
      CHECK(distance(solution.world[human::right_hand].at, {-0.243, 0.974, 0.335}) <= 0.002);
    }
  }
}

void a_foot_lets_go_and_lifts_as_it_is_keyed(SpeedLimit limit) {
  auto request_at = [](int frame) {
    Request request = standing_with({});
    request.pose.angles[human::right_hip].x = -0.7 * ramp(frame, 30, 70);
    request.pose.angles[human::right_knee].x = 1.2 * ramp(frame, 30, 70);
    request.targets[1].weight = 1 - ramp(frame, 40, 60);
    return request;
  };
  Solution keyed = posed_alone({request_at(190).pose});
  CHECK(gap_between(checked_play({190, request_at, limit}, 0.035).back(), keyed) <= 0.005);
}

void a_pin_that_fades_in_does_not_jog_the_other(SpeedLimit limit) {
  auto request_at = [](int frame) {
    Request request = standing_with({{human::right_hand, {-0.11, 0.57, 0.27}}});
    request.targets[1].weight = ramp(frame, 60, 90);
    return request;
  };
  const std::vector<Solution> solutions = play({200, request_at, limit});
  CHECK(worst_shortfall(solutions, 0) <= max_foot_slip && longest_move(solutions) <= 0.02);
  CHECK(worst_shortfall({solutions.begin() + 90, solutions.end()}, 1) <= max_foot_slip);
}

void a_foot_is_freed_to_roll_and_keeps_its_place(SpeedLimit limit) {
  auto request_at = [](int frame) {
    Request request = standing_with({});
    request.pose.angles[human::right_foot].x = 0.6;
    request.targets[1].rotation_weight = 1 - ramp(frame, 10, 30) + ramp(frame, 90, 110);
    return request;
  };
  const std::vector<Solution> solutions = checked_play({120, request_at, limit}, 0.02);
  auto roll_in = [&](int frame) { return solutions[frame].shortfalls[1].angle; };
  CHECK(std::abs(roll_in(20) - 0.3) <= 0.03 && std::abs(roll_in(100) - 0.3) <= 0.03);
  CHECK(std::abs(roll_in(90) - 0.6) <= 0.03 && roll_in(110) <= 0.005);
}

// slow/fade_survey.sh plays many more, and SURVEYS.md says which kinds have some that miss.
void drawn_fades_are_smooth_and_on_time() {
  for (const std::vector<Faults> &all :
       {measure_drawn(8, any_slow(places::low), faults_in),
        measure_drawn(4, any_slow(places::high, {crouch}), faults_in),
        measure_drawn(60, any_hand(places::easy), faults_in),
        measure_drawn(60, any_overlap(places::easy), faults_in)}) {
    for (Faults faults : all) CHECK(faults.is_none());
  }
}

void no_drawn_fade_moves_a_pin_or_leaves_a_limb_behind() {
  // In three of these, the arm starts out wound over the head, and the last has to swing around.
  for (Faults faults : measure_drawn(40, any_hand(places::anywhere), faults_in, 307)) {
    CHECK(faults.slip == 0 && faults.last_gap == 0 && faults.jump <= 0.13);
  }
  for (auto any_fade : {any_pull_under_a_rail, any_carried}) {
    for (Faults faults : measure_drawn(16, any_fade, faults_in)) CHECK(faults.slip == 0);
  }
}

// The hand's weight is steady or rises. The lower rank's never gets to 1, which would change the free pose.
void a_lower_rank_never_draws_a_hand_that_is_not_fading_out() {
  auto any_pair = [](std::mt19937 &random) {
    Target held{human::right_hand, random_within(random, places::easy), 1};
    Target lower{human::right_hand, random_within(random, places::anywhere), 0};
    if (random() % 2) {
      held.rotation = posed_alone(standing_with({held})).world[human::right_hand].turn;
      lower.rotation = from_rotation_vector(random_within(random, {{-1, -1, -1}, {1, 1, 1}}));
    }
    double first = between(random, 0.1, 0.7), rise = random() % 2 * 0.2, peak = between(random, 0.3, 0.99);
    Weight shape = less(eased(10, between(random, 30, 70)), eased(80, 110));
    return fading({{held, [=](int frame) { return first + rise * ramp(frame, 0, 100); }},
                   {lower, [=](int frame) { return peak * shape(frame); }}},
                  120, any_limit(random));
  };
  auto drawn_by = [](const Clip &clip) {
    const std::vector<Solution> together = play(clip), alone = play(without_lowest(clip));
    double farthest = 0;
    for (int frame = 0; frame <= clip.frames; frame++) {
      Transform hand = together[frame].world[human::right_hand], wanted = alone[frame].world[human::right_hand];
      farthest = std::max(farthest, distance(hand.at, wanted.at));
      if (clip.request_at(frame).targets[2].rotation) {
        farthest = std::max(farthest, meters_per_radian * angle_between(hand.turn, wanted.turn));
      }
    }
    return farthest;
  };
  for (double farthest : measure_drawn(24, any_pair, drawn_by)) CHECK(farthest <= 0.002);
}

}  // namespace

int main() {
  a_hand_goes_its_share_of_the_way_from_the_free_pose();
  a_foot_keeps_its_place_and_turns_by_both_weights();
  a_bad_weight_is_refused_and_leaves_no_trace();
  a_weight_that_jumps_is_followed_at_once();
  for (SpeedLimit limit : {scenes::speed_limit, no_limit}) {
    for (bool is_crouched : {false, true}) a_hand_takes_a_handle_and_lets_go(limit, is_crouched);
    an_arm_does_not_twitch_as_its_weight_reaches_zero(limit);
    a_slow_fade_to_the_floor_is_calm(limit);
    a_straining_hand_gains_by_degrees_as_the_other_lets_go(limit);
    a_straining_hand_loses_only_what_it_must_as_the_other_takes_hold(limit);
    one_hand_takes_hold_as_the_other_lets_go(limit);
    a_hand_fades_while_the_crouch_does(limit);
    a_hand_is_free_as_its_weight_reaches_zero_soon_after_the_crouch_is_full(limit);
    a_hand_that_strayed_comes_to_what_it_asks_for(limit);
    a_hand_goes_from_one_handle_to_another(limit);
    a_hand_at_a_steady_weight_stays_as_a_lower_rank_fades_in(limit);
    a_foot_lets_go_and_lifts_as_it_is_keyed(limit);
    a_pin_that_fades_in_does_not_jog_the_other(limit);
    a_foot_is_freed_to_roll_and_keeps_its_place(limit);
  }
  a_lower_rank_never_draws_a_hand_that_is_not_fading_out();
  drawn_fades_are_smooth_and_on_time();
  no_drawn_fade_moves_a_pin_or_leaves_a_limb_behind();
}

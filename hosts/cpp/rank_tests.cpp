// Plays each clip twice, with and without a lowest-ranked target for the right hand, and tests that
// the higher ranks do as well either way.
#include <future>

#include "clips.hpp"

using namespace checks;
using namespace places;
using namespace samples;
using clips::max_lag;
using scenes::mix;
using scenes::ramp;

namespace {

// How far a lower rank may draw a target, in meters or radians.
constexpr double max_slip = 1e-4;

using Higher = std::function<std::vector<Target>(double time)>;
using Lower = std::function<Vec3(double time)>;

struct Clip {
  double seconds;
  Higher higher;
  Lower lower;
};

// How much farther off the higher ranks' targets were for the right hand's being there.
struct Loss {
  double feet = 0, left_hand = 0, left_hand_at_end = 0;
  double right_hand_worst = 0, right_hand_at_end = 0;  // These are its own shortfalls.
};

Loss loss_in(const Clip &clip) {
  const Skeleton skeleton(human::joints(), human::travel);
  auto without = [&](double time) { return Request{human::standing(), clip.higher(time)}; };
  auto with = [&](double time) {
    Request request = without(time);
    request.targets.push_back({human::right_hand, clip.lower(time), 0});
    return request;
  };
  auto alone = scenes::play(skeleton, {"alone", clip.seconds, without});
  auto together = scenes::play(skeleton, {"together", clip.seconds, with});

  Loss loss;
  for (std::size_t frame = 0; frame < alone.size(); frame++) {
    const auto &[request, solution] = alone[frame];
    const std::vector<Shortfall> &shortfalls = together[frame].solution.shortfalls;
    for (std::size_t index = 0; index < request.targets.size(); index++) {
      double lost = std::max(shortfalls[index].distance - solution.shortfalls[index].distance,
                             shortfalls[index].angle - solution.shortfalls[index].angle);
      bool is_hand = request.targets[index].joint == human::left_hand;
      double &worst = is_hand ? loss.left_hand : loss.feet;
      worst = std::max(worst, lost);
      if (is_hand) loss.left_hand_at_end = lost;
    }
    loss.right_hand_at_end = shortfalls.back().distance;
    loss.right_hand_worst = std::max(loss.right_hand_worst, loss.right_hand_at_end);
  }
  return loss;
}

std::vector<Loss> losses_in(int count, std::function<Clip(std::mt19937 &)> draw) {
  std::mt19937 random(1);
  std::vector<std::future<Loss>> threads;
  for (int index = 0; index < count; index++) {
    threads.push_back(std::async(std::launch::async, loss_in, draw(random)));
  }
  std::vector<Loss> losses;
  for (auto &thread : threads) losses.push_back(thread.get());
  return losses;
}

Higher left_foot_steps_to(Vec3 place) {
  return [=](double time) {
    std::vector<Target> targets = scenes::planted_feet();
    targets[0].position = mix(targets[0].position, place, ramp(time, 1, 3));
    return targets;
  };
}

Higher left_hand_goes_to(Vec3 place, double seconds) {
  return [=](double time) {
    std::vector<Target> targets = scenes::planted_feet();
    targets.push_back({human::left_hand, mix(left_side, place, ramp(time, 0.5, 0.5 + seconds)), 1});
    return targets;
  };
}

// Most of these places are out of reach.
Lower wild_pull(std::mt19937 &random) {
  Vec3 first = random_within(random, all_around), second = random_within(random, all_around);
  return [=](double time) { return mix(mix(right_side, first, ramp(time, 0, 1)), second, ramp(time, 1, 3)); };
}

Vec3 behind_the_back_and_out(double time) {
  Vec3 behind = mix({-0.4, 1.0, -0.3}, {0.5, 1.1, -0.3}, ramp(time, 0, 1));
  return mix(behind, {0.6, 1.2, 0.6}, ramp(time, 1, 2));
}

void a_foot_that_steps_loses_nothing_to_a_wild_hand() {
  auto draw = [](std::mt19937 &random) {
    return Clip{4, left_foot_steps_to(random_within(random, left_step)), wild_pull(random)};
  };
  for (Loss loss : losses_in(12, draw)) CHECK(loss.feet < max_slip);
}

void a_pinned_hand_loses_nothing_to_a_wild_one() {
  auto draw = [](std::mt19937 &random) {
    Higher moving = left_hand_goes_to(random_within(random, left_easy), 1);
    return Clip{4, [=](double) { return moving(2); }, wild_pull(random)};
  };
  for (Loss loss : losses_in(8, draw)) CHECK(loss.feet < max_slip && loss.left_hand < max_slip);
}

void moving_targets_lose_nothing_to_a_hand_that_goes_around() {
  auto step = [](std::mt19937 &random) {
    return Clip{5, left_foot_steps_to(random_within(random, left_step)), behind_the_back_and_out};
  };
  auto reach = [](std::mt19937 &random) {
    return Clip{6, left_hand_goes_to(random_within(random, left_easy), 4), behind_the_back_and_out};
  };
  for (const std::vector<Loss> &losses : {losses_in(4, step), losses_in(4, reach)}) {
    for (Loss loss : losses) {
      CHECK(loss.feet < max_slip && loss.left_hand < max_slip);
      CHECK(loss.right_hand_worst > 0.3 && loss.right_hand_at_end < 1e-3);  // It did go around.
    }
  }
}

// A wild right hand mustn't twist the body so that the left, as it moves on, gets trapped.
void check_moving_hand(Range places, double seconds, double max_loss) {
  auto draw = [&](std::mt19937 &random) {
    return Clip{seconds + 3, left_hand_goes_to(random_within(random, places), seconds), wild_pull(random)};
  };
  for (Loss loss : losses_in(8, draw)) {
    CHECK(loss.feet < max_slip && loss.left_hand_at_end < max_slip);
    CHECK(loss.left_hand < max_loss);
  }
}

void a_hand_that_moves_is_not_trapped_by_a_wild_one() {
  check_moving_hand(left_easy, 4, max_slip);
  check_moving_hand(left_far, 6, max_lag);
}

}  // namespace

int main() {
  a_foot_that_steps_loses_nothing_to_a_wild_hand();
  a_pinned_hand_loses_nothing_to_a_wild_one();
  moving_targets_lose_nothing_to_a_hand_that_goes_around();
  a_hand_that_moves_is_not_trapped_by_a_wild_one();
}

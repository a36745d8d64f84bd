// Tests that a keyed turn is played on time, however fast its angles change.
#include "turns.hpp"

using namespace turns;

namespace {

double to_200_degrees(int frame) { return 200 * human::degree * ramp(frame, 10, 130); }

void a_leaning_handstand_is_played_as_keyed() {
  auto rotation_at = [](int frame) { return times(turn_about({1, 0, 0}, to_200_degrees(frame)), turn_about({0, 0, 1}, 0.05)); };
  for (SpeedLimit limit : {scenes::speed_limit, no_limit}) {
    Turn handstand{human::joints(), human::standing(), rotation_at, limit};
    handstand.joints[human::pelvis].limits = cube(2 * pi);
    CHECK(play(handstand).off_keys <= 0.001);
  }
}

void a_raised_arm_is_played_as_keyed_and_keeps_a_target_there() {
  for (SpeedLimit limit : {scenes::speed_limit, no_limit}) {
    Turn raising = of_arm([](int frame) { return turn_about({-1, 0.02, 0}, to_200_degrees(frame)); }, limit);
    CHECK(play(raising).off_keys <= 0.001);

    raising.add_to = hold_hand;
    Played held = play(raising);
    CHECK(held.shortfall <= 0.001 && held.turn <= 0.15);
  }
}

std::vector<Played> play_swings(std::function<void(Request &, const Solution &)> add_to) {
  std::mt19937 random(1);
  std::vector<Turn> drawn;
  for (int index = 0; index < 300; index++) {
    drawn.push_back(any_swing(random));
    drawn.back().add_to = add_to;
  }
  return map_in_threads(drawn, [](const Turn &turn) { return play(turn); });
}

void any_swing_is_played_as_keyed_whether_it_is_locked_or_not() {
  for (Played played : play_swings([](Request &, const Solution &) {})) CHECK(played.off_keys <= 0.001);
  for (Played played : play_swings([](Request &request, const Solution &) { request.locks = {0}; })) {
    CHECK(played.off_keys <= 0.001);
  }
}

void any_swing_keeps_a_target_on_its_keyed_path_without_spinning() {
  for (Played played : play_swings(hold_hand)) CHECK(played.shortfall <= 0.001 && played.turn <= 0.15);

  auto hold_hand_turned = [](Request &request, const Solution &keyed) {
    hold_hand(request, keyed);
    request.targets[0].rotation = keyed.world[arm::hand].turn;
  };
  for (Played played : play_swings(hold_hand_turned)) CHECK(played.off_keys <= 0.001 && played.turn <= 0.15);
}

// The arm then passes behind at another time than its keys do, so the speed limit may hold it back.
void a_target_off_the_keyed_path_is_lost_no_more_often_than_readme_says() {
  auto draw_hand_in = [](Request &request, const Solution &keyed) {
    request.targets = {{2, mix(keyed.world[0].at, keyed.world[2].at, 0.93)}};
  };
  Misses lost;
  for (Played played : play_swings(draw_hand_in)) lost.add(played.shortfall, 0.02);
  CHECK(lost.is_within({33, 1.0}));
}

}  // namespace

int main() {
  a_leaning_handstand_is_played_as_keyed();
  a_raised_arm_is_played_as_keyed_and_keeps_a_target_there();
  any_swing_is_played_as_keyed_whether_it_is_locked_or_not();
  any_swing_keeps_a_target_on_its_keyed_path_without_spinning();
  a_target_off_the_keyed_path_is_lost_no_more_often_than_readme_says();
}

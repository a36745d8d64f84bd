// Tests that a keyed turn is played on time, however fast its angles change.
#include "turns.hpp"

using namespace turns;

namespace {

double to_200_degrees(int frame) { return 200 * human::degree * ramp(frame, 10, 130); }

void a_leaning_handstand_is_played_as_keyed() {
  auto rotation_at = [](int frame) { return times(turn_about({1, 0, 0}, to_200_degrees(frame)), turn_about({0, 0, 1}, 0.05)); };
  for (SpeedLimit limit : {scenes::speed_limit, no_limit}) {
    Turn handstand{human::joints(), human::standing(), rotation_at, limit};
    handstand.joints[human::pelvis].limits = cube(2 * pi);
    CHECK(play(handstand).off_keys <= 0.001);
  }
}

void a_raised_arm_is_played_as_keyed_and_keeps_a_target_there() {
  for (SpeedLimit limit : {scenes::speed_limit, no_limit}) {
    Turn raising = of_arm([](int frame) { return turn_about({-1, 0.02, 0}, to_200_degrees(frame)); }, limit);
    CHECK(play(raising).off_keys <= 0.001);

    raising.add_to = hold_hand;
    Played held = play(raising);
    CHECK(held.shortfall <= 0.001 && held.turn <= 0.15);
  }
}

}  // namespace

int main() {
  a_leaning_handstand_is_played_as_keyed();
  a_raised_arm_is_played_as_keyed_and_keeps_a_target_there();
}

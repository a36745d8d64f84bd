// Tests that a keyed turn is played on time, however fast its angles change.
#include "turns.hpp"

using namespace turns;

namespace {

double to_200_degrees(int frame) { return 200 * human::degree * ramp(frame, 10, 130); }

void a_leaning_handstand_is_played_as_keyed() {
  auto rotation_at = [](int frame) { return times(turn_about({1, 0, 0}, to_200_degrees(frame)), turn_about({0, 0, 1}, 0.05)); };
  for (SpeedLimit limit : {scenes::speed_limit, no_limit}) {
    Turn handstand{human::joints(), human::standing(), rotation_at, limit};
    handstand.joints[human::pelvis].limits = cube(2 * pi);
    CHECK(play(handstand).off_keys <= 0.001);
  }
}

void a_raised_arm_is_played_as_keyed_and_keeps_a_target_there() {
  for (SpeedLimit limit : {scenes::speed_limit, no_limit}) {
    Turn raising = of_arm([](int frame) { return turn_about({-1, 0.02, 0}, to_200_degrees(frame)); }, limit);
    CHECK(play(raising).off_keys <= 0.001);

    raising.add_to = hold_hand;
    Played held = play(raising);
    CHECK(held.shortfall <= 0.001 && held.turn <= 0.15);
  }
}

std::vector<Turn> swings(std::function<void(Request &, const Solution &)> add_to) {
  std::vector<Turn> drawn = draw(300, any_swing);
  for (Turn &turn : drawn) turn.add_to = add_to;
  return drawn;
}

std::vector<Played> play_all(const std::vector<Turn> &turns) {
  return map_in_threads(turns, [](const Turn &turn) { return play(turn); });
}

void any_swing_is_played_as_keyed_whether_it_is_locked_or_not() {
  for (Played played : play_all(swings([](Request &, const Solution &) {}))) CHECK(played.off_keys <= 0.001);
  for (Played played : play_all(swings([](Request &request, const Solution &) { request.locks = {0}; }))) {
    CHECK(played.off_keys <= 0.001);
  }
}

void any_swing_keeps_a_target_on_its_keyed_path_without_spinning() {
  for (Played played : play_all(swings(hold_hand))) CHECK(played.shortfall <= 0.001 && played.turn <= 0.15);

  auto hold_hand_turned = [](Request &request, const Solution &keyed) {
    hold_hand(request, keyed);
    request.targets[0].rotation = keyed.world[arm::hand].turn;
  };
  for (Played played : play_all(swings(hold_hand_turned))) CHECK(played.off_keys <= 0.001 && played.turn <= 0.15);
}

// The arm then passes behind at another time than its keys do, so the speed limit may hold it back.
void a_target_off_the_keyed_path_is_lost_no_more_often_than_readme_says() {
  Misses lost;
  for (Played played : play_all(swings(draw_hand_in))) lost.add(played.shortfall, 0.02);
  CHECK(lost.is_within({33, 1.0}));
}

void a_swing_under_a_target_off_its_keys_gets_no_worse() {
  auto rotation_at = [](int frame) { return turn_about({-0.125, 0.212, 0.992}, 243 * human::degree * ramp(frame, 10, 70)); };
  Turn swing = of_arm(rotation_at, scenes::speed_limit);
  swing.frames = 160;
  swing.add_to = draw_hand_in;
  Played played = play(swing);
  CHECK(played.turn <= 0.66 && played.shortfall <= 0.025 && played.last_shortfall <= 0.001);
}

// No claim bounds how far a joint really turns while its keyed angles outrun the speed limit, so
// this does. Three angles that each keep to the scenes' limit turn a joint by 0.26 at most.
void a_target_off_the_keyed_path_spins_the_arm_no_more_than_readme_says() {
  const std::vector<Turn> drawn = swings(draw_hand_in);
  const std::vector<Played> all = play_all(drawn);
  struct {
    Misses fast, very_fast;
    int fast_turns = 0;
  } limited, unlimited;
  for (std::size_t index = 0; index < drawn.size(); index++) {
    auto &tally = std::isfinite(drawn[index].limit.turn) ? limited : unlimited;
    tally.fast.add(all[index].turn, max_turn + 1e-9);
    tally.very_fast.add(all[index].turn, 0.26);
    tally.fast_turns += all[index].fast_turns;
  }
  CHECK(limited.fast.is_within({65, 0.72}) && limited.very_fast.count <= 13 && limited.fast_turns <= 334);
  CHECK(unlimited.fast.is_within({79, 2.95}) && unlimited.very_fast.count <= 70 && unlimited.fast_turns <= 695);
}

}  // namespace

int main() {
  a_leaning_handstand_is_played_as_keyed();
  a_raised_arm_is_played_as_keyed_and_keeps_a_target_there();
  any_swing_is_played_as_keyed_whether_it_is_locked_or_not();
  any_swing_keeps_a_target_on_its_keyed_path_without_spinning();
  a_target_off_the_keyed_path_is_lost_no_more_often_than_readme_says();
  a_swing_under_a_target_off_its_keys_gets_no_worse();
  a_target_off_the_keyed_path_spins_the_arm_no_more_than_readme_says();
}

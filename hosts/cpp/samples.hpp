// Draws random samples, measures them on several threads, and counts the misses. A seed always gives
// the same samples, so changing the order of any draws changes what the surveys play.
#pragma once

#include <algorithm>
#include <atomic>
#include <random>
#include <thread>

#include "posing.hpp"

namespace samples {

using namespace posing;

inline double between(std::mt19937 &random, double low, double high) {
  return low + (high - low) * (random() / 0x1p32);
}

inline Vec3 random_within(std::mt19937 &random, Range range) {
  auto [low, high] = range;
  return {between(random, low.x, high.x), between(random, low.y, high.y), between(random, low.z, high.z)};
}

template <typename AnyItem>
auto draw(int count, AnyItem any_item, unsigned seed = 1) {
  std::mt19937 random(seed);
  std::vector<decltype(any_item(random))> drawn;
  for (int index = 0; index < count; index++) drawn.push_back(any_item(random));
  return drawn;
}

template <typename Item, typename Measure>
auto map_in_threads(const std::vector<Item> &items, Measure measure) {
  std::vector<decltype(measure(items[0]))> outcomes(items.size());
  std::atomic<std::size_t> next = 0;
  std::vector<std::thread> threads;
  for (int thread = 0; thread < 4; thread++) {
    threads.emplace_back([&] {
      for (std::size_t index; (index = next++) < items.size();) outcomes[index] = measure(items[index]);
    });
  }
  for (std::thread &thread : threads) thread.join();
  return outcomes;
}

template <typename AnyItem, typename Measure>
auto measure_drawn(int count, AnyItem any_item, Measure measure, unsigned seed = 1) {
  return map_in_threads(draw(count, any_item, seed), measure);
}

// How many samples were over a bound, and the worst of them.
struct Misses {
  int count = 0;
  double worst = 0;

  void add(double gap, double bound) {
    if (gap <= bound) return;
    count++;
    worst = std::max(worst, gap);
  }

  bool is_within(Misses reported) const { return count <= reported.count && worst <= reported.worst; }
};

}  // namespace samples

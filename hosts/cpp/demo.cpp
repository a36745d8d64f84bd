// A stand-in for the animation tool. It plays each scene and says how it went. Given a file's name,
// it also draws the scenes there as an SVG, from the character's right.
#include <chrono>
#include <cstdio>
#include <fstream>

#include "scenes.hpp"

using namespace scenes;

namespace {

constexpr int pictures_per_scene = 9;
constexpr double pixels_per_meter = 100, cell_width = 200, cell_height = 340;

void report(const Scene &scene, const std::vector<Frame> &frames, double milliseconds) {
  double feet = 0, hands = 0;
  for (const auto &[request, solution] : frames) {
    for (std::size_t index = 0; index < request.targets.size(); index++) {
      if (request.targets[index].weight < 1) continue;  // It's meant to be short.
      int joint = request.targets[index].joint;
      double distance = solution.shortfalls[index].distance;
      if (joint == human::left_foot || joint == human::right_foot) feet = std::max(feet, distance);
      if (joint == human::left_hand || joint == human::right_hand) hands = std::max(hands, distance);
    }
  }

  std::printf("%-6s  %zu frames, %.1f ms each. Worst shortfall at full weight: feet %.2f mm, hands %.2f mm\n",
              scene.name, frames.size(), milliseconds / frames.size(), feet * 1000, hands * 1000);
}

// Draws in one cell of the sheet.
struct Cell {
  std::ostream &out;
  int row, column;

  double x(Vec3 at) const { return column * cell_width + 50 + at.z * pixels_per_meter; }
  double y(Vec3 at) const { return (row + 1) * cell_height - 10 - at.y * pixels_per_meter; }

  void line(Vec3 from, Vec3 to, const char *color, int width) const {
    out << "<line x1='" << x(from) << "' y1='" << y(from) << "' x2='" << x(to) << "' y2='" << y(to)
        << "' stroke='" << color << "' stroke-width='" << width << "' stroke-linecap='round'/>\n";
  }

  void dot(Vec3 at, const char *color, int radius) const {
    out << "<circle cx='" << x(at) << "' cy='" << y(at) << "' r='" << radius << "'"
        << " fill='" << color << "'/>\n";
  }
};

// A target is gray while its weight is under 1. Otherwise it's green if it's met, and red if not.
void draw(const Cell &cell, const Scene &scene, const Frame &frame) {
  cell.line({0, 0, -0.4}, {0, 0, 1.3}, "#cccccc", 1);
  if (std::string(scene.name) == "ladder") {
    cell.line({0, 0, ladder_z}, {0, 12 * rung_gap, ladder_z}, "#d9c3a0", 2);
    for (int rung = 1; rung <= 12; rung++) cell.dot({0, rung * rung_gap, ladder_z}, "#b08d57", 3);
  }

  const auto &world = frame.solution.world;
  std::vector<Joint> joints = human::joints();
  for (int joint = 1; joint < int(joints.size()); joint++) {
    bool is_left = human::left_collar <= joint && joint < human::right_collar;
    cell.line(world[*joints[joint].parent].at, world[joint].at, is_left ? "#9db4cc" : "#24405e", 4);
  }
  cell.dot(world[human::head].at, "#24405e", 10);

  for (std::size_t index = 0; index < frame.request.targets.size(); index++) {
    bool is_met = frame.solution.shortfalls[index].distance < 0.001;
    const Target &target = frame.request.targets[index];
    cell.dot(target.position, target.weight < 1 ? "#999999" : is_met ? "#2e9e5b" : "#d64541", 4);
  }
}

}  // namespace

int main(int argc, char **argv) {
  std::ofstream svg;
  if (argc > 1) svg.open(argv[1]);
  svg << "<svg xmlns='http://www.w3.org/2000/svg' width='" << pictures_per_scene * cell_width << "' height='"
      << all().size() * cell_height << "'>\n<rect width='100%' height='100%' fill='white'/>\n";

  Skeleton skeleton(human::joints(), human::travel);
  int row = 0;
  for (const Scene &scene : all()) {
    auto start = std::chrono::steady_clock::now();
    std::vector<Frame> frames = play(skeleton, scene);
    std::chrono::duration<double, std::milli> elapsed = std::chrono::steady_clock::now() - start;
    report(scene, frames, elapsed.count());

    for (int column = 0; column < pictures_per_scene; column++) {
      draw({svg, row, column}, scene, frames[column * (frames.size() - 1) / (pictures_per_scene - 1)]);
    }
    row++;
  }

  if (argc > 1 && !(svg << "</svg>\n").flush()) {
    std::fprintf(stderr, "can't write %s\n", argv[1]);
    return 1;
  }
}

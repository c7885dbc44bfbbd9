// Plays a stick figure for a few seconds with fades, and then with a blend, and prints what happens.
// Given a file's name, it also draws the figure there, ten times a second, as an SVG.
#include <cstdio>
#include <fstream>
#include <sstream>

#include "figure.hpp"

using namespace std::chrono_literals;

// The player sets off, breaks into a run, eases off before that fade has ended, runs again, and stops.
static float speed_with_fades(std::chrono::milliseconds time) {
  if (time < 200ms) return 0;
  if (time < 1400ms) return 1.4f;
  if (time < 1800ms) return 3.5f;
  if (time < 2000ms) return 2;
  return time < 3500ms ? 4 : 0;
}

// The player strolls, jogs at a speed that neither gait was made for, and stops.
static float speed_with_blend(std::chrono::milliseconds time) {
  if (time < 1200ms) return 0.7f;
  return time < 3200ms ? 2.7f : 0;
}

// Draws each bone as a line from its parent, in one cell of a grid. The left limbs are orange.
static void draw(std::ostream &svg, const blend::Character &character, int cell) {
  static const std::vector<blend::Bone> bones = figure::bones();
  blend::Matrix matrices[figure::bone_count];
  character.model_pose(matrices);
  auto x = [&](int64_t bone) { return 65 + cell % 10 * 130 + 80 * matrices[bone].columns.data[3].data[0]; };
  auto y = [&](int64_t bone) { return 170 + cell / 10 * 180 - 80 * matrices[bone].columns.data[3].data[1]; };

  for (int bone = 1; bone < figure::bone_count; bone++) {
    int64_t parent = bones[bone].parent.value;
    bool is_left = (figure::left_thigh <= bone && bone <= figure::left_foot) ||
                   (figure::left_arm <= bone && bone <= figure::left_hand);
    svg << "<path d='M" << x(parent) << ' ' << y(parent) << 'L' << x(bone) << ' ' << y(bone)
        << "' stroke='" << (is_left ? "darkorange" : "navy") << "'/>\n";
  }
  svg << "<circle cx='" << x(figure::head) << "' cy='" << y(figure::head) << "' r='9' fill='navy'/>\n";
}

// Plays for four seconds, which fill four rows of the drawing.
static void play(blend::Character character, float speed_at(std::chrono::milliseconds), std::ostream &drawing,
                 int first_cell) {
  const char *clip_names[] = {"idle", "walk", "run"}, *cue_names[] = {"breath", "hello"};
  int64_t clip = character.frame().clip;
  double distance = 0;

  for (auto time = 0ms; time < 4s; time += 20ms) {
    if (time == 900ms) character.play(figure::wave);
    if (time % 100ms == 0ms) draw(drawing, character, first_cell + int(time / 100ms));
    double walking = character.weight(figure::walk), running = character.weight(figure::run);

    blend::Frame frame = character.tick(20ms, speed_at(time));
    distance += frame.distance;

    auto seconds = [&](blend::Micros after) { return double(time.count()) / 1e3 + double(after) / 1e6; };
    if (frame.clip != clip) {
      clip = frame.clip;
      std::printf("%.2f s  fading to %s, from %.0f%% walk and %.0f%% run\n", seconds(0), clip_names[clip],
                  100 * walking, 100 * running);
    }
    for (blend::Footfall footfall : frame.footfalls) {
      std::printf("%.2f s    %s foot", seconds(footfall.after), footfall.foot == blend::left ? "left" : "right");
      if (clip == figure::moving) std::printf(", at %.0f%% walk and %.0f%% run", 100 * walking, 100 * running);
      std::puts("");
    }
    for (blend::Cue cue : frame.cues) std::printf("%.2f s    %s\n", seconds(cue.after), cue_names[cue.id]);
  }
  std::printf("Traveled %.2f m.\n", distance);
}

int main(int argc, char **argv) {
  std::ostringstream drawing;
  std::puts("With fades:");
  play({blend::Rig(figure::assets()), figure::idle}, speed_with_fades, drawing, 0);
  std::puts("\nWith a blend:");
  play({blend::Rig(figure::blended_assets()), figure::moving}, speed_with_blend, drawing, 40);

  if (argc < 2) return 0;
  std::ofstream file(argv[1]);
  file << "<svg xmlns='http://www.w3.org/2000/svg' width='1300' height='1450' stroke-width='4' "
       << "stroke-linecap='round' style='background:white'>\n" << drawing.str() << "</svg>\n";
  if (file.flush()) return 0;
  std::fprintf(stderr, "Couldn't write %s.\n", argv[1]);
  return 1;
}

// Times a crowd of ordinary characters, and then one with far more bones than any game has.
#include <cstdio>

#include "figure.hpp"

using namespace std::chrono_literals;

// Adds a tail of bones to the figure, each of which has its own track in every clip.
static blend::Assets with_bones(blend::Assets assets, int count) {
  for (int bone = figure::bone_count; bone < count; bone++) {
    assets.bones.push_back(blend::child_bone(bone - 1));
    for (blend::Clip &clip : assets.clips) clip.tracks.push_back({bone, clip.tracks.back().keys});
  }
  return assets;
}

static void time_ticks(int character_count, int bone_count, int tick_count, bool has_blend) {
  blend::Rig rig(with_bones(has_blend ? figure::blended_assets() : figure::assets(), bone_count));
  int64_t first_state = has_blend ? int64_t{figure::moving} : int64_t{figure::walk};
  std::vector<blend::Character> crowd;
  for (int i = 0; i < character_count; i++) crowd.emplace_back(rig, first_state);
  std::vector<blend::Matrix> matrices(bone_count);

  // The speed keeps changing, so that walking and running are always mixed.
  auto start = std::chrono::steady_clock::now();
  for (int tick = 0; tick < tick_count; tick++) {
    for (int i = 0; i < character_count; i++) {
      if ((tick + i) % 100 == 0) crowd[i].play(figure::wave);
      crowd[i].tick(16667us, (tick + i) / 10 % 2 ? 2.0f : 3.0f + float(i % 50) / 50);
      crowd[i].model_pose(matrices);
    }
  }

  std::chrono::duration<double, std::milli> spent = std::chrono::steady_clock::now() - start;
  std::printf("%d x %d bones, in a %s: %.2f ms a tick\n", character_count, bone_count, has_blend ? "blend" : "fade",
              spent.count() / tick_count);
}

int main() {
  for (bool has_blend : {false, true}) {
    time_ticks(1000, 100, 100, has_blend);
    time_ticks(1, 20'000, 20, has_blend);
  }
}

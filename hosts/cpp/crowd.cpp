// Times a crowd of ordinary characters, and then one with far more bones than any game has.
#include <cstdio>

#include "figure.hpp"

using namespace std::chrono_literals;

// Adds a tail of bones to the figure, each of which has its own track in every clip.
static blend::Assets with_bones(int count) {
  blend::Assets assets = figure::assets();
  for (int bone = figure::bone_count; bone < count; bone++) {
    assets.bones.push_back(blend::child_bone(bone - 1));
    for (blend::Clip &clip : assets.clips) clip.tracks.push_back({bone, clip.tracks.back().keys});
  }
  return assets;
}

static void time_ticks(int character_count, int bone_count, int tick_count) {
  blend::Rig rig(with_bones(bone_count));
  std::vector<blend::Character> crowd;
  for (int i = 0; i < character_count; i++) crowd.emplace_back(rig, figure::walk);
  std::vector<blend::Matrix> matrices(bone_count);

  // The speed keeps changing, so that walking and running are always blended.
  auto start = std::chrono::steady_clock::now();
  for (int tick = 0; tick < tick_count; tick++) {
    for (int i = 0; i < character_count; i++) {
      if ((tick + i) % 100 == 0) crowd[i].play(figure::wave);
      crowd[i].tick(16667us, (tick + i) / 10 % 2 ? 2.0f : 3.0f + float(i % 50) / 50);
      crowd[i].model_pose(matrices);
    }
  }

  std::chrono::duration<double, std::milli> spent = std::chrono::steady_clock::now() - start;
  std::printf("%d x %d bones: %.2f ms a tick\n", character_count, bone_count, spent.count() / tick_count);
}

int main() {
  time_ticks(1000, 100, 100);
  time_ticks(1, 20'000, 20);
}

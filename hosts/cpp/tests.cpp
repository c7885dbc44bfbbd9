// Tests the built library through its C++ classes.
#include <cstdio>
#include <cstdlib>
#include <cstring>

#include "figure.hpp"

using namespace std::chrono_literals;

#define EXPECT(condition)                                                \
  do {                                                                   \
    if (!(condition)) {                                                  \
      std::printf("%s:%d: failed: %s\n", __FILE__, __LINE__, #condition); \
      std::exit(1);                                                      \
    }                                                                    \
  } while (false)

// Returns the message that the call throws, or an empty string if it returns.
static std::string error_of(std::function<void()> call) {
  try {
    call();
  } catch (const blend::Error &error) {
    return error.what();
  }
  return "";
}

static blend_Vec3F32 position_of(const blend::Character &character, figure::Bones bone) {
  blend::Matrix matrices[figure::bone_count];
  character.model_pose(matrices);
  const float *column = matrices[bone].columns.data[3].data;
  return {column[0], column[1], column[2]};
}

static void a_character_outlives_its_rig_and_assets() {
  blend::Character character(blend::Rig(figure::assets()), figure::idle);
  EXPECT(character.tick(750ms).pose.size() == figure::bone_count);
  EXPECT(std::abs(position_of(character, figure::head).x + 0.2 * std::sin(0.06)) < 1e-5);
  EXPECT(std::abs(position_of(character, figure::left_foot).y) < 1e-5);
}

static void bad_assets_throw() {
  blend::Assets assets = figure::assets();
  assets.bones[figure::hips].parent = {true, figure::head};
  EXPECT(error_of([&] { blend::Rig rig(assets); }) == "bone 0 has a cycle among its ancestors");

  assets = figure::assets();
  assets.clips[figure::idle].duration = INT64_MAX;
  EXPECT(error_of([&] { blend::Rig rig(assets); }) != "");
}

static void bad_calls_throw() {
  blend::Rig rig(figure::assets());
  EXPECT(error_of([&] { blend::Character(rig, 99); }) == "there's no such clip");

  blend::Character character(rig, figure::idle);
  EXPECT(error_of([&] { character.tick(-1us); }) == "the elapsed time is negative");
  EXPECT(error_of([&] { character.tick(std::chrono::microseconds::min()); }) ==
         "the elapsed time is out of range");
  EXPECT(error_of([&] { character.model_pose({}); }) == "there has to be one matrix for each bone");
}

int main() {
  a_character_outlives_its_rig_and_assets();
  bad_assets_throw();
  bad_calls_throw();
  std::puts("The C++ tests passed.");
}

// Tests the built library through its C++ classes.
#include <cstdio>
#include <cstdlib>
#include <cstring>
#include <future>

#include "figure.hpp"

using namespace std::chrono_literals;

#define EXPECT(condition)                                                \
  do {                                                                   \
    if (!(condition)) {                                                  \
      std::printf("%s:%d: failed: %s\n", __FILE__, __LINE__, #condition); \
      std::exit(1);                                                      \
    }                                                                    \
  } while (false)

constexpr std::chrono::microseconds longest_time(int64_t{1} << 60);

// Returns the message that the call throws, or an empty string if it returns.
static std::string error_of(std::function<void()> call) {
  try {
    call();
  } catch (const blend::Error &error) {
    return error.what();
  }
  return "";
}

static blend_Vec3F32 position_of(const blend::Character &character, figure::Bones bone) {
  blend::Matrix matrices[figure::bone_count];
  character.model_pose(matrices);
  const float *column = matrices[bone].columns.data[3].data;
  return {column[0], column[1], column[2]};
}

static void a_character_outlives_its_rig_and_assets() {
  blend::Character character(blend::Rig(figure::assets()), figure::idle);
  EXPECT(character.tick(750ms, 0).pose.size() == figure::bone_count);
  EXPECT(std::abs(position_of(character, figure::head).x + 0.2 * std::sin(0.06)) < 1e-5);
  EXPECT(std::abs(position_of(character, figure::left_foot).y) < 1e-5);
}

// The speed keeps changing before a fade can end, so the two gaits are mixed throughout.
static void each_footfall_is_the_foot_that_is_in_front() {
  blend::Character character(blend::Rig(figure::assets()), figure::walk);
  blend_Foot last = blend::left;
  int landed = 0;
  double distance = 0;
  for (int tick = 0; tick < 1000; tick++) {
    blend::Frame frame = character.tick(10ms, tick / 25 % 2 ? 2.0f : 3.0f);
    EXPECT(character.weight(figure::walk) > 0 && character.weight(figure::run) > 0);
    distance += frame.distance;
    for (blend::Footfall footfall : frame.footfalls) {
      float lead = position_of(character, figure::left_foot).x - position_of(character, figure::right_foot).x;
      EXPECT(footfall.foot != last && (footfall.foot == blend::left ? lead : -lead) > 0.6);
      last = footfall.foot;
      landed++;
    }
  }
  EXPECT(std::abs(distance - 25) < 1e-6);
  EXPECT(25 / 1.4 < landed && landed < 25 / 0.7);
}

static void a_wave_raises_the_hand_and_leaves_the_other_bones_alone() {
  blend::Rig rig(figure::assets());
  blend::Character waving(rig, figure::walk), plain(rig, figure::walk);
  waving.play(figure::wave);
  for (int tick = 0; tick < 80; tick++) {
    auto with = waving.tick(10ms, 3).pose, without = plain.tick(10ms, 3).pose;
    EXPECT(std::memcmp(with.data(), without.data(), figure::right_arm * sizeof with[0]) == 0);
  }
  EXPECT(position_of(waving, figure::right_hand).y > position_of(waving, figure::head).y);
}

static void cues_say_where_they_came_from() {
  blend::Character character(blend::Rig(figure::assets()), figure::idle);
  character.play(figure::wave);
  auto cues = character.tick(1s, 0).cues;
  EXPECT(cues.size() == 2);
  EXPECT(cues[0].id == figure::hello && cues[0].after == 400'000);
  EXPECT(cues[0].source.kind == blend_Source_gesture && cues[0].source.gesture == figure::wave);
  EXPECT(cues[1].id == figure::breath && cues[1].after == 750'000);
  EXPECT(cues[1].source.kind == blend_Source_clip && cues[1].source.clip == figure::idle);
}

static void a_stopped_wave_is_silent_and_lowers_the_hand_on_time() {
  blend::Rig rig(figure::assets());
  blend::Character waving(rig, figure::walk), plain(rig, figure::walk);
  auto is_showing_after = [&](std::chrono::microseconds elapsed) {
    blend::Frame with = waving.tick(elapsed, 1.4f), without = plain.tick(elapsed, 1.4f);
    EXPECT(with.cues.empty());
    return std::memcmp(with.pose.data(), without.pose.data(), with.pose.size_bytes()) != 0;
  };

  waving.play(figure::wave);
  EXPECT(is_showing_after(350ms));
  waving.stop(figure::wave, 200ms);
  EXPECT(is_showing_after(199ms));
  EXPECT(!is_showing_after(1ms));
}

static void one_stop_may_take_a_great_many_plays_and_the_longest_time() {
  blend::Character character(blend::Rig(figure::assets()), figure::walk);
  for (int play = 0; play < 100'000; play++) character.play(figure::wave);
  character.tick(350ms, 1.4f);
  character.stop(figure::wave, longest_time);
  EXPECT(character.tick(450ms, 1.4f).cues.empty());
  EXPECT(position_of(character, figure::right_hand).y > position_of(character, figure::head).y);
  character.tick(800ms, 1.4f);
  EXPECT(position_of(character, figure::right_hand).y < position_of(character, figure::neck).y);
}

static void the_longest_tick_reports_every_step() {
  blend::Character character(blend::Rig(figure::assets()), figure::walk);
  EXPECT(character.tick(500ms * blend_max_repeats, 1.4f).footfalls.size() == blend_max_repeats);
  EXPECT(error_of([&] { character.tick(501ms * blend_max_repeats, 1.4f); }) != "");
}

static void a_blend_holds_the_figure_between_its_gaits() {
  blend::Character character(blend::Rig(figure::blended_assets()), figure::moving);
  EXPECT(character.weight(figure::idle) == 1);
  character.tick(1s, 2.7f);
  blend::Frame frame = character.tick(7s, 2.7f);
  EXPECT(frame.clip == figure::moving && frame.footfalls.size() == 18 && std::abs(frame.distance - 18.9) < 1e-5);
  EXPECT(character.weight(figure::moving) == 1 && std::abs(character.weight(figure::run) - 0.5) < 1e-6);
}

static void one_tick_may_cross_a_great_many_points() {
  constexpr int count = 20'000;
  blend::Assets assets = {.bones = {blend::root_bone()}, .blends = {{.acceleration = 1000}}};
  for (int clip = 0; clip < count; clip++) {
    assets.clips.push_back({.duration = 2, .footfalls = {{0, blend::left}, {1, blend::right}}, .distance = 10});
    assets.blends[0].points.push_back({clip, float(clip)});
  }
  blend::Character character(blend::Rig(assets), count);
  EXPECT(character.tick(20s, 24'999.9f).footfalls.size() == blend_max_repeats - 1);
  EXPECT(character.weight(count - 1) == 1);
}

static void threads_with_their_own_rigs_do_not_disturb_each_other() {
  auto count_footfalls = [] {
    blend::Rig rig(figure::assets());
    blend::Character leader(rig, figure::idle), follower(rig, figure::run);
    size_t count = 0;
    for (int tick = 0; tick < 20'000; tick++) {
      count += leader.tick(16ms, float(tick / 20 % 5)).footfalls.size();
      count += follower.tick(16ms, float(tick / 30 % 4)).footfalls.size();
    }
    return count;
  };

  size_t alone = count_footfalls();
  std::vector<std::future<size_t>> threads;
  for (int i = 0; i < 4; i++) threads.push_back(std::async(std::launch::async, count_footfalls));
  for (auto &thread : threads) EXPECT(thread.get() == alone);
}

static void bad_assets_throw() {
  blend::Assets assets = figure::assets();
  assets.bones[figure::hips].parent = {true, figure::head};
  EXPECT(error_of([&] { blend::Rig rig(assets); }) == "bone 0 has a cycle among its ancestors");

  assets = figure::assets();
  assets.blends = {{.acceleration = 4, .points = {{figure::walk, 1.4f}, {figure::walk, 4}}}};
  EXPECT(error_of([&] { blend::Rig rig(assets); }) == "blend 0 has two points for one clip");

  assets = figure::assets();
  assets.clips[figure::idle].duration = INT64_MAX;
  EXPECT(error_of([&] { blend::Rig rig(assets); }) != "");
}

static void bad_calls_throw() {
  blend::Rig rig(figure::assets());
  EXPECT(error_of([&] { blend::Character(rig, 99); }) == "there's no such clip");

  blend::Character character(rig, figure::idle);
  EXPECT(error_of([&] { character.tick(-1us, 0); }) == "the elapsed time is negative");
  EXPECT(error_of([&] { character.tick(std::chrono::microseconds::min(), 0); }) ==
         "the elapsed time is out of range");
  EXPECT(error_of([&] { character.tick(1s, NAN); }) == "the speed is negative, or isn't finite");
  EXPECT(error_of([&] { character.weight(-1); }) == "there's no such clip");
  EXPECT(error_of([&] { character.play(1); }) == "there's no such gesture");
  EXPECT(error_of([&] { character.stop(1, 0s); }) == "there's no such gesture");
  EXPECT(error_of([&] { character.stop(figure::wave, -1us); }) == "the elapsed time is negative");
  EXPECT(error_of([&] { character.stop(figure::wave, longest_time + 1us); }) == "the elapsed time is out of range");
  EXPECT(error_of([&] { character.model_pose({}); }) == "there has to be one matrix for each bone");
}

int main() {
  a_character_outlives_its_rig_and_assets();
  each_footfall_is_the_foot_that_is_in_front();
  a_wave_raises_the_hand_and_leaves_the_other_bones_alone();
  cues_say_where_they_came_from();
  a_stopped_wave_is_silent_and_lowers_the_hand_on_time();
  one_stop_may_take_a_great_many_plays_and_the_longest_time();
  the_longest_tick_reports_every_step();
  a_blend_holds_the_figure_between_its_gaits();
  one_tick_may_cross_a_great_many_points();
  threads_with_their_own_rigs_do_not_disturb_each_other();
  bad_assets_throw();
  bad_calls_throw();
  std::puts("The C++ tests passed.");
}

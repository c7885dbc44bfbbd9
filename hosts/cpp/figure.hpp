// A stick figure and its clips. It stands in for the assets that a game would load.
// It faces along x, with y up, and is measured in meters.
#pragma once

#include <cmath>
#include <functional>
#include <numbers>

#include "blend.hpp"

namespace figure {

enum Bones {
  hips, neck, head,
  left_thigh, left_shin, left_foot, right_thigh, right_shin, right_foot,
  left_arm, left_forearm, left_hand, right_arm, right_forearm, right_hand,
  bone_count,
};
enum Clips { idle, walk, run };
enum Blends { moving = run + 1 };
enum Gestures { wave };
enum Cues { breath, hello };

inline constexpr double tau = 2 * std::numbers::pi;

inline blend::Transform placed(double y, double angle = 0) {
  blend::Transform transform = blend::identity;
  transform.translation.y = float(y);
  transform.rotation = {0, 0, float(std::sin(angle / 2)), float(std::cos(angle / 2))};
  return transform;
}

inline std::vector<blend::Bone> bones() {
  using blend::child_bone;
  return {
      blend::root_bone(placed(0.9)), child_bone(hips, placed(0.55)), child_bone(neck, placed(0.2)),
      child_bone(hips), child_bone(left_thigh, placed(-0.45)), child_bone(left_shin, placed(-0.45)),
      child_bone(hips), child_bone(right_thigh, placed(-0.45)), child_bone(right_shin, placed(-0.45)),
      child_bone(neck), child_bone(left_arm, placed(-0.3)), child_bone(left_forearm, placed(-0.28)),
      child_bone(neck), child_bone(right_arm, placed(-0.3)), child_bone(right_forearm, placed(-0.28)),
  };
}

// Makes a track that turns a bone. `angle_at` is given the fraction of the clip that has played.
inline blend::Track swinging(Bones bone, blend::Micros duration, std::function<double(double)> angle_at) {
  constexpr int intervals = 40;
  double rest_height = bones()[bone].rest.translation.y;
  blend::Track track = {.bone = bone};
  for (int i = 0; i <= intervals; i++) {
    track.keys.push_back({duration * i / intervals, placed(rest_height, angle_at(double(i) / intervals))});
  }
  return track;
}

inline blend::Clip idling() {
  constexpr blend::Micros duration = 3'000'000;
  return {
      .duration = duration,
      .tracks = {swinging(neck, duration, [](double t) { return 0.06 * std::sin(tau * t); })},
      .cues = {{750'000, breath}},
  };
}

// The left foot lands, at the front of its swing, when `landing` of the clip has played.
inline blend::Clip gait(blend::Micros duration, float distance, double landing, double swing, double bend) {
  blend::Clip clip = {.duration = duration, .distance = distance};
  clip.tracks.push_back(swinging(hips, duration, [=](double) { return -0.12 * bend; }));
  for (blend_Foot foot : {blend::left, blend::right}) {
    bool is_left = foot == blend::left;
    double lands = std::fmod(landing + (is_left ? 0 : 0.5), 1);
    auto forward = [=](double t) { return std::cos(tau * (t - lands)); };
    auto lifted = [=](double t) { return std::max(0.0, -std::sin(tau * (t - lands))); };

    clip.footfalls.push_back({std::llround(double(duration) * lands), foot});
    clip.tracks.insert(clip.tracks.end(), {
        swinging(is_left ? left_thigh : right_thigh, duration, [=](double t) { return swing * forward(t) + 0.2 * bend; }),
        swinging(is_left ? left_shin : right_shin, duration, [=](double t) { return -bend * (0.2 + lifted(t)); }),
        swinging(is_left ? left_arm : right_arm, duration, [=](double t) { return -swing * forward(t); }),
        swinging(is_left ? left_forearm : right_forearm, duration, [=](double) { return bend; }),
    });
  }
  return clip;
}

// The animator keyed a leg too, which the mask leaves out.
inline blend::Gesture waving() {
  constexpr blend::Micros duration = 1'600'000;
  return {
      .duration = duration,
      .tracks = {
          swinging(right_arm, duration, [](double) { return 2.0; }),
          swinging(right_forearm, duration, [](double t) { return 0.7 + 0.6 * std::sin(3 * tau * t); }),
          swinging(right_thigh, duration, [](double) { return 1.0; }),
      },
      .mask = {right_arm, right_forearm, right_hand},
      .fade_in = 300'000,
      .fade_out = 300'000,
      .cues = {{400'000, hello}},
  };
}

inline blend::Assets assets() {
  return {
      .bones = bones(),
      .clips = {idling(), gait(1'000'000, 1.4f, 0, 0.4, 0.5), gait(700'000, 2.8f, 0.7, 0.75, 1.3)},
      .transitions = {
          {.to = idle, .max_speed = 0.1f, .fade = 400'000},
          {.to = walk, .min_speed = 0.1f, .fade = 400'000},
          {.to = run, .min_speed = 2.5f, .priority = 1, .fade = 800'000},
      },
      .gestures = {waving()},
  };
}

// The same figure, with a blend of its three clips in place of its transitions.
inline blend::Assets blended_assets() {
  blend::Assets blended = assets();
  blended.transitions.clear();
  blended.blends = {{.acceleration = 4, .points = {{idle, 0}, {walk, 1.4f}, {run, 4}}}};
  return blended;
}

}  // namespace figure

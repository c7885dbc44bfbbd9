// A stick figure and its clips. It stands in for the assets that a game would load.
// It faces along x, with y up, and is measured in meters.
#pragma once

#include <cmath>
#include <functional>
#include <numbers>

#include "blend.hpp"

namespace figure {

enum Bones {
  hips, neck, head,
  left_thigh, left_shin, left_foot, right_thigh, right_shin, right_foot,
  left_arm, left_forearm, left_hand, right_arm, right_forearm, right_hand,
  bone_count,
};
enum Clips { idle };

inline constexpr double tau = 2 * std::numbers::pi;

inline blend::Transform placed(double y, double angle = 0) {
  blend::Transform transform = blend::identity;
  transform.translation.y = float(y);
  transform.rotation = {0, 0, float(std::sin(angle / 2)), float(std::cos(angle / 2))};
  return transform;
}

inline std::vector<blend::Bone> bones() {
  using blend::child_bone;
  return {
      blend::root_bone(placed(0.9)), child_bone(hips, placed(0.55)), child_bone(neck, placed(0.2)),
      child_bone(hips), child_bone(left_thigh, placed(-0.45)), child_bone(left_shin, placed(-0.45)),
      child_bone(hips), child_bone(right_thigh, placed(-0.45)), child_bone(right_shin, placed(-0.45)),
      child_bone(neck), child_bone(left_arm, placed(-0.3)), child_bone(left_forearm, placed(-0.28)),
      child_bone(neck), child_bone(right_arm, placed(-0.3)), child_bone(right_forearm, placed(-0.28)),
  };
}

// Makes a track that turns a bone. `angle_at` is given the fraction of the clip that has played.
inline blend::Track swinging(Bones bone, blend::Micros duration, std::function<double(double)> angle_at) {
  constexpr int intervals = 40;
  double rest_height = bones()[bone].rest.translation.y;
  blend::Track track = {.bone = bone};
  for (int i = 0; i <= intervals; i++) {
    track.keys.push_back({duration * i / intervals, placed(rest_height, angle_at(double(i) / intervals))});
  }
  return track;
}

inline blend::Clip idling() {
  constexpr blend::Micros duration = 3'000'000;
  return {
      .duration = duration,
      .tracks = {swinging(neck, duration, [](double t) { return 0.06 * std::sin(tau * t); })},
  };
}

inline blend::Assets assets() {
  return {
      .bones = bones(),
      .clips = {idling()},
  };
}

}  // namespace figure

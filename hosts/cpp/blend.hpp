// The library as C++20 classes, which free what they own and throw when a call is refused.
// The generated blend.h documents each plain struct.
#pragma once

#include <chrono>
#include <limits>
#include <memory>
#include <optional>
#include <span>
#include <stdexcept>
#include <string>
#include <vector>

// Without this, gcc warns about each class that holds one of the library's structs.
#ifndef STET_HIDES_NOTHING
#define STET_HIDES_NOTHING
#endif
#include "blend.h"

namespace blend {

// Times inside assets are counts of microseconds.
using Micros = blend_Duration;
using BlendPoint = blend_BlendPoint;
using Bone = blend_Bone;
using Cue = blend_Cue;
using CueMarker = blend_CueMarker;
using Footfall = blend_Footfall;
using FootfallMarker = blend_FootfallMarker;
using Key = blend_Key;
using Matrix = blend_Mat4F32;
using Transform = blend_Transform;

inline constexpr blend_Foot left = blend_Foot_left, right = blend_Foot_right;
inline constexpr Transform identity = {{0, 0, 0}, {0, 0, 0, 1}, {1, 1, 1}};

inline Bone root_bone(Transform rest = identity) { return {{false, 0}, rest}; }
inline Bone child_bone(int64_t parent, Transform rest = identity) { return {{true, parent}, rest}; }

struct Track {
  int64_t bone = 0;
  std::vector<Key> keys = {};
};

struct Clip {
  Micros duration = 0;
  std::vector<Track> tracks = {};
  std::vector<FootfallMarker> footfalls = {};
  float distance = 0;
  std::vector<CueMarker> cues = {};
};

struct Transition {
  std::optional<int64_t> from = std::nullopt;
  int64_t to = 0;
  float min_speed = 0;
  float max_speed = std::numeric_limits<float>::infinity();
  int64_t priority = 0;
  Micros fade = 0;
};

struct Gesture {
  Micros duration = 0;
  std::vector<Track> tracks = {};
  std::vector<int64_t> mask = {};
  Micros fade_in = 0;
  Micros fade_out = 0;
  std::vector<CueMarker> cues = {};
};

struct Blend {
  float acceleration = 0;
  std::vector<BlendPoint> points = {};
};

struct Assets {
  std::vector<Bone> bones = {};
  std::vector<Clip> clips = {};
  std::vector<Transition> transitions = {};
  std::vector<Gesture> gestures = {};
  std::vector<Blend> blends = {};
};

// It points into its character, and is valid until that's next changed.
struct Frame {
  std::span<const Transform> pose;
  double distance;
  std::span<const Footfall> footfalls;
  std::span<const Cue> cues;
  int64_t clip;
};

struct Error : std::runtime_error {
  using std::runtime_error::runtime_error;
};

namespace detail {

// The library only reads a list whose capacity is 0.
template <class List, class T>
List lend(const std::vector<T> &items) {
  return {const_cast<T *>(items.data()), items.size(), 0};
}

[[noreturn]] inline void refuse(blend_Refusal refusal) {
  blend_Str reason = blend_explain_refusal(refusal);
  throw Error(std::string(reason.data, reason.size));
}

inline void check(blend_NothingOrRefusal result) {
  if (result.kind == blend_NothingOrRefusal_failed) refuse(result.failed);
}

// The library would abort the process on a time that's outside its Duration type.
inline Micros checked_micros(std::chrono::microseconds time) {
  constexpr std::chrono::microseconds longest(int64_t{1} << 60);
  if (time < -longest || time > longest) throw Error("the elapsed time is out of range");
  return time.count();
}

template <class Handle, void (*drop)(Handle *)>
struct Dropper {
  void operator()(Handle *handle) const {
    drop(handle);
    delete handle;
  }
};

inline void drop_rig(blend_Rig *rig) { blend_drop_Rig(rig); }
inline void drop_character(blend_Character *character) { blend_drop_Character(character); }

}  // namespace detail

// A rig and its characters share memory, so use them from one thread at a time.
class Rig {
 public:
  explicit Rig(const Assets &assets) {
    using detail::lend;
    std::vector<std::vector<blend_Track>> track_lists;
    auto lend_tracks = [&](const std::vector<Track> &tracks) {
      auto &lent = track_lists.emplace_back();
      for (const Track &track : tracks) {
        lent.push_back({.bone = track.bone, .keys = lend<blend_KeyList>(track.keys)});
      }
      return lend<blend_TrackList>(lent);
    };

    std::vector<blend_Clip> clips;
    for (const Clip &clip : assets.clips) {
      clips.push_back({
          .duration = clip.duration,
          .tracks = lend_tracks(clip.tracks),
          .footfalls = lend<blend_FootfallMarkerList>(clip.footfalls),
          .distance = clip.distance,
          .cues = lend<blend_CueMarkerList>(clip.cues),
      });
    }

    std::vector<blend_Transition> transitions;
    for (const Transition &transition : assets.transitions) {
      transitions.push_back({
          .from = {transition.from.has_value(), transition.from.value_or(0)},
          .to = transition.to,
          .min_speed = transition.min_speed,
          .max_speed = transition.max_speed,
          .priority = transition.priority,
          .fade = transition.fade,
      });
    }

    std::vector<blend_Gesture> gestures;
    for (const Gesture &gesture : assets.gestures) {
      gestures.push_back({
          .duration = gesture.duration,
          .tracks = lend_tracks(gesture.tracks),
          .mask = lend<blend_IntList>(gesture.mask),
          .fade_in = gesture.fade_in,
          .fade_out = gesture.fade_out,
          .cues = lend<blend_CueMarkerList>(gesture.cues),
      });
    }

    std::vector<blend_Blend> blends;
    for (const Blend &one : assets.blends) {
      blends.push_back({.acceleration = one.acceleration, .points = lend<blend_BlendPointList>(one.points)});
    }

    blend_Assets lent = {
        .bones = lend<blend_BoneList>(assets.bones),
        .clips = lend<blend_ClipList>(clips),
        .transitions = lend<blend_TransitionList>(transitions),
        .gestures = lend<blend_GestureList>(gestures),
        .blends = lend<blend_BlendList>(blends),
    };

    // A plain call would abort the process on a value that's outside its type.
    blend_RigOrBadRig made;
    if (blend_try_Rig_new(nullptr, &lent, &made) != blend_RETURNED) throw Error(blend_stopped());
    if (made.kind == blend_RigOrBadRig_failed) {
      blend_Text text = blend_explain_bad_rig(&made.failed);
      std::string message(text.data, text.size);
      blend_drop_Text(&text);
      throw Error(message);
    }
    handle_.reset(new blend_Rig(made.ok));
  }

 private:
  friend class Character;
  std::unique_ptr<blend_Rig, detail::Dropper<blend_Rig, detail::drop_rig>> handle_;
};

// It may outlive its rig.
class Character {
 public:
  Character(const Rig &rig, int64_t clip) {
    blend_CharacterOrRefusal made = blend_Character_new(rig.handle_.get(), clip);
    if (made.kind == blend_CharacterOrRefusal_failed) detail::refuse(made.failed);
    handle_.reset(new blend_Character(made.ok));
  }

  void play(int64_t gesture) { detail::check(blend_Character_play(handle_.get(), gesture)); }

  void stop(int64_t gesture, std::chrono::microseconds fade) {
    detail::check(blend_Character_stop(handle_.get(), gesture, detail::checked_micros(fade)));
  }

  Frame tick(std::chrono::microseconds elapsed, float speed) {
    detail::check(blend_Character_tick(handle_.get(), detail::checked_micros(elapsed), speed));
    return frame();
  }

  Frame frame() const {
    blend_Frame latest = blend_Character_frame(handle_.get());
    return {
        .pose = {latest.pose.data, latest.pose.size},
        .distance = latest.distance,
        .footfalls = {latest.footfalls.data, latest.footfalls.size},
        .cues = {latest.cues.data, latest.cues.size},
        .clip = latest.clip,
    };
  }

  double weight(int64_t clip) const {
    blend_F64OrRefusal share = blend_Character_weight(handle_.get(), clip);
    if (share.kind == blend_F64OrRefusal_failed) detail::refuse(share.failed);
    return share.ok;
  }

  void model_pose(std::span<Matrix> matrices) const {
    detail::check(blend_Character_model_pose(handle_.get(), {matrices.data(), matrices.size()}));
  }

 private:
  std::unique_ptr<blend_Character, detail::Dropper<blend_Character, detail::drop_character>> handle_;
};

}  // namespace blend

# Skeleton Animation Blender

A library for C++ games that blends a character's walking, running and one-off gestures, with the
footfalls kept in step. The game supplies bones, keyframed clips, the allowed transitions and the
current speed. Each tick yields a pose, the distance traveled and the markers that were crossed.
Loading and drawing stay with the game. The library is written in Stet.

## Building it
This builds the library and the demo, with a C++20 compiler such as g++ 12.

```sh
stet release blend.stet --lib c -o out
cc -O2 -c out/blend_rt.c -o out/blend_rt.o
cc -O2 -c out/blend_try.c -o out/blend_try.o
c++ -std=c++20 -O2 -iquote out -iquote hosts/cpp hosts/cpp/demo.cpp \
  out/blend_rt.o out/blend_try.o out/libblend.a -pthread -o out/demo
out/demo out/demo.svg
```

The demo prints a stick figure's transitions and footfalls, and draws it in out/demo.svg. Build your
own program in the same way. `test/hosts.sh` runs the C++ tests, and times a crowd.

## Using it
```cpp
#include <cstdio>

#include "blend.hpp"

using namespace std::chrono_literals;

int main() {
  // Bones, clips and gestures are known by their positions. Times are in microseconds.
  enum { body, arm };
  enum { walk, run };
  enum { wave };
  blend::Transform raised = blend::identity;
  raised.translation.y = 1;

  blend::Rig rig({
      .bones = {blend::root_bone(), blend::child_bone(body)},
      .clips = {
          {.duration = 1'000'000, .footfalls = {{0, blend::left}, {500'000, blend::right}}, .distance = 1.4f},
          {.duration = 700'000, .footfalls = {{100'000, blend::right}, {450'000, blend::left}}, .distance = 2.8f},
      },
      .transitions = {
          {.from = walk, .to = run, .min_speed = 2.5f, .fade = 300'000},
          {.from = run, .to = walk, .max_speed = 2.0f, .fade = 300'000},
      },
      .gestures = {{
          .duration = 2'000'000,
          .tracks = {{.bone = arm, .keys = {{0, raised}}}},
          .mask = {arm},
          .fade_in = 200'000,
          .fade_out = 200'000,
      }},
  });

  blend::Character character(rig, walk);
  character.play(wave);
  double distance = 0;
  for (int tick = 0; tick < 50; tick++) {
    blend::Frame frame = character.tick(20ms, 4.0f);  // It's valid until the character next changes.
    distance += frame.distance;
    for (blend::Footfall footfall : frame.footfalls) std::puts(footfall.foot == blend::left ? "left" : "right");
  }

  blend::Matrix matrices[2];  // These are in the model's space, a column at a time.
  character.model_pose(matrices);
  std::printf("%.1f m, with the arm at %.1f\n", distance, matrices[arm].columns.data[3].data[1]);
}
```
It prints `right`, `left`, `right` and then `4.0 m, with the arm at 1.0`.

- **Clips** loop, and have tracks of keys as a gesture does. One with footfalls is a *gait*. Gaits
  are lined up step by step, even if they differ in duration, number of steps or first foot, and play
  as fast as the speed calls for. Any other clip, such as standing, plays at its own rate.
- **Distance** is the speed times the time, scaled by the gaits' share of the pose.
- **A transition** is eligible if its `from` is empty or is the clip that the character is in or
  fading to, and `min_speed <= speed < max_speed`. The highest priority wins, and the first listed
  wins a tie. If the winner leads to the present clip, the character stays there.
- **A gesture** plays once, on just the bones in its mask, over any gestures that began earlier.
- **A fade turns a bone** by the shorter way from what's shown, and keeps to that side even if the
  clips or gestures then move more than half a turn apart. Cuts and keyed jumps still jump, and one
  of more than 60° lets the fade choose its side again.
- **Cues** are markers other than footfalls. Every clip and gesture that's showing reports its own.
- **Errors** are thrown as `blend::Error`. A tick is refused if its time or speed is negative, its
  speed isn't finite, or it could cover more than 100,000 steps, or as many laps of a loop with cues.
- **Threads.** A rig and its characters share memory, so use them from one thread at a time. Give
  each worker thread its own rig.

The generated out/blend.h documents each field, and can be called from C too. NOTES.md has the finer
rules. With two gaits blended, a tick and its matrices take about 20 µs for 100 bones.

### Bones that turn right around
Blended rotations cancel out as they near a whole turn apart, as a wheel's do on each lap. So once
they've drifted more than 240° apart, counted the way that the fade took, **that bone's fade may start
again from the rotation that's shown.** It still ends on time, but what's fading out no longer turns
that bone. The rotation stays valid and doesn't jump, though it can briefly turn several times as
fast as any clip does.

**The limit:** a bone keeps to its side while it has at most 300° left to go. Past that, it may turn
back and take the shorter way. And in a track that turns right around on each lap, or has a jump of
more than 60°, any tick that turns the bone by more than 60° counts as a jump.

## What's proved
- **Footfalls.** A tick reports exactly one footfall for each step that it begins, left and right in
  turn. A gait's steps begin at just its footfall markers, and meet end to end around the loop.
- **In step.** Every gait that's showing is the same share of the way through a step of the same foot.
- **Priority.** After a tick, the character is in or fading to the clip of the eligible transition
  with the highest priority. If none is eligible, that clip hasn't changed.
- **No jump.** Taking a transition changes no clip's weight or time. A fade then shrinks the other
  clips from their present weights, in proportion to the time, and the weights add up to the whole.
- **Masks.** A bone that's outside the masks of the gestures that are playing has exactly the local
  pose that the blended clips give it.
- **No trace.** When one clip is showing alone and no gesture is playing, each bone has exactly the
  pose that's sampled from that clip, whatever came before.
- A tick that's refused changes nothing.

## What's only tested
- How far a speed moves the stride, and so the times of footfalls, and the distance.
- That each clip's gait is built from its own markers, and each fade gets its transition's duration
  and the tick's time.
- The arithmetic of sampling, blending and matrices, and so that the pose itself moves smoothly.
- That no bone snaps or changes sides in a fade, and the rule for bones that turn right around.
- That a fade which has ended leaves its clip showing alone.
- What a gesture does inside its mask, when it ends, and that it doesn't affect the stride or the fades.
- Cues, which assets and ticks are refused, and the C++ classes.

The library's own indexes and sums are checked at run time, and aren't all proved. A bug there, or
running out of memory, would abort the process.

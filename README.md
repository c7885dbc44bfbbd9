# Skeleton Animation Blender

This is a library for C++ games. It blends a character's walking, running and one-off gestures, and
keeps the footfalls in step. Your game supplies the bones, the keyframed clips, the allowed
transitions and the current speed. Each tick gives back a pose, the distance traveled and the markers
that were crossed. Loading and drawing stay with your game. The library is written in Stet.

## Building it
These commands build the library and run the demo. They need Stet and a C++20 compiler, such as g++ 12.

```sh
stet release blend.stet --lib c -o out
cc -O2 -c out/blend_rt.c -o out/blend_rt.o
cc -O2 -c out/blend_try.c -o out/blend_try.o
c++ -std=c++20 -O2 -iquote out -iquote hosts/cpp hosts/cpp/demo.cpp \
  out/blend_rt.o out/blend_try.o out/libblend.a -pthread -o out/demo
out/demo out/demo.svg
```

The demo prints a stick figure's transitions and footfalls, and draws it in out/demo.svg. To build your
own program, put its file in place of demo.cpp. `stet prove` proves the claims, and
`stet test --scripts` runs all of the tests.

## Using it
This character starts to jog and wave, and then stops waving early.

```cpp
#include <cstdio>

#include "blend.hpp"

using namespace std::chrono_literals;

int main() {
  // Everything is known by its position. Blends are numbered after the clips.
  enum { body, arm };
  enum { stand, walk, run, moving };
  enum { wave };
  blend::Transform raised = blend::identity;
  raised.translation.y = 1;

  // Times in assets are in microseconds.
  blend::Rig rig({
      .bones = {blend::root_bone(), blend::child_bone(body)},
      .clips = {
          {.duration = 2'000'000},
          {.duration = 1'000'000, .footfalls = {{0, blend::left}, {500'000, blend::right}}, .distance = 1.4f},
          {.duration = 700'000, .footfalls = {{100'000, blend::right}, {450'000, blend::left}}, .distance = 2.8f},
      },
      .transitions = {{.from = stand, .to = moving, .min_speed = 0.1f, .fade = 200'000}},
      .gestures = {{
          .duration = 2'000'000,
          .tracks = {{.bone = arm, .keys = {{0, raised}}}},
          .mask = {arm},
          .fade_in = 200'000,
          .fade_out = 200'000,
      }},
      .blends = {{.acceleration = 4, .points = {{stand, 0}, {walk, 1.4f}, {run, 4}}}},
  });

  blend::Character character(rig, stand);
  character.play(wave);
  double distance = 0;
  for (int tick = 0; tick < 50; tick++) {
    if (tick == 45) character.stop(wave, 400ms);
    blend::Frame frame = character.tick(20ms, 2.7f);  // It's valid until the character next changes.
    distance += frame.distance;
    for (blend::Footfall footfall : frame.footfalls) std::puts(footfall.foot == blend::left ? "left" : "right");
  }

  blend::Matrix matrices[2];  // These are in the model's space, a column at a time.
  character.model_pose(matrices);
  std::printf("%.2f m, with the run weighing %.2f\n", distance, character.weight(run));
  std::printf("The arm is at %.2f\n", matrices[arm].columns.data[3].data[1]);
}
```

It prints this.

```text
right
left
2.43 m, with the run weighing 0.50
The arm is at 0.75
```

The generated out/blend.h documents each field, and C can call it too. NOTES.md has the finer rules.
With two gaits showing, a tick and its matrices take about 20 µs for 100 bones.

**Clips** loop. One with footfalls is a *gait*. Gaits are lined up step by step, even if they differ
in duration, number of steps or first foot, and they play as fast as the speed calls for. Any other
clip plays at its own rate. A tick's distance is the speed times the time, scaled by the gaits' share
of the pose.

**A transition** fades the character to another clip or blend, starting from the pose that's shown. It's
eligible if `min_speed <= speed < max_speed`, and its `from` is empty or is what the character is in or
fading to. The highest priority wins, and the first listed wins a tie. If the winner leads where the
character is already heading, nothing changes. A fade of 0 is a cut.

**A blend** holds a character between clips, according to its speed. It has two or more *points*, each
of which is a clip and a speed. Its *pace* moves toward the tick's speed by its acceleration each
second, within its points' speeds, and the points on either side of the pace share the blend linearly.
A blend fades as a clip does, and its number serves wherever a character or a transition takes or
reports a clip's. Being in a blend isn't being in any of its clips, but a clip's weight is all that it
has, alone and through blends.

A blend's first point may be a *standing* clip, without footfalls, at speed 0. Its gaits then play as
if the speed were at least the second point's, so a slow walk takes short steps at the usual rate. It
also counts any speed below a hundredth of the second point's as 0, so a character whose speed dies
away comes to stand.

**A gesture** plays once, on just the bones in its mask, over any gestures that began earlier. A *stop*
takes every play of that gesture that's under way. Each reports no more cues, and fades out over the
stop's time, or sooner if it would have ended anyway. A time of 0 is a cut. A later play runs in full.

**Cues** are markers other than footfalls. Every clip and gesture that's showing reports its own,
except among a blend's gaits. There, the gait whose speed is nearest the pace as a step begins *leads*
that step, and only its cues are reported.

**Errors** are thrown as `blend::Error`, and a call that's refused changes nothing. A rig refuses bad
assets, and says which is at fault. A character refuses a number that doesn't exist, a negative time,
and a speed that's negative or isn't finite.

## Limits
### Calls
- A rig and its characters share memory, so use them from one thread at a time. Give each worker thread
  its own rig.
- A tick is refused if it could cover more than 100,000 steps, or as many laps of a loop with cues.
- A time has to be within 2^60 µs of zero, and a foot has to be left or right. The C++ classes throw if
  one isn't. A plain call from C aborts, which C can avoid by calling the `blend_try_` functions.
- The process aborts if memory runs out, or if a character takes 2^56 steps.
- Keyed jumps of more than 60° in a blend's clips slow the making of a rig. For one such bone, a stand
  and a walk take about 0.4 ms with 300 keys each, and 4 s with 30,000.

### Speeds, fades and cues
- Smooth your speed before a blend gets it, since one that flickers loses distance. In the example's
  blend, a minute of 16 ms ticks at 2.8 and 0 in turn covers 2.88, and not 84.
- Too high an acceleration looks like a cut, since the pace crosses between two points in their speeds'
  difference over the acceleration.
- A change of leader can double or drop a cue that two gaits have near a footfall. Say that the walk
  has it just before, and the run just after. It sounds twice as the run takes the lead, and not at all
  as the walk takes it back.
- Two transitions that lead back and forth at the same speed are taken in turn, and hold a character
  halfway. If their fades differ, it's nearer to the end of the quicker one.
- A gesture whose fades overlap never shows in full. One with no fade out ends in a cut, even if a stop
  outlasts it.

### Rotations that are far apart
A fade or a blend normally turns a bone by the shorter way, and then keeps to that side, even if its
clips move more than half a turn apart. Cuts and keyed jumps still jump. Otherwise a rotation is
smooth, with these exceptions, which mostly affect bones that turn right around, as a wheel does.
- In a fade, once two rotations have drifted more than 240° apart, the bone's fade may start again from
  what's shown. It ends on time and doesn't jump, but it can look like a snap. At the end of a 1 s fade
  to a wheel that turns 6° a frame, the bone can turn over 100° in one frame.
- In a fade, a bone with more than 300° left to go may turn back and take the shorter way.
- In a blend, a bone that turns right around takes the shorter way at each moment. So it jumps whenever
  its two rotations pass half a turn apart, and is only smooth if both clips turn it together.
- In a blend, any other bone is smooth while its two rotations are within 300° of each other on its
  side. Nearer to a whole turn apart, as a wheel with two turns to a lap gets, it can whip around. A
  keyed jump may also leave it the long way around, pointing backward.

## What's proved
These hold for every rig, tick and gesture that's accepted. That good rigs and ticks are accepted is
only tested. So is working out a pose from the keys, times and weights, and so are the C++ classes.
- **Footfalls.** A tick reports exactly one footfall for each step that it begins, left and right in
  turn. Each gait's steps run from each of its own clip's footfall markers to the next, around the
  loop. How far a speed moves the stride, and so when the steps begin, is only tested.
- **In step.** Every gait that's showing is the same share of the way through a step of the same foot.
- **Priority.** After a tick, the character is in or fading to the clip or blend of the eligible
  transition with the highest priority. If none is eligible, it keeps the one that it had.
- **No jump.** A tick of no time leaves the pose and the weights exactly as they were, even if it
  takes a transition. So does beginning or stopping a gesture. That the pose then moves smoothly is
  only tested.
- **Fades.** A fade lasts as long as the transition that began it says. Each tick shrinks the other
  clips and blends from their present weights, in proportion to the time that's left, to within two
  parts in 2^32. The weights add up to the whole, with each blend counted as one item. None of these
  items stops showing until a fade's time is up. That it goes on playing meanwhile is only tested, and
  so is how a blend shares its weight among its clips.
- **Blends.** A blend passes its check just if its acceleration and points keep NOTES.md's rule for
  them. That an error names the right blend is only tested. A pace stays within its points' speeds. Two
  characters that show just the same blend and no gesture, at the same pace and with the same times in
  its clips, have exactly the same pose.
- **Masks.** Take two characters that are alike and get the same ticks, whatever gestures either
  plays or stops. They have exactly the same weights, footfalls and distance, and the same local pose
  in each bone that's outside the masks of the gestures that are playing.
- **Stops.** A stop takes every play of its gesture, and doesn't change any other play or when it
  ends. A stopped play reports no cue, and is over by the end of the stop's time, or for a cut, once
  any time has passed. A stop never makes it last longer. That it fades out meanwhile, and that the
  clips and other plays still report their cues, is only tested.
- **No trace.** A fade whose time is up leaves its clip or blend showing alone, and a gesture is
  forgotten just when its time is up, or its stop's is. When one clip is showing alone, not through a
  blend, and no gesture is playing, each bone has exactly the pose that's sampled from that clip.
- **Refusals.** A call that's refused changes nothing. A tick with a negative time or a bad speed
  is refused. A character refuses the number of a clip, blend or gesture just if it doesn't exist, and
  a stop just if its gesture doesn't exist or its time is negative. That a rig refuses every bad time
  and number in its assets is only tested.
- **No crash.** No index is out of range, no integer overflows, and no call on a rig or a character
  panics, whatever the assets are. The exceptions are the aborts under Limits.

## What's only tested
Random games on random rigs compare these things with plain models:
- The distance, the times of footfalls and cues, and which tick reports each of them.
- How a blend's pace moves, the weights that it gives its clips, and which gait leads each step.
- Each bone's translation and scale, through sampling, blends, fades, gestures and stops, and the
  matrices.
- Each bone's rotation, with gaits, masks, stops and wheels, including after a fade starts again.
  That model leaves out jumps of more than 60° among rotations that are far apart, and has no blends.
- A lone blend's rotations, and the way that it takes with stepped keys. Smooth wheels have fixed cases.

Other tests check these things:
- That no bone snaps, and that one keeps its side within the limits above. Keyed jumps that let a fade
  choose its side again have only fixed cases, and a random test that the rotation stays valid.
- That a gesture that's fading in chooses its side again after just the large cuts, in random games
  with still poses.
- That the ticks' lengths don't affect the weights or the distance, however many fades are interrupted.
- That a settled blend covers the ground that the speed asks for, or stands if that's too slow.
- That a clip's cues come in the order in which they're crossed.
- That the clips and the other gestures report just the same cues after a stop.
- Which other assets are refused, and which ticks are too far.
- That a call ends, that the C++ classes work, and that the example above prints what's shown.

# Skeleton Animation Blender

A library for C++ games that blends a character's walking, running and one-off gestures, with the
footfalls kept in step. The game supplies bones, keyframed clips, any blends of them, the allowed
transitions and the current speed. Each tick yields a pose, the distance traveled and the markers that
were crossed. Loading and drawing stay with the game. The library is written in Stet.

## Building it
This builds the library and the demo, with a C++20 compiler such as g++ 12.

```sh
stet release blend.stet --lib c -o out
cc -O2 -c out/blend_rt.c -o out/blend_rt.o
cc -O2 -c out/blend_try.c -o out/blend_try.o
c++ -std=c++20 -O2 -iquote out -iquote hosts/cpp hosts/cpp/demo.cpp \
  out/blend_rt.o out/blend_try.o out/libblend.a -pthread -o out/demo
out/demo out/demo.svg
```

The demo plays a stick figure with fades, and then with a blend. It prints the transitions and
footfalls, and draws the figure in out/demo.svg. Build your own program in the same way.
`test/hosts.sh` runs the C++ tests, and times a crowd.

## Using it
```cpp
#include <cstdio>

#include "blend.hpp"

using namespace std::chrono_literals;

int main() {
  // Bones, clips and gestures are known by their positions. Times are in microseconds.
  enum { body, arm };
  enum { walk, run };
  enum { wave };
  blend::Transform raised = blend::identity;
  raised.translation.y = 1;

  blend::Rig rig({
      .bones = {blend::root_bone(), blend::child_bone(body)},
      .clips = {
          {.duration = 1'000'000, .footfalls = {{0, blend::left}, {500'000, blend::right}}, .distance = 1.4f},
          {.duration = 700'000, .footfalls = {{100'000, blend::right}, {450'000, blend::left}}, .distance = 2.8f},
      },
      .transitions = {
          {.from = walk, .to = run, .min_speed = 2.5f, .fade = 300'000},
          {.from = run, .to = walk, .max_speed = 2.0f, .fade = 300'000},
      },
      .gestures = {{
          .duration = 2'000'000,
          .tracks = {{.bone = arm, .keys = {{0, raised}}}},
          .mask = {arm},
          .fade_in = 200'000,
          .fade_out = 200'000,
      }},
  });

  blend::Character character(rig, walk);
  character.play(wave);
  double distance = 0;
  for (int tick = 0; tick < 50; tick++) {
    blend::Frame frame = character.tick(20ms, 4.0f);  // It's valid until the character next changes.
    distance += frame.distance;
    for (blend::Footfall footfall : frame.footfalls) std::puts(footfall.foot == blend::left ? "left" : "right");
  }

  blend::Matrix matrices[2];  // These are in the model's space, a column at a time.
  character.model_pose(matrices);
  std::printf("%.1f m, with the arm at %.1f\n", distance, matrices[arm].columns.data[3].data[1]);
}
```
It prints `right`, `left`, `right` and then `4.0 m, with the arm at 1.0`.

- **Clips** loop, and have tracks of keys as a gesture does. One with footfalls is a *gait*. Gaits
  are lined up step by step, even if they differ in duration, number of steps or first foot, and play
  as fast as the speed calls for. Any other clip, such as standing, plays at its own rate.
- **Distance** is the speed times the time, scaled by the gaits' share of the pose.
- **A transition** is eligible if its `from` is empty or is the clip that the character is in or
  fading to, and `min_speed <= speed < max_speed`. The highest priority wins, and the first listed
  wins a tie. If the winner leads to the present clip, the character stays there. So a winner doesn't
  change a fade that's already heading for its clip, whatever its priority.
- **Two transitions that lead back and forth** at the same speed are taken in turn, and hold a
  character halfway. If their fades differ, it's nearer to the end of the quicker one.
- **A clip or blend that's fading out** counts as showing, however faint it gets, until some fade away
  from it runs its full time, or there's a cut. Until then it keeps its pace and its time, and reports
  its markers.
- **A gesture** plays once, on just the bones in its mask, over any gestures that began earlier. One
  whose fades overlap never shows in full.
- **A fade turns a bone** by the shorter way from what's shown, and keeps to that side even if the
  clips or gestures then move more than half a turn apart. Cuts and keyed jumps still jump, and one
  of more than 60° lets the fade choose its side again. So does any such cut beneath a gesture that's
  fading, however it came about.
- **Cues** are markers other than footfalls. Every clip and gesture that's showing reports its own,
  except that a blend's gaits take turns (below). A clip's cues come in the order in which they're
  crossed, even when their reported times are equal.
- **Errors** are thrown as `blend::Error`. A tick is refused if its time or speed is negative, its
  speed isn't finite, or it could cover more than 100,000 steps, or as many laps of a loop with cues.
- **Threads.** A rig and its characters share memory, so use them from one thread at a time. Give
  each worker thread its own rig.

The generated out/blend.h documents each field, and can be called from C too. NOTES.md has the finer
rules. With two gaits blended, a tick and its matrices take about 20 µs for 100 bones.

### Stopping a gesture
```cpp
character.play(wave);
character.tick(500ms, 1.4f);
character.stop(wave, 400ms);  // Nothing that's shown changes until a tick takes some time.
character.tick(100ms, 1.4f);  // The wave now weighs 0.75.
character.tick(300ms, 1.4f);  // It's over.
```
A stop takes every play of that gesture that's under way. Each reports no more cues, fades out, and
ends when the stop's time is up, or sooner if it would have anyway. Meanwhile its keys go on playing,
and it keeps its place among the other gestures. A time of 0 is a cut. A later play runs in full.
- **Its weight** is the share of the stop's time that's left, times the weight that it had at the
  stop. It's never more than it would have been without the stop. So a stop in the middle of a fade
  doesn't snap a bone.
- **A stop that outlasts the gesture** gives way to the gesture's own fade out. If there's none, the
  gesture still ends in a cut.
- **Errors.** A stop is refused if the gesture doesn't exist or the time is negative, whether or not
  anything is playing. Stopping a gesture that isn't under way does nothing.

### Blends
A *blend* holds a character between clips, according to its speed. Blends are numbered after the
clips, and a blend's number serves as a character's start, either end of a transition, and the clip
that a tick reports. Being in a blend isn't being in any of its clips.
```cpp
enum { stand, walk, run, moving };  // Three clips, and then the first blend.
assets.blends = {{.acceleration = 4, .points = {{stand, 0}, {walk, 1.4f}, {run, 4}}}};
blend::Character character(blend::Rig(assets), moving);
character.tick(1s, 2.7f);  // The walk and the run now weigh 0.5 each, and the blend weighs 1.
```
- **Assets.** The acceleration is finite and above 0. There are two or more points, whose speeds are
  finite, not negative and strictly rising. Their clips are different gaits, except that the first may
  be a *standing* clip, without footfalls, at speed 0. An error names a blend by its position in
  `blends`.
- **Weights.** A blend's *pace* stays within its points' speeds, and moves toward the tick's speed by
  the acceleration each second. The points on either side of it share the blend linearly. A blend
  fades as a clip does. A clip's weight is all that it has, alone and through blends.
- **Feet.** The gaits are lined up, and their steps' lengths averaged, as in a fade. A blend with a
  standing clip plays its gaits as if the speed were at least its second point's, so a slow walk takes
  short steps at the usual rate, and the legs don't freeze in a stop. Its distance is that speed times
  the time, scaled by the gaits' share.
- **Standing.** A blend with a standing clip **counts any speed below a hundredth of its second point's
  as 0,** for its pace, distance, footfalls and cues, and for whether a tick is too far. So a character
  whose speed dies away comes to stand. This is a deliberate exception to covering the ground that the
  speed asks for. Transitions, gaits that show by themselves, and other blends get the true speed.
- **A speed that flickers loses distance** in a blend, since the pace can't follow it, so a game should
  smooth its speed. Above, a minute of 16 ms ticks at 2.8 and 0 in turn covers 2.88, and not 84.
- **Cues.** The gait whose speed is nearest the pace as a step begins *leads* that step. While any of
  its gaits shows, a blend reports its leader's cues, and no other gait's. A standing clip reports its
  own while it shows.
- **Rotations.** Between two neighboring points, a bone keeps to one side, which is chosen when the rig
  is made. It's the shorter way if their rotations never pass half a turn apart. Otherwise it's the
  side on which they stay closer, going by 64 moments of each clip.
- **Stepped keys.** If two neighboring points pass half a turn apart only by keyed jumps of more than
  60°, the bone takes the shorter way throughout. If they also pass it between such jumps, however
  briefly, it keeps to one side as above. Gaits are compared in step, and any moment of a standing clip
  is compared with any of its neighbor. For a bone with such jumps, that slows the making of a rig: a
  stand and a walk take about 0.4 ms with 300 keys each, and 4 s with 30,000.
- **A bone that turns right around** has no side to keep, so next to such a clip **it takes the shorter
  way at each moment.** That means a track that ends each lap one turn from where it began, or any odd
  number of turns, with each keyed jump counted by its shorter way.

**The limits in a blend:** a bone that turns right around jumps whenever its two rotations pass half a
turn apart, so it's only smooth if both clips turn it together. Any other bone is smooth while its two
rotations are within 300° of each other on its side. Nearer to a whole turn apart, as a wheel with two
turns to a lap gets, it stays valid but can whip around like a snap. Keyed jumps still jump, and a bone
that keeps to one side may be left the long way around by one, pointing backward. And the pace crosses
from one point to the next in their speeds' difference over the acceleration, so too high an
acceleration looks like a cut.

### Bones that turn right around in a fade
Blended rotations cancel out as they near a whole turn apart, as a wheel's do on each lap. So once
they've drifted more than 240° apart, counted the way that the fade took, **that bone's fade may start
again from the rotation that's shown.** It still ends on time, but what's fading out no longer turns
that bone. The rotation stays valid and doesn't jump, but it can turn fast enough to look like a snap.
At the end of a 1 s fade to a wheel that turns 6° a frame, the bone can turn over 100° in one frame.

**The limit:** a bone keeps to its side while it has at most 300° left to go. Past that, it may turn
back and take the shorter way. And in a track that turns right around on each lap, or has a jump of
more than 60°, any tick that turns the bone by more than 60° counts as a jump. The same goes for a
blend that has such a track at any of its points.

## What's proved
These hold for every rig, tick and gesture that's accepted. That good rigs and ticks are accepted is
only tested. So is working out a pose from the keys, times and weights, and so are the C++ classes.
- **Footfalls.** A tick reports exactly one footfall for each step that it begins, left and right in
  turn. Each gait's steps run from each of its own clip's footfall markers to the next, around the
  loop. How far a speed moves the stride, and so when the steps begin, is only tested.
- **In step.** Every gait that's showing is the same share of the way through a step of the same foot.
- **Priority.** After a tick, the character is in or fading to the clip or blend of the eligible
  transition with the highest priority. If none is eligible, it keeps the one that it had.
- **No jump.** A tick of no time leaves the pose and the weights exactly as they were, even if it
  takes a transition. So does beginning or stopping a gesture. That the pose then moves smoothly is
  only tested.
- **Fades.** A fade lasts as long as the transition that began it says. Each tick shrinks the other
  clips and blends from their present weights, in proportion to the time that's left, to within two
  parts in 2^32. The weights add up to the whole, with each blend counted as one item. None of these
  items stops showing until a fade's time is up. That it goes on playing meanwhile is only tested, and
  so is how a blend shares its weight among its clips.
- **Blends.** A blend passes its check just if its acceleration and points are as Assets says above.
  That an error names the right blend is only tested. A pace stays within its points' speeds. Two
  characters that show just the same blend and no gesture, at the same pace and with the same times in
  its clips, have exactly the same pose.
- **Masks.** Take two characters that are alike and get the same ticks, whatever gestures either
  plays or stops. They have exactly the same weights, footfalls and distance, and the same local pose
  in each bone that's outside the masks of the gestures that are playing.
- **Stops.** A stop takes every play of its gesture, and doesn't change any other play or when it
  ends. A stopped play reports no cue, and is over by the end of the stop's time, or for a cut, once
  any time has passed. A stop never makes it last longer. That it fades out meanwhile, and that the
  clips and other plays still report their cues, is only tested.
- **No trace.** A fade whose time is up leaves its clip or blend showing alone, and a gesture is
  forgotten just when its time is up, or its stop's is. When one clip is showing alone, not through a
  blend, and no gesture is playing, each bone has exactly the pose that's sampled from that clip.
- **Refusals.** A call that's refused changes nothing. A tick with a negative time or a bad speed
  is refused. A character refuses the number of a clip, blend or gesture just if it doesn't exist, and
  a stop just if its gesture doesn't exist or its time is negative. That a rig refuses every bad time
  and number in its assets is only tested.
- **No crash.** No index is out of range, no integer overflows, and no call on a rig or a character
  panics, whatever the assets are. The exceptions are under "What's checked at run time".

## What's only tested
Random games on random rigs compare these with plain models:
- The distance, the times of footfalls and cues, and which tick reports each of them.
- How a blend's pace moves, the weights that it gives its clips, and which gait leads each step.
- Each bone's translation and scale, through sampling, blends, fades, gestures and stops, and the
  matrices.
- Each bone's rotation, with gaits, masks, stops and wheels, including after a fade starts again.
  That model leaves out jumps of more than 60° among rotations that are far apart, and has no blends.
- A lone blend's rotations, and the way that it takes with stepped keys. Smooth wheels have fixed cases.

Other tests cover:
- That no bone snaps, and that one keeps its side within the limits above. Keyed jumps that let a fade
  choose its side again have only fixed cases, and a random test that the rotation stays valid.
- That a gesture that's fading in chooses its side again after just the large cuts, in random games
  with still poses.
- That the ticks' lengths don't affect the weights or the distance, however many fades are interrupted.
- That a settled blend covers the ground that the speed asks for, or stands if that's too slow.
- That a clip's cues come in the order in which they're crossed.
- That the clips and the other gestures report just the same cues after a stop.
- Which other assets are refused, and which ticks are too far.
- That a call ends, and the C++ classes.

## What's checked at run time
A character's count of steps has to stay below 2^56. Passing that would abort the process, and so
would running out of memory. A time has to be within 2^60 µs of zero, and a foot has to be left or
right. The C++ classes throw if one isn't, but a plain call from C aborts.

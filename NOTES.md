# Notes

## Rules that must always hold
1. Each footfall is heard exactly once, in a fade or a blend of any number of clips, and even when a
   tick crosses the end of a loop.
2. Gaits that are showing together put the same foot down at the same moment.
3. Of the transitions that are eligible, the one with the highest priority wins.
4. A transition starts from the pose that's on the screen, even in the middle of another.
5. A gesture never changes the local pose of a bone outside its mask.
6. A bad asset or a bad tick is refused, changes nothing, and doesn't crash the game.
7. Away from cuts and keyed jumps, no bone snaps in a fade or a blend, however abruptly the speed
   changes, within README.md's limits.
8. Once a fade or a gesture has ended, it leaves no trace in the pose.
9. Once its pace has settled, a blend that's showing alone covers just the ground that the speed asks
   for, unless it counts that speed as 0.
10. A blend that's showing alone has a pose that depends only on its pace and its clips' times.
11. A play of a gesture reports no cue once it has been stopped, and is over by the end of the stop's
    time. A stop never makes it last longer.
12. A stop doesn't affect when any other gesture ends or reports its cues, or the clips' weights, the
    footfalls or the distance.
13. In a blend with a standing clip, a character whose speed dies away comes to stand, and its
    footfalls end.
14. The ticks' lengths don't affect the weights or the distance, however many fades are interrupted.

## Other rules that a user would notice
Neither SPEC.md nor README.md gives these.

### Assets and refusals
- A gait's two feet have to land in turn, and it has to cover ground, so it can't step on the spot.
- A blend's acceleration is finite and above 0. It has two or more points, whose speeds are finite, not
  negative and strictly rising. Their clips are different gaits, except for a standing clip. An error
  names a blend by its position in `blends`.
- A bone without a track is at rest in a clip, and is left alone by a gesture. A clip's last key leads
  around to its first, and a gesture holds its first and last keys.
- Whether a tick is too far goes by the rig's shortest gait and its shortest loop with cues, even if
  they aren't showing. While a blend with a standing clip is showing or being faded to, the speed
  counts as at least its second point's, unless its pace is 0 and it counts the speed as 0. If such
  blends at a stand are all that's showing or being faded to, the tick covers no steps.

### Transitions and fades
- At most one transition is taken in a tick, at its start. It may interrupt any fade, even one of higher
  priority.
- A clip or blend that's fading out is showing, even if its weight is reported as 0, until some fade
  away from it runs its full time, or there's a cut. Until then its pace and time go on moving, and it
  reports its markers.
- A clip has one time and reports each cue once, however many ways it shows in. One without footfalls
  begins from its start unless it's still showing, so a blend's standing clip begins again when the
  pace falls below the second point.

### Feet and distance
- A character begins with its left foot already down, so its first footfall is the right's. After a
  halt, the stride resumes where it left off.
- The gaits' steps' lengths are averaged by their weights, in which a fade gives nothing less than
  1e-100. While those are changing, the length of the ticks slightly affects when the feet land.
- In a fade, each side covers its share of the ground at its own speed, and the stride keeps up with
  the total. A blend with a standing clip covers ground at the speed at which its gaits play.

### Blends
- A new character's pace is its blend's first speed. Any other blend takes its pace from the speed of
  the first tick that shows it, which is never a tick of no time.
- A speed that a blend counts as 0 does so for its pace, distance, footfalls and cues. Transitions,
  gaits that show by themselves, and other blends get the true speed. The hundredth is rounded as a
  speed is, so with a second point at 1, a speed of 0.01 still walks.
- A leader is also chosen when its blend begins to show. It leads for the whole step, even through a
  halt or after its own weight has gone, and its cues are reported while any of the blend's gaits
  shows. A standing clip, and a gait that's showing by itself, report their own cues whichever leads.
- The slower gait wins a tie for the lead. Halfway is rounded as a speed is, so 2.7 is a tie between
  1.4 and 4.

### Markers
- A marker at the very end of a tick belongs to that tick, and a cue on a footfall belongs to the step
  that ends there. A marker at both ends of a loop counts once.
- A cue at the point where a loop begins to play waits for the next lap, but one at a gesture's start
  is reported.
- A clip's cues come in the order in which they're crossed, even if their reported times are equal. Those
  at the same time in a clip come in order of id, and count once if they have the same id. A gesture's
  are all reported, as they're listed.
- A cue's reported time is only as fine as a microsecond of its clip, which can take much longer than
  that if a gait is barely moving.

### Gestures and stops
- Playing a gesture that's under way starts a second play on top of it.
- A stopped play's keys go on playing, and it keeps its place among the others. Its weight is the share
  of the stop's time that's left, times the weight that it had at the stop, but never more than it
  would have been without the stop. So one that's stopped before any of it has played shows only if it
  has no fade in. It reports no cue, even at its start.
- A second stop takes over only if its time is up sooner than the first's.
- Stopping a gesture that isn't under way does nothing, but a bad stop is still refused. A bad time is
  refused in the same words as a tick's.

### Rotations
- Rotations are mixed along a chord and normalized, so those that are far apart turn a little unevenly.
  From one key to the next, a bone takes the shorter way around.
- A fade picks its way around at the end of the first tick that shows it. A fade that interrupts
  another picks its own, and so do a gesture's fade out and a stop that brings a play's end nearer.
  After a stop that outlasts it, though, a gesture's own fade out keeps to the stop's way.
- A cut or a keyed jump of more than 60° lets a fade choose its side again, and so does any such cut
  beneath a gesture that's fading. A fade that's over within a tick is a cut, but a change in a blend's
  pace never is. In a track that turns right around or has such a jump, and in a blend with such a
  track at any point, any tick that turns the bone by more than 60° counts as a jump.
- The 240° at which a bone's fade may start again is counted the way that the fade took. What's fading
  out then no longer turns that bone.
- A track turns right around if it ends each lap an odd number of turns from where it began, with each
  keyed jump counted by its shorter way.
- Between two neighboring points of a blend, a bone's side is chosen when the rig is made. It's the
  shorter way throughout if their rotations never pass half a turn apart, or only by keyed jumps of more
  than 60°. If they pass it in any other way, however briefly, it's the side on which they stay closer,
  going by 64 moments of each clip. Gaits are compared in step, and any moment of a standing clip is
  compared with any of its neighbor.

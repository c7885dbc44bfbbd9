# Notes

## Open questions about the spec
None.

## Rules that must always hold
1. Each footfall is heard exactly once, in a fade or a blend of any number of clips, and even when a
   tick crosses the end of a loop.
2. Blended clips put the same foot down at the same moment.
3. Of the transitions that are eligible, the one with the highest priority wins.
4. A transition starts from the pose that's on the screen, even in the middle of another.
5. A gesture never changes the local pose of a bone outside its mask.
6. A bad asset or a bad tick is refused, changes nothing, and doesn't crash the game.
7. Away from cuts and keyed jumps, no bone snaps in a fade or a blend, however abruptly the speed
   changes, within README.md's limits.
8. Once a fade or a gesture has ended, it leaves no trace in the pose.
9. Once its pace has settled, a blend that's showing alone covers just the ground that the speed asks
   for, unless it counts that speed as 0 (README.md).
10. A blend that's showing alone has a pose that depends only on its pace and its clips' times.
11. A play of a gesture reports no cue once it has been stopped, and is over by the end of the stop's
    time. A stop never makes it last longer.
12. A stop doesn't affect when any other gesture ends or reports its cues, or the clips' weights, the
    footfalls or the distance.
13. In a blend with a standing clip, a character whose speed dies away comes to stand, and its
    footfalls end.
14. The ticks' lengths don't affect the weights or the distance, however many fades are interrupted.

## Other rules that a user would notice
- The speed chooses the transitions, and also sets how fast a gait plays, so that the feet cover just
  the ground that the game asked for. A blend with a standing clip is the exception (README.md).
- Only the clip or blend and the speed make a transition eligible. There are no triggers, and any
  fade may be interrupted, even by a transition of lower priority.
- A gait has two feet, which land in turn. A clip whose footfalls don't alternate is refused.
- A gait has to cover ground, so a character can't step on the spot.
- A character begins a gait with its left foot already down, so its first footfall is the right's.
- After a stop, the stride resumes where it left off, so the feet always alternate.
- Footfalls are reported while any gait is showing, however faintly, even if its weight is reported as
  0. In averaging the steps' lengths, a fade gives nothing a weight below 1e-100.
- A cue's reported time is only as fine as a microsecond of its clip, which can take much longer than
  that if a gait is barely moving.
- A marker at the very end of a tick belongs to that tick. One that's at both ends of a loop counts
  once.
- Cues at the same time in a clip are reported in order of id, and those with the same id count once. A
  gesture's are all reported, as they're listed.
- Whether a tick is too far goes by the rig's shortest gait and its shortest loop with cues, even if
  they aren't showing. While a blend with a standing clip is showing or being faded to, the speed
  counts as at least its second point's, unless its pace is 0 and it counts the speed as 0. If such
  blends at a stand are all that's showing or being faded to, the tick covers no steps.
- The hundredth below which a blend stands is rounded as a speed is, so with a second point at 1, a
  speed of 0.01 still walks.
- A clip without footfalls begins from its start, unless it's still showing from before, alone or
  through a blend. So a blend's standing clip begins again when the pace falls below the second point.
- A cue at the point where a loop begins to play waits for the next lap, but one at a gesture's start
  is reported.
- At most one transition is taken in a tick, at its start. One with no fade is a cut.
- Nothing that's shown changes in a tick of no time, though a transition may be taken.
- Playing a gesture that's under way starts a second one on top of it.
- A second stop takes over only if its time is up sooner than the first's.
- A play that's stopped before any of it has played reports no cue, even at its start. It never shows,
  unless it has no fade in, and so begins at full weight.
- A stop's bad time is refused in the same words as a tick's.
- A bone without a track is at rest in a clip, and is left alone by a gesture.
- A clip's last key leads around to its first. A gesture holds its first and last keys.
- Rotations are blended along a chord and normalized, so those that are far apart turn a little
  unevenly. From one key to the next, a bone takes the shorter way around.
- A fade picks its way around at the end of the first tick that shows it. A fade that interrupts
  another picks its own, and so do a gesture's fade out and a stop that brings a play's end nearer. One
  that's over within a tick is a cut. A change in a blend's pace is never one, however quick it is.
- After a stop that outlasts it, a gesture's own fade out keeps to the way that the stop's fade took.
- While the gaits' weights are changing, the length of the ticks slightly affects when the feet land.
- A new character's pace is its blend's first speed. Any other blend takes its pace from the speed of
  the first tick that shows it, which is never a tick of no time. One that's still showing keeps its
  pace, which goes on moving while it fades out.
- In a fade, each side covers its share of the ground at its own speed, and the stride keeps up with
  the total.
- A blend's leader is chosen when a step begins, or when the blend begins to show. It leads for the
  whole step, even through a stop, or after its own weight has gone. A cue on a footfall belongs to
  the step that ends there.
- The slower gait wins a tie for the lead. Halfway is rounded as a speed is, so 2.7 is a tie between
  1.4 and 4.
- A clip that shows in several ways has one time, and reports each cue once. A gait that's showing by
  itself reports its cues even if another leads a blend.

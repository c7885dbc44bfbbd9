# Notes

## Open questions about the spec
- **Is it acceptable for a spinning bone to whip around at the end of a fade?** Today it keeps to its
  side, and may cover 100° or more in one frame to end on time (README.md). It could instead turn at an
  even rate, or give up its side sooner. Either would change how those fades look.
- **Should a character be able to step on the spot?** Today a gait has to cover ground, and a tiny
  distance gets ordinary ticks refused. A gait with no distance could instead play at its own rate.

## Rules that must always hold
1. Each footfall is heard exactly once, however many clips are blended, and even when a tick crosses
   the end of a loop.
2. Blended clips put the same foot down at the same moment.
3. Of the transitions that are eligible, the one with the highest priority wins.
4. A transition starts from the pose that's on the screen, even in the middle of another.
5. A gesture never changes the local pose of a bone outside its mask.
6. A bad asset or a bad tick is refused, changes nothing, and doesn't crash the game.
7. No bone snaps in the middle of a fade, within the limit that README.md gives.
8. Once a fade or a gesture has ended, it leaves no trace in the pose.

## Other rules that a user would notice
- The speed chooses the transitions, and also sets how fast a gait plays, so that the feet cover just
  the ground that the game asked for.
- Only the clip and the speed make a transition eligible. There are no triggers, and any fade may be
  interrupted, even by a transition of lower priority.
- A gait has two feet, which land in turn. A clip whose footfalls don't alternate is refused.
- A character begins a gait with its left foot already down, so its first footfall is the right's.
- After a stop, the stride resumes where it left off, so the feet always alternate.
- Footfalls are reported while any gait is showing, however faintly.
- A marker at the very end of a tick belongs to that tick. One that's at both ends of a loop counts
  once.
- A clip's cues at the same time are reported in order of id, and those with the same id count once. A
  gesture's are all reported, as they're listed.
- Whether a tick is too far goes by the rig's shortest gait and its shortest loop with cues, even if
  they aren't showing.
- A clip without footfalls begins from its start, unless it's still showing from before. A cue at the
  point where a loop begins to play waits for the next lap, but one at a gesture's start is reported.
- At most one transition is taken in a tick, at its start. One with no fade is a cut.
- Nothing that's shown changes in a tick of no time, though a transition may be taken.
- Playing a gesture that's under way starts a second one on top of it. A gesture can't be canceled.
- A bone without a track is at rest in a clip, and is left alone by a gesture.
- A clip's last key leads around to its first. A gesture holds its first and last keys.
- Rotations are blended along a chord and normalized, so those that are far apart turn a little
  unevenly. From one key to the next, a bone takes the shorter way around.
- A fade picks its way around at the end of the first tick that shows it. A fade that interrupts
  another picks its own, and so does a gesture's fade out. One that's over within a tick is a cut.
- While the gaits' weights are changing, the length of the ticks slightly affects when the feet land.
  It doesn't affect the distance.

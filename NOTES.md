# Notes

## Open questions about the spec
- **What does the speed do?** It's taken to choose the transitions, and also to set how fast a gait
  plays, so that the feet cover just the ground that the game asked for. It's never negative.
- **What makes a transition eligible?** Only the clip that the character is in, and the speed. There
  are no triggers, and any fade may be interrupted, even by a transition of lower priority.
- **How many feet are there?** Two, which land in turn. A hop or a gallop can't be lined up with a
  walk, so a clip whose footfalls don't alternate is refused.

## Rules that must always hold
1. Each footfall is heard exactly once, however many clips are blended, and even when a tick crosses
   the end of a loop.
2. Blended clips put the same foot down at the same moment.
3. Of the transitions that are eligible, the one with the highest priority wins.
4. A transition starts from the pose that's on the screen, even in the middle of another.
5. A gesture never changes the local pose of a bone outside its mask.
6. A bad asset or a bad tick is refused, changes nothing, and doesn't crash the game.

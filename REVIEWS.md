# Reviews

## 2027-01-06: independent review

### Bugs found, both fixed
1. **A gait's marker at the very end of a tick was often heard in the next tick.** Take README's walk
   at speed 1.4, with ticks of 100 ms. The right foot is due at the end of the fifth tick, and NOTES.md
   says that it belongs to that tick. It came in the sixth, or if the character stopped, not until it
   walked on. Of 413 pairings of a step and a tick that divides it, 217 were late. Cues were late too.
2. **A clip ran 1 µs behind if its fade, or that fade's first tick, lasted 1 µs.** Fade for 1 µs to a
   clip with a cue at 100 ms, and tick for 100 ms. The cue is due in that tick, and came in the next.

### For the owner to decide
The first two are also in NOTES.md, with the alternatives.
1. **A spinning bone can look as if it snaps at the end of a fade.** Fade for 1 s from a still clip
   to a wheel that turns once a second and starts 161° ahead. At 60 ticks a second, the bone turns by
   59°, 103° and 65° in the last three ticks, where the wheel turns by 6°. The worst that I found was
   142° in a tick, and 17 times the clip's speed. README.md said "several times", and now says this.
2. **One gait with a tiny distance gets ordinary ticks refused, even if it never plays.** A march on
   the spot can't have a distance of 0. Give it 0.000001, and a 60th of a second of any other clip at
   speed 4 is refused as too far.
3. **A plain call from C aborts on a time beyond 2^60 µs.** The C++ classes throw instead, and C can
   use the `blend_try_` functions. For an asset with such a time, or with a foot that's neither left
   nor right, the C++ error doesn't say which clip is at fault.
4. **A long tick during a fade between gaits moves the footfalls.** In the demo's fade from walking to
   running, they're off by 0.2 ms with ticks of 40 ms, by 23 ms with 400 ms, and by 79 ms with 800 ms.
   None is lost or doubled.

### Tried, with nothing found
- Keyed jumps of over 60° among far-apart rotations, which no model covers: 6,000 random games with
  fades and gestures, in ticks of 0.2 ms. Away from a jump, no bone turned by 1° in a tick. A jump in a
  clip with under 1% of the weight turned a bone by under 3°.
- README's build and example, from a clean clone. Rigs and characters handed from thread to thread,
  and refused assets, under valgrind.
- Empty rigs, very small and very large quaternions, and a gait with 100,000 footfalls and as many cues.
- A day of ticks, in which every footfall came in the right one, and four minutes of the random tests.

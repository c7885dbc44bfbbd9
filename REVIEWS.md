# Reviews

## 2027-01-06: independent review

### Bugs found, both fixed
1. **A gait's marker at the very end of a tick was often heard in the next tick.** Take README's walk
   at speed 1.4, with ticks of 100 ms. The right foot is due at the end of the fifth tick, and NOTES.md
   says that it belongs to that tick. It came in the sixth, or if the character stopped, not until it
   walked on. Of 413 pairings of a step and a tick that divides it, 217 were late. Cues were late too.
2. **A clip ran 1 µs behind if its fade, or that fade's first tick, lasted 1 µs.** Fade for 1 µs to a
   clip with a cue at 100 ms, and tick for 100 ms. The cue is due in that tick, and came in the next.

### For the owner to decide
The first two are also in NOTES.md, with the alternatives.
1. **A spinning bone can look as if it snaps at the end of a fade.** Fade for 1 s from a still clip
   to a wheel that turns once a second and starts 161° ahead. At 60 ticks a second, the bone turns by
   59°, 103° and 65° in the last three ticks, where the wheel turns by 6°. The worst that I found was
   142° in a tick, and 17 times the clip's speed. README.md said "several times", and now says this.
2. **One gait with a tiny distance gets ordinary ticks refused, even if it never plays.** A march on
   the spot can't have a distance of 0. Give it 0.000001, and a 60th of a second of any other clip at
   speed 4 is refused as too far.
3. **A plain call from C aborts on a time beyond 2^60 µs.** The C++ classes throw instead, and C can
   use the `blend_try_` functions. For an asset with such a time, or with a foot that's neither left
   nor right, the C++ error doesn't say which clip is at fault.
4. **A long tick during a fade between gaits moves the footfalls.** In the demo's fade from walking to
   running, they're off by 0.2 ms with ticks of 40 ms, by 23 ms with 400 ms, and by 79 ms with 800 ms.
   None is lost or doubled.

### Tried, with nothing found
- Keyed jumps of over 60° among far-apart rotations, which no model covers: 6,000 random games with
  fades and gestures, in ticks of 0.2 ms. Away from a jump, no bone turned by 1° in a tick. A jump in a
  clip with under 1% of the weight turned a bone by under 3°.
- README's build and example, from a clean clone. Rigs and characters handed from thread to thread,
  and refused assets, under valgrind.
- Empty rigs, very small and very large quaternions, and a gait with 100,000 footfalls and as many cues.
- A day of ticks, in which every footfall came in the right one, and four minutes of the random tests.

## 2027-01-06: second review, after blends and stops
The cases have one bone, at rest at 0°, with angles about z. Ticks are 1 ms at speed 1.4 unless a case
says otherwise. The clips have no tracks. The *stand* lasts 2 s. The *walk* covers 1.4 in 1 s, and the
*run* 2.8 in 700 ms, each in two even steps. The *blend* is README's, and gestures play over the walk.

### Bugs found, both since fixed
1. **After many interrupted fades, the ticks' lengths change the weights and the distance.**
   - Input: transitions lead from any clip to the stand below speed 1, to the walk from 1 to below 2,
     and to the blend from 2 up. Each fades for 300 ms. Start in the blend. Tick for 280 ms at each of
     the speeds 0, 1.4, 0, 1.4, 0, 1.4 and 0, and then for 400 ms at 4.
   - Right: the same answer for any length of tick. The ticket for blends says "The ticks' lengths
     don't affect the weights or the distance", and README.md and NOTES.md agree.
   - Seen: with ticks of 1 ms, the run ends up weighing 1, and the last 400 ms cover 1.04. With ticks
     of 10, 20 or 40 ms, it weighs 0.077, and they cover 0.77. Ordinary frame rates differ too: after
     18 such stretches of 200 ms, the run weighs 1 with ticks of 10 ms, and 0.385 with 20 ms.
   - It's rare. Of 6,000 random games, the weights differed in one. In three more, a standing clip
     that weighed under 0.000001 reported a cue with long ticks, and not with short ones.
2. **Two kinds of cut don't let a gesture above choose its side again, so it goes the long way around.**
   - Input: gesture 0 lasts 1 s, has one key of 100°, and has no fades. Gesture 1 lasts 3 s, has one
     key of −160°, and fades in for 400 ms. Play gesture 0. At 900 ms, stop it over 400 ms and play
     gesture 1. Gesture 0 still ends at 1 s, in a cut of about 76°.
   - Right: −80° at 1.1 s, as with no stop or a stop of 0. README.md says that a cut of more than 60°
     lets the fade choose its side again.
   - Seen: 100°, on the opposite side. The bone takes the 200° way instead of the 160° one.
   - Likewise: fade for 1 s from a still clip at 100° to one at 0°, and play gesture 1 as that begins.
     After 199 ms, take a 1 s fade to a third clip, at 100°, in a tick of no time. In the next tick,
     cut from that to the clip at 0°. The bone is at 100°. Make the empty tick 1 µs, and it's at −80°.

### For the owner to decide
1. **A character that has all but stopped goes on making footsteps.** In the blend, 10 s at speed
   0.000001 gives 20 footfalls, as a full walk does. A game that slows down by multiplying its speed by
   0.9 each 16 ms never quite gets to 0, and heard 120 in a minute, by when the stand weighed 1.
   NOTES.md allows it ("however faintly"), so today a game has to pass exactly 0.
2. **A gesture with no fade in still shows if it's stopped before any tick.** Play one with a key of
   160°, and stop it at once over 400 ms. The next tick jumps the bone to 159.7°. It's in NOTES.md.
3. **A stop that outlasts a gesture with no fade out still ends in a cut.** Stop that gesture over
   400 ms when it has 100 ms left. The bone drops from 126° to 0° in the last tick. It would have been
   cut without the stop too, but README.md says that such a stop "doesn't snap a bone".
4. **After a stop that outlasts it, a gesture's own fade out doesn't pick its own way.** A 2 s gesture
   with fades of 200 ms turns evenly to 300° by 1.5 s. Its fade out goes the 60° that are left. Stop it
   at 500 ms over 10 s, and its last 200 ms swing 290° the other way. NOTES.md can be read both ways.
5. **A wheel jumps by half a turn on each lap of a slow walk.** Have the walk turn the bone once a lap,
   and blend it with the stand at speed 0.7. It jumps by 180° once a second. It's in README.md's limits.

### Tried from C++, with nothing found
- 6,000 random games with two blends, fades, gestures and stops, and rotations about any axis. No tick
  of 0.5 ms turned a bone by 2°, and the feet always alternated. Played again in long ticks, they gave
  the gestures' cues at just the same times.
- 1,120 pairings of a slow speed and a tick in the blend. Each footfall and cue came in the right tick.
- Four threads at once, each with its own rig, two of them flushing tiny floats to 0, and a fiber with
  a 64 KB stack. All gave the same totals.
- A chain of a million bones, a blend of 10,000 points, 200 blends of 500 bones, a new fade on every
  tick among 200 clips, and a stop and a play on every tick for a minute. None took over 1.1 s.

### What's called proved
In a scratch copy, all 209 claims still passed with these slips together: accepting a transition from a
clip that doesn't exist, accepting a gesture's negative fade, naming the wrong blend in an error, giving
a blend's clips more than its whole weight, never fading a stopped play, and letting a stopped play
erase the tick's other cues. The code has none of them. README.md's list of what's proved now names
these gaps.

## 2027-01-06: third review, where the second didn't look
The cases use the second review's bone, ticks, clips and blend. The code hasn't changed since then.

### Bugs found, both since fixed
1. **In a blend, a bone with large stepped keys goes the long way around, and points backward.**
   - Input: the walk holds the bone at 100° for its first step and at −100° for its second. Its keys
     are 100° at 0 and 500 ms, and −100° at 500 ms and 1 s. Start in the blend, and tick at speed 0.7,
     so that the stand and the walk settle at 0.5 each.
   - Right: 50° at 1.25 s and −50° at 1.75 s. The two clips are 100° apart at every moment, and
     README.md says "It's the shorter way if their rotations never pass half a turn apart". The ticket
     for blends says "Neighboring points mix as in a fade between them", and a 3.5 s fade from the stand
     to this walk does give −50° at 1.75 s. README.md counts a jump as a turn only in saying which bones
     turn right around, and this isn't one.
   - Seen: 50° and then 130°, which is half a turn from right. With keys of ±85°, it's ±42.5° as it
     should be.
2. **Two cues come in the wrong order if they're 1 µs apart at the end of a gait's loop.**
   - Input: the walk has cue 2 at 999,999 µs and cue 1 at 0, as for a sound that ends and begins again
     on each lap. Start in the walk, and tick at speed 2.8 or 4.
   - Right: cue 2 and then cue 1. blend.h says that a frame has the markers "that were crossed, in
     order". They do come so at speed 1.4, and at all three speeds if both are 250 ms later in the clip.
   - Seen: cue 1 and then cue 2, with the same `after`, on every lap. So the sound would stay off.
     It's minor: cues that were 2 µs apart came in order at these speeds.

### For the owner to decide
1. **A winning transition's fade is ignored if another is already heading for its clip.** One
   transition leads from any clip to the run from speed 2.5 up, over 1 s. One of higher priority does
   from 6 up, over 100 ms. From the walk, 100 ms at speed 7 leaves the run weighing 1. Put 1 ms at speed
   3 first, and it weighs 0.101. So a character that speeds up gradually never gets the quick fade.
   README.md says both "the character stays there" and "A fade lasts as long as the transition that won
   says".
2. **In a blend, a speed that flickers can lose nearly all of the distance.** A game that measures
   speed each frame, but moves every other frame, passes 2.8 and 0 in turn. A minute of such 16 ms ticks
   covers 84 in the walk. In the blend it covers 2.88, and the character stays all but standing while
   it reports 180 footfalls. That follows the rules for the pace, but nothing tells a game to smooth its
   speed.
3. **A change of leader can double a cue that both gaits have, or drop it.** Give the walk cue 7 at
   10 ms before each footfall, and the run cue 7 at 10 ms after each. Cut from the walk to the blend at
   speed 2.6, and after 200 ms go to 2.8. It sounds at 381 and 399 ms, around one footfall. From 2.8 to
   2.6, that footfall has none. The rule for leaders is kept, but its aim in the ticket was that such a
   cue "mustn't sound twice".
4. **Two transitions whose speeds overlap hold a character halfway, whatever their priorities.** Lead
   from the walk to the run from speed 2 up, with the higher priority, and back below 2.5, each over
   300 ms. At speed 2.2 the reported clip changes on every tick, and after 10 s the run weighs 0.499.
5. **A gesture whose fades don't fit in it is accepted, and never shows in full.** One of 200 ms with
   both fades of 200 ms peaks at a weight of 0.5. A test has this as intended, but neither README.md nor
   NOTES.md mentions it.
6. **A cue at the start of a standing clip isn't reported as the clip begins.** Fade to the stand, with
   a cue at 0. It first comes after 2 s, so a shorter halt never has it. It's in NOTES.md.

### Tried from C++, with nothing found
- 4,000 random games with blends, fades, keyed jumps, gestures and stops, each compared with ten
  versions that should give the same answers: quaternions negated and scaled, other axes, gaits' loops
  begun elsewhere, gaits' loops doubled (rotations not compared), clips renumbered, bones renumbered,
  other units, lists shuffled, unused assets, and added empty ticks, refused ticks and repeated stops.
- The order of 10,000 tied cues in one tick, a speed of −0, and matrices that are aligned to just 4 bytes.
- A caller that traps floating-point faults, or rounds toward 0. Its matrices were the same to the bit,
  and it kept its mode.
- The library in a plug-in of two files, built with `-flto -ffast-math`, and loaded three times.
- 1,000 characters that are moved about in a vector and outlive their rig, and 270,000 rigs, two thirds
  of them refused. Memory didn't grow, and the address sanitizer was quiet.

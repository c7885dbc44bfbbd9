// Rules about two characters, or several calls. These functions are only here for their claims.

part of blend

// Whether the characters' clips are playing alike, and their latest ticks were alike but for cues.
spec fn are_twins(a: Character, b: Character) -> Bool {
  identical(a.library, b.library)
    and identical(a.motion, b.motion)
    and identical(a.frame().distance, b.frame().distance)
    and a.frame().footfalls == b.frame().footfalls
}

// **Masks.** Twins that get the same ticks stay twins, whatever gestures either of them plays or
// stops.
pub fn gestures_leave_twins_alike(
  edit a: Character,
  edit b: Character,
  gesture: Int?,
  stop: (Int, Duration)?,
  tick: (Duration, F32)?,
) {
  claim if are_twins(old a, old b) { are_twins(a, b) }

  if gesture is some(number) {
    a.play(number) catch _ {}
  }

  if stop is some((number, fade)) {
    a.stop(number, fade) catch _ {}
  }

  if tick is some((elapsed, speed)) {
    a.tick(elapsed, speed) catch _ {}
    b.tick(elapsed, speed) catch _ {}
  }
}

// A bone can only differ between twins if it's in the mask of a gesture that's playing.
pub proof fn twins_differ_only_in_masks(a: Character, b: Character) {
  require are_twins(a, b)

  claim a.frame().pose.size == b.frame().pose.size
  claim every bone in 0..a.frame().pose.size {
    is_masked(bone, a.library, a.gestures)
      or is_masked(bone, b.library, b.gestures)
      or identical(a.frame().pose[bone], b.frame().pose[bone])
  }
}

// **Stops.** Once a stop's time has passed, nothing is left of the gesture, and it has been silent.
pub fn a_stop_ends_the_gesture(
  edit character: Character,
  gesture: Int,
  fade: Duration,
  elapsed: Duration,
  speed: F32,
) fails Refusal {
  claim if succeeds and elapsed >= fade and elapsed > 0s {
    every playing in character.gestures { playing.gesture != gesture }
  }

  claim if succeeds {
    every cue in character.frame().cues {
      not (cue.source is :gesture(number) and number == gesture)
    }
  }

  character.stop(gesture, fade)
  character.tick(elapsed, speed)
}

// **No history.** Two characters that each show just the same blend, at the same pace and with the
// same times in its clips, have exactly the same pose.
pub proof fn a_lone_blend_has_no_history(a: Character, b: Character, blend: Int) {
  require identical(a.library, b.library), 0 <= blend < a.library.blends.size
  require shows_just(a, a.library.clips.size + blend), shows_just(b, a.library.clips.size + blend)
  require identical(a.motion.tempos[blend].pace, b.motion.tempos[blend].pace)
  require every point in a.library.blends[blend].points {
    a.motion.time_in(a.library.clips, point.clip) == b.motion.time_in(b.library.clips, point.clip)
  }

  claim every bone in 0..a.frame().pose.size {
    identical(a.frame().pose[bone], b.frame().pose[bone])
  }
}

spec fn shows_just(character: Character, state: Int) -> Bool {
  character.gestures.is_empty() and character.motion.mix.layers is [only] and only.state == state
}

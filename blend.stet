// Blends a character's walking, running and one-off gestures, with the footfalls kept in step.

// A panic would abort the game, so every index and sum has to be proved safe.
must only panic explicitly

part proofs/blend

import ./core/active { share_of }
import ./core/events { Cue, Events, Footfall }
import ./core/fault { BadRig }
import ./core/gesture {
  Playing, Timing, advance_gestures, are_playable, later, may_be_heard, times_of, timing_of,
  unfinished,
}
import ./core/library { Assets, Library }
import ./core/mix { weight_in, whole_weight }
import ./core/motion { Motion }
import ./core/posing { has_routes_after, mixed_pose, write_mixed_pose }
import ./core/transform { Link, Matrix, Transform }
import ./core/transition { choose, wins }
import ./core/walk { are_heard_once, out_of_steps }

// Checked assets, which any number of characters can share.
pub type Rig { library: Frozen<Library> }

// Checks and copies the assets, so the caller may free them afterward.
export fn Rig.new(assets: Assets) -> Rig fails BadRig {
  claim never panics
  claim if succeeds { result.library.is_from(assets) }

  Rig { library: Frozen.of(Library.new(assets)) }
}

// Says what's wrong, as in "clip 2 has two tracks for one bone".
export fn explain_bad_rig(problem: BadRig) -> Text { "{problem}" }

// Why a call on a character was refused. A call that's refused changes nothing.
pub table Refusal | reason: Str {
  unknown_clip    | "there's no such clip"
  unknown_gesture | "there's no such gesture"
  negative_time   | "the elapsed time is negative"
  bad_speed       | "the speed is negative, or isn't finite"
  too_far         | "the tick could cover more than max_repeats steps or loops"
  wrong_size      | "there has to be one matrix for each bone"
}

export fn explain_refusal(refusal: Refusal) -> Str { refusal.reason }

// Each marker is reported, so without a limit, one wild tick could use up the game's time and
// memory. This is about half a day of walking.
export const max_repeats = 100_000

// What a tick yields.
pub data Frame {
  // Each bone's transform, relative to its parent.
  pose: [Transform],
  // The ground that the feet covered.
  distance: F64,
  // The feet that landed, in order.
  footfalls: [Footfall],
  // The other markers that were crossed, in order, by every clip and gesture that was showing.
  // Of a blend's gaits, just the one that leads the step reports its own. A play of a gesture
  // reports none once it has been stopped.
  cues: [Cue],
  // The clip or blend that the character is in, or is fading to.
  clip: Int,
}

// One animated character. It keeps its rig's assets alive.
pub type Character {
  library: Frozen<Library>,
  motion: Motion,
  gestures: List<Playing> = [],
  pose: List<Transform>,
  events: Events = Events {},
}
  claim every method { identical(@library, old @library) }
  // Only a tick changes what's shown, or how the clips are playing.
  claim every method except [tick] {
    identical(@pose, old @pose)
      and identical(@motion, old @motion)
      and identical(@events, old @events)
  }
  claim @pose.size == @library.skeleton.bones.size, @motion.fits(@library)
  claim are_playable(@gestures, @library.gestures)
  // **In step.**
  claim @motion.is_in_step(@library.clips)
  // **Masks.**
  claim shows_clips_outside_masks(@pose, @library, @motion, @gestures)

// Whether each bone that's in no playing gesture's mask has exactly the pose that the clips give
// it.
spec fn shows_clips_outside_masks(
  pose: [Transform],
  library: Library,
  motion: Motion,
  gestures: [Playing],
) -> Bool {
  motion.fits(library) and pose.size == library.skeleton.bones.size and every bone in 0..pose.size {
    is_masked(bone, library, gestures) or identical(pose[bone], mixed_pose(motion, library, bone))
  }
}

spec fn is_masked(bone: Int, library: Library, gestures: [Playing]) -> Bool {
  gestures.any(
    playing => library.gestures.get(playing.gesture) is some(gesture)
      and gesture.mask.has(bone)
      and playing.time < gesture.duration
  )
}

// Creates a character that shows just this clip or blend.
export fn Character.new(rig: Rig, clip: Int) -> Character fails Refusal {
  claim never panics
  claim fails == not 0 <= clip < rig.library.clips.size + rig.library.blends.size
  claim if succeeds { identical(result.library, rig.library) }

  library = rig.library
  if not library.has_state(clip) { fail :unknown_clip }
  motion = Motion.new(library, clip)
  pose = List.filled_by(library.skeleton.bones.size, bone => mixed_pose(motion, library, bone))
  Character { library, motion, pose }
}

// Begins a gesture, which shows from the next tick, on top of any that are under way.
export fn Character.play(edit self, gesture: Int) fails Refusal {
  claim never panics
  claim fails == not 0 <= gesture < @library.gestures.size
  claim if succeeds {
    times_of(@gestures) == times_of(old @gestures) + [Timing { gesture, time: 0s, left: none }]
  }

  claim if fails { identical(self, old self) }

  if not 0 <= gesture < @library.gestures.size { fail :unknown_gesture }
  @gestures.push(Playing { gesture, routes: @library.gestures[gesture].routes() })
}

// Stops every play of the gesture that's under way. From the next tick, each fades out over `fade`,
// unless it would end sooner anyway, and reports no more cues. A fade of 0 is a cut.
export fn Character.stop(edit self, gesture: Int, fade: Duration) fails Refusal {
  claim never panics
  claim fails == (not 0 <= gesture < @library.gestures.size or fade < 0s)
  claim if fails { identical(self, old self) }

  // **Stops.** Every play keeps its place, and those of other gestures don't change at all.
  claim @gestures.size == old @gestures.size
  claim if succeeds {
    every i, was in old @gestures {
      if was.gesture == gesture {
        timing_of(@gestures[i]) == timing_of(was).stopped(fade)
      } else {
        identical(@gestures[i], was)
      }
    }
  }

  if not 0 <= gesture < @library.gestures.size { fail :unknown_gesture }
  if fade < 0s { fail :negative_time }
  for edit playing in @gestures {
    if playing.gesture == gesture { @library.gestures[gesture].stop(edit playing, fade) }
  }
}

// Takes the transition that wins at this speed, if any does, and then plays `elapsed` more of the
// animation. The speed is in the clips' units of distance per second. `frame` then has the result.
export fn Character.tick(edit self, elapsed: Duration, speed: F32) fails Refusal {
  claim never panics except [out_of_steps]

  // **One event for each footfall.**
  claim if succeeds {
    are_heard_once(@frame().footfalls, old @motion.stride.step, @motion.stride.step)
  }

  // **Priority.**
  spec from = old @motion.mix.target
  claim if succeeds {
    if @library.transitions.any(transition => transition.is_eligible(from, speed)) {
      any index in 0..@library.transitions.size {
        wins(@library.transitions, index, from, speed)
          and @frame().clip == @library.transitions[index].to
      }
    } else {
      @frame().clip == from
    }
  }

  // **No jump.** Taking a transition changes nothing that's shown. Only time does.
  claim if elapsed == 0s {
    identical(@frame().pose, (old self).frame().pose)
      and @motion.mix.layers == old @motion.mix.layers
      and @motion.stride == old @motion.stride
      and @motion.clocks == old @motion.clocks
      and identical(@motion.tempos, old @motion.tempos)
      and identical(@motion.routes, old @motion.routes)
      and identical(@gestures, old @gestures)
  }

  claim if succeeds and elapsed == 0s {
    @frame().distance == 0.0 and @frame().footfalls.is_empty() and @frame().cues.is_empty()
  }

  // **Fades.** A winner that leads to another state begins a fade of its own length. Any other tick
  // carries on with the fade that's under way.
  spec before = old @motion.mix
  claim if succeeds and elapsed > 0s {
    if @frame().clip == from {
      @motion.mix.has_faded(before.layers, before.fade_left, elapsed, 1)
    } else {
      every index, transition in @library.transitions {
        if wins(@library.transitions, index, from, speed) {
          @motion.mix.has_faded(before.layers, transition.fade, elapsed, 1)
        }
      }
    }
  }

  // A fade that's chosen in a tick of no time is still all to come.
  claim if succeeds and elapsed == 0s {
    if @frame().clip == from {
      @motion.mix.fade_left == before.fade_left
    } else {
      every index, transition in @library.transitions {
        if wins(@library.transitions, index, from, speed) {
          @motion.mix.fade_left == transition.fade
        }
      }
    }
  }

  // **Still showing.** However faint a clip or blend gets, it stays until a fade's time is up.
  claim if @motion.mix.fade_left > 0s { @motion.mix.shows_all(before.layers) }

  // **No trace.** A fade whose time is up leaves its state showing alone.
  claim if succeeds and elapsed > 0s and @motion.mix.fade_left == 0s {
    @motion.mix.layers is [only] and only.state == @frame().clip
  }

  // Each gesture moves on by the tick's time, and is forgotten just when its time is up, or its
  // stop's.
  claim if succeeds and elapsed > 0s {
    times_of(@gestures) == unfinished(later(times_of(old @gestures), elapsed), @library.gestures)
  }

  // **Stops.** No cue comes from a play that has been stopped.
  claim if succeeds {
    every cue in @frame().cues { may_be_heard(cue, old @gestures, @library.gestures) }
  }

  // A clip that's showing alone has just its own pose, whatever came before.
  claim if @motion.mix.layers is [only]
      and only.state < @library.clips.size
      and @gestures.is_empty() {
    every bone in 0..@pose.size {
      if @library.clips[only.state].curves.get(bone) is some(curve) {
        identical(@pose[bone], curve.sample(@motion.time_in(@library.clips, only.state)))
      }
    }
  }

  // **Refusals.**
  spec chosen = choose((old @library).transitions, from, speed)
  claim fails == (refusal_of_tick(@library, old @motion, chosen, elapsed, speed) is not none)
  claim if fails { identical(self, old self) }
  claim if elapsed < 0s or speed < 0.0 or not speed.is_finite() { fails }

  winner = choose(@library.transitions, @motion.mix.target, speed)
  if refusal_of_tick(@library, @motion, winner, elapsed, speed) is some(refusal) { fail refusal }

  if winner is some(index) {
    transition = @library.transitions[index]
    @motion.head_for(transition.to, transition.fade)
  }

  @events.clear()
  if elapsed == 0s { return }
  @motion.advance(@library, elapsed, speed, edit @events)
  advance_gestures(edit @gestures, @library.gestures, elapsed, edit @events.cues)

  // The sort is stable, so a clip's cues stay in the order that they were crossed.
  @events.cues.sort_by(cue => cue.after)
  write_pose(@library, edit @motion, edit @gestures, elapsed, edit @pose)
}

// Writes the pose at the end of a tick, and forgets the gestures that have ended.
fn write_pose(
  library: Library,
  edit motion: Motion,
  edit gestures: List<Playing>,
  elapsed: Duration,
  edit pose: [Transform],
) {
  proved require pose.size == library.skeleton.bones.size, are_playable(gestures, library.gestures)
  proved require motion.fits(library), motion.mix.shows_target()

  claim are_playable(gestures, library.gestures)
  claim shows_clips_outside_masks(pose, library, motion, gestures)
  claim identical(motion, Motion { ..old motion, routes: motion.routes, has_new_target: false })
  claim has_routes_after(motion, old motion, library)
  claim times_of(gestures) == unfinished(times_of(old gestures), library.gestures)

  var links = List.filled(pose.size, Link.unknown)
  write_mixed_pose(edit motion, library, edit pose, edit links)
  for edit playing in gestures {
    library.gestures[playing.gesture].apply(edit playing, elapsed, edit pose, edit links)
  }

  prove times_of(gestures) == times_of(old gestures)
  gestures.retain(playing => library.gestures[playing.gesture].has_time_left(playing))
}

// `winner` is the transition that the tick would take.
fn refusal_of_tick(
  library: Library,
  motion: Motion,
  winner: Int?,
  elapsed: Duration,
  speed: F32,
) -> Refusal? {
  proved require motion.fits(library)
  proved require if winner is some(index) { 0 <= index < library.transitions.size }

  claim if result is none { elapsed >= 0s and speed >= 0.0 and speed.is_finite() }

  if elapsed < 0s { return :negative_time }
  if not (speed >= 0.0 and speed.is_finite()) { return :bad_speed }
  if library.shortest_cued_loop is some(lap) and elapsed > lap * max_repeats { return :too_far }
  target = if winner is some(index) { library.transitions[index].to } else { motion.mix.target }
  ground = F64(motion.top_speed(library, target, speed)) * elapsed.float_seconds()
  if library.shortest_step is some(step) and ground > step * F64(max_repeats) { return :too_far }
  none
}

// Returns what the latest tick yielded. It's valid until the character is next changed.
export fn Character.frame(self) -> Frame {
  claim never panics

  Frame {
    pose: @pose,
    distance: @events.distance,
    footfalls: @events.footfalls,
    cues: @events.cues,
    clip: @motion.mix.target,
  }
}

// Returns a clip's or a blend's share of the pose that's shown now, from 0 to 1. A clip's is all
// that it has, alone and through blends.
export fn Character.weight(self, clip: Int) -> F64 fails Refusal {
  claim never panics
  claim fails == not 0 <= clip < @library.clips.size + @library.blends.size

  // A blend has just the weight that the fades give it, and so does a clip if no blend is showing.
  claim if succeeds
      and (clip >= @library.clips.size
        or @motion.mix.layers.all(layer => layer.state < @library.clips.size)) {
    result == F64(weight_in(@motion.mix.layers, clip)) / F64(whole_weight)
  }

  if not @library.has_state(clip) { fail :unknown_clip }
  share_of(clip, @motion.mix, @motion.tempos, @library)
}

// Writes the pose that's shown now, as a matrix from each bone's space to the model's.
export fn Character.model_pose(self, edit matrices: [Matrix]) fails Refusal {
  claim never panics
  claim fails == (matrices.size != @library.skeleton.bones.size)
  claim if fails { identical(matrices, old matrices) }

  if matrices.size != @pose.size { fail :wrong_size }
  @library.skeleton.write_matrices(@pose, edit matrices)
}

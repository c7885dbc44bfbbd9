// One-off clips that are layered onto chosen bones.

import ./events { Cue, CueMarker, are_from_clips }
import ./fade { Trend, beneath, fade_of_play, own, skips_hold }
import ./fault { Fault }
import ./route { Input, Route }
import ./skeleton { are_below }
import ./track { Curve, Track, curves_by_bone, ratio }
import ./transform { Link, Transform }

// A clip that plays once, on top of whatever else the character is doing.
pub data Gesture {
  duration: Duration,
  // Those for bones outside the mask are ignored, so a clip of the whole body will do.
  tracks: List<Track>,
  // The bones that it may move. A bone's children aren't included unless they're listed too.
  mask: List<Int>,
  // Both fades are part of the duration.
  fade_in: Duration = 0s,
  fade_out: Duration = 0s,
  cues: List<CueMarker> = [],
}

data BoneCurve { bone: Int, curve: Curve }

// A gesture that has been checked. It keeps no curve for a bone outside its mask.
pub type Overlay {
  pub readonly duration: Duration,
  pub readonly mask: List<Int>,
  curves: List<BoneCurve>,
  pub readonly fade_in: Duration,
  fade_out: Duration,
  cues: List<CueMarker>,
} where duration > 0s
  claim every moved in @curves { @mask.has(moved.bone) }

pub fn Overlay.new(gesture: Gesture, bone_count: Size) -> Overlay fails Fault {
  claim if succeeds {
    result.mask == gesture.mask and result.duration == gesture.duration
  }

  claim if succeeds { are_below(result.mask, bone_count) }

  if gesture.duration <= 0s { fail :no_duration }
  if gesture.fade_in < 0s or gesture.fade_out < 0s { fail :bad_fade }
  if gesture.mask.any(bone => not 0 <= bone < bone_count) { fail :unknown_bone }
  if gesture.cues.any(cue => not 0s <= cue.at <= gesture.duration) { fail :outside_clip }

  // Taking each curve out means that a bone which is listed twice is only moved once.
  var tracked = curves_by_bone(gesture.tracks, bone_count, gesture.duration)
  var curves = List<BoneCurve>()
  for bone in gesture.mask {
    if tracked[bone].take() is some(curve) { curves.push(BoneCurve { bone, curve }) }
  }

  Overlay {
    duration: gesture.duration,
    mask: gesture.mask,
    curves,
    fade_in: gesture.fade_in,
    fade_out: gesture.fade_out,
    cues: gesture.cues,
  }
}

// Returns the routes that the gesture begins with, one for each bone that it moves.
pub fn Overlay.routes(self) -> List<Route> {
  claim @has_routes(result)

  List.filled(@curves.size, Route.at(beneath))
}

pub spec fn Overlay.has_routes(self, routes: [Route]) -> Bool { routes.size == @curves.size }

// Layers the gesture onto the pose, as it is at the end of a tick that played `elapsed` of it. In
// the tick in which it ends, it changes just the links.
pub fn Overlay.apply(
  self,
  edit playing: Playing,
  elapsed: Duration,
  edit pose: [Transform],
  edit links: [Link],
) {
  proved require @has_routes(playing.routes), are_below(@mask, pose.size), links.size == pose.size

  claim playing.gesture == old playing.gesture, playing.time == old playing.time
  claim identical(playing.stop, old playing.stop)
  claim @has_routes(playing.routes)
  claim every bone in 0..pose.size {
    (@mask.has(bone) and @has_time_left(playing)) or identical(pose[bone], old pose[bone])
  }

  time = playing.time
  is_showing = time > 0s and @has_time_left(playing)
  weight = if is_showing { @weight(playing) } else { 0.0 }
  fade = fade_of_play(self, playing, elapsed, weight)
  leaves_from_own = skips_hold(self, playing, elapsed)
  playing.trend = Trend { weight, is_rising: fade.to == own }
  for i, BoneCurve { bone, curve } in @curves {
    inputs = [
      Input { id: beneath, weight: 1.0 - weight, transform: pose[bone], link: links[bone] },
      Input { id: own, weight, transform: curve.sample(time), link: curve.link },
    ]

    edit route = playing.routes[i]
    if leaves_from_own { route.skip_to(inputs, own) }
    links[bone] = route.follow(inputs, fade)
    if is_showing { pose[bone] = route.mixed(inputs) }
  }
}

pub fn Overlay.fade_out_start(self) -> Duration { @duration - @fade_out }

pub fn Overlay.has_time_left(self, playing: Playing) -> Bool {
  playing.time < @duration and not (playing.stop is some(stop) and stop.left <= 0s)
}

// Returns the weight of a play that has time left. A stop fades it from the weight that it had, and
// its own fade out still applies, or a bone would snap as the stop began or as the gesture ended.
fn Overlay.weight(self, playing: Playing) -> F64 {
  var weight = min(ramp(playing.time, @fade_in), ramp(@duration - playing.time, @fade_out))
  if playing.stop is some(stop) {
    weight = min(weight, stop.weight * ramp(stop.left, stop.fade))
  }

  F64(F32(weight))
}

// Has the play fade out, unless an earlier stop will end it at least as soon.
pub fn Overlay.stop(self, edit playing: Playing, fade: Duration) {
  claim timing_of(playing) == timing_of(old playing).stopped(fade)
  claim playing.routes.size == old playing.routes.size

  if playing.stop is some(earlier) and earlier.left <= fade { return }
  playing.stop = Stop { at: playing.time, weight: @weight(playing), fade, left: fade }
}

fn ramp(time: Duration, fade: Duration) -> F64 {
  if time >= fade { 1.0 } else { ratio(time, fade) }
}

// A fade from the weight that a play had when it was stopped, `at` this time in the play. `left` of
// it is still to come.
pub data Stop { at: Duration, weight: F64, fade: Duration, left: Duration }

// A gesture that's under way.
pub data Playing {
  gesture: Int,
  time: Duration = 0s,
  stop: Stop? = none,
  trend: Trend = Trend {},
  routes: List<Route>,
}

// Whether each of these is one of the overlays, and has a route for each bone that it moves.
pub spec fn are_playable(playing: [Playing], overlays: [Overlay]) -> Bool {
  every one in playing {
    0 <= one.gesture < overlays.size and overlays[one.gesture].has_routes(one.routes)
  }
}

// How long a gesture has been playing, and if it has been stopped, how long the stop has to go.
pub spec data Timing { gesture: Int, time: Duration, left: Duration? }

pub spec fn timing_of(playing: Playing) -> Timing {
  Timing { gesture: playing.gesture, time: playing.time, left: playing.stop?.left }
}

pub spec fn Timing.stopped(self, fade: Duration) -> Timing {
  Timing { ..self, left: min(@left else fade, fade) }
}

pub spec fn times_of(playing: [Playing]) -> [Timing] { playing.map(one => timing_of(one)) }

pub spec fn later(times: [Timing], elapsed: Duration) -> [Timing] {
  times.map(one => Timing {
    ..one,
    time: one.time + elapsed,
    left: if one.left is some(left) { left - elapsed } else { none },
  })
}

// Leaves out the gestures whose time is up, or whose stop's is.
pub spec fn unfinished(times: [Timing], overlays: [Overlay]) -> [Timing] {
  times.filter(
    one => overlays.get(one.gesture) is some(overlay)
      and one.time < overlay.duration
      and not (one.left is some(left) and left <= 0s)
  )
}

// Whether the cue is a clip's, or is due just then from one of these plays that hasn't been
// stopped.
pub spec fn may_be_heard(cue: Cue, playing: [Playing], overlays: [Overlay]) -> Bool {
  cue.source is :clip(_) or any one in playing {
    one.stop is none
      and cue.source is :gesture(number)
      and number == one.gesture
      and overlays.get(number) is some(overlay)
      and any marker in overlay.cues { marker.id == cue.id and marker.at - one.time == cue.after }
  }
}

// Moves each gesture on, and reports its cues unless it has been stopped.
pub fn advance_gestures(
  edit playing: [Playing],
  overlays: [Overlay],
  elapsed: Duration,
  edit cues: List<Cue>,
) {
  require elapsed > 0s
  proved require are_playable(playing, overlays)

  claim are_playable(playing, overlays)
  claim times_of(playing) == later(times_of(old playing), elapsed)
  claim if are_from_clips(old cues) {
    every cue in cues { may_be_heard(cue, old playing, overlays) }
  }

  for edit one in playing {
    if edit one.stop is some(stop) {
      stop.left -= elapsed
    } else {
      for marker in overlays[one.gesture].cues {
        // A cue at the very start belongs to the first tick.
        after = marker.at - one.time
        if (after > 0s or one.time == 0s) and after <= elapsed {
          cues.push(Cue { id: marker.id, source: :gesture(one.gesture), after })
        }
      }
    }

    one.time += elapsed
  }
}

// One-off clips that are layered onto chosen bones.

import ./events { Cue, CueMarker }
import ./fault { Fault }
import ./route { Route, Source }
import ./track { Curve, Track, curves_by_bone, ratio }
import ./transform { Transform }

// A clip that plays once, on top of whatever else the character is doing.
pub data Gesture {
  duration: Duration,
  // Those for bones outside the mask are ignored, so a clip of the whole body will do.
  tracks: List<Track>,
  // The bones that it may move. A bone's children aren't included unless they're listed too.
  mask: List<Int>,
  // Both fades are part of the duration.
  fade_in: Duration = 0s,
  fade_out: Duration = 0s,
  cues: List<CueMarker> = [],
}

data BoneCurve { bone: Int, curve: Curve }

// A gesture that has been checked. It keeps no curve for a bone outside its mask.
pub type Overlay {
  pub readonly duration: Duration,
  pub readonly mask: List<Int>,
  curves: List<BoneCurve>,
  fade_in: Duration,
  fade_out: Duration,
  cues: List<CueMarker>,
}
  claim every moved in @curves { @mask.has(moved.bone) }

pub fn Overlay.new(gesture: Gesture, bone_count: Size) -> Overlay fails Fault {
  claim if succeeds { result.mask == gesture.mask }

  if gesture.duration <= 0s { fail :no_duration }
  if gesture.fade_in < 0s or gesture.fade_out < 0s { fail :bad_fade }
  if gesture.mask.any(bone => not 0 <= bone < bone_count) { fail :unknown_bone }
  if gesture.cues.any(cue => not 0s <= cue.at <= gesture.duration) { fail :outside_clip }

  // Taking each curve out means that a bone which is listed twice is only moved once.
  var tracked = curves_by_bone(gesture.tracks, bone_count, gesture.duration)
  var curves = List<BoneCurve>()
  for bone in gesture.mask {
    if tracked[bone].take() is some(curve) { curves.push(BoneCurve { bone, curve }) }
  }

  Overlay {
    duration: gesture.duration,
    mask: gesture.mask,
    curves,
    fade_in: gesture.fade_in,
    fade_out: gesture.fade_out,
    cues: gesture.cues,
  }
}

// The ids of a gesture's two sources.
const beneath = 0
const own = 1

// Returns the routes that the gesture begins with, one for each bone that it moves.
pub fn Overlay.routes(self) -> List<Route> { List.filled(@curves.size, Route.at(beneath)) }

// Layers the gesture onto the pose, as it is at the end of a tick that played `elapsed` of it.
pub fn Overlay.apply(self, edit playing: Playing, elapsed: Duration, edit pose: [Transform]) {
  claim playing.gesture == old playing.gesture, playing.time == old playing.time
  claim every bone in 0..pose.size { @mask.has(bone) or identical(pose[bone], old pose[bone]) }

  time = playing.time
  if not 0s < time < @duration { return }
  weight = F64(F32(min(ramp(time, @fade_in), ramp(@duration - time, @fade_out))))

  // The fade in has still ended if one tick passes over all of the time at full weight.
  skips_hold = time - elapsed < @fade_in <= @duration - @fade_out < time
  for i, moved in @curves {
    edit route = playing.routes[i]
    (below, above) = (pose[moved.bone], moved.curve.sample(time))
    if skips_hold { route.follow(sources(below, above, 1.0)) }
    both = sources(below, above, weight)
    route.follow(both)
    pose[moved.bone] = route.blend(both)
  }
}

fn sources(below: Transform, above: Transform, weight: F64) -> [Source; 2] {
  [
    Source { id: beneath, weight: 1.0 - weight, transform: below },
    Source { id: own, weight, transform: above },
  ]
}

fn ramp(time: Duration, fade: Duration) -> F64 {
  if time >= fade { 1.0 } else { ratio(time, fade) }
}

// A gesture that's under way.
pub data Playing { gesture: Int, time: Duration = 0s, routes: List<Route> }

// Moves each gesture on, reports its cues, and forgets those that end.
pub fn advance_gestures(
  edit playing: List<Playing>,
  overlays: [Overlay],
  elapsed: Duration,
  edit cues: List<Cue>,
) {
  if elapsed == 0s { return }
  for edit one in playing {
    for marker in overlays[one.gesture].cues {
      // A cue at the very start belongs to the first tick.
      after = marker.at - one.time
      if (after > 0s or one.time == 0s) and after <= elapsed {
        cues.push(Cue { id: marker.id, source: :gesture(one.gesture), after })
      }
    }

    one.time += elapsed
  }

  playing.retain(one => one.time < overlays[one.gesture].duration)
}

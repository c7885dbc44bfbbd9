// A plain model of one bone's rotation through fades, gestures and stops. It shares no code with
// the library, and keeps a term for every fade, where the library keeps one for each clip.

import vectors { Vec4 }
import ../playback_model { Play, Playback }
import ./swings { Rotation, Swing, SwingGame, clip_count, lap_ms }

// A fade that has begun. `sign` is the way around that it took, and `weight` is what's left of it.
pub data Term { swing: Int, sign: F64, weight: F64 }

// Keeps every fade since the last restart, with the way that was shorter when it first showed.
pub data Fades {
  terms: List<Term> = [Term { swing: 0, sign: 1.0, weight: 1.0 }],
  // What's left of the rotation that was shown at the last restart.
  held: Rotation = Vec4<F64>.zero(),
  shown: Rotation = Vec4<F64>.zero(),
  // A sum that's shorter than this starts the fade again.
  shortest: F64,
  // Whether a stop or a jump has the fade pick its way again.
  is_interrupted: Bool = false,
  restarts: Int = 0,
  turns_back: Int = 0,
}

fn Fades.target(self) -> Int { @terms[@terms.size - 1].swing }

fn Fades.total(self, rotations: [Rotation]) -> Rotation {
  var sum = @held
  for term in @terms { sum += rotations[term.swing] * (term.sign * term.weight) }
  sum
}

// A swing that has jumped joins the rest by the shorter way.
fn Fades.rejoin(edit self, rotations: [Rotation], swing: Int) {
  var own = Vec4<F64>.zero()
  for term in @terms {
    if term.swing == swing { own += rotations[swing] * (term.sign * term.weight) }
  }

  is_longer = (@total(rotations) - own).dot(own) < 0.0
  for edit term in @terms {
    if term.swing == swing and is_longer { term.sign = -term.sign }
  }

  if @target() == swing { @is_interrupted = true }
}

// Keeps `kept` of what's showing, gives the rest to `to`, and returns the mixed rotation.
fn Fades.fade(edit self, rotations: [Rotation], to: Int, kept: F64) -> Rotation {
  if @target() != to or @is_interrupted {
    @is_interrupted = false
    sign = if @total(rotations).dot(rotations[to]) < 0.0 { -1.0 } else { 1.0 }
    @terms.push(Term { swing: to, sign, weight: 0.0 })
  }

  @held *= kept
  for edit term in @terms { term.weight *= kept }
  @terms[@terms.size - 1].weight += 1.0 - kept
  if @total(rotations).length() < @shortest {
    var sign = @terms[@terms.size - 1].sign
    left_to_go = 2.0 * (@shown.dot(rotations[to]) * sign).clamp(-1.0, 1.0).acos().to_degrees()
    if left_to_go > 300.0 { (sign, @turns_back) = (-sign, @turns_back + 1) }
    (@held, @terms) = (@shown * kept, [Term { swing: to, sign, weight: 1.0 - kept }])
    @restarts += 1
  }

  @shown = @total(rotations).normalize_or_zero()
  @shown
}

// A gesture, which stays in the model after it ends. It fades in and out as two terms.
pub data Layered { play: Play, weight: F64 = 0.0, fades: Fades }

// One bone's rotation. `swings` has the bone's in each clip, and then in each gesture.
pub data RotationModel {
  bone: Int,
  swings: List<Swing>,
  playback: Playback,
  clips: Fades,
  left_ms: Int = 0,
  gestures: List<Layered> = [],
  last_rotations: List<Rotation> = [],
}

// A sum that's shorter than `shortest` starts a fade again.
pub fn RotationModel.new(drawn: SwingGame, bone: Int, shortest: F64) -> RotationModel {
  playback = Playback.new(drawn.game.assets, drawn.game.first_state)
  RotationModel { bone, swings: drawn.swings[bone], playback, clips: Fades { shortest } }
}

// Returns the clips' fades, and each play's.
pub fn RotationModel.all_fades(self) -> List<Fades> { @gestures.map(one => one.fades) + [@clips] }

pub fn RotationModel.play(edit self, gesture: Int) {
  if not @playback.assets.gestures[gesture].mask.has(@bone) { return }
  @gestures.push(Layered { play: Play { gesture }, fades: Fades { shortest: @clips.shortest } })
}

pub fn RotationModel.stop(edit self, number: Int, ms: Int) {
  for edit one in @gestures {
    if one.play.gesture != number { continue }
    if one.play.ms + ms < one.play.end(@playback.assets.gestures[number]) {
      one.fades.is_interrupted = true
    }

    one.play.stops.push((one.play.ms, ms))
  }
}

pub fn RotationModel.tick(edit self, ms: Int, speed: F32) -> Rotation {
  _ = @playback.tick(ms, speed)
  if @playback.target != @clips.target() { @left_ms = @playback.fade_ms }
  kept = if ms >= @left_ms { 0.0 } else { 1.0 - F64(ms) / F64(@left_ms) }
  @left_ms = max(@left_ms - ms, 0)

  rotations = List.filled_by(clip_count, clip => @swings[clip].at(@playback.time(clip)))

  // A tick that turns a wheel by more than 60° counts as a jump.
  for clip, last in replace(edit @last_rotations, rotations) {
    if @swings[clip].is_wheel() and last.dot(rotations[clip]).abs() < 0.866 {
      @clips.rejoin(rotations, clip)
    }
  }

  var shown = @clips.fade(rotations, @playback.target, kept)
  for edit one in @gestures {
    edit play = one.play
    gesture = @playback.assets.gestures[play.gesture]
    (rise, fall, was) = (gesture.fade_in.ms(), gesture.fade_out.ms(), play.ms)
    play.ms = min(play.ms + ms, lap_ms)
    both = [shown, @swings[clip_count + play.gesture].at(F64(min(play.ms, lap_ms - 1)))]
    if play.stops.is_empty() and was < rise <= lap_ms - fall < play.ms {
      _ = one.fades.fade(both, 1, 0.0)
      one.weight = 1.0
    }

    weight = play.weight(gesture)
    shown = if weight == 0.0 or weight == 1.0 {
      one.fades.fade(both, if weight == 1.0 { 1 } else { 0 }, 0.0)
    } else if weight == one.weight {
      one.fades.fade(both, one.fades.target(), 1.0)
    } else if weight > one.weight {
      one.fades.fade(both, 1, (1.0 - weight) / (1.0 - one.weight))
    } else {
      one.fades.fade(both, 0, weight / one.weight)
    }

    one.weight = weight
  }

  shown
}

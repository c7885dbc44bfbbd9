// Draws games whose tracks just turn the bones, and keeps the rotations for a model to follow.

import random { Rng }
import vectors { Vec4, vec4 }
import ../../core/clip { Clip }
import ../../core/gesture { Gesture }
import ../../core/ladder { Blend, BlendPoint }
import ../../core/library { Assets }
import ../../core/samples { chain, fades_by_speed }
import ../../core/track { Key, Track }
import ../../core/transform { Quat, Transform }
import ../games { Action, Game, any_footfalls }

pub type Rotation = Vec4<F64>

pub fn transform_of(q: Rotation) -> Transform {
  unit = q.normalize_or_zero().to_f32()
  Transform { rotation: Quat { x: unit.x, y: unit.y, z: unit.z, w: unit.w } }
}

// Rotations about just z meet half a turn apart far more often than others do.
fn any_rotation(edit rng: Rng, is_flat: Bool) -> Rotation {
  tilt = if is_flat { 0.0 } else { 1.0 }
  vec4(rng.normal() * tilt, rng.normal() * tilt, rng.normal(), rng.normal()).normalize_or_zero()
}

fn any_rotation_near(edit rng: Rng, center: Rotation, degrees: F64, is_flat: Bool) -> Rotation {
  toward = any_rotation(edit rng, is_flat)
  across = (toward - center * toward.dot(center)).normalize_or_zero()
  half = (degrees * rng.float().sqrt()).to_radians() / 2.0
  center * half.cos() + across * half.sin()
}

// What kind of rig and game to draw. A track's keys are within `reach` degrees of its center.
pub data Style {
  reach: F64,
  shares_center: Bool = false,
  has_jumps: Bool = false,
  has_wheels: Bool = false,
  // Stepped tracks have no center. They jump anywhere, and drift by `reach` at most between keys.
  is_stepped: Bool = false,
  fades: List<Int>,
  longest_tick: Int,
  tick_count: Int = 40,
  // A whole body has three bones, gestures with different masks, and mostly gaits for clips.
  is_whole_body: Bool = false,
}

// Runs the test both with one bone and with a whole body.
pub fn Style.on_each_body(self) -> Style { Style { ..self, is_whole_body: each(false, true) } }

pub const lap_ms = 1500
pub const clip_count = 4
const gesture_count = 3

// Keys at pairs of milliseconds and rotations. Except in a wheel or a stepped track, they all have
// the sign that's nearer to the center.
pub data Swing { keys: List<(Int, Rotation)> }

fn any_swing(edit rng: Rng, style: Style, center: Rotation, is_flat: Bool) -> Swing {
  times: List<Int> = if style.has_jumps { [0, 500, 500, 1000, lap_ms] } else { [0, 500, 1000] }
  var keys = List<(Int, Rotation)>()
  for ms in times {
    keys.push((ms, any_rotation_near(edit rng, center, style.reach, is_flat)))
  }

  if not style.has_jumps { keys.push((lap_ms, keys[0].1)) }
  Swing { keys }
}

// Turns right around on each lap.
fn any_wheel(edit rng: Rng, center: Rotation, is_flat: Bool) -> Swing {
  toward = any_rotation(edit rng, is_flat)
  across = (toward - center * toward.dot(center)).normalize_or_zero()
  keys = List.filled_by(4, third => {
    half = F64(third * 60).to_radians()
    (third * lap_ms / 3, center * half.cos() + across * half.sin())
  })

  Swing { keys }
}

fn any_stepped_swing(edit rng: Rng, style: Style, is_flat: Bool) -> Swing {
  var q = any_rotation(edit rng, is_flat), keys: List<(Int, Rotation)> = [(0, q)]
  for ms in 100..=lap_ms by 100 {
    if ms < lap_ms and rng.chance(0.8) { continue }
    if rng.chance(0.5) { q = any_rotation_near(edit rng, q, style.reach, is_flat) }
    keys.push((ms, q))
    if ms < lap_ms and rng.chance(0.6) {
      q = any_rotation_near(edit rng, q, 179.0, is_flat)
      keys.push((ms, q))
    }
  }

  Swing { keys }
}

pub fn Swing.is_wheel(self) -> Bool { @keys[0].1.dot(@keys[@keys.size - 1].1) < 0.0 }

// The time runs on from one lap into the next, and so does the rotation's sign.
pub fn Swing.at(self, time: F64) -> Rotation {
  ms = time.floor_mod(F64(lap_ms))
  next = @keys.find_where(key => F64(key.0) > ms) else panic("the time is inside the lap")
  (from, to) = (@keys[next - 1], @keys[next])
  q = from.1.mix(to.1, (ms - F64(from.0)) / F64(to.0 - from.0)).normalize_or_zero()
  if @is_wheel() and time.floor_mod(F64(2 * lap_ms)) >= F64(lap_ms) { -q } else { q }
}

// An asset may spell any key as q or as -q.
fn Swing.track(self, edit rng: Rng, bone: Int) -> Track {
  var keys = List<Key>()
  for (ms, q) in @keys {
    keys.push(Key { at: ms * 1ms, transform: transform_of(if rng.chance(0.5) { q } else { -q }) })
  }

  Track { bone, keys }
}

// Returns a speed whose transition leads to the clip.
pub fn speed_for(clip: Int) -> F32 { F32(clip) + 0.5 }

// A game, and the swings that its tracks were made from. For each bone, `swings` has the clips' and
// then the gestures'.
pub data SwingGame { game: Game, swings: List<List<Swing>> }

pub fn any_swing_game(seed: u32, style: Style) -> SwingGame {
  bones = chain(if style.is_whole_body { 3 } else { 1 })
  var rng = random.new(seed), swings = List.filled(bones.size, List<Swing>())
  is_flat = rng.chance(0.5)
  var centers = bones.map(_ => any_rotation(edit rng, is_flat))
  var assets = Assets { bones, clips: [], transitions: fades_by_speed(clip_count, 0s) }
  for edit transition in assets.transitions { transition.fade = style.any_fade(edit rng) }
  duration = lap_ms * 1ms
  for index in 0..clip_count + gesture_count {
    var tracks = List<Track>()
    for bone, edit center in centers {
      if not style.shares_center { center = any_rotation(edit rng, is_flat) }
      swings[bone].push(
        if style.has_wheels and rng.chance(0.5) {
          any_wheel(edit rng, center, is_flat)
        } else if style.is_stepped {
          any_stepped_swing(edit rng, style, is_flat)
        } else {
          any_swing(edit rng, style, center, is_flat)
        }
      )

      tracks.push(swings[bone][index].track(edit rng, bone))
    }

    if index >= clip_count {
      (fade_in, fade_out) = (style.any_fade(edit rng), style.any_fade(edit rng))
      mask = if style.is_whole_body { List.filled_by(3, _ => rng.below(3)) } else { [0] }
      assets.gestures.push(Gesture { duration, tracks, mask, fade_in, fade_out })
    } else if style.is_whole_body and rng.chance(0.7) {
      footfalls = any_footfalls(edit rng, duration)
      distance = F32(5.0 + 3.0 * rng.float())
      assets.clips.push(Clip { duration, tracks, footfalls, distance })
    } else {
      assets.clips.push(Clip { duration, tracks })
    }
  }

  var actions = List<Action>(), clip = 0
  calm = F64(style.tick_count) / 40.0
  for _ in 0..style.tick_count {
    if rng.chance(0.12 / calm) { actions.push(:play(rng.below(gesture_count))) }
    if rng.chance(0.3 / calm) { clip = rng.below(clip_count) }
    actions.push(:tick(1 + rng.below(style.longest_tick), speed_for(clip)))
  }

  SwingGame { game: Game { assets, first_state: 0, actions }, swings }
}

// A stop takes as long as any other fade.
pub fn any_swing_game_with_stops(seed: u32, style: Style) -> SwingGame {
  var drawn = any_swing_game(seed, style.on_each_body())
  var actions = List<Action>(), rng = random.new(seed ^ 0x3333_3333)
  for action in drawn.game.actions {
    actions.push(action)
    while rng.chance(10.0 / F64(style.tick_count)) {
      actions.push(:stop(rng.below(gesture_count), style.any_fade(edit rng).ms()))
    }
  }

  drawn.game.actions = actions
  drawn
}

fn Style.any_fade(self, edit rng: Rng) -> Duration { @fades[rng.below(@fades.size)] * 1ms }

pub fn gentle() -> Style {
  Style { reach: 80.0, fades: [600, 750, 1000], longest_tick: 250 }
}

// The ticks are short enough that they seldom turn a bone by 60°, which counts as a jump.
pub fn spinning() -> Style {
  Style {
    reach: 80.0,
    has_wheels: true,
    fades: [700, 1500, 3000],
    longest_tick: 12,
    tick_count: 700,
  }
}

// Has the game's transitions head for blends of its clips, in place of the first three clips.
// Clip 0 stands, and the rest are gaits.
pub fn SwingGame.with_blends(self, seed: u32) -> SwingGame {
  var game = @game, rng = random.new(seed ^ 0x5555_5555)
  for number, edit clip in game.assets.clips {
    clip.footfalls = if number == 0 { [] } else { any_footfalls(edit rng, clip.duration) }
    clip.distance = if number == 0 { 0.0 } else { F32(5.0 + 3.0 * rng.float()) }
  }

  for edit transition in game.assets.transitions[..3] {
    var gaits: List<Int> = [1, 2, 3]
    rng.shuffle(edit gaits)
    numbers = if rng.chance(0.7) { [0] + gaits } else { gaits }
    points = List.filled_by(numbers.size, i => BlendPoint { clip: numbers[i], speed: F32(i) })
    transition.to = clip_count + game.assets.blends.size
    game.assets.blends.push(Blend { acceleration: 2.0, points })
  }

  SwingGame { ..self, game }
}

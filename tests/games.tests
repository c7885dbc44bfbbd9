// Draws whole rigs, and games to play on them.

import random { Rng }
import vectors { Vec3, vec3 }
import ../blend { Character, Rig }
import ../core/clip { Clip }
import ../core/events { CueMarker }
import ../core/gait { FootfallMarker }
import ../core/gesture { Gesture }
import ../core/ladder { Blend, BlendPoint }
import ../core/library { Assets }
import ../core/samples { fades_by_speed }
import ../core/skeleton { Bone }
import ../core/track { Key, Track }
import ../core/transform { Quat, Transform }
import ../core/transition { Transition }

// A stop has a gesture and milliseconds, and a tick has milliseconds and a speed.
pub type Action = play(Int) | stop(Int, Int) | tick(Int, F32)

pub data Game { assets: Assets, first_state: Int, actions: List<Action> }

pub fn Game.character(self) -> Character { Character.new(Rig.new(@assets), @first_state) }

// Returns the game with the character kept in its first blend, whatever the speed.
pub fn Game.in_lone_blend(self) -> Game {
  Game { ..self, assets: Assets { ..@assets, transitions: [] }, first_state: @assets.clips.size }
}

pub fn perform(edit character: Character, action: Action) {
  match action {
    :play(gesture) => character.play(gesture)
    :stop(gesture, ms) => character.stop(gesture, ms * 1ms)
    :tick(ms, speed) => character.tick(ms * 1ms, speed)
  }
}

// Times are multiples of this many milliseconds, so that keys, markers and ticks often coincide.
pub const grid_ms = 20

pub fn any_game(seed: u32) -> Game {
  var rng = random.new(seed)
  var assets = Assets { bones: any_tree(edit rng, 1 + rng.below(5)), clips: [] }
  for _ in 0..2 + rng.below(4) { assets.clips.push(any_clip(edit rng, assets.bones.size)) }
  for _ in 0..1 + rng.below(3) {
    assets.gestures.push(any_gesture(edit rng, assets.bones.size))
  }

  for _ in 0..3 + rng.below(10) {
    assets.transitions.push(any_transition(edit rng, assets.clips.size))
  }

  var actions = List<Action>(), speed: F32 = 1.0
  for _ in 0..40 {
    if rng.chance(0.15) { actions.push(:play(rng.below(assets.gestures.size))) }
    if rng.chance(0.4) { speed = F32(rng.below(5)) }
    ms = match rng.below(10) {
      0 => 0
      1 => rng.below(3000)
      2..=5 => rng.below(8) * grid_ms
      else => rng.below(100)
    }

    actions.push(:tick(ms, speed))
  }

  Game { first_state: rng.below(assets.clips.size), assets, actions }
}

// Returns a game whose rig also has blends, which most of its transitions lead to.
pub fn any_game_with_blends(seed: u32) -> Game {
  var game = any_game(seed), rng = random.new(seed ^ 0x5555_5555)
  edit assets = game.assets
  while assets.clips.count(clip => not clip.footfalls.is_empty()) < 2 {
    assets.clips.push(any_clip(edit rng, assets.bones.size))
  }

  for _ in 0..1 + rng.below(3) { assets.blends.push(any_blend(edit rng, assets.clips)) }
  (first, count) = (assets.clips.size, assets.blends.size)
  for edit transition in assets.transitions {
    if rng.chance(0.6) { transition.to = first + rng.below(count) }
    if transition.from is not none and rng.chance(0.6) {
      transition.from = first + rng.below(count)
    }
  }

  if rng.chance(0.5) { game.first_state = first + rng.below(count) }
  game
}

// Returns the game with stops added, some of which come straight after a play or another stop.
pub fn Game.with_stops(self, seed: u32) -> Game {
  var actions = List<Action>(), rng = random.new(seed ^ 0x3333_3333)
  for action in @actions {
    actions.push(action)
    while rng.chance(0.2) {
      actions.push(:stop(rng.below(@assets.gestures.size), any_fade(edit rng).ms()))
    }
  }

  Game { ..self, actions }
}

// Returns the game with its slow ticks at around a hundredth of a blend's second point's speed. An
// F32 holds each such speed exactly, and a pace takes a millisecond from one to the next.
pub fn Game.creeping(self, seed: u32) -> Game {
  var game = self, rng = random.new(seed ^ 0x0f0f_0f0f)
  for edit blend in game.assets.blends { blend.acceleration = 1000.0 / 256.0 }
  for edit action in game.actions {
    if action is :tick(ms, speed) and speed <= 1.0 { action = :tick(ms, F32(rng.below(8)) / 256.0) }
  }

  game
}

// Returns the game with hardly any fade left to end. For long spells it goes back and forth between
// two clips or blends, so that all the others get very faint.
pub fn Game.restless(self, seed: u32) -> Game {
  var game = Game { ..self, actions: [] }, rng = random.new(seed ^ 0x00ff_00ff)
  game.assets.transitions = fades_by_speed(5, 300ms)
  for edit transition in game.assets.transitions {
    transition.to = rng.below(@assets.clips.size + @assets.blends.size)
  }

  for _ in 0..4 {
    speeds = [F32(rng.below(5)), F32(rng.below(5))]
    for i in 0..rng.below(20) { game.actions.push(:tick(250 + rng.below(40), speeds[i % 2])) }
  }

  game
}

// The speeds are multiples of 0.5, and a pace takes whole milliseconds to go from one to another.
pub fn any_blend(edit rng: Rng, clips: [Clip]) -> Blend {
  var numbers = List.filled_by(clips.size, clip => clip), points = List<BlendPoint>()
  rng.shuffle(edit numbers)
  var speed = F32(rng.below(3)) / 2.0
  if rng.chance(0.8)
      and numbers.first_where(clip => clips[clip].footfalls.is_empty()) is some(clip) {
    points.push(BlendPoint { clip, speed: 0.0 })
    speed += F32(1 + rng.below(3)) / 2.0
  }

  for clip in numbers {
    if clips[clip].footfalls.is_empty() or (points.size >= 2 and rng.chance(0.2)) { continue }
    points.push(BlendPoint { clip, speed })
    speed += F32(1 + rng.below(3)) / 2.0
  }

  accelerations: List<F32> = [1.0, 2.0, 4.0, 10.0, 50.0]
  Blend { acceleration: accelerations[rng.below(accelerations.size)], points }
}

// A parent may be listed before or after its children, and there may be several roots.
fn any_tree(edit rng: Rng, size: Size) -> List<Bone> {
  var order = List.filled_by(size, bone => bone)
  rng.shuffle(edit order)
  var bones = List.filled_by(size, _ => Bone { parent: none, rest: any_transform(edit rng) })
  for i in 1..size {
    if rng.chance(0.8) { bones[order[i]].parent = order[rng.below(i)] }
  }

  bones
}

fn any_clip(edit rng: Rng, bone_count: Size) -> Clip {
  duration = any_duration(edit rng)
  tracks = any_tracks(edit rng, bone_count, duration)
  var clip = Clip { duration, tracks, cues: any_cues(edit rng, duration) }
  if rng.chance(0.65) {
    clip.footfalls = any_footfalls(edit rng, duration)
    clip.distance = F32(1.0 + 3.0 * rng.float())
  }

  clip
}

// Two, four or six uneven steps, which begin with either foot, and are listed in any order.
pub fn any_footfalls(edit rng: Rng, duration: Duration) -> List<FootfallMarker> {
  var markers = List<FootfallMarker>()
  first = rng.below(2)
  for i, at in any_times(edit rng, 2 + 2 * rng.below(3), duration - 1us) {
    marker = FootfallMarker { at, foot: if (first + i) % 2 == 0 { :left } else { :right } }

    // One at the start of the loop may be marked there, at the end, or at both.
    is_at_end = at == 0s and rng.chance(0.6)
    if is_at_end { markers.push(FootfallMarker { ..marker, at: duration }) }
    if not is_at_end or rng.chance(0.5) { markers.push(marker) }
  }

  rng.shuffle(edit markers)
  markers
}

fn any_gesture(edit rng: Rng, bone_count: Size) -> Gesture {
  duration = any_duration(edit rng)
  Gesture {
    duration,
    tracks: any_tracks(edit rng, bone_count, duration),
    mask: List.filled_by(rng.below(bone_count + 2), _ => rng.below(bone_count)),
    fade_in: any_fade(edit rng),
    fade_out: any_fade(edit rng),
    cues: any_cues(edit rng, duration),
  }
}

fn any_transition(edit rng: Rng, clip_count: Size) -> Transition {
  min_speed = F32(rng.below(5))
  Transition {
    from: if rng.chance(0.5) { rng.below(clip_count) } else { none },
    to: rng.below(clip_count),
    min_speed,
    max_speed: if rng.chance(0.2) { F32.infinity() } else { min_speed + F32(1 + rng.below(2)) },
    priority: rng.below(3) - 1,
    fade: any_fade(edit rng),
  }
}

fn any_duration(edit rng: Rng) -> Duration { (10 + rng.below(60)) * grid_ms * 1ms }

fn any_fade(edit rng: Rng) -> Duration {
  if rng.chance(0.15) { 0s } else { (1 + rng.below(40)) * grid_ms * 1ms }
}

// Returns different times up to `last`, in order. The ends are drawn more often than the others.
fn any_times(edit rng: Rng, count: Size, last: Duration) -> List<Duration> {
  var slots = Set<Int>()
  top = last.ms() / grid_ms
  while slots.size < count {
    slots.add(if rng.chance(0.25) { top * rng.below(2) } else { rng.below(top + 1) })
  }

  slots.keys().sorted().map(slot => slot * grid_ms * 1ms)
}

fn any_cues(edit rng: Rng, duration: Duration) -> List<CueMarker> {
  any_times(edit rng, rng.below(4), duration).map(at => CueMarker { at, id: rng.below(2) })
}

fn any_tracks(edit rng: Rng, bone_count: Size, duration: Duration) -> List<Track> {
  var tracks = List<Track>()
  for bone in 0..bone_count {
    if rng.chance(0.2) { continue }
    times = any_times(edit rng, 1 + rng.below(4), duration)
    var keys = times.map(at => Key { at, transform: any_transform(edit rng) })

    // Keys at both ends of a loop would otherwise make a jump.
    if times[0] == 0s and times.last() == duration {
      keys[keys.size - 1].transform = keys[0].transform
    }

    tracks.push(Track { bone, keys })
  }

  rng.shuffle(edit tracks)
  tracks
}

fn any_transform(edit rng: Rng) -> Transform {
  [x, y, z, w] = List.filled_by(4, _ => F32(rng.normal())) else never
  Transform {
    translation: any_vector(edit rng),
    rotation: Quat { x, y, z, w },
    scale: any_vector(edit rng) + 0.5,
  }
}

// Each part is from 0 to 1.
fn any_vector(edit rng: Rng) -> Vec3<F32> {
  vec3(F32(rng.float()), F32(rng.float()), F32(rng.float()))
}

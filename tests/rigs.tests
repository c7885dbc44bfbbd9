// Plays random games on random rigs.

import random
import vectors { Vec3, vec3 }
import ../blend { Frame }
import ../core/clip { Clip }
import ../core/events { Source }
import ../core/skeleton { Bone }
import ../core/track { Key }
import ../core/transform { Transform }
import ./games { Game, any_game, any_game_with_blends, perform }
import ./playback_model { Heard, Playback }

fn ms_of(time: Duration) -> F64 { F64(time.micros()) / 1000.0 }

fn rank(source: Source) -> Int {
  match source {
    :clip(clip) => clip
    :gesture(gesture) => -1 - gesture
  }
}

fn expect_events(frame: Frame, heard: Heard) {
  expect frame.distance.is_near(heard.distance, 1e-7)
  expect frame.footfalls.map(footfall => footfall.foot) == heard.footfalls.map(((foot, _)) => foot)
  for i, (_, after) in heard.footfalls {
    expect ms_of(frame.footfalls[i].after).is_near(after, 0.1)
  }

  expect frame.cues.map(cue => cue.after).is_sorted()
  cues = frame.cues.sorted_by(cue => (rank(cue.source), cue.id, cue.after))
  expected = heard.cues.sorted_by(cue => (rank(cue.source), cue.id, cue.after))
  expect cues.map(cue => (cue.source, cue.id)) == expected.map(cue => (cue.source, cue.id))
  for i, cue in cues {
    // A clip's time is in whole microseconds, each of which is long if a gait is barely moving.
    // The stride's own rounding adds a little to that.
    expect ms_of(cue.after).is_near(expected[i].after, max(0.1, 1.1 * expected[i].grain))
  }
}

// The parts of a transform that are mixed in a straight line.
data Place { translation: Vec3<F32>, scale: Vec3<F32> }

fn place_of(transform: Transform) -> Place {
  Place { translation: transform.translation, scale: transform.scale }
}

fn Place.mix(self, other: Place, share: F64) -> Place {
  Place {
    translation: @translation.mix(other.translation, F32(share)),
    scale: @scale.mix(other.scale, F32(share)),
  }
}

// The first and last keys are held.
fn place_at(keys: [Key], ms: F64) -> Place {
  before = keys.last_where(key => ms_of(key.at) <= ms) else return place_of(keys[0].transform)
  after = keys.first_where(key => ms_of(key.at) > ms) else return place_of(before.transform)
  share = (ms - ms_of(before.at)) / ms_of(after.at - before.at)
  place_of(before.transform).mix(place_of(after.transform), share)
}

fn expected_place(model: Playback, bone: Int) -> Place {
  rest = place_of(model.assets.bones[bone].rest)
  var place = rest, total = 0.0
  for number, clip in model.assets.clips {
    weight = model.weight(number)
    if weight == 0.0 { continue }
    var own = rest
    if clip.tracks.first_where(track => track.bone == bone) is some(track) {
      laps = [-1, 0, 1].flat_map(lap => track.keys.map(key => Key {
        ..key,
        at: key.at + clip.duration * lap,
      }))

      own = place_at(laps, model.time(number).floor_mod(ms_of(clip.duration)))
    }

    total += weight
    place = place.mix(own, weight / total)
  }

  for play in model.gestures {
    gesture = model.assets.gestures[play.gesture]
    if not gesture.mask.has(bone) { continue }
    track = gesture.tracks.first_where(track => track.bone == bone) else continue
    place = place.mix(place_at(track.keys, F64(play.ms)), play.weight(gesture))
  }

  place
}

test "on any rig, the weights, distance, markers and places agree with a plain model" (seed: u32) {
  compare_with_model(any_game(seed))
}

test "on any rig with blends, they agree with the model too" (seed: u32) {
  compare_with_model(any_game_with_blends(seed))
}

test "on any rig, they agree with the model when gestures are stopped" (seed: u32) {
  compare_with_model(any_game(seed).with_stops(seed))
}

test "on any rig with blends, they agree with the model at the slowest speeds" (seed: u32) {
  compare_with_model(any_game_with_blends(seed).creeping(seed))
}

test "on any rig, they agree with the model however many fades are interrupted" (seed: u32) {
  compare_with_model(any_game_with_blends(seed).restless(seed))
}

test "a standing clip begins again if one fade hides it just as a blend shows it" {
  compare_with_model(any_game_with_blends(16388))
}

test "a gait's cue is on time if just a faint blend keeps the stride moving" {
  compare_with_model(any_game_with_blends(2299241975).restless(2299241975))
}

fn compare_with_model(game: Game) {
  var character = game.character(), model = Playback.new(game.assets, game.first_state)
  for action in game.actions {
    perform(edit character, action)
    match action {
      :play(gesture) => model.play(gesture)
      :stop(gesture, ms) => model.stop(gesture, ms)
      :tick(ms, speed) => expect_events(character.frame(), model.tick(ms, speed))
    }

    expect character.frame().clip == model.target
    for state in 0..game.assets.clips.size + game.assets.blends.size {
      expect character.weight(state).is_near(model.weight(state), 1e-7)
    }

    for bone, shown in character.frame().pose {
      place = expected_place(model, bone)
      expect (shown.translation - place.translation).length() < 0.001
      expect (shown.scale - place.scale).length() < 0.001
    }
  }
}

test "on any rig, a gesture changes only the bones in its mask, and only while it plays" (
  seed: u32,
) {
  var game = if each(false, true) { any_game_with_blends(seed) } else { any_game(seed) }
  if each(false, true) { game = game.with_stops(seed) }
  var gesturing = game.character(), plain = game.character(), now = 0
  var ends = List.filled(game.assets.gestures.size, 0)
  for action in game.actions {
    perform(edit gesturing, action)
    match action {
      :play(number) => ends[number] = now + game.assets.gestures[number].duration.ms()
      // Even a cut waits for some time to pass.
      :stop(number, ms) => ends[number] = min(ends[number], now + max(ms, 1))
      :tick(ms, _) => {
        perform(edit plain, action)
        now += ms
      }
    }

    (ours, theirs) = (gesturing.frame(), plain.frame())
    expect ours.footfalls == theirs.footfalls and ours.distance == theirs.distance
    expect ours.clip == theirs.clip
    var masked = Set<Int>()
    for number, end in ends {
      if now < end { masked.extend(game.assets.gestures[number].mask) }
    }

    for bone, shown in ours.pose { expect masked.has(bone) or shown == theirs.pose[bone] }
  }
}

test "on any rig, stopping one gesture leaves the others' cues and bones as they were" (seed: u32) {
  game = any_game_with_blends(seed).with_stops(seed)
  var stopping = game.character(), plain = game.character()
  for action in game.actions {
    perform(edit stopping, action)
    if action is not :stop(0, _) { perform(edit plain, action) }

    (ours, theirs) = (stopping.frame(), plain.frame())
    expect ours.cues.filter(cue => cue.source != :gesture(0))
      == theirs.cues.filter(cue => cue.source != :gesture(0))
    for bone, shown in ours.pose {
      expect game.assets.gestures[0].mask.has(bone) or shown == theirs.pose[bone]
    }
  }
}

// Scales, rotates and translates a point by a bone, and then by each of its ancestors.
fn in_model(point: Vec3<F32>, bone: Int, bones: [Bone], pose: [Transform]) -> Vec3<F32> {
  Transform { translation, rotation, scale } = pose[bone]
  scaled = vec3(point.x * scale.x, point.y * scale.y, point.z * scale.z)
  axis = vec3(rotation.x, rotation.y, rotation.z)
  moved = scaled + axis.cross(axis.cross(scaled) + scaled * rotation.w) * 2.0 + translation
  if bones[bone].parent is some(parent) { in_model(moved, parent, bones, pose) } else { moved }
}

test "on any rig, a bone's matrix moves a point as the bone and its ancestors do" (seed: u32) {
  game = any_game(seed)
  var character = game.character()
  for action in game.actions { perform(edit character, action) }

  var matrices = List.filled(game.assets.bones.size, Transform {}.matrix())
  character.model_pose(edit matrices)
  point = vec3<F32>(0.3, -0.5, 0.7)
  for bone, matrix in matrices {
    expected = in_model(point, bone, game.assets.bones, character.frame().pose)
    expect (matrix.transform_point(point) - expected).length() < 0.0001
  }
}

test "on any rig with blends, the ticks' lengths don't affect the weights or the distance" (
  seed: u32,
) {
  var game = any_game_with_blends(seed), rng = random.new(seed)
  if each(false, true) { game = game.restless(seed) }

  // Unlike the model's, these paces meet their points between one microsecond and the next.
  for edit blend in game.assets.blends { blend.acceleration *= F32(0.5 + rng.float()) }
  var whole = game.character(), split = game.character()
  for action in game.actions {
    :tick(ms, speed) = action else continue
    whole.tick(ms * 1ms, speed)

    // Each tick may take a transition, so a tick is only split if it would take no second one.
    var later = copy whole, left = ms * 1000, distance = 0.0
    later.tick(0s, speed)
    loop {
      micros = if later.frame().clip == whole.frame().clip { rng.below(left + 1) } else { left }
      split.tick(micros * 1us, speed)
      distance += split.frame().distance
      left -= micros
      if left == 0 { break }
    }

    expect distance.is_near(whole.frame().distance, 1e-5)
    for number in 0..game.assets.clips.size + game.assets.blends.size {
      expect split.weight(number).is_near(whole.weight(number), 1e-6)
    }
  }
}

test "on any rig, a lone blend that has settled covers just the ground that the speed asks for" (
  seed: u32,
  hundredths: u16,
) {
  game = any_game_with_blends(seed).in_lone_blend()
  var character = game.character()
  for action in game.actions { perform(edit character, action) }

  speed = F32(hundredths % 1000) / 100.0
  character.tick(20s, speed)
  character.tick(3s, speed)
  points = game.assets.blends[0].points
  has_stand = game.assets.clips[points[0].clip].footfalls.is_empty()
  is_standing = has_stand and F32(hundredths % 1000) < points[1].speed
  expect character.frame().distance.is_near(if is_standing { 0.0 } else { 3.0 * F64(speed) }, 1e-9)
}

test "in any blend with a standing clip, a character whose speed dies away comes to stand" (
  seed: u32,
) {
  var game = any_game_with_blends(seed).in_lone_blend(), rng = random.new(seed)
  stand = game.assets.blends[0].points[0].clip
  game.assets.clips[stand] = Clip { ..game.assets.clips[stand], footfalls: [], distance: 0.0 }
  game.assets.blends.truncate(1)
  game.assets.blends[0].points[0].speed = 0.0
  var character = game.character()
  for action in game.actions { perform(edit character, action) }

  // The speed is under 0.005 within 7 s, and the slowest pace takes 4 s to follow it.
  var speed: F32 = 4.0
  for tick in 0..150 {
    speed *= F32(0.7 + 0.2 * rng.float())
    character.tick(100ms, speed)
    if tick < 110 { continue }
    frame = character.frame()
    expect speed > 0.0 and character.weight(stand) == 1.0 and frame.distance == 0.0
    expect frame.footfalls.is_empty() and frame.cues.all(cue => cue.source == :clip(stand))
  }
}

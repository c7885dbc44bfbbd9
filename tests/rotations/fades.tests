// Fades bones between rotations about z that are around half a turn apart.

import random { Rng }
import ../../blend { Character, Rig }
import ../../core/clip { Clip }
import ../../core/gesture { Gesture }
import ../../core/library { Assets }
import ../../core/samples {
  chain, degrees_between, degrees_of, fades_by_speed, left, right, turned, turning,
}
import ../../core/track { Track }
import ../../core/transition { Transition }
import ../watching { glide, sweep }
import ./one_bone { is_at, looping, stepping, still, wave, wheel }

fn run() -> Clip {
  swing = looping(700ms, [(0, 40.0), (350, -40.0)])
  Clip { ..swing, footfalls: [left(0), right(350)], distance: 2.8 }
}

// The character begins in the first clip, and a speed of n fades it to clip n.
fn fading(clips: [Clip], fade: Duration, gestures: [Gesture] = []) -> Character {
  transitions = fades_by_speed(clips.size, fade)
  Character.new(Rig.new(Assets { bones: chain(1), clips, transitions, gestures }), 0)
}

fn gesturing(clip: Clip, gesture: Gesture) -> Character { fading([clip], 0s, [gesture]) }

test "a runner's arm rises smoothly into a wave, holds it, and comes back to the run" {
  var waving = gesturing(run(), wave([(0, 160.0)])), plain = copy waving
  glide(edit waving, 100, 4.0)
  waving.play(0)
  glide(edit waving, 299, 4.0)
  for _ in 300..=1300 {
    glide(edit waving, 1, 4.0)
    expect is_at(waving, 160.0)
  }

  glide(edit waving, 300, 4.0)
  glide(edit plain, 1700, 4.0)
  expect is_at(waving, -29.1) and waving.frame().pose == plain.frame().pose
}

test "a wave is smooth wherever in the run it begins" {
  var character = gesturing(run(), wave([(0, 160.0)]))
  glide(edit character, each(0..70) * 10, 4.0)
  character.play(0)
  glide(edit character, 1600, 4.0)
}

test "a fade to a still clip is smooth wherever in the run it begins" {
  transitions: List<Transition> = [Transition { from: 0, to: 1, max_speed: 3.0, fade: 300ms }]
  rig = Rig.new(Assets { bones: chain(1), clips: [run(), still(160.0)], transitions })
  var character = Character.new(rig, 0)
  glide(edit character, each(0..70) * 10, 4.0)
  glide(edit character, 300, 2.8)
  expect is_at(character, 160.0)
}

test "interrupted fades among three still clips are smooth" {
  var character = fading([still(0.0), still(100.0), still(-100.0)], 1s)
  glide(edit character, 900, 1.0)
  glide(edit character, 400, 2.0)
  glide(edit character, 1000, 0.0)
  expect is_at(character, 0.0)
}

test "a fade between still clips takes the shorter way" {
  var character = fading([still(170.0), still(-170.0)], 1s)
  glide(edit character, 500, 1.0)
  expect is_at(character, 180.0)
}

test "a gesture is halfway there in the middle of each of its fades" {
  var character = gesturing(still(0.0), wave([(0, 90.0)]))
  character.play(0)
  glide(edit character, 150, 0.0)
  expect is_at(character, 45.0)
  glide(edit character, 1300, 0.0)
  expect is_at(character, 45.0)
}

test "a gesture's fade out picks its own way, even after a tick that skips its middle" {
  var character = gesturing(still(0.0), wave([(300, 20.0), (800, 180.0), (1300, 340.0)]))
  character.play(0)
  glide(edit character, 150, 0.0)
  if each(false, true) { character.tick(1300ms, 0.0) } else { glide(edit character, 1300, 0.0) }
  expect is_at(character, -10.0)
}

test "a stopped wave is smooth wherever in the wave the stop comes" {
  var character = gesturing(run(), wave([(0, 160.0)]))
  character.play(0)
  glide(edit character, each(0..32) * 50, 4.0)
  character.stop(0, 400ms)
  glide(edit character, 401, 4.0)
}

test "a gesture that's stopped as it fades in never gets to its middle, even in a long tick" {
  var character = gesturing(still(0.0), wave([(300, 20.0), (800, 120.0), (1300, 220.0)]))
  character.play(0)
  glide(edit character, 150, 0.0)
  character.stop(0, 10h)
  glide(edit character, 10, 0.0)
  if each(false, true) { character.tick(1200ms, 0.0) } else { glide(edit character, 1200, 0.0) }
  expect is_at(character, 110.0)
}

test "after a stop that outlasts it, a gesture's own fade out keeps to the stop's way" {
  var character = gesturing(still(0.0), wave([(400, 0.0), (800, 110.0), (1200, 220.0)]))
  character.play(0)
  glide(edit character, 400, 0.0)
  (is_stopped, degrees) = each((false, F32(-70.0)), (true, F32(110.0)))
  if is_stopped { character.stop(0, 10s) }
  glide(edit character, 1050, 0.0)
  expect is_at(character, degrees)
}

test "a cut lets a later gesture choose its side again, even if the play was already fading out" {
  lower = Gesture { ..wave([(0, 90.0)]), fade_out: each(300ms, 1200ms) }
  upper = Gesture { ..wave([(0, 200.0)]), fade_in: 400ms }
  var character = fading([still(0.0)], 0s, [lower, upper])
  character.play(0)
  glide(edit character, 300, 0.0)
  character.play(1)
  glide(edit character, 199, 0.0)
  character.stop(0, 0s)
  character.tick(1ms, 0.0)
  expect is_at(character, -80.0)
}

fn reaching_back() -> Gesture {
  Gesture { ..wave([(0, -160.0)]), duration: 3s, fade_in: 400ms, fade_out: 0s }
}

test "a play that ends in a cut lets a later one choose its side again, however it was stopped" {
  lower = Gesture { ..wave([(0, 100.0)]), duration: 1s, fade_in: 0s, fade_out: each(0s, 1ms) }
  var character = fading([stepping(still(0.0))], 0s, [lower, reaching_back()])
  character.play(0)
  for _ in 0..900 { character.tick(1ms, 1.4) }
  if each(some(400ms), some(0s), none) is some(fade) { character.stop(0, fade) }
  character.play(1)
  for _ in 0..200 { character.tick(1ms, 1.4) }
  expect is_at(character, -80.0)
}

test "a cut lets a gesture choose its side again, even to the clip of a fade that was under way" {
  transitions: List<Transition> = [
    Transition { from: 0, to: 1, min_speed: 1.0, max_speed: 2.0, fade: 1s },
    Transition { from: 2, to: 1, min_speed: 1.0, max_speed: 2.0, fade: 0s },
    Transition { from: 1, to: 2, min_speed: 2.0, fade: 1s },
  ]

  clips: List<Clip> = [still(100.0), still(0.0), still(100.0)]
  rig = Rig.new(Assets { bones: chain(1), clips, transitions, gestures: [reaching_back()] })
  var character = Character.new(rig, 0)
  character.play(0)
  glide(edit character, 199, 1.4)
  character.tick(each(0s, 1us), 2.0)
  character.tick(1ms, 1.4)
  expect is_at(character, -80.0)
}

test "a fade picks its own way, even if only a tick of no time came between it and the last" {
  drifting = looping(3s, [(0, 170.0), (50, 230.0), (2000, 230.0)])
  var character = fading([still(0.0), drifting], 1s)
  glide(edit character, 100, 1.0)
  character.tick(each(0s, 1us), 0.0)
  glide(edit character, 900, 1.0)
  expect 230.0 < degrees_of(character.frame().pose[0]) < 250.0
}

test "a long tick that ends a stop's fade isn't a cut, even at the play's own end" {
  lower = Gesture { ..wave([(0, 100.0)]), duration: 1s, fade_in: 0s, fade_out: 0s }
  var character = fading([still(0.0)], 0s, [lower, reaching_back()])
  character.play(0)
  character.tick(900ms, 0.0)
  character.stop(0, each(90ms, 100ms))
  character.play(1)
  character.tick(1ms, 0.0)
  character.tick(199ms, 0.0)
  expect is_at(character, 100.0)
}

test "a fade back to a clip that's still showing takes the shorter way from what's shown" {
  var character = fading([still(0.0), still(150.0), still(300.0)], 1s)
  glide(edit character, 950, 1.0)
  glide(edit character, 950, 2.0)
  glide(edit character, 500, 0.0)
  expect degrees_between(character.frame().pose[0], turned(330.0)) < 5.0
}

test "a keyed jump still jumps in a fade, which then takes the shorter way" {
  jumping = looping(1s, [(0, 100.0), (500, 100.0), (500, -100.0), (1000, -100.0)])
  var character = fading([still(0.0), jumping], 1s)
  glide(edit character, 499, 1.0)
  character.tick(1ms, 1.0)
  expect is_at(character, -50.0)
}

test "a small keyed jump doesn't send a bone to the other side" {
  jumping = looping(1s, [(0, 170.0), (500, 170.0), (500, 200.0), (1000, 200.0)])
  var character = fading([still(0.0), jumping], 1s)
  glide(edit character, 499, 1.0)
  character.tick(1ms, 1.0)
  expect is_at(character, 100.0)
}

test "a long tick takes a bone the same way as short ones" {
  swinging = looping(1s, [(0, 100.0), (500, 220.0)])
  var character = fading([still(0.0), swinging], 1s)
  glide(edit character, 1, 1.0)
  character.tick(499ms, 1.0)
  expect is_at(character, 110.0)
}

test "each bone keeps to its own side" {
  // Bones 1 and 2 pass half a turn from their rest in opposite directions.
  tracks: List<Track> = [
    turning(1, [(0, 170.0), (500, 200.0)]),
    turning(2, [(0, -170.0), (500, -200.0)]),
  ]

  var character = Character.new(
    Rig.new(Assets {
      bones: chain(3),
      clips: [still(0.0), Clip { duration: 1s, tracks }],
      transitions: fades_by_speed(2, 1s),
      gestures: [Gesture { duration: 2s, tracks, mask: [2, 1], fade_in: 1s }],
    }),
    0,
  )

  is_gesture = each(false, true)
  if is_gesture { character.play(0) }
  for _ in 0..50 {
    character.tick(10ms, if is_gesture { 0.0 } else { 1.0 })
  }

  expect character.frame().pose.map(bone => degrees_of(bone).round()) == [0.0, 100.0, 260.0]
}

test "a wheel's rotation stays valid as it fades to a still clip" {
  var character = fading([wheel(), still(0.0)], 900ms)
  for _ in 0..900 {
    character.tick(1ms, 1.0)
    q = character.frame().pose[0].rotation
    expect (q.x * q.x + q.y * q.y + q.z * q.z + q.w * q.w).is_near(1.0, 0.00001)
  }

  expect is_at(character, 0.0)
}

test "a wheel doesn't snap as it fades in or out" {
  (wheel_first, delay) = (each(false, true), each(0..6) * 50)
  var character =
    fading(if wheel_first { [wheel(), still(0.0)] } else { [still(0.0), wheel()] }, 900ms)
  glide(edit character, delay, 0.0)
  glide(edit character, 900, 1.0)
}

test "a bone keeps to its side while its rotations drift up to 320° apart" {
  // The second clip gets to its farthest at some point in the fade, and stays there.
  ms = each(1..10) * 200
  farthest = each(F32(200.0), 240.0, 280.0, 319.0)
  var character =
    fading([still(0.0), looping(3s, [(0, 170.0), (ms, farthest), (2000, farthest)])], 2s)
  for _ in 0..2000 {
    glide(edit character, 1, 1.0)
    expect 0.0 < degrees_of(character.frame().pose[0]) < farthest + 0.05
  }

  expect is_at(character, farthest)
}

test "rotations that stop a whole turn apart don't make a bone snap" {
  ms = each(1..10) * 200
  keys: List<(Int, F32)> = [(0, 170.0), (ms / 2, 265.0), (ms, 360.0), (2000, 360.0)]
  var character = fading([still(0.0), looping(3s, keys)], 2s)
  glide(edit character, 2000, 1.0)
  expect is_at(character, 0.0)
}

test "wheels that turn together fade as any close rotations do, with ticks of any length" {
  ahead = looping(300ms, [(0, 100.0), (100, 220.0), (200, 340.0)])
  var character = fading([wheel(), ahead], 3s)
  ms = each(1, 20, 100, 150, 250, 500)
  for _ in 0..1500 / ms { character.tick(ms * 1ms, 1.0) }
  expect is_at(character, 50.0)
}

test "a bone goes just one way between keys that are half a turn apart" {
  from = F32(each(0..36) * 10)
  var character = fading([looping(400ms, [(0, from), (200, from + 180.0)])], 0s)
  glide(edit character, 400, 0.0)
}

// Angles at every 250 ms, which may wander around any number of times, at up to 0.4° a millisecond.
fn any_path(edit rng: Rng) -> List<(Int, F32)> {
  var degrees = 360.0 * rng.float()
  drift = 120.0 * rng.float() - 60.0
  List.filled_by(10, i => {
    degrees += drift + 80.0 * rng.float() - 40.0
    (i * 250, F32(degrees))
  })
}

// Adds whole turns to the bone's angle, to bring it within half a turn of `near`.
fn Character.angle_near(self, near: F32) -> F32 {
  near + (degrees_of(@frame().pose[0]) - near + 180.0).floor_mod(360.0) - 180.0
}

// Watches a fade of 2 s between two paths, with no model. Returns the most degrees that its ends
// were apart, or none if it ever had over 300° left to go.
fn watch_fade(seed: u32, is_gesture: Bool) -> F32? {
  var rng = random.new(seed)
  (from, to) = (looping(3s, any_path(edit rng)), looping(3s, any_path(edit rng)))
  gesture = Gesture { duration: 3s, tracks: to.tracks, mask: [0], fade_in: 2s }
  var character = fading([from, to], 2s, [gesture])
  var leaving = fading([from], 0s), arriving = fading([to], 0s)
  if is_gesture { character.play(0) }

  var shown: F32 = 0.0, source: F32 = 0.0, target: F32 = 0.0, widest: F32 = 0.0, is_in_limit = true
  for ms in 1..=2000 {
    // A fade that has started again may turn the bone fast.
    sweep(edit character, 1, if is_gesture { 0.0 } else { 1.0 }, 0.1)
    leaving.tick(1ms, 0.0)
    arriving.tick(1ms, 0.0)
    was = shown
    (shown, source) = (character.angle_near(shown), leaving.angle_near(source))
    target = arriving.angle_near(if ms == 1 { source } else { target })
    widest = max(widest, (target - source).abs())

    // Rounding could settle a tie either way, at half a turn or at the limit.
    if ms == 1 and widest > 179.99 { is_in_limit = false }
    if ms > 1 and (target - was).abs() > 299.9 { is_in_limit = false }
  }

  expect degrees_between(character.frame().pose[0], arriving.frame().pose[0]) < 0.001
  if not is_in_limit { return none }

  // A bone that had changed sides would end a whole turn away.
  expect shown.is_near(target, 0.01)
  widest
}

test "any fade is smooth, ends on time, and keeps its side with at most 300° to go" (
  seed: u32,
  is_gesture: Bool,
) {
  _ = watch_fade(seed, is_gesture)
}

test "a fade that keeps starting again until it's nearly over turns fast, but doesn't jump" {
  _ = watch_fade(197608, false)
}

test "the drawn fades include some past the limit, and some within it that get a whole turn apart" {
  fades = List.filled_by(100, seed => watch_fade(u32(seed), seed % 2 == 0))
  expect fades.count(widest => widest is none) >= 5
  expect fades.count(widest => (widest else 0.0) > 360.0) >= 10
}

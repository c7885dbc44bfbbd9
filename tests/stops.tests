// Stops gestures early.

import ../blend { Character, Rig }
import ../core/clip { Clip }
import ../core/events { CueMarker, Events }
import ../core/gesture { Gesture }
import ../core/library { Assets }
import ../core/samples { chain, left, moved, point, right, sliding, wave }
import ../core/skeleton { Bone }
import ./watching { gather }

const arm = 1

// The cues are pairs of milliseconds and ids.
fn arm_gesture(keys: [(Int, F32)], cues: [(Int, Int)]) -> Gesture {
  Gesture {
    duration: 2s,
    tracks: [sliding(arm, keys)],
    mask: [arm],
    fade_in: 200ms,
    fade_out: 200ms,
    cues: cues.map(((ms, id)) => CueMarker { at: ms * 1ms, id }),
  }
}

fn waver_assets() -> Assets {
  Assets {
    bones: chain(2).map(bone => Bone { ..bone, rest: moved(0.0) }),
    clips: [Clip { duration: 1s, tracks: [], footfalls: [left(0), right(500)], distance: 1.4 }],
    gestures: [
      arm_gesture([(0, 1.0), (2000, 3.0)], [(500, 1), (600, 2), (2000, 3)]),
      arm_gesture([(0, 10.0)], [(800, 4)]),
    ],
  }
}

// A character, and all that it has reported. Times are in milliseconds from the start.
data Scene { character: Character, now: Int = 0, events: Events = Events {} }

// Returns pairs of milliseconds and ids.
fn Scene.cues(self) -> List<(Int, Int)> { @events.cues.map(cue => (cue.after.ms(), cue.id)) }

fn playing(gestures: [Int], assets: Assets = waver_assets()) -> Scene {
  var character = Character.new(Rig.new(assets), 0)
  for gesture in gestures { character.play(gesture) }
  Scene { character }
}

fn Scene.tick(edit self, ms: Int) {
  @character.tick(ms * 1ms, 1.4)
  gather(edit @events, @character.frame(), @now * 1ms)
  @now += ms
}

fn Scene.run_to(edit self, ms: Int) {
  while @now < ms { @tick(1) }
}

fn Scene.stop_at(edit self, ms: Int, gesture: Int, fade: Duration) {
  @run_to(ms)
  @character.stop(gesture, fade)
}

// Runs on through pairs of milliseconds and the arm's positions.
fn Scene.expect_arm(edit self, positions: [(Int, F32)]) {
  for (ms, x) in positions {
    @run_to(ms)
    expect @character.frame().pose[arm].translation.x.is_near(x, 0.001)
  }
}

fn wave_stopped_at(ms: Int, fade: Duration) -> Scene {
  var scene = playing([wave])
  scene.stop_at(ms, wave, fade)
  scene
}

test "a stopped wave fades out, reports no more cues, and leaves the walk alone" {
  var scene = wave_stopped_at(500, 400ms)
  scene.expect_arm([(500, 1.5)])
  scene.tick(0)
  scene.expect_arm([(500, 1.5), (600, 1.2), (700, 0.85), (800, 0.45)])
  for ms in 900..=2200 { scene.expect_arm([(ms, 0.0)]) }
  expect scene.cues() == [(500, 1)]
  expect scene.events.footfalls.map(footfall => footfall.after.ms()) == [500, 1000, 1500, 2000]
  expect scene.events.distance.is_near(3.08, 0.001)
}

test "one long tick may cover part of a stop, or all of it" {
  (ms, x) = each((300, F32(0.45)), (2000, F32(0.0)))
  var scene = wave_stopped_at(500, 400ms)
  scene.tick(ms)
  scene.expect_arm([(500 + ms, x)])
  expect scene.cues() == [(500, 1)]
}

test "a stop with no time is a cut, as soon as any time passes" {
  var scene = wave_stopped_at(500, 0s)
  scene.tick(0)
  scene.expect_arm([(500, 1.5), (501, 0.0)])
}

test "a stop takes every play of the gesture" {
  var scene = playing([wave])
  scene.run_to(300)
  scene.character.play(wave)
  scene.stop_at(700, wave, 400ms)
  scene.expect_arm([(900, 1.275)])
  for ms in 1100..=2500 { scene.expect_arm([(ms, 0.0)]) }
  expect scene.cues() == [(500, 1), (600, 2)]
}

test "a stopped gesture fades out to the one beneath it" {
  var scene = playing([point, wave])
  scene.stop_at(500, wave, 400ms)
  scene.expect_arm([(700, 5.85), (900, 10.0), (2000, 0.0)])
  expect scene.cues() == [(500, 1), (800, 4)]
}

test "a stopped gesture stays beneath a later one" {
  var scene = playing([point, wave])
  scene.stop_at(500, point, 400ms)
  scene.expect_arm([(700, 1.7), (900, 1.9), (2000, 0.0)])
  expect scene.cues() == [(500, 1), (600, 2), (2000, 3)]
}

test "a play that begins after the stop runs in full" {
  var scene = wave_stopped_at(500, 400ms)
  scene.character.play(wave)
  scene.expect_arm([(600, 1.15), (900, 1.4), (3000, 0.0)])
  expect scene.cues() == [(500, 1), (1000, 1), (1100, 2), (2500, 3)]
}

test "a stop does nothing if the gesture isn't under way, or if it's refused" {
  var scene = playing([])
  scene.character.stop(wave, 400ms)
  scene.character.play(wave)
  scene.run_to(500)
  expect scene.character.stop(each(2, -1), 400ms) fails :unknown_gesture
  expect scene.character.stop(each(wave, point), -1us) fails :negative_time
  scene.expect_arm([(1000, 2.0), (2000, 0.0)])
  expect scene.cues() == [(500, 1), (600, 2), (2000, 3)]
}

test "a play that's stopped as it fades in goes down from the weight that it had" {
  var scene = wave_stopped_at(100, 400ms)
  scene.expect_arm([(100, 0.55), (101, 0.549), (300, 0.325), (500, 0.0)])
}

test "a play that's stopped as it fades out goes down from the weight that it had" {
  var scene = wave_stopped_at(1900, 50ms)
  scene.expect_arm([(1900, 1.45), (1901, 1.421), (1925, 0.731), (1950, 0.0)])
}

test "a stop that outlasts the play gives way to its own fade out, but still silences it" {
  var scene = wave_stopped_at(1500, 1s)
  scene.expect_arm([(1800, 1.96), (1850, 1.8525), (1900, 1.45), (1999, 0.015), (2000, 0.0)])
  expect scene.cues() == [(500, 1), (600, 2)]
}

test "a stop that outlasts a play with no fade out still ends in a cut" {
  var assets = waver_assets()
  assets.gestures[point].fade_out = 0s
  var scene = playing([point], assets)
  scene.stop_at(1900, point, 400ms)
  scene.expect_arm([(1999, 7.525), (2000, 0.0)])
}

test "a second stop that ends sooner carries on from the weight that's left" {
  var scene = wave_stopped_at(500, 400ms)
  scene.stop_at(700, wave, 100ms)
  scene.expect_arm([(701, 0.842), (750, 0.4375), (800, 0.0)])
}

test "a game may repeat a stop on every tick" {
  var scene = playing([wave])
  for ms in 500..=800 { scene.stop_at(ms, wave, 400ms) }
  scene.expect_arm([(800, 0.45), (900, 0.0)])
}

test "a second stop doesn't undo a cut" {
  var scene = wave_stopped_at(500, 0s)
  scene.character.stop(wave, 400ms)
  scene.expect_arm([(501, 0.0)])
}

test "a play that's stopped at once is silent, and shows only if it has no fade in" {
  (fade_in, x) = each((200ms, F32(0.0)), (0s, F32(7.5)))
  var assets = waver_assets()
  assets.gestures[point] = Gesture { ..arm_gesture([(0, 10.0)], [(0, 4)]), fade_in }
  var scene = playing([point], assets)
  scene.character.stop(point, 400ms)
  scene.expect_arm([(0, 0.0), (100, x), (400, 0.0)])
  expect scene.cues() == []
}

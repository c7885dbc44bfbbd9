// Holds a bone in a blend, between rotations about z that are around half a turn apart.

import random
import ../../blend { Character, Rig }
import ../../core/clip { Clip }
import ../../core/gesture { Gesture }
import ../../core/ladder { Blend }
import ../../core/library { Assets }
import ../../core/samples {
  blend_of, chain, degrees_between, left, moving, pacer_assets, right, turned, turning, walk,
}
import ../../core/transform { Transform }
import ../../core/transition { Transition }
import ../watching { glide }
import ./one_bone { is_at, looping, stepping, still, wave, wheel }

// Plays on to the next left footfall, and returns the bone's pose there.
fn Character.at_left_foot(edit self, speed: F32) -> Transform {
  loop {
    glide(edit self, 1, speed)
    if @frame().footfalls.any(footfall => footfall.foot == :left) { return @frame().pose[0] }
  }
}

test "a blend keeps to one side, however its speed has jumped" (seed: u32) {
  transitions: List<Transition> = [Transition { from: walk, to: moving, fade: 0s }]
  var character = Character.new(Rig.new(Assets { ..pacer_assets(), transitions }), walk)
  var rng = random.new(seed)
  character.tick(1ms, 2.7)
  first = character.at_left_foot(2.7)
  expect degrees_between(first, turned(100.0)) < 1.0
  glide(edit character, 3000, 2.7)
  speeds: List<F32> = [0.0, 2.7, 4.0]
  for _ in 0..3 {
    for _ in 0..4 { glide(edit character, rng.below(1200), speeds[rng.below(3)]) }
    glide(edit character, 675, 2.7)
    expect degrees_between(character.at_left_foot(2.7), first) < 1.0
  }
}

// The character has just begun in a blend that a speed of 1 holds halfway between the clips.
fn halfway(slower: Clip, faster: Clip) -> Character {
  var character = Character.new(
    Rig.new(Assets {
      bones: chain(1),
      clips: [slower, stepping(faster)],
      blends: [blend_of([(0, 0.0), (1, 2.0)], 1e9)],
    }),
    2,
  )

  character.tick(1us, 1.0)
  character
}

test "a blend takes the shorter way between clips that never pass half a turn apart" {
  // The gaits swing together, through most of a turn.
  gap = each(F32(-170.0), -20.0, 170.0)
  from = F32(each(0..6) * 60)
  path: List<(Int, F32)> = [
    (0, from),
    (250, from + 170.0),
    (500, from + 340.0),
    (750, from + 170.0),
  ]
  ahead = path.map(((ms, degrees)) => (ms, degrees + gap))
  var character = halfway(stepping(looping(1s, path)), looping(1s, ahead))
  for (_, degrees) in path {
    expect is_at(character, degrees + gap / 2.0)
    glide(edit character, 250, 1.0)
  }
}

test "a blend takes the side on which its clips stay closer, though the other begins shorter" {
  swinging = looping(1s, [(0, 170.0), (500, 345.0)])
  var character = halfway(each(still(0.0), stepping(still(0.0))), swinging)
  expect is_at(character, -95.0)
  glide(edit character, 2000, 1.0)
}

test "a keyed jump doesn't stop a blend from keeping its side in between" {
  var character = halfway(stepping(still(0.0)), looping(1s, [(0, 120.0), (1000, 220.0)]))
  glide(edit character, 999, 1.0)
  expect is_at(character, 109.95)
  character.tick(1ms, 1.0)
  expect is_at(character, 60.0)
}

test "wheels that turn together are smooth in a blend" {
  ahead = looping(300ms, [(0, 100.0), (100, 220.0), (200, 340.0)])
  var character = halfway(stepping(wheel()), ahead)
  glide(edit character, 900, 1.0)
  expect is_at(character, 50.0)
}

test "a wheel takes the shorter way in a blend, and jumps just as it passes half a turn apart" {
  var character = halfway(stepping(looping(300ms, [(0, 0.0)])), wheel())
  glide(edit character, 149, 1.0)
  expect degrees_between(character.frame().pose[0], turned(90.0)) < 1.0
  character.tick(1ms, 1.0)
  expect degrees_between(character.frame().pose[0], turned(-90.0)) < 1.0
  glide(edit character, 299, 1.0)
}

test "a blend's rotation is valid even where its clips cancel out" {
  // On either side, they stop a whole turn apart.
  var keys = List.filled_by(7, i => (i * 50, F32(i * 120)))
  keys.extend([
    (400, 720.0),
    (450, 600.0),
    (500, 480.0),
    (550, 360.0),
    (700, 360.0),
    (750, 240.0),
    (800, 120.0),
    (850, 0.0),
  ])
  var character = halfway(stepping(still(0.0)), looping(1s, keys))
  for _ in 0..1000 {
    character.tick(1ms, 1.0)
    q = character.frame().pose[0].rotation
    expect q.dot(q).is_near(1.0, 0.00001)
  }
}

test "a gesture keeps its side over a blend whose pace passes a point, with ticks of any length" {
  // The last clip's rotation is written with the opposite sign.
  clips: List<Clip> = [still(0.0), stepping(still(-100.0)), stepping(still(160.0))]
  gestures: List<Gesture> = [Gesture { ..wave([(0, 40.0)]), duration: 5s, fade_in: 4s }]
  blends: List<Blend> = [blend_of([(0, 0.0), (1, 1.0), (2, 2.0)], 1.0)]
  var character = Character.new(Rig.new(Assets { bones: chain(1), clips, gestures, blends }), 3)
  character.play(0)
  character.tick(1ms, 2.0)
  if each(false, true) { character.tick(1999ms, 2.0) } else { glide(edit character, 1999, 2.0) }
  expect is_at(character, -80.0)
}

// Begins in the pacer's blend, whose walk has these keys.
fn pacing(keys: [(Int, F32)]) -> Character {
  var assets = pacer_assets()
  assets.clips[walk].tracks = [turning(0, keys)]
  Character.new(Rig.new(assets), moving)
}

test "a bone with large stepped keys takes the shorter way in a blend" {
  (degrees, ms) = (each(F32(100.0), 85.0), each(1, 250))
  var character = pacing([(0, degrees), (500, degrees), (500, -degrees), (1000, -degrees)])
  for _ in 0..750 / ms { character.tick(ms * 1ms, 0.7) }
  for keyed in [degrees, -degrees, degrees, -degrees] {
    for _ in 0..500 / ms { character.tick(ms * 1ms, 0.7) }
    expect is_at(character, keyed / 2.0)
  }
}

test "a blend keeps its side if its clips pass half a turn apart between their jumps" {
  var character = pacing([(0, 40.0), (500, -40.0), (500, 40.0), (1000, -40.0)])
  for _ in 0..5000 {
    before = character.frame().pose[0]
    character.tick(1ms, 2.7)
    frame = character.frame()
    expect degrees_between(before, frame.pose[0]) <= 3.0 or not frame.footfalls.is_empty()
  }
}

// Follows the keys for half a second, and holds the bone at -100° for the other half.
fn half_stepped(keys: [(Int, F32)]) -> Clip {
  looping(
    1s,
    [(0, F32(100.0))] + keys + [(500, F32(100.0)), (500, F32(-100.0)), (1000, F32(-100.0))],
  )
}

test "even the briefest pass, or one by a small jump, has a blend keep to one side" {
  smooth: List<(Int, F32)> = [(100, 179.0), (101, 181.0), (102, 179.0)]
  jumping: List<(Int, F32)> = [(101, 179.0), (101, 181.0), (102, 181.0), (102, 179.0)]
  var character =
    halfway(each(still(0.0), stepping(still(0.0))), half_stepped(each(smooth, jumping)))
  glide(edit character, 200, 1.0)
}

test "clips that get just half a turn apart between their jumps still take the shorter way" {
  way = each(F32(1.0), -1.0)
  keys: List<(Int, F32)> = [
    (0, 100.0),
    (200, 180.0),
    (300, 180.0),
    (500, 100.0),
    (500, -100.0),
    (1000, -100.0),
  ]
  touching = looping(1s, keys.map(((ms, degrees)) => (ms, degrees * way)))

  // Next to a standing clip, the gait plays twice as fast.
  (slower, ms) = each((still(0.0), 125), (still(360.0), 125), (stepping(still(0.0)), 250))
  var character = halfway(slower, touching)
  glide(edit character, ms, 1.0)
  expect is_at(character, 90.0 * way)
  glide(edit character, ms - 1, 1.0)
  character.tick(1ms, 1.0)
  expect is_at(character, -50.0 * way)
}

test "gaits that pass half a turn apart only between their keys keep to one side" {
  // They're 179° apart at 0 and at 400 ms, but a long chord turns less evenly than a short one.
  slower = looping(1s, [(0, -79.0), (800, 79.0)])
  var character = halfway(stepping(slower), half_stepped([(400, 179.0)]))
  glide(edit character, 499, 1.0)
}

test "gaits that pass half a turn apart only on a later lap keep to one side" {
  // The slower dips in the third of its four steps, and the faster peaks in the first of its six.
  slower = Clip {
    ..looping(2s, [(1000, 0.0), (1250, -20.0), (1500, 0.0)]),
    footfalls: [left(0), right(500), left(1000), right(1500)],
    distance: 2.0,
  }

  faster = Clip {
    ..looping(3s, [
      (0, 100.0),
      (250, 170.0),
      (500, 100.0),
      (2500, 100.0),
      (2500, -100.0),
      (3000, -100.0),
    ]),
    footfalls: slower.footfalls + [left(2000), right(2500)],
    distance: 3.0,
  }

  blends: List<Blend> = [blend_of([(0, 0.0), (1, 2.0)], 1e9)]
  var character =
    Character.new(Rig.new(Assets { bones: chain(1), clips: [slower, faster], blends }), 2)
  character.tick(3001ms, 1.0)
  glide(edit character, 500, 1.0)
}

test "gaits that jump at the same moment take the shorter way, though one's jump is small" {
  // The small jump by itself would take them past half a turn apart.
  slower = looping(2s, [(0, -60.0), (1000, -60.0), (1000, -90.0), (2000, -90.0)])
  var character = halfway(stepping(slower), half_stepped([]))
  expect is_at(character, 20.0)
  character.tick(1s, 1.0)
  expect is_at(character, -95.0)
}

// Fades a gesture in over whatever else a game does, and watches which side it takes. Every clip
// and gesture holds still, and no fade is quick, so any large turn in one short tick is a cut.

import random { Rng }
import ../../blend { Character, Rig }
import ../../core/clip { Clip }
import ../../core/gesture { Gesture }
import ../../core/library { Assets }
import ../../core/samples { chain, degrees_between, turning }
import ../../core/track { Track }
import ../../core/transform { Quat, Transform }
import ../../core/transition { Transition }

const round = 100ms
const clip_count = 3

// The gesture that's watched. The others play beneath it.
const probe = 0

fn any_tracks(edit rng: Rng) -> List<Track> { [turning(0, [(0, F32(360.0 * rng.float()))])] }

// A fade that's over within a tick is a cut too.
fn any_fade(edit rng: Rng) -> Duration {
  if rng.chance(0.5) {
    rng.below(3) * 500us
  } else {
    (1 + rng.below(4)) * round + rng.below(2) * 1ms
  }
}

// Each clip has two transitions to it, and a speed of n takes transition n.
fn any_assets(edit rng: Rng) -> Assets {
  var assets = Assets { bones: chain(1), clips: [] }
  for _ in 0..clip_count {
    assets.clips.push(Clip { duration: 1s, tracks: any_tracks(edit rng) })
  }

  for n in 0..2 * clip_count {
    (min_speed, max_speed, fade) = (F32(n), F32(n + 1), any_fade(edit rng))
    assets.transitions.push(Transition { from: none, to: n / 2, min_speed, max_speed, fade })
  }

  assets.gestures.push(Gesture {
    duration: 1s,
    tracks: any_tracks(edit rng),
    mask: [0],
    fade_in: 4ms,
  })

  for _ in 0..2 {
    (duration, tracks) = ((1 + rng.below(4)) * round, any_tracks(edit rng))
    (fade_in, fade_out) = (any_fade(edit rng), any_fade(edit rng))
    assets.gestures.push(Gesture { duration, tracks, mask: [0], fade_in, fade_out })
  }

  assets
}

// Returns the rotation with the sign that's the shorter way from `other`.
fn Quat.beside(self, other: Quat) -> Quat {
  if @dot(other) < 0.0 { self * -1.0 } else { self }
}

test "a fading gesture chooses its side again after any cut of over 60°, and otherwise keeps it" (
  seed: u32,
) {
  var rng = random.new(seed), speed: F32 = 0.0
  assets = any_assets(edit rng)
  own = assets.gestures[probe].tracks[0].keys[0].transform.rotation
  var plain = Character.new(Rig.new(assets), 0)
  for _ in 0..100 {
    if rng.chance(0.3) { plain.play(1 + rng.below(2)) }
    plain.tick(round - 2ms, speed)
    var both = [plain, plain]
    both[1].play(probe)
    for edit character in both { character.tick(1ms, speed) }
    before = both[0].frame().pose[0]

    // Plays and fades end in the last millisecond of a round, just after these calls.
    while rng.chance(0.6) {
      if rng.chance(0.5) {
        (gesture, fade) = (1 + rng.below(2), any_fade(edit rng))
        for edit character in both { character.stop(gesture, fade) }
      } else {
        speed = F32(rng.below(2 * clip_count))
        for edit character in both { character.tick(0s, speed) }
      }
    }

    for edit character in both { character.tick(1ms, speed) }
    plain = both[0]
    after = plain.frame().pose[0]
    degrees = degrees_between(before, after)
    chosen_from = if degrees > 60.0 { after.rotation } else { before.rotation }

    // Rounding could settle a tie either way.
    if degrees.is_near(60.0, 0.02) or chosen_from.dot(own).abs() < 1e-5 { continue }
    halfway = (after.rotation.beside(chosen_from) + own.beside(chosen_from)).unit()
    expect degrees_between(both[1].frame().pose[0], Transform { rotation: halfway }) < 0.1
  }
}

// Clips and gestures that turn one bone about z, for the fixed cases. Keys are pairs of
// milliseconds and degrees.

import ../../blend { Character }
import ../../core/clip { Clip }
import ../../core/gait { FootfallMarker }
import ../../core/gesture { Gesture }
import ../../core/samples { degrees_between, left, right, turned, turning }
import ../../core/track { Track }

pub fn looping(duration: Duration, keys: [(Int, F32)]) -> Clip {
  Clip { duration, tracks: [turning(0, keys)] }
}

pub fn still(degrees: F32) -> Clip { looping(1s, [(0, degrees)]) }

pub fn wheel() -> Clip { looping(300ms, [(0, 0.0), (100, 120.0), (200, 240.0)]) }

// Makes a gait of the clip, which plays at its own rate at a speed of 1.
pub fn stepping(clip: Clip) -> Clip {
  footfalls: List<FootfallMarker> = [left(0), right(clip.duration.ms() / 2)]
  Clip { ..clip, footfalls, distance: F32(clip.duration.float_seconds()) }
}

pub fn wave(keys: [(Int, F32)]) -> Gesture {
  tracks: List<Track> = [turning(0, keys)]
  Gesture { duration: 1600ms, tracks, mask: [0], fade_in: 300ms, fade_out: 300ms }
}

pub fn is_at(character: Character, degrees: F32) -> Bool {
  degrees_between(character.frame().pose[0], turned(degrees)) < 0.05
}

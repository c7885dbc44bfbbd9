// Plays a character for a while, and watches what it does.

import ../blend { Character, Frame }
import ../core/events { Cue, Events, Footfall }
import ../core/samples { degrees_between }

// Adds the events of a tick that began at `start`.
pub fn gather(edit events: Events, frame: Frame, start: Duration) {
  events.distance += frame.distance
  events.footfalls.extend(frame.footfalls.map(one => Footfall { ..one, after: start + one.after }))
  events.cues.extend(frame.cues.map(one => Cue { ..one, after: start + one.after }))
}

// Plays in ticks of one length, and returns their events as if they had been one tick's.
pub fn go(edit character: Character, ms: Int, speed: F32, tick: Duration = 1ms) -> Events {
  var events = Events {}, now = 0s
  while now < ms * 1ms {
    character.tick(min(tick, ms * 1ms - now), speed)
    gather(edit events, character.frame(), now)
    now += tick
  }

  events
}

fn is_at(time: Duration, ms: F64) -> Bool { (time.float_seconds() * 1000.0).is_near(ms, 1.0) }

// Whether the footfalls are at just these milliseconds.
pub fn lands_at(events: Events, times: [F64]) -> Bool {
  events.footfalls.size == times.size
    and every i in 0..times.size { is_at(events.footfalls[i].after, times[i]) }
}

// Whether the cues are just these pairs of clips and milliseconds.
pub fn sounds_at(events: Events, cues: [(Int, F64)]) -> Bool {
  events.cues.size == cues.size and every i, (clip, ms) in cues {
    events.cues[i].source == :clip(clip) and is_at(events.cues[i].after, ms)
  }
}

// No bone may turn by more than this many degrees in a millisecond, or it counts as a snap.
const snap: F32 = 3.0

// Plays one tick, and returns whether it turned no bone by more than `degrees`.
fn ticks_within(degrees: F32, edit character: Character, tick: Duration, speed: F32) -> Bool {
  before = copy character.frame().pose
  character.tick(tick, speed)
  every bone, was in before {
    degrees_between(was, character.frame().pose[bone]) <= degrees
  }
}

// Plays in ticks of 1 ms, none of which may snap a bone.
pub fn glide(edit character: Character, ms: Int, speed: F32) {
  for _ in 0..ms { expect ticks_within(snap, edit character, 1ms, speed) }
}

// As `glide`, for a bone that may really turn fast. Unlike a jump, such a turn shrinks with the
// tick. So a tick that looks like a snap is tried again in ticks of 10 µs, which are held to
// `fine_degrees`.
pub fn sweep(edit character: Character, ms: Int, speed: F32, fine_degrees: F32) {
  for _ in 0..ms {
    before = copy character
    expect ticks_within(snap, edit character, 1ms, speed)
      or is_smooth_in_10us(before, speed, fine_degrees)
  }
}

// Plays 1 ms in a hundred ticks.
fn is_smooth_in_10us(take character: Character, speed: F32, degrees: F32) -> Bool {
  for _ in 0..100 {
    if not ticks_within(degrees, edit character, 10us, speed) { return false }
  }

  true
}

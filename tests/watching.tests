// Plays a character for a while, and watches what it does.

import ../blend { Character, Frame }
import ../core/events { Cue, Events, Footfall }
import ../core/samples { degrees_between }
import ../core/transform { Transform }

// Adds the events of a tick that began at `start`.
pub fn gather(edit events: Events, frame: Frame, start: Duration) {
  events.distance += frame.distance
  events.footfalls.extend(frame.footfalls.map(one => Footfall { ..one, after: start + one.after }))
  events.cues.extend(frame.cues.map(one => Cue { ..one, after: start + one.after }))
}

// Plays in ticks of one length, and returns their events as if they had been one tick's.
pub fn go(edit character: Character, ms: Int, speed: F32, tick: Duration = 1ms) -> Events {
  var events = Events {}, now = 0s
  while now < ms * 1ms {
    character.tick(min(tick, ms * 1ms - now), speed)
    gather(edit events, character.frame(), now)
    now += tick
  }

  events
}

fn is_at(time: Duration, ms: F64) -> Bool { (time.float_seconds() * 1000.0).is_near(ms, 1.0) }

// Whether the footfalls are at just these milliseconds.
pub fn lands_at(events: Events, times: [F64]) -> Bool {
  events.footfalls.size == times.size
    and every i in 0..times.size { is_at(events.footfalls[i].after, times[i]) }
}

// Whether the cues are just these pairs of clips and milliseconds.
pub fn sounds_at(events: Events, cues: [(Int, F64)]) -> Bool {
  events.cues.size == cues.size and every i, (clip, ms) in cues {
    events.cues[i].source == :clip(clip) and is_at(events.cues[i].after, ms)
  }
}

// No bone may turn by more than this many degrees in a millisecond, or it counts as a snap.
const snap: F32 = 3.0

fn is_within(degrees: F32, before: [Transform], after: [Transform]) -> Bool {
  every bone, was in before { degrees_between(was, after[bone]) <= degrees }
}

// Plays in ticks of one length, none of which may turn a bone by more than `degrees`.
fn expect_turns_within(
  degrees: F32,
  edit character: Character,
  tick: Duration,
  tick_count: Int,
  speed: F32,
) {
  for _ in 0..tick_count {
    before = copy character.frame().pose
    character.tick(tick, speed)
    expect is_within(degrees, before, character.frame().pose)
  }
}

// Plays in ticks of 1 ms, none of which may snap a bone.
pub fn glide(edit character: Character, ms: Int, speed: F32) {
  expect_turns_within(snap, edit character, 1ms, ms, speed)
}

// As `glide`, for a bone that may really turn fast. Unlike a jump, such a turn shrinks with the
// tick. So a tick that looks like a snap is tried again in ticks of 10 µs, which are held to
// `fine_degrees`.
pub fn sweep(edit character: Character, ms: Int, speed: F32, fine_degrees: F32) {
  for _ in 0..ms {
    var before = copy character
    character.tick(1ms, speed)
    if is_within(snap, before.frame().pose, character.frame().pose) { continue }
    expect_turns_within(fine_degrees, edit before, 10us, 100, speed)
  }
}

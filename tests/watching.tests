// Plays a character for a while, and watches what it does.

import ../blend { Character, Frame }
import ../core/events { Cue, Events, Footfall }

// Adds the events of a tick that began at `start`.
pub fn gather(edit events: Events, frame: Frame, start: Duration) {
  events.distance += frame.distance
  events.footfalls.extend(frame.footfalls.map(one => Footfall { ..one, after: start + one.after }))
  events.cues.extend(frame.cues.map(one => Cue { ..one, after: start + one.after }))
}

// Plays in ticks of one length, and returns their events as if they had been one tick's.
pub fn go(edit character: Character, ms: Int, speed: F32, tick: Duration = 1ms) -> Events {
  var events = Events {}, now = 0s
  while now < ms * 1ms {
    character.tick(min(tick, ms * 1ms - now), speed)
    gather(edit events, character.frame(), now)
    now += tick
  }

  events
}

fn is_at(time: Duration, ms: F64) -> Bool { (time.float_seconds() * 1000.0).is_near(ms, 1.0) }

// Whether the footfalls are at just these milliseconds.
pub fn lands_at(events: Events, times: [F64]) -> Bool {
  events.footfalls.size == times.size
    and every i in 0..times.size { is_at(events.footfalls[i].after, times[i]) }
}

// Whether the cues are just these pairs of clips and milliseconds.
pub fn sounds_at(events: Events, cues: [(Int, F64)]) -> Bool {
  events.cues.size == cues.size and every i, (clip, ms) in cues {
    events.cues[i].source == :clip(clip) and is_at(events.cues[i].after, ms)
  }
}

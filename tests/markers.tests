// Ends ticks on markers, and just before them. The model here has no floats, so it knows exactly
// which tick each marker belongs to.

import random { Rng }
import ../blend { Character, Frame, Rig, max_repeats }
import ../core/clip { Clip }
import ../core/events { CueMarker }
import ../core/gait { Foot }
import ../core/library { Assets }
import ../core/samples { left, right }
import ../core/transition { Transition }
import ./games { any_game, grid_ms }

type Sound = footfall(Foot) | cue(Int)

data Due { at: Duration, sound: Sound }

const game_length = 5s

// A gait takes this many hundredths of its own time. Each makes a speed that an F32 holds exactly.
const paces = [25, 50, 100, 125, 200]

fn start_of(clip: Clip) -> Duration {
  lefts = clip.footfalls.filter(marker => marker.foot == :left)
  lefts.map(marker => marker.at % clip.duration).min() else 0s
}

// Returns each marker that's crossed in the game, and when.
fn schedule(clip: Clip, pace: Int) -> List<Due> {
  (lap, start) = (clip.duration, start_of(clip))
  markers = clip.footfalls.map(marker => Due { at: marker.at % lap, sound: :footfall(marker.foot) })
    + clip.cues.map(marker => Due { at: marker.at % lap, sound: :cue(marker.id) })

  var due = List<Due>()
  for marker in markers {
    var played = marker.at - start
    while played * pace / 100 <= game_length {
      if played > 0s {
        _ = due.push_unique(Due { ..marker, at: played * pace / 100 })
      }

      played += lap
    }
  }

  due
}

fn any_tick_ends(edit rng: Rng, due: [Due]) -> List<Duration> {
  var ends: List<Duration> = [game_length]
  for _ in 0..rng.below(4) { ends.push(rng.below(4) * 1us) }
  for marker in due {
    if rng.chance(0.5) { ends.push(marker.at) }
    if rng.chance(0.2) { ends.push(marker.at - 1us) }
  }

  // Half of the games also have a steady frame rate.
  if rng.chance(0.5) {
    frame = (1 + rng.below(5)) * grid_ms * 1ms
    for i in 1..game_length.ms() / frame.ms() { ends.push(frame * i) }
  }

  ends.sorted()
}

// The character may begin in the clip, or fade to it from standing or from the same clip with no
// cues. Its markers are due at the same times in each case.
fn any_start(edit rng: Rng, clip: Clip) -> Character {
  clips: List<Clip> = [clip, Clip { duration: 1s, tracks: [] }, Clip { ..clip, cues: [] }]
  fade = if rng.chance(0.5) { rng.below(4) * 1us } else { rng.below(1_000_000) * 1us }
  transitions: List<Transition> = [Transition { from: none, to: 0, fade }]
  Character.new(Rig.new(Assets { bones: [], clips, transitions }), rng.below(clips.size))
}

fn sounds_in(frame: Frame) -> List<Sound> {
  frame.footfalls.map(footfall => Sound.footfall(footfall.foot))
    + frame.cues.map(cue => Sound.cue(cue.id))
}

test "each marker is heard in just the tick that reaches it" (seed: u32) {
  var rng = random.new(seed), clip = copy any_game(seed).assets.clips[0], pace = 100
  clip.tracks.clear()
  if not clip.footfalls.is_empty() {
    (clip.distance, pace) = (F32(clip.duration.ms()), paces[rng.below(paces.size)])
  }

  due = schedule(clip, pace)
  var character = any_start(edit rng, clip), now = 0s
  for end in any_tick_ends(edit rng, due) {
    character.tick(end - now, F32(100_000 / pace))
    heard = sounds_in(character.frame())
    expected = due.filter(marker => now < marker.at <= end).map(marker => marker.sound)
    expect heard.map(sound => "{sound}").sorted() == expected.map(sound => "{sound}").sorted()
    now = end
  }
}

test "at any speed, a clip's cues come around in the order of their times, and then of their ids" (
  seed: u32,
) {
  var rng = random.new(seed), clip = copy any_game(seed).assets.clips[0]
  clip.tracks.clear()

  // The cues crowd around the end of the loop, and around each footfall.
  lap = clip.duration
  for center in clip.footfalls.map(marker => marker.at) + [lap] {
    for _ in 0..3 {
      at = (center + lap + (rng.below(5) - 2) * 1us) % lap
      clip.cues.push(CueMarker { at, id: rng.below(100) })
    }
  }

  // A cue at the point where the clip begins to play comes last.
  order = Set.of(clip.cues.map(cue => ((cue.at + lap - start_of(clip) - 1us) % lap, cue.id)))
    .keys()
    .sorted()

  var character = any_start(edit rng, clip), heard = 0
  while heard < 5 * order.size {
    // In the shortest ticks, a gait plays whole laps in a microsecond.
    micros = 1 << rng.below(21)
    character.tick(micros * 1us, F32(5e6 * rng.float()) / F32(micros))
    for cue in character.frame().cues {
      expect cue.id == order[heard % order.size].1
      heard += 1
    }
  }
}

// The steps' lengths add up inexactly, and a tick of this many gathers the most error.
test "a footfall at the very end of one of the longest ticks belongs to that tick" {
  (ms, early) = (each(1..=20), each(0, 1))
  clip = Clip { duration: 1s, tracks: [], footfalls: [left(0), right(ms)], distance: 1.4 }
  var character = Character.new(Rig.new(Assets { bones: [], clips: [clip] }), 0)
  laps = max_repeats / 2 - 1
  character.tick(laps * 1s + ms * 1ms - early * 1us, 1.4)
  expect character.frame().footfalls.size == 2 * laps + 1 - early
}

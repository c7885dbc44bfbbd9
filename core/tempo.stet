// Moves the blends' paces on, and chooses the gait that leads each step.
//
// A character has a tempo for each of the library's blends, but it only matters while that blend is
// one of the mix's layers.

import ./ladder { Ladder, Pace }
import ./library { Library }
import ./mix { Layer }

// How a blend is playing.
pub data Tempo {
  pace: Pace,
  // The clip of the only one of its gaits that reports cues in this step. It was the nearest to the
  // pace when the step began, or when the blend began to show.
  leader: Int,
}

// Whether each blend has a tempo, with a pace within its points' speeds, and a clip for a leader.
pub spec fn are_tempos_of(tempos: [Tempo], library: Library) -> Bool {
  tempos.size == library.blends.size and every i in 0..tempos.size {
    library.blends[i].holds(tempos[i].pace) and 0 <= tempos[i].leader < library.clips.size
  }
}

// Returns the tempo with which a blend begins to show at this speed.
pub fn Tempo.new(ladder: Ladder, speed: F32) -> Tempo {
  proved require speed >= 0.0

  claim ladder.holds(result.pace), any point in ladder.points { point.clip == result.leader }

  pace = ladder.settled_pace(speed)
  Tempo { pace, leader: ladder.nearest_gait(pace) }
}

// Chooses the leaders of a step that begins this long after the paces were last moved on.
pub fn choose_leaders(
  edit tempos: [Tempo],
  layers: [Layer],
  library: Library,
  speed: F32,
  after: Duration,
) {
  proved require library.can_play(layers, tempos), speed >= 0.0, after >= 0s

  claim are_tempos_of(tempos, library)

  library.each_blend_in(layers, blend => {
    ladder = library.blends[blend]
    tempos[blend].leader = ladder.nearest_gait(ladder.pace_after(tempos[blend].pace, speed, after))
  })
}

pub fn move_paces(
  edit tempos: [Tempo],
  layers: [Layer],
  library: Library,
  speed: F32,
  elapsed: Duration,
) {
  proved require library.can_play(layers, tempos), speed >= 0.0, elapsed >= 0s

  claim are_tempos_of(tempos, library)

  library.each_blend_in(layers, blend => {
    tempos[blend].pace = library.blends[blend].pace_after(tempos[blend].pace, speed, elapsed)
  })
}

// Returns how long the shares in every blend go on changing evenly, up to `longest`.
pub fn steady_time(
  tempos: [Tempo],
  layers: [Layer],
  library: Library,
  speed: F32,
  longest: Duration,
) -> Duration {
  proved require library.can_play(layers, tempos), speed >= 0.0, longest > 0s

  claim 0s < result <= longest

  var time = longest
  library.each_blend_in(layers, blend => {
    time = library.blends[blend].steady_time(tempos[blend].pace, speed, time)
  })

  time
}

// Plays the clips that aren't gaits, each at its own rate.
//
// Such a clip begins again whenever it has stopped showing, however briefly. That can happen in two
// ways, and neither's test would catch the other:
// - It's hidden at the instant between two stretches of a tick, but plays in both. A fade may hide
//   it just as a blend's pace brings it back. `forget_hidden` sees that.
// - It sits out a stretch, but is showing just before it and at its end. A cut may hide it in the
//   microsecond in which a blend's pace brings it back. `run` sees that.

import ./active { ActiveClip, all_fit, is_showing }
import ./events { Cue, Span, are_from_clips }
import ./library { Library }
import ./mix { Mix }
import ./tempo { Tempo }

pub data Playhead { clip: Int, time: Duration }

// There's a playhead for each clip that's showing, isn't a gait, and has begun to play.
pub data Clocks { playheads: List<Playhead> = [] }

pub fn Clocks.time_in(self, clip: Int) -> Duration {
  @playheads.first_where(playhead => playhead.clip == clip)?.time else 0s
}

// Plays a stretch, and forgets the clips that have no part in it.
pub fn Clocks.run(
  edit self,
  actives: [ActiveClip],
  library: Library,
  stretch: Span,
  edit cues: List<Cue>,
) {
  proved require all_fit(actives, library), 0s <= stretch.from <= stretch.to

  claim if are_from_clips(old cues) { are_from_clips(cues) }

  @playheads.retain(playhead => actives.any(active => active.clip == playhead.clip))
  for i, active in actives {
    clip = library.clips[active.clip]
    if clip.gait is not none or actives[..i].any(earlier => earlier.clip == active.clip) {
      continue
    }

    time = @time_in(active.clip)
    clip.cross_cues(active.clip, time, stretch.duration(), stretch, edit cues)
    @playheads.retain(playhead => playhead.clip != active.clip)
    @playheads.push(Playhead { clip: active.clip, time: clip.time_after(time, stretch.duration()) })
  }
}

// Forgets the clips that aren't showing at this instant.
pub fn Clocks.forget_hidden(edit self, mix: Mix, tempos: [Tempo], library: Library) {
  proved require library.can_play(mix.layers, tempos)

  @playheads.retain(playhead => is_showing(playhead.clip, mix, tempos, library))
}

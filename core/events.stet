// What happens during a tick.

import ./gait { Foot }

// A foot landed, this long after the tick began.
pub data Footfall { foot: Foot, after: Duration }

// Any marker that isn't a footfall, such as for a breath or a clap. The game chooses the id.
pub data CueMarker { at: Duration, id: Int }

pub type Source = clip(Int) | gesture(Int)

// A cue's marker was crossed, this long after the tick began.
pub data Cue { id: Int, source: Source, after: Duration }

pub spec fn are_from_clips(cues: [Cue]) -> Bool {
  every cue in cues { cue.source is :clip(_) }
}

pub data Events { distance: F64 = 0.0, footfalls: List<Footfall> = [], cues: List<Cue> = [] }

// Keeps the lists' memory for the next tick.
pub fn Events.clear(edit self) {
  @distance = 0.0
  @footfalls.clear()
  @cues.clear()
}

// A part of a tick, measured from the tick's start.
pub data Span { from: Duration, to: Duration }

pub fn Span.duration(self) -> Duration { @to - @from }

// Returns the time that's `fraction` of the way through. Rounding never takes it outside the span.
pub fn Span.at(self, fraction: F64) -> Duration {
  proved require 0s <= @from <= @to

  claim @from <= result <= @to

  micros = @duration().micros()
  @from + (F64(micros) * fraction).round().to_int_clamped(0, micros) * 1us
}

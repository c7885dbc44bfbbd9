// Plays the clips of a mix together, by splitting a tick into stretches for the clocks, the stride
// and the paces. posing.stet turns the result into a pose.

import ./active { active_clips_in }
import ./clip { Loop }
import ./clocks { Clocks }
import ./events { Events, Span, are_from_clips }
import ./gait { Stride }
import ./library { Library }
import ./mix { Mix, are_whole, fades_add_up }
import ./route { Route }
import ./tempo { Tempo, move_paces, steady_time }
import ./walk { are_heard_once, stays_heard_once, walk }

// Everything that decides a character's pose, apart from its gestures.
pub data Motion {
  mix: Mix,
  stride: Stride = Stride {},
  clocks: Clocks = Clocks {},
  // There's one for each of the library's blends. It only matters while that blend is showing.
  tempos: List<Tempo>,
  // There's one for each bone during a fade, and otherwise none.
  routes: List<Route> = [],
  // Whether the target has changed since the pose was last written. After ticks of no time, it may
  // have changed back.
  has_new_target: Bool = false,
}

spec fn Motion.is_playable(self, library: Library) -> Bool {
  are_whole(@mix.layers)
    and library.can_play(@mix.layers, @tempos)
    and library.has_state(@mix.target)
}

// Whether the weights are whole, and every clip, tempo and route that the motion needs is there.
pub spec fn Motion.fits(self, library: Library) -> Bool {
  @is_playable(library)
    and (@routes.size == library.skeleton.bones.size
      or (@routes.is_empty() and @mix.layers.size == 1))
}

// Whether every gait is at the same point of the same foot's step.
pub spec fn Motion.is_in_step(self, clips: [Loop]) -> Bool {
  every clip in 0..clips.size { clips[clip].is_in_step(@time_in(clips, clip), @stride) }
}

pub fn Motion.new(library: Library, state: Int) -> Motion {
  require library.has_state(state)

  claim result.fits(library), result.mix.layers.size == 1

  Motion { mix: Mix.of(state), tempos: library.blends.map(ladder => Tempo.new(ladder, 0.0)) }
}

// Returns the time in a clip. A gait begins at its first left footfall, and any other clip at its
// start.
pub fn Motion.time_in(self, clips: [Loop], clip: Int) -> Duration {
  proved require 0 <= clip < clips.size

  claim clips[clip].is_in_step(result, @stride)

  clips[clip].time_in_step(@stride) else @clocks.time_in(clip)
}

// Returns the fastest that a gait could play in a tick at this speed that heads for `target`.
pub fn Motion.top_speed(self, library: Library, target: Int, speed: F32) -> F32 {
  proved require library.can_play(@mix.layers, @tempos), library.has_state(target)

  // The target has no pace to lose, unless it's one of the layers too.
  var top = match library.blend_at(target) {
    some(blend) => library.blends[blend].top_speed(0.0, speed)
    none => speed
  }

  if @mix.layers.any(layer => library.blend_at(layer.state) is none) { top = max(top, speed) }
  library.each_blend_in(@mix.layers, blend => {
    top = max(top, library.blends[blend].top_speed(@tempos[blend].pace, speed))
  })

  top
}

// Takes a transition, which changes nothing that's shown.
pub fn Motion.head_for(edit self, state: Int, fade: Duration) {
  require fade >= 0s

  if state != @mix.target { @has_new_target = true }
  @mix.head_for(state, fade)
}

// Plays the clips for a tick, and adds what happens to the events.
pub fn Motion.advance(
  edit self,
  library: Library,
  elapsed: Duration,
  speed: F32,
  edit events: Events,
) {
  require elapsed > 0s, events.footfalls.is_empty()
  proved require @fits(library), speed >= 0.0, speed.is_finite()

  claim are_heard_once(events.footfalls, old @stride.step, @stride.step)
  claim if are_from_clips(old events.cues) { are_from_clips(events.cues) }
  claim @mix.target == old @mix.target, @fits(library)
  claim @mix.has_faded(old @mix.layers, old @mix.fade_left, elapsed, 1), @mix.shows_target()
  claim if @mix.fade_left > 0s { @mix.shows_all(old @mix.layers) }
  claim if @mix.fade_left == 0s { @mix.layers is [only] and only.state == @mix.target }

  shown = @mix.layers[0].state
  if @routes.is_empty() and shown != @mix.target {
    @routes = List.filled(library.skeleton.bones.size, Route.at(shown))
  }

  if library.blend_at(@mix.target) is some(blend) and not @mix.shows(@mix.target) {
    @tempos[blend] = Tempo.new(library.blends[blend], speed)
  }

  // A fade may end partway through the tick.
  fading = min(elapsed, @mix.fade_left)
  if fading > 0s {
    @play(library, Span { from: 0s, to: fading }, speed, edit events)
  }

  if elapsed > fading {
    @play(library, Span { from: fading, to: elapsed }, speed, edit events)
  }
}

// The weights change evenly through the span, so the clips play with those at its middle. If blends
// are showing, it's split into stretches in which their points' shares change evenly too.
fn Motion.play(edit self, library: Library, span: Span, speed: F32, edit events: Events) {
  proved require 0s <= span.from < span.to, @is_playable(library), speed >= 0.0, speed.is_finite()

  claim @mix.target == old @mix.target
  claim @is_playable(library), @mix.shows_target(), @mix.adds_just_target(old @mix.layers)
  claim identical(@routes, old @routes)
  claim @mix.has_faded(old @mix.layers, old @mix.fade_left, span.duration(), 1)
  claim if @mix.fade_left > 0s { @mix.shows_all(old @mix.layers) }
  claim if @mix.fade_left == 0s { @mix.layers is [only] and only.state == @mix.target }
  claim stays_heard_once(old events.footfalls, old @stride.step, events.footfalls, @stride.step)
  claim if are_from_clips(old events.cues) { are_from_clips(events.cues) }

  first_half = span.duration() / 2
  @mix.fade(first_half)
  spec middle = @mix
  var now = span.from
  while now < span.to {
    stretch = Span {
      from: now,
      to: now + steady_time(@tempos, @mix.layers, library, speed, span.to - now),
    }

    actives = active_clips_in(@mix, @tempos, library, span, stretch, speed)
    @clocks.run(actives, library, stretch, edit events.cues)
    walk(edit @stride, edit @tempos, @mix.layers, actives, library, stretch, speed, edit events)
    move_paces(edit @tempos, @mix.layers, library, speed, stretch.duration())
    @clocks.forget_hidden(@mix, @tempos, library)
    now = stretch.to
  }

  @mix.fade(span.duration() - first_half)
  proof fades_add_up(old @mix, first_half, middle, span.duration() - first_half, @mix)
  @clocks.forget_hidden(@mix, @tempos, library)
}

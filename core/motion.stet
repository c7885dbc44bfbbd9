// Plays the clips of a mix together.

part proofs/motion

import ./clip { Loop }
import ./events { Cue, Events, Footfall, Span }
import ./gait { Stride, foot_of, whole_step }
import ./mix {
  Layer, Mix, Weight, are_whole, fades_add_up, have_same_weights, times_are_ignored, whole_weight,
}
import ./route { Route, Source }
import ./transform { Link, Transform }

// Everything that decides a character's pose, apart from its gestures.
pub data Motion {
  mix: Mix,
  stride: Stride = Stride {},
  // There's one for each bone during a fade, and otherwise none.
  routes: List<Route> = [],
}

spec fn are_known(layers: [Layer], clips: [Loop]) -> Bool {
  every layer in layers { 0 <= layer.clip < clips.size }
}

spec fn is_playable(mix: Mix, clips: [Loop]) -> Bool {
  are_whole(mix.layers) and are_known(mix.layers, clips) and 0 <= mix.target < clips.size
}

// Whether the weights are whole, and every clip, curve and route that the motion needs is there.
pub spec fn Motion.fits(self, clips: [Loop], bone_count: Int) -> Bool {
  is_playable(@mix, clips)
    and every clip in clips { clip.curves.size == bone_count }
    and (@routes.size == bone_count or (@routes.is_empty() and @mix.layers.size == 1))
}

// Whether every gait in the blend is at the same point of the same foot's step.
pub spec fn are_in_step(layers: [Layer], clips: [Loop], stride: Stride) -> Bool {
  every layer in layers {
    0 <= layer.clip < clips.size and clips[layer.clip].is_in_step(layer.time, stride)
  }
}

// Whether there's one footfall for each step that began after `first` and up to `last`. Left begins
// the even steps.
pub spec fn are_heard_once(footfalls: [Footfall], first: Int, last: Int) -> Bool {
  footfalls.size == last - first
    and every i in 0..footfalls.size { (footfalls[i].foot == :left) == ((first + 1 + i) % 2 == 0) }
}

spec fn stays_heard_once(before: [Footfall], from: Int, after: [Footfall], to: Int) -> Bool {
  first = from - before.size
  if are_heard_once(before, first, from) { are_heard_once(after, first, to) }
}

// A gait begins at its first left footfall, and any other clip at its start.
pub fn Motion.new(clips: [Loop], clip: Int) -> Motion {
  require 0 <= clip < clips.size

  claim are_in_step(result.mix.layers, clips, result.stride), is_playable(result.mix, clips)
  claim result.mix.layers.size == 1, result.routes.is_empty()

  var motion = Motion { mix: Mix.of(clip) }
  line_up_gaits(edit motion.mix.layers, clips, motion.stride)
  motion
}

pub fn Motion.advance(
  edit self,
  clips: [Loop],
  elapsed: Duration,
  speed: F32,
  edit events: Events,
) {
  require elapsed >= 0s, events.footfalls.is_empty()
  proved require clips.size > 0 and @fits(clips, clips[0].curves.size),
    speed >= 0.0,
    speed.is_finite()

  claim are_heard_once(events.footfalls, old @stride.step, @stride.step)
  claim if elapsed == 0s {
    identical(self, old self)
  } else {
    are_in_step(@mix.layers, clips, @stride)
  }

  claim @mix.target == old @mix.target, @fits(clips, clips[0].curves.size)
  claim if elapsed > 0s {
    @mix.has_faded(old @mix.layers, old @mix.fade_left, elapsed, 1) and @mix.shows_target()
  }

  claim if elapsed > 0s and @mix.fade_left == 0s {
    @mix.layers is [only] and only.clip == @mix.target
  }

  shown = @mix.layers[0].clip
  if elapsed > 0s and @routes.is_empty() and shown != @mix.target {
    @routes = List.filled(clips[shown].curves.size, Route.at(shown))
  }

  // A fade may end partway through the tick.
  fading = min(elapsed, @mix.fade_left)
  if fading > 0s {
    @play(clips, Span { from: 0s, to: fading }, speed, edit events)
  }

  if elapsed > fading {
    @play(clips, Span { from: fading, to: elapsed }, speed, edit events)
  }
}

// The weights change evenly through the span, so the clips play with those at its middle.
fn Motion.play(edit self, clips: [Loop], span: Span, speed: F32, edit events: Events) {
  proved require 0s <= span.from < span.to,
    is_playable(@mix, clips),
    speed >= 0.0,
    speed.is_finite()

  claim are_in_step(@mix.layers, clips, @stride), @mix.target == old @mix.target
  claim is_playable(@mix, clips), @mix.shows_target(), @mix.adds_just_target(old @mix.layers)
  claim identical(@routes, old @routes)
  claim @mix.has_faded(old @mix.layers, old @mix.fade_left, span.duration(), 1)
  claim if @mix.fade_left == 0s { @mix.layers is [only] and only.clip == @mix.target }
  claim stays_heard_once(old events.footfalls, old @stride.step, events.footfalls, @stride.step)

  // Even in a span of 1 µs, a new target has to be showing by the middle, or it wouldn't play.
  is_showing = @mix.weight_of(@mix.target) > 0
  first_half = max(span.duration() / 2, if is_showing { 0s } else { 1us })
  @mix.fade(first_half)
  spec middle = @mix
  run_clocks(edit @mix.layers, clips, span, edit events.cues)
  walk(edit @stride, @mix.layers, clips, span, speed, edit events)
  @mix.fade(span.duration() - first_half)
  spec end = @mix
  line_up_gaits(edit @mix.layers, clips, @stride)
  proof times_are_ignored(end.layers, @mix.layers)
  proof fades_add_up(old @mix, first_half, middle, span.duration() - first_half, @mix)
}

// Plays the clips that aren't gaits, each at its own rate.
fn run_clocks(edit layers: [Layer], clips: [Loop], span: Span, edit cues: List<Cue>) {
  proved require are_known(layers, clips), 0s <= span.from <= span.to

  claim have_same_weights(old layers, layers)

  for edit layer in layers {
    clip = clips[layer.clip]
    if clip.gait is not none { continue }
    clip.cross_cues(layer.clip, layer.time, span.duration(), span, edit cues)
    layer.time = clip.time_after(layer.time, span.duration())
  }
}

// The most by which rounding can overstate the sum of a tick's steps, as a share of that sum.
const sum_error = 1e-11

// Moves the stride on until the blended gait has covered the ground that the speed asks for. It
// goes a step at a time, since steps may differ in length.
fn walk(
  edit stride: Stride,
  layers: [Layer],
  clips: [Loop],
  span: Span,
  speed: F32,
  edit events: Events,
) {
  proved require are_whole(layers), are_known(layers, clips), 0s <= span.from < span.to
  proved require speed >= 0.0, speed.is_finite()

  claim stays_heard_once(old events.footfalls, old stride.step, events.footfalls, stride.step)

  gaits_weight = weight_of_gaits(layers, clips)
  if gaits_weight == 0 or speed == 0.0 { return }

  // Blending with a standing clip shortens the steps, and doesn't slow them down.
  ground = F64(speed) * span.duration().float_seconds()
  events.distance += ground * F64(gaits_weight) / F64(whole_weight)

  proof ground_is_in_range(speed, span.duration())
  var covered = 0.0, now = span.from
  loop {
    invariant covered >= 0.0, span.from <= now <= span.at(covered / ground)

    length = weighted_step_length(layers, clips, stride.step) / F64(gaits_weight)
    rest = whole_step - stride.progress

    // Rounding up means that the stride never falls short of a marker at the very end of the span.
    // It may leave `covered` a little past `ground`.
    steps_left = (ground * (1.0 + sum_error) - covered) / length
    gain = (steps_left * F64(whole_step)).ceil().to_int_clamped(0, rest)
    if gain < rest {
      last_part = Span { from: now, to: span.to }
      cross_gait_cues(layers, clips, stride, gain, last_part, edit events.cues)
      stride.progress += gain
      return
    }

    proof landings_are_in_order(span, ground, covered, length, rest)
    covered += length * F64(rest) / F64(whole_step)
    landing = span.at(covered / ground)
    cross_gait_cues(layers, clips, stride, rest, Span { from: now, to: landing }, edit events.cues)
    stride = Stride { step: Size.of(stride.step + 1) else out_of_steps() }
    events.footfalls.push(Footfall { foot: foot_of(stride.step), after: landing })
    now = landing
  }
}

// At a thousand steps a second, this would take two million years.
pub fn out_of_steps() -> never { panic("a character has taken 2^56 steps") }

// Reports each gait's cues as the stride goes `gain` further, at most to the end of its step.
fn cross_gait_cues(
  layers: [Layer],
  clips: [Loop],
  stride: Stride,
  gain: Int,
  span: Span,
  edit cues: List<Cue>,
) {
  proved require are_known(layers, clips), 0s <= span.from <= span.to
  proved require 0 <= gain <= whole_step - stride.progress

  for layer in layers {
    clip = clips[layer.clip]
    step = (clip.gait else continue).step(stride.step)
    before = step.played(stride.progress)
    played = step.played(stride.progress + gain) - before
    clip.cross_cues(layer.clip, clip.time_after(step.start, before), played, span, edit cues)
  }
}

fn weight_of_gaits(layers: [Layer], clips: [Loop]) -> Weight {
  proved require are_whole(layers), are_known(layers, clips)

  claim result == layers.sum(one => if clips[one.clip].gait is none { 0 } else { one.weight })

  var total = 0
  for at, layer in layers {
    invariant 0 <= total <= layers[..at].sum(one => one.weight)

    if clips[layer.clip].gait is not none { total += layer.weight }
  }

  total
}

fn weighted_step_length(layers: [Layer], clips: [Loop], step: Size) -> F64 {
  proved require are_whole(layers), are_known(layers, clips)

  claim result >= 0.0

  var total = 0.0
  for layer in layers {
    if clips[layer.clip].gait is some(gait) { total += gait.step(step).length * F64(layer.weight) }
  }

  total
}

fn line_up_gaits(edit layers: [Layer], clips: [Loop], stride: Stride) {
  proved require are_known(layers, clips)

  claim are_in_step(layers, clips, stride), have_same_weights(old layers, layers)

  for edit layer in layers {
    if clips[layer.clip].time_in_step(stride) is some(time) { layer.time = time }
  }
}

// Writes each bone's local pose in the blend, and its link to the last one that was written.
pub fn Motion.write_pose(edit self, clips: [Loop], edit pose: [Transform], edit links: [Link]) {
  proved require @fits(clips, pose.size), @mix.shows_target(), links.size == pose.size

  claim @mix == old @mix, @stride == old @stride, @fits(clips, pose.size)
  claim every bone in 0..pose.size { identical(pose[bone], @bone_pose(clips, bone)) }

  // The routes don't depend on the pose that's overwritten, which may have had gestures in it.
  claim @has_routes_after(old @routes, clips)

  if @mix.layers is [only] {
    for bone in 0..pose.size {
      source = source_of(only, clips, bone)
      pose[bone] = source.transform

      // In the tick in which a fade ends, the link depends on the way that it took.
      links[bone] = if @routes.is_empty() { source.link } else { @routes[bone].follow([source], 0) }
    }

    @routes.clear()
    return
  }

  to = @mix.target_layer()
  var sources = List<Source>()
  for bone in 0..pose.size {
    sources.clear()
    sample_layers(@mix.layers, clips, bone, edit sources)
    links[bone] = @routes[bone].follow(sources, to)
    pose[bone] = @routes[bone].blend(sources)
  }
}

spec fn has_curve(layer: Layer, clips: [Loop], bone: Int) -> Bool {
  0 <= layer.clip < clips.size and 0 <= bone < clips[layer.clip].curves.size
}

spec fn have_curves(layers: [Layer], clips: [Loop], bone: Int) -> Bool {
  every layer in layers { has_curve(layer, clips, bone) }
}

// Returns the bone's local pose in the blend, as it was last written.
pub fn Motion.bone_pose(self, clips: [Loop], bone: Int) -> Transform {
  proved require have_curves(@mix.layers, clips, bone),
    @mix.layers.size == 1 or 0 <= bone < @routes.size

  if @mix.layers is [only] { return source_of(only, clips, bone).transform }
  var sources = List<Source>()
  sample_layers(@mix.layers, clips, bone, edit sources)
  @routes[bone].blend(sources)
}

// Adds the bone's pose in each layer to the sources. Returning a new list would be slower.
fn sample_layers(layers: [Layer], clips: [Loop], bone: Int, edit sources: List<Source>) {
  proved require have_curves(layers, clips, bone)

  claim sources.size == old sources.size + layers.size

  for layer in layers { sources.push(source_of(layer, clips, bone)) }
}

fn source_of(layer: Layer, clips: [Loop], bone: Int) -> Source {
  proved require has_curve(layer, clips, bone)

  curve = clips[layer.clip].curves[bone]
  weight = F64(layer.weight) / F64(whole_weight)
  Source { id: layer.clip, weight, transform: curve.sample(layer.time), link: curve.link }
}

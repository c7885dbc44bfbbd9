// Moves the stride on, and reports the footfalls and the gaits' cues that it crosses.
//
// The functions that are `inline` take so many arguments that a call would slow a small rig's tick.

part proofs/walk

import ./active { ActiveClip, all_fit }
import ./events { Cue, Events, Footfall, Span, are_from_clips }
import ./gait { Stride, foot_of, whole_step }
import ./library { Library }
import ./mix { Layer }
import ./tempo { Tempo, are_tempos_of, choose_leaders }

// Whether there's one footfall for each step that began after `first` and up to `last`. Left begins
// the even steps.
pub spec fn are_heard_once(footfalls: [Footfall], first: Int, last: Int) -> Bool {
  footfalls.size == last - first
    and every i in 0..footfalls.size { (footfalls[i].foot == :left) == ((first + 1 + i) % 2 == 0) }
}

pub spec fn stays_heard_once(before: [Footfall], from: Int, after: [Footfall], to: Int) -> Bool {
  first = from - before.size
  if are_heard_once(before, first, from) { are_heard_once(after, first, to) }
}

// The most by which rounding can overstate the sum of a tick's steps, as a share of that sum.
const sum_error = 1e-11

// Moves the stride on until the gaits together have covered the ground that the speed asks for. It
// goes a step at a time, since steps may differ in length.
pub inline fn walk(
  edit stride: Stride,
  edit tempos: [Tempo],
  layers: [Layer],
  actives: [ActiveClip],
  library: Library,
  span: Span,
  speed: F32,
  edit events: Events,
) {
  proved require all_fit(actives, library), 0s <= span.from < span.to
  proved require library.can_play(layers, tempos), speed >= 0.0

  claim are_tempos_of(tempos, library)
  claim stays_heard_once(old events.footfalls, old stride.step, events.footfalls, stride.step)
  claim if are_from_clips(old events.cues) { are_from_clips(events.cues) }

  gaits_weight = weight_of_gaits(actives, library)
  if gaits_weight == 0.0 { return }
  mean_speed = F64(speed) + weighted_extra_speed(actives, library, speed) / gaits_weight

  // Mixing with a standing clip shortens the steps, and doesn't slow them down.
  ground = mean_speed * span.duration().float_seconds()
  if not ground > 0.0 { return }
  events.distance += ground * gaits_weight

  var covered = 0.0, now = span.from
  loop {
    invariant covered >= 0.0, span.from <= now <= span.at(covered / ground)

    length = weighted_step_length(actives, library, stride.step) / gaits_weight
    rest = whole_step - stride.progress

    // Rounding up means that the stride never falls short of a marker at the very end of the span.
    // It may leave `covered` a little past `ground`.
    steps_left = (ground * (1.0 + sum_error) - covered) / length
    gain = (steps_left * F64(whole_step)).ceil().to_int_clamped(0, rest)
    if gain < rest {
      last_part = Span { from: now, to: span.to }
      cross_gait_cues(stride, tempos, actives, library, gain, last_part, edit events.cues)
      stride.progress += gain
      return
    }

    proof landings_are_in_order(span, ground, covered, length, rest)
    covered += length * F64(rest) / F64(whole_step)
    landing = span.at(covered / ground)
    cross_gait_cues(
      stride,
      tempos,
      actives,
      library,
      rest,
      Span { from: now, to: landing },
      edit events.cues,
    )
    stride = Stride { step: Size.of(stride.step + 1) else out_of_steps() }
    events.footfalls.push(Footfall { foot: foot_of(stride.step), after: landing })
    choose_leaders(edit tempos, layers, library, speed, landing - span.from)
    now = landing
  }
}

// At a thousand steps a second, this would take two million years.
pub fn out_of_steps() -> never { panic("a character has taken 2^56 steps") }

// Reports the gaits' cues as the stride goes `gain` further, at most to the end of its step.
inline fn cross_gait_cues(
  stride: Stride,
  tempos: [Tempo],
  actives: [ActiveClip],
  library: Library,
  gain: Int,
  span: Span,
  edit cues: List<Cue>,
) {
  proved require all_fit(actives, library), 0s <= span.from <= span.to
  proved require 0 <= gain <= whole_step - stride.progress, are_tempos_of(tempos, library)

  claim if are_from_clips(old cues) { are_from_clips(cues) }

  for i, active in actives {
    leader = active.leader(tempos, library) else continue
    if actives[..i].any(earlier => earlier.leader(tempos, library) == leader) { continue }
    clip = library.clips[leader]
    step = (clip.gait else continue).step(stride.step)
    before = step.played(stride.progress)
    played = step.played(stride.progress + gain) - before
    clip.cross_cues(leader, clip.time_after(step.start, before), played, span, edit cues)
  }
}

fn weight_of_gaits(actives: [ActiveClip], library: Library) -> F64 {
  proved require all_fit(actives, library)

  claim 0.0 <= result <= 1e18
  claim result
    == actives.sum(one => if library.clips[one.clip].gait is none { 0.0 } else { one.weight })

  var total = 0.0
  for at, active in actives {
    invariant 0.0 <= total <= 4.0 * F64(at)
    invariant total == actives[..at].sum(one => if library.clips[one.clip].gait is none {
      0.0
    } else {
      one.weight
    })

    if library.clips[active.clip].gait is not none { total += active.weight }
  }

  total
}

// Adds up how much faster than the tick's speed the gaits play, by their weights.
fn weighted_extra_speed(actives: [ActiveClip], library: Library, speed: F32) -> F64 {
  proved require all_fit(actives, library)

  var total = 0.0
  for active in actives {
    if library.clips[active.clip].gait is none { continue }
    total += (F64(active.speed) - F64(speed)) * active.weight
  }

  total
}

fn weighted_step_length(actives: [ActiveClip], library: Library, step: Size) -> F64 {
  proved require all_fit(actives, library)

  claim result >= 0.0

  var total = 0.0
  for active in actives {
    if library.clips[active.clip].gait is some(gait) {
      total += gait.step(step).length * active.weight
    }
  }

  total
}

// Lines clips up by their footfalls.
//
// Gaits have no clocks of their own. They all follow one Stride, which counts steps, so they can't
// drift apart, and a footfall is just that count going up.

import ./fault { Fault }

pub type Foot = left | right

// The time in a clip at which a foot lands.
pub data FootfallMarker { at: Duration, foot: Foot }

pub const whole_step = 1 << 32

// How far a step has gone, in parts of `whole_step`.
pub type Progress = Int where 0 <= it < whole_step

pub data Stride { step: Size = 0, progress: Progress = 0 }

// Returns the foot whose landing begins a step.
pub fn foot_of(step: Int) -> Foot {
  if step % 2 == 0 { :left } else { :right }
}

// The part of a clip from one footfall to the next, which may run past the end of the loop.
// `length` is the ground that it covers.
pub data Step { foot: Foot, start: Duration, duration: Duration, length: F64 }
  where start >= 0s, duration > 0s, 0.0 <= length <= 1e58

spec fn Step.leads_to(self, time: Duration, lap: Duration) -> Bool {
  end = @start.micros() + @duration.micros()
  end == time.micros() or end == time.micros() + lap.micros()
}

spec fn Step.passes(self, time: Duration, lap: Duration) -> Bool {
  end = @start.micros() + @duration.micros()
  @start.micros() < time.micros() < end or @start.micros() < time.micros() + lap.micros() < end
}

// A clip's steps, from its first left footfall on.
pub type Gait { pub readonly steps: List<Step> } where steps.size > 0
  claim @steps.size % 2 == 0, every i in 0..@steps.size { @steps[i].foot == foot_of(i) }

// Whether the steps are just the stretches from each of these markers to the next, around a loop.
pub spec fn Gait.is_from(self, markers: [FootfallMarker], lap: Duration) -> Bool {
  if lap <= 0s { return false }
  begin_at_markers = every step in @steps {
    any marker in markers { marker.foot == step.foot and marker.at % lap == step.start }
  }

  miss_no_marker = every marker in markers {
    any step in @steps { marker.foot == step.foot and marker.at % lap == step.start }
  }

  meet = every i in 0..@steps.size { @steps[i].leads_to(@steps[(i + 1) % @steps.size].start, lap) }

  // Otherwise a foot could be seen to land in the middle of a step, and not be heard.
  pass_no_start = every step in @steps {
    every other in @steps { not step.passes(other.start, lap) }
  }

  begin_at_markers and miss_no_marker and meet and pass_no_start
}

// `distance` is the ground that one loop covers. The markers may be in any order.
pub fn Gait.new(markers: [FootfallMarker], duration: Duration, distance: F32) -> Gait fails Fault {
  require markers.size > 0, duration > 0s

  claim if succeeds { result.is_from(markers, duration) }

  if not (distance > 0.0 and distance.is_finite()) { fail :bad_distance }
  if markers.any(marker => not 0s <= marker.at <= duration) { fail :outside_clip }

  landings = in_order_from_left(markers, duration)
  count = landings.size
  if count % 2 != 0 { fail :feet_out_of_turn }
  var steps = List<Step>()
  for i, landing in landings {
    invariant steps.size == i
    invariant every j in 0..i {
      steps[j].foot == landings[j].foot and steps[j].start == landings[j].at
    }

    invariant every j in 0..i { steps[j].leads_to(landings[(j + 1) % count].at, duration) }
    invariant every j in 0..i {
      every other in landings { not steps[j].passes(other.at, duration) }
    }

    gap = landings[(i + 1) % count].at - landing.at
    if landing.foot != foot_of(i) or gap == 0s { fail :feet_out_of_turn }
    lasts = if gap > 0s { gap } else { gap + duration }
    length = F64(distance) * F64(lasts.micros()) / F64(duration.micros())
    steps.push(Step { foot: landing.foot, start: landing.at, duration: lasts, length })
  }

  Gait { steps }
}

// The end of a loop is also its start, so a footfall that's marked at both is still just one.
fn in_order_from_left(markers: [FootfallMarker], duration: Duration) -> List<FootfallMarker> {
  require markers.size > 0, duration > 0s

  claim every landing in result {
    any marker in markers { landing == marker.wrapped(duration) }
  }

  claim every marker in markers { result.has(marker.wrapped(duration)) }
  claim every i in 0..result.size {
    every other in result {
      not is_between(result[i].at, other.at, result[(i + 1) % result.size].at)
    }
  }

  var landings = markers.map(marker => marker.wrapped(duration))
  landings.sort_by(landing => landing.at)
  landings.dedup()
  if landings[0].foot == :left { landings } else { landings[1..] + landings[..1] }
}

// Whether `time` comes after `from` and before `to`, going forward around a loop.
spec fn is_between(from: Duration, time: Duration, to: Duration) -> Bool {
  if from <= to { from < time < to } else { from < time or time < to }
}

fn FootfallMarker.wrapped(self, duration: Duration) -> FootfallMarker {
  require duration > 0s

  FootfallMarker { ..self, at: @at % duration }
}

pub fn Gait.mean_step_length(self) -> F64 {
  var total = 0.0
  for step in @steps { total += step.length }
  total / F64(@steps.size)
}

// Returns the part of the clip that plays during a step of the stride.
pub fn Gait.step(self, number: Size) -> Step {
  claim result.foot == foot_of(number)

  @steps[number % @steps.size]
}

// Returns how much of the step has played. Rounding down means that a clip never shows a footfall
// before the stride has reported it.
pub fn Step.played(self, progress: Int) -> Duration {
  require 0 <= progress <= whole_step

  claim 0s <= result <= @duration, (result == @duration) == (progress == whole_step)
  claim result.micros() == @duration.micros() * progress / whole_step

  (@duration.micros().mul_div(progress, whole_step, :floor) else never) * 1us
}

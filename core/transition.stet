// Decides when a character changes from one clip to another.

import ./fault { Fault }

// Allows a fade to the clip `to`, while the speed is at least `min_speed` and below `max_speed`,
// which may be infinity. Either end may be a blend, and being in a blend isn't being in its clips.
pub data Transition {
  // The clip that the character has to be in, or be fading to. If it's none, any will do.
  from: Int?,
  to: Int,
  min_speed: F32 = 0.0,
  max_speed: F32 = F32.infinity(),
  priority: Int = 0,
  fade: Duration,
}

pub fn Transition.check(self, clip_count: Int) fails Fault {
  claim if succeeds { 0 <= @to < clip_count and @fade >= 0s }

  if not 0 <= @to < clip_count { fail :unknown_clip }
  if @from is some(from) and not 0 <= from < clip_count { fail :unknown_clip }
  if not @min_speed < @max_speed { fail :no_speeds }
  if @fade < 0s { fail :bad_fade }
}

pub fn Transition.is_eligible(self, clip: Int, speed: F32) -> Bool {
  claim result == ((@from is none or @from == clip) and speed >= @min_speed and speed < @max_speed)

  (@from else clip) == clip and @min_speed <= speed < @max_speed
}

// Whether the transition at `index` is eligible, and beats every other that is, either by its
// priority or, in a tie, by being listed first.
pub spec fn wins(transitions: [Transition], index: Int, clip: Int, speed: F32) -> Bool {
  0 <= index < transitions.size
    and transitions[index].is_eligible(clip, speed)
    and every other in 0..transitions.size {
      if transitions[other].is_eligible(clip, speed) {
        transitions[other].priority < transitions[index].priority
          or (transitions[other].priority == transitions[index].priority and other >= index)
      }
    }
}

// Returns the position of the transition that wins, or none if none is eligible.
pub fn choose(transitions: [Transition], clip: Int, speed: F32) -> Int? {
  claim if result is some(index) {
    wins(transitions, index, clip, speed)
  } else {
    every transition in transitions { not transition.is_eligible(clip, speed) }
  }

  var best: Int? = none
  for index, transition in transitions {
    if not transition.is_eligible(clip, speed) { continue }
    if best is some(leader) and transitions[leader].priority >= transition.priority { continue }
    best = index
  }

  best
}

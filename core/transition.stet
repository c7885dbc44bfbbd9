// Decides when a character changes from one state, which is a clip or a blend, to another.

import ./fault { Fault }

// Allows a fade to the clip or blend `to`, while the speed is at least `min_speed` and below
// `max_speed`, which may be infinity. Being in a blend isn't being in its clips.
pub data Transition {
  // The clip or blend that the character has to be in, or be fading to. If it's none, any will do.
  from: Int?,
  to: Int,
  min_speed: F32 = 0.0,
  max_speed: F32 = F32.infinity(),
  priority: Int = 0,
  fade: Duration,
}

pub fn Transition.check(self, state_count: Int) fails Fault {
  claim if succeeds { 0 <= @to < state_count and @fade >= 0s }

  if not 0 <= @to < state_count { fail :unknown_clip }
  if @from is some(from) and not 0 <= from < state_count { fail :unknown_clip }
  if not @min_speed < @max_speed { fail :no_speeds }
  if @fade < 0s { fail :bad_fade }
}

pub fn Transition.is_eligible(self, state: Int, speed: F32) -> Bool {
  claim result == ((@from is none or @from == state) and speed >= @min_speed and speed < @max_speed)

  (@from else state) == state and @min_speed <= speed < @max_speed
}

// Whether the transition at `index` is eligible, and beats every other that is, either by its
// priority or, in a tie, by being listed first.
pub spec fn wins(transitions: [Transition], index: Int, state: Int, speed: F32) -> Bool {
  0 <= index < transitions.size
    and transitions[index].is_eligible(state, speed)
    and every other in 0..transitions.size {
      if transitions[other].is_eligible(state, speed) {
        transitions[other].priority < transitions[index].priority
          or (transitions[other].priority == transitions[index].priority and other >= index)
      }
    }
}

// Returns the position of the transition that wins, or none if none is eligible.
pub fn choose(transitions: [Transition], state: Int, speed: F32) -> Int? {
  claim if result is some(index) {
    wins(transitions, index, state, speed)
  } else {
    every transition in transitions { not transition.is_eligible(state, speed) }
  }

  var best: Int? = none
  for index, transition in transitions {
    if not transition.is_eligible(state, speed) { continue }
    if best is some(leader) and transitions[leader].priority >= transition.priority { continue }
    best = index
  }

  best
}

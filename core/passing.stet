// Finds whether a bone's rotations in two clips pass half a turn apart between their large jumps.
//
// The shorter way would snap at such a pass, however brief it was. So this goes by the keys
// themselves, and not by samples.

import ./clip { Loop }
import ./track { ratio }
import ./transform { Chord, Quat, is_large_jump }

// Whether the rotations' dot product ever crosses `level`, other than by a jump of more than 60°.
// It's 0 at half a turn apart. The faster clip is a gait, and neither turns the bone right around.
pub fn pass_between_jumps(slower: Loop, faster: Loop, bone: Int, level: F32) -> Bool {
  proved require 0 <= bone < slower.curves.size, bone < faster.curves.size

  (ours, theirs) = (arcs_in(slower, bone), arcs_in(faster, bone))
  if slower.gait is not none { return pass_in_step(ours, theirs, level) }

  // Any moment of a standing clip may meet any of a gait.
  (standing, stepping) = (moves_in(ours), moves_in(theirs))
  standing.any(a => stepping.any(b => can_pass(a, b, level)))
}

// A part of a step that has no key inside it. `from` and `to` are shares of the step.
data Arc { from: F64, to: F64, chord: Chord }

fn Arc.between(self, from: F64, to: F64) -> Chord {
  @chord.between((from - @from) / (@to - @from), (to - @from) / (@to - @from))
}

// Returns a lap's arcs, a step at a time. A standing clip counts as one step.
fn arcs_in(clip: Loop, bone: Int) -> List<Arc> {
  proved require 0 <= bone < clip.curves.size

  steps: List<(Duration, Duration)> = match clip.gait {
    some(gait) => gait.steps.map(step => (step.start, step.duration))
    none => [(0s, clip.duration)]
  }

  var arcs = List<Arc>()
  for (start, duration) in steps {
    var played = 0s
    while played < duration {
      time = clip.time_after(start, played)
      longest = min(duration - played, clip.duration - time)
      (chord, lasts) = clip.curves[bone].chord_from(time, longest)
      (from, to) = (ratio(played, duration), ratio(played + lasts, duration))

      // In a step that lasts for centuries, an arc's share may round to nothing.
      if from < to { arcs.push(Arc { from, to, chord }) }
      played += lasts
    }
  }

  arcs
}

// A point partway along a chord is shorter than 1, so it has to be scaled first.
fn chords_jump(from: Quat, to: Quat) -> Bool { is_large_jump(from.unit(), to.unit()) }

// Returns each move that the bone makes in a lap, apart from the large jumps.
fn moves_in(arcs: [Arc]) -> List<Chord> {
  var moves = arcs.map(arc => arc.chord)
  for i, arc in arcs {
    (from, to) = (arc.chord.to, arcs[(i + 1) % arcs.size].chord.from)
    if from != to and not chords_jump(from, to) { moves.push(Chord { from, to }) }
  }

  moves
}

// With any point of one chord meeting any of the other, the extremes are at their ends.
fn can_pass(a: Chord, b: Chord, level: F32) -> Bool {
  is_below = a.from.dot(b.from) < level
  (a.from.dot(b.to) < level) != is_below
    or (a.to.dot(b.from) < level) != is_below
    or (a.to.dot(b.to) < level) != is_below
}

// Plays two gaits side by side, until both are back at their first steps.
fn pass_in_step(ours: [Arc], theirs: [Arc], level: F32) -> Bool {
  var our_last = ours.last()?.chord.to else return false
  var their_last = theirs.last()?.chord.to else return false
  var i = 0, j = 0
  loop {
    (from, to) = (max(ours[i].from, theirs[j].from), min(ours[i].to, theirs[j].to))
    (a, b) = (ours[i].between(from, to), theirs[j].between(from, to))
    is_below = a.from.dot(b.from) < level
    has_switched = (our_last.dot(their_last) < level) != is_below
    if has_switched and not (chords_jump(our_last, a.from) or chords_jump(their_last, b.from)) {
      return true
    }

    for fraction in [turning_point(a, b), 1.0] {
      if (a.at(fraction).dot(b.at(fraction)) < level) != is_below { return true }
    }

    (our_last, their_last) = (a.to, b.to)
    if ours[i].to == to { i = (i + 1) % ours.size }
    if theirs[j].to == to { j = (j + 1) % theirs.size }
    if i == 0 and j == 0 { return false }
  }
}

// Along two chords at once, the dot product is a parabola. Returns the fraction of the way at which
// it turns, or 0 if it doesn't.
fn turning_point(a: Chord, b: Chord) -> F64 {
  (our_move, their_move) = (a.to - a.from, b.to - b.from)
  slope = F64(a.from.dot(their_move) + b.from.dot(our_move))
  bend = -2.0 * F64(our_move.dot(their_move))
  if 0.0 < slope < bend or bend < slope < 0.0 { slope / bend } else { 0.0 }
}
